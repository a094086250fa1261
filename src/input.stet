// Feeds a file to the parser a part at a time, as it arrives.
import io
import ./netpbm { Header, Problem, Threshold }

must not panic

// The part of an io.Reader that's used here, so that tests can cut the input anywhere.
pub trait Source {
  buffer(edit self, wanted: Int) fails io.Error
  unread(self) -> [u8]
  consume(edit self, count: Int)
    require 0 <= count <= @unread().size
}

pub io.Reader is Source {
  fn buffer(edit self, wanted: Int) fails io.Error { _ = @fill(wanted) }
  fn unread(self) -> [u8] { @buffered() }
  fn consume(edit self, count: Int) { @skip(count) }
}

// `wanted` is a guess at how much the next step will need, from the last one.
pub type Input<S> { source: S, wanted: Int = 1 }

pub fn Input.new<S: Source>(take source: S) -> Input<S> { Input { source } }

pub fn Input.read_header<S: Source>(edit self) -> Header {
  @wanted = max(@wanted, netpbm.signature_size)
  @parse(bytes => netpbm.read_header(bytes))
}

// Adds a row to the words, packed as raster.stet says.
pub fn Input.read_row<S: Source>(
  edit self,
  header: Header,
  threshold: Threshold,
  edit words: List<u64>,
) {
  start = words.size
  @parse(bytes => {
    words.truncate(start)
    ((), netpbm.read_row(bytes, header, threshold, edit words))
  })
}

// Skips the blanks after a page, and returns whether the file ends there.
pub fn Input.end_page<S: Source>(edit self) -> Bool {
  @parse(bytes => ((), netpbm.read_blanks(bytes)))
  @source.unread().is_empty()
}

// Runs a step that returns a value and how many bytes it used. If it's cut short or uses all
// that's been read so far, more input could change its answer, so it's run again with more.
inline fn Input.parse<S: Source, T: Plain>(
  edit self,
  step: fn([u8]) -> (T, Int) fails Problem,
) -> T {
  loop {
    @source.buffer(@wanted)
    size = @source.unread().size
    is_all = size < @wanted
    @wanted = 2 * size
    (value, used) = step(@source.unread()) catch problem {
      if is_all or problem != :cut_short { fail problem }
      continue
    }

    if used < size or is_all {
      @source.consume(used)
      @wanted = used + 1
      return value
    }
  }
}
