// Reads a file's pages a row at a time, so that neither the file nor a page is ever held whole.
import io
import ./netpbm { Problem, Threshold }
import ./scans { Scans }

pub data BadScan { name: Text, page_in_file: Int, problem: Problem }

// The part of an io.Reader that's used here, so that tests can cut the input anywhere.
trait Source {
  buffer(edit self, wanted: Int) -> Int fails io.Error
  unread(self) -> [u8]
  consume(edit self, count: Int)
}

io.Reader is Source {
  fn buffer(edit self, wanted: Int) -> Int fails io.Error { @fill(wanted) }
  fn unread(self) -> [u8] { @buffered() }
  fn consume(edit self, count: Int) { @skip(count) }
}

pub fn read_file(name: Str, path: Path?, threshold: Threshold) -> Scans {
  read_pages(name, io.reader_or_stdin(path), threshold)
}

fn read_pages<S: Source>(name: Str, take source: S, threshold: Threshold) -> Scans {
  var input = Input { source }, scans = Scans.new()
  loop {
    read_page(name, edit input, threshold, edit scans) catch Problem(problem) {
      fail BadScan { name, page_in_file: scans.pages.size + 1, problem }
    }

    if input.source.unread().is_empty() { return scans }
  }
}

fn read_page<S: Source>(name: Str, edit input: Input<S>, threshold: Threshold, edit scans: Scans) {
  header = input.parse(bytes => netpbm.read_header(bytes))
  scans.add_page(name, header.width, header.height, (edit words) => {
    start = words.size
    input.parse(bytes => {
      words.truncate(start)
      ((), netpbm.read_row(bytes, header, threshold, edit words))
    })
  })

  input.parse(bytes => ((), netpbm.read_blanks(bytes)))
}

// `wanted` is a guess at how much the next step will need, from the last one.
type Input<S> { source: S, wanted: Int = 1 }

// Runs a step that returns a value and how many bytes it used. If it fails or uses all that's been
// read so far, more input could change its answer, so it's run again with more.
inline fn Input.parse<S: Source, T: Plain>(
  edit self,
  step: fn([u8]) -> (T, Int) fails Problem,
) -> T {
  loop {
    size = @source.buffer(@wanted)
    is_all = size < @wanted
    @wanted = 2 * size
    (value, used) = step(@source.unread()) catch problem {
      if is_all { fail problem }
      continue
    }

    if used < size or is_all {
      @source.consume(used)
      @wanted = used + 1
      return value
    }
  }
}
