// Reads the Netpbm files that scanning programs write. A file holds one or more pages, each a
// header in text followed by its pixels.
import ./bitmap { Bitmap, Side, words_per_row }

must not panic

const whitespace = ascii_set(" \t\n\r\u{b}\u{c}")
const line_ends = ascii_set("\n\r")
const digits = ascii_set("0123456789")

pub table Problem | message: Str {
  not_netpbm      | "it isn't a PBM image"
  bad_header      | "its header is damaged"
  bad_pixel       | "a pixel has an impossible value"
  cut_short       | "it ends before its last row"
}

// Reads the page that the input starts with. Also returns the rest, which is empty after the last.
pub fn read_page(input: [u8]) -> (Bitmap, [u8]) fails Problem {
  ['P', kind, ..] = input else fail :not_netpbm
  if kind != '1' and kind != '4' { fail :not_netpbm }
  var reader = Reader { rest: input[2..] }
  width = reader.side()
  height = reader.side()
  words = if kind == '1' {
    reader.plain_bits(width, height)
  } else {
    reader.end_header()
    reader.raw_bits(width, height)
  }

  reader.skip_blanks()
  (Bitmap { width, height, words }, reader.rest)
}

type Reader { rest: [u8] }

fn Reader.skip_comment(edit self) {
  if @rest.starts_with("#") { @rest = @rest[@rest.find_in_or_end(line_ends)..] }
}

fn Reader.skip_blanks(edit self) {
  loop {
    @rest = @rest[@rest.skip(0, whitespace)..]
    if not @rest.starts_with("#") { return }
    @skip_comment()
  }
}

// Returns none if what comes next isn't a number that fits in an Int.
fn Reader.number(edit self) -> Int? fails Problem {
  @skip_blanks()
  if @rest.is_empty() { fail :cut_short }
  end = @rest.skip(0, digits)
  value = @rest[..end].parse_digits(10)
  @rest = @rest[end..]
  value
}

fn Reader.side(edit self) -> Side fails Problem {
  value = @number() else fail :bad_header
  Side.of(value) else fail :bad_header
}

// Just one whitespace byte ends a raw file's header, since its first pixels may look like more.
fn Reader.end_header(edit self) fails Problem {
  @skip_comment()
  if not whitespace.has(@byte()) { fail :bad_header }
}

fn Reader.byte(edit self) -> u8 fails Problem { @bytes(1)[0] }

fn Reader.bytes(edit self, count: Int) -> [u8] fails Problem {
  require count >= 0
  claim if succeeds { result.size == count }

  if count > @rest.size { fail :cut_short }
  taken = @rest[..count]
  @rest = @rest[count..]
  taken
}

// A raw row has its leftmost pixel in a byte's top bit, and is padded to a whole byte with
// anything.
fn Reader.raw_bits(edit self, width: Side, height: Side) -> List<u64> fails Problem {
  last_word_mask = u64.max_value() >> (64 * words_per_row(width) - width)
  var words = List<u64>()
  for _ in 0..height {
    row = @bytes((width + 7) / 8)
    for at in 0..row.size by 8 {
      word = row[at..].load_le64_padded().swap_bytes().reverse_bits()
      words.push(if at + 8 < row.size { word } else { word & last_word_mask })
    }
  }

  words
}

fn Reader.plain_bits(edit self, width: Side, height: Side) -> List<u64> fails Problem {
  pack_rows(width, height, () => {
    @skip_blanks()
    match @byte() {
      '0' => false
      '1' => true
      else => fail Problem.bad_pixel
    }
  })
}

// The words grow as pixels are read, so a header alone can't ask for a lot of memory.
fn pack_rows<E>(width: Side, height: Side, next_is_black: fn() -> Bool fails E) -> List<u64> {
  var words = List<u64>()
  for _ in 0..height {
    for first in 0..width by 64 {
      var word = u64(0)
      for bit in 0..min(64, width - first) { word |= u64(Int(next_is_black())) << bit }
      words.push(word)
    }
  }

  words
}
