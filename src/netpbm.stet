// Reads the Netpbm files that scanning programs write. A file holds one or more pages, each a
// header in text followed by its pixels.
import ./bitmap { Bitmap, Side, words_per_row }

must not panic

const whitespace = ascii_set(" \t\n\r\u{b}\u{c}")
const line_ends = ascii_set("\n\r")
const digits = ascii_set("0123456789")

pub table Problem | message: Str {
  not_netpbm      | "it isn't a PBM, PGM or PPM image"
  bad_header      | "its header is damaged"
  bad_pixel       | "a pixel has an impossible value"
  cut_short       | "it ends before its last row"
}

// A gray or color pixel is black if it's darker than this percentage of white.
pub type Threshold = Int where 1 <= it <= 100

// The value of a sample that's fully white.
type White = Int where 1 <= it <= 65535

type Channels = Int where it == 1 or it == 3

// Reads the page that the input starts with. Also returns the rest, which is empty after the last.
pub fn read_page(input: [u8], threshold: Threshold = 50) -> (Bitmap, [u8]) fails Problem {
  ['P', kind, ..] = input else fail :not_netpbm
  if kind is not '1'..='6' { fail :not_netpbm }
  var reader = Reader { rest: input[2..] }
  width = reader.side()
  height = reader.side()
  words = match kind {
    '1' => reader.plain_bits(width, height)
    '2' => reader.plain_samples(width, height, 1, threshold)
    '3' => reader.plain_samples(width, height, 3, threshold)
    '4' => reader.raw_bits(width, height)
    '5' => reader.raw_samples(width, height, 1, threshold)
    else => reader.raw_samples(width, height, 3, threshold)
  }

  reader.skip_blanks()
  (Bitmap { width, height, words }, reader.rest)
}

type Reader { rest: [u8] }

fn Reader.skip_comment(edit self) {
  if @rest.starts_with("#") { @rest = @rest[@rest.find_in_or_end(line_ends)..] }
}

fn Reader.skip_blanks(edit self) {
  loop {
    @rest = @rest[@rest.skip(0, whitespace)..]
    if not @rest.starts_with("#") { return }
    @skip_comment()
  }
}

// Returns none if what comes next isn't a number that fits in an Int.
fn Reader.number(edit self) -> Int? fails Problem {
  @skip_blanks()
  if @rest.is_empty() { fail :cut_short }
  end = @rest.skip(0, digits)
  value = @rest[..end].parse_digits(10)
  @rest = @rest[end..]
  value
}

fn Reader.side(edit self) -> Side fails Problem {
  value = @number() else fail :bad_header
  Side.of(value) else fail :bad_header
}

fn Reader.white(edit self) -> White fails Problem {
  value = @number() else fail :bad_header
  White.of(value) else fail :bad_header
}

// Just one whitespace byte ends a raw file's header, since its first pixels may look like more.
fn Reader.end_header(edit self) fails Problem {
  @skip_comment()
  if not whitespace.has(@byte()) { fail :bad_header }
}

fn Reader.byte(edit self) -> u8 fails Problem { @bytes(1)[0] }

fn Reader.bytes(edit self, count: Int) -> [u8] fails Problem {
  require count >= 0
  claim if succeeds { result.size == count }

  if count > @rest.size { fail :cut_short }
  taken = @rest[..count]
  @rest = @rest[count..]
  taken
}

// A raw row has its leftmost pixel in a byte's top bit, and is padded to a whole byte with
// anything.
fn Reader.raw_bits(edit self, width: Side, height: Side) -> List<u64> fails Problem {
  @end_header()
  last_word_mask = u64.max_value() >> (64 * words_per_row(width) - width)
  var words = List<u64>()
  for _ in 0..height {
    row = @bytes((width + 7) / 8)
    for at in 0..row.size by 8 {
      word = row[at..].load_le64_padded().swap_bytes().reverse_bits()
      words.push(if at + 8 < row.size { word } else { word & last_word_mask })
    }
  }

  words
}

fn Reader.plain_bits(edit self, width: Side, height: Side) -> List<u64> fails Problem {
  pack_rows(width, height, () => {
    @skip_blanks()
    match @byte() {
      '0' => false
      '1' => true
      else => fail Problem.bad_pixel
    }
  })
}

fn Reader.plain_samples(
  edit self,
  width: Side,
  height: Side,
  channels: Channels,
  threshold: Threshold,
) -> List<u64> fails Problem {
  white = @white()
  pack_rows(width, height, () => is_dark(channels, white, threshold, () => {
    value = @number() else fail Problem.bad_pixel
    u16.of(value) else fail Problem.bad_pixel
  }))
}

fn Reader.raw_samples(
  edit self,
  width: Side,
  height: Side,
  channels: Channels,
  threshold: Threshold,
) -> List<u64> fails Problem {
  white = @white()
  @end_header()
  if channels == 1 and white == 255 {
    lightest_black = u8((255 * threshold - 1) / 100)
    var words = List<u64>()
    for _ in 0..height { pack_gray_row(@bytes(width), lightest_black, edit words) }
    return words
  }

  pack_rows(width, height, () => is_dark(channels, white, threshold, () => {
    if white < 256 { u16(@byte()) } else { @bytes(2).load_be16(0) }
  }))
}

// Reads one pixel's samples. A color's brightness is weighted as in ITU-R BT.601.
inline fn is_dark(
  channels: Channels,
  white: White,
  threshold: Threshold,
  next_sample: fn() -> u16 fails Problem,
) -> Bool fails Problem {
  red = Int(next_sample())
  (green, blue) = if channels == 3 { (Int(next_sample()), Int(next_sample())) } else { (red, red) }
  if max(red, max(green, blue)) > white { fail :bad_pixel }
  299 * red + 587 * green + 114 * blue < 10 * threshold * white
}

// The fast path for 8-bit gray, which is what most scanners give.
simd fn pack_gray_row(row: [u8], lightest_black: u8, edit words: List<u64>) {
  var at: Size = 0
  while at + 64 <= row.size {
    var word = u64(0)
    for bit in 0..64 {
      word |= if row[at + bit] <= lightest_black { u64(1) << bit } else { 0 }
    }

    words.push(word)
    at += 64
  }

  if at < row.size {
    var word = u64(0)
    for bit, sample in row[at..] { word |= u64(Int(sample <= lightest_black)) << bit }
    words.push(word)
  }
}

// The words grow as pixels are read, so a header alone can't ask for a lot of memory.
fn pack_rows<E>(width: Side, height: Side, next_is_black: fn() -> Bool fails E) -> List<u64> {
  var words = List<u64>()
  for _ in 0..height {
    for first in 0..width by 64 {
      var word = u64(0)
      for bit in 0..min(64, width - first) { word |= u64(Int(next_is_black())) << bit }
      words.push(word)
    }
  }

  words
}
