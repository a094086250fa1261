// Reads the Netpbm files that scanning programs write. A file holds one or more pages, each a
// header in text followed by its pixels.
import masks
import ./raster { Side, words_per_row }

must not panic

const whitespace = ascii_set(" \t\n\r\u{b}\u{c}")
const line_ends = ascii_set("\n\r")
const digits = ascii_set("0123456789")

pub table Problem | message: Str {
  not_netpbm      | "it isn't a PBM, PGM or PPM image"
  bad_header      | "its header is damaged"
  bad_pixel       | "a pixel has an impossible value"
  cut_short       | "it ends before its last row"
}

// A gray or color pixel is black if it's darker than this percentage of white.
pub type Threshold = Int where 1 <= it <= 100

// The value of a sample that's fully white.
type White = Int where 1 <= it <= 65535

type Channels = Int where it == 1 or it == 3

// `kind` is the digit after the P.
pub type Header { pub readonly width: Side, pub readonly height: Side, kind: u8, white: White }

// A header starts with a P and a digit, and needs both to be recognized.
pub const signature_size = 2

// This and the two below read from the start of the input, and return how many bytes they used.
// Given a signature, the only failure that more input could mend is :cut_short.
pub fn read_header(input: [u8]) -> (Header, Int) fails Problem {
  claim if succeeds { 0 <= result.1 <= input.size }

  ['P', kind, ..] = input else fail :not_netpbm
  if kind is not '1'..='6' { fail :not_netpbm }
  var reader = Reader { rest: input[signature_size..] }
  width = reader.side()
  height = reader.side()
  white = if kind is '1' | '4' { 1 } else { reader.white() }
  if kind >= '4' { reader.end_header() }
  (Header { width, height, kind, white }, input.size - reader.rest.size)
}

// Adds a row to the words, packed as raster.stet says.
pub fn read_row(input: [u8], header: Header, threshold: Threshold, edit words: List<u64>) -> Int
    fails Problem {
  claim if succeeds { 0 <= result <= input.size }

  var reader = Reader { rest: input }
  match header.kind {
    '1' => reader.plain_bits(header.width, edit words)
    '2' => reader.plain_samples(header, 1, threshold, edit words)
    '3' => reader.plain_samples(header, 3, threshold, edit words)
    '4' => reader.raw_bits(header.width, edit words)
    '5' => reader.raw_samples(header, 1, threshold, edit words)
    else => reader.raw_samples(header, 3, threshold, edit words)
  }

  input.size - reader.rest.size
}

// Whitespace and comments may follow a page.
pub fn read_blanks(input: [u8]) -> Int {
  claim 0 <= result <= input.size

  var reader = Reader { rest: input }
  reader.skip_blanks()
  input.size - reader.rest.size
}

type Reader { rest: [u8] }

fn Reader.skip_comment(edit self) {
  if @rest.starts_with("#") { @rest = @rest[@rest.find_in_or_end(line_ends)..] }
}

fn Reader.skip_blanks(edit self) {
  loop {
    @rest = @rest[@rest.skip(0, whitespace)..]
    if not @rest.starts_with("#") { return }
    @skip_comment()
  }
}

// Returns none if what comes next isn't a number that fits in an Int.
fn Reader.number(edit self) -> Int? fails Problem {
  @skip_blanks()
  if @rest.is_empty() { fail :cut_short }
  end = @rest.skip(0, digits)
  value = @rest[..end].parse_digits(10)
  @rest = @rest[end..]
  value
}

// Pixels have to follow, so a number at the end of the input is cut short, even if it's 0 so far.
fn Reader.header_number(edit self) -> Int fails Problem {
  value = @number() else fail :bad_header
  if @rest.is_empty() { fail :cut_short }
  value
}

fn Reader.side(edit self) -> Side fails Problem { Side.of(@header_number()) else fail :bad_header }

fn Reader.white(edit self) -> White fails Problem {
  White.of(@header_number()) else fail :bad_header
}

// Just one whitespace byte ends a raw file's header, since its first pixels may look like more.
fn Reader.end_header(edit self) fails Problem {
  @skip_comment()
  if not whitespace.has(@byte()) { fail :bad_header }
}

fn Reader.byte(edit self) -> u8 fails Problem { @bytes(1)[0] }

fn Reader.bytes(edit self, count: Int) -> [u8] fails Problem {
  require count >= 0
  claim if succeeds { result.size == count }

  if count > @rest.size { fail :cut_short }
  taken = @rest[..count]
  @rest = @rest[count..]
  taken
}

// A raw row has its leftmost pixel in a byte's top bit, and is padded to a whole byte with
// anything.
fn Reader.raw_bits(edit self, width: Side, edit words: List<u64>) fails Problem {
  last_word_mask = u64.max_value() >> (64 * words_per_row(width) - width)
  row = @bytes((width + 7) / 8)
  for at in 0..row.size by 8 {
    word = row[at..].load_le64_padded().swap_bytes().reverse_bits()
    words.push(if at + 8 < row.size { word } else { word & last_word_mask })
  }
}

fn Reader.plain_bits(edit self, width: Side, edit words: List<u64>) fails Problem {
  pack_row(width, edit words, () => {
    @skip_blanks()
    match @byte() {
      '0' => false
      '1' => true
      else => fail Problem.bad_pixel
    }
  })
}

fn Reader.plain_samples(
  edit self,
  header: Header,
  channels: Channels,
  threshold: Threshold,
  edit words: List<u64>,
) fails Problem {
  (width, white) = (header.width, header.white)
  pack_row(width, edit words, () => is_dark(channels, white, threshold, () => {
    value = @number() else fail Problem.bad_pixel
    u16.of(value) else fail Problem.bad_pixel
  }))
}

fn Reader.raw_samples(
  edit self,
  header: Header,
  channels: Channels,
  threshold: Threshold,
  edit words: List<u64>,
) fails Problem {
  (width, white) = (header.width, header.white)
  if channels == 1 and white == 255 {
    return pack_gray_row(@bytes(width), u8((255 * threshold - 1) / 100), edit words)
  }

  pack_row(width, edit words, () => is_dark(channels, white, threshold, () => {
    if white < 256 { u16(@byte()) } else { @bytes(2).load_be16(0) }
  }))
}

// Reads one pixel's samples. A color's brightness is weighted as in ITU-R BT.601.
inline fn is_dark(
  channels: Channels,
  white: White,
  threshold: Threshold,
  next_sample: fn() -> u16 fails Problem,
) -> Bool fails Problem {
  red = Int(next_sample())
  (green, blue) = if channels == 3 { (Int(next_sample()), Int(next_sample())) } else { (red, red) }
  if max(red, max(green, blue)) > white { fail :bad_pixel }
  299 * red + 587 * green + 114 * blue < 10 * threshold * white
}

// The fast path for 8-bit gray, which is what most scanners give.
simd fn pack_gray_row(row: [u8], lightest_black: u8, edit words: List<u64>) {
  if row.size < 64 {
    var word = u64(0)
    for bit, sample in row { word |= u64(Int(sample <= lightest_black)) << bit }
    return words.push(word)
  }

  (start, whole, rest) = (words.size, row.size / 64, row.size % 64)
  words.grow_by(whole, 0)
  for at in 0..whole {
    words[start + at] = black_pixels(row, 64 * at, lightest_black)
  }

  if rest > 0 {
    words.push(black_pixels(row, row.size - 64, lightest_black) >> (64 - rest))
  }
}

inline fn black_pixels(row: [u8], at: Size, lightest_black: u8) -> u64 {
  require at + 64 <= row.size

  var samples = [u8(0); 64]
  for k in 0..64 { samples[k] = row[at + k] }
  masks.bitmask_x64(k => samples[k] <= lightest_black)
}

// The words grow as pixels are read, so a header alone can't ask for a lot of memory.
fn pack_row<E>(width: Side, edit words: List<u64>, next_is_black: fn() -> Bool fails E) {
  for first in 0..width by 64 {
    var word = u64(0)
    for bit in 0..min(64, width - first) { word |= u64(Int(next_is_black())) << bit }
    words.push(word)
  }
}
