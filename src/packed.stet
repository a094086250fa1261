// A shape's rows, laid end to end in one string of bits. This is how all but very large shapes are
// stored and compared.
//
// The pixel in column x of row y is bit y * pitch + x. The pitch is more than the width, so a blank
// column parts each row from the next, and moving a shape only shifts its string.
import ./picture { Picture }
import ./shape { Piece, Shape, strip_width }

part proofs/packed, proofs/painting

// A larger shape may be mostly white, as a page's frame is, so it stays in pieces.
pub const max_side = 252

// Widths that round up to the same multiple of this have the same pitch.
pub const width_step = 4

// How many words have to follow a string, so that its last vector can be loaded from a row lower.
pub const slack = 13

pub type Vector = [u64; 8]

pub fn fits(width: Int, height: Int) -> Bool { width <= max_side and height <= max_side }

// It's odd, so that the pixels of a column fall on different bits of a fingerprint.
pub fn pitch_of(width: Int) -> Int {
  claim if width >= 0 { result == pitch_for(width) }

  width.round_up(width_step) + 1
}

pub fn word_count(width: Int, height: Int) -> Size {
  claim if width >= 0 { result == words_for(width, height) }

  (pitch_of(width) * height + 63) >> 6
}

pub spec fn is_small(width: Int, height: Int) -> Bool { width <= max_side and height <= max_side }

pub spec fn pitch_for(width: Int) -> Int { (width + width_step - 1) / width_step * width_step + 1 }

pub spec fn words_for(width: Int, height: Int) -> Int { (pitch_for(width) * height + 63) / 64 }

// To a proof, a string is blank before its start and after its end.
pub spec fn word_at(string: [u64], at: Int) -> u64 {
  if 0 <= at < string.size { string[at] } else { 0 }
}

pub spec fn bit_at(string: [u64], position: Int) -> Bool {
  opaque

  claim if result { 0 <= position < 64 * string.size }

  position >= 0 and has_bit(word_at(string, position / 64), position % 64)
}

pub spec fn ones(string: [u64]) -> Int { ones_before(string, string.size) }

pub spec fn ones_before(string: [u64], end: Int) -> Int {
  claim 0 <= result <= 64 * max(end, 0)

  if end <= 0 {
    0
  } else {
    ones_before(string, end - 1) + word_at(string, end - 1).count_ones()
  }
}

// How many ones two strings share.
pub spec fn common(a: [u64], b: [u64]) -> Int { common_before(a, b, min(a.size, b.size)) }

pub spec fn common_before(a: [u64], b: [u64], end: Int) -> Int {
  claim 0 <= result <= 64 * max(end, 0)

  if end <= 0 { return 0 }
  common_before(a, b, end - 1) + (word_at(a, end - 1) & word_at(b, end - 1)).count_ones()
}

pub spec fn picture_of(string: [u64], width: Size, height: Size, holes: Int) -> Picture {
  opaque

  claim result.width == width and result.height == height and result.holes == holes

  picture.draw(width, height, holes, (x, y) => bit_at(string, y * pitch_for(width) + x))
}

// The string has no ink in the blank columns, or below the last row.
pub spec fn is_boxed(string: [u64], width: Size, height: Size) -> Bool {
  opaque
  string.size == words_for(width, height) and every position in 0..64 * string.size {
    if bit_at(string, position) {
      position % pitch_for(width) < width and position / pitch_for(width) < height
    }
  }
}

// Inks up to 64 pixels, from a position on.
pub inline fn paint(edit words: [u64], position: Size, bits: u64) {
  claim every at in 0..64 * words.size {
    bit_at(words, at) == (bit_at(old words, at) or has_bit(bits, at - position))
  }

  words[position >> 6] |= bits <<% (position & 63)
  words[(position >> 6) + 1] |= bits >> 1 >> (63 - (position & 63))
}

// Packs rows that are each less than a word into blank words. That's quicker than `paint`, since
// it never reads back a word that it has just written.
pub inline fn paint_rows(edit words: [u64], pitch: Int, height: Size, row_at: fn(Size) -> u64) {
  require 0 < pitch < 64
  spec rows = range_list(0, height).map(row => row_at(row))
  spec is_ready = is_blank(old words) and every bits in rows { bits >> pitch == 0 }
  claim if is_ready {
    every at in 0..64 * words.size { bit_at(words, at) == bit_of_rows(rows, pitch, at) }
  }

  var position: Size = 0, word = u64(0)
  for row in 0..height {
    invariant position == row * pitch
    invariant if is_ready { has_rows(words, word, rows, pitch, position) }

    spec before = words
    spec carried = word
    bits = row_at(row)
    turned = bits.rotate_left(position & 63)
    fitting = bits <<% (position & 63)
    word |= fitting
    words[position >> 6] = word
    word = if (position & 63) + pitch >= 64 { turned ^ fitting } else { word }
    proof if is_ready { painted_row(before, carried, words, word, rows, pitch, row) }
    position += pitch
  }

  spec before = words
  words[position >> 6] = word
  proof if is_ready { painted_last_word(before, word, words, rows, pitch) }
}

pub fn paint_shape(edit words: [u64], shape: Shape, pitch: Int) {
  claim if shape.is_sound() and is_blank(old words) {
    every at in 0..64 * words.size { bit_at(words, at) == is_painted(shape.pieces, pitch, at) }
  }

  if shape.width < pitch < strip_width and shape.pieces.size == shape.height {
    proof if shape.is_sound() { one_piece_a_row(shape, pitch, words.size) }
    return paint_rows(edit words, pitch, shape.height, row => shape.pieces[row].bits)
  }

  for done, piece in shape.pieces {
    invariant if is_blank(old words) {
      every at in 0..64 * words.size {
        bit_at(words, at) == is_painted(shape.pieces[..done], pitch, at)
      }
    }

    paint(edit words, Int(piece.row) * pitch + Int(piece.strip) * strip_width, piece.bits)
  }
}

// Returns the 64 pixels from a position on.
pub inline fn word_from(words: [u64], position: Size) -> u64 {
  claim every k in 0..64 { has_bit(result, k) == bit_at(words, position + k) }

  (at, shift) = (position >> 6, position & 63)
  (words[at] >> shift) | (words[at + 1] <<% 1 <<% (63 - shift))
}

pub inline fn load(words: [u64], at: Size) -> Vector {
  require at + 8 <= words.size
  claim every k in 0..8 { result[k] == words[at + k] }

  var vector = [u64(0); 8]
  for k in 0..8 { vector[k] = words[at + k] }
  vector
}

// Returns the 512 pixels from a position on.
pub inline fn vector_from(words: [u64], position: Size) -> Vector {
  claim position + 512 <= 64 * words.size
  claim every k in 0..8 { result[k] == window(words, position + 64 * k) }

  (at, shift) = (position >> 6, position & 63)
  var vector = load(words, at)
  next = load(words, at + 1)
  for k in 0..8 {
    vector[k] = (vector[k] >> shift) | (next[k] <<% 1 <<% (63 - shift))
  }

  vector
}

// Returns one of the vectors of a string of `count` words, without whatever follows the string.
pub inline fn vector_of(words: [u64], count: Size, number: Size) -> Vector {
  claim if count <= words.size {
    every k in 0..8 { result[k] == word_at(words[..count], 8 * number + k) }
  }

  var vector = load(words, 8 * number)
  remaining = u64(count - 8 * number)
  for k in 0..8 {
    vector[k] = if u64(k) < remaining { vector[k] } else { 0 }
  }

  vector
}

// Returns `length` vectors' worth of the shape for each move, which is at most two pixels right and
// down.
pub simd fn moved_copies(
  shape: Shape,
  pitch: Size,
  length: Size,
  moves: [(Int, Int)],
) -> List<u64> {
  claim result.size == moves.size * (8 * length)
  claim if shape.is_sound() {
    every nth, move in moves {
      is_moved(part_of(result, nth, 8 * length), shape.pieces, pitch, move)
    }
  }

  var canvas = List.filled(8 * length + 24, u64(0))
  paint_shape(edit canvas[8..], shape, pitch)
  var copies = List<u64>()
  copies.reserve((moves.size + 1) * 8 * length)  // A probe adds one more.
  for (right, down) in moves {
    spec before = copies
    start = 512 - right - down * pitch
    for at in 0..length {
      invariant copies.size == before.size + 8 * at and before.is_prefix_of(copies)

      copies.extend(vector_from(canvas, start + 512 * at))
    }

    proof if shape.is_sound() {
      moved_by_windows(copies[before.size..], canvas, shape.pieces, pitch, (right, down))
    }
  }

  copies
}

// Counts the pixels that two strings share. The second is `count` words, and the first is at least
// as many whole vectors.
pub inline fn count_common(over: [u64], words: [u64], count: Size) -> Int {
  require count <= words.size
  claim result == common(over, words[..count])

  var shared = [u64(0); 8]
  for at in 0..count.ceil_div(8) {
    invariant lane_sum(shared) == common_before(over, words[..count], 8 * at)

    (above, under) = (load(over, 8 * at), vector_of(words, count, at))
    proof common_of_vectors(over, words[..count], at, above, under)
    for k in 0..8 { shared[k] += u64((above[k] & under[k]).count_ones()) }
  }

  proof none_common_after_end(over, words[..count], 8 * count.ceil_div(8))
  Int(sum(shared))
}

pub inline fn sum(vector: Vector) -> u64 {
  claim if lane_sum(vector) < 1 << 64 { result == lane_sum(vector) }

  var total = u64(0)
  for k in 0..8 { total = total +% vector[k] }
  total
}

// Whether a mark's words, and the one after them, have no ink outside its box.
pub inline fn stays_in_box(words: [u64], width: Size, height: Size) -> Bool {
  spec count = words_for(width, height)
  claim if result {
    count <= words.size and is_boxed(words[..count], width, height)
  }

  pitch = pitch_of(width)
  blank_columns = (u64(1) << (pitch - width)) - 1
  var stray = u64(0)
  for row in 0..height {
    invariant if stray & blank_columns == 0 { has_blank_columns(words, width, row) }

    stray |= word_from(words, row * pitch + width)
  }

  after_last = word_from(words, height * pitch)
  if stray & blank_columns != 0 or after_last != 0 { return false }
  proof boxed_if_blank(words, width, height)
  true
}

// Returns the ink and the holes of a mark, whose `count` words are followed by blank ones.
//
// Of the corners that face down and right, a mark's outer edge has one more that bulges than is
// hollow, and the edge of each hole has one fewer.
pub simd fn measure(words: [u64], count: Size, pitch: Size) -> (Int, Int) {
  require count <= words.size
  claim result.0 == ones(words[..count])

  var ink = [u64(0); 8], bulges = [u64(0); 8], hollows = [u64(0); 8]
  for at in 0..count.ceil_div(8) {
    invariant lane_sum(ink) == ones_before(words[..count], 8 * at)

    here = vector_of(words, count, at)
    right = vector_from(words, 512 * at + 1)
    below = vector_from(words, 512 * at + pitch)
    diagonal = vector_from(words, 512 * at + pitch + 1)
    for k in 0..8 {
      ink[k] += u64(here[k].count_ones())
      bulges[k] += u64((here[k] & ~(right[k] | below[k] | diagonal[k])).count_ones())
      hollows[k] += u64((right[k] & below[k] & ~diagonal[k]).count_ones())
    }
  }

  proof no_ones_after_end(words[..count], 8 * count.ceil_div(8))
  (Int(sum(ink)), 1 + Int(sum(hollows)) - Int(sum(bulges)))
}

// Odd numbers with no pattern: the first bits of the square roots of some primes.
const hash_factors: Vector = [
  0x6a09_e667_f3bc_c909, 0xbb67_ae85_84ca_a73b, 0x3c6e_f372_fe94_f82b, 0xa54f_f53a_5f1d_36f1,
  0x510e_527f_ade6_82d1, 0x9b05_688c_2b3e_6c1f, 0x1f83_d9ab_fb41_bd6b, 0x5be0_cd19_137e_2179,
]

// Hashes `count` words that are followed by blank ones.
pub simd fn hash(words: [u64], count: Size) -> u32 {
  var mixed = [u64(0); 8]
  for at in 0..count by 8 {
    here = load(words, at)
    for k in 0..8 {
      product = (mixed[k] ^ here[k]) *% hash_factors[k]
      mixed[k] = product ^ (product >> 32)
    }
  }

  var total = u64(0)
  for k in 0..8 { total = total +% mixed[k] *% hash_factors[k] }
  u32(total >> 32)
}
