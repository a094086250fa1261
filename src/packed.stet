// A shape's rows, laid end to end in one string of bits. This is how all but very large shapes are
// stored and compared.
//
// The pixel in column x of row y is bit y * pitch + x. The pitch is more than the width, so a blank
// column parts each row from the next, and moving a shape only shifts its string.
import ./shape { Shape, strip_width }

// A larger shape may be mostly white, as a page's frame is, so it stays in pieces.
pub const max_side = 252

// Widths that round up to the same multiple of this have the same pitch.
pub const width_step = 4

// How many words have to follow a string, so that its last vector can be loaded from a row lower.
pub const slack = 13

pub type Vector = [u64; 8]

pub fn fits(width: Int, height: Int) -> Bool { width <= max_side and height <= max_side }

// It's odd, so that the pixels of a column fall on different bits of a fingerprint.
pub fn pitch_of(width: Int) -> Int { width.round_up(width_step) + 1 }

pub fn word_count(width: Int, height: Int) -> Size { (pitch_of(width) * height + 63) >> 6 }

// Inks up to 64 pixels, from a position on.
pub inline fn paint(edit words: [u64], position: Size, bits: u64) {
  words[position >> 6] |= bits <<% (position & 63)
  words[(position >> 6) + 1] |= bits >> 1 >> (63 - (position & 63))
}

// Packs rows that are each less than a word into blank words. That's quicker than `paint`, since
// it never reads back a word that it has just written.
pub inline fn paint_rows(edit words: [u64], pitch: Int, height: Size, row_at: fn(Size) -> u64) {
  require 0 < pitch < 64

  var position: Size = 0, word = u64(0)
  for row in 0..height {
    turned = row_at(row).rotate_left(position & 63)
    fitting = row_at(row) <<% (position & 63)
    word |= fitting
    words[position >> 6] = word
    word = if (position & 63) + pitch >= 64 { turned ^ fitting } else { word }
    position += pitch
  }

  words[position >> 6] = word
}

pub fn paint_shape(edit words: [u64], shape: Shape, pitch: Int) {
  if shape.width < pitch < strip_width {
    return paint_rows(edit words, pitch, shape.height, row => shape.pieces[row].bits)
  }

  for piece in shape.pieces {
    paint(edit words, Int(piece.row) * pitch + Int(piece.strip) * strip_width, piece.bits)
  }
}

// Returns the 64 pixels from a position on.
pub inline fn word_from(words: [u64], position: Size) -> u64 {
  (at, shift) = (position >> 6, position & 63)
  (words[at] >> shift) | (words[at + 1] <<% 1 <<% (63 - shift))
}

pub inline fn load(words: [u64], at: Size) -> Vector {
  require at + 8 <= words.size

  var vector = [u64(0); 8]
  for k in 0..8 { vector[k] = words[at + k] }
  vector
}

// Returns the 512 pixels from a position on.
pub inline fn vector_from(words: [u64], position: Size) -> Vector {
  (at, shift) = (position >> 6, position & 63)
  var vector = load(words, at)
  next = load(words, at + 1)
  for k in 0..8 {
    vector[k] = (vector[k] >> shift) | (next[k] <<% 1 <<% (63 - shift))
  }

  vector
}

// Returns one of the vectors of a string of `count` words, without whatever follows the string.
pub inline fn vector_of(words: [u64], count: Size, number: Size) -> Vector {
  var vector = load(words, 8 * number)
  remaining = u64(count - 8 * number)
  for k in 0..8 {
    vector[k] = if u64(k) < remaining { vector[k] } else { 0 }
  }

  vector
}

// Returns `length` vectors of the shape for each move, which is at most two pixels right and down.
pub simd fn moved_copies(
  shape: Shape,
  pitch: Size,
  length: Size,
  moves: [(Int, Int)],
) -> List<Vector> {
  var canvas = List.filled(8 * length + 24, u64(0))
  paint_shape(edit canvas[8..], shape, pitch)
  var copies = List<Vector>()
  copies.reserve((moves.size + 1) * length)  // A probe adds one more.
  for (right, down) in moves {
    for at in 0..length {
      copies.push(vector_from(canvas, 512 * (at + 1) - right - down * pitch))
    }
  }

  copies
}

pub inline fn sum(vector: Vector) -> u64 {
  var total = u64(0)
  for k in 0..8 { total = total +% vector[k] }
  total
}

// Returns the ink and the holes of a mark, whose `count` words are followed by blank ones.
//
// Of the corners that face down and right, a mark's outer edge has one more that bulges than is
// hollow, and the edge of each hole has one fewer.
pub simd fn measure(words: [u64], count: Size, pitch: Size) -> (Int, Int) {
  var ink = [u64(0); 8], bulges = [u64(0); 8], hollows = [u64(0); 8]
  for at in 0..count by 8 {
    here = load(words, at)
    right = vector_from(words, 64 * at + 1)
    below = vector_from(words, 64 * at + pitch)
    diagonal = vector_from(words, 64 * at + pitch + 1)
    for k in 0..8 {
      ink[k] += u64(here[k].count_ones())
      bulges[k] += u64((here[k] & ~(right[k] | below[k] | diagonal[k])).count_ones())
      hollows[k] += u64((right[k] & below[k] & ~diagonal[k]).count_ones())
    }
  }

  (Int(sum(ink)), 1 + Int(sum(hollows)) - Int(sum(bulges)))
}

// Odd numbers with no pattern: the first bits of the square roots of some primes.
const hash_factors: Vector = [
  0x6a09_e667_f3bc_c909, 0xbb67_ae85_84ca_a73b, 0x3c6e_f372_fe94_f82b, 0xa54f_f53a_5f1d_36f1,
  0x510e_527f_ade6_82d1, 0x9b05_688c_2b3e_6c1f, 0x1f83_d9ab_fb41_bd6b, 0x5be0_cd19_137e_2179,
]

// Hashes `count` words that are followed by blank ones.
pub simd fn hash(words: [u64], count: Size) -> u32 {
  var mixed = [u64(0); 8]
  for at in 0..count by 8 {
    here = load(words, at)
    for k in 0..8 {
      product = (mixed[k] ^ here[k]) *% hash_factors[k]
      mixed[k] = product ^ (product >> 32)
    }
  }

  var total = u64(0)
  for k in 0..8 { total = total +% mixed[k] *% hash_factors[k] }
  u32(total >> 32)
}
