// A shape folded into one word, which rules out most candidates before their rows are compared.
//
// Each pixel flips one of the word's bits. So two words differ in no more bits than their shapes do
// in pixels, and moving a shape only rotates its word.
import ./shape { Shape, strip_width }

// A pixel's bit is this much further round than that of the pixel above it. No two pixels of a
// shape of up to 9 by 7 share a bit.
const row_turn = 9

const block_size = 16

pub fn of(shape: Shape) -> u64 {
  var word = u64(0)
  for piece in shape.pieces {
    word ^= piece.bits.rotate_left(
      (Int(piece.strip) * strip_width + Int(piece.row) * row_turn) % 64
    )
  }

  word
}

// A shape's fingerprint in each of the nine places where it may lie on another.
pub type Probe { words: [u64; 9] }

pub fn Probe.new(shape: Shape) -> Probe {
  word = of(shape)
  var words = [u64(0); 9]
  for i in 0..9 {
    words[i] = word.rotate_left((64 + i % 3 - 1 + (i / 3 - 1) * row_turn) % 64)
  }

  Probe { words }
}

// Returns the position of the first fingerprint whose shape may be within the limit.
pub simd fn Probe.find_near(self, fingerprints: [u64], limit: Int) -> Int? {
  // Whole blocks are tested side by side, until one has a near fingerprint in it.
  var first: Size = 0
  while first + block_size <= fingerprints.size {
    var block = [u64(0); block_size], fewest = [u64(64); block_size]
    for k in 0..block_size { block[k] = fingerprints[first + k] }
    for word in @words {
      for k in 0..block_size {
        fewest[k] = min(fewest[k], u64((word ^ block[k]).count_ones()))
      }
    }

    var least = u64(64)
    for k in 0..block_size { least = min(least, fewest[k]) }
    if Int(least) <= limit { break }
    first += block_size
  }

  for at in first..fingerprints.size {
    if @fewest_differences(fingerprints[at]) <= limit { return at }
  }

  none
}

inline fn Probe.fewest_differences(self, fingerprint: u64) -> Int {
  var fewest = 64
  for i in 0..9 { fewest = min(fewest, (@words[i] ^ fingerprint).count_ones()) }
  fewest
}
