// A packed shape folded into 512 bits, which rules out most candidates before their rows are
// compared.
//
// Each pixel flips one bit. So two fingerprints differ in no more bits than their shapes do in
// pixels, and in nearly as many if the shapes are alike.
import masks
import ./packed { common, ones, word_at }

part proofs/fingerprint

pub type Fingerprint = [u32; 16]

// One word of each of a string's first vectors, laid over each other.
spec fn fold(string: [u64], lane: Int, vectors: Int) -> u64 {
  if vectors <= 0 { return 0 }
  fold(string, lane, vectors - 1) ^ word_at(string, 8 * (vectors - 1) + lane)
}

pub spec fn is_of(halves: [u32], string: [u64]) -> Bool {
  opaque
  halves.size == 16 and every k in 0..8 {
    halves[k] == u32.wrap(fold(string, k, (string.size + 7) / 8))
      and halves[k + 8] == fold(string, k, (string.size + 7) / 8) >> 32
  }
}

// How many bits differ in the first rows of two fingerprints.
pub spec fn differing_bits(a: [u32], b: [u32], rows: Int) -> Int {
  claim 0 <= result <= 32 * max(rows, 0)

  if rows <= 0 { return 0 }
  differing_bits(a, b, rows - 1)
    + ((a.get(rows - 1) else 0) ^ (b.get(rows - 1) else 0)).count_ones()
}

// The shape is the first `count` words.
pub inline fn of(words: [u64], count: Size) -> Fingerprint {
  claim if count <= words.size { is_of(result, words[..count]) }

  var folded = [u64(0); 8], halves = [u32(0); 16]
  for at in 0..count.ceil_div(8) {
    invariant if count <= words.size {
      every k in 0..8 { folded[k] == fold(words[..count], k, at) }
    }

    pixels = packed.vector_of(words, count, at)
    for k in 0..8 { folded[k] ^= pixels[k] }
  }

  for k in 0..8 { halves[k] = u32.wrap(folded[k]) }
  for k in 0..8 { halves[k + 8] = u32(folded[k] >> 32) }
  halves
}

// Sixteen fingerprints side by side, one in each lane.
pub type Fingerprints { rows: [[u32; 16]; 16] }

pub spec fn Fingerprints.lane(self, k: masks.Lane16) -> [u32] {
  range_list(0, 16).map(row => @rows[row][k])
}

pub fn Fingerprints.new() -> Fingerprints { Fingerprints { rows: [[u32(0); 16]; 16] } }

pub inline fn Fingerprints.put(edit self, lane: masks.Lane16, fingerprint: Fingerprint) {
  claim every k in 0..16 {
    @lane(k) == if k == lane { fingerprint[..] } else { (old self).lane(k) }
  }

  for row in 0..16 { @rows[row][lane] = fingerprint[row] }
}

// Returns a bit for each lane whose shape may be within that lane's limit of the other shape.
pub inline fn Fingerprints.near(self, other: Fingerprint, limits: [i32; 16]) -> u16 {
  claim every k in 0..16 {
    has_bit(result, k) == (differing_bits(@lane(k), other, 16) <= limits[k])
  }

  var differences = [i32(0); 16]
  for row in 0..16 {
    invariant every k in 0..16 { differences[k] == differing_bits(@lane(k), other, row) }

    for k in 0..16 {
      differences[k] += i32((@rows[row][k] ^ other[row]).count_ones())
    }
  }

  masks.bitmask_x16(k => differences[k] <= limits[k])
}
