// A packed shape folded into 512 bits, which rules out most candidates before their rows are
// compared.
//
// Each pixel flips one bit. So two fingerprints differ in no more bits than their shapes do in
// pixels, and in nearly as many if the shapes are alike.
import masks
import ./packed

pub type Fingerprint = [u32; 16]

// The shape is the first `count` words.
pub inline fn of(words: [u64], count: Size) -> Fingerprint {
  var folded = [u64(0); 8], halves = [u32(0); 16]
  for at in 0..count.ceil_div(8) {
    pixels = packed.vector_of(words, count, at)
    for k in 0..8 { folded[k] ^= pixels[k] }
  }

  for k in 0..8 { halves[k] = u32.wrap(folded[k]) }
  for k in 0..8 { halves[k + 8] = u32(folded[k] >> 32) }
  halves
}

// Sixteen fingerprints side by side, one in each lane.
pub type Fingerprints { rows: [[u32; 16]; 16] }

pub fn Fingerprints.new() -> Fingerprints { Fingerprints { rows: [[u32(0); 16]; 16] } }

pub inline fn Fingerprints.put(edit self, lane: masks.Lane16, fingerprint: Fingerprint) {
  for row in 0..16 { @rows[row][lane] = fingerprint[row] }
}

// Returns a bit for each lane whose shape may be within that lane's limit of the other shape.
pub inline fn Fingerprints.near(self, other: Fingerprint, limits: [i32; 16]) -> u16 {
  var differences = [i32(0); 16]
  for row in 0..16 {
    for k in 0..16 {
      differences[k] += i32((@rows[row][k] ^ other[row]).count_ones())
    }
  }

  masks.bitmask_x16(k => differences[k] <= limits[k])
}
