// A shape that's packed in each of the nine places where it may lie on another, so that many others
// can be compared with it quickly. overlay.stet says what those places and the distance are.
import ./catalog { Entry }
import ./fingerprint { Fingerprint }
import ./packed { Vector }
import ./shape { Shape }

pub type Place = Int where 0 <= it < 9

// How far right and down each place is.
const moves: [(Int, Int); 9] = [
  (0, 0),
  (-1, 0),
  (1, 0),
  (0, -1),
  (0, 1),
  (-1, -1),
  (1, -1),
  (-1, 1),
  (1, 1),
]

// `copies` has `length` vectors for each place, and then as many for all nine laid over each other.
pub type Probe {
  pub readonly pitch: Size,
  pub readonly fingerprints: [Fingerprint; 9],
  width: Int,
  height: Int,
  pub readonly ink: Size,
  length: Size,
  copies: List<Vector>,
}

// `pitch` is that of the other shapes, which may be up to two pixels narrower. A pixel that then
// sticks out on either side lands in their blank column, and one above them is dropped.
pub simd fn Probe.new(shape: Shape, pitch: Size) -> Probe {
  length = (pitch * (shape.height + 2)).ceil_div(512)
  var copies = packed.moved_copies(shape, pitch, length, moves)
  for at in 0..length {
    var smear = [u64(0); 8]
    for place in 0..9 {
      for k in 0..8 { smear[k] |= copies[place * length + at][k] }
    }

    copies.push(smear)
  }

  var fingerprints = [[u32(0); 16]; 9]
  for place in 0..9 {
    fingerprints[place] = fingerprint.of(length, at => copies[place * length + at])
  }

  (width, height, ink) = (shape.width, shape.height, shape.ink)
  Probe { pitch, fingerprints, width, height, ink, length, copies }
}

pub inline fn Probe.pixels(self, place: Place) -> [Vector] { @copies.chunk(place, @length) }

// Returns the pixels that the shape has in any place.
pub inline fn Probe.smear(self) -> [Vector] { @copies.chunk(9, @length) }

// Whether all four edges are within a pixel of those of a shape whose size is in this range.
pub inline fn Probe.lines_up(
  self,
  place: Place,
  smallest: (Int, Int),
  largest: (Int, Int),
) -> Bool {
  (right, down) = moves[place]
  smallest.0 - 1 <= @width + right <= largest.0 + 1
    and smallest.1 - 1 <= @height + down <= largest.1 + 1
}

// Counts the pixels that differ, or returns none if the two don't line up in this place.
pub inline fn Probe.distance(self, place: Place, other: Entry, words: [u64]) -> Int? {
  size: (Int, Int) = (other.width, other.height)
  if not @lines_up(place, size, size) { return none }
  count = packed.word_count(other.width, other.height)
  var shared = [u64(0); 8]
  for at, over in @pixels(place)[..count.ceil_div(8)] {
    under = packed.vector_of(words, count, at)
    for k in 0..8 { shared[k] += u64((over[k] & under[k]).count_ones()) }
  }

  @ink + other.ink - 2 * Int(packed.sum(shared))
}
