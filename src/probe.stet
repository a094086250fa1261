// A shape that's packed in each of the nine places where it may lie on another, so that many others
// can be compared with it quickly. overlay.stet says what those places and the distance are.
import ./catalog { Entry }
import ./fingerprint { Fingerprint }
import ./packed { common, part_of }
import ./picture { Picture }
import ./pivot { Pivot }
import ./shape { Shape }

part proofs/probe

pub type Place = Int where 0 <= it < 9

// How far right and down each place is.
pub const moves: [(Int, Int); 9] = [
  (0, 0),
  (-1, 0),
  (1, 0),
  (0, -1),
  (0, 1),
  (-1, -1),
  (1, -1),
  (-1, 1),
  (1, 1),
]

// `copies` has `length` vectors for each place, and then as many for all nine laid over each other.
pub type Probe {
  pub readonly pitch: Size,
  pub readonly fingerprints: [Fingerprint; 9],
  pub readonly width: Int,
  pub readonly height: Int,
  pub readonly ink: Size,
  length: Size,
  copies: List<u64>,
  source: ProofOnly<Shape>,
}
  claim @source.is_sound()
    and @width == @source.width
    and @height == @source.height
    and @ink == @source.ink
  claim 512 * @length >= @pitch * (@height + 2) and @copies.size == 80 * @length
  claim every place in 0..9 {
    packed.is_moved(part_of(@copies, place, 8 * @length), @source.pieces, @pitch, moves[place])
      and packed.is_within(part_of(@copies, place, 8 * @length), part_of(@copies, 9, 8 * @length))
      and fingerprint.is_of(@fingerprints[place], part_of(@copies, place, 8 * @length))
  }

pub spec fn Probe.picture(self) -> Picture { @source.picture() }

// The shape's pixels in one of the nine places, or with 9, in any of them.
pub spec fn Probe.string(self, nth: Int) -> [u64] { part_of(@copies, nth, 8 * @length) }

// How many pixels differ from those of a packed shape, if the two line up in this place.
pub spec fn Probe.gap(self, place: Int, other: [u64]) -> Int {
  @ink + packed.ones(other) - 2 * common(@string(place), other)
}

// `pitch` is that of the other shapes, which may be up to two pixels narrower. A pixel that then
// sticks out on either side lands in their blank column, and one above them is dropped.
pub simd fn Probe.new(shape: Shape, pitch: Size) -> Probe {
  proved require shape.is_sound()
  claim result.picture() == shape.picture() and result.pitch == pitch

  length = (pitch * (shape.height + 2)).ceil_div(512)
  var copies = packed.moved_copies(shape, pitch, length, moves)
  spec moved = copies
  for at in 0..length {
    invariant copies.size == moved.size + 8 * at and moved.is_prefix_of(copies)
    invariant every place in 0..9 {
      every i in 0..8 * at {
        is_in(moved[place * (8 * length) + i], copies[moved.size + i])
      }
    }

    var smear = [u64(0); 8]
    for place in 0..9 {
      invariant every done in 0..place {
        every k in 0..8 { is_in(moved[done * (8 * length) + 8 * at + k], smear[k]) }
      }

      pixels = packed.load(copies, 8 * (place * length + at))
      for k in 0..8 { smear[k] |= pixels[k] }
    }

    copies.extend(smear)
  }

  proof packed.parts_are_kept(moved, copies, 9, 8 * length)
  var fingerprints = [[u32(0); 16]; 9]
  for place in 0..9 {
    invariant every done in 0..place {
      fingerprint.is_of(fingerprints[done], part_of(copies, done, 8 * length))
    }

    fingerprints[place] = fingerprint.of(copies.chunk(place, 8 * length), 8 * length)
  }

  (width, height, ink) = (shape.width, shape.height, shape.ink)
  Probe { pitch, fingerprints, width, height, ink, length, copies, source: proof_only(shape) }
}

pub inline fn Probe.pixels(self, place: Place) -> [u64] {
  claim result == @string(place)

  @copies.chunk(place, 8 * @length)
}

// Returns the pixels that the shape has in any place.
pub inline fn Probe.smear(self) -> [u64] {
  claim result == @string(9)

  @copies.chunk(9, 8 * @length)
}

// Whether all four edges are within a pixel of those of a shape whose size is in this range.
pub inline fn Probe.lines_up(
  self,
  place: Place,
  smallest: (Int, Int),
  largest: (Int, Int),
) -> Bool {
  (right, down) = moves[place]
  smallest.0 - 1 <= @width + right <= largest.0 + 1
    and smallest.1 - 1 <= @height + down <= largest.1 + 1
}

// Counts the pixels that differ, or returns none if the two don't line up in this place.
pub inline fn Probe.distance(self, place: Place, other: Entry, words: [u64]) -> Int? {
  spec string = words[..min(packed.words_for(other.width, other.height), words.size)]
  spec is_comparable = other.describes(string) and @pitch == packed.pitch_for(other.width)
  spec move = moves[place]
  claim (result is not none) == @picture().lines_up(other.picture(string), move.0, move.1)
  claim if is_comparable and result is some(distance) {
    distance == @picture().differences(other.picture(string), move.0, move.1)
  }

  size: (Int, Int) = (other.width, other.height)
  if not @lines_up(place, size, size) { return none }
  proof if is_comparable { gap_is_differences(self, place, other, string) }
  shared = packed.count_common(@pixels(place), words, packed.word_count(other.width, other.height))
  @ink + other.ink - 2 * shared
}
