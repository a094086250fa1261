// Counts the pixels in which two shapes differ.
//
// A stray pixel on a mark's edge moves its bounding box, so lining up two corners would make twins
// look different. Instead the shapes are overlaid in every way that leaves each of the four edges
// at most one pixel apart. Their distance is the number of differing pixels in the best of those.
import ./shape { Shape, strip_width }

// Shapes whose widths or heights differ by more than this can't be overlaid.
pub const max_size_difference = 2

// A number of differing pixels. The limit is more than any page has.
pub type Distance = Int where 0 <= it <= 1 << 62

// A shape that's laid out so that others can be compared with it quickly. Each strip has a word for
// each row, and for a blank row above and below. A word also holds the pixel on either side of its
// strip, so a piece of another shape is compared by one load and one shift.
pub type Overlay { width: Int, height: Int, ink: Size, words: List<u64> }

pub fn Overlay.new(shape: Shape) -> Overlay {
  rows = shape.height + 2
  strips = (shape.width + max_size_difference).ceil_div(strip_width)
  var words = List.filled(strips * rows, u64(0))
  for piece in shape.pieces {
    at = Int(piece.strip) * rows + piece.row + 1
    words[at] |= piece.bits << 1
    if piece.strip > 0 { words[at - rows] |= piece.bits <<% (strip_width + 1) }
    if piece.strip + 1 < strips { words[at + rows] |= piece.bits >> (strip_width - 1) }
  }

  Overlay { width: shape.width, height: shape.height, ink: shape.ink, words }
}

// Returns none if the distance is more than the limit, or the shapes can't be overlaid.
pub simd fn Overlay.distance(self, other: Shape, limit: Distance) -> Distance? {
  claim if result is some(distance) { distance <= limit }

  // A pixel of the other shape that lands on white leaves one more of this shape's uncovered too,
  // so the distance is the surplus of ink plus twice the number of those strays.
  surplus = @ink - other.ink
  if surplus.abs() > limit { return none }
  var best: Distance? = none, max_strays = (limit - surplus) / 2
  (narrower, shorter) = (@width - other.width, @height - other.height)
  for down in max(-1, shorter - 1)..=min(1, shorter + 1) {
    invariant surplus + 2 * max_strays <= limit and (best else 0) <= limit

    for right in max(-1, narrower - 1)..=min(1, narrower + 1) {
      strays = @count_strays(other, right, down, max_strays)
      if strays <= max_strays {
        best = surplus + 2 * strays
        max_strays = strays - 1
      }
    }
  }

  best
}

// Counts the other shape's pixels that land on white, but stops once there are more than the limit.
inline fn Overlay.count_strays(self, other: Shape, right: Int, down: Int, limit: Int) -> Int {
  rows = @height + 2
  var strays = 0
  for piece in other.pieces {
    under = @words[Int(piece.strip) * rows + piece.row + down + 1] >> (right + 1)
    strays += (piece.bits & ~under).count_ones()
    if strays > limit { break }
  }

  strays
}
