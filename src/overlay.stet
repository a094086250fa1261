// Counts the pixels in which two shapes differ.
//
// A stray pixel on a mark's edge moves its bounding box, so lining up two corners would make twins
// look different. Instead the shapes are overlaid in every way that leaves each of the four edges
// at most one pixel apart. Their distance is the number of differing pixels in the best of those.
import ./picture { Picture }
import ./shape { Piece, Shape, is_covered, strip_width }

part proofs/overlay

// Shapes whose widths or heights differ by more than this can't be overlaid.
pub const max_size_difference = 2

// A number of differing pixels. The limit is more than any page has.
pub type Distance = Int where 0 <= it <= 1 << 62

// A shape that's laid out so that others can be compared with it quickly. Each strip has a word for
// each row, and for a blank row above and below. A word also holds the pixel on either side of its
// strip, so a piece of another shape is compared by one load and one shift.
pub type Overlay { width: Int, height: Int, ink: Size, words: List<u64>, source: ProofOnly<Shape> }
  claim @width == @source.width and @height == @source.height and @ink == @source.ink
  claim if @source.is_sound() { lays_out(@words, @height + 2, @source.pieces) }

pub spec fn Overlay.shape(self) -> Shape { @source }

pub fn Overlay.new(shape: Shape) -> Overlay {
  claim result.shape() == shape

  rows = shape.height + 2
  strips = (shape.width + max_size_difference).ceil_div(strip_width)
  var words = List.filled(strips * rows, u64(0))
  for done, piece in shape.pieces {
    invariant if shape.is_sound() { lays_out(words, rows, shape.pieces[..done]) }

    at = Int(piece.strip) * rows + piece.row + 1
    words[at] |= piece.bits << 1
    if piece.strip > 0 { words[at - rows] |= piece.bits <<% (strip_width + 1) }
    if piece.strip + 1 < strips { words[at + rows] |= piece.bits >> (strip_width - 1) }
  }

  Overlay {
    width: shape.width,
    height: shape.height,
    ink: shape.ink,
    words,
    source: proof_only(shape),
  }
}

// Returns none if the distance is more than the limit, or the shapes can't be overlaid.
pub simd fn Overlay.distance(self, other: Shape, limit: Distance) -> Distance? {
  spec mine = @shape().picture()
  spec theirs = other.picture()
  spec are_sound = @shape().is_sound() and other.is_sound()
  claim if result is some(distance) { distance <= limit }
  claim if are_sound {
    (result else limit + 1) == min(mine.distance(theirs), limit + 1)
  }

  // A pixel of the other shape that lands on white leaves one more of this shape's uncovered too,
  // so the distance is the surplus of ink plus twice the number of those strays.
  surplus = @ink - other.ink
  proof picture.distance_bounds(mine, theirs)
  if surplus.abs() > limit { return none }
  var best: Distance? = none, max_strays = (limit - surplus) / 2
  (narrower, shorter) = (@width - other.width, @height - other.height)
  proof picture.distance_is_least(mine, theirs)
  for down in max(-1, shorter - 1)..min(1, shorter + 1) + 1 {
    invariant (best else 0) <= limit and max_strays >= -1
    invariant (best else limit + 1) - 2 <= surplus + 2 * max_strays < (best else limit + 1)
    invariant if are_sound { is_best_so_far(best, limit, mine, theirs, -1, down) }

    for right in max(-1, narrower - 1)..min(1, narrower + 1) + 1 {
      invariant (best else 0) <= limit and max_strays >= -1
      invariant (best else limit + 1) - 2 <= surplus + 2 * max_strays < (best else limit + 1)
      invariant if are_sound { is_best_so_far(best, limit, mine, theirs, right, down) }

      strays = @count_strays(other, right, down, max_strays)
      proof picture.differences_by_overlap(mine, theirs, -right, -down)
      if strays <= max_strays {
        best = surplus + 2 * strays
        max_strays = strays - 1
      }
    }
  }

  best
}

// Counts the other shape's pixels that land on white, but stops once there are more than the limit.
inline fn Overlay.count_strays(self, other: Shape, right: Int, down: Int, limit: Int) -> Int {
  spec mine = @shape().picture()
  spec are_sound = @shape().is_sound() and other.is_sound()
  spec all_strays = other.ink - mine.overlap(other.picture(), -right, -down)
  proved require mine.lines_up(other.picture(), -right, -down)
  claim result >= 0
  claim if are_sound { min(result, limit + 1) == min(all_strays, limit + 1) }

  rows = @height + 2
  var strays = 0
  proof if are_sound { strays_by_pieces(mine, other, right, down) }
  for done, piece in other.pieces {
    invariant strays >= 0
    invariant if are_sound {
      strays == other.pieces[..done].sum(each => strays_of(each, mine, right, down))
    }

    under = @words[Int(piece.strip) * rows + piece.row + down + 1] >> (right + 1)
    strays += (piece.bits & ~under).count_ones()
    proof if are_sound { strays_in_word(@words, @source, piece, right, down) }
    if strays > limit { break }
  }

  strays
}

// Counts a piece's pixels that land on white, once it's moved right and laid on a row.
pub inline fn Overlay.strays_on_row(self, piece: Piece, right: Int, row: Int) -> Int {
  spec mine = @shape().picture()
  spec is_near = -1 <= right <= 1 and -1 <= row <= mine.height
  spec are_sound =
    @shape().is_sound() and not has_bit(piece.bits, 62) and not has_bit(piece.bits, 63)
  claim if is_near and are_sound {
    result == piece.count((x, _) => not mine.is_black(x + right, row))
  }

  under = @words[Int(piece.strip) * (@height + 2) + row + 1] >> (right + 1)
  proof if is_near and are_sound {
    strays_in_word(@words, @source, piece, right, row - piece.row)
  }

  (piece.bits & ~under).count_ones()
}
