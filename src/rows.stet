// Compares two shapes a row at a time, so that any row of one can be laid on any row of the other.
import ./overlay { Overlay }
import ./picture { Picture }
import ./raster { Side }
import ./shape { Piece, Shape }

// The shape that's laid on top, with a list of pieces for each row.
pub type Upper {
  pub readonly width: Side,
  pub readonly height: Side,
  rows: List<List<Piece>>,
  source: ProofOnly<Shape>,
}
  claim @source.is_sound() and @width == @source.width and @height == @source.height
  claim @rows.size == @height
    and every row, pieces in @rows { pieces == @source.pieces.filter(piece => piece.row == row) }

pub spec fn Upper.picture(self) -> Picture { @source.picture() }

pub fn Upper.new(shape: Shape) -> Upper {
  proved require shape.is_sound()
  claim result.picture() == shape.picture()

  var rows = List.filled(shape.height, List<Piece>())
  for piece in shape.pieces { rows[piece.row].push(piece) }

  Upper { width: shape.width, height: shape.height, rows, source: proof_only(shape) }
}

// The shape underneath, with the black pixels in each row.
pub type Lower {
  pub readonly width: Side,
  pub readonly height: Side,
  overlay: Overlay,
  inks: List<Int>,
}
  claim @overlay.shape().is_sound()
    and @width == @overlay.shape().width
    and @height == @overlay.shape().height
  claim @inks.size == @height and every row, ink in @inks {
    ink == @overlay.shape().picture().count_in_row(row, _ => true)
  }

pub spec fn Lower.picture(self) -> Picture { @overlay.shape().picture() }

pub fn Lower.new(mark: Shape) -> Lower {
  proved require mark.is_sound()
  claim result.picture() == mark.picture()

  inks = mark.ink_by_row()
  prove every row, ink in inks { ink == mark.picture().count_in_row(row, _ => true) } by {
    shape.row_ink_by_pieces(mark, row)
  }

  Lower { width: mark.width, height: mark.height, overlay: Overlay.new(mark), inks }
}

// Counts the pixels that differ when a row of the upper shape is moved right, and laid on a row of
// this one. Rows outside a shape are white.
pub inline fn Lower.differences(self, row: Int, upper: Upper, upper_row: Int, right: Int) -> Int {
  spec mine = @picture()
  proved require -1 <= row <= @height, -1 <= right <= 1, upper.width + right <= @width + 1
  claim result == upper.picture().row_differences(upper_row, mine, row, right)

  ink = if 0 <= row < @height { @inks[row] } else { 0 }
  prove ink == mine.count_in_row(row, _ => true)
  proof shape.row_differences_by_pieces(upper.source, upper_row, mine, row, right)
  if not (0 <= upper_row < upper.height) { return ink }
  pieces = upper.rows[upper_row]
  prove every piece in pieces { not has_bit(piece.bits, 62) and not has_bit(piece.bits, 63) }
  strays = pieces.sum(piece => @overlay.strays_on_row(piece, right, row))
  prove strays == pieces.sum(piece => piece.count((x, _) => not mine.is_black(x + right, row)))
  ink + 2 * strays - pieces.sum(piece => piece.bits.count_ones())
}
