// Compares two shapes a row at a time, so that any row of one can be laid on any row of the other.
import ./bitmap { Side }
import ./overlay { Overlay }
import ./shape { Piece, Shape }

// The shape that's laid on top, with a list of pieces for each row.
pub type Upper { pub readonly width: Side, pub readonly height: Side, rows: List<List<Piece>> }

pub fn Upper.new(shape: Shape) -> Upper {
  var rows = List.filled(shape.height, List<Piece>())
  for piece in shape.pieces { rows[piece.row].push(piece) }
  Upper { width: shape.width, height: shape.height, rows }
}

// The shape underneath, with the black pixels in each row.
pub type Lower {
  pub readonly width: Side,
  pub readonly height: Side,
  overlay: Overlay,
  inks: List<Int>,
}

pub fn Lower.new(shape: Shape) -> Lower {
  Lower {
    width: shape.width,
    height: shape.height,
    overlay: Overlay.new(shape),
    inks: shape.ink_by_row(),
  }
}

// Counts the pixels that differ when a row of the upper shape is moved right, and laid on a row of
// this one. Rows outside a shape are white.
pub inline fn Lower.differences(self, row: Int, upper: Upper, upper_row: Int, right: Int) -> Int {
  var count = if 0 <= row < @height { @inks[row] } else { 0 }
  if not (0 <= upper_row < upper.height) { return count }
  for piece in upper.rows[upper_row] {
    count += 2 * @overlay.strays_on_row(piece, right, row) - piece.bits.count_ones()
  }

  count
}
