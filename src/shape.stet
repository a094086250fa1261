// The pixels of one mark, without its place on the page.
import ./picture { Picture }
import ./raster { Side }
import ./separate

part proofs/shape

// Rows are cut into strips of this many columns, which leaves room in a word for the pixel on
// either side when two shapes are overlaid.
pub const strip_width = 62

// The part of a row that's in one strip. Its leftmost pixel is the lowest bit.
pub data Piece { bits: u64, row: u32, strip: u32 }

// Only pieces with ink are kept, in reading order. So a letter takes one piece for each row, and a
// page's frame or a long diagonal takes memory for its ink and not for the area that it spans.
pub data Shape { width: Side, height: Side, holes: Size, ink: Size, pieces: List<Piece> }

pub spec fn Piece.covers(self, x: Int, y: Int) -> Bool {
  y == @row and has_bit(@bits, x - strip_width * Int(@strip))
}

pub spec fn Shape.picture(self) -> Picture {
  opaque

  claim result.width == @width and result.height == @height and result.holes == @holes

  picture.draw(@width, @height, @holes, (x, y) => is_covered(@pieces, x, y))
}

pub spec fn is_covered(pieces: [Piece], x: Int, y: Int) -> Bool {
  any piece in pieces { piece.covers(x, y) }
}

// The pieces are in reading order and inside the shape's box, and `ink` counts their pixels.
pub spec fn Shape.is_sound(self) -> Bool {
  are_laid_out(@pieces, @width, @height) and @ink == @picture().ink()
}

pub spec fn are_laid_out(pieces: [Piece], width: Int, height: Int) -> Bool {
  (every piece in pieces { piece.is_inside(width, height) }) and every j in 0..pieces.size {
    every i in 0..j { pieces[i].is_before(pieces[j]) }
  }
}

pub spec fn Piece.is_inside(self, width: Int, height: Int) -> Bool {
  room = min(width - strip_width * Int(@strip), strip_width)
  @row < height and room > 0 and every k in 0..64 { k < room or not has_bit(@bits, k) }
}

pub spec fn Piece.is_before(self, other: Piece) -> Bool {
  @row < other.row or (@row == other.row and @strip < other.strip)
}

// Tests what `is_sound` says.
pub fn Shape.passes_check(self) -> Bool {
  claim if result { @is_sound() }

  var ink = 0
  for at, piece in @pieces {
    room = min(@width - strip_width * Int(piece.strip), strip_width)
    if piece.row >= @height or room <= 0 or piece.bits >> room != 0 { return false }
    if at > 0 and (@pieces[at - 1].row, @pieces[at - 1].strip) >= (piece.row, piece.strip) {
      return false
    }

    ink += piece.bits.count_ones()
  }

  proof ink_by_pieces(self)
  ink == @ink
}

// All that's known of a shape without looking at its pixels.
pub data Outline { width: Side, height: Side, holes: Size, ink: Size }

pub spec fn Outline.is_of(self, drawn: Picture) -> Bool {
  @width == drawn.width
    and @height == drawn.height
    and @holes == drawn.holes
    and @ink == drawn.ink()
}

pub fn Shape.outline(self) -> Outline {
  Outline { width: @width, height: @height, holes: @holes, ink: @ink }
}

pub fn Shape.blank() -> Shape { Shape { width: 1, height: 1, holes: 0, ink: 0, pieces: [] } }

// Inks the columns start..end of a row. Runs have to be added in reading order.
pub inline fn Shape.add_run(edit self, row: u32, start: u32, end: u32) {
  @ink += end - start
  var x = start
  while x < end {
    strip = x / strip_width
    offset = x % strip_width
    length = min(end - x, strip_width - offset)
    bits = ((u64(1) << Int(length)) - 1) << Int(offset)
    if edit @pieces.last() is some(last) and last.row == row and last.strip == strip {
      last.bits |= bits
    } else {
      @pieces.push(Piece { bits, row, strip })
    }

    x += length
  }
}

// Returns the column of the first black pixel in the top row.
pub fn Shape.first_column(self) -> Int {
  Int(@pieces[0].strip) * strip_width + @pieces[0].bits.trailing_zeros()
}

// Calls visit with the column and row of each black pixel.
pub fn Shape.each_pixel(self, visit: fn(Int, Int)) {
  for piece in @pieces {
    var bits = piece.bits
    while bits != 0 {
      visit(Int(piece.strip) * strip_width + bits.trailing_zeros(), piece.row)
      bits &= bits - 1
    }
  }
}

// Returns the shape with its columns as rows.
pub fn Shape.turned(self) -> Shape {
  claim result.is_sound() and result.picture() == @picture().turned()

  var rows = List.filled(@width, List<Piece>())
  for done, piece in @pieces {
    invariant rows.size == @width and every x, row in rows {
      (every each in row { each.row == x })
        and every y in 0..@height { is_covered(row, y, x) == is_covered(@pieces[..done], x, y) }
    }

    var bits = piece.bits
    while bits != 0 {
      invariant every k in 0..64 { has_bit(piece.bits, k) or not has_bit(bits, k) }
      invariant rows.size == @width and every x, row in rows {
        (every each in row { each.row == x }) and every y in 0..@height {
          is_covered(row, y, x)
            == (is_covered(@pieces[..done], x, y)
              or (piece.covers(x, y) and not has_bit(bits, x - strip_width * Int(piece.strip))))
        }
      }

      column = Int(piece.strip) * strip_width + bits.trailing_zeros()
      add_pixel(edit rows[column], piece.row, u32(column))
      bits &= bits - 1
    }
  }

  pieces = rows.flat_map(row => row)
  turned = Shape { width: @height, height: @width, holes: @holes, ink: @ink, pieces }
  if not turned.passes_check() {
    panic("a turned mark's pieces are in order and inside its box")
  }

  proof turned_by_rows(self, rows, turned)
  turned
}

// Pixels have to be added in reading order.
inline fn add_pixel(edit pieces: List<Piece>, column: u32, row: u32) {
  proved require every piece in pieces { piece.row == row }
  claim every piece in pieces { piece.row == row }
  claim every x: Int {
    is_covered(pieces, x, row) == (x == column or is_covered(old pieces, x, row))
  }

  (bit, strip) = (u64(1) << Int(column % strip_width), column / strip_width)
  if edit pieces.last() is some(last) and last.strip == strip {
    last.bits |= bit
  } else {
    pieces.push(Piece { bits: bit, row, strip })
  }
}

pub fn Shape.ink_by_row(self) -> List<Int> {
  claim result.size == @height and every row, ink in result {
    ink == @pieces.filter(piece => piece.row == row).sum(piece => piece.bits.count_ones())
  }

  var inks = List.filled(@height, 0)
  for done, piece in @pieces {
    invariant every row, ink in inks {
      ink == @pieces[..done].filter(each => each.row == row).sum(each => each.bits.count_ones())
    }

    inks[piece.row] += piece.bits.count_ones()
  }

  inks
}

// A black edge has millions of pixels in few runs, so this notes where runs start and end, and then
// keeps a running total.
pub fn Shape.ink_by_column(self) -> List<Int> {
  var inks = List.filled(@width + 1, 0)
  for piece in @pieces {
    left = Int(piece.strip) * strip_width
    separate.each_run([piece.bits], (start, end) => {
      inks[left + start] += 1
      inks[left + end] -= 1
    })
  }

  inks.pop()
  for column in 1..inks.size { inks[column] += inks[column - 1] }
  inks
}
