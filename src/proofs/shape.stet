part of shape

pub proof fn black_where_covered(shape: Shape, x: Int, y: Int) {
  require are_laid_out(shape.pieces, shape.width, shape.height)
  claim shape.picture().is_black(x, y) == is_covered(shape.pieces, x, y)
}

pub proof fn ones_are_bits(word: u64) {
  claim word.count_ones() == range_list(0, 64).count(k => has_bit(word, k))
}

pub spec fn Piece.count(self, passes: fn(Int, Int) -> Bool) -> Int {
  range_list(0, 64).count(k => has_bit(@bits, k) and passes(strip_width * Int(@strip) + k, @row))
}

proof fn count_in_piece(piece: Piece, width: Int, height: Int, passes: fn(Int, Int) -> Bool) {
  require piece.is_inside(width, height)
  claim picture.count_pixels(0, width, 0, height, (x, y) => piece.covers(x, y) and passes(x, y))
    == piece.count(passes)

  left = strip_width * Int(piece.strip)
  room = min(width - left, strip_width)
  picture.moved_count(
    0,
    room,
    k => has_bit(piece.bits, k) and passes(left + k, piece.row),
    0,
    64,
    k => has_bit(piece.bits, k) and passes(left + k, piece.row),
    0,
  )
  picture.moved_count(
    0,
    room,
    k => has_bit(piece.bits, k) and passes(left + k, piece.row),
    0,
    width,
    x => piece.covers(x, piece.row) and passes(x, piece.row),
    left,
  )

  picture.moved_sum(
    0,
    1,
    _ => piece.count(passes),
    0,
    height,
    y => range_list(0, width).count(x => piece.covers(x, y) and passes(x, y)),
    piece.row,
  )
}

// No two pieces share a pixel, so black pixels can be counted a piece at a time.
pub proof fn count_by_pieces(
  pieces: [Piece],
  width: Int,
  height: Int,
  passes: fn(Int, Int) -> Bool,
) {
  require are_laid_out(pieces, width, height)
  decreases pieces.size
  claim picture.count_pixels(
    0,
    width,
    0,
    height,
    (x, y) => is_covered(pieces, x, y) and passes(x, y),
  ) == pieces.sum(piece => piece.count(passes))

  if pieces.last() is some(last) {
    earlier = pieces[..pieces.size - 1]
    count_by_pieces(earlier, width, height, passes)
    count_in_piece(last, width, height, passes)
    prove every y in 0..height {
      every x in 0..width {
        Int(is_covered(pieces, x, y)) == Int(is_covered(earlier, x, y)) + Int(last.covers(x, y))
      }
    }

    picture.count_in_two_parts(
      width,
      height,
      (x, y) => is_covered(pieces, x, y) and passes(x, y),
      (x, y) => is_covered(earlier, x, y) and passes(x, y),
      (x, y) => last.covers(x, y) and passes(x, y),
    )
  }
}

pub proof fn ink_by_pieces(shape: Shape) {
  require are_laid_out(shape.pieces, shape.width, shape.height)
  claim shape.picture().ink() == shape.pieces.sum(piece => piece.bits.count_ones())

  count_by_pieces(shape.pieces, shape.width, shape.height, (_, _) => true)
  prove every piece in shape.pieces { piece.count((_, _) => true) == piece.bits.count_ones() } by {
    ones_are_bits(piece.bits)
  }

  prove every y in 0..shape.height {
    every x in 0..shape.width {
      shape.picture().is_black(x, y) == is_covered(shape.pieces, x, y)
    }
  } by {
    black_where_covered(shape, x, y)
  }
}

proof fn row_by_pieces(shape: Shape, row: Int, passes: fn(Int) -> Bool) {
  require shape.is_sound(), 0 <= row < shape.height
  claim shape.picture().count_in_row(row, passes)
    == shape.pieces.filter(piece => piece.row == row).sum(piece => piece.count((x, _) => passes(x)))

  drawn = shape.picture()
  count_by_pieces(shape.pieces, shape.width, shape.height, (x, y) => y == row and passes(x))
  prove every x in 0..shape.width {
    drawn.is_black(x, row) == is_covered(shape.pieces, x, row)
  } by {
    black_where_covered(shape, x, row)
  }

  picture.moved_sum(
    0,
    1,
    _ => drawn.count_in_row(row, passes),
    0,
    shape.height,
    y => range_list(0, shape.width)
      .count(x => is_covered(shape.pieces, x, y) and (y == row and passes(x))),
    row,
  )
  prove picture.count_pixels(
    0,
    shape.width,
    0,
    shape.height,
    (x, y) => is_covered(shape.pieces, x, y) and (y == row and passes(x)),
  ) == drawn.count_in_row(row, passes)
  sum_in_row(shape.pieces, row, passes)
}

pub proof fn row_ink_by_pieces(shape: Shape, row: Int) {
  require shape.is_sound(), 0 <= row < shape.height
  claim shape.picture().count_in_row(row, _ => true)
    == shape.pieces.filter(piece => piece.row == row).sum(piece => piece.bits.count_ones())

  row_by_pieces(shape, row, _ => true)
  prove every piece in shape.pieces { piece.count((_, _) => true) == piece.bits.count_ones() } by {
    ones_are_bits(piece.bits)
  }
}

proof fn turned_by_rows(shape: Shape, rows: [List<Piece>], turned: Shape) {
  require turned.width == shape.height, turned.height == shape.width, turned.holes == shape.holes
  require rows.size == shape.width, turned.pieces == rows.flat_map(row => row)
  require every x, row in rows {
    (every each in row { each.row == x })
      and every y in 0..shape.height { is_covered(row, y, x) == is_covered(shape.pieces, x, y) }
  }

  claim turned.picture() == shape.picture().turned()

  picture.same_drawing(
    turned.width,
    turned.height,
    turned.holes,
    (x, y) => is_covered(turned.pieces, x, y),
    (x, y) => shape.picture().is_black(y, x),
  )
}

proof fn sum_in_row(pieces: [Piece], row: Int, passes: fn(Int) -> Bool) {
  decreases pieces.size
  claim pieces.sum(piece => piece.count((x, y) => y == row and passes(x)))
    == pieces.filter(piece => piece.row == row).sum(piece => piece.count((x, _) => passes(x)))

  if pieces.last() is some(last) {
    sum_in_row(pieces[..pieces.size - 1], row, passes)
    prove last.count((x, y) => y == row and passes(x))
      == if last.row == row { last.count((x, _) => passes(x)) } else { 0 }
  }
}

pub proof fn row_differences_by_pieces(
  over: Shape,
  row: Int,
  under: Picture,
  under_row: Int,
  right: Int,
) {
  spec pieces = over.pieces.filter(piece => piece.row == row)

  require over.is_sound(), -1 <= right <= 1, over.width + right <= under.width + 1

  claim over.picture().row_differences(row, under, under_row, right)
    == under.count_in_row(under_row, _ => true)
      + if 0 <= row < over.height {
        2 * pieces.sum(piece => piece.count((x, _) => not under.is_black(x + right, under_row)))
          - pieces.sum(piece => piece.bits.count_ones())
      } else {
        0
      }

  picture.row_differences_by_strays(over.picture(), row, under, under_row, right)
  if 0 <= row < over.height {
    row_by_pieces(over, row, x => not under.is_black(x + right, under_row))
    row_ink_by_pieces(over, row)
  }
}
