part of overlay

spec fn lays_out(words: [u64], rows: Int, pieces: [Piece]) -> Bool {
  opaque
  rows > 0 and every at, word in words {
    every k in 0..64 {
      has_bit(word, k) == is_covered(pieces, strip_width * (at / rows) + k - 1, at % rows - 1)
    }
  }
}

// How many of a piece's pixels land on white.
spec fn strays_of(piece: Piece, under: Picture, right: Int, down: Int) -> Int {
  opaque

  claim result >= 0

  piece.count((x, y) => not under.is_black(x + right, y + down))
}

proof fn strays_by_pieces(under: Picture, other: Shape, right: Int, down: Int) {
  require other.is_sound()
  claim other.pieces.sum(piece => strays_of(piece, under, right, down))
    == other.ink - under.overlap(other.picture(), -right, -down)

  over = other.picture()
  prove every piece in other.pieces {
    strays_of(piece, under, right, down)
      == piece.count((x, y) => not under.is_black(x + right, y + down))
  }

  prove under.overlap(over, -right, -down) == picture.count_pixels(
    0,
    other.width,
    0,
    other.height,
    (x, y) => under.is_black(x + right, y + down) and over.is_black(x, y),
  )
  prove other.ink
    == picture.count_pixels(0, other.width, 0, other.height, (x, y) => over.is_black(x, y))
  shape.count_by_pieces(
    other.pieces,
    other.width,
    other.height,
    (x, y) => not under.is_black(x + right, y + down),
  )
  prove every y in 0..other.height {
    every x in 0..other.width { over.is_black(x, y) == is_covered(other.pieces, x, y) }
  } by {
    shape.black_where_covered(other, x, y)
  }

  picture.count_in_two_parts(
    other.width,
    other.height,
    (x, y) => over.is_black(x, y),
    (x, y) => is_covered(other.pieces, x, y) and not under.is_black(x + right, y + down),
    (x, y) => under.is_black(x + right, y + down) and over.is_black(x, y),
  )
}

proof fn strays_in_word(words: [u64], under: Shape, piece: Piece, right: Int, down: Int) {
  spec rows = under.height + 2
  spec at = Int(piece.strip) * rows + piece.row + down + 1

  require under.is_sound(), lays_out(words, rows, under.pieces)
  require -1 <= right <= 1, 0 <= piece.row + down + 1 < rows, 0 <= at < words.size
  require not has_bit(piece.bits, 62), not has_bit(piece.bits, 63)

  claim (piece.bits & ~(words[at] >> (right + 1))).count_ones()
    == strays_of(piece, under.picture(), right, down)

  strays = piece.bits & ~(words[at] >> (right + 1))
  index_splits(piece.strip, piece.row + down + 1, rows)
  shape.ones_are_bits(strays)
  prove every k in 0..64 {
    has_bit(strays, k) == (has_bit(piece.bits, k) and not has_bit(words[at], k + right + 1))
  }

  prove every k in 0..64 {
    has_bit(strays, k)
      == (has_bit(piece.bits, k)
        and not under.picture()
          .is_black(strip_width * Int(piece.strip) + k + right, piece.row + down))
  } by {
    shape.black_where_covered(under, strip_width * Int(piece.strip) + k + right, piece.row + down)
  }
}

// The search has got as far as moving the other shape by `right` and `down`.
spec fn is_best_so_far(
  best: Distance?,
  limit: Int,
  mine: Picture,
  theirs: Picture,
  right: Int,
  down: Int,
) -> Bool {
  (best is none or (best else 0) >= mine.distance(theirs)) and every y in -1..2 {
    every x in -1..2 {
      if -y < down or (-y == down and -x < right) {
        mine.differences(theirs, x, y) >= (best else limit + 1)
      }
    }
  }
}
