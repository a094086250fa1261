part of packed

spec fn is_blank(words: [u64]) -> Bool {
  every word in words { word == 0 }
}

spec fn start_of(piece: Piece, pitch: Int) -> Int {
  Int(piece.row) * pitch + Int(piece.strip) * strip_width
}

// Whether a position is black once the pieces are packed at this pitch.
spec fn is_painted(pieces: [Piece], pitch: Int, position: Int) -> Bool {
  any piece in pieces { has_bit(piece.bits, position - start_of(piece, pitch)) }
}

spec fn bit_of_rows(rows: [u64], pitch: Int, position: Int) -> Bool {
  opaque
  pitch > 0 and position >= 0 and has_bit(word_at(rows, position / pitch), position % pitch)
}

// The rows' pixels before `end` are in the words, apart from the last few, which are in `word`.
spec fn has_rows(words: [u64], word: u64, rows: [u64], pitch: Int, end: Int) -> Bool {
  (every at, stored in words {
    if at < end / 64 {
      every k in 0..64 { has_bit(stored, k) == bit_of_rows(rows, pitch, 64 * at + k) }
    } else {
      at == end / 64 or stored == 0
    }
  })
    and every k in 0..64 {
      has_bit(word, k) == (k < end % 64 and bit_of_rows(rows, pitch, end / 64 * 64 + k))
    }
}

proof fn split_row(bits: u64, carried: u64, shift: Int, k: Int) {
  require 0 <= shift < 64, 0 <= k < 64
  claim has_bit(carried | (bits <<% shift), k) == (has_bit(carried, k) or has_bit(bits, k - shift))
  claim has_bit(bits.rotate_left(shift) ^ (bits <<% shift), k) == has_bit(bits, k + 64 - shift)
}

proof fn painted_row(
  before: [u64],
  carried: u64,
  words: [u64],
  word: u64,
  rows: [u64],
  pitch: Int,
  row: Int,
) {
  require 0 < pitch < 64, 0 <= row < rows.size, rows[row] >> pitch == 0

  spec start = row * pitch
  spec shift = start % 64
  spec fitting = rows[row] <<% shift

  require has_rows(before, carried, rows, pitch, start), start / 64 < before.size
  require words == before.with_item_at(start / 64, carried | fitting)
  require word
    == if shift + pitch >= 64 { rows[row].rotate_left(shift) ^ fitting } else { carried | fitting }

  claim has_rows(words, word, rows, pitch, start + pitch)

  prove every at in start..start + pitch {
    bit_of_rows(rows, pitch, at) == has_bit(rows[row], at - start)
  }

  prove every k in 0..64 {
    has_bit(rows[row].rotate_left(shift) ^ fitting, k)
      == (k + 64 < shift + pitch and bit_of_rows(rows, pitch, start / 64 * 64 + 64 + k))
  } by {
    split_row(rows[row], carried, shift, k)
  }
}

proof fn painted_last_word(before: [u64], word: u64, words: [u64], rows: [u64], pitch: Int) {
  spec end = rows.size * pitch

  require pitch > 0, has_rows(before, word, rows, pitch, end), end / 64 < before.size
  require words == before.with_item_at(end / 64, word)

  claim every at in 0..64 * words.size { bit_at(words, at) == bit_of_rows(rows, pitch, at) }
}

proof fn rows_rise(pieces: [Piece], from: Int, to: Int) {
  require 0 <= from <= to < pieces.size
  require every i in 1..pieces.size { pieces[i - 1].row < pieces[i].row }
  claim pieces[to].row - pieces[from].row >= to - from
}

proof fn one_piece_a_row(shape: Shape, pitch: Int, size: Int) {
  require shape.is_sound(), shape.width < pitch < strip_width, shape.pieces.size == shape.height

  spec rows = range_list(0, shape.height).map(row => shape.pieces[row].bits)
  claim every bits in rows { bits >> pitch == 0 }
  claim every at in 0..64 * size {
    bit_of_rows(rows, pitch, at) == is_painted(shape.pieces, pitch, at)
  }

  prove every piece in shape.pieces { piece.strip == 0 and piece.bits >> pitch == 0 } by {
    no_high_bits(piece.bits, pitch)
  }

  prove every row, piece in shape.pieces { piece.row == row } by { rows_rise(shape.pieces, 0, row) }

  prove every at in 0..64 * size {
    bit_of_rows(rows, pitch, at) == is_painted(shape.pieces, pitch, at)
  } by {
    if shape.pieces.first_where(piece => has_bit(piece.bits, at - start_of(piece, pitch)))
        is some(piece) {
      index_splits(piece.row, at - start_of(piece, pitch), pitch)
    }

    if shape.pieces.get(at / pitch) is some(piece) {
      prove at - start_of(piece, pitch) == at % pitch
    }
  }
}

proof fn no_high_bits(bits: u64, from: Int) {
  require 0 <= from < 64, every k in 0..64 { k < from or not has_bit(bits, k) }
  claim bits >> from == 0
}

// The 64 pixels from a position on.
spec fn window(words: [u64], position: Int) -> u64 {
  (at, shift) = (max(position, 0) / 64, max(position, 0) % 64)
  (word_at(words, at) >> shift) | (word_at(words, at + 1) <<% 1 <<% (63 - shift))
}

proof fn window_bit(words: [u64], position: Int, k: Int) {
  require position >= 0, 0 <= k < 64
  claim has_bit(window(words, position), k) == bit_at(words, position + k)
}

// The pieces are painted after one blank vector.
spec fn is_canvas(canvas: [u64], pieces: [Piece], pitch: Int) -> Bool {
  opaque
  every at in 0..64 * canvas.size { bit_at(canvas, at) == is_painted(pieces, pitch, at - 512) }
}

pub spec fn is_moved(string: [u64], pieces: [Piece], pitch: Int, move: (Int, Int)) -> Bool {
  opaque
  every at in 0..64 * string.size {
    bit_at(string, at) == is_painted(pieces, pitch, at - move.0 - move.1 * pitch)
  }
}

proof fn moved_by_windows(
  string: [u64],
  canvas: [u64],
  pieces: [Piece],
  pitch: Int,
  move: (Int, Int),
) {
  spec start = 512 - move.0 - move.1 * pitch

  require is_canvas(canvas, pieces, pitch),
    string.size == 0 or 0 <= start <= 64 * (canvas.size - string.size)
  require every i, word in string { word == window(canvas, start + 64 * i) }

  claim is_moved(string, pieces, pitch, move)

  prove every at in 0..64 * string.size { bit_at(string, at) == bit_at(canvas, start + at) } by {
    window_bit(canvas, start + at / 64 * 64, at % 64)
  }
}

// One of a list's parts of equal size.
pub spec fn part_of(words: [u64], nth: Int, size: Int) -> [u64] {
  if nth < 0 or size < 0 or nth * size + size > words.size {
    []
  } else {
    words[nth * size..nth * size + size]
  }
}

pub proof fn parts_are_kept(before: [u64], after: [u64], count: Int, size: Int) {
  require count >= 0,
    size >= 0,
    before.size == count * size,
    after.size == before.size + size,
    before.is_prefix_of(after)
  claim every nth in 0..count { part_of(after, nth, size) == part_of(before, nth, size) }
  claim part_of(after, count, size) == after[before.size..]
}

proof fn count_in_window(bits: u64, start: Int, from: Int, to: Int) {
  require from <= to
  claim range_list(from, to).count(at => has_bit(bits, at - start)) <= bits.count_ones()

  (low, high) = (min(from, start), max(to, start + 64))
  shape.ones_are_bits(bits)
  picture.moved_count(
    0,
    64,
    k => has_bit(bits, k),
    low,
    high,
    at => has_bit(bits, at - start),
    start,
  )
}

proof fn painting_adds_no_ink(pieces: [Piece], pitch: Int, shift: Int, end: Int) {
  require end >= 0
  decreases pieces.size
  claim count_bits(end, at => is_painted(pieces, pitch, at - shift))
    <= pieces.sum(piece => piece.bits.count_ones())

  if pieces.last() is some(last) {
    earlier = pieces[..pieces.size - 1]
    start = start_of(last, pitch) + shift
    painting_adds_no_ink(earlier, pitch, shift, end)
    count_in_window(last.bits, start, 0, end)
    count_of_either(
      end,
      at => is_painted(pieces, pitch, at - shift),
      at => is_painted(earlier, pitch, at - shift),
      at => has_bit(last.bits, at - start),
    )
  }
}

proof fn count_of_either(
  end: Int,
  either: fn(Int) -> Bool,
  f: fn(Int) -> Bool,
  g: fn(Int) -> Bool,
) {
  require every at in 0..end { either(at) == (f(at) or g(at)) }
  claim count_bits(end, either) <= count_bits(end, f) + count_bits(end, g)
}

// Pixels may be dropped or land on each other, but none is added.
pub proof fn moving_adds_no_ink(string: [u64], source: Shape, pitch: Int, move: (Int, Int)) {
  require source.is_sound(), is_moved(string, source.pieces, pitch, move)
  claim ones(string) <= source.ink

  shift = move.0 + move.1 * pitch
  ones_by_position(string, string.size)
  shape.ink_by_pieces(source)
  painting_adds_no_ink(source.pieces, pitch, shift, 64 * string.size)
  prove every at in 0..64 * string.size {
    bit_at(string, at) == is_painted(source.pieces, pitch, at - shift)
  }
}

// A pixel that sticks out lands in the blank column, and never on another row's pixel.
proof fn painted_pixel(source: Shape, pitch: Int, x: Int, y: Int) {
  require source.is_sound(), source.width - pitch <= x < pitch
  claim is_painted(source.pieces, pitch, y * pitch + x) == source.picture().is_black(x, y)

  shape.black_where_covered(source, x, y)
}

pub proof fn common_is_overlap(
  moved: [u64],
  source: Shape,
  move: (Int, Int),
  string: [u64],
  width: Size,
  height: Size,
  holes: Int,
) {
  spec pitch = pitch_for(width)
  spec under = picture_of(string, width, height, holes)

  require source.is_sound(),
    is_moved(moved, source.pieces, pitch, move),
    is_boxed(string, width, height)
  require source.picture().lines_up(under, move.0, move.1), moved.size >= string.size

  claim common(moved, string) == source.picture().overlap(under, move.0, move.1)

  (right, down) = move
  common_by_position(moved, string, string.size)
  count_in_box(string, width, height, at => bit_at(moved, at) and bit_at(string, at))
  prove every y in 0..height {
    every x in 0..width {
      (bit_at(moved, y * pitch + x) and bit_at(string, y * pitch + x))
        == (source.picture().is_black(x - right, y - down) and under.is_black(x, y))
    }
  } by {
    packed_pixel(string, width, height, holes, x, y)
    painted_pixel(source, pitch, x - right, y - down)
  }
}
