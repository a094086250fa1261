part of packed

pub spec fn lane_sum(v: Vector) -> Int { v[0] + v[1] + v[2] + v[3] + v[4] + v[5] + v[6] + v[7] }

pub spec fn is_vector_of(string: [u64], number: Int, vector: Vector) -> Bool {
  every k in 0..8 { vector[k] == word_at(string, 8 * number + k) }
}

pub proof fn no_ones_after_end(string: [u64], end: Int) {
  require end >= string.size
  claim ones_before(string, end) == ones(string)
}

spec fn has_blank_columns(words: [u64], width: Int, rows: Int) -> Bool {
  opaque
  every y in 0..rows {
    every x in width..pitch_for(width) { not bit_at(words, y * pitch_for(width) + x) }
  }
}

proof fn blank_pixel(words: [u64], width: Size, height: Size, x: Int, y: Int) {
  require has_blank_columns(words, width, height)
  claim if 0 <= y < height and width <= x < pitch_for(width) {
    not bit_at(words, y * pitch_for(width) + x)
  }
}

proof fn boxed_if_blank(words: [u64], width: Size, height: Size) {
  spec count = words_for(width, height)
  spec pitch = pitch_for(width)

  require count <= words.size, has_blank_columns(words, width, height)
  require every k in 0..64 { not bit_at(words, height * pitch + k) }

  claim is_boxed(words[..count], width, height)

  prove every position in 0..64 * count {
    if bit_at(words[..count], position) { position % pitch < width and position / pitch < height }
  } by {
    blank_pixel(words, width, height, position % pitch, position / pitch)
  }
}

// How many of the first `end` positions pass a test.
pub spec fn count_bits(end: Int, passes: fn(Int) -> Bool) -> Int {
  range_list(0, end).count(passes)
}

// A word's ones can be counted by position.
pub proof fn count_word(word: u64, at: Int, passes: fn(Int) -> Bool) {
  require at >= 0, every k in 0..64 { has_bit(word, k) == passes(64 * at + k) }
  claim count_bits(64 * at + 64, passes) == count_bits(64 * at, passes) + word.count_ones()

  shape.ones_are_bits(word)
  picture.moved_count(0, 64, k => has_bit(word, k), 64 * at, 64 * at + 64, passes, 64 * at)
}

pub proof fn ones_by_position(string: [u64], end: Int) {
  require end >= 0
  decreases end
  claim ones_before(string, end) == count_bits(64 * end, position => bit_at(string, position))

  if end > 0 {
    ones_by_position(string, end - 1)
    count_word(word_at(string, end - 1), end - 1, position => bit_at(string, position))
  }
}

proof fn count_rows(width: Int, pitch: Int, height: Int, passes: fn(Int) -> Bool) {
  require 0 <= width < pitch, height >= 0
  require every position in 0..pitch * height {
    if passes(position) { position % pitch < width }
  }

  decreases height
  claim count_bits(pitch * height, passes)
    == picture.count_pixels(0, width, 0, height, (x, y) => passes(y * pitch + x))

  if height > 0 {
    start = pitch * (height - 1)
    count_rows(width, pitch, height - 1, passes)
    prove every i in start..start + pitch { passes(i) == (i - start < width and passes(i)) } by {
      index_splits(height - 1, i - start, pitch)
    }

    picture.moved_count(
      0,
      width,
      x => passes((height - 1) * pitch + x),
      start,
      start + pitch,
      passes,
      start,
    )
  }
}

// Counting some of a string's ink by position is the same as counting it by row and column.
pub proof fn count_in_box(string: [u64], width: Size, height: Size, passes: fn(Int) -> Bool) {
  spec pitch = pitch_for(width)

  require is_boxed(string, width, height)
  require every position in 0..64 * string.size {
    if passes(position) { bit_at(string, position) }
  }

  claim count_bits(64 * string.size, passes)
    == picture.count_pixels(0, width, 0, height, (x, y) => passes(y * pitch + x))

  count_rows(width, pitch, height, passes)

  picture.moved_count(0, pitch * height, passes, 0, 64 * string.size, passes, 0)
}

pub proof fn packed_pixel(string: [u64], width: Size, height: Size, holes: Int, x: Int, y: Int) {
  claim picture_of(string, width, height, holes).is_black(x, y)
    == (0 <= x < width and 0 <= y < height and bit_at(string, y * pitch_for(width) + x))
}

pub proof fn ones_are_ink(string: [u64], width: Size, height: Size, holes: Int) {
  require is_boxed(string, width, height)
  claim picture_of(string, width, height, holes).ink() == ones(string)

  ones_by_position(string, string.size)
  count_in_box(string, width, height, position => bit_at(string, position))
  prove every y in 0..height {
    every x in 0..width {
      picture_of(string, width, height, holes).is_black(x, y)
        == bit_at(string, y * pitch_for(width) + x)
    }
  } by {
    packed_pixel(string, width, height, holes, x, y)
  }
}

pub spec fn vector_common(a: Vector, b: Vector) -> Int {
  (a[0] & b[0]).count_ones()
    + (a[1] & b[1]).count_ones()
    + (a[2] & b[2]).count_ones()
    + (a[3] & b[3]).count_ones()
    + (a[4] & b[4]).count_ones()
    + (a[5] & b[5]).count_ones()
    + (a[6] & b[6]).count_ones()
    + (a[7] & b[7]).count_ones()
}

pub proof fn common_of_vectors(a: [u64], b: [u64], number: Int, of_a: Vector, of_b: Vector) {
  require number >= 0, is_vector_of(a, number, of_a), is_vector_of(b, number, of_b)
  claim common_before(a, b, 8 * number + 8)
    == common_before(a, b, 8 * number) + vector_common(of_a, of_b)
}

pub proof fn none_common_after_end(a: [u64], b: [u64], end: Int) {
  require end >= min(a.size, b.size)
  claim common_before(a, b, end) == common(a, b)
}

pub proof fn common_by_position(a: [u64], b: [u64], end: Int) {
  require end >= 0
  decreases end
  claim common_before(a, b, end)
    == count_bits(64 * end, position => bit_at(a, position) and bit_at(b, position))

  if end > 0 {
    common_by_position(a, b, end - 1)
    count_word(
      word_at(a, end - 1) & word_at(b, end - 1),
      end - 1,
      position => bit_at(a, position) and bit_at(b, position),
    )
  }
}

pub proof fn common_is_mutual(a: [u64], b: [u64]) { claim common(a, b) == common(b, a) }

proof fn covers_little_more_before(a: [u64], b: [u64], mask: [u64], end: Int) {
  decreases end
  claim common_before(a, mask, end) - common_before(b, mask, end)
    <= ones_before(a, end) - common_before(a, b, end)

  if end > 0 { covers_little_more_before(a, b, mask, end - 1) }
}

// A mask covers more of one string than of another only by ones that the other lacks.
pub proof fn covers_little_more(a: [u64], b: [u64], mask: [u64]) {
  claim common(a, mask) - common(b, mask) <= ones(a) - common(a, b)

  end = max(a.size, b.size)
  covers_little_more_before(a, b, mask, end)
  no_ones_after_end(a, end)
  none_common_after_end(b, mask, end)
}

pub spec fn is_within(part: [u64], whole: [u64]) -> Bool {
  part.size == whole.size and every at, word in part { word & whole[at] == word }
}

proof fn within_before(part: [u64], whole: [u64], end: Int) {
  require is_within(part, whole)
  claim common_before(part, whole, end) == ones_before(part, end)
}

pub proof fn whole_covers_more(part: [u64], whole: [u64], mask: [u64]) {
  require is_within(part, whole)
  claim common(part, mask) <= common(whole, mask)

  within_before(part, whole, part.size)
  covers_little_more(part, whole, mask)
}
