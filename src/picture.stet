// What the claims mean by a shape's pixels, and by the distance between two shapes. None of this is
// built, and none of it calls the code that it judges.
part proofs/picture

pub spec data Picture { width: Size, height: Size, holes: Int, rows: List<List<Bool>> }

pub spec fn draw(width: Size, height: Size, holes: Int, is_black: fn(Int, Int) -> Bool) -> Picture {
  rows = range_list(0, height).map(y => range_list(0, width).map(x => is_black(x, y)))
  Picture { width, height, holes, rows }
}

pub spec fn Picture.is_black(self, x: Int, y: Int) -> Bool {
  opaque

  claim if result { 0 <= x < @width and 0 <= y < @height }

  0 <= x < @width and 0 <= y < min(@height, @rows.size) and x < @rows[y].size and @rows[y][x]
}

// How many pixels in the columns left..right of the rows top..bottom pass a test.
pub spec fn count_pixels(
  left: Int,
  right: Int,
  top: Int,
  bottom: Int,
  passes: fn(Int, Int) -> Bool,
) -> Int {
  range_list(top, bottom).sum(y => range_list(left, right).count(x => passes(x, y)))
}

pub spec fn Picture.ink(self) -> Int {
  opaque
  count_pixels(0, @width, 0, @height, (x, y) => @is_black(x, y))
}

pub spec fn Picture.turned(self) -> Picture {
  opaque

  claim result.width == @height and result.height == @width

  draw(@height, @width, @holes, (x, y) => @is_black(y, x))
}

// Takes out `count` rows from `first` on. The picture closes up, and keeps its width.
pub spec fn Picture.without_rows(self, first: Int, count: Int) -> Picture {
  opaque

  claim result.width == @width and result.height == @height - count.clamp(0, @height)

  draw(@width, @height - count.clamp(0, @height), @holes, (x, y) => {
    @is_black(x, if y < first { y } else { y + count })
  })
}

// Whether each of the four edges is at most a pixel from the other's, once this one is moved.
pub spec fn Picture.lines_up(self, other: Picture, right: Int, down: Int) -> Bool {
  -1 <= right <= 1
    and -1 <= down <= 1
    and -1 <= @width + right - other.width <= 1
    and -1 <= @height + down - other.height <= 1
}

// Farther than any tolerance.
pub spec fn too_far() -> Int { 1 << 63 }

// How many pixels are black in just one of the two, once this one is moved.
pub spec fn Picture.differences(self, other: Picture, right: Int, down: Int) -> Int {
  opaque
  if not @lines_up(other, right, down) { return too_far() }
  count_pixels(-1, other.width + 1, -1, other.height + 1, (x, y) => {
    @is_black(x - right, y - down) != other.is_black(x, y)
  })
}

// The fewest differences, of the nine ways to overlay the two.
pub spec fn Picture.distance(self, other: Picture) -> Int {
  opaque
  min(min(@best_across(other, -1), @best_across(other, 0)), @best_across(other, 1))
}

spec fn Picture.best_across(self, other: Picture, down: Int) -> Int {
  min(
    min(@differences(other, -1, down), @differences(other, 0, down)),
    @differences(other, 1, down),
  )
}

// It doesn't matter which of the two is moved.
pub proof fn distance_is_mutual(a: Picture, b: Picture) {
  claim a.distance(b) == b.distance(a)

  prove every right in -1..2 {
    every down in -1..2 {
      a.differences(b, right, down) == b.differences(a, -right, -down)
    }
  } by {
    differences_are_mutual(a, b, right, down)
  }
}

// So with a tolerance of 0, not one pixel may differ.
pub proof fn no_pixel_is_overlooked(a: Picture, b: Picture, right: Int, down: Int, x: Int, y: Int) {
  require a.is_black(x - right, y - down) != b.is_black(x, y)
  claim a.differences(b, right, down) > 0

  if a.lines_up(b, right, down) {
    pixel_counts(
      b.width,
      b.height,
      (i, j) => a.is_black(i - right, j - down) != b.is_black(i, j),
      x,
      y,
    )
  }
}
