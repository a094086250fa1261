part of picture

// How many pixels are black in both, once this one is moved.
pub spec fn Picture.overlap(self, other: Picture, right: Int, down: Int) -> Int {
  opaque
  count_pixels(0, other.width, 0, other.height, (x, y) => {
    @is_black(x - right, y - down) and other.is_black(x, y)
  })
}

pub proof fn same_drawing(
  width: Size,
  height: Size,
  holes: Int,
  f: fn(Int, Int) -> Bool,
  g: fn(Int, Int) -> Bool,
) {
  require every y in 0..height {
    every x in 0..width { f(x, y) == g(x, y) }
  }

  claim draw(width, height, holes, f) == draw(width, height, holes, g)
}

// Two ranges have the same sum if they have the same items, apart from zeros and an offset.
pub proof fn moved_sum(
  from: Int,
  to: Int,
  f: fn(Int) -> Int,
  start: Int,
  end: Int,
  g: fn(Int) -> Int,
  by: Int,
) {
  require start <= from + by <= to + by <= end
  require every i in start..end {
    g(i) == if from <= i - by < to { f(i - by) } else { 0 }
  }

  decreases end - start
  claim range_list(start, end).sum(g) == range_list(from, to).sum(f)

  if start < end {
    if to + by < end {
      moved_sum(from, to, f, start, end - 1, g, by)
    } else if from < to {
      moved_sum(from, to - 1, f, start, end - 1, g, by)
    } else {
      moved_sum(from - 1, to - 1, f, start, end - 1, g, by)
    }
  }
}

pub proof fn moved_count(
  from: Int,
  to: Int,
  f: fn(Int) -> Bool,
  start: Int,
  end: Int,
  g: fn(Int) -> Bool,
  by: Int,
) {
  require start <= from + by <= to + by <= end
  require every i in start..end { g(i) == (from <= i - by < to and f(i - by)) }
  claim range_list(start, end).count(g) == range_list(from, to).count(f)

  moved_sum(from, to, i => Int(f(i)), start, end, i => Int(g(i)), by)
}

// The same for a rectangle of `width` by `height`, which is moved inside a frame around another.
proof fn moved_pixels(
  width: Int,
  height: Int,
  f: fn(Int, Int) -> Bool,
  frame_width: Int,
  frame_height: Int,
  g: fn(Int, Int) -> Bool,
  right: Int,
  down: Int,
) {
  require -1 <= right <= width + right <= frame_width + 1
  require -1 <= down <= height + down <= frame_height + 1
  require every y in -1..frame_height + 1 {
    every x in -1..frame_width + 1 {
      g(x, y) == (0 <= x - right < width and 0 <= y - down < height and f(x - right, y - down))
    }
  }

  claim count_pixels(-1, frame_width + 1, -1, frame_height + 1, g)
    == count_pixels(0, width, 0, height, f)

  prove every y in -1..frame_height + 1 {
    range_list(-1, frame_width + 1).count(x => g(x, y))
      == if 0 <= y - down < height { range_list(0, width).count(x => f(x, y - down)) } else { 0 }
  } by {
    if 0 <= y - down < height {
      moved_count(0, width, x => f(x, y - down), -1, frame_width + 1, x => g(x, y), right)
    }
  }

  moved_sum(
    0,
    height,
    y => range_list(0, width).count(x => f(x, y)),
    -1,
    frame_height + 1,
    y => range_list(-1, frame_width + 1).count(x => g(x, y)),
    down,
  )
}

pub proof fn count_in_two_parts(
  width: Int,
  height: Int,
  whole: fn(Int, Int) -> Bool,
  f: fn(Int, Int) -> Bool,
  g: fn(Int, Int) -> Bool,
) {
  require every y in 0..height {
    every x in 0..width { Int(whole(x, y)) == Int(f(x, y)) + Int(g(x, y)) }
  }

  claim count_pixels(0, width, 0, height, whole)
    == count_pixels(0, width, 0, height, f) + count_pixels(0, width, 0, height, g)
}

proof fn count_either(
  left: Int,
  right: Int,
  top: Int,
  bottom: Int,
  f: fn(Int, Int) -> Bool,
  g: fn(Int, Int) -> Bool,
) {
  spec both = count_pixels(left, right, top, bottom, (x, y) => f(x, y) and g(x, y))
  claim count_pixels(left, right, top, bottom, (x, y) => f(x, y) != g(x, y))
    == count_pixels(left, right, top, bottom, f)
      + count_pixels(left, right, top, bottom, g)
      - 2 * both
  claim 0 <= both <= count_pixels(left, right, top, bottom, f)
  claim both <= count_pixels(left, right, top, bottom, g)
}

// This is how the code counts differences.
pub proof fn differences_by_overlap(a: Picture, b: Picture, right: Int, down: Int) {
  require a.lines_up(b, right, down)
  claim a.differences(b, right, down) == a.ink() + b.ink() - 2 * a.overlap(b, right, down)
  claim 0 <= a.overlap(b, right, down) <= min(a.ink(), b.ink())

  count_either(
    -1,
    b.width + 1,
    -1,
    b.height + 1,
    (x, y) => a.is_black(x - right, y - down),
    (x, y) => b.is_black(x, y),
  )
  moved_pixels(
    a.width,
    a.height,
    (x, y) => a.is_black(x, y),
    b.width,
    b.height,
    (x, y) => a.is_black(x - right, y - down),
    right,
    down,
  )
  moved_pixels(
    b.width,
    b.height,
    (x, y) => b.is_black(x, y),
    b.width,
    b.height,
    (x, y) => b.is_black(x, y),
    0,
    0,
  )
  moved_pixels(
    b.width,
    b.height,
    (x, y) => a.is_black(x - right, y - down) and b.is_black(x, y),
    b.width,
    b.height,
    (x, y) => a.is_black(x - right, y - down) and b.is_black(x, y),
    0,
    0,
  )
}

pub proof fn distance_is_least(a: Picture, b: Picture) {
  claim every right in -1..2 {
    every down in -1..2 { a.distance(b) <= a.differences(b, right, down) }
  }

  claim any right in -1..2 {
    any down in -1..2 { a.distance(b) == a.differences(b, right, down) }
  }
}

// Shapes that are near have nearly the same size and ink.
pub proof fn distance_bounds(a: Picture, b: Picture) {
  claim a.distance(b) >= 0
  claim if a.distance(b) < too_far() {
    (a.width - b.width).abs() <= 2
      and (a.height - b.height).abs() <= 2
      and (a.ink() - b.ink()).abs() <= a.distance(b)
      and a.distance(b) <= a.ink() + b.ink()
  }

  prove every right in -1..2 {
    every down in -1..2 {
      a.differences(b, right, down) == too_far()
        or a.lines_up(b, right, down)
          and (a.ink() - b.ink()).abs() <= a.differences(b, right, down) <= a.ink() + b.ink()
    }
  } by {
    if a.lines_up(b, right, down) { differences_by_overlap(a, b, right, down) }
  }
}

pub proof fn distance_to_itself(a: Picture) {
  claim a.distance(a) == 0

  distance_bounds(a, a)
  prove a.differences(a, 0, 0) == 0
}

proof fn differences_are_mutual(a: Picture, b: Picture, right: Int, down: Int) {
  claim a.differences(b, right, down) == b.differences(a, -right, -down)

  if a.lines_up(b, right, down) {
    differences_by_overlap(a, b, right, down)
    differences_by_overlap(b, a, -right, -down)
    moved_pixels(
      b.width,
      b.height,
      (x, y) => a.is_black(x - right, y - down) and b.is_black(x, y),
      b.width,
      b.height,
      (x, y) => a.is_black(x - right, y - down) and b.is_black(x, y),
      0,
      0,
    )
    moved_pixels(
      a.width,
      a.height,
      (x, y) => b.is_black(x + right, y + down) and a.is_black(x, y),
      b.width,
      b.height,
      (x, y) => a.is_black(x - right, y - down) and b.is_black(x, y),
      right,
      down,
    )
  }
}

proof fn pixel_counts(width: Int, height: Int, f: fn(Int, Int) -> Bool, x: Int, y: Int) {
  require -1 <= x <= width, -1 <= y <= height, f(x, y)
  claim count_pixels(-1, width + 1, -1, height + 1, f) > 0

  prove range_list(-1, width + 1)[x + 1] == x and range_list(-1, height + 1)[y + 1] == y
}

// How many pixels differ between a row of this one, once it's moved right, and a row of the other.
pub spec fn Picture.row_differences(
  self,
  row: Int,
  other: Picture,
  other_row: Int,
  right: Int,
) -> Int {
  opaque

  claim result >= 0

  range_list(-1, other.width + 1)
    .count(x => @is_black(x - right, row) != other.is_black(x, other_row))
}

// How many of a row's black pixels pass a test of their column.
pub spec fn Picture.count_in_row(self, row: Int, passes: fn(Int) -> Bool) -> Int {
  range_list(0, @width).count(x => @is_black(x, row) and passes(x))
}

// This is how the code counts them.
pub proof fn row_differences_by_strays(a: Picture, row: Int, b: Picture, b_row: Int, right: Int) {
  require -1 <= right <= 1, a.width + right <= b.width + 1
  claim a.row_differences(row, b, b_row, right)
    == b.count_in_row(b_row, _ => true)
      + 2 * a.count_in_row(row, x => not b.is_black(x + right, b_row))
      - a.count_in_row(row, _ => true)

  frame = range_list(-1, b.width + 1)
  prove frame.count(x => a.is_black(x - right, row) != b.is_black(x, b_row))
    == frame.count(x => b.is_black(x, b_row))
      + 2 * frame.count(x => a.is_black(x - right, row) and not b.is_black(x, b_row))
      - frame.count(x => a.is_black(x - right, row))
  moved_count(
    0,
    a.width,
    x => a.is_black(x, row),
    -1,
    b.width + 1,
    x => a.is_black(x - right, row),
    right,
  )
  moved_count(
    0,
    a.width,
    x => a.is_black(x, row) and not b.is_black(x + right, b_row),
    -1,
    b.width + 1,
    x => a.is_black(x - right, row) and not b.is_black(x, b_row),
    right,
  )
}

pub proof fn differences_by_rows(a: Picture, b: Picture, right: Int, down: Int, middle: Int) {
  require a.lines_up(b, right, down), -1 <= middle <= b.height + 1
  claim a.differences(b, right, down)
    == range_list(-1, middle).sum(y => a.row_differences(y - down, b, y, right))
      + range_list(middle, b.height + 1).sum(y => a.row_differences(y - down, b, y, right))

  prove a.differences(b, right, down)
    == range_list(-1, b.height + 1).sum(y => a.row_differences(y - down, b, y, right))
}

// A row that's left after a cut compares as it did before, whichever picture is on top.
pub proof fn rows_are_kept(
  a: Picture,
  first: Int,
  count: Int,
  row: Int,
  b: Picture,
  b_row: Int,
  right: Int,
) {
  spec cut = a.without_rows(first, count)
  spec was = if row < first { row } else { row + count }

  require first >= 0, count >= 0, first + count <= a.height

  claim cut.row_differences(row, b, b_row, right) == a.row_differences(was, b, b_row, right)
  claim b.row_differences(b_row, cut, row, right) == b.row_differences(b_row, a, was, right)

  prove every x in -1..a.width + 1 { cut.is_black(x, row) == a.is_black(x, was) }
}
