import random
import ./drawings { Bitmap, page_where, scans_of }
import ./faults
import ./margins { Margin, is_in_margin }
import ./scans { Scans }
import ./typical { Norms }

test "a streak is at least half of the page, and eight times as long as it's wide" {
  span = Span { start: 7, end: 12 }
  expect is_streak(span, 40, 80)
  expect not is_streak(span, 40, 81)
  expect not is_streak(span, 39, 39)
}

// Returns the streaks of columns, which have to be the streaks of rows once the page is turned.
fn streaks_where(width: Int, height: Int, has_ink: fn(Int, Int) -> Bool) -> List<(Int, Int)> {
  upright = scans_of(page_where(width, height, has_ink))
  turned = scans_of(page_where(height, width, (x, y) => has_ink(y, x)))
  found = streaks_found(upright, List.filled(upright.shape_count(), true), :columns)
  expect streaks_found(turned, List.filled(turned.shape_count(), true), :rows) == found
  found.map(((span, _)) => (span.start, span.end))
}

test "the edge goes on while each line is nine tenths black, counting all of its marks" {
  // Column 1 is all black, so it's a streak unless column 0 is in the edge.
  expect streaks_where(20, 40, (x, y) => x == 1 or (x == 0 and y >= 4)) == []
  expect streaks_where(20, 40, (x, y) => x == 1 or (x == 0 and y >= 5)) == [(1, 2)]
  expect streaks_where(20, 40, (x, y) => x == 18 or (x == 19 and y >= 4)) == []
  expect streaks_where(20, 40, (x, y) => x == 18 or (x == 19 and y >= 5)) == [(18, 19)]

  // A crack cuts the edge into two marks.
  expect streaks_where(20, 40, (x, y) => x == 3 or (x < 3 and y != 20)) == []
  expect streaks_where(20, 40, (x, y) => x < 4 and not (3 * x <= y <= 3 * x + 3)) == []
}

test "a sliver that a crack cuts off the edge isn't a streak" {
  expect streaks_where(20, 200, (x, y) => x < 7 and not (18 * x <= y <= 18 * x + 18)) == []
}

test "nor is one that's outside the margin, when the rest of the edge is in it" {
  // The sliver is in columns 1 to 11, and stops short of the first and last rows.
  scans = scans_of(page_where(20, 200, (x, y) => {
    x < 12 and 0 < y < 199 and not (16 * x <= y <= 16 * x + 16)
  }))

  expect scans.pages[0].marks.count(mark => not is_in_margin(scans, scans.pages[0], mark, 1)) == 1
  expect streaks_found(scans, [true, true], :columns, 1) == []
}

test "a page that's all black, or one pixel wide, has no streak" {
  expect streaks_where(each(1, 2, 9), 80, (_, _) => true) == []
  expect streaks_where(1, 80, (_, y) => y < 50) == []
}

test "solid lines are a streak if the page is eight times as long as they're wide" {
  expect streaks_where(20, 40, (x, y) => x is 6..=10 or y == 0) == [(6, 11)]
  expect streaks_where(20, 39, (x, y) => x is 6..=10 or y == 0) == []
}

test "streaks inside marks come after those that are marks, from left to right" {
  expect streaks_where(30, 40, (x, y) => x is 2 | 12 | 25 or (y == 9 and x < 13))
    == [(25, 26), (2, 3), (12, 13)]
}

// A page's pixels, by their line on one axis and their place along it.
type Glass { width: Int, height: Int, pixels: List<Bool> }

fn Glass.extent(self, axis: Axis) -> (Int, Int) {
  if axis is :columns { (@width, @height) } else { (@height, @width) }
}

fn Glass.pixel(self, axis: Axis, line: Int, along: Int) -> edit Bool {
  @pixels[if axis is :columns { along * @width + line } else { line * @width + along }]
}

fn Glass.bitmap(self) -> Bitmap {
  page_where(@width, @height, (x, y) => @pixel(:columns, x, y))
}

// A page with some dust, black edges and black lines, any of which may touch.
fn random_glass(edit rng: random.Rng) -> Glass {
  (width, height, dust) = (1 + rng.below(140), 1 + rng.below(140), [0.0, 0.02, 0.2][rng.below(3)])
  var glass = Glass { width, height, pixels: List.filled_by(width * height, _ => rng.chance(dust)) }
  for axis in Axis.all {
    for is_last in [false, true] {
      if rng.chance(0.4) { glass.add_edge(axis, is_last, edit rng) }
    }

    for _ in 0..rng.below(4) { glass.add_line(axis, edit rng) }
  }

  glass
}

// An edge may be worn, or have a slanting white crack that cuts a long sliver off it.
fn Glass.add_edge(edit self, axis: Axis, is_last: Bool, edit rng: random.Rng) {
  (line_count, length) = @extent(axis)
  (wear, slant) = [(0.0, 0), (0.1, 0), (0.0, length / 11)][rng.below(3)]
  for depth in 0..min(1 + rng.below(9), line_count) {
    for along in 0..length {
      is_crack = slant > 0 and slant * depth <= along <= slant * (depth + 1)
      line = if is_last { line_count - 1 - depth } else { depth }
      @pixel(axis, line, along) = not is_crack and not rng.chance(wear)
    }
  }
}

// Most lines span the page. Some are about as wide as a streak can be.
fn Glass.add_line(edit self, axis: Axis, edit rng: random.Rng) {
  (line_count, length) = @extent(axis)
  first = rng.below(line_count)
  thickness = rng.below(2) + if rng.chance(0.8) { 1 } else { length / 8 }
  margin = [0, 0, 0, 1, length / 4][rng.below(5)]
  for line in first..min(first + thickness, line_count) {
    for along in rng.below(2) * margin..length - margin { @pixel(axis, line, along) = true }
  }
}

// Returns the black pixels in each line.
fn Glass.inks(self, axis: Axis) -> List<Int> {
  (line_count, length) = @extent(axis)
  List.filled_by(line_count, line => {
    List.filled_by(length, along => @pixel(axis, line, along)).count(is_ink => is_ink)
  })
}

// Returns whether each line is in the scan's edge.
fn Glass.edge(self, axis: Axis) -> List<Bool> {
  is_dark = @inks(axis).map(ink => 10 * ink >= 9 * @extent(axis).1)
  List.filled_by(is_dark.size, line => {
    not is_dark[..line + 1].has(false) or not is_dark[line..].has(false)
  })
}

// Returns each stretch of neighboring lines that are black from end to end, outside the edge.
fn Glass.black_stretches(self, axis: Axis) -> List<Span> {
  (inks, is_edge) = (@inks(axis), @edge(axis))
  is_solid = List.filled_by(inks.size, line => inks[line] == @extent(axis).1 and not is_edge[line])
  List
    .filled_by(inks.size, line => line)
    .chunks_by(line => is_solid[line])
    .filter(lines => is_solid[lines[0]])
    .map(lines => Span { start: lines[0], end: lines[0] + lines.size })
}

// Returns each streak's lines and length.
fn streaks_found(
  scans: Scans,
  is_unusual: [Bool],
  axis: Axis,
  margin: Margin = 0,
) -> List<(Span, Int)> {
  norms = Norms { width: 5, height: 7, rare_size: 1 }
  view = PageView { scans, page: scans.pages[0], is_unusual, norms, margin }
  faults.find_faults(view).filter_map(fault => {
    if fault is :streak(found) and found.axis == axis { (found.span, found.length) } else { none }
  })
}

// Each axis is tried with no margin, a narrow one and one of any width.
fn axes_and_margins(edit rng: random.Rng) -> List<(Axis, Margin)> {
  margins: List<Margin> = [0, 1 + rng.below(4), rng.below(80)]
  Axis.all.flat_map(axis => margins.map(margin => (axis, margin)))
}

test "a streak that spans the page is found whatever it touches, and an edge never is" (seed: u32) {
  var rng = random.new(seed)
  glass = random_glass(edit rng)
  scans = scans_of(glass.bitmap())
  for (axis, margin) in axes_and_margins(edit rng) {
    found = streaks_found(scans, List.filled(scans.shape_count(), true), axis, margin)
    is_edge = glass.edge(axis)
    expect found.all(((span, _)) => not is_edge[span.start..span.end].has(true))
    for black in glass.black_stretches(axis) {
      if 8 * (black.end - black.start) > glass.extent(axis).1 { continue }
      expect found.count(((span, length)) => {
        span.start <= black.start and black.end <= span.end and length == glass.extent(axis).1
      }) == 1
    }
  }
}

test "a margin only takes away streaks, and none that has a line outside it" (seed: u32) {
  var rng = random.new(seed)
  glass = random_glass(edit rng)
  scans = scans_of(glass.bitmap())
  is_unusual = List.filled(scans.shape_count(), true)
  for (axis, margin) in axes_and_margins(edit rng) {
    (all, found) =
      (streaks_found(scans, is_unusual, axis), streaks_found(scans, is_unusual, axis, margin))
    expect found.all(streak => all.has(streak))
    for (span, length) in all {
      for line in span.start..span.end {
        if margin <= line < glass.extent(axis).0 - margin { expect found.has((span, length)) }
      }
    }
  }
}

// The plain version looks at the page's pixels, and at the boxes of the unusual marks.
fn plain_streaks(
  glass: Glass,
  scans: Scans,
  is_unusual: [Bool],
  axis: Axis,
  margin: Margin,
) -> List<(Span, Int)> {
  (line_count, page_length) = glass.extent(axis)
  is_edge = glass.edge(axis)
  var whole = List<(Span, Int)>(), is_searched = List.filled(line_count, false)
  for mark in scans.pages[0].marks {
    if not is_unusual[mark.shape] { continue }
    shape = scans.shape(mark.shape)
    (start, width, length) = match axis {
      :columns => (Int(mark.left), shape.width, shape.height)
      :rows => (Int(mark.top), shape.height, shape.width)
    }

    end = start + width
    gaps = List.filled_by(width, at => min(start + at, line_count - 1 - (start + at)))
    if length < page_length and gaps.all(gap => gap < margin) { continue }
    is_clear = start > 0 and end < line_count and not is_edge[start..end].has(true)
    if is_clear and 2 * length >= page_length and length >= 8 * width {
      whole.push((Span { start, end }, length))
    } else {
      // A line that's all black is in the mark that has its first pixel.
      shape.each_pixel((x, y) => {
        (column, row) = (mark.left + x, mark.top + y)
        if axis is :columns and row == 0 { is_searched[column] = true }
        if axis is :rows and column == 0 { is_searched[row] = true }
      })
    }
  }

  whole
    + glass.black_stretches(axis)
      .filter(span => is_searched[span.start] and page_length >= 8 * (span.end - span.start))
      .map(span => (span, page_length))
}

test "the streaks are the plain version's, whichever marks are unusual" (seed: u32) {
  var rng = random.new(seed)
  glass = random_glass(edit rng)
  scans = scans_of(glass.bitmap())
  is_unusual = List.filled_by(scans.shape_count(), _ => rng.chance(0.8))
  for (axis, margin) in axes_and_margins(edit rng) {
    expect streaks_found(scans, is_unusual, axis, margin)
      == plain_streaks(glass, scans, is_unusual, axis, margin)
  }
}
