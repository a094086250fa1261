// Measures pages and marks by rows or by columns, so that the same code can serve for both. It
// calls either a line.
import ./scans { Page, Scans }
import ./slabs { Mark }

pub table Axis | noun: Str {
  rows         | "row"
  columns      | "column"
}

// Of a horizontal and a vertical measure, returns the one that counts this axis's lines.
pub fn Axis.pick(self, horizontal: Size, vertical: Size) -> Size {
  match self {
    :rows => vertical
    :columns => horizontal
  }
}

pub fn Axis.line_count(self, page: Page) -> Size { @pick(page.width, page.height) }

// How many pixels each of the page's lines has.
pub fn Axis.page_length(self, page: Page) -> Size { @pick(page.height, page.width) }

// The lines start..end.
pub data Span { start: Size, end: Size }

pub spec fn Span.overlaps(self, other: Span) -> Bool { @start < other.end and other.start < @end }

// Returns each stretch of the lines `inside` that pass a test.
pub fn spans_where(inside: Span, passes: fn(Int) -> Bool) -> List<Span> {
  var spans = List<Span>()
  for line in inside.start..inside.end {
    if not passes(line) { continue }
    if edit spans.last() is some(last) and last.end == line {
      last.end = line + 1
    } else {
      spans.push(Span { start: line, end: line + 1 })
    }
  }

  spans
}

// Returns the lines that a mark crosses.
pub fn span_of(scans: Scans, mark: Mark, axis: Axis) -> Span {
  shape = scans.outline(mark.shape)
  start = axis.pick(mark.left, mark.top)
  Span { start, end: start + axis.pick(shape.width, shape.height) }
}

// Returns how far a mark runs along the lines.
pub fn length_of(scans: Scans, mark: Mark, axis: Axis) -> Size {
  shape = scans.outline(mark.shape)
  axis.pick(shape.height, shape.width)
}

// Returns the black pixels in each of a mark's own lines.
pub fn ink_by_line(scans: Scans, mark: Mark, axis: Axis) -> List<Int> {
  shape = scans.shape(mark.shape)
  match axis {
    :rows => shape.ink_by_row()
    :columns => shape.ink_by_column()
  }
}

// Adds a mark's black pixels to the count for each of the page's lines.
pub fn add_ink(edit inks: [Int], scans: Scans, mark: Mark, axis: Axis) {
  start = span_of(scans, mark, axis).start
  for at, ink in ink_by_line(scans, mark, axis) { inks[start + at] += ink }
}
