// Finds the scan's black edge, which is what the scanner sees beyond the sheet.
import ./axes { Axis, Span, add_ink, span_of }
import ./scans { Page, Scans }

// A line of the edge is black in at least this many tenths of its pixels. It needn't be in all of
// them, since noise and cracks leave some white.
const min_edge_tenths = 9

// Returns the lines that aren't in the scan's black edge. The marks in the margin count here, or a
// sliver of the edge could be called a streak.
pub fn between_edges(scans: Scans, page: Page, axis: Axis) -> Span {
  line_count = axis.line_count(page)
  start = edge_depth(scans, page, axis, line => line)
  if start == line_count { return Span { start, end: start } }
  Span { start, end: line_count - edge_depth(scans, page, axis, line => line_count - 1 - line) }
}

// Returns for how many lines, from one side inward, each is black enough. `from_side` turns a
// line's number into its distance from that side, and back.
fn edge_depth(scans: Scans, page: Page, axis: Axis, from_side: pure fn(Int) -> Int) -> Size {
  (line_count, page_length) = (axis.line_count(page), axis.page_length(page))

  // A mark's pixels are only counted once the edge has come to it, so most never are.
  var waiting = page.marks.map(mark => {
    span = span_of(scans, mark, axis)
    (min(from_side(span.start), from_side(span.end - 1)), mark)
  })

  waiting.sort_by_int(((depth, _)) => -depth)
  var inks = List.filled(line_count, 0)
  for depth in 0..line_count {
    while waiting.last() is some((nearest, mark)) and nearest <= depth {
      add_ink(edit inks, scans, mark, axis)
      waiting.pop()
    }

    if 10 * inks[from_side(depth)] < min_edge_tenths * page_length { return depth }
  }

  line_count
}
