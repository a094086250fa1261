// Finds the rows and columns of a page where unusual shapes cluster.
import ./axes { Axis, Span, add_ink, length_of, span_of, spans_where }
import ./clusters { Band, Extent }
import ./judging { has_a_part, has_right_counts, is_counted, keeps_streaks }
import ./scans { Page, Scans }
import ./slabs { Mark }
import ./views { PageView }

// A streak is a line that runs along the page, as a dead or dusty sensor leaves. It joins all that
// it touches into one mark, so it would never show as a cluster. `whole` is that mark, or none if
// the streak is only some solid lines inside it.
pub type Fault =
  | cluster(axis: Axis, band: Band)
  | streak(axis: Axis, span: Span, length: Size, whole: Mark?)

pub fn Fault.axis(self) -> Axis {
  match self {
    :cluster(axis, _) | :streak(axis, _, _, _) => axis
  }
}

pub fn find_faults(view: PageView) -> List<Fault> {
  // A band counts the marks that reach into it, but none that's in the margin, or is too tall for
  // a band of rows or too wide for one of columns.
  claim every fault in result { has_right_counts(fault, view) }

  // No margin hides a streak that has a line outside it.
  claim every axis in Axis.all {
    keeps_streaks(result, find_streaks(view, axis), view.page, view.margin)
  }

  is_refused = is_outnumbered(view)
  var faults = List<Fault>()
  for axis in Axis.all {
    invariant every fault in faults { has_right_counts(fault, view) }

    extents = extents_of(view, axis)
    line_count = axis.line_count(view.page)
    letter_size = axis.pick(view.norms.width, view.norms.height)
    bands = if is_refused { [] } else { clusters.find_bands(line_count, letter_size, extents) }
    prove every band in bands { has_right_counts(:cluster(axis, band), view) }

    for band in bands { faults.push(:cluster(axis, band)) }
    faults.append(streaks_past_margin(view, axis))
  }

  faults
}

// If many unusual marks are far larger than the typical letter, they're probably the real letters,
// and what's typical is a tint or dust. Such a page gets no bands.
pub fn is_outnumbered(view: PageView) -> Bool {
  large = view.page.marks.count(mark => {
    if not view.is_unusual[mark.shape] or view.is_in_margin(mark) { return false }
    shape = view.scans.outline(mark.shape)
    shape.width >= 2 * view.norms.width and shape.height >= 2 * view.norms.height
  })

  large >= 100
}

// Whether a mark has a part in the bands on this axis. A streak or an edge that crosses most lines
// says nothing about any of them. Letters do, even on a strip that's hardly taller than they are.
pub inline fn is_evidence(view: PageView, mark: Mark, axis: Axis) -> Bool {
  claim result == has_a_part(view, mark, axis)

  shape = view.scans.outline(mark.shape)
  crossed = axis.pick(shape.width, shape.height)
  is_too_long = 2 * crossed >= axis.line_count(view.page)
    and crossed > 3 * axis.pick(view.norms.width, view.norms.height)
  not is_too_long and not view.is_in_margin(mark)
}

// Returns the lines that each mark crosses, if it has a part in the bands.
fn extents_of(view: PageView, axis: Axis) -> List<Extent> {
  claim every extent in result { extent.span.start < extent.span.end }
  claim every span: Span {
    result.count(extent => extent.span.overlaps(span))
        == view.page.marks.count(mark => is_counted(view, mark, axis, span))
      and result.count(extent => extent.is_unusual and extent.span.overlaps(span))
        == view.page.marks.count(
          mark => view.is_unusual.get(mark.shape) == true and is_counted(view, mark, axis, span)
        )
  }

  view.page.marks.filter_map(mark => {
    if not is_evidence(view, mark, axis) { return none }
    Extent { span: span_of(view.scans, mark, axis), is_unusual: view.is_unusual[mark.shape] }
  })
}

// A streak's ends are often in the margin, so only its lines matter. One that spans the page always
// has to be reported.
fn streaks_past_margin(view: PageView, axis: Axis) -> List<Fault> {
  claim every fault in result { fault is :streak(_, _, _, _) }
  claim keeps_streaks(result, find_streaks(view, axis), view.page, view.margin)

  (line_count, page_length) = (axis.line_count(view.page), axis.page_length(view.page))
  find_streaks(view, axis).filter(fault => {
    fault is :streak(_, span, length, _)
      and (length == page_length
        or max(span.start, view.margin) < min(span.end, line_count - view.margin))
  })
}

// Returns the unusual marks that are streaks themselves, and then the streaks inside the others.
fn find_streaks(view: PageView, axis: Axis) -> List<Fault> {
  claim every fault in result { fault is :streak(_, _, _, _) and fault.axis() == axis }

  (line_count, page_length) = (axis.line_count(view.page), axis.page_length(view.page))
  long = view.page.marks.filter(mark => {
    view.is_unusual[mark.shape] and 2 * length_of(view.scans, mark, axis) >= page_length
  })

  if long.is_empty() { return [] }
  inside = between_edges(view.scans, view.page, axis)
  var streaks = List<Fault>(), inks = List.filled(line_count, 0)
  for mark in long {
    (span, length) = (span_of(view.scans, mark, axis), length_of(view.scans, mark, axis))

    // A crack can cut a sliver off the edge, so it isn't enough to keep off the outermost lines.
    is_clear = max(inside.start, 1) <= span.start and span.end <= min(inside.end, line_count - 1)
    if is_clear and is_streak(span, length, page_length) {
      streaks.push(:streak(axis, span, length, mark))
    } else if length == page_length {
      add_ink(edit inks, view.scans, mark, axis)
    }
  }

  for span in spans_where(inside, line => inks[line] == page_length) {
    if is_streak(span, page_length, page_length) {
      streaks.push(:streak(axis, span, page_length, none))
    }
  }

  streaks
}

// A streak covers at least half of the page's length, and is at least eight times as long as it's
// wide.
fn is_streak(span: Span, length: Size, page_length: Size) -> Bool {
  2 * length >= page_length and length >= 8 * (span.end - span.start)
}

// Returns the lines that aren't in the scan's black edge. The marks in the margin count here, or a
// sliver of the edge could be called a streak.
fn between_edges(scans: Scans, page: Page, axis: Axis) -> Span {
  line_count = axis.line_count(page)
  start = edge_depth(scans, page, axis, line => line)
  if start == line_count { return Span { start, end: start } }
  Span { start, end: line_count - edge_depth(scans, page, axis, line => line_count - 1 - line) }
}

// Returns for how many lines, from one side inward, each is at least nine tenths black. `from_side`
// turns a line's number into its distance from that side, and back.
fn edge_depth(scans: Scans, page: Page, axis: Axis, from_side: pure fn(Int) -> Int) -> Size {
  (line_count, page_length) = (axis.line_count(page), axis.page_length(page))

  // A mark's pixels are only counted once the edge has come to it, so most never are.
  var waiting = page.marks.map(mark => {
    span = span_of(scans, mark, axis)
    (min(from_side(span.start), from_side(span.end - 1)), mark)
  })

  waiting.sort_by_int(((depth, _)) => -depth)
  var inks = List.filled(line_count, 0)
  for depth in 0..line_count {
    while waiting.last() is some((nearest, mark)) and nearest <= depth {
      add_ink(edit inks, scans, mark, axis)
      waiting.pop()
    }

    if 10 * inks[from_side(depth)] < 9 * page_length { return depth }
  }

  line_count
}
