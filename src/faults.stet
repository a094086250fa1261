// Finds the rows and columns of a page where unusual shapes cluster.
import ./axes { Axis, Span, span_of }
import ./clusters { Band, Extent }
import ./judging { has_a_part, has_right_counts, is_counted, keeps_streaks }
import ./margins
import ./slabs { Mark }
import ./streaks { Streak, find_streaks }
import ./views { PageView }

pub type Fault = cluster(axis: Axis, band: Band) | streak(Streak)

pub fn Fault.axis(self) -> Axis {
  match self {
    :cluster(axis, _) => axis
    :streak(streak) => streak.axis
  }
}

pub fn find_faults(view: PageView) -> List<Fault> {
  // A band counts the marks that reach into it, but none that's in the margin, or is too tall for
  // a band of rows or too wide for one of columns.
  claim every fault in result { has_right_counts(fault, view) }

  // No margin hides a streak that has a line outside it.
  claim every axis in Axis.all {
    keeps_streaks(result, find_streaks(view, axis), view.page, view.margin)
  }

  is_refused = is_outnumbered(view)
  var faults = List<Fault>()
  for axis in Axis.all {
    invariant every fault in faults { has_right_counts(fault, view) }

    extents = extents_of(view, axis)
    line_count = axis.line_count(view.page)
    letter_size = axis.pick(view.norms.width, view.norms.height)
    bands = if is_refused { [] } else { clusters.find_bands(line_count, letter_size, extents) }
    prove every band in bands { has_right_counts(:cluster(axis, band), view) }

    for band in bands { faults.push(:cluster(axis, band)) }
    faults.append(streaks_past_margin(view, axis))
  }

  faults
}

// If many unusual marks are far larger than the typical letter, they're probably the real letters,
// and what's typical is a tint or dust. Such a page gets no bands.
pub fn is_outnumbered(view: PageView) -> Bool {
  large = view.page.marks.count(mark => {
    if not view.is_unusual[mark.shape] or view.is_in_margin(mark) { return false }
    shape = view.scans.outline(mark.shape)
    shape.width >= 2 * view.norms.width and shape.height >= 2 * view.norms.height
  })

  large >= 100
}

// Whether a mark has a part in the bands on this axis. A streak or an edge that crosses most lines
// says nothing about any of them. Letters do, even on a strip that's hardly taller than they are.
pub inline fn is_evidence(view: PageView, mark: Mark, axis: Axis) -> Bool {
  claim result == has_a_part(view, mark, axis)

  shape = view.scans.outline(mark.shape)
  crossed = axis.pick(shape.width, shape.height)
  is_too_long = 2 * crossed >= axis.line_count(view.page)
    and crossed > 3 * axis.pick(view.norms.width, view.norms.height)
  not is_too_long and not view.is_in_margin(mark)
}

// Returns the lines that each mark crosses, if it has a part in the bands.
fn extents_of(view: PageView, axis: Axis) -> List<Extent> {
  claim every extent in result { extent.span.start < extent.span.end }
  claim every span: Span {
    result.count(extent => extent.span.overlaps(span))
        == view.page.marks.count(mark => is_counted(view, mark, axis, span))
      and result.count(extent => extent.is_unusual and extent.span.overlaps(span))
        == view.page.marks.count(
          mark => view.is_unusual.get(mark.shape) == true and is_counted(view, mark, axis, span)
        )
  }

  view.page.marks.filter_map(mark => {
    if not is_evidence(view, mark, axis) { return none }
    Extent { span: span_of(view.scans, mark, axis), is_unusual: view.is_unusual[mark.shape] }
  })
}

fn streaks_past_margin(view: PageView, axis: Axis) -> List<Fault> {
  claim every fault in result { fault is :streak(_) }
  claim keeps_streaks(result, find_streaks(view, axis), view.page, view.margin)

  find_streaks(view, axis).filter_map(streak => {
    if margins.hides_streak(view.page, streak, view.margin) { none } else { Fault.streak(streak) }
  })
}
