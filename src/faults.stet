// Lists a page's bands and streaks, in the order that they're printed.
import ./axes { Axis }
import ./clusters { Band }
import ./evidence
import ./judging { has_right_counts, keeps_streaks }
import ./margins
import ./streaks { Streak, find_streaks }
import ./views { PageView }

pub type Fault = cluster(axis: Axis, band: Band) | streak(Streak)

pub fn Fault.axis(self) -> Axis {
  match self {
    :cluster(axis, _) => axis
    :streak(streak) => streak.axis
  }
}

pub fn find_faults(view: PageView) -> List<Fault> {
  // A band counts the marks that reach into it, but none that's in the margin, or is too tall for
  // a band of rows or too wide for one of columns.
  claim every fault in result { has_right_counts(fault, view) }

  // No margin hides a streak that has a line outside it.
  claim every axis in Axis.all {
    keeps_streaks(result, find_streaks(view, axis), view.page, view.margin)
  }

  is_refused = is_outnumbered(view)
  var faults = List<Fault>()
  for axis in Axis.all {
    invariant every fault in faults { has_right_counts(fault, view) }

    bands = if is_refused { [] } else { evidence.bands_on(view, axis) }
    for band in bands { faults.push(:cluster(axis, band)) }
    faults.append(streaks_past_margin(view, axis))
  }

  faults
}

// If many unusual marks are far larger than the typical letter, they're probably the real letters,
// and what's typical is a tint or dust. Such a page gets no bands.
pub fn is_outnumbered(view: PageView) -> Bool {
  large = view.page.marks.count(mark => {
    if not view.is_unusual[mark.shape] or view.is_in_margin(mark) { return false }
    shape = view.scans.outline(mark.shape)
    shape.width >= 2 * view.norms.width and shape.height >= 2 * view.norms.height
  })

  large >= 100
}

fn streaks_past_margin(view: PageView, axis: Axis) -> List<Fault> {
  claim every fault in result { fault is :streak(_) }
  claim keeps_streaks(result, find_streaks(view, axis), view.page, view.margin)

  find_streaks(view, axis).filter_map(streak => {
    if margins.hides_streak(view.page, streak, view.margin) { none } else { Fault.streak(streak) }
  })
}
