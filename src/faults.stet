// Lists a page's bands and streaks, in the order that they're printed.
import ./axes { Axis }
import ./clusters { Band }
import ./evidence
import ./judging { has_right_counts, keeps_streaks }
import ./margins
import ./streaks { Streak, find_streaks }
import ./views { PageView }

pub type Fault = cluster(axis: Axis, band: Band) | streak(Streak)

pub fn Fault.axis(self) -> Axis {
  match self {
    :cluster(axis, _) => axis
    :streak(streak) => streak.axis
  }
}

pub fn find_faults(view: PageView) -> List<Fault> {
  claim every fault in result { has_right_counts(fault, view) }
  claim every axis in Axis.all {
    keeps_streaks(result, find_streaks(view, axis), view.page, view.margin)
  }

  var faults = List<Fault>()
  for axis in Axis.all {
    invariant every fault in faults { has_right_counts(fault, view) }

    for band in evidence.bands_on(view, axis) { faults.push(:cluster(axis, band)) }
    faults.append(streaks_past_margin(view, axis))
  }

  faults
}

pub fn find_only_streaks(view: PageView) -> List<Fault> {
  claim every fault in result { fault is :streak(_) }
  claim every axis in Axis.all {
    keeps_streaks(result, find_streaks(view, axis), view.page, view.margin)
  }

  streaks_past_margin(view, :rows) + streaks_past_margin(view, :columns)
}

fn streaks_past_margin(view: PageView, axis: Axis) -> List<Fault> {
  claim every fault in result { fault is :streak(_) }
  claim keeps_streaks(result, find_streaks(view, axis), view.page, view.margin)

  find_streaks(view, axis).filter_map(streak => {
    if margins.hides_streak(view.page, streak, view.margin) { none } else { Fault.streak(streak) }
  })
}
