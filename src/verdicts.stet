// Decides what the report says about each page.
import ./axes { Axis }
import ./faults { Fault }
import ./judging { has_right_counts, keeps_streaks }
import ./slabs { Mark }
import ./streaks { find_streaks }
import ./views { PageView }

// A page isn't checked for bands if at least this many of its unusual marks are far larger than the
// typical letter. A few could be blots or letters that touch, but so many are probably the real
// letters, and what's typical is a tint or dust.
const min_outnumbered = 100

// `first` is a position among the scans' pages.
pub type Verdict =
  | copied(first: Size)
  | outnumbered(streaks: List<Fault>)
  | faulty(faults: List<Fault>)
  | blank
  | all_in_margin
  | nothing_rare
  | mostly_unusual(unusual: Size, marks: Size)
  | passed

pub fn Verdict.faults(self) -> [Fault] {
  match self {
    :outnumbered(found) | :faulty(found) => found
    :copied(_) | :blank | :all_in_margin | :nothing_rare | :mostly_unusual(_, _) | :passed => []
  }
}

// The first verdict that fits is the one that's given.
pub fn decide(view: PageView) -> Verdict {
  // A band counts the marks that reach into it, but none that's in the margin, or is too tall for
  // a band of rows or too wide for one of columns.
  claim every fault in result.faults() { has_right_counts(fault, view) }

  // Neither a margin nor another verdict hides a streak that has a line outside the margin. A
  // copy's streaks are under the page that it names.
  claim view.page.copy_of is not none or every axis in Axis.all {
    keeps_streaks(result.faults(), find_streaks(view, axis), view.page, view.margin)
  }

  if view.page.copy_of is some(first) { return :copied(first) }
  if is_outnumbered(view) { return :outnumbered(faults.find_only_streaks(view)) }
  found = faults.find_faults(view)
  if not found.is_empty() { return :faulty(found) }

  // A page is only passed as good if a fault could have stood out on it.
  if view.page.marks.is_empty() { return :blank }
  marks = view.page.marks.count(mark => not view.is_in_margin(mark))
  if marks == 0 { return :all_in_margin }
  if view.norms.rare_size == 0 { return :nothing_rare }
  unusual = view.page.marks.count(mark => is_unusual_past_margin(view, mark))
  if 2 * unusual > marks { return :mostly_unusual(unusual, marks) }
  :passed
}

fn is_outnumbered(view: PageView) -> Bool {
  large = view.page.marks.count(mark => {
    if not is_unusual_past_margin(view, mark) { return false }
    shape = view.scans.outline(mark.shape)
    shape.width >= 2 * view.norms.width and shape.height >= 2 * view.norms.height
  })

  large >= min_outnumbered
}

inline fn is_unusual_past_margin(view: PageView, mark: Mark) -> Bool {
  view.is_unusual[mark.shape] and not view.is_in_margin(mark)
}
