// What the claims mean by a band's counts, its cause and a streak that's kept. None of this is
// built.
import ./axes { Axis, Span }
import ./causes { Cause }
import ./cuts { Cut }
import ./faults { Fault }
import ./groups { Grouping }
import ./margins { reaches_margin }
import ./picture { Picture }
import ./scans { Page, Scans }
import ./slabs { Mark }
import ./streaks { Streak }
import ./typical { Norms }
import ./views { PageView }

// What a cut is judged by, on one axis. `usual` has the common groups' representatives.
pub spec data Judge {
  scans: Scans,
  axis: Axis,
  usual: List<Picture>,
  max_count: Int,
  tolerance: Int,
}

pub spec fn judge_of(scans: Scans, grouping: Grouping, norms: Norms, axis: Axis) -> Judge {
  usual = grouping.groups
    .filter(group => group.size > norms.rare_size)
    .map(group => picture_of(scans, group.representative, axis))
  letter = if axis is :rows { norms.height } else { norms.width }
  Judge { scans, axis, usual, max_count: (letter + 1) / 2, tolerance: grouping.tolerance }
}

pub spec fn picture_of(scans: Scans, number: Int, axis: Axis) -> Picture {
  if axis is :rows { scans.catalog.picture(number) } else { scans.catalog.picture(number).turned() }
}

pub spec fn top_of(mark: Mark, axis: Axis) -> Int {
  if axis is :rows { mark.top } else { mark.left }
}

spec fn crosses(scans: Scans, mark: Mark, axis: Axis, band: Span) -> Bool {
  top = top_of(mark, axis)
  top < band.end and band.start < top + picture_of(scans, mark.shape, axis).height
}

// A mark has no part in bands of rows if it's in the margin or too tall. Likewise for columns.
pub spec fn has_a_part(view: PageView, mark: Mark, axis: Axis) -> Bool {
  drawn = view.scans.catalog.picture(mark.shape)
  is_too_tall = 2 * drawn.height >= view.page.height and drawn.height > 3 * view.norms.height
  is_too_wide = 2 * drawn.width >= view.page.width and drawn.width > 3 * view.norms.width
  not reaches_margin(view.scans, view.page, mark, view.margin)
    and not (if axis is :rows { is_too_tall } else { is_too_wide })
}

pub spec fn unusual_for(view: PageView, axis: Axis) -> [Mark] {
  opaque
  view.page.marks.filter(mark => {
    view.is_unusual.get(mark.shape) == true and has_a_part(view, mark, axis)
  })
}

pub spec fn is_counted(view: PageView, mark: Mark, axis: Axis, band: Span) -> Bool {
  has_a_part(view, mark, axis) and crosses(view.scans, mark, axis, band)
}

pub spec fn has_right_counts(fault: Fault, view: PageView) -> Bool {
  :cluster(axis, band) = fault else return true
  band.marks == view.page.marks.count(mark => is_counted(view, mark, axis, band.span))
    and band.unusual == view.page.marks.count(
      mark => view.is_unusual.get(mark.shape) == true and is_counted(view, mark, axis, band.span)
    )
}

// Whether each of the streaks that has a line outside the margin is among the faults.
pub spec fn keeps_streaks(faults: [Fault], streaks: [Streak], page: Page, margin: Int) -> Bool {
  every streak in streaks {
    line_count = if streak.axis is :rows { page.height } else { page.width }
    faults.has(:streak(streak))
      or not any line in streak.span.start..streak.span.end { margin <= line < line_count - margin }
  }
}

pub spec fn Judge.is_in(self, mark: Mark, band: Span) -> Bool { crosses(@scans, mark, @axis, band) }

// It's 0 for a mark that the cut doesn't explain.
pub spec fn Judge.score(self, cut: Cut, mark: Mark) -> Int {
  opaque

  claim result >= 0

  top = top_of(mark, @axis)
  if cut.count > @max_count or cut.line < top { return 0 }
  from_top = Cut { ..cut, line: cut.line - top }
  distance = from_top.least_distance(picture_of(@scans, mark.shape, @axis), @usual)
  if distance <= @tolerance { @tolerance + 1 - distance } else { 0 }
}

pub spec fn Judge.total(self, cut: Cut, marks: [Mark]) -> Int {
  marks.sum(mark => @score(cut, mark))
}

pub spec fn Judge.explained(self, cut: Cut, marks: [Mark]) -> Int {
  marks.count(mark => @score(cut, mark) > 0)
}

// The highest score wins. Ties go to the smaller count, then to lost lines, then to the lower line.
pub spec fn Judge.wins(self, cut: Cut, marks: [Mark]) -> Bool {
  every other: Cut {
    lead = @total(cut, marks) - @total(other, marks)
    lead > 0
      or (lead == 0
        and if cut.count != other.count {
          cut.count < other.count
        } else if cut.change != other.change {
          cut.change is :lost
        } else {
          cut.line <= other.line
        })
  }
}

spec fn Judge.is_printed(self, cut: Cut, marks: [Mark]) -> Bool {
  @wins(cut, marks) and @explained(cut, marks) >= 3 and 3 * @explained(cut, marks) >= marks.size
}

pub spec fn Judge.accepts(self, cause: Cause, marks: [Mark]) -> Bool {
  opaque
  match cause {
    :cut(cut, explained) => @is_printed(cut, marks) and explained == @explained(cut, marks)
    :not_found => every cut: Cut { not @is_printed(cut, marks) }
    :black(_) => false
  }
}

// This says nothing of a streak's cause.
pub spec fn is_right(cause: Cause?, fault: Fault, unusual: [Mark], judge: Judge) -> Bool {
  opaque
  :cluster(_, band) = fault else return true
  if band.blank is not none { return cause is none }
  cause is some(given)
    and judge.accepts(given, unusual.filter(mark => judge.is_in(mark, band.span)))
}
