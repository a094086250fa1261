part of causes

spec fn Search.judge(self) -> Judge {
  usual = @usual.map(upper => upper.picture())
  Judge { scans: @scans, axis: @axis, usual, max_count: @max_count, tolerance: @tolerance }
}

pub spec fn Explainer.judge(self, axis: Axis) -> Judge {
  if axis is :rows { @rows.judge() } else { @columns.judge() }
}

// A finding on the other axis is left as it was.
spec fn Search.has_explained(self, view: PageView, before: Finding, after: Finding) -> Bool {
  if before.fault.axis() != @axis { return after == before }
  after.fault == before.fault
    and is_right(after.cause, after.fault, unusual_for(view, @axis), @judge())
}

spec fn Search.are_cuts_of(self, distances: Map<Cut, Int>, number: Int) -> Bool {
  cuts.are_least(
    distances,
    picture_of(@scans, number, @axis),
    @judge().usual,
    @max_count,
    @tolerance,
  )
}

spec fn Search.is_sure_of(self, known: Known) -> Bool {
  every number, distances in known { @are_cuts_of(distances, number) }
}

// Only the cuts that explain a mark are listed.
spec fn are_totals(judge: Judge, totals: Map<Cut, Total>, marks: [Mark]) -> Bool {
  every cut: Cut {
    match totals.get(cut) {
      some(total) => total.score == judge.total(cut, marks)
        and total.score > 0
        and total.explained == judge.explained(cut, marks)
      none => judge.total(cut, marks) == 0 and judge.explained(cut, marks) == 0
    }
  }
}

// Looks up a cut at a line of the page, among those that count from a mark's top.
spec fn distance_at(distances: Map<Cut, Int>, top: Size, cut: Cut) -> Int? {
  if cut.line - top < Int.min_value() {
    none
  } else {
    distances.get(Cut { ..cut, line: cut.line - top })
  }
}

spec fn is_waiting(rest: SpecMap<Cut, Int>, top: Size, cut: Cut) -> Bool {
  cut.line - top >= Int.min_value() and rest.has(Cut { ..cut, line: cut.line - top })
}

spec fn has_added(
  before: Map<Cut, Total>,
  after: Map<Cut, Total>,
  cut: Cut,
  fit: Int?,
  tolerance: Int,
) -> Bool {
  distance = fit else return after.get(cut) == before.get(cut)
  was = before.get(cut) else Total {}
  after.get(cut) is some(total)
    and total.score == was.score + tolerance + 1 - distance
    and total.explained == was.explained + 1
}

proof fn one_more_mark(
  judge: Judge,
  before: Map<Cut, Total>,
  after: Map<Cut, Total>,
  marks: [Mark],
  distances: Map<Cut, Int>,
) {
  require marks.size > 0, judge.tolerance < too_far()

  spec last = marks[marks.size - 1]
  spec top = top_of(last, judge.axis)
  spec drawn = picture_of(judge.scans, last.shape, judge.axis)

  require are_totals(judge, before, marks[..marks.size - 1])
  require cuts.are_least(distances, drawn, judge.usual, judge.max_count, judge.tolerance)
  require every cut: Cut {
    has_added(before, after, cut, distance_at(distances, top, cut), judge.tolerance)
  }

  claim are_totals(judge, after, marks)
}
