// Says what the scanner did to make each fault. It only reads what the other modules have found.
import parallel
import ./axes { Axis, Span }
import ./cuts { Cut }
import ./evidence
import ./faults { Fault }
import ./groups { Grouping }
import ./judging { Judge, is_right, judge_of, picture_of, top_of, unusual_for }
import ./overlay { Distance }
import ./picture { too_far }
import ./rows { Upper }
import ./scans { Scans }
import ./shape { Shape }
import ./slabs { Mark }
import ./streaks { Streak }
import ./typical { Norms }
import ./views { PageView }

part proofs/causes

// A cut that explains fewer marks than this isn't printed.
const min_explained = 3

// A streak's cause lists the lines that are black for at least this many tenths of its length. Its
// other lines mostly hold the letters that it touches.
const min_black_tenths = 9

// A cut's line is one of the page's here.
pub type Cause = cut(cut: Cut, explained: Size) | black(spans: List<Span>) | not_found

// The cause is none if it wasn't asked for, and for a band with a blank line.
pub data Finding { fault: Fault, cause: Cause? = none }

// One of these serves all of the pages, since a mark is compared with representatives from any.
pub type Explainer { rows: Search, columns: Search }
  claim @rows.axis is :rows and @columns.axis is :columns

pub fn Explainer.new(scans: Scans, grouping: Grouping, norms: Norms) -> Explainer {
  claim every axis in Axis.all {
    identical(result.judge(axis), judge_of(scans, grouping, norms, axis))
  }

  Explainer {
    rows: Search.new(scans, grouping, norms, :rows),
    columns: Search.new(scans, grouping, norms, :columns),
  }
}

pub fn Explainer.add_causes(self, view: PageView, edit findings: [Finding]) {
  claim every at, finding in findings {
    axis = finding.fault.axis()
    finding.fault == (old findings)[at].fault
      and is_right(finding.cause, finding.fault, unusual_for(view, axis), @judge(axis))
  }

  @rows.add_causes(view, edit findings)
  @columns.add_causes(view, edit findings)
}

// What the marks are compared with, on one axis.
type Search {
  scans: read Scans,
  axis: Axis,
  usual: List<Upper>,
  max_count: Size,
  tolerance: Distance,
}

// The cuts of each shape that has been tried. They're kept, since it may be in several bands.
type Known = Map<u32, Map<Cut, Int>>

fn Search.new(scans: Scans, grouping: Grouping, norms: Norms, axis: Axis) -> Search {
  claim identical(result.judge(), judge_of(scans, grouping, norms, axis))

  common = grouping.groups.filter(group => not norms.is_rare(group))
  usual = parallel.map(common, group => Upper.new(lines_as_rows(scans, group.representative, axis)))
  prove usual.map(upper => upper.picture())
    == common.map(group => picture_of(scans, group.representative, axis))
  max_count = axis.pick(norms.width, norms.height).ceil_div(2)
  Search { scans, axis, usual, max_count, tolerance: grouping.tolerance }
}

fn lines_as_rows(scans: Scans, number: Size, axis: Axis) -> Shape {
  claim result.is_sound() and result.picture() == picture_of(scans, number, axis)

  match axis {
    :rows => scans.shape(number)
    :columns => scans.shape(number).turned()
  }
}

// Fills in the causes of the faults on this axis.
fn Search.add_causes(self, view: PageView, edit findings: [Finding]) {
  spec given = old findings
  claim every at, finding in findings { @has_explained(view, given[at], finding) }

  unusual = unusual_marks(view, @axis)
  var known = Known()
  for done in 0..findings.size {
    fault = findings[done].fault
    if fault.axis() == @axis { findings[done].cause = @cause_of(fault, unusual, edit known) }
  }
}

// Returns the unusual marks that have a part in the bands on one axis.
fn unusual_marks(view: PageView, axis: Axis) -> List<Mark> {
  claim result == unusual_for(view, axis)

  view.page.marks.filter(mark => {
    view.is_unusual[mark.shape] and evidence.is_evidence(view, mark, axis)
  })
}

fn Search.cause_of(self, fault: Fault, unusual: [Mark], edit known: Known) -> Cause? {
  proved require @is_sure_of(known)
  claim @is_sure_of(known) and is_right(result, fault, unusual, @judge())

  match fault {
    :streak(streak) => streak_cause(@scans, streak)
    :cluster(_, band) => {
      if band.blank is not none { return none }
      marks = unusual.filter(mark => @is_in(mark, band.span))
      prove marks == unusual.filter(mark => @judge().is_in(mark, band.span))
      @try_shapes(marks, edit known)
      @choose(@add_up(marks, known), marks)
    }
  }
}

fn Search.is_in(self, mark: Mark, band: Span) -> Bool {
  claim result == @judge().is_in(mark, band)

  span = axes.span_of(@scans, mark, @axis)
  span.start < band.end and band.start < span.end
}

fn Search.try_shapes(self, marks: [Mark], edit known: Known) {
  proved require @is_sure_of(known)
  claim @is_sure_of(known)

  fresh = Set.of(marks.map(mark => mark.shape)).keys().filter(number => not known.has(number))
  found = parallel.map(fresh, number => {
    cuts.find_cuts(lines_as_rows(@scans, number, @axis), @usual, @max_count, @tolerance)
  })

  prove every at, distances in found { @are_cuts_of(distances, fresh[at]) }
  for at, distances in take found {
    invariant @is_sure_of(known)

    known[fresh[at]] = distances
  }
}

// A mark's score can be as large as the tolerance that was asked for, so a sum may not fit an Int.
data Total { score: i128 = 0, explained: Size = 0 }

// Returns the total for each cut that explains any of the marks.
fn Search.add_up(self, marks: [Mark], known: Known) -> Map<Cut, Total> {
  spec judge = @judge()
  proved require @is_sure_of(known)
  claim are_totals(judge, result, marks)

  var totals = Map<Cut, Total>()
  for done, mark in marks {
    // The totals are right for the marks so far.
    invariant are_totals(judge, totals, marks[..done])

    spec before = totals
    top = Int(@axis.pick(mark.left, mark.top))
    add_scores(edit totals, known[mark.shape], top, @tolerance)
    proof one_more_mark(judge, before, totals, marks[..done + 1], known[mark.shape])
  }

  totals
}

// Adds the scores of one mark, whose first line on the page is `top`.
fn add_scores(
  edit totals: Map<Cut, Total>,
  distances: Map<Cut, Int>,
  top: Size,
  tolerance: Distance,
) {
  claim every cut: Cut {
    has_added(old totals, totals, cut, distance_at(distances, top, cut), tolerance)
  }

  for from_top, distance in distances {
    invariant every cut: Cut {
      has_added(
        old totals,
        totals,
        cut,
        if is_waiting(_rest, top, cut) { none } else { distance_at(distances, top, cut) },
        tolerance,
      )
    }

    edit total = totals.get_or_insert(Cut { ..from_top, line: top + from_top.line }, Total {})
    total.score += tolerance + 1 - distance
    total.explained += 1
  }
}

fn Search.choose(self, totals: Map<Cut, Total>, marks: [Mark]) -> Cause {
  spec judge = @judge()
  proved require are_totals(judge, totals, marks)
  claim judge.accepts(result, marks)

  winner = totals.entry_list().min_by(entry => {
    (-entry.value.score, entry.key.count, entry.key.change is :extra, entry.key.line)
  }) else return :not_found

  explained = winner.value.explained
  if explained < min_explained or 3 * explained < marks.size { return :not_found }
  :cut(winner.key, explained)
}

fn streak_cause(scans: Scans, streak: Streak) -> Cause {
  mark = streak.whole else return :black([streak.span])
  inks = axes.ink_by_line(scans, mark, streak.axis)
  spans = axes.spans_where(streak.span, line => {
    10 * inks[line - streak.span.start] >= min_black_tenths * streak.length
  })

  if spans.is_empty() { :not_found } else { :black(spans) }
}
