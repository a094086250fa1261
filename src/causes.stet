// Says what the scanner did to make each fault. It only reads what the other modules have found.
import parallel
import ./bands { Mark }
import ./clusters { Span }
import ./cuts { Cut }
import ./faults { Axis, Fault }
import ./groups { Grouping }
import ./overlay { Distance }
import ./rows { Upper }
import ./scans { Page, Scans }
import ./shape { Shape }
import ./typical { Norms }

// A cut that explains fewer marks than this isn't printed.
const min_explained = 3

// A cut's line is one of the page's here.
pub type Cause = cut(cut: Cut, explained: Size) | black(spans: List<Span>) | not_found

// Returns the cause of each fault on each page. A band with a blank line has none.
pub fn find_causes(
  scans: Scans,
  grouping: Grouping,
  norms: Norms,
  is_unusual: [Bool],
  faults_by_page: [List<Fault>],
) -> List<List<Cause?>> {
  var causes = faults_by_page.map(found => List<Cause?>.filled(found.size, none))
  for axis in Axis.all {
    search = Search.new(scans, grouping, norms, axis)
    causes.parallel_each((index, edit on_page) => {
      search.explain(scans.pages[index], is_unusual, faults_by_page[index], edit on_page)
    })
  }

  causes
}

// What the marks are compared with, on one axis. `usual` has the common groups' representatives.
type Search {
  scans: read Scans,
  axis: Axis,
  usual: List<Upper>,
  max_count: Size,
  tolerance: Distance,
}

fn Search.new(scans: Scans, grouping: Grouping, norms: Norms, axis: Axis) -> Search {
  common = grouping.groups.filter(group => not norms.is_rare(group))
  Search {
    scans,
    axis,
    usual: parallel.map(
      common,
      group => Upper.new(lines_as_rows(scans, group.representative, axis)),
    ),
    max_count: axis.pick(norms.width, norms.height).ceil_div(2),
    tolerance: grouping.tolerance,
  }
}

fn lines_as_rows(scans: Scans, number: Size, axis: Axis) -> Shape {
  claim result.is_sound()

  match axis {
    :rows => scans.shape(number)
    :columns => scans.shape(number).turned()
  }
}

// Fills in the causes of a page's faults on this axis.
fn Search.explain(self, page: Page, is_unusual: [Bool], found: [Fault], edit causes: [Cause?]) {
  unusual = page.marks.filter(mark => is_unusual[mark.shape])
  var known = Map<u32, Map<Cut, Int>>()
  for at, fault in found {
    if fault.axis() != @axis { continue }
    causes[at] = match fault {
      :cluster(_, band) if band.blank is not none => none
      :cluster(_, band) => @band_cause(band.span, unusual, edit known)
      :streak(_, span, length, mark) => streak_cause(@scans, @axis, span, length, mark)
    }
  }
}

// `known` keeps each shape's cuts, since a long mark is in many bands.
fn Search.band_cause(
  self,
  band: Span,
  unusual: [Mark],
  edit known: Map<u32, Map<Cut, Int>>,
) -> Cause {
  marks = unusual.filter(mark => {
    span = faults.span_of(@scans, mark, @axis)
    span.start < band.end and band.start < span.end
  })

  fresh = Set.of(marks.map(mark => mark.shape)).keys().filter(number => not known.has(number))
  found = parallel.map(fresh, number => {
    cuts.find_cuts(lines_as_rows(@scans, number, @axis), @usual, @max_count, @tolerance)
  })

  for at, distances in take found { known[fresh[at]] = distances }
  var totals = Map<Cut, Total>()
  for mark in marks {
    top = @axis.pick(mark.left, mark.top)
    for cut, distance in known[mark.shape] {
      edit total = totals.get_or_insert(Cut { ..cut, line: top + cut.line }, Total {})
      total.score += @tolerance + 1 - distance
      total.explained += 1
    }
  }

  winner = totals.entry_list().min_by(entry => {
    (-entry.value.score, entry.key.count, entry.key.change is :extra, entry.key.line)
  }) else return :not_found

  explained = winner.value.explained
  if explained < min_explained or 3 * explained < marks.size { return :not_found }
  :cut(winner.key, explained)
}

// A score can be as large as the tolerance that was asked for, so a few of them may overflow an
// Int.
data Total { score: i128 = 0, explained: Size = 0 }

fn streak_cause(scans: Scans, axis: Axis, span: Span, length: Size, whole: Mark?) -> Cause {
  mark = whole else return :black([span])
  inks = faults.ink_by_line(scans, mark, axis)
  spans = faults.spans_where(span, line => 10 * inks[line - span.start] >= 9 * length)
  if spans.is_empty() { :not_found } else { :black(spans) }
}
