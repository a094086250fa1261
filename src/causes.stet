// Says what the scanner did to make each fault. It only reads what the other modules have found.
import ./bands { Mark }
import ./clusters { Span }
import ./faults { Axis, Fault }
import ./scans { Scans }

pub type Cause = black(spans: List<Span>) | not_found

// Returns the cause of each of a page's faults, or none for one that isn't looked into.
pub fn find_causes(scans: Scans, found: [Fault]) -> List<Cause?> {
  found.map(fault => match fault {
    :cluster(_, _) => none
    :streak(axis, span, length, mark) => streak_cause(scans, axis, span, length, mark)
  })
}

fn streak_cause(scans: Scans, axis: Axis, span: Span, length: Size, whole: Mark?) -> Cause {
  mark = whole else return :black([span])
  inks = faults.ink_by_line(scans, mark, axis)
  spans = faults.spans_where(span, line => 10 * inks[line - span.start] >= 9 * length)
  if spans.is_empty() { :not_found } else { :black(spans) }
}
