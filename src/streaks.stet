// Finds the lines that run along a page, as a dead or dusty sensor leaves. A streak joins all that
// it touches into one mark, so it would never show as a cluster.
import ./axes { Axis, Span, add_ink, length_of, span_of, spans_where }
import ./edges
import ./slabs { Mark }
import ./views { PageView }

// `whole` is the streak's mark, or none if the streak is only some solid lines inside a mark.
pub data Streak { axis: Axis, span: Span, length: Size, whole: Mark? }

// Returns the unusual marks that are streaks themselves, and then the streaks inside the others.
// The margin has no part in this.
pub fn find_streaks(view: PageView, axis: Axis) -> List<Streak> {
  claim every streak in result { streak.axis == axis }

  (line_count, page_length) = (axis.line_count(view.page), axis.page_length(view.page))
  long = view.page.marks.filter(mark => {
    view.is_unusual[mark.shape] and 2 * length_of(view.scans, mark, axis) >= page_length
  })

  if long.is_empty() { return [] }
  inside = edges.between_edges(view.scans, view.page, axis)
  var streaks = List<Streak>(), inks = List.filled(line_count, 0)
  for mark in long {
    (span, length) = (span_of(view.scans, mark, axis), length_of(view.scans, mark, axis))

    // A crack can cut a sliver off the edge, so it isn't enough to keep off the outermost lines.
    is_clear = max(inside.start, 1) <= span.start and span.end <= min(inside.end, line_count - 1)
    if is_clear and is_streak(span, length, page_length) {
      streaks.push(Streak { axis, span, length, whole: mark })
    } else if length == page_length {
      add_ink(edit inks, view.scans, mark, axis)
    }
  }

  for span in spans_where(inside, line => inks[line] == page_length) {
    if is_streak(span, page_length, page_length) {
      streaks.push(Streak { axis, span, length: page_length, whole: none })
    }
  }

  streaks
}

// A streak covers at least half of the page's length, and is at least eight times as long as it's
// wide.
fn is_streak(span: Span, length: Size, page_length: Size) -> Bool {
  2 * length >= page_length and length >= 8 * (span.end - span.start)
}
