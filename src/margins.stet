// Says which marks and streaks are too near a page's sides to tell anything about the scanner.
import ./scans { Page, Scans }
import ./slabs { Mark }
import ./streaks { Streak }

// How many rows or columns from each side are a page's margin. It may be larger than the page.
pub type Margin = Int where it >= 0

// Whether a mark's box reaches into the margin.
pub spec fn reaches_margin(scans: Scans, page: Page, mark: Mark, margin: Int) -> Bool {
  drawn = scans.catalog.picture(mark.shape)
  margin > 0
    and (mark.left < margin
      or mark.top < margin
      or page.width - (mark.left + drawn.width) < margin
      or page.height - (mark.top + drawn.height) < margin)
}

spec fn is_outer_line(line: Int, line_count: Int, margin: Int) -> Bool {
  0 <= line < margin or line_count - margin <= line < line_count
}

// A mark has ink on each side of its box, so there's no need to look at its pixels.
pub inline fn is_in_margin(scans: Scans, page: Page, mark: Mark, margin: Margin) -> Bool {
  claim result == reaches_margin(scans, page, mark, margin)

  // None of the other marks has a black pixel in the margin.
  claim result or every x: Int, y: Int {
    if scans.catalog.picture(mark.shape).is_black(x, y) {
      not is_outer_line(mark.left + x, page.width, margin)
        and not is_outer_line(mark.top + y, page.height, margin)
    }
  }

  if margin == 0 { return false }
  shape = scans.outline(mark.shape)
  (left, top) = (Int(mark.left), Int(mark.top))
  min(left, top) < margin
    or left + shape.width > page.width - margin
    or top + shape.height > page.height - margin
}

// A streak's ends are often in the margin, so only its lines matter. One that spans the page always
// has to be reported.
pub fn hides_streak(page: Page, streak: Streak, margin: Margin) -> Bool {
  if streak.length == streak.axis.page_length(page) { return false }
  max(streak.span.start, margin) >= min(streak.span.end, streak.axis.line_count(page) - margin)
}
