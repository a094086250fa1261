// Says which marks are too near a page's sides to tell anything about the scanner.
import ./bands { Mark }
import ./scans { Page, Scans }

// How many rows or columns from each side are a page's margin. It may be larger than the page.
pub type Margin = Int where it >= 0

// A mark has ink on each side of its box, so there's no need to look at its pixels.
pub inline fn is_in_margin(scans: Scans, page: Page, mark: Mark, margin: Margin) -> Bool {
  if margin == 0 { return false }
  shape = scans.outline(mark.shape)
  (left, top) = (Int(mark.left), Int(mark.top))
  min(left, top) < margin
    or left + shape.width > page.width - margin
    or top + shape.height > page.height - margin
}
