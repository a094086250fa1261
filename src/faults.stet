// Finds the rows and columns of a page where unusual shapes cluster.
import ./bands { Mark }
import ./clusters { Band, Extent, Span }
import ./scans { Page, Scans }
import ./typical { Norms }

pub table Axis | noun: Str {
  rows         | "row"
  columns      | "column"
}

// A streak is one mark that runs along the page, as a dead or dusty sensor leaves. It joins up all
// the letters that it crosses, so it would never show as a cluster.
pub type Fault = cluster(axis: Axis, band: Band) | streak(axis: Axis, span: Span, length: Size)

// `is_unusual` has an item for each of the scans' shapes.
pub fn find_faults(scans: Scans, page: Page, is_unusual: [Bool], norms: Norms) -> List<Fault> {
  var faults = List<Fault>()
  for axis in Axis.all {
    extents = page.marks.map(mark => Extent {
      span: span_of(scans, mark, axis),
      is_unusual: is_unusual[mark.shape],
    })

    line_count = axis.pick(page.width, page.height)
    bands = clusters.find_bands(line_count, axis.pick(norms.width, norms.height), extents)
    for band in bands { faults.push(:cluster(axis, band)) }
    for at, extent in extents {
      if not extent.is_unusual { continue }
      shape = scans.outline(page.marks[at].shape)
      length = axis.pick(shape.height, shape.width)
      if is_streak(extent.span, length, axis.pick(page.height, page.width)) {
        faults.push(:streak(axis, extent.span, length))
      }
    }
  }

  faults
}

// A streak covers at least half of the page's length, and is at least eight times as long as it's
// wide.
fn is_streak(span: Span, length: Size, page_length: Size) -> Bool {
  2 * length >= page_length and length >= 8 * (span.end - span.start)
}

// Of a horizontal and a vertical measure, returns the one that counts this axis's lines.
fn Axis.pick(self, horizontal: Size, vertical: Size) -> Size {
  match self {
    :rows => vertical
    :columns => horizontal
  }
}

fn span_of(scans: Scans, mark: Mark, axis: Axis) -> Span {
  shape = scans.outline(mark.shape)
  start = axis.pick(mark.left, mark.top)
  Span { start, end: start + axis.pick(shape.width, shape.height) }
}
