// Finds the rows and columns of a page where unusual shapes cluster.
import ./clusters { Band, Extent, Span }
import ./scans { Mark, Page, Scans }
import ./typical { Norms }

pub table Axis | noun: Str {
  rows         | "row"
  columns      | "column"
}

pub data Fault { axis: Axis, band: Band }

// `is_unusual` has an item for each of the scans' shapes.
pub fn find_faults(scans: Scans, page: Page, is_unusual: [Bool], norms: Norms) -> List<Fault> {
  var faults = List<Fault>()
  for axis in Axis.all {
    extents = page.marks.map(mark => Extent {
      span: span_of(scans, mark, axis),
      is_unusual: is_unusual[mark.shape],
    })

    line_count = axis.pick(page.width, page.height)
    bands = clusters.find_bands(line_count, axis.pick(norms.width, norms.height), extents)
    for band in bands { faults.push(Fault { axis, band }) }
  }

  faults
}

// Of a horizontal and a vertical measure, returns the one that counts this axis's lines.
fn Axis.pick(self, horizontal: Size, vertical: Size) -> Size {
  match self {
    :rows => vertical
    :columns => horizontal
  }
}

fn span_of(scans: Scans, mark: Mark, axis: Axis) -> Span {
  shape = scans.shape(mark.shape)
  start = axis.pick(mark.left, mark.top)
  Span { start, end: start + axis.pick(shape.width, shape.height) }
}
