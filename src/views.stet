// One page, together with what the whole run has settled about how to judge it.
import ./margins { Margin }
import ./scans { Page, Scans }
import ./slabs { Mark }
import ./typical { Norms }

// `is_unusual` has an item for each of the scans' shapes.
pub data PageView {
  scans: read Scans,
  page: read Page,
  is_unusual: [Bool],
  norms: Norms,
  margin: Margin = 0,
}

pub inline fn PageView.is_in_margin(self, mark: Mark) -> Bool {
  margins.is_in_margin(@scans, @page, mark, @margin)
}
