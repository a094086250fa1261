// Says which of a page's marks are evidence for its bands, and finds the bands from those.
import ./axes { Axis, Span, span_of }
import ./clusters { Band, Extent }
import ./judging { has_a_part, has_right_counts, is_counted }
import ./slabs { Mark }
import ./views { PageView }

pub fn bands_on(view: PageView, axis: Axis) -> List<Band> {
  claim every band in result { has_right_counts(:cluster(axis, band), view) }

  letter_size = axis.pick(view.norms.width, view.norms.height)
  clusters.find_bands(axis.line_count(view.page), letter_size, extents_of(view, axis))
}

// Whether a mark has a part in the bands on this axis. A streak or an edge that crosses most lines
// says nothing about any of them. Letters do, even on a strip that's hardly taller than they are.
pub inline fn is_evidence(view: PageView, mark: Mark, axis: Axis) -> Bool {
  claim result == has_a_part(view, mark, axis)

  shape = view.scans.outline(mark.shape)
  crossed = axis.pick(shape.width, shape.height)
  is_too_long = 2 * crossed >= axis.line_count(view.page)
    and crossed > 3 * axis.pick(view.norms.width, view.norms.height)
  not is_too_long and not view.is_in_margin(mark)
}

// Returns the lines that each mark crosses, if it has a part in the bands.
fn extents_of(view: PageView, axis: Axis) -> List<Extent> {
  claim every extent in result { extent.span.start < extent.span.end }
  claim stand_for(result, view.page.marks, view, axis)

  var extents = List<Extent>()
  for done, mark in view.page.marks {
    invariant stand_for(extents, view.page.marks[..done], view, axis)

    if not is_evidence(view, mark, axis) { continue }
    span = span_of(view.scans, mark, axis)
    extents.push(Extent { span, is_unusual: view.is_unusual[mark.shape] })
  }

  extents
}

// Whether counting the extents in any span is the same as counting the marks that a band would.
spec fn stand_for(extents: [Extent], marks: [Mark], view: PageView, axis: Axis) -> Bool {
  every span: Span {
    extents.count(extent => extent.span.overlaps(span))
        == marks.count(mark => is_counted(view, mark, axis, span))
      and extents.count(extent => extent.is_unusual and extent.span.overlaps(span)) == marks.count(
        mark => view.is_unusual.get(mark.shape) == true and is_counted(view, mark, axis, span)
      )
  }
}
