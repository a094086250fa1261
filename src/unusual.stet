// Decides which shapes are unusual: those in a rare group that no common group's representative is
// near.
//
// Being in a rare group isn't enough. Noise splits a letter's copies into a large group and a few
// small ones, and if that letter is only printed in one column, a good scan would be blamed.
import parallel
import ./buckets { Buckets }
import ./groups { Group, Grouping }
import ./overlay { Distance, Overlay }
import ./scans { Scans }
import ./shape { Shape }
import ./typical { Norms }

// Returns whether each of the scans' shapes is unusual.
pub fn unusual_shapes(scans: Scans, grouping: Grouping, norms: Norms) -> List<Bool> {
  var common = Buckets.new(max_allowance(grouping.tolerance))
  for number, group in grouping.groups {
    if not norms.is_rare(group) { common.add(group.representative, 0, number) }
  }

  parallel.filled_by(scans.shape_count(), number => {
    if not norms.is_rare(grouping.group_of(number)) { return false }
    shape = scans.shape(number)
    not is_near_any(shape, allowance(shape, grouping.tolerance, norms), common, grouping.groups)
  })
}

// How far noise may take a shape from its kind. An m has a longer outline than an e, so a shape
// that's larger than the typical letter is allowed more than the tolerance, in proportion.
fn allowance(shape: Shape, tolerance: Distance, norms: Norms) -> Distance {
  (span, typical_span) = (shape.width + shape.height, norms.width + norms.height)
  if span <= typical_span { return tolerance }
  if span >= 2 * typical_span { return max_allowance(tolerance) }
  Distance(min(i128(tolerance) * span / typical_span, max_allowance(tolerance)))
}

// Twice the tolerance, unless that's more than any distance can be.
fn max_allowance(tolerance: Distance) -> Distance { 2 * min(tolerance, 1 << 61) }

// Extra holes are excused, since noise leaves pinholes in a stroke. A loop that's been cut isn't.
fn is_near_any(shape: Shape, limit: Distance, candidates: Buckets, groups: [Group]) -> Bool {
  overlay = Overlay.new(shape)
  var is_near = false
  candidates.each_candidate(shape, 0, group => {
    representative = groups[group].representative
    is_near =
      representative.holes <= shape.holes and overlay.distance(representative, limit) is not none
    not is_near
  })

  is_near
}
