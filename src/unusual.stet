// Decides which shapes are unusual: those in a rare group that no common group's representative is
// near.
//
// Being in a rare group isn't enough. Noise splits a letter's copies into a large group and a few
// small ones, and if that letter is only printed in one column, a good scan would be blamed.
import ./groups { Grouping }
import ./index { Index, batch_size }
import ./overlay { Distance }
import ./scans { Scans }
import ./shape { Outline }
import ./typical { Norms }

// Returns whether each of the scans' shapes is unusual.
pub fn unusual_shapes(scans: Scans, grouping: Grouping, norms: Norms) -> List<Bool> {
  var is_unusual =
    List.filled_by(scans.shape_count(), number => norms.is_rare(grouping.group_of(number)))
  var rare = List<u32>()
  for number, is_rare in is_unusual {
    if is_rare { rare.push(u32(number)) }
  }

  allowances = rare.map(number => allowance(scans.outline(number), grouping.tolerance, norms))
  var index =
    Index.new(scans.catalog, rare, :ignored, max_allowance(grouping.tolerance), allowances)
  common = grouping.groups
    .filter(group => not norms.is_rare(group))
    .map(group => u32(group.representative))
  var searched = 0
  while searched < common.size {
    batch = common[searched..].first_items(batch_size(searched))
    for hit in index.search(scans.catalog, batch) {
      // Extra holes are excused, since noise leaves pinholes in a stroke. A cut loop isn't.
      if scans.outline(rare[hit.id]).holes < scans.outline(batch[hit.query]).holes { continue }
      is_unusual[rare[hit.id]] = false
      index.lower_limit(hit, -1)
    }

    searched += batch.size
  }

  is_unusual
}

// How far noise may take a shape from its kind. An m has a longer outline than an e, so a shape
// that's larger than the typical letter is allowed more than the tolerance, in proportion.
fn allowance(shape: Outline, tolerance: Distance, norms: Norms) -> Distance {
  (span, typical_span) = (shape.width + shape.height, norms.width + norms.height)
  if span <= typical_span { return tolerance }
  if span >= 2 * typical_span { return max_allowance(tolerance) }
  Distance(min(i128(tolerance) * span / typical_span, max_allowance(tolerance)))
}

// Twice the tolerance, unless that's more than any distance can be.
fn max_allowance(tolerance: Distance) -> Distance { 2 * min(tolerance, 1 << 61) }
