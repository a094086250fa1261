// Decides which shapes are unusual: those in a rare group that no common group's representative is
// near.
//
// Being in a rare group isn't enough. Noise splits a letter's copies into a large group and a few
// small ones, and if that letter is only printed in one column, a good scan would be blamed.
import ./groups { Grouping }
import ./index { Index, batch_size }
import ./overlay { Distance }
import ./scans { Scans }
import ./shape { Outline }
import ./typical { Norms }

// Returns whether each of the scans' shapes is unusual.
pub fn unusual_shapes(scans: Scans, grouping: Grouping, norms: Norms) -> List<Bool> {
  claim result.size == scans.shape_count()
  claim every number, is_unusual in result {
    is_unusual
      == (norms.is_rare(grouping.group_of(number)) and not any group in grouping.groups {
        not norms.is_rare(group)
          and excuses(scans, group.representative, number, grouping.tolerance, norms)
      })
  }

  var is_unusual =
    List.filled_by(scans.shape_count(), number => norms.is_rare(grouping.group_of(number)))
  var rare = List<u32>()
  for number, is_rare in is_unusual {
    invariant every earlier in 0..number {
      not is_unusual[earlier] or any listed in rare { listed == earlier }
    }

    if is_rare { rare.push(u32(number)) }
  }

  common = grouping.groups
    .filter(group => not norms.is_rare(group))
    .map(group => u32(group.representative))
  is_excused = find_excused(scans, rare, common, grouping.tolerance, norms)
  spec is_rare = is_unusual
  for id, number in rare {
    invariant every shape, is_still in is_unusual {
      is_still
        == (is_rare[shape] and not any done in 0..id { rare[done] == shape and is_excused[done] })
    }

    if is_excused[id] { is_unusual[number] = false }
  }

  is_unusual
}

// Extra holes are excused, since noise leaves pinholes in a stroke. A cut loop isn't.
spec fn excuses(scans: Scans, common: Int, rare: Int, tolerance: Distance, norms: Norms) -> Bool {
  (usual, odd) = (scans.catalog.picture(common), scans.catalog.picture(rare))
  usual.holes <= odd.holes
    and usual.distance(odd) <= allowance(scans.catalog.outline_of(rare), tolerance, norms)
}

// Returns whether each rare shape is near enough to one of the common ones.
fn find_excused(
  scans: Scans,
  rare: [u32],
  common: [u32],
  tolerance: Distance,
  norms: Norms,
) -> List<Bool> {
  claim result.size == rare.size and every id, is_excused in result {
    is_excused == any number in common { excuses(scans, number, rare[id], tolerance, norms) }
  }

  allowances = rare.map(number => allowance(scans.outline(number), tolerance, norms))
  var index = Index.new(scans.catalog, rare, :ignored, max_allowance(tolerance), allowances)
  var is_excused = List.filled(rare.size, false), searched: Size = 0
  while searched < common.size {
    invariant every id, limit in index.limits { is_excused[id] or limit == allowances[id] }

    batch = common[searched..].first_items(batch_size(searched))
    hits = index.search(scans.catalog, batch)
    spec before = is_excused
    for done, hit in hits {
      invariant every id, is_one in is_excused {
        is_one
          == (before[id] or any earlier in hits[..done] {
            earlier.id == id and excuses(scans, batch[earlier.query], rare[id], tolerance, norms)
          })
      }

      if scans.outline(rare[hit.id]).holes < scans.outline(batch[hit.query]).holes { continue }
      is_excused[hit.id] = true
      index.lower_limit(hit, -1)
    }

    prove every id, is_one in is_excused {
      is_one
        == (before[id]
          or any number in batch { excuses(scans, number, rare[id], tolerance, norms) })
    }

    searched += batch.size
  }

  is_excused
}

// How far noise may take a shape from its kind. An m has a longer outline than an e, so a shape
// that's larger than the typical letter is allowed more than the tolerance, in proportion.
fn allowance(shape: Outline, tolerance: Distance, norms: Norms) -> Distance {
  claim tolerance <= result <= 2 * tolerance

  (span, typical_span) = (shape.width + shape.height, norms.width + norms.height)
  if span <= typical_span { return tolerance }
  if span >= 2 * typical_span { return max_allowance(tolerance) }
  Distance(min(i128(tolerance) * span / typical_span, max_allowance(tolerance)))
}

// Twice the tolerance, unless that's more than any distance can be.
fn max_allowance(tolerance: Distance) -> Distance { 2 * min(tolerance, 1 << 61) }
