// Sorts shapes into groups, each with one of its own shapes as its representative.
//
// Shapes are taken in turn, and one that no representative qualifies for yet becomes one. It then
// searches for all the shapes that it's closer to than their representatives so far, and takes them
// over. So there's a search for each group, and not for each shape.
import parallel
import ./index { Hit, Index, batch_size }
import ./islands
import ./overlay { Distance }
import ./scans { Scans }

// `representative` is a shape's number. `size` counts marks, and not different shapes.
pub data Group { representative: Size, size: Size }

pub data Membership { group: Size, distance: Distance }

// The groups are in the order that their representatives were chosen. There's a membership for each
// of the scans' shapes.
pub data Grouping { tolerance: Distance, groups: List<Group>, memberships: List<Membership> }

pub fn Grouping.group_of(self, shape: Size) -> read Group { @groups[@memberships[shape].group] }

pub fn group_shapes(scans: Scans, tolerance: Distance) -> Grouping {
  // Every shape has one group. It's within the tolerance, and its representative has as many holes.
  tested claim result.memberships.size == scans.shape_count()
  tested claim every number, membership in result.memberships {
    membership.group < result.groups.size
      and membership.distance <= tolerance
      and scans.outline(result.groups[membership.group].representative).holes
        == scans.outline(number).holes
  }

  // A shape with many exact copies is the least likely to be damaged, so those go first.
  var order = copy scans.first_seen
  order.sort_by_int(number => -scans.copies(number))
  var parts = islands
    .split(order.size, tolerance, rank => scans.outline(order[rank]))
    .map(ranks => ranks.map(rank => order[rank]))
  parts.sort_by_int(numbers => -numbers.size)
  matches = parallel.map(parts, numbers => match_island(scans, numbers, tolerance))

  // Until the groups are numbered, each goes by its representative's shape.
  var memberships = List.filled(scans.shape_count(), Membership { group: 0, distance: 0 })
  for part, numbers in parts {
    for at, number in numbers { memberships[number] = matches[part][at] }
  }

  var groups = List<Group>(), group_numbers = List.filled(scans.shape_count(), u32(0))
  for number in order {
    if memberships[number].group != number { continue }
    group_numbers[number] = u32(groups.size)
    groups.push(Group { representative: number, size: 0 })
  }

  for number, edit membership in memberships {
    membership.group = group_numbers[membership.group]
    edit group = groups[membership.group]
    if scans.outline(group.representative).holes != scans.outline(number).holes {
      panic("a bucket's members all have as many holes")
    }

    group.size += scans.copies(number)
  }

  Grouping { tolerance, groups, memberships }
}

// Returns the representative's shape and the distance, for each of an island's shapes.
fn match_island(scans: Scans, numbers: [u32], tolerance: Distance) -> List<Membership> {
  var index =
    Index.new(scans.catalog, numbers, :must_match, tolerance, List.filled(numbers.size, tolerance))
  var found = List<Membership?>.filled(numbers.size, none)
  var next = 0, chosen = 0, batch = List<Size>()
  while next < numbers.size {
    batch.clear()
    while next < numbers.size and batch.size < batch_size(chosen) {
      if found[next] is none { batch.push(next) }
      next += 1
    }

    hits = index.search(scans.catalog, batch.map(id => numbers[id]))
    is_chosen = choose(batch, hits)
    chosen += is_chosen.count(is_one => is_one)
    for hit in hits {
      if not is_chosen[hit.query] { continue }

      // A tie goes to the representative that was chosen first.
      if found[hit.id] is some(held) and held.distance <= hit.distance { continue }
      found[hit.id] = Membership { group: numbers[batch[hit.query]], distance: hit.distance }
      index.lower_limit(hit, hit.distance - 1)
    }
  }

  found.map(membership => membership else panic("a representative finds itself"))
}

// Returns which of a batch become representatives: those that no earlier one of them has hit. The
// batch has their ids, in rising order.
fn choose(batch: [Size], hits: [Hit]) -> List<Bool> {
  var is_chosen = List.filled(batch.size, true)
  rivals = hits.filter(hit => batch[hit.query] < hit.id <= batch[batch.size - 1])
  for hit in rivals.sorted_by(hit => hit.query) {
    at = batch.partition_point(id => id < hit.id)
    if is_chosen[hit.query] and batch[at] == hit.id { is_chosen[at] = false }
  }

  is_chosen
}
