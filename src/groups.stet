// Sorts shapes into groups, each with one of its own shapes as its representative.
//
// Shapes are taken in turn, and one that no representative qualifies for yet becomes one. It then
// searches for all the shapes that it's closer to than their representatives so far, and takes them
// over. So there's a search for each group, and not for each shape.
import parallel
import ./index { Index }
import ./islands
import ./overlay { Distance }
import ./scans { Scans }

// `representative` is a shape's number. `size` counts marks, and not different shapes.
pub data Group { representative: Size, size: Size }

pub data Membership { group: Size, distance: Distance }

// The groups are in the order that their representatives were chosen. There's a membership for each
// of the scans' shapes.
pub data Grouping { tolerance: Distance, groups: List<Group>, memberships: List<Membership> }

pub fn Grouping.group_of(self, shape: Size) -> read Group { @groups[@memberships[shape].group] }

pub fn group_shapes(scans: Scans, tolerance: Distance) -> Grouping {
  // Every shape has one group. It's within the tolerance, and its representative has as many holes.
  tested claim result.memberships.size == scans.shape_count()
  tested claim every number, membership in result.memberships {
    membership.group < result.groups.size
      and membership.distance <= tolerance
      and scans.outline(result.groups[membership.group].representative).holes
        == scans.outline(number).holes
  }

  // A shape with many exact copies is the least likely to be damaged, so those go first.
  var order = copy scans.first_seen
  order.sort_by_int(number => -scans.copies(number))
  parts = islands.split(order, tolerance, number => scans.outline(number))
  matches = parallel.map(parts, numbers => match_island(scans, numbers, tolerance))

  // Until the groups are numbered, each goes by its representative's shape.
  var memberships = List.filled(scans.shape_count(), Membership { group: 0, distance: 0 })
  for part, numbers in parts {
    for at, number in numbers { memberships[number] = matches[part][at] }
  }

  var groups = List<Group>(), group_numbers = List.filled(scans.shape_count(), u32(0))
  for number in order {
    if memberships[number].group != number { continue }
    group_numbers[number] = u32(groups.size)
    groups.push(Group { representative: number, size: 0 })
  }

  for number, edit membership in memberships {
    membership.group = group_numbers[membership.group]
    edit group = groups[membership.group]
    if scans.outline(group.representative).holes != scans.outline(number).holes {
      panic("a bucket's members all have as many holes")
    }

    group.size += scans.copies(number)
  }

  Grouping { tolerance, groups, memberships }
}

// Returns the representative's shape and the distance, for each of an island's shapes.
fn match_island(scans: Scans, numbers: [u32], tolerance: Distance) -> List<Membership> {
  var index =
    Index.new(scans.catalog, numbers, tolerance, number => scans.outline(number), _ => tolerance)
  var found = List<Membership?>.filled(numbers.size, none)
  for at, number in numbers {
    if found[at] is not none { continue }
    shape = scans.shape(number)
    index.search(scans.catalog, shape, shape.holes, (id, distance) => {
      found[id] = Membership { group: number, distance }
      distance - 1  // A tie goes to the representative that was chosen first.
    })
  }

  found.map(membership => membership else panic("a representative finds itself"))
}
