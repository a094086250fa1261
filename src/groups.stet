// Sorts shapes into groups, each with one of its own shapes as its representative.
import ./index { gap }
import ./matching { Match, Task, is_representative, match_shapes }
import ./overlay { Distance }
import ./picture
import ./scans { Scans, are_distinct, count_marks }

part proofs/groups

// `representative` is a shape's number. `size` counts marks, and not different shapes.
pub data Group { representative: Size, size: Size }

pub data Membership { group: Size, distance: Distance }

// The groups are in the order that their representatives were chosen. There's a membership for each
// of the scans' shapes.
pub data Grouping { tolerance: Distance, groups: List<Group>, memberships: List<Membership> }

pub fn Grouping.group_of(self, shape: Size) -> read Group { @groups[@memberships[shape].group] }

// How many pixels two shapes differ in, where they're overlaid best.
spec fn distance(scans: Scans, shape: Int, other: Int) -> Int {
  scans.catalog.picture(shape).distance(scans.catalog.picture(other))
}

spec fn qualifies(scans: Scans, group: Group, shape: Int, tolerance: Int) -> Bool {
  scans.catalog.picture(group.representative).holes == scans.catalog.picture(shape).holes
    and distance(scans, group.representative, shape) <= tolerance
}

pub fn group_shapes(scans: Scans, tolerance: Distance) -> Grouping {
  // Every shape has one group, and so does every mark.
  claim result.tolerance == tolerance and result.memberships.size == scans.shape_count()
  claim every page in scans.pages {
    every mark in page.marks { mark.shape < result.memberships.size }
  }

  // It's within the tolerance of a representative with as many holes, at the distance that's given.
  claim every shape, membership in result.memberships {
    membership.group < result.groups.size
      and qualifies(scans, result.groups[membership.group], shape, tolerance)
      and membership.distance
        == distance(scans, result.groups[membership.group].representative, shape)
  }

  // The closest representative wins, and a tie goes to the lower number.
  claim every shape, membership in result.memberships {
    every number, group in result.groups {
      if qualifies(scans, group, shape, tolerance) {
        other = distance(scans, group.representative, shape)
        membership.distance < other or (membership.distance == other and membership.group <= number)
      }
    }
  }

  // No group is needless. Each has its own representative, which no earlier one qualifies for.
  claim every number, group in result.groups {
    result.memberships.get(group.representative)?.group == number
      and every earlier in result.groups[..number] {
        not qualifies(scans, earlier, group.representative, tolerance)
      }
  }

  // Groups are in order of how many marks have their representative's shape. A shape is only
  // passed over for one that has at least as many.
  claim every number, group in result.groups {
    every earlier in result.groups[..number] {
      count_marks(scans.pages, earlier.representative)
        >= count_marks(scans.pages, group.representative)
    }
  }

  claim every shape in 0..scans.shape_count() {
    any group in result.groups {
      qualifies(scans, group, shape, tolerance)
        and count_marks(scans.pages, group.representative) >= count_marks(scans.pages, shape)
    }
  }

  // A group's size counts the marks of its shapes.
  claim every number, group in result.groups {
    group.size == marks_in(scans, result.memberships, number)
  }

  // A shape that many marks have is the least likely to be damaged, so those go first.
  order = scans.most_marks_first()
  matches = match_shapes(scans.catalog, order, tolerance)
  (chosen, group_numbers) = number_groups(matches)
  var memberships = List.filled(scans.shape_count(), Membership { group: 0, distance: 0 })
  for id, found in matches {
    memberships[order[id]] = Membership {
      group: group_numbers[found.representative],
      distance: found.distance,
    }
  }

  var groups = chosen.map(id => Group { representative: order[id], size: 0 })
  for shape, membership in memberships {
    invariant every number, group in groups {
      group.representative == order[chosen[number]]
        and group.size == marks_in(scans, memberships[..shape], number)
    }

    groups[membership.group].size += scans.mark_count(shape)
  }

  grouping = Grouping { tolerance, groups, memberships }
  proof matches_keep_the_rules(scans, grouping, order, matches, chosen, group_numbers)
  grouping
}

spec fn marks_in(scans: Scans, memberships: [Membership], group: Int) -> Int {
  last = memberships.last() else return 0
  earlier = memberships[..memberships.size - 1]
  marks_in(scans, earlier, group)
    + if last.group == group { count_marks(scans.pages, earlier.size) } else { 0 }
}

// Returns each group's representative, and by id, each representative's group.
inline fn number_groups(matches: [Match]) -> (List<u32>, List<u32>) {
  claim result.1.size == matches.size and are_numbered(result.0, result.1, matches)

  var chosen = List<u32>(), group_numbers = List.filled(matches.size, u32(0))
  for id, found in matches {
    if found.representative != id { continue }
    group_numbers[id] = u32(chosen.size)
    chosen.push(u32(id))
  }

  (chosen, group_numbers)
}
