import random
import ./drawings { page_of, page_where, scans_of, shape_of }
import ./model { plain_distance }

// Returns each mark's group and distance.
fn grouped(drawing: Str, tolerance: Int) -> List<(Int, Int)> {
  scans = scans_of(page_of(drawing))
  memberships = group_shapes(scans, tolerance).memberships
  scans.pages[0].marks.map(
    mark => (memberships[mark.shape].group, memberships[mark.shape].distance)
  )
}

test "the tolerance itself is near enough" {
  expect grouped("###.#####", 2) == [(0, 0), (0, 2)]
  expect grouped("###.#####", 1) == [(0, 0), (1, 0)]
}

test "a ring never joins a broken ring or a blot, whatever the tolerance" {
  expect grouped("###.###.### #.#.#...### ###.###.###", each(2, 1 << 62))
    == [(0, 0), (1, 0), (1, 2)]
}

test "a representative that's chosen later wins if it's closer" {
  expect grouped("###.#####.######", 2) == [(0, 0), (1, 1), (1, 0)]
}

test "a tie goes to the representative that was chosen first" {
  expect grouped("###.#####.#######", 2) == [(0, 0), (0, 2), (1, 0)]
  expect grouped("#######.#####.###", 2) == [(0, 0), (0, 2), (1, 0)]
}

test "the shape with the most exact copies represents its group" {
  expect group_shapes(scans_of(page_of("####.###.###")), 1).groups
    == [Group { representative: shape_of("###"), size: 3 }]
}

test "a blank page has no groups" { expect grouped("... ...", 3).is_empty() }

// The model has no buckets. It compares each mark with every representative.
fn expect_rules(scans: Scans, tolerance: Int) {
  grouping = group_shapes(scans, tolerance)
  var sizes = List.filled(grouping.groups.size, 0)
  var representatives_seen = Set<Int>()
  for mark in scans.pages[0].marks {
    shape = scans.shape(mark.shape)
    var qualified = List<(Int, Int)>()
    for number, group in grouping.groups {
      if group.representative.holes != shape.holes { continue }
      if plain_distance(shape, group.representative) is some(distance) and distance <= tolerance {
        qualified.push((distance, number))
      }
    }

    membership = grouping.memberships[mark.shape]
    expect qualified.min() == (membership.distance, membership.group)
    sizes[membership.group] += 1
    if shape == grouping.groups[membership.group].representative {
      representatives_seen.add(membership.group)
      expect qualified.size == 1  // No two representatives could have been one group.
    }
  }

  expect grouping.groups.map(group => group.size) == sizes
  expect representatives_seen.size == grouping.groups.size
}

test "each mark is in the closest group that qualifies" (seed: u32) {
  var rng = random.new(seed)
  cell = 4 + rng.below(4)
  darkness = [0.5, 0.8, 0.9][rng.below(3)]
  page = page_where(5 * cell, 4 * cell, (x, y) => {
    x % cell != 0 and y % cell != 0 and rng.chance(darkness)
  })

  expect_rules(scans_of(page), rng.below(2 * cell))
}
