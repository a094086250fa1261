import random
import ./drawings {
  add_page, cell_sizes, noisy_copies, padded, page_of, page_where, scans_of, shape_of,
}
import ./index { batch_size }
import ./model { plain_distance }
import ./overlay { Overlay }
import ./shape { Shape }

// Returns each mark's group and distance.
fn grouped(drawing: Str, tolerance: Int) -> List<(Int, Int)> {
  scans = scans_of(page_of(drawing))
  memberships = group_shapes(scans, tolerance).memberships
  scans.pages[0].marks.map(
    mark => (memberships[mark.shape].group, memberships[mark.shape].distance)
  )
}

test "the tolerance itself is near enough" {
  expect grouped("###.#####", 2) == [(0, 0), (0, 2)]
  expect grouped("###.#####", 1) == [(0, 0), (1, 0)]
}

test "a ring never joins a broken ring or a blot, whatever the tolerance" {
  expect grouped("###.###.### #.#.#...### ###.###.###", each(2, 1 << 62))
    == [(0, 0), (1, 0), (1, 2)]
}

test "a representative that's chosen later wins if it's closer" {
  expect grouped("###.#####.######", 2) == [(0, 0), (1, 1), (1, 0)]
}

test "a tie goes to the representative that was chosen first" {
  expect grouped("###.#####.#######", 2) == [(0, 0), (0, 2), (1, 0)]
  expect grouped("#######.#####.###", 2) == [(0, 0), (0, 2), (1, 0)]
}

test "the shape that the most marks have represents its group" {
  scans = scans_of(page_of("####.###.###"))
  expect group_shapes(scans, 1).groups.map(group => (scans.shape(group.representative), group.size))
    == [(shape_of("###"), 3)]
}

fn representative_widths(scans: Scans, tolerance: Distance) -> List<Int> {
  group_shapes(scans, tolerance).groups.map(group => scans.outline(group.representative).width)
}

test "one more mark is enough to be chosen first, however many there are and in whichever file" {
  count = each(1, 2, 3, 255, 256)
  var scans = scans_of(page_of("####.".repeat(count) + "###"))
  scans.append(scans_of(page_of("###.".repeat(count))))
  expect representative_widths(scans, 0) == [3, 4]
  expect representative_widths(scans, 1) == [3]
}

test "a blank page has no groups" { expect grouped("... ...", 3).is_empty() }

// The model has no buckets. It compares each mark with every representative.
fn expect_rules(scans: Scans, tolerance: Int) {
  grouping = group_shapes(scans, tolerance)
  var sizes = List.filled(grouping.groups.size, 0)
  var representatives_seen = Set<Int>()
  for mark in scans.pages[0].marks {
    shape = scans.shape(mark.shape)
    var qualified = List<(Int, Int)>()
    for number, group in grouping.groups {
      representative = scans.shape(group.representative)
      if representative.holes != shape.holes { continue }
      if plain_distance(shape, representative) is some(distance) and distance <= tolerance {
        qualified.push((distance, number))
      }
    }

    membership = grouping.memberships[mark.shape]
    expect qualified.min() == (membership.distance, membership.group)
    sizes[membership.group] += 1
    if shape == scans.shape(grouping.groups[membership.group].representative) {
      representatives_seen.add(membership.group)
      expect qualified.size == 1  // No two representatives could have been one group.
    }
  }

  expect grouping.groups.map(group => group.size) == sizes
  expect representatives_seen.size == grouping.groups.size
}

test "each mark is in the closest group that qualifies" (seed: u32) {
  var rng = random.new(seed)
  cell = 4 + rng.below(4)
  darkness = [0.5, 0.8, 0.9][rng.below(3)]
  page = page_where(5 * cell, 4 * cell, (x, y) => {
    x % cell != 0 and y % cell != 0 and rng.chance(darkness)
  })

  expect_rules(scans_of(page), rng.below(2 * cell))
}

// The plain version chooses all the representatives first, and then compares each shape with each.
fn plain_grouping(scans: Scans, tolerance: Distance) -> Grouping {
  shapes = List.filled_by(scans.shape_count(), number => scans.shape(number))
  marks = scans.pages.flat_map(page => page.marks.map(mark => mark.shape))
  mark_counts = List.filled_by(shapes.size, number => marks.count(shape => shape == number))
  var groups = List<Group>()
  for number in marks.sorted_by(number => -mark_counts[number]) {
    if plain_closest(shapes, number, groups, tolerance) is none {
      groups.push(Group { representative: number, size: 0 })
    }
  }

  memberships = List.filled_by(shapes.size, number => {
    plain_closest(shapes, number, groups, tolerance) else panic("every shape is covered")
  })

  for number, membership in memberships { groups[membership.group].size += mark_counts[number] }
  Grouping { tolerance, groups, memberships }
}

fn plain_closest(
  shapes: [Shape],
  number: Size,
  groups: [Group],
  tolerance: Distance,
) -> Membership? {
  overlay = Overlay.new(shapes[number])
  var qualified = List<Membership>()
  for group, chosen in groups {
    other = shapes[chosen.representative]
    if other.holes == shapes[number].holes
        and overlay.distance(other, tolerance) is some(distance) {
      qualified.push(Membership { group, distance })
    }
  }

  qualified.min_by(membership => (membership.distance, membership.group))
}

test "noisy letters of any size are grouped as by the plain version" (seed: u32) {
  var rng = random.new(seed)
  (width, height) = cell_sizes[rng.below(cell_sizes.size)]
  scans = scans_of(noisy_copies(width, height, 20, edit rng))
  tolerance = rng.below(24)
  expect group_shapes(scans, tolerance) == plain_grouping(scans, tolerance)
}

test "so is a stack of files, where some pages' marks come up several times" (seed: u32) {
  var rng = random.new(seed), scans = Scans.new()
  (width, height) = cell_sizes[rng.below(cell_sizes.size)]
  pages = List.filled_by(3, _ => noisy_copies(width, height, 5, edit rng))
  for at in 0..8 {
    page = padded(pages[rng.below(pages.size)], at)
    if rng.chance(0.7) { scans.append(scans_of(page)) } else { add_page(edit scans, "", page) }
  }

  tolerance = rng.below(24)
  expect group_shapes(scans, tolerance) == plain_grouping(scans, tolerance)
}

test "so are enough shapes to be searched for in large batches" {
  var rng = random.new(each(1, 2))
  scans = scans_of(page_where(120, 90, (x, y) => x % 5 != 0 and y % 6 != 0 and rng.chance(0.7)))
  grouping = group_shapes(scans, 3)
  expect batch_size(grouping.groups.size) > 10
  expect grouping == plain_grouping(scans, 3)
}
