import random
import ./drawings { cell_sizes, noisy_copies, page_where, scans_of }
import ./groups { group_shapes }
import ./overlay { Overlay }

// A page with six copies of a common letter, and then one odd one, each in a cell of 20 by 10.
fn is_odd_one_unusual(common: fn(Int, Int) -> Bool, odd: fn(Int, Int) -> Bool) -> Bool {
  scans = scans_of(page_where(140, 10, (x, y) => {
    if x < 120 { common(x % 20, y) } else { odd(x - 120, y) }
  }))

  grouping = group_shapes(scans, 2)
  expect grouping.groups.size == 2
  is_unusual = unusual_shapes(scans, grouping, Norms.of(scans, grouping, none))
  expect not is_unusual[0]
  is_unusual[1]
}

fn block(x: Int, y: Int) -> Bool { x < 8 and y < 8 }
fn ring(x: Int, y: Int) -> Bool { block(x, y) and (x is 0 | 7 or y is 0 | 7) }

test "a shape that's far from every common one is unusual" {
  expect is_odd_one_unusual(block, (x, y) => block(x, y + 1))
  expect is_odd_one_unusual(block, ring)
}

test "a pinhole is noise, but a cut loop isn't" {
  expect not is_odd_one_unusual(block, (x, y) => block(x, y) and (x, y) != (3, 3))
  expect is_odd_one_unusual(ring, (x, y) => ring(x, y) and (x, y) != (3, 0))
}

test "a larger letter is allowed more noise, up to twice the tolerance" {
  norms = Norms { width: 10, height: 10, rare_size: 1 }
  for (width, expected) in [(1, 40), (10, 40), (20, 60), (30, 80), (900, 80)] {
    expect allowance(Outline { width, height: 10, holes: 0, ink: 0 }, 40, norms) == expected
  }

  expect allowance(Outline { width: 20, height: 10, holes: 0, ink: 0 }, 1 << 62, norms) == 1 << 62
}

test "the unusual shapes are those that comparing with every common one finds" (seed: u32) {
  var rng = random.new(seed)
  (width, height) = cell_sizes[rng.below(cell_sizes.size)]
  scans = scans_of(noisy_copies(width, height, 20, edit rng))
  grouping = group_shapes(scans, rng.below(16))
  norms = Norms { width: rng.below(width), height, rare_size: 1 + rng.below(2) }
  for number, is_unusual in unusual_shapes(scans, grouping, norms) {
    shape = scans.shape(number)
    limit = allowance(shape.outline(), grouping.tolerance, norms)
    is_near_common = grouping.groups.any(group => {
      if norms.is_rare(group) { return false }
      common = scans.shape(group.representative)
      common.holes <= shape.holes and Overlay.new(shape).distance(common, limit) is not none
    })

    expect is_unusual == (norms.is_rare(grouping.group_of(number)) and not is_near_common)
  }
}
