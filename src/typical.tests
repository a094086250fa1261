import random
import ./drawings { page_of, page_where, scans_of }

// A row of ten blocks of 12 by 12 pixels, which lose each pixel of their edges with some chance.
fn tolerance_for_blocks(wear: F64) -> Int {
  var rng = random.new(1)
  page = page_where(140, 12, (x, y) => {
    is_edge = x % 14 is 0 | 11 or y is 0 | 11
    x % 14 < 12 and not (is_edge and rng.chance(wear))
  })

  group_above_noise(scans_of(page)).tolerance
}

test "the tolerance grows with the noise, up to a limit from the letters' size" {
  expect tolerance_for_blocks(0.0) == 2
  expect 2 < tolerance_for_blocks(0.05) < 20
  expect tolerance_for_blocks(0.5) == 20
}

test "a thin letter can't lose more than a third of its ink" {
  expect group_above_noise(scans_of(page_of("####"))).tolerance == 1
}

test "what's typical is the letters, and not the dust or a frame" {
  scans = scans_of(page_where(60, 30, (x, y) => {
    is_frame = x == 0 or x == 59 or y == 0 or y == 29
    is_letter = 2 <= y < 12 and x % 20 is 2..=11
    is_dust = 14 <= y < 28 and 2 <= x < 58 and x % 2 == 0 and y % 2 == 0
    is_frame or is_letter or is_dust
  }))

  expect Letters.of(scans).median(number => scans.shape(number).ink) == 100
}

test "a page with no letters gets no tolerance" {
  expect group_above_noise(scans_of(page_of(each("...", "#.##")))).tolerance == 0
}

test "tiny marks are typical if there's nothing else" {
  scans = scans_of(page_of("##.##.#"))
  expect Letters.of(scans).median(number => scans.shape(number).ink) == 2
}

test "a speck is at most 3 by 3 pixels" {
  specks = "###.###.###."
  square = page_of("{specks}#### {specks}#### {specks}#### ............####")
  wide = page_of("{specks}#### {specks}.... {specks}....")
  tall = page_of("{specks}# {specks}# {specks}# ............#")
  for (page, ink) in [(square, 16), (wide, 4), (tall, 4)] {
    scans = scans_of(page)
    expect Letters.of(scans).median(number => scans.outline(number).ink) == ink
  }
}

test "a mark is a dot if it has less than a third of a large mark's ink" {
  for (bar, typical_ink) in [(12, 4), (13, 13)] {
    scans = scans_of(page_of("####.####.{"#".repeat(bar)}"))
    expect Letters.of(scans).median(number => scans.outline(number).ink) == typical_ink
  }
}

test "the tolerance is at most a third of the typical ink" {
  expect group_above_noise(scans_of(page_of("#####"))).tolerance == 1
  expect group_above_noise(scans_of(page_of("######"))).tolerance == 2
}

test "the tolerance is 2 more than three times the typical distance" {
  // Each block but the first has lost two pixels of its own from its top row.
  page = page_where(70, 12, (x, y) => {
    (block, column) = (x / 14, x % 14)
    column < 12 and not (y == 0 and block > 0 and column / 2 == block)
  })

  expect group_above_noise(scans_of(page)).tolerance == 8
}

test "dots and dust don't change what's typical of the letters, at any resolution" (seed: u32) {
  var rng = random.new(seed)
  (side, count, wear) = (16 + rng.below(40), 1 + rng.below(12), 0.3 * rng.float())
  letters = page_where(count * (side + 1), side, (page_x, y) => {
    x = page_x % (side + 1)
    x < side and not ((x == 0 or y == 0) and rng.chance(wear))
  })

  // There are up to twice as many as there are letters, and at most half as wide and tall.
  (smallest, spread) = (1 + rng.below(side / 2 - 3), 1 + rng.below(4))
  sides = List.filled_by(1 + rng.below(2 * count), _ => smallest + rng.below(spread))
  dots = page_where(sides.size * side, side, (x, y) => max(x % side, y) < sides[x / side])

  alone = scans_of(letters)
  var dotted = scans_of(letters)
  dotted.append(scans_of(dots))
  (expected, grouping) = (group_above_noise(alone), group_above_noise(dotted))
  expect grouping.tolerance == expected.tolerance
  expect Norms.of(dotted, grouping, none) == Norms.of(alone, expected, none)
}
