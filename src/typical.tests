import random
import ./drawings { page_of, page_where, scans_of }

// A row of ten blocks of 12 by 12 pixels, which lose each pixel of their edges with some chance.
fn tolerance_for_blocks(wear: F64) -> Int {
  var rng = random.new(1)
  page = page_where(140, 12, (x, y) => {
    is_edge = x % 14 is 0 | 11 or y is 0 | 11
    x % 14 < 12 and not (is_edge and rng.chance(wear))
  })

  group_above_noise(scans_of(page)).tolerance
}

test "the tolerance grows with the noise, up to a limit from the letters' size" {
  expect tolerance_for_blocks(0.0) == 2
  expect 2 < tolerance_for_blocks(0.05) < 20
  expect tolerance_for_blocks(0.5) == 20
}

test "a thin letter can't lose more than a third of its ink" {
  expect group_above_noise(scans_of(page_of("####"))).tolerance == 1
}

test "what's typical is the letters, and not the dust or a frame" {
  scans = scans_of(page_where(60, 30, (x, y) => {
    is_frame = x == 0 or x == 59 or y == 0 or y == 29
    is_letter = 2 <= y < 12 and x % 20 is 2..=11
    is_dust = 14 <= y < 28 and 2 <= x < 58 and x % 2 == 0 and y % 2 == 0
    is_frame or is_letter or is_dust
  }))

  expect Letters.of(scans).median(number => scans.shape(number).ink) == 100
}

test "a page with no letters gets no tolerance" {
  expect group_above_noise(scans_of(page_of(each("...", "#.##")))).tolerance == 0
}

test "tiny marks are typical if there's nothing else" {
  scans = scans_of(page_of("##.##.#"))
  expect Letters.of(scans).median(number => scans.shape(number).ink) == 2
}

test "a speck is at most 3 by 3 pixels" {
  specks = "###.###.###."
  square = page_of("{specks}#### {specks}#### {specks}#### ............####")
  wide = page_of("{specks}#### {specks}.... {specks}....")
  tall = page_of("{specks}# {specks}# {specks}# ............#")
  for (page, ink) in [(square, 16), (wide, 4), (tall, 4)] {
    scans = scans_of(page)
    expect Letters.of(scans).median(number => scans.outline(number).ink) == ink
  }
}

test "a mark is a dot if it has less than a third of a large mark's ink" {
  for (bar, typical_ink) in [(12, 4), (13, 13)] {
    scans = scans_of(page_of("####.####.{"#".repeat(bar)}"))
    expect Letters.of(scans).median(number => scans.outline(number).ink) == typical_ink
  }
}

test "the tolerance is at most a third of the typical ink" {
  expect group_above_noise(scans_of(page_of("#####"))).tolerance == 1
  expect group_above_noise(scans_of(page_of("######"))).tolerance == 2
}

test "the tolerance is 2 more than three times the typical distance" {
  // Each block but the first has lost two pixels of its own from its top row.
  page = page_where(70, 12, (x, y) => {
    (block, column) = (x / 14, x % 14)
    column < 12 and not (y == 0 and block > 0 and column / 2 == block)
  })

  expect group_above_noise(scans_of(page)).tolerance == 8
}

test "dots and dust don't change what's typical of the letters, at any resolution" (seed: u32) {
  var rng = random.new(seed)
  (side, count, wear) = (16 + rng.below(40), 1 + rng.below(12), 0.3 * rng.float())
  letters = page_where(count * (side + 1), side, (page_x, y) => {
    x = page_x % (side + 1)
    x < side and not ((x == 0 or y == 0) and rng.chance(wear))
  })

  // There are up to twice as many as there are letters, and at most half as wide and tall.
  (smallest, spread) = (1 + rng.below(side / 2 - 3), 1 + rng.below(4))
  sides = List.filled_by(1 + rng.below(2 * count), _ => smallest + rng.below(spread))
  dots = page_where(sides.size * side, side, (x, y) => max(x % side, y) < sides[x / side])

  alone = scans_of(letters)
  var dotted = scans_of(letters)
  dotted.append(scans_of(dots))
  (expected, grouping) = (group_above_noise(alone), group_above_noise(dotted))
  expect grouping.tolerance == expected.tolerance
  expect Norms.of(dotted, grouping, none) == Norms.of(alone, expected, none)
}

// A row of up to forty blocks of up to three sizes. Each of their rows and columns may stick out at
// either end, by up to three pixels.
fn ragged_blocks(edit rng: random.Rng) -> Scans {
  (smallest, fringe, kinds) = (6 + rng.below(12), rng.below(4), 1 + rng.below(3))
  (count, cell) = (1 + rng.below(40), smallest + 4 * kinds + 2 * fringe)
  lengths = List.filled_by(count * cell, _ => List.filled_by(4, _ => rng.below(fringe + 1)))
  scans_of(page_where(count * cell, cell, (page_x, page_y) => {
    (block, x, y) = (page_x / cell, page_x % cell - fringe, page_y - fringe)
    side = smallest + 4 * (block % kinds)
    (row, column) = (lengths[block * cell + page_y], lengths[page_x])
    (0 <= y < side and -row[0] <= x < side + row[1])
      or (0 <= x < side and -column[2] <= y < side + column[3])
  }))
}

// The plain versions are for pages with no specks.
fn plain_median(scans: Scans, measure: fn(Size) -> Int) -> Int {
  inks = scans.pages[0].marks.map(mark => scans.outline(mark.shape).ink).sorted()
  large_ink = inks[(3 * inks.size - 1) / 4]
  letters = scans.pages[0].marks.filter(mark => 3 * scans.outline(mark.shape).ink >= large_ink)
  letters.map(mark => measure(mark.shape)).sorted()[letters.size / 2]
}

fn plain_group_size(scans: Scans, grouping: Grouping) -> Int {
  plain_median(scans, number => grouping.group_of(number).size)
}

// Returns the starting tolerance, and then each that it can be raised to.
fn plain_tolerances(scans: Scans) -> List<Int> {
  span = plain_median(scans, number => scans.outline(number).width + scans.outline(number).height)
  most = plain_median(scans, number => scans.outline(number).ink) / 3
  var tolerances: List<Int> = [min(5 * span / 6, most)]
  while tolerances.last() is some(last) and last < most {
    tolerances.push(min((3 * last + 1) / 2, most))
  }

  tolerances
}

fn plain_fitted(scans: Scans) -> Int {
  tried = plain_tolerances(scans).map(tolerance => group_shapes(scans, tolerance))
  noise = plain_median(scans, number => tried[0].memberships[number].distance)
  var expected = min(tried[0].tolerance, 3 * noise + 2)
  if plain_group_size(scans, tried[0]) < 3 {
    raised = tried[1..].first_where(grouping => plain_group_size(scans, grouping) >= 10)
    expected = raised?.tolerance else expected
  } else if plain_group_size(scans, group_shapes(scans, expected)) < 3 {
    expected = tried[0].tolerance
  }

  expected
}

fn plain_default(scans: Scans) -> Int {
  most = plain_median(scans, number => scans.outline(number).ink) / 3
  var tolerance = plain_fitted(scans)
  loop {
    next = min((3 * tolerance + 1) / 2, most)
    sizes = [tolerance, next].map(tried => plain_group_size(scans, group_shapes(scans, tried)))
    if sizes[0] >= 100 or sizes[1] < 5 * sizes[0] { return tolerance }
    tolerance = next
  }
}

test "the default tolerance is the plain version's, however noisy the letters are" (seed: u32) {
  var rng = random.new(seed)
  scans = ragged_blocks(edit rng)
  expect group_above_noise(scans) == group_shapes(scans, plain_default(scans))
}

test "letters too noisy to start with are checked, if the highest tolerance will do" (seed: u32) {
  var rng = random.new(seed)
  scans = ragged_blocks(edit rng)
  sizes = plain_tolerances(scans)
    .map(tolerance => plain_group_size(scans, group_shapes(scans, tolerance)))
  if sizes[0] < 3 and sizes[sizes.size - 1] >= 10 {
    expect Norms.of(scans, group_above_noise(scans), none).rare_size > 0
  }
}

test "letters that are grouped at the starting tolerance are always checked" (seed: u32) {
  var rng = random.new(seed)
  scans = ragged_blocks(edit rng)
  start = plain_tolerances(scans)[0]
  if plain_group_size(scans, group_shapes(scans, start)) >= 3 {
    grouping = group_above_noise(scans)
    expect Norms.of(scans, grouping, none).rare_size > 0

    // The tolerance is only raised if the letters fall into far larger groups.
    before = plain_group_size(scans, group_shapes(scans, plain_fitted(scans)))
    expect grouping.tolerance <= start or plain_group_size(scans, grouping) >= 5 * before
  }
}

// Joins splinters from a tolerance of 2, for a row of blocks. `is_cut` is given a block's
// number and a column, and says whether that pixel of its top row is white.
fn after_joining(count: Int, highest: Int, is_cut: fn(Int, Int) -> Bool) -> Int {
  scans = scans_of(page_where(count * 41, 4, (x, y) => {
    x % 41 < 40 and not (y == 0 and is_cut(x / 41, x % 41))
  }))

  join_splinters(Letters.of(scans), group_shapes(scans, 2), highest).tolerance
}

test "splinters are joined if they have under 100 marks, and that makes five times as many" {
  // Five kinds take turns, and each is three pixels from the first.
  (count, expected) = each((5 * 99, 3), (5 * 99 - 1, 2), (5 * 100, 2))
  expect after_joining(count, 99, (block, x) => block % 5 > 0 and x / 3 == block % 5) == expected
}

test "splinters are joined again and again, but never past the highest tolerance" {
  // There are five families of five. Each block is three pixels from its family's first, and at
  // most five from the first of all.
  (highest, expected) = each((2, 2), (3, 3), (4, 3), (5, 5), (99, 5))
  expect after_joining(25, highest, (block, x) => match (block / 5, block % 5) {
    (0, member) => member > 0 and x - 3 * member is 24..=26
    (family, 0) => x - 5 * family is 0..=3
    (family, member) => x - 5 * family is 0..=2 or x - 3 * member is 24..=25
  }) == expected
}
