import random
import ./drawings { largest_shape, page_where, shape_of }

// A ragged shape of exactly this size, since its first row and column are black.
fn ragged(width: Int, height: Int, edit rng: random.Rng) -> Shape {
  largest_shape(page_where(width, height, (x, y) => x == 0 or y == 0 or rng.chance(0.6)))
}

test "a shape comes back as it went in, with its ink and holes, at any size" (seed: u32) {
  var rng = random.new(seed), catalog = Catalog.new()
  long = [1, 4, 5, 61, 62, 63, 64, 65, 125, 252, 253][rng.below(11)]
  short = 2 + rng.below(5)
  shapes = [ragged(long, short, edit rng), ragged(short, long, edit rng)]
  numbers = shapes.map(shape => catalog.add(shape))
  for at, shape in shapes {
    expect catalog.shape(numbers[at]) == shape
    expect catalog.outline(numbers[at]) == shape.outline()
    expect catalog.add(shape) == numbers[at]
  }
}

test "shapes are numbered as a Map would, as the table grows and chunks fill" {
  var rng = random.new(1), catalog = Catalog.new(), plain = Map<Shape, Bool>()
  for _ in 0..600 {
    (width, height) = [(3, 3), (4, 4), (100, 30), (2, 260), (300, 1)][rng.below(5)]
    shape = ragged(width, height, edit rng)
    expect catalog.add(shape) == plain.position_or_insert(shape, true)
  }

  expect catalog.chunks.size > 1
  expect List.filled_by(catalog.size(), number => catalog.shape(number)) == plain.keys()
}

test "the largest packed shapes have room for their ink and holes" {
  is_solid = each(false, true)
  shape = largest_shape(page_where(252, 252, (x, y) => is_solid or (x + y) % 2 == 0))
  var catalog = Catalog.new()
  number = catalog.add(shape)
  expect catalog.shape(number) == shape
}

test "two marks of one size with the same hash are two shapes, in one file or in two" {
  // The first pair differs in holes. The second has as many, so only its pixels tell it apart.
  (first, second) = each(
    (
      shape_of("####### ###...# ####### ###.##. ####### ##..... #######"),
      shape_of("####### #...### ####### #.#.### ####### #..###. #######"),
    ),
    (
      shape_of("####### ####..# ####### ###..#. ####### ###.### #######"),
      shape_of("####### ###.#.. ####### #....#. ####### ####.#. #######"),
    ),
  )

  var catalog = Catalog.new(), other = Catalog.new()
  expect catalog.add(first) == 0
  if each(false, true) {
    expect other.add(second) == 0
    expect catalog.append(other) == [1]
  }

  expect catalog.add(second) == 1 and catalog.add(first) == 0
  expect catalog.shape(0) == first and catalog.shape(1) == second

  // If the hash changes, this test needs new pairs. Some 80,000 random shapes will have one.
  hashes = catalog.slots.filter(slot => slot != empty).map(slot => slot.hash)
  expect hashes.size == 2 and hashes[0] == hashes[1]
}

// The proofs start from these two checks, which the catalog makes of each mark.
test "ink outside a mark's box is noticed" {
  for position in 0..64 {
    is_inside = position < 10 and position % 5 < 3
    expect packed.stays_in_box([u64(1) << position, 0], 3, 2) == is_inside
  }
}

test "so are pieces that are out of order, outside the box or miscounted" {
  ring = shape_of("### #.# ###")
  expect ring.passes_check()
  expect not Shape { ..ring, pieces: ring.pieces.reversed() }.passes_check()
  expect not Shape { ..ring, width: 2 }.passes_check()
  expect not Shape { ..ring, height: 2 }.passes_check()
  expect not Shape { ..ring, ink: 9 }.passes_check()
}
