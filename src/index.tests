import random
import ./drawings { cell_sizes, noisy_copies, page_where, scans_of }

test "a search finds just the members within their limits, at their true distances" (seed: u32) {
  var rng = random.new(seed)
  (width, height) = cell_sizes[rng.below(cell_sizes.size)]
  scans = scans_of(noisy_copies(width, height, 18, edit rng))
  numbers = List.filled_by(scans.shape_count(), number => u32(number))
  tolerance = [3, 12, 25, 1 << 62][rng.below(4)]
  limits = numbers.map(_ => Distance(tolerance - rng.below(4)))
  var index = Index.new(scans.catalog, numbers, :must_match, tolerance, limits)
  query = numbers[rng.below(numbers.size)]
  shape = scans.shape(query)
  hits = index.search(scans.catalog, [query])
  var found = List<Int?>.filled(numbers.size, none)
  for hit in hits {
    found[hit.id] = min(found[hit.id] else hit.distance, hit.distance)
  }

  overlay = Overlay.new(shape)
  for id, distance in found {
    member = scans.shape(id)
    expect distance
      == if member.holes == shape.holes { overlay.distance(member, limits[id]) } else { none }
  }

  for hit in hits { index.lower_limit(hit, -1) }
  expect index.search(scans.catalog, [query]).is_empty()
}

test "nothing is missed in a bucket with several families of many blocks" {
  var rng = random.new(1)
  scans = scans_of(page_where(12 * 900, 11, (page_x, y) => {
    (x, is_upright) = (page_x % 12, page_x / 12 % 5 < 4)
    off_stroke = if is_upright { min(x, 10 - y) } else { min(10 - x, y) }
    x < 11 and (off_stroke is 1 | 2 or (off_stroke is 0 | 3 and rng.chance(0.07)))
  }))

  numbers = List.filled_by(scans.shape_count(), number => u32(number))
  index = Index.new(scans.catalog, numbers, :must_match, 99, numbers.map(at => Distance(at % 7)))
  expect index.first_shelves[1] > 1
  shapes = numbers.map(number => scans.shape(number))
  hits = index.search(scans.catalog, numbers[..10])
  for query, shape in shapes[..10] {
    found = Set.of(hits.filter(hit => hit.query == query).map(hit => Int(hit.id)))
    overlay = Overlay.new(shape)
    for id, member in shapes {
      expect found.has(id) == (overlay.distance(member, id % 7) is not none)
    }
  }
}
