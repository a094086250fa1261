import random
import ./drawings { cell_sizes, noisy_copies, scans_of }

test "a search finds just the members within their limits, at their true distances" (seed: u32) {
  var rng = random.new(seed)
  (width, height) = cell_sizes[rng.below(cell_sizes.size)]
  scans = scans_of(noisy_copies(width, height, 18, edit rng))
  numbers = List.filled_by(scans.shape_count(), number => u32(number))
  tolerance = [3, 12, 25, 1 << 62][rng.below(4)]
  limits = numbers.map(_ => tolerance - rng.below(4))
  var index =
    Index.new(scans.catalog, numbers, tolerance, at => scans.outline(at), at => limits[at])
  shape = scans.shape(rng.below(numbers.size))
  var found = List<Int?>.filled(numbers.size, none)
  index.search(scans.catalog, shape, shape.holes, (id, distance) => {
    found[id] = min(found[id] else distance, distance)
    limits[id]
  })

  overlay = Overlay.new(shape)
  for id, distance in found {
    member = scans.shape(id)
    expect distance
      == if member.holes == shape.holes { overlay.distance(member, limits[id]) } else { none }
  }

  index.search(scans.catalog, shape, shape.holes, (_, _) => -1)
  index.search(scans.catalog, shape, shape.holes, (_, _) => panic("they've all been dropped"))
}
