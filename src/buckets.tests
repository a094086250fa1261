import random

fn outline(width: Int, height: Int, holes: Int, ink: Int) -> Outline {
  Outline { width, height, holes, ink }
}

test "every near shape is a candidate once, and no far one is, as the table grows" (seed: u32) {
  var rng = random.new(seed)
  tolerance = rng.below(6)
  shapes = List.filled_by(150, _ => {
    outline(1 + rng.below(14), 1 + rng.below(14), rng.below(2), 1 + rng.below(20))
  })

  var buckets = Buckets.new(tolerance)
  var members = List.filled(shapes.size, List<Int>())
  for number, shape in shapes { members[buckets.add(shape)].push(number) }
  expect buckets.slots.size > initial_slots
  for shape in shapes[..30] {
    found = buckets.neighbors(shape).flat_map(bucket => members[bucket])
    expect Set.of(found).size == found.size
    for number, other in shapes {
      size_gap = max((shape.width - other.width).abs(), (shape.height - other.height).abs())
      ink_gap = (shape.ink - other.ink).abs()
      if shape.holes != other.holes or size_gap > 5 or ink_gap > 2 * tolerance {
        expect not found.has(number)
      } else if size_gap <= 2 and ink_gap <= tolerance {
        expect found.has(number)
      }
    }
  }
}
