import random

// With no pieces, every fingerprint is the same, so only the buckets choose the candidates.
fn outline(width: Int, height: Int, holes: Int, ink: Int) -> Shape {
  Shape { width, height, holes, ink, pieces: [] }
}

fn candidates(buckets: Buckets, shape: Shape) -> List<Size> {
  var found = List<Size>()
  buckets.each_candidate(shape, shape.holes, member => {
    found.push(member)
    true
  })

  found
}

test "every near shape is a candidate once, and no far one is, as the table grows" (seed: u32) {
  var rng = random.new(seed)
  tolerance = rng.below(6)
  shapes = List.filled_by(150, _ => {
    outline(1 + rng.below(14), 1 + rng.below(14), rng.below(2), 1 + rng.below(20))
  })

  var buckets = Buckets.new(tolerance)
  for number, shape in shapes { buckets.add(shape, shape.holes, number) }
  expect buckets.slots.size > initial_slots
  for shape in shapes[..30] {
    found = candidates(buckets, shape)
    expect Set.of(found).size == found.size
    for number, other in shapes {
      size_gap = max((shape.width - other.width).abs(), (shape.height - other.height).abs())
      ink_gap = (shape.ink - other.ink).abs()
      if shape.holes != other.holes or size_gap > 5 or ink_gap > 2 * tolerance {
        expect not found.has(number)
      } else if size_gap <= 2 and ink_gap <= tolerance {
        expect found.has(number)
      }
    }
  }
}

test "a search can stop early" {
  var buckets = Buckets.new(1 << 62), visits = 0
  for number in 0..3 { buckets.add(outline(5, 5, 0, 9), 0, number) }
  buckets.each_candidate(outline(5, 5, 0, 25), 0, _ => {
    visits += 1
    visits < 2
  })

  expect visits == 2
}
