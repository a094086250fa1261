import random

fn split(shapes: [Outline], tolerance: Distance) -> List<List<u32>> {
  var survey = Survey.new(tolerance)
  for shape in shapes { survey.add(shape) }
  survey.split()
}

test "each shape is on one island, in order, with every shape that could be near it" (seed: u32) {
  var rng = random.new(seed)
  tolerance = [0, 3, 8, 1 << 62][rng.below(4)]
  shapes = List.filled_by(60, _ => Outline {
    width: 1 + rng.below(16),
    height: 1 + rng.below(16),
    holes: rng.below(2),
    ink: 1 + rng.below(30),
  })

  numbers = List.filled_by(shapes.size, number => u32(number))
  found = split(shapes, tolerance)
  expect found.flatten().sorted() == numbers
  for island in found {
    expect island.is_sorted()
    for number in island {
      shape = shapes[number]
      for at, other in shapes {
        size_gap = max((shape.width - other.width).abs(), (shape.height - other.height).abs())
        if shape.holes == other.holes
            and size_gap <= 2
            and (shape.ink - other.ink).abs() <= tolerance {
          expect island.has(u32(at))
        }
      }
    }
  }
}

test "shapes in neighboring buckets are parted if they can't be near" {
  shapes = [3, 6, 9, 10].map(width => Outline { width, height: 5, holes: 0, ink: 9 })
  expect split(shapes, 5) == [[0], [1], [2, 3]]
}
