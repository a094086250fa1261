import random
import ./drawings { largest_shape, page_where, shape_of }
import ./model

fn cuts_of(mark: Str, usual: Str, max_count: Size) -> List<Cut> {
  find_cuts(shape_of(mark), [Upper.new(shape_of(usual))], max_count, 0).keys()
}

test "a cut keeps the top row, and leaves a row below it" {
  expect cuts_of("#.. ##. ###", "#.. ##. .#. ###", 1) == [Cut { count: 1, change: :lost, line: 2 }]
  expect cuts_of("#.. ##. .#. ###", "#.. ##. ###", 1) == [Cut { count: 1, change: :extra, line: 2 }]
  for other in [".#. #.. ##. ###", "#.. ##. ### .#."] {
    expect cuts_of("#.. ##. ###", other, 1) == [] and cuts_of(other, "#.. ##. ###", 1) == []
  }
}

test "a shape keeps its width when a cut leaves its side white" {
  expect cuts_of("# #", "#. ## #.", 1) == [Cut { count: 1, change: :lost, line: 1 }]

  // The ink would match, but the right edges are too far apart.
  expect cuts_of("# #", "#.. ### #..", 1) == []
}

// A blob that has lost or gained a few rows, and has some noise of its own.
fn variant_of(pixels: [List<Bool>], edit rng: random.Rng) -> Shape {
  (line, count) = (rng.below(pixels.size), max(rng.below(7) - 3, 1 - pixels.size))
  (left, noise) = (rng.below(2), [0.0, 0.0, 0.03][rng.below(3)])
  width = pixels[0].size - left - rng.below(2)
  largest_shape(page_where(width, pixels.size + count, (x, y) => {
    row = if y < line { y } else { max(y - count, line) }
    pixels[row][x + left] != rng.chance(noise)
  }))
}

test "the cuts and their distances are those of shapes that are really cut" (seed: u32) {
  var rng = random.new(seed)
  (width, height) = [(3, 2), (3, 5), (4, 9), (6, 7), (63, 3), (126, 2)][rng.below(6)]
  pixels = List.filled_by(height, _ => List.filled_by(width, _ => rng.chance(0.8)))
  mark = variant_of(pixels, edit rng)
  usual = List.filled_by(rng.below(4), _ => variant_of(pixels, edit rng))
  (max_count, limit) = (1 + rng.below(4), [0, 2, 5, width, 1 << 62][rng.below(5)])

  var expected = Map<Cut, Int>()
  for count in 1..=max_count {
    for change in Change.all {
      for line in -1..mark.height + 2 {
        cut = Cut { count, change, line }
        if model.plain_fit(mark, usual, cut) is some(distance) and distance <= limit {
          expected[cut] = distance
        }
      }
    }
  }

  expect find_cuts(mark, usual.map(shape => Upper.new(shape)), max_count, limit) == expected
}
