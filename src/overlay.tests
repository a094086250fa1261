import random
import ./drawings { largest_shape, page_where, shape_of }
import ./model { plain_distance }

fn distance_between(a: Str, b: Str) -> Int? { Overlay.new(shape_of(a)).distance(shape_of(b), 99) }

test distance_between {
  "#.. ###", "#.. ###"           => 0
  "#.. ###", "..# ###"           => 2
  "#.. ###", ".#.. ####"         => 1
  ".#. ### .#.", "#"             => 4
  "#", ".#. ### .#."             => 4
  "#", "####"                    => none
  "# # # #", "#"                 => none
  "#.. ###", ".#... ##### #...." => 3
}

test "the distance is the plain one, up to the limit and across strips" (seed: u32) {
  var rng = random.new(seed)
  width = [3, 8, 61, 62, 63, 124][rng.below(6)]
  var shapes = List<Shape>()
  for _ in 0..2 {
    (wider, taller) = (rng.below(4) - 1, rng.below(4))
    shapes.push(largest_shape(page_where(width + wider, 2 + taller, (_, y) => {
      y == 1 or rng.chance(0.6)
    })))
  }

  expected = plain_distance(shapes[0], shapes[1])
  for first in 0..2 {
    (overlay, other) = (Overlay.new(shapes[first]), shapes[1 - first])
    expect overlay.distance(other, 1 << 62) == expected
    if expected is some(distance) {
      expect overlay.distance(other, distance) == distance
      if distance > 0 { expect overlay.distance(other, distance - 1) is none }
    }
  }
}
