import random
import ./drawings { largest_shape, page_where, shape_of }
import ./model { plain_distance }

test "a fingerprint never rules out a shape that's within the limit" (seed: u32) {
  var rng = random.new(seed)
  (width, height) = ([5, 12, 63, 130][rng.below(4)], 4 + rng.below(8))
  ink = List.filled_by(width * height, _ => rng.chance(0.7))

  // Each copy has a few pixels of its own on the border, which move its bounding box.
  copies = List.filled_by(2, _ => largest_shape(page_where(width, height, (x, y) => {
    is_border = x == 0 or y == 0 or x == width - 1 or y == height - 1
    if is_border { rng.chance(0.05) } else { ink[y * width + x] }
  })))

  if plain_distance(copies[0], copies[1]) is some(distance) {
    expect Probe.new(copies[0]).find_near([of(copies[1])], distance) == 0
  }
}

test "shapes that are far off are skipped" {
  others = [of(shape_of("### ..# ..#")), of(shape_of("#... #... ####"))]
  probe = Probe.new(shape_of("#.. #.. ###"))
  expect probe.find_near(others, 1) == 1
  expect probe.find_near(others, 0) is none
}

test "a near shape is found wherever it is in a long list" {
  shape = shape_of("#.. #.. ###")
  for at in 0..40 {
    fingerprints = List.filled_by(40, i => if i == at or i == 39 { of(shape) } else { 0 })
    expect Probe.new(shape).find_near(fingerprints, 0) == at
  }
}
