import random
import ./drawings { largest_shape, page_where, shape_of }
import ./model { plain_distance }
import ./probe { Probe }
import ./shape { Shape }

// Returns the lanes that may be near the shape in any place, when just one has the other in it.
fn near_lanes(shape: Shape, other: Shape, limit: Int, lane: Int = 0) -> u16 {
  pitch = packed.pitch_of(other.width)
  var lanes = Fingerprints.new(), limits = [i32(-1); 16], near = u16(0)
  lanes.put(lane, Probe.new(other, pitch).fingerprints[0])
  limits[lane] = i32(limit)
  for moved in Probe.new(shape, pitch).fingerprints { near |= lanes.near(moved, limits) }
  near
}

test "a fingerprint never rules out a shape that's within the limit" (seed: u32) {
  var rng = random.new(seed)
  (width, height) = ([5, 12, 63, 130][rng.below(4)], 4 + rng.below(8))
  ink = List.filled_by(width * height, _ => rng.chance(0.7))

  // Each copy has a few pixels of its own on the border, which move its bounding box.
  copies = List.filled_by(2, _ => largest_shape(page_where(width, height, (x, y) => {
    is_border = x == 0 or y == 0 or x == width - 1 or y == height - 1
    if is_border { rng.chance(0.05) } else { ink[y * width + x] }
  })))

  if plain_distance(copies[0], copies[1]) is some(distance) {
    expect near_lanes(copies[0], copies[1], distance) == 1
  }
}

test "shapes that are far off are skipped" {
  shape = shape_of("#.. #.. ###")
  expect near_lanes(shape, shape_of("### ..# ..#"), 1) == 0
  expect near_lanes(shape, shape_of("#... #... ####"), 1) == 1
  expect near_lanes(shape, shape_of("#... #... ####"), 0) == 0
}

test "a near shape is found whichever lane it's in" {
  shape = shape_of("#.. #.. ###")
  for lane in 0..16 { expect near_lanes(shape, shape, 0, lane) == u16(1) << lane }
}
