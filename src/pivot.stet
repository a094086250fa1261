// A shape that others are measured against, to place them in a space of three dimensions.
//
// Copies of one letter differ mostly by the fraction of a pixel at which each was printed. That
// shows in how much more of a copy the pivot covers when it's moved one way than the other. One
// pixel changes each coordinate by at most one. So whatever the pivot is, two shapes are at least
// as far apart as their points are along any axis.
import ./packed { Vector, common, common_before, ones }
import ./shape { Shape }

// How far a shape leans right, how far it leans down, and its distance from the pivot.
pub type Point = [i32; 3]

// `masks` has five for each vector of a shape: the pivot, and the pivot moved each way.
pub type Pivot { ink: Size, masks: List<[Vector; 5]> }

spec fn Pivot.mask(self, nth: Int) -> [u64] {
  require 0 <= nth < 5

  range_list(0, 8 * @masks.size).map(at => @masks[at / 8][nth][at % 8])
}

// Where a shape lies along an axis. `ink` may count some pixels that its string has lost.
pub spec fn Pivot.coordinate(self, axis: Int, ink: Int, string: [u64]) -> Int {
  opaque
  match axis {
    0 => common(string, @mask(1)) - common(string, @mask(2))
    1 => common(string, @mask(3)) - common(string, @mask(4))
    else => ink + @ink - 2 * common(string, @mask(0))
  }
}

// Two shapes are at least as far apart as their points are along any axis.
pub proof fn points_are_near(pivot: Pivot, ink: Int, a: [u64], b: [u64]) {
  require ones(a) <= ink
  claim every axis in 0..3 {
    (pivot.coordinate(axis, ink, a) - pivot.coordinate(axis, ones(b), b)).abs()
      <= ink + ones(b) - 2 * common(a, b)
  }

  packed.common_is_mutual(a, b)
  prove every nth in 0..5 {
    common(a, b) - ones(b)
      <= common(a, pivot.mask(nth)) - common(b, pivot.mask(nth))
      <= ones(a) - common(a, b)
  } by {
    packed.covers_little_more(a, b, pivot.mask(nth))
    packed.covers_little_more(b, a, pivot.mask(nth))
  }
}

// A shape is no nearer to the pivot than a smear of it seems to be.
pub proof fn smear_is_nearer(pivot: Pivot, ink: Int, string: [u64], smear: [u64]) {
  require packed.is_within(string, smear)
  claim pivot.coordinate(2, ink, smear) <= pivot.coordinate(2, ink, string)

  packed.whole_covers_more(string, smear, pivot.mask(0))
}

// It's for shapes with the same pitch, which take at most `length` vectors.
pub fn Pivot.new(shape: Shape, length: Size) -> Pivot {
  moves = [(0, 0), (2, 0), (-2, 0), (0, 2), (0, -2)]
  copies = packed.moved_copies(shape, packed.pitch_of(shape.width), length, moves)
  masks = List.filled_by(length, at => {
    [
      packed.load(copies, 8 * at),
      packed.load(copies, 8 * (length + at)),
      packed.load(copies, 8 * (2 * length + at)),
      packed.load(copies, 8 * (3 * length + at)),
      packed.load(copies, 8 * (4 * length + at)),
    ]
  })

  Pivot { ink: shape.ink, masks }
}

// The shape is the first `count` words.
pub inline fn Pivot.distance(self, ink: Size, words: [u64], count: Size) -> Int {
  require count <= words.size
  claim result == @coordinate(2, ink, words[..count])

  var shared = [u64(0); 8]
  for at, masks in @masks.first_items(count.ceil_div(8)) {
    invariant packed.lane_sum(shared) == common_before(words[..count], @mask(0), 8 * at)

    pixels = packed.vector_of(words, count, at)
    proof packed.common_of_vectors(words[..count], @mask(0), at, pixels, masks[0])
    for k in 0..8 { shared[k] += u64((pixels[k] & masks[0][k]).count_ones()) }
  }

  proof packed.none_common_after_end(
    words[..count],
    @mask(0),
    8 * min(count.ceil_div(8), @masks.size),
  )
  ink + @ink - 2 * Int(packed.sum(shared))
}

pub inline fn Pivot.locate(self, ink: Size, words: [u64], count: Size) -> Point {
  require count <= words.size
  spec string = words[..count]
  claim every axis in 0..3 { result[axis] == @coordinate(axis, ink, string) }

  var shared = [0; 8], right = [0; 8], down = [0; 8]
  for at, masks in @masks.first_items(count.ceil_div(8)) {
    invariant exact_total(shared) == common_before(string, @mask(0), 8 * at)
    invariant exact_total(right)
      == common_before(string, @mask(1), 8 * at) - common_before(string, @mask(2), 8 * at)
    invariant exact_total(down)
      == common_before(string, @mask(3), 8 * at) - common_before(string, @mask(4), 8 * at)

    pixels = packed.vector_of(words, count, at)
    proof {
      packed.common_of_vectors(string, @mask(0), at, pixels, masks[0])
      packed.common_of_vectors(string, @mask(1), at, pixels, masks[1])
      packed.common_of_vectors(string, @mask(2), at, pixels, masks[2])
      packed.common_of_vectors(string, @mask(3), at, pixels, masks[3])
      packed.common_of_vectors(string, @mask(4), at, pixels, masks[4])
    }

    for k in 0..8 {
      shared[k] += (pixels[k] & masks[0][k]).count_ones()
      right[k] += (pixels[k] & masks[1][k]).count_ones() - (pixels[k] & masks[2][k]).count_ones()
      down[k] += (pixels[k] & masks[3][k]).count_ones() - (pixels[k] & masks[4][k]).count_ones()
    }
  }

  spec end = 8 * min(count.ceil_div(8), @masks.size)
  prove every nth in 0..5 {
    common_before(string, @mask(nth), end) == common(string, @mask(nth))
  } by {
    packed.none_common_after_end(string, @mask(nth), end)
  }

  [i32(total(right)), i32(total(down)), i32(ink + @ink - 2 * total(shared))]
}

spec fn exact_total(v: [Int; 8]) -> Int { v[0] + v[1] + v[2] + v[3] + v[4] + v[5] + v[6] + v[7] }

inline fn total(lanes: [Int; 8]) -> Int {
  claim if exact_total(lanes).abs() < 1 << 63 { result == exact_total(lanes) }

  var sum = 0
  for k in 0..8 { sum = sum +% lanes[k] }
  sum
}
