// A shape that others are measured against, to place them in a space of three dimensions.
//
// Copies of one letter differ mostly by the fraction of a pixel at which each was printed. That
// shows in how much more of a copy the pivot covers when it's moved one way than the other. One
// pixel changes each coordinate by at most one. So whatever the pivot is, two shapes are at least
// as far apart as their points are along any axis.
import ./packed { Vector }
import ./shape { Shape }

// How far a shape leans right, how far it leans down, and its distance from the pivot.
pub type Point = [i32; 3]

// `masks` has five for each vector of a shape: the pivot, and the pivot moved each way.
pub type Pivot { ink: Size, masks: List<[Vector; 5]> }

// It's for shapes with the same pitch, which take at most `length` vectors.
pub fn Pivot.new(shape: Shape, length: Size) -> Pivot {
  moves = [(0, 0), (2, 0), (-2, 0), (0, 2), (0, -2)]
  copies = packed.moved_copies(shape, packed.pitch_of(shape.width), length, moves)
  masks = List.filled_by(length, at => {
    [
      packed.load(copies, 8 * at),
      packed.load(copies, 8 * (length + at)),
      packed.load(copies, 8 * (2 * length + at)),
      packed.load(copies, 8 * (3 * length + at)),
      packed.load(copies, 8 * (4 * length + at)),
    ]
  })

  Pivot { ink: shape.ink, masks }
}

// The shape is the first `count` words.
pub inline fn Pivot.distance(self, ink: Size, words: [u64], count: Size) -> Int {
  var shared = [u64(0); 8]
  for at, masks in @masks.first_items(count.ceil_div(8)) {
    pixels = packed.vector_of(words, count, at)
    for k in 0..8 { shared[k] += u64((pixels[k] & masks[0][k]).count_ones()) }
  }

  ink + @ink - 2 * Int(packed.sum(shared))
}

pub inline fn Pivot.locate(self, ink: Size, words: [u64], count: Size) -> Point {
  var shared = [0; 8], right = [0; 8], down = [0; 8]
  for at, masks in @masks.first_items(count.ceil_div(8)) {
    pixels = packed.vector_of(words, count, at)
    for k in 0..8 {
      shared[k] += (pixels[k] & masks[0][k]).count_ones()
      right[k] += (pixels[k] & masks[1][k]).count_ones() - (pixels[k] & masks[2][k]).count_ones()
      down[k] += (pixels[k] & masks[3][k]).count_ones() - (pixels[k] & masks[4][k]).count_ones()
    }
  }

  [i32(total(right)), i32(total(down)), i32(ink + @ink - 2 * total(shared))]
}

inline fn total(lanes: [Int; 8]) -> Int {
  var sum = 0
  for k in 0..8 { sum = sum +% lanes[k] }
  sum
}
