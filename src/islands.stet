// Splits shapes into islands, so that no shape is within the tolerance of one on another island.
// Each can then be searched on its own core, and mostly in that core's cache.
import ./buckets { Buckets }
import ./overlay { Distance, max_size_difference }
import ./shape { Outline }

// The least and the most of each feature, among a bucket's shapes.
data Range { low: Outline, high: Outline }

// Each island keeps its numbers in the order that they came.
pub fn split(
  numbers: [u32],
  tolerance: Distance,
  outline_of: fn(Size) -> Outline,
) -> List<List<u32>> {
  var buckets = Buckets.new(tolerance), ranges = List<Range>()
  filed = numbers.map(number => {
    shape = outline_of(number)
    bucket = buckets.add(shape)
    if bucket == ranges.size { ranges.push(Range { low: shape, high: shape }) }
    ranges[bucket].widen(shape)
    u32(bucket)
  })

  var islands = List<List<u32>>(), island_of = List<Size?>.filled(ranges.size, none)
  for at, bucket in filed {
    island = island_of[bucket] else {
      mark_island(bucket, islands.size, buckets, ranges, tolerance, edit island_of)
      islands.push([])
      islands.size - 1
    }

    islands[island].push(numbers[at])
  }

  islands
}

fn mark_island(
  first: Size,
  island: Size,
  buckets: Buckets,
  ranges: [Range],
  tolerance: Distance,
  edit island_of: [Size?],
) {
  island_of[first] = island
  var unexplored: List<Size> = [first]
  while unexplored.pop() is some(bucket) {
    range = ranges[bucket]
    for other in buckets.neighbors_of_any(range.low, range.high) {
      if island_of[other] is none
          and range.reaches(ranges[other], tolerance)
          and ranges[other].reaches(range, tolerance) {
        island_of[other] = island
        unexplored.push(other)
      }
    }
  }
}

inline fn Range.widen(edit self, shape: Outline) {
  (@low.width, @high.width) = (min(@low.width, shape.width), max(@high.width, shape.width))
  (@low.height, @high.height) = (min(@low.height, shape.height), max(@high.height, shape.height))
  (@low.ink, @high.ink) = (min(@low.ink, shape.ink), max(@high.ink, shape.ink))
}

// Whether the other range starts no further above this one than near shapes can differ.
fn Range.reaches(self, other: Range, tolerance: Distance) -> Bool {
  other.low.width - @high.width <= max_size_difference
    and other.low.height - @high.height <= max_size_difference
    and other.low.ink - @high.ink <= tolerance
}
