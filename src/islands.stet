// Splits shapes into islands, so that no shape is within the tolerance of one on another island.
// Each can then be searched on its own core, and mostly in that core's cache.
import ./buckets { Buckets, is_in_range, may_be_near, near_shapes_border }
import ./overlay { Distance, max_size_difference }
import ./shape { Outline }

part proofs/islands

// The least and the most of each feature, among a bucket's shapes.
data Range { low: Outline, high: Outline }

// The shapes that have been added, numbered from 0. `filed` has the bucket of each.
pub type Survey {
  pub readonly shapes: ProofOnly<List<Outline>>,
  buckets: Buckets,
  ranges: List<Range>,
  filed: List<u32>,
}
  claim are_filed(@shapes, @filed, @buckets, @ranges)
  claim every bucket, range in @ranges { @buckets.is_home(bucket, range.low) }

pub spec fn Survey.tolerance(self) -> Distance { @buckets.tolerance }

pub fn Survey.new(tolerance: Distance) -> Survey {
  claim result.shapes == [] and result.tolerance() == tolerance

  Survey { shapes: proof_only([]), buckets: Buckets.new(tolerance), ranges: [], filed: [] }
}

pub inline fn Survey.add(edit self, shape: Outline) {
  claim @shapes == old @shapes + [shape] and @tolerance() == (old self).tolerance()

  bucket = @buckets.add(shape)
  if bucket == @ranges.size { @ranges.push(Range { low: shape, high: shape }) }
  @ranges[bucket].widen(shape)
  @filed.push(u32(bucket))
  @shapes = proof_only(@shapes + [shape])
}

// Each island lists its shapes' numbers in rising order.
pub fn Survey.split(self) -> List<List<u32>> {
  claim is_partition(result, @shapes.size)
  claim every island in result {
    every number in island {
      every other, shape in @shapes {
        if may_be_near(@shapes[number], shape, @tolerance()) {
          any each in island { each == other }
        }
      }
    }
  }

  var islands = List<List<u32>>(), island_of = List<Size?>.filled(@ranges.size, none)
  for number, bucket in @filed {
    invariant is_closed(@buckets, @ranges, island_of, [])
    invariant are_listed(islands, @filed[..number], island_of)

    if island_of[bucket] is none {
      mark_island(bucket, islands.size, @buckets, @ranges, edit island_of)
      islands.push([])
    }

    islands[island_of[bucket] else never].push(u32(number))
  }

  proof near_shapes_are_linked(@shapes, @filed, @buckets, @ranges)
  islands
}

// Each number below `count` is in just one of the islands, which are in rising order.
pub spec fn is_partition(islands: [List<u32>], count: Int) -> Bool {
  (every number in 0..count {
    any island in islands {
      any each in island { each == number }
    }
  })
    and every nth, island in islands {
      every at, number in island {
        number < count
          and (every earlier in 0..at { island[earlier] < number })
          and every other in 0..nth { not islands[other].has(number) }
      }
    }
}

fn mark_island(
  first: Size,
  island: Size,
  buckets: Buckets,
  ranges: [Range],
  edit island_of: [Size?],
) {
  proved require island_of.size == ranges.size == buckets.count
  proved require island_of.get(first) is some(none) and are_below(island_of, island)
  proved require is_closed(buckets, ranges, island_of, [])
  claim island_of[first] == island and only_adds(old island_of, island_of, island)
  claim is_closed(buckets, ranges, island_of, [])

  island_of[first] = island
  var unexplored: List<Size> = [first]
  while not unexplored.is_empty() {
    invariant island_of[first] == island and only_adds(old island_of, island_of, island)
    invariant is_closed(buckets, ranges, island_of, unexplored)

    bucket = unexplored.pop() else never
    range = ranges[bucket]
    others = buckets.neighbors_of_any(range.low, range.high)
    for done, other in others {
      invariant island_of[first] == island and only_adds(old island_of, island_of, island)
      invariant is_closed(buckets, ranges, island_of, unexplored + [bucket])
      invariant every met in others[..done] {
        met < ranges.size
          and (island_of[met] is not none or not range.meets(ranges[met], buckets.tolerance))
      }

      if island_of[other] is none and range.meets(ranges[other], buckets.tolerance) {
        island_of[other] = island
        unexplored.push(other)
      }
    }
  }
}

inline fn Range.widen(edit self, shape: Outline) {
  (@low.width, @high.width) = (min(@low.width, shape.width), max(@high.width, shape.width))
  (@low.height, @high.height) = (min(@low.height, shape.height), max(@high.height, shape.height))
  (@low.ink, @high.ink) = (min(@low.ink, shape.ink), max(@high.ink, shape.ink))
}

fn Range.meets(self, other: Range, tolerance: Distance) -> Bool {
  @reaches(other, tolerance) and other.reaches(self, tolerance)
}

// Whether the other range starts no further above this one than near shapes can differ.
fn Range.reaches(self, other: Range, tolerance: Distance) -> Bool {
  other.low.width - @high.width <= max_size_difference
    and other.low.height - @high.height <= max_size_difference
    and other.low.ink - @high.ink <= tolerance
}
