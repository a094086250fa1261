part of islands

spec fn are_filed(shapes: [Outline], filed: [u32], table: Buckets, ranges: [Range]) -> Bool {
  filed.size == shapes.size and ranges.size == table.count and every at, bucket in filed {
    bucket < ranges.size
      and table.is_home(bucket, shapes[at])
      and is_in_range(shapes[at], ranges[bucket].low, ranges[bucket].high)
  }
}

spec fn are_below(island_of: [Size?], count: Int) -> Bool {
  every island in island_of {
    if island is some(number) { number < count }
  }
}

spec fn only_adds(before: [Size?], after: [Size?], island: Size) -> Bool {
  after.size == before.size
    and every at, now in after { now == before[at] or (before[at] is none and now == island) }
}

spec fn island_at(island_of: [Size?], bucket: Int) -> Size? { island_of.get(bucket) else none }

spec fn are_linked(table: Buckets, ranges: [Range], one: Int, other: Int) -> Bool {
  require 0 <= one < ranges.size, 0 <= other < ranges.size

  table.borders(other, ranges[one].low, ranges[one].high)
    and table.borders(one, ranges[other].low, ranges[other].high)
    and ranges[one].meets(ranges[other], table.tolerance)
}

// Once a bucket on an island has been explored, all that it's linked to are there too.
spec fn is_closed(table: Buckets, ranges: [Range], island_of: [Size?], unexplored: [Size]) -> Bool {
  island_of.size == ranges.size and every one, island in island_of {
    every other, other_island in island_of {
      if island is not none
          and not unexplored.has(Size(one))
          and are_linked(table, ranges, one, other) {
        other_island == island
      }
    }
  }
}

spec fn are_listed(islands: [List<u32>], filed: [u32], island_of: [Size?]) -> Bool {
  (every number, bucket in filed {
    island_at(island_of, bucket) is some(nth)
      and nth < islands.size
      and any each in islands[nth] { each == number }
  })
    and every nth, island in islands {
      every at, number in island {
        number < filed.size
          and (island_at(island_of, filed[number]) else -1) == nth
          and every earlier in 0..at { island[earlier] < number }
      }
    }
}

proof fn near_shapes_are_linked(shapes: [Outline], filed: [u32], table: Buckets, ranges: [Range]) {
  require are_filed(shapes, filed, table, ranges)
  claim every one in 0..filed.size {
    every other in 0..filed.size {
      if may_be_near(shapes[one], shapes[other], table.tolerance) {
        are_linked(table, ranges, filed[one], filed[other])
      }
    }
  } by {
    if may_be_near(shapes[one], shapes[other], table.tolerance) {
      (range, other_range) = (ranges[filed[one]], ranges[filed[other]])
      near_shapes_border(table, filed[other], shapes[other], shapes[one], range.low, range.high)
      near_shapes_border(
        table,
        filed[one],
        shapes[one],
        shapes[other],
        other_range.low,
        other_range.high,
      )
    }
  }
}
