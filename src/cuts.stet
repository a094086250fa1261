// Finds the rows that a mark may have lost or gained, by comparing it with the usual shapes.
//
// No shape is really cut. The rows above a cut lie as they would if the two tops were lined up, and
// those below it as if the two bottoms were. So a running total of differences from each end gives
// the distance for every cut.
import ./overlay { Distance, max_size_difference }
import ./rows { Lower, Upper }
import ./shape { Shape }

pub type Change = lost | extra

// `count` lines were lost before this line, or are extra from it on.
pub data Cut { count: Int, change: Change, line: Int }

// Returns each cut of up to `max_count` rows that brings the mark within the limit of a usual
// shape, with the least such distance. Its line counts from the mark's top.
pub fn find_cuts(mark: Shape, usual: [Upper], max_count: Size, limit: Distance) -> Map<Cut, Int> {
  proved require mark.is_sound()

  var distances = Map<Cut, Int>()

  // This passes over a black edge, which is large, and which every band counts.
  if not usual.any(upper => may_fit(mark, upper, max_count)) { return distances }
  lower = Lower.new(mark)
  for upper in usual {
    if not may_fit(mark, upper, max_count) { continue }
    wider = mark.width - upper.width
    for right in max(-1, wider - 1)..min(1, wider + 1) + 1 {
      add_cuts(edit distances, lower, upper, right, max_count, limit)
    }
  }

  distances
}

fn may_fit(mark: Shape, upper: Upper, max_count: Size) -> Bool {
  (mark.width - upper.width).abs() <= max_size_difference
    and (mark.height - upper.height).abs() <= max_count + max_size_difference
}

// Tries the usual shape in one place across, with its top and its bottom each up to a row off.
simd fn add_cuts(
  edit distances: Map<Cut, Int>,
  mark: Lower,
  usual: Upper,
  right: Int,
  max_count: Size,
  limit: Distance,
) {
  proved require -1 <= right <= 1, usual.width + right <= mark.width + 1

  // The totals start at the white row beyond each end of the mark.
  (height, taller) = (mark.height, mark.height - usual.height)
  from_top = List.filled_by(3, nth => running_totals(height + 2, limit, done => {
    mark.differences(done - 1, usual, done - nth, right)
  }))

  from_bottom = List.filled_by(3, nth => running_totals(height + 2, limit, done => {
    mark.differences(height - done, usual, usual.height - done + 1 - nth, right)
  }))

  for top, above in from_top {
    for bottom, below in from_bottom {
      gained = taller + bottom - top
      count = gained.abs()
      if count == 0 or count > max_count { continue }

      // Counted from the cut's line, the mark's upper part ends at `end`, and its lower part begins
      // at `start`.
      (change, end, start, room) = if gained < 0 {
        (Change.lost, top - 1, top - 1, min(height, usual.height - count))
      } else {
        (Change.extra, 0, count, height - count)
      }

      for line in max(1, height + 2 - below.size - start)..min(room, above.size - 1 - end) {
        distance = above[line + end + 1] + below[height + 1 - line - start]
        if distance > limit { continue }
        edit least = distances.get_or_insert(Cut { count, change, line }, distance)
        least = min(least, distance)
      }
    }
  }
}

// Item n is the sum of the first n terms. It stops at the last that's within the limit.
inline fn running_totals(count: Size, limit: Distance, term: fn(Int) -> Int) -> List<Int> {
  var totals = List<Int>(), total = 0
  totals.reserve(count + 1)
  totals.push(0)
  for done in 0..count {
    total += term(done)
    if total > limit { break }
    totals.push(total)
  }

  totals
}
