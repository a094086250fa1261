// Finds the rows that a mark may have lost or gained, by comparing it with the usual shapes.
//
// No shape is really cut. The rows above a cut lie as they would if the two tops were lined up, and
// those below it as if the two bottoms were. So a running total of differences from each end gives
// the distance for every cut.
import ./overlay { Distance, max_size_difference }
import ./picture { Picture, too_far }
import ./rows { Lower, Upper }
import ./shape { Shape }

part proofs/cuts

pub type Change = lost | extra

// `count` lines were lost before this line, or are extra from it on.
pub data Cut { count: Int, change: Change, line: Int }

// A cut begins at one of the mark's rows, but not its top one, and leaves a row below it.
spec fn Cut.can_be_made(self, mark: Picture, usual: Picture) -> Bool {
  height = if @change is :lost { usual.height } else { mark.height }
  @count >= 1 and 1 <= @line < mark.height and @line + @count < height
}

// Lost rows are cut out of the usual shape, and extra ones out of the mark.
spec fn Cut.distance(self, mark: Picture, usual: Picture) -> Int {
  opaque
  if not @can_be_made(mark, usual) { return too_far() }
  match @change {
    :lost => usual.without_rows(@line, @count).distance(mark)
    :extra => usual.distance(mark.without_rows(@line, @count))
  }
}

pub spec fn Cut.least_distance(self, mark: Picture, usual: [Picture]) -> Int {
  claim @line >= 1 or result == too_far()

  last = usual.last() else return too_far()
  min(@least_distance(mark, usual[..usual.size - 1]), @distance(mark, last))
}

// Returns each cut of up to `max_count` rows that brings the mark within the limit of a usual
// shape, with the least such distance. Its line counts from the mark's top.
pub fn find_cuts(mark: Shape, usual: [Upper], max_count: Size, limit: Distance) -> Map<Cut, Int> {
  spec pictures = usual.map(upper => upper.picture())
  proved require mark.is_sound()
  claim are_least(result, mark.picture(), pictures, max_count, limit)

  var distances = Map<Cut, Int>()

  // This saves laying out a mark that no usual shape is near in size, such as a large blot.
  if not usual.any(upper => may_fit(mark, upper, max_count)) {
    proof none_fit(distances, mark.picture(), pictures, max_count, limit)
    return distances
  }

  lower = Lower.new(mark)
  for done, upper in usual {
    // The distances are right for the usual shapes so far.
    invariant are_least(distances, mark.picture(), pictures[..done], max_count, limit)

    spec before = distances
    if may_fit(mark, upper, max_count) { add_cuts(edit distances, lower, upper, max_count, limit) }

    proof one_more(before, distances, mark.picture(), pictures[..done + 1], max_count, limit)
  }

  distances
}

pub spec fn are_least(
  distances: Map<Cut, Int>,
  mark: Picture,
  usual: [Picture],
  max_count: Int,
  limit: Int,
) -> Bool {
  every cut: Cut {
    least = cut.least_distance(mark, usual)
    if cut.count <= max_count and least <= limit {
      distances.get(cut) is some(distance) and distance == least
    } else {
      not distances.has(cut)
    }
  }
}

fn may_fit(mark: Shape, upper: Upper, max_count: Size) -> Bool {
  claim result == are_near(mark.picture(), upper.picture(), max_count)

  (mark.width - upper.width).abs() <= max_size_difference
    and (mark.height - upper.height).abs() <= max_count + max_size_difference
}

// Tries one usual shape in each place across, with its top and its bottom each up to a row off.
simd fn add_cuts(
  edit distances: Map<Cut, Int>,
  mark: Lower,
  usual: Upper,
  max_count: Size,
  limit: Distance,
) {
  spec trial = Trial { mark: mark.picture(), usual: usual.picture(), max_count, limit }
  claim trial.improves(old distances, distances) and trial.has_tried(distances, 2, -1, -1)

  (wider, taller) = (mark.width - usual.width, mark.height - usual.height)
  for right in max(-1, wider - 1)..min(1, wider + 1) + 1 {
    from_bottom = [
      running_totals(mark, usual, right, taller - 1, :bottom, limit),
      running_totals(mark, usual, right, taller, :bottom, limit),
      running_totals(mark, usual, right, taller + 1, :bottom, limit),
    ]

    for top in -1..2 {
      above = running_totals(mark, usual, right, top, :top, limit)
      for bottom in -1..2 {
        invariant trial.improves(old distances, distances)
          and trial.has_tried(distances, right, top, bottom)

        spec before = distances
        gained = taller + bottom - top
        if gained != 0 and gained.abs() <= max_count {
          below = from_bottom[bottom + 1]
          add_lines(
            edit distances,
            mark,
            usual,
            proof_only(right),
            top,
            gained,
            above,
            below,
            limit,
          )
        }

        proof next_place(trial, old distances, before, distances, right, top, bottom)
      }
    }
  }
}

// Tries each line for a mark that has gained so many rows, or lost them if that's negative, with
// the usual shape's top on its row `top`.
inline fn add_lines(
  edit distances: Map<Cut, Int>,
  mark: Lower,
  usual: Upper,
  right: ProofOnly<Int>,
  top: Int,
  gained: Int,
  above: [Int],
  below: [Int],
  limit: Distance,
) {
  spec theirs = usual.picture()
  spec mine = mark.picture()
  proved require gained != 0, -1 <= top <= 1, -1 <= right <= 1
  proved require -1 <= usual.width + right - mark.width <= 1
  proved require -1 <= usual.height + gained + top - mark.height <= 1
  proved require are_totals(above, mine, theirs, right, top, :top, limit)
  proved require are_totals(below, mine, theirs, right, top + gained, :bottom, limit)
  claim every cut: Cut {
    recorded(distances, cut)
      == if cut.gained() == gained and cut.differences(mine, theirs, right, top) <= limit {
        min(recorded(old distances, cut), cut.differences(mine, theirs, right, top))
      } else {
        recorded(old distances, cut)
      }
  }

  // Counted from the cut's line, the mark's upper part ends at `end`, and its lower part begins at
  // `start`.
  (count, height) = (gained.abs(), mark.height)
  (change, end, start, room) = if gained < 0 {
    (Change.lost, top, top, min(height, usual.height - count))
  } else {
    (Change.extra, 0, count, height - count)
  }

  prove every cut: Cut {
    if cut.gained() == gained and cut.can_be_made(mine, theirs) {
      cut.differences(mine, theirs, right, top)
        == total(mine, theirs, right, top, :top, cut.line + end + 1)
          + total(mine, theirs, right, top + gained, :bottom, height + 1 - cut.line - start)
    }
  } by {
    cut_in_two(cut, mine, theirs, right, top)
  }

  (first, stop) = (max(1, height + 2 - below.size - start), min(room, above.size - 1 - end))
  prove every cut: Cut {
    if cut.gained() == gained and cut.differences(mine, theirs, right, top) <= limit {
      cut.can_be_made(mine, theirs) and first <= cut.line < stop
    }
  }

  for line in first..stop {
    invariant every cut: Cut {
      recorded(distances, cut)
        == if cut.gained() == gained
            and cut.line < line
            and cut.differences(mine, theirs, right, top) <= limit {
              min(recorded(old distances, cut), cut.differences(mine, theirs, right, top))
            } else {
              recorded(old distances, cut)
            }
    }

    cut = Cut { count, change, line }
    distance = above[line + end + 1] + below[height + 1 - line - start]
    prove distance == cut.differences(mine, theirs, right, top)
    if distance > limit { continue }
    edit least = distances.get_or_insert(cut, distance)
    least = min(least, distance)
  }
}

type End = top | bottom

// Item n counts the differences in the mark's n rows nearest one end, starting with the white row
// beyond it, once the usual shape is moved. The list stops at the last that's within the limit.
inline fn running_totals(
  mark: Lower,
  usual: Upper,
  right: Int,
  down: Int,
  from: End,
  limit: Distance,
) -> List<Int> {
  spec theirs = usual.picture()
  spec mine = mark.picture()
  proved require -1 <= right <= 1, usual.width + right <= mark.width + 1
  claim are_totals(result, mine, theirs, right, down, from, limit)

  var totals: List<Int> = [0], sum = 0
  totals.reserve(mark.height + 2)
  for done in 0..mark.height + 2 {
    invariant totals.size == done + 1 and sum == totals[done]
    invariant every count, each in totals { each == total(mine, theirs, right, down, from, count) }

    row = if from is :top { done - 1 } else { mark.height - done }
    sum += mark.differences(row, usual, row - down, right)
    if sum > limit { return totals }

    totals.push(sum)
  }

  totals
}
