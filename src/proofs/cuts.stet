part of cuts

// How many more rows the mark has than the usual shape, or 0 if this is no cut at all.
spec fn Cut.gained(self) -> Int {
  if @count < 1 { 0 } else if @change is :lost { -@count } else { @count }
}

// What's left to differ after the cut, in one of the nine overlays.
spec fn Cut.differences(self, mark: Picture, usual: Picture, right: Int, down: Int) -> Int {
  opaque

  claim result <= too_far() or @can_be_made(mark, usual)
  claim result >= too_far()
    or (@can_be_made(mark, usual)
      and -1 <= right <= 1
      and -1 <= down <= 1
      and -1 <= usual.width + right - mark.width <= 1
      and -1 <= usual.height + @gained() + down - mark.height <= 1)

  if not @can_be_made(mark, usual) { return too_far() }
  match @change {
    :lost => usual.without_rows(@line, @count).differences(mark, right, down)
    :extra => usual.differences(mark.without_rows(@line, @count), right, down)
  }
}

// The differences in the mark's `count` rows nearest one end, starting with the white row beyond
// it.
spec fn total(mark: Picture, usual: Picture, right: Int, down: Int, from: End, count: Int) -> Int {
  claim result >= 0

  if count <= 0 { return 0 }
  row = if from is :top { count - 2 } else { mark.height + 1 - count }
  total(mark, usual, right, down, from, count - 1)
    + usual.row_differences(row - down, mark, row, right)
}

spec fn are_totals(
  totals: [Int],
  mark: Picture,
  usual: Picture,
  right: Int,
  down: Int,
  from: End,
  limit: Int,
) -> Bool {
  1 <= totals.size <= mark.height + 3 and every count in 0..mark.height + 3 {
    sum = total(mark, usual, right, down, from, count)
    if count < totals.size { totals[count] == sum } else { sum > limit }
  }
}

// A total is the sum of any terms that match it row by row, from `first` on.
proof fn total_is_sum(
  mark: Picture,
  usual: Picture,
  right: Int,
  down: Int,
  from: End,
  count: Int,
  first: Int,
  term: fn(Int) -> Int,
) {
  spec offset = if from is :top { -1 - first } else { mark.height + 1 - count - first }

  require count >= 0,
    every y in first..first + count {
      term(y) == usual.row_differences(y + offset - down, mark, y + offset, right)
    }

  decreases count

  claim total(mark, usual, right, down, from, count) == range_list(first, first + count).sum(term)

  if count > 0 {
    total_is_sum(mark, usual, right, down, from, count - 1, first + Int(from is :bottom), term)
  }
}

// The rows above a cut and those below it can be counted apart, without making it.
proof fn cut_in_two(cut: Cut, mark: Picture, usual: Picture, right: Int, down: Int) {
  spec end = if cut.change is :lost { cut.line + down } else { cut.line }
  spec start = if cut.change is :lost { cut.line + down } else { cut.line + cut.count }

  require cut.can_be_made(mark, usual), -1 <= right <= 1, -1 <= down <= 1
  require -1 <= usual.width + right - mark.width <= 1
  require -1 <= usual.height + cut.gained() + down - mark.height <= 1

  claim cut.differences(mark, usual, right, down)
    == total(mark, usual, right, down, :top, end + 1)
      + total(mark, usual, right, down + cut.gained(), :bottom, mark.height + 1 - start)

  over = if cut.change is :lost { usual.without_rows(cut.line, cut.count) } else { usual }
  under = if cut.change is :lost { mark } else { mark.without_rows(cut.line, cut.count) }
  picture.differences_by_rows(over, under, right, down, end)
  prove every y in -1..end {
    over.row_differences(y - down, under, y, right)
      == usual.row_differences(y - down, mark, y, right)
  } by {
    if cut.change is :lost {
      picture.rows_are_kept(usual, cut.line, cut.count, y - down, mark, y, right)
    } else {
      picture.rows_are_kept(mark, cut.line, cut.count, y, usual, y - down, right)
    }
  }

  prove every y in end..under.height + 1 {
    over.row_differences(y - down, under, y, right)
      == usual.row_differences(y + start - end - down - cut.gained(), mark, y + start - end, right)
  } by {
    if cut.change is :lost {
      picture.rows_are_kept(usual, cut.line, cut.count, y - down, mark, y, right)
    } else {
      picture.rows_are_kept(mark, cut.line, cut.count, y, usual, y - down, right)
    }
  }

  // So the rows on each side of the cut add up to one of the running totals.
  total_is_sum(
    mark,
    usual,
    right,
    down,
    :top,
    end + 1,
    -1,
    y => over.row_differences(y - down, under, y, right),
  )
  total_is_sum(
    mark,
    usual,
    right,
    down + cut.gained(),
    :bottom,
    mark.height + 1 - start,
    end,
    y => over.row_differences(y - down, under, y, right),
  )
}

spec fn recorded(distances: Map<Cut, Int>, cut: Cut) -> Int {
  if distances.get(cut) is some(distance) { distance } else { too_far() }
}

// A mark that's being compared with one usual shape.
spec data Trial { mark: Picture, usual: Picture, max_count: Int, limit: Int }

// A distance only falls, and never below the true one.
spec fn Trial.improves(self, before: Map<Cut, Int>, after: Map<Cut, Int>) -> Bool {
  every cut: Cut {
    recorded(after, cut) == recorded(before, cut)
      or (cut.count <= @max_count
        and cut.distance(@mark, @usual)
          <= recorded(after, cut)
          <= min(@limit, recorded(before, cut)))
  }
}

// The search has got as far as these places for the usual shape's left side, top and bottom.
spec fn Trial.has_tried(self, distances: Map<Cut, Int>, right: Int, top: Int, bottom: Int) -> Bool {
  every cut: Cut {
    every x in -1..2 {
      every y in -1..2 {
        gap = cut.differences(@mark, @usual, x, y)
        its_bottom = @usual.height + cut.gained() + y - @mark.height
        is_earlier = x < right or (x == right and (y < top or (y == top and its_bottom < bottom)))
        if is_earlier and cut.count <= @max_count and gap <= @limit {
          recorded(distances, cut) <= gap
        }
      }
    }
  }
}

proof fn next_place(
  trial: Trial,
  first: Map<Cut, Int>,
  before: Map<Cut, Int>,
  after: Map<Cut, Int>,
  right: Int,
  top: Int,
  bottom: Int,
) {
  spec gained = trial.mark.height - trial.usual.height + bottom - top

  require trial.limit < too_far(), -1 <= right <= 1, -1 <= top <= 1
  require trial.improves(first, before), trial.has_tried(before, right, top, bottom)
  require every cut: Cut {
    gap = cut.differences(trial.mark, trial.usual, right, top)
    recorded(after, cut)
      == if cut.gained() == gained and cut.count <= trial.max_count and gap <= trial.limit {
        min(recorded(before, cut), gap)
      } else {
        recorded(before, cut)
      }
  }

  claim trial.improves(first, after) and trial.has_tried(after, right, top, bottom + 1)
}

spec fn are_near(mark: Picture, usual: Picture, max_count: Int) -> Bool {
  (mark.width - usual.width).abs() <= 2 and (mark.height - usual.height).abs() <= max_count + 2
}

proof fn one_more(
  before: Map<Cut, Int>,
  after: Map<Cut, Int>,
  mark: Picture,
  usual: [Picture],
  max_count: Int,
  limit: Int,
) {
  require usual.size > 0, limit < too_far()

  spec last = usual[usual.size - 1]
  spec trial = Trial { mark, usual: last, max_count, limit }

  require are_least(before, mark, usual[..usual.size - 1], max_count, limit)
  require trial.improves(before, after)
  require trial.has_tried(after, 2, -1, -1) or not are_near(mark, last, max_count)

  claim are_least(after, mark, usual, max_count, limit)

  prove every cut: Cut {
    if cut.count <= max_count and cut.distance(mark, last) <= limit {
      recorded(after, cut) <= cut.distance(mark, last)
    }
  }
}

proof fn none_fit(
  distances: Map<Cut, Int>,
  mark: Picture,
  usual: [Picture],
  max_count: Int,
  limit: Int,
) {
  require distances.size == 0,
    limit < too_far(),
    every other in usual { not are_near(mark, other, max_count) }
  decreases usual.size
  claim are_least(distances, mark, usual, max_count, limit)

  if usual.size > 0 {
    none_fit(distances, mark, usual[..usual.size - 1], max_count, limit)
  }
}
