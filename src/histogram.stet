// Finds the median or the upper quartile of many numbers, most of which are small, without sorting
// those.

const counted_below = 1 << 16

// `counts` says how often each small number came. `large` has the others, with their counts.
pub type Histogram { counts: List<Size> = [], large: List<(Int, Size)> = [] }

pub fn Histogram.new() -> Histogram { Histogram {} }

pub inline fn Histogram.add(edit self, value: Int, count: Size) {
  require value >= 0

  if value >= @counts.size {
    if value >= counted_below { return @large.push((value, count)) }
    @counts.grow_to(value + 1, 0)
  }

  @counts[value] += count
}

pub fn Histogram.add_all(edit self, other: Histogram) {
  @counts.grow_to(other.counts.size, 0)
  for value, count in other.counts { @counts[value] += count }
  @large.extend(other.large)
}

// Of two in the middle, it's the higher.
pub fn Histogram.median(self) -> Int? { @nth(@size() / 2) }

// Returns the highest value that more than a quarter of them reach.
pub fn Histogram.upper_quartile(self) -> Int? { @nth(max(3 * @size() - 1, 0) / 4) }

fn Histogram.size(self) -> Int { @counts.sum() + @large.sum(((_, count)) => count) }

// Returns the value at a position in rising order.
fn Histogram.nth(self, position: Int) -> Int? {
  var below = position
  for value, count in @counts {
    if below < count { return value }
    below -= count
  }

  for (value, count) in @large.sorted() {
    if below < count { return value }
    below -= count
  }

  none
}
