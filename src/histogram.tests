test "the median and the upper quartile are those of the plain values" (
  items: List<(u8, u8, Bool)>,
) {
  var parts = [Histogram.new(), Histogram.new()], values = List<Int>()
  for (small, times, is_large) in items {
    (value, count) = (Int(is_large) * counted_below + small, Int(times) % 4)
    parts[times / 128].add(value, count)
    values.grow_by(count, value)
  }

  var whole = Histogram.new()
  for part in parts { whole.add_all(part) }
  expect whole.median() == values.sorted().get(values.size / 2)
  expect whole.upper_quartile()
    == values.filter(value => 4 * values.count(other => other >= value) > values.size).max()
}
