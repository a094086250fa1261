test "the median is the middle of the sorted values" (items: List<(u8, u8, Bool)>) {
  var parts = [Histogram.new(), Histogram.new()], values = List<Int>()
  for (small, times, is_large) in items {
    (value, count) = (Int(is_large) * counted_below + small, Int(times) % 4)
    parts[times / 128].add(value, count)
    values.grow_by(count, value)
  }

  var whole = Histogram.new()
  for part in parts { whole.add_all(part) }
  expect whole.median() == values.sorted().get(values.size / 2)
}
