test "a streak is at least half of the page, and eight times as long as it's wide" {
  span = Span { start: 7, end: 12 }
  expect is_streak(span, 40, 80)
  expect not is_streak(span, 40, 81)
  expect not is_streak(span, 39, 39)
}
