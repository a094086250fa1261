import random
import ./drawings { page_where, scans_of }
import ./model

test "a mark is in the margin just if one of its black pixels is" (seed: u32) {
  var rng = random.new(seed)
  (width, height, dust) = (1 + rng.below(70), 1 + rng.below(30), 0.5 * rng.float())
  scans = scans_of(page_where(width, height, (_, _) => rng.chance(dust)))
  page = scans.pages[0]
  for mark in page.marks {
    gap = model.plain_gap(scans, page, mark)
    for margin in [0, 1, gap, gap + 1, 1000, Int.max_value()] {
      expect is_in_margin(scans, page, mark, margin) == (gap < margin)
    }
  }
}
