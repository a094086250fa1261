import random
import ./drawings { page_where, scans_of }

test "a mark is in the margin just if one of its black pixels is" (seed: u32) {
  var rng = random.new(seed)
  (width, height, dust) = (1 + rng.below(70), 1 + rng.below(30), 0.5 * rng.float())
  scans = scans_of(page_where(width, height, (_, _) => rng.chance(dust)))
  page = scans.pages[0]
  for mark in page.marks {
    // How many lines there are between each pixel and each side.
    var gaps = List<Int>()
    scans.shape(mark.shape).each_pixel((x, y) => {
      (column, row) = (mark.left + x, mark.top + y)
      gaps.extend([column, row, width - 1 - column, height - 1 - row])
    })

    nearest = gaps.min() else panic("a mark has ink")
    for margin in [0, 1, nearest, nearest + 1, 1000, Int.max_value()] {
      expect is_in_margin(scans, page, mark, margin) == (nearest < margin)
    }
  }
}
