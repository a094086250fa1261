import random
import ./bitmap { Bitmap }
import ./drawings { add_page, is_black, page_of, page_where, scans_of, with_blank_row, without_row }
import ./typical

// Ten lines of thirty letters, each of which is a z with this chance, or else an e.
fn mixed_page(chance_of_z: F64, edit rng: random.Rng) -> Bitmap {
  e = page_of(".###. #...# #...# ##### #.... #...# .###.")
  z = page_of("##### ....# ...#. ..#.. .#... #.... #####")
  letters = List.filled_by(300, _ => if rng.chance(chance_of_z) { z } else { e })
  page_where(240, 100, (x, y) => {
    x % 8 >= 3 and y % 10 >= 3 and is_black(letters[y / 10 * 30 + x / 8], x % 8 - 3, y % 10 - 3)
  })
}

test "a page with a damaged line is never passed as good, whatever is read with it" (seed: u32) {
  var rng = random.new(seed), scans = Scans.new()
  good = mixed_page(0.0, edit rng)
  good_count = rng.below(8)
  for _ in 0..good_count { add_page(edit scans, "good", good) }

  page = mixed_page(rng.float().sqrt(), edit rng)
  top = 10 * rng.below(10) + 3
  damaged = if rng.chance(0.5) {
    with_blank_row(page, top + 3)
  } else {
    without_row(without_row(page, top + 3), top)
  }

  add_page(edit scans, "damaged", damaged)
  grouping = typical.group_above_noise(scans)
  text = full(scans, grouping, Norms.of(scans, grouping, none), 0, 0, false)
  passed = "  no cluster of unusual shapes\n"
  expect not text.ends_with(passed)
  expect text.count(passed) == good_count
}

test "a page is passed if up to half of its marks are unusual" {
  scans = scans_of(page_of("#.#.##.###"))
  page = scans.pages[0]
  norms = Norms { width: 1, height: 1, rare_size: 1 }
  expect why_no_faults(scans, page, [true, false, false], norms, 0)
    == "no cluster of unusual shapes"
  expect why_no_faults(scans, page, [true, true, false], norms, 0)
    == "no cluster, but 3 of 4 marks are unusual, which could hide one"
}
