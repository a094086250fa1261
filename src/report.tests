import random
import ./bitmap { Bitmap }
import ./drawings {
  add_page, is_black, page_of, page_where, printed_page, scans_of, turned, with_blank_row,
  without_row,
}
import ./typical

// Ten lines of thirty letters, each of which is a z with this chance, or else an e.
fn mixed_page(chance_of_z: F64, edit rng: random.Rng) -> Bitmap {
  e = page_of(".###. #...# #...# ##### #.... #...# .###.")
  z = page_of("##### ....# ...#. ..#.. .#... #.... #####")
  letters = List.filled_by(300, _ => if rng.chance(chance_of_z) { z } else { e })
  page_where(240, 100, (x, y) => {
    x % 8 >= 3 and y % 10 >= 3 and is_black(letters[y / 10 * 30 + x / 8], x % 8 - 3, y % 10 - 3)
  })
}

test "a page with a damaged line is never passed as good, whatever is read with it" (seed: u32) {
  var rng = random.new(seed), scans = Scans.new()
  good = mixed_page(0.0, edit rng)
  good_count = rng.below(8)
  for _ in 0..good_count { add_page(edit scans, "good", good) }

  page = mixed_page(rng.float().sqrt(), edit rng)
  top = 10 * rng.below(10) + 3
  damaged = if rng.chance(0.5) {
    with_blank_row(page, top + 3)
  } else {
    without_row(without_row(page, top + 3), top)
  }

  add_page(edit scans, "damaged", damaged)
  grouping = typical.group_above_noise(scans)
  text = full(scans, grouping, Norms.of(scans, grouping, none), 0, 0, false)
  passed = "  no cluster of unusual shapes\n"
  expect not text.ends_with(passed)
  expect text.count(passed) == good_count
}

test "a page is passed if up to half of its marks are unusual" {
  scans = scans_of(page_of("#.#.##.###"))
  page = scans.pages[0]
  norms = Norms { width: 1, height: 1, rare_size: 1 }
  expect why_no_faults(scans, page, [true, false, false], norms, 0)
    == "no cluster of unusual shapes"
  expect why_no_faults(scans, page, [true, true, false], norms, 0)
    == "no cluster, but 3 of 4 marks are unusual, which could hide one"
}

// Returns the lines that the report has about a page, with the default options.
fn findings(page: Bitmap) -> List<Text> {
  scans = scans_of(page)
  grouping = typical.group_above_noise(scans)
  text = full(scans, grouping, Norms.of(scans, grouping, none), 0, 0, false)
  text.lines()[3..].map(line => "{line.trim()}")
}

// Twenty lines of twenty rings, each about as large as an o at 300 dpi, on a page that's slightly
// askew. `noise` is how many pixels a ring's outline may wander.
fn ring_page(noise: F64, edit rng: random.Rng) -> Bitmap {
  page_where(800, 800, (x, y) => {
    (across, down) = (F64(x % 40 - 20) + F64(y / 40) / 10.0, F64(y % 40 - 20) - F64(x / 40) / 10.0)
    off_stroke = ((across * across + down * down).sqrt() - 12.0).abs()
    off_stroke + noise * (2.0 * rng.float() - 1.0) < 2.5
  })
}

// The default tolerance is a guess, which needn't suit every page, so these have a fixed seed.
test "from crisp to rough outlines, five lost lines are found, and nothing else is" {
  var rng = random.new(1)
  good = ring_page(F64(each(0..=14)) / 20.0, edit rng)
  expect findings(good) == ["no cluster of unusual shapes"]
  short = page_where(800, 795, (x, y) => is_black(good, x, if y < 178 { y } else { y + 5 }))
  for (page, noun) in [(short, "rows"), (turned(short), "columns")] {
    found = findings(page)
    expect found.size == 1
      and found[0].starts_with("{noun} 16")
      and found[0].ends_with(": 20 of 20 marks are unusual")
  }
}

test "no black lines or edges down a good page get its rows blamed, nor the reverse" (seed: u32) {
  var rng = random.new(seed)

  // Each covers at least half of the page's height, and may run through letters. One speck lies
  // anywhere.
  lines = List.filled_by(rng.below(6), _ => {
    (left, length) = ([0, 164, rng.below(166)][rng.below(3)], 42 + rng.below(42))
    (left, 1 + rng.below(3), rng.below(84 - length), length)
  })

  letters = printed_page()
  speck = (rng.below(166), rng.below(83))
  page = page_where(166, 83, (x, y) => {
    is_black(letters, x % 83, y) or (x, y) == speck or lines.any(((left, width, top, length)) => {
      0 <= x - left < width and 0 <= y - top < length
    })
  })

  expect not findings(page).any(line => line.starts_with("row"))
  expect not findings(turned(page)).any(line => line.starts_with("column"))
}
