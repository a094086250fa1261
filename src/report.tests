import random
import ./drawings {
  Bitmap, add_page, is_black, letter_e, noisy_copies, padded, page_of, page_where, scans_of, turned,
  typed_page, with_blank_row, without_rows,
}
import ./typical

// Returns the report that the command would give with the default tolerance.
fn report_on(
  scans: Scans,
  margin: Margin = 0,
  max_shown: Size = 0,
  with_causes: Bool = false,
) -> Text {
  grouping = typical.group_above_noise(scans)
  full(scans, grouping, Norms.of(scans, grouping, none), margin, max_shown, with_causes)
}

// Returns just the lines below the page's heading.
fn findings(page: Bitmap) -> List<Text> {
  report_on(scans_of(page)).lines()[3..].map(line => "{line.trim()}")
}

test "each page is reported once and in order, even if pages share a job" {
  count = each(1, max_jobs - 1, max_jobs, max_jobs + 1, 2 * max_jobs + 1)
  var scans = Scans.new(), expected = ""
  for number in 1..=count {
    add_page(edit scans, "{number}.pbm", page_of("."))
    expected.add("Page {number} ({number}.pbm), 1 x 1 pixels, 0 marks:\n")
    expected.add("  blank, or too faint for --threshold\n")
  }

  expect report_on(scans).cut_text("\n\n").1 == expected
}

// Ten lines of thirty letters, each of which is a z with this chance, or else an e.
fn mixed_page(chance_of_z: F64, edit rng: random.Rng) -> Bitmap {
  e = page_of(letter_e)
  z = page_of("##### ....# ...#. ..#.. .#... #.... #####")
  letters = List.filled_by(300, _ => if rng.chance(chance_of_z) { z } else { e })
  page_where(240, 100, (x, y) => {
    x % 8 >= 3 and y % 10 >= 3 and is_black(letters[y / 10 * 30 + x / 8], x % 8 - 3, y % 10 - 3)
  })
}

test "a page with a damaged line is never passed as good, whatever is read with it" (seed: u32) {
  var rng = random.new(seed), scans = Scans.new()
  good = mixed_page(0.0, edit rng)
  good_count = rng.below(8)
  for at in 0..good_count { add_page(edit scans, "good", padded(good, at)) }

  page = mixed_page(rng.float().sqrt(), edit rng)
  top = 10 * rng.below(10) + 3
  damaged = if rng.chance(0.5) {
    with_blank_row(page, top + 3)
  } else {
    without_rows(without_rows(page, top + 3), top)
  }

  add_page(edit scans, "damaged", damaged)
  text = report_on(scans)
  passed = "  no cluster of unusual shapes\n"
  expect not text.ends_with(passed)
  expect text.count(passed) == good_count
}

// Twenty lines of twenty rings, each about as large as an o at 300 dpi, on a page that's slightly
// askew. `noise` is how many pixels a ring's outline may wander.
fn ring_page(noise: F64, edit rng: random.Rng) -> Bitmap {
  page_where(800, 800, (x, y) => {
    (across, down) = (F64(x % 40 - 20) + F64(y / 40) / 10.0, F64(y % 40 - 20) - F64(x / 40) / 10.0)
    off_stroke = ((across * across + down * down).sqrt() - 12.0).abs()
    off_stroke + noise * (2.0 * rng.float() - 1.0) < 2.5
  })
}

// The default tolerance is a guess, which needn't suit every page, so these have a fixed seed.
test "from crisp to rough outlines, five lost lines are found, and nothing else is" {
  var rng = random.new(1)
  good = ring_page(F64(each(0..=14)) / 20.0, edit rng)
  expect findings(good) == ["no cluster of unusual shapes"]
  short = without_rows(good, 178, count: 5)
  for (page, noun) in [(short, "rows"), (turned(short), "columns")] {
    found = findings(page)
    expect found.size == 1
      and found[0].starts_with("{noun} 16")
      and found[0].ends_with(": 20 of 20 marks are unusual")
  }
}

test "no black lines or edges down a good page get its rows blamed, nor the reverse" (seed: u32) {
  var rng = random.new(seed)

  // Each covers at least half of the page's height, and may run through letters. One speck lies
  // anywhere.
  lines = List.filled_by(rng.below(6), _ => {
    (left, length) = ([0, 164, rng.below(166)][rng.below(3)], 42 + rng.below(42))
    (left, 1 + rng.below(3), rng.below(84 - length), length)
  })

  letters = typed_page()
  speck = (rng.below(166), rng.below(83))
  page = page_where(166, 83, (x, y) => {
    is_black(letters, x % 83, y) or (x, y) == speck or lines.any(((left, width, top, length)) => {
      0 <= x - left < width and 0 <= y - top < length
    })
  })

  expect not findings(page).any(line => line.starts_with("row"))
  expect not findings(turned(page)).any(line => line.starts_with("column"))
}

// Pages that are alike in all but one way: a pixel, the width, the height or their marks' places.
// There's also a noisy one, one with a fault and a blank one.
fn look_alikes(edit rng: random.Rng) -> List<Bitmap> {
  base = noisy_copies(10, 9, 1 + rng.below(8), edit rng)
  (width, height) = (base.width, base.height)
  flipped = (rng.below(width), rng.below(height))
  [
    base,
    page_where(width, height, (x, y) => is_black(base, x, y) != ((x, y) == flipped)),
    page_where(width + 1, height, (x, y) => x < width and is_black(base, x, y)),
    padded(base, 1),
    page_where(width, height + 1, (x, y) => y > 0 and is_black(base, x, y - 1)),
    page_where(width, height, (x, y) => x > 0 and is_black(base, x - 1, y)),
    noisy_copies(22, 25, 12, edit rng),
    page_where(83, 83, (x, y) => x == 1 or is_black(base, x % width, y % 10 % height)),
    page_where(width, height, (_, _) => false),
  ]
}

// Returns the report and the list of marks. Each page may begin a new file.
fn outputs(pages: [Bitmap], margin: Margin, edit rng: random.Rng) -> (Text, Text) {
  var scans = Scans.new(), file = Scans.new()
  for page in pages {
    if rng.chance(0.5) { scans.append(replace(edit file, Scans.new())) }
    add_page(edit file, "", page)
  }

  scans.append(file)
  report = report_on(scans, margin, max_shown: 30, with_causes: true)
  (report, mark_list(scans, typical.group_above_noise(scans)))
}

test "a copy only adds its own lines, and any other page counts" (seed: u32) {
  var rng = random.new(seed)
  (pool, margin) = (look_alikes(edit rng), rng.below(2))
  given = List.filled_by(1 + rng.below(9), _ => pool[rng.below(pool.size)])
  firsts = List.filled_by(given.size, at => {
    if given[at].words.any(word => word != 0) { given.find(given[at]) else at } else { at }
  })

  kept = List.filled_by(given.size, at => at).filter(at => firsts[at] == at)
  (report, marks) = outputs(kept.map(at => given[at]), margin, edit rng)
  expect report.contains(" on {kept.size.with_noun("page")}, ") and not report.contains("a copy")

  // Each page gets the number that it was given under.
  parts = report.split_text("\nPage ").map(part => "{part}")
  var expected = copy parts[0], listed = "{marks.lines()[0]}\n"
  for nth, at in reverse kept { expected = expected.replace("p.{nth + 1} ", "p.{at + 1} ") }
  for at, first in firsts {
    nth = kept.find(first) else panic("the first of each kind is kept")
    part = parts[nth + 1][1..].trim_end()
    shown = if first == at { "{part}" } else { "{part.lines()[0]}\n  a copy of page {first + 1}" }
    expected.add("\nPage {at + 1}{shown}")
    for line in marks.lines() {
      if line.starts_with("{nth + 1}\t") { listed.add("{at + 1}{line[1..]}\n") }
    }
  }

  expect outputs(given, margin, edit rng) == (expected + "\n", listed)
}

test "a hundred sound letters are never blamed, however many small dots outnumber them" (
  seed: u32,
) {
  var rng = random.new(seed)
  (side, lines) = (8 + rng.below(6), 10 + rng.below(3))
  (dot_width, dot_height) = (1 + rng.below(side / 2), 1 + rng.below(side / 2))
  (dot_lines, letters_end) = (7 + rng.below(40), 16 * lines)
  page = page_where(160, letters_end + 8 * dot_lines, (x, y) => {
    if y >= letters_end { return x % 8 < dot_width and y % 8 < dot_height }
    max(x % 16, y % 16) < side and not (2 <= x % 16 < side - 2 and 2 <= y % 16 < side - 2)
  })

  for tried in [page, turned(page)] {
    expect findings(tried) is ["no cluster of unusual shapes"]
      | ["not checked, since small marks outnumber its letters"]
  }
}
