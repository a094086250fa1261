import random
import ./drawings { page_of, page_where, scans_of }

// A row of ten blocks of 12 by 12 pixels, which lose each pixel of their edges with some chance.
fn tolerance_for_blocks(wear: F64) -> Int {
  var rng = random.new(1)
  page = page_where(140, 12, (x, y) => {
    is_edge = x % 14 is 0 | 11 or y is 0 | 11
    x % 14 < 12 and not (is_edge and rng.chance(wear))
  })

  group_above_noise(scans_of(page)).tolerance
}

test "the tolerance grows with the noise, up to a limit from the letters' size" {
  expect tolerance_for_blocks(0.0) == 2
  expect 2 < tolerance_for_blocks(0.05) < 20
  expect tolerance_for_blocks(0.5) == 20
}

test "a thin letter can't lose more than a third of its ink" {
  expect group_above_noise(scans_of(page_of("####"))).tolerance == 1
}

test "what's typical is the letters, and not the dust or a frame" {
  scans = scans_of(page_where(60, 30, (x, y) => {
    is_frame = x == 0 or x == 59 or y == 0 or y == 29
    is_letter = 2 <= y < 12 and x % 20 is 2..=11
    is_dust = 14 <= y < 28 and 2 <= x < 58 and x % 2 == 0 and y % 2 == 0
    is_frame or is_letter or is_dust
  }))

  expect median(scans, number => scans.shape(number).ink) == 100
}

test "a page with no letters gets no tolerance" {
  expect group_above_noise(scans_of(page_of(each("...", "#.##")))).tolerance == 0
}

test "tiny marks are typical if there's nothing else" {
  scans = scans_of(page_of("##.##.#"))
  expect median(scans, number => scans.shape(number).ink) == 2
}
