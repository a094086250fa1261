import random
import ./drawings { Bitmap, cell_sizes, is_black, noisy_copies, page_where, scans_of, typed_page }
import ./model { each_mark }
import ./shape { Shape }

fn expect_same_as_by_runs(page: Bitmap) {
  var expected = List<(u32, u32, Shape)>()
  each_mark(page, (left, top, shape) => expected.push((left, top, shape)))
  scans = scans_of(page)
  expect scans.pages[0].marks.map(mark => (mark.left, mark.top, scans.shape(mark.shape)))
    == expected
}

test "every page of 3 by 3 pixels has the marks that runs alone find" {
  for bits in 0..1 << 9 {
    expect_same_as_by_runs(page_where(3, 3, (x, y) => (bits >> (3 * y + x)) & 1 == 1))
  }
}

test "so do random pages, with some blank rows and columns" (seed: u32) {
  var rng = random.new(seed)
  width = [7, 62, 63, 64, 65, 127, 128, 252, 253, 400][rng.below(10)]
  height = 2000 / width
  (darkness, gaps) = ([0.1, 0.5, 0.8, 0.99][rng.below(4)], [0.0, 0.01, 0.2][rng.below(3)])
  is_blank = List.filled_by(width + height, _ => rng.chance(gaps))
  expect_same_as_by_runs(page_where(width, height, (x, y) => {
    not is_blank[x] and not is_blank[width + y] and rng.chance(darkness)
  }))
}

test "so do noisy letters of any size" (seed: u32) {
  var rng = random.new(seed)
  (width, height) = cell_sizes[rng.below(cell_sizes.size)]
  expect_same_as_by_runs(noisy_copies(width, height, 12, edit rng))
}

test "so do bars that are stacked in one wide cell" (seed: u32) {
  var rng = random.new(seed)
  ends = List.filled_by(8, _ => 63 * rng.below(4) + [0, 1, 62, 63][rng.below(4)])
  expect_same_as_by_runs(page_where(252, 15, (x, y) => {
    y == 0 or (y % 2 == 0 and (x < ends[y / 2]) != (x < ends[y / 2 - 1]))
  }))
}

test "so does text with a streak, which leaves no row blank" {
  (text, streak, length) = (typed_page(), each(1, 45), each(252, 253, 290, 330))
  expect_same_as_by_runs(page_where(160, 330, (x, y) => {
    (x == streak and y < length) or is_black(text, x % 80, (y + x / 64) % 80)
  }))
}

test "so does a snake with more bends than a flood follows" {
  expect_same_as_by_runs(page_where(61, 6, (x, y) => x % 2 == 0 or y == [0, 5][x / 2 % 2]))
}
