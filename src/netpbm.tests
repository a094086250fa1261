import random
import ./drawings { Bitmap, page_of, page_where, plain_pbm, raw_pbm }
import ./model { read_page }

fn only_page(input: [u8]) -> Bitmap {
  (page, rest) = read_page(input)
  expect rest.is_empty()
  page
}

test "a page reads back the same, at widths around the edges of bytes and words" (seed: u32) {
  var rng = random.new(seed)
  for width in [1, 7, 8, 9, 63, 64, 65, 128, 131] {
    page = page_where(width, 3, (_, _) => rng.chance(0.5))
    expect only_page(raw_pbm(page)) == page
    expect only_page(plain_pbm(page)) == page
  }
}

test "comments and any whitespace are allowed in a header" {
  expect only_page("P1 # by a scanner\r\n3\t#\n2\n1 0 1\n# more\n010\n\n") == page_of("#.# .#.")
  expect only_page("P4\n# SANE data follows\n8 1# end\nA") == page_of(".#.....#")
}

test "raw pixels that look like whitespace or a comment are still pixels" {
  expect only_page("P4 8 2\n\n#") == page_of("....#.#. ..#...##")
}

test "a file can hold several pages" {
  (first, rest) = read_page("P4 2 1\n@\nP1 1 2 1 0")
  expect first == page_of(".#") and only_page(rest) == page_of("# .")
}

test "a damaged file is refused" {
  expect read_page(each("", "P", "P7 1 1", "GIF89a")) fails :not_netpbm
  expect read_page(each("P1 0 1", "P1 x", "P1 -1 1", "P4 1 1x0")) fails :bad_header
  expect read_page("P4 2147483648 1 ") fails :bad_header
  expect read_page("P4 99999999999999999999 1 ") fails :bad_header
  expect read_page("P1 2 1 1 2") fails :bad_pixel
}

test "a file that's cut short anywhere is refused" {
  file = raw_pbm(page_where(70, 2, (x, y) => x > y))
  for size in 2..file.size { expect read_page(file[..size]) fails :cut_short }
  expect read_page("P1 2 2 1 0 1") fails :cut_short
}

test "a huge header without pixels is refused at once" {
  expect read_page("P{each(1, 4)} 2147483647 2147483647\n1") fails :cut_short
}

test "gray is black below the threshold, in every format" (threshold: Threshold) {
  expected = page_where(260, 1, (x, _) => 100 * (x % 256) < threshold * 255)
  shades = List.filled_by(260, x => u8(x % 256))
  in_text = shades.map(shade => "{shade} ")

  // Repeating a byte makes a 16-bit sample, or a color, of the same shade.
  files = [
    concat(["P2 260 1 255\n", in_text.join("")]),
    concat(["P3 260 1 255\n", in_text.map(sample => sample.repeat(3)).join("")]),
    concat(["P5 260 1 255\n", shades]),
    concat(["P5 260 1 65535\n", shades.flat_map(shade => List.filled(2, shade))]),
    concat(["P6 260 1 255\n", shades.flat_map(shade => List.filled(3, shade))]),
    concat(["P6 260 1 65535\n", shades.flat_map(shade => List.filled(6, shade))]),
  ]

  for file in files { expect read_page(file, threshold).0 == expected }
}

test "red and blue are dark, and green is light" {
  expect only_page("P3 3 1 9  9 0 0  0 9 0  0 0 9") == page_of("#.#")
}

test "a 16-bit sample has its high byte first" {
  expect only_page("P5 2 1 32767\n\u{1}\u{7f}\u{7f}\u{1}") == page_of("#.")
}

test "a damaged gray or color file is refused" {
  expect read_page(each("P2 1 1 0 0", "P5 1 1 65536 ab")) fails :bad_header
  expect read_page(each("P2 1 1 9 10", "P2 1 1 9 x", "P2 1 1 9 70000")) fails :bad_pixel
  expect read_page(each("P5 1 1 9 a", "P3 1 1 9 0 0 10")) fails :bad_pixel
  expect read_page(each("P5 2 2 255 abc", "P5 1 1 256 \u{0}", "P6 1 1 255 ab")) fails :cut_short
  expect read_page("P{each(2, 3, 5, 6)} 2147483647 2147483647 255\n1") fails :cut_short
}

test "every gray is black just below each threshold, in a short row and in a long one" {
  width = each(32, 256)
  for percent in [1, 20, 50, 99, 100] {
    for first in 0..256 by width {
      file = concat(["P5 {width} 1 255\n", List.filled_by(width, x => u8(first + x))])
      expect read_page(file, percent).0
        == page_where(width, 1, (x, _) => 100 * (first + x) < percent * 255)
    }
  }
}
