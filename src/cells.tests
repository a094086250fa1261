import ./drawings { is_black, page_of, page_where }

// Whatever is left goes the slow way and still comes out right, so only this test would notice.
test "letters that stand apart are all cut out, in every lane" {
  letters = [
    page_of(".###. #...# #...# ##### #.... #...# .###."),
    page_of("#...# #...# #...# #...# #...# #..## .##.#"),
    page_of("#...# #...# #.#.# #.#.# #.#.# #.#.# .#.#."),
  ]

  count = 2 * lane_count + 3
  page = page_where(8 * count, 8, (x, y) => {
    x % 8 < 5 and y < 7 and is_black(letters[x / 8 % letters.size], x % 8, y)
  })

  words = page.words + [0]
  band = Band { words, stride: page.words.size / 8, top: 0, height: 8, has_ink_above: false }
  var cutter = Cutter.new(), catalog = Catalog.new(), found = List<Found>()
  cutter.cut(band, edit catalog, edit found)
  expect cutter.rest.is_empty() and found.size == count and catalog.size() == letters.size
}
