import ./drawings { letter_e, typed_page }

// Whatever is left goes the slow way and still comes out right, so only this test would notice.
test "letters that stand apart are all cut out, in every lane" {
  letters: List<Str> = [
    letter_e,
    "#...# #...# #...# #...# #...# #..## .##.#",
    "#...# #...# #.#.# #.#.# #.#.# #.#.# .#.#.",
  ]

  count = 2 * lane_count + 3
  page = typed_page(8 * count, 8, 0, count, 1, letters)
  words = page.words + [0]
  slab = Slab { words, stride: page.words.size / 8, top: 0, height: 8, has_ink_above: false }
  var cutter = Cutter.new(), catalog = Catalog.new(), found = List<Found>()
  cutter.cut(slab, edit catalog, edit found)
  expect cutter.rest.is_empty() and found.size == count and catalog.size() == letters.size
}
