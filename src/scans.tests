import random
import ./drawings { add_page, cell_sizes, noisy_copies, page_of, scans_of }

test "marks that are exactly alike share a shape, even on different pages" {
  var scans = Scans.new()
  add_page(edit scans, "a", page_of("##.#. ..... ...##"))
  add_page(edit scans, "b", page_of(".##"))
  expect scans.pages[0].marks.map(mark => (mark.left, mark.top, mark.shape))
    == [(0, 0, 0), (3, 0, 1), (3, 2, 0)]
  expect scans.pages[1].marks == [Mark { left: 1, top: 0, shape: 0 }]
  expect scans.shape_count() == 2 and scans.mark_count(0) == 3 and scans.mark_count(1) == 1
}

test "files that are read apart and joined are as if read in turn" (seed: u32) {
  var rng = random.new(seed), in_turn = Scans.new(), joined = Scans.new()
  pages = List.filled_by(3, _ => {
    (width, height) = cell_sizes[rng.below(cell_sizes.size)]
    noisy_copies(width, height, 3, edit rng)
  })

  for _ in 0..5 {
    page = pages[rng.below(3)]
    add_page(edit in_turn, "", page)
    if rng.chance(0.8) { joined.append(scans_of(page)) } else { add_page(edit joined, "", page) }
  }

  expect joined.pages == in_turn.pages and joined.first_seen == in_turn.first_seen
  for number in 0..joined.shape_count() {
    expect joined.shape(number) == in_turn.shape(number)
    expect joined.mark_count(number) == in_turn.mark_count(number)
  }
}
