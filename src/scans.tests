import ./drawings { page_of }

test "marks that are exactly alike share a shape, even on different pages" {
  var scans = Scans.new()
  scans.add_page("a", page_of("##.#. ..... ...##"))
  scans.add_page("b", page_of(".##"))
  expect scans.pages[0].marks.map(mark => (mark.left, mark.top, mark.shape))
    == [(0, 0, 0), (3, 0, 1), (3, 2, 0)]
  expect scans.pages[1].marks == [Mark { left: 1, top: 0, shape: 0 }]
  expect scans.shape_count() == 2 and scans.copies(0) == 3 and scans.copies(1) == 1
}
