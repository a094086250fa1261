import ./drawings { page_where, scans_of }
import ./typical { Norms }

test "a mark is too tall from half of the page's height, if it's over three times a letter's" {
  (length, page_length, letter, is_kept) =
    each((22, 44, 7, false), (22, 45, 7, true), (21, 42, 7, true), (21, 21, 7, true))

  upright = page_where(9, page_length, (x, y) => x == 4 and y < length)
  for (page, along, across) in [
    (upright, Axis.rows, Axis.columns),
    (drawings.turned(upright), Axis.columns, Axis.rows),
  ] {
    scans = scans_of(page)
    norms = Norms { width: along.pick(letter, 1), height: along.pick(1, letter), rare_size: 1 }
    view = PageView { scans, page: scans.pages[0], is_unusual: [true], norms }
    expect is_evidence(view, view.page.marks[0], along) == is_kept
    expect is_evidence(view, view.page.marks[0], across)
  }
}
