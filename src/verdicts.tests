import ./drawings { page_of, page_where, scans_of }
import ./typical { Norms }

test "a page is passed if up to half of its marks are unusual" {
  scans = scans_of(page_of("#.#.##.###"))
  page = scans.pages[0]
  norms = Norms { width: 1, height: 1, rare_size: 1 }
  expect decide(PageView { scans, page, is_unusual: [true, false, false], norms }) == :passed
  expect decide(PageView { scans, page, is_unusual: [true, true, false], norms })
    == :mostly_unusual(3, 4)
}

test "a page is refused for 100 unusual marks outside the margin, each twice a letter's size" {
  // There are 99 blocks of 8 by 6 pixels, and one more that's a pixel from the page's left side.
  (width, height, is_odd, margin, is_refused) = each(
    (8, 6, true, 1, true),
    (7, 6, true, 1, false),
    (8, 5, true, 1, false),
    (8, 6, true, 2, false),
    (8, 7, true, 1, true),
    (8, 7, false, 1, false),
  )

  scans = scans_of(page_where(1002, 12, (x, y) => {
    if x < 10 { 1 <= x <= width and 2 <= y < 2 + height } else { x % 10 >= 2 and y is 2..=7 }
  }))

  norms = Norms { width: 4, height: 3, rare_size: 1 }
  is_unusual = List.filled_by(scans.shape_count(), shape => shape > 0 or is_odd)
  view = PageView { scans, page: scans.pages[0], is_unusual, norms, margin }
  expect (decide(view) is :outnumbered(_)) == is_refused
}
