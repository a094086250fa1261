import ./drawings { page_where, scans_of }
import ./typical { Norms }

// Returns the causes of a page's streaks, which have to be the same once the page is turned.
fn streak_causes(width: Int, height: Int, has_ink: fn(Int, Int) -> Bool) -> List<Cause?> {
  pages = [page_where(width, height, has_ink), page_where(height, width, (x, y) => has_ink(y, x))]
  both = pages.map(page => {
    scans = scans_of(page)
    is_unusual = List.filled(scans.shape_count(), true)
    norms = Norms { width: 5, height: 7, rare_size: 1 }
    found = faults.find_faults(scans, scans.pages[0], is_unusual, norms)
    find_causes(scans, groups.group_shapes(scans, 0), norms, is_unusual, [found])[0]
  })

  expect both[0] == both[1]
  both[0]
}

fn black(spans: [(Int, Int)]) -> Cause? { :black(spans.map(((start, end)) => Span { start, end })) }

test "a streak's line is black if it has nine tenths of the streak's length, not the page's" {
  expect streak_causes(20, 70, (x, y) => (x == 5 and y < 40) or (x == 6 and y < 36))
    == [black([(5, 7)])]
  expect streak_causes(20, 70, (x, y) => (x == 5 and y < 40) or (x == 6 and y < 35))
    == [black([(5, 6)])]
  expect streak_causes(20, 70, (x, y) => (x == 5 and y < 41) or (x == 6 and y < 36))
    == [black([(5, 6)])]
}

test "only the streak's own mark counts" {
  // Column 7 has 38 black pixels, but most of them are other marks.
  expect streak_causes(20, 40, (x, y) => {
    x == 5 or (x == 6 and y == 0) or (x == 7 and y is not 1 | 20)
  }) == [black([(5, 6)])]
}

test "a streak inside a larger mark is black in just its own lines" {
  expect streak_causes(20, 40, (x, y) => x is 6 | 7 or (x == 8 and y < 39) or y == 0)
    == [black([(6, 8)])]
}
