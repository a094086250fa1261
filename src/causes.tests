import random
import ./clusters { Band }
import ./cuts { Change }
import ./drawings {
  Bitmap, add_page, is_black, page_where, scans_of, turned, typed_page, with_extra_rows,
  without_rows,
}
import ./margins { Margin }
import ./model
import ./report
import ./scans { Page }
import ./typical { Norms }
import ./unusual

fn findings_on(view: PageView, grouping: Grouping) -> List<Finding> {
  var findings = faults.find_faults(view).map(fault => Finding { fault })
  Explainer.new(view.scans, grouping, view.norms).add_causes(view, edit findings)
  findings
}

// Returns the causes of a page's streaks, which have to be the same once the page is turned.
fn streak_causes(width: Int, height: Int, has_ink: fn(Int, Int) -> Bool) -> List<Cause?> {
  pages = [page_where(width, height, has_ink), page_where(height, width, (x, y) => has_ink(y, x))]
  both = pages.map(page => {
    scans = scans_of(page)
    is_unusual = List.filled(scans.shape_count(), true)
    norms = Norms { width: 5, height: 7, rare_size: 1 }
    view = PageView { scans, page: scans.pages[0], is_unusual, norms }
    findings_on(view, groups.group_shapes(scans, 0)).map(finding => finding.cause)
  })

  expect both[0] == both[1]
  both[0]
}

fn black(spans: [(Int, Int)]) -> Cause? { :black(spans.map(((start, end)) => Span { start, end })) }

test "a streak's line is black if it has nine tenths of the streak's length, not the page's" {
  expect streak_causes(20, 70, (x, y) => (x == 5 and y < 40) or (x == 6 and y < 36))
    == [black([(5, 7)])]
  expect streak_causes(20, 70, (x, y) => (x == 5 and y < 40) or (x == 6 and y < 35))
    == [black([(5, 6)])]
  expect streak_causes(20, 70, (x, y) => (x == 5 and y < 41) or (x == 6 and y < 36))
    == [black([(5, 6)])]
}

test "only the streak's own mark counts" {
  // Column 7 has 38 black pixels, but most of them are other marks.
  expect streak_causes(20, 40, (x, y) => {
    x == 5 or (x == 6 and y == 0) or (x == 7 and y is not 1 | 20)
  }) == [black([(5, 6)])]
}

test "a streak inside a larger mark is black in just its own lines" {
  expect streak_causes(20, 40, (x, y) => x is 6 | 7 or (x == 8 and y < 39) or y == 0)
    == [black([(6, 8)])]
}

fn with_cut(page: Bitmap, cut: Cut) -> Bitmap {
  match cut.change {
    :lost => without_rows(page, cut.line, cut.count)
    :extra => with_extra_rows(page, cut.line, cut.count)
  }
}

fn last_page_findings(
  scans: Scans,
  grouping: Grouping,
  norms: Norms,
  margin: Margin = 0,
) -> List<Finding> {
  is_unusual = unusual.unusual_shapes(scans, grouping, norms)
  page = scans.pages[scans.pages.size - 1]
  findings_on(PageView { scans, page, is_unusual, norms, margin }, grouping)
}

// Each row of this letter starts at its left side, so no cut makes it fall apart.
const comb = "##### #.... ###.. ##... ####. #.... ###.."

test "on a crisp scan, doing what the cause says to a good page gives the damaged one" {
  good = typed_page(letters: [comb])
  made = Cut { count: each(1..5), change: each(Change.all), line: each(24..29) }
  if made.change is :lost and made.line + made.count > 29 { return }
  damaged = with_cut(good, made)
  scans = scans_of(damaged)
  grouping = groups.group_shapes(scans, 0)
  findings = last_page_findings(scans, grouping, Norms.of(scans, grouping, none))
  [some(:cut(cut, explained))] =
    findings.map(finding => finding.cause) else panic("there should be one band, with a cause")
  expect explained == 10 and with_cut(good, cut) == damaged
}

test "scores are added up exactly, even at the highest tolerance" {
  good = typed_page(letters: [comb])
  wide = page_where(8 * 200, 83, (x, y) => is_black(good, x % 8, y))
  made = Cut { count: 3, change: :lost, line: 25 }
  scans = scans_of(with_cut(wide, made))
  grouping = groups.group_shapes(scans, 1 << 56)
  findings = last_page_findings(scans, grouping, Norms.of(scans, grouping, none))
  expect findings.map(finding => finding.cause) == [some(:cut(made, 200))]
}

// Five lines of seven small letters, which may be set unevenly, with up to three faults. The page
// may have noise, a black edge or a streak.
fn damaged_page(letters: [Bitmap], edit rng: random.Rng) -> Bitmap {
  (noise, unevenness, bar) = ([0.0, 0.01][rng.below(2)], 1 + rng.below(2), rng.below(120))
  cells = List.filled_by(35, _ => (rng.below(letters.size), rng.below(unevenness)))
  var page = page_where(42, 45, (x, page_y) => {
    (nth, drop) = cells[page_y / 9 * 7 + x / 6]
    (letter, y) = (letters[nth], page_y % 9 - drop)
    is_inside = x % 6 < letter.width and 0 <= y < letter.height
    x == bar or (is_inside and is_black(letter, x % 6, y) != rng.chance(noise))
  })

  for _ in 0..1 + rng.below(3) {
    line = 9 * rng.below(3) + rng.below(5)
    page = with_cut(page, Cut { count: 1 + rng.below(3), change: Change.all[rng.below(2)], line })
  }

  page
}

// A damaged page after one or two others, with a tolerance and a size for rare groups.
fn damaged_scans(edit rng: random.Rng) -> (Scans, Grouping, Norms) {
  letters = List.filled_by(1 + rng.below(2), _ => {
    page_where(3 + rng.below(2), 4 + rng.below(3), (x, y) => x == 0 or y == 0 or rng.chance(0.5))
  })

  var scans = Scans.new()
  is_turned = rng.chance(0.5)
  for _ in 0..2 + rng.below(2) {
    page = damaged_page(letters, edit rng)
    add_page(edit scans, "", if is_turned { turned(page) } else { page })
  }

  grouping = groups.group_shapes(scans, rng.below(4))
  (scans, grouping, Norms.of(scans, grouping, if rng.chance(0.5) { 7 } else { none }))
}

fn plain_turn(shape: Shape, axis: Axis) -> Shape {
  if axis is :rows { return shape }
  var pixels = Set<(Int, Int)>()
  shape.each_pixel((x, y) => { pixels.add((y, x)) })
  drawings.largest_shape(page_where(shape.height, shape.width, (x, y) => pixels.has((x, y))))
}

fn plain_is_too_long(scans: Scans, page: Page, mark: Mark, norms: Norms, axis: Axis) -> Bool {
  height = plain_turn(scans.shape(mark.shape), axis).height
  (lines, letter) = if axis is :rows {
    (page.height, norms.height)
  } else {
    (page.width, norms.width)
  }

  height >= lines - height and height > 3 * letter
}

// The plain version tries every cause in the order that wins ties, and really cuts the shapes.
fn plain_cause(
  scans: Scans,
  grouping: Grouping,
  norms: Norms,
  margin: Margin,
  axis: Axis,
  band: Band,
) -> Cause {
  page = scans.pages[scans.pages.size - 1]
  is_unusual = unusual.unusual_shapes(scans, grouping, norms)
  usual = grouping.groups
    .filter(group => group.size > norms.rare_size)
    .map(group => plain_turn(scans.shape(group.representative), axis))
  marks = page.marks.filter_map(mark => {
    if model.plain_gap(scans, page, mark) < margin { return none }
    if plain_is_too_long(scans, page, mark, norms, axis) { return none }
    shape = plain_turn(scans.shape(mark.shape), axis)
    top = Int(if axis is :rows { mark.top } else { mark.left })
    is_counted = top < band.span.end and top + shape.height > band.span.start
    if is_counted and is_unusual[mark.shape] { (top, shape) } else { none }
  })

  expect marks.size == band.unusual
  (lines, letter) = if axis is :rows {
    (page.height, norms.height)
  } else {
    (page.width, norms.width)
  }

  var best = Cause.not_found, best_score = 0
  for count in 1..=(letter + 1) / 2 {
    for change in [Change.lost, Change.extra] {
      for line in 0..lines {
        distances = marks
          .filter_map(((top, shape)) => model.plain_fit(shape, usual, Cut {
            count,
            change,
            line: line - top,
          }))
          .filter(distance => distance <= grouping.tolerance)
        score = distances.sum(distance => grouping.tolerance + 1 - distance)
        if score <= best_score { continue }
        best_score = score
        is_enough = distances.size >= 3 and 3 * distances.size >= band.unusual
        best = if is_enough {
          :cut(Cut { count, change, line }, distances.size)
        } else {
          :not_found
        }
      }
    }
  }

  best
}

test "a band's cause is the best of all that could be tried" (seed: u32) {
  var rng = random.new(seed)
  (scans, grouping, norms) = damaged_scans(edit rng)
  for margin in [0, 1 + rng.below(8)] {
    for finding in last_page_findings(scans, grouping, norms, margin) {
      :cluster(axis, band) = finding.fault else continue
      if band.blank is none {
        expect finding.cause == plain_cause(scans, grouping, norms, margin, axis, band)
      } else {
        expect finding.cause is none
      }
    }
  }
}

test "a page's bands are those that it would have without the marks in its margin" (seed: u32) {
  var rng = random.new(seed)
  (scans, grouping, norms) = damaged_scans(edit rng)
  is_unusual = unusual.unusual_shapes(scans, grouping, norms)
  for page in scans.pages {
    margin = 1 + rng.below(8)
    marks = page.marks.filter(mark => model.plain_gap(scans, page, mark) >= margin)
    found = faults.find_faults(PageView { scans, page, is_unusual, norms, margin })
    cleared = Page { ..page, marks }
    without = faults.find_faults(PageView { scans, page: cleared, is_unusual, norms })
    expect found.filter(fault => fault is :cluster(_, _))
      == without.filter(fault => fault is :cluster(_, _))
  }
}

test "its bands on one axis are those that it would have without the marks that are too long" (
  seed: u32,
) {
  var rng = random.new(seed)
  (scans, grouping, norms) = damaged_scans(edit rng)
  is_unusual = unusual.unusual_shapes(scans, grouping, norms)
  for page in scans.pages {
    for axis in Axis.all {
      marks = page.marks.filter(mark => not plain_is_too_long(scans, page, mark, norms, axis))
      bands = [page, Page { ..page, marks }].map(tried => {
        faults.find_faults(PageView { scans, page: tried, is_unusual, norms })
          .filter(fault => fault is :cluster(_, _) and fault.axis() == axis)
      })

      expect bands[0] == bands[1]
    }
  }
}

test "causes only add their own lines, one under each streak and each band with ink" (seed: u32) {
  var rng = random.new(seed)
  (scans, grouping, norms) = damaged_scans(edit rng)
  margin = each(0, 2)
  expected = report.full(scans, grouping, norms, margin, 2, false).lines().flat_map(line => {
    has_cause = line.ends_with("marks are unusual") or line.ends_with("pixels long")
    var lines: List<Text> = [line]
    if has_cause { lines.push("a cause") }
    lines
  })

  expect report.full(scans, grouping, norms, margin, 2, true)
      .lines()
      .map(line => if line.starts_with("    cause: ") { "a cause" } else { "{line}" })
    == expected
}
