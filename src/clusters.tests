import random

// 30 lines of text with 40 letters each. Each is 10 rows tall, and there's one every 20 rows.
fn text_where(is_unusual: fn(Int, Int) -> Bool) -> List<Extent> {
  List.filled_by(30 * 40, i => Extent {
    span: Span { start: 20 * (i / 40), end: 20 * (i / 40) + 10 },
    is_unusual: is_unusual(i / 40, i % 40),
  })
}

fn spans_found(extents: [Extent]) -> List<(Int, Int)> {
  find_bands(600, 10, extents).map(band => (band.span.start, band.span.end))
}

test "any one damaged line of text is found, even among scattered unusual marks" (seed: u32) {
  var rng = random.new(seed)
  damaged = rng.below(30)
  extents = text_where((line, letter) => line == damaged or (line + letter) % 10 == 0)
  span = Span { start: 20 * damaged, end: 20 * damaged + 10 }
  expect find_bands(600, 10, extents) == [Band { span, marks: 40, unusual: 40, blank: none }]
}

test "damage to every other line is found" {
  expect spans_found(text_where((line, _) => line % 2 == 0)).size == 15
}

test "unusual marks that are scattered at random seldom look like a cluster" {
  var rng = random.new(1), alarms = 0
  for page in 0..100 {
    rate = [0.002, 0.02, 0.1, 0.4][page % 4]
    alarms += spans_found(text_where((_, _) => rng.chance(rate))).size
  }

  expect alarms <= 2
}

test "a page has no cluster if it's blank, or if all of its marks or none are unusual" {
  is_unusual = each(false, true)
  expect spans_found(text_where((_, _) => is_unusual)).is_empty()
  expect spans_found([]).is_empty()
}

test "on a clean page, a few unusual marks are a cluster, but never just two" {
  expect spans_found(text_where((line, letter) => line == 1 and letter < 2)).is_empty()
  expect spans_found(text_where((line, letter) => line == 1 and letter < 4)) == [(20, 30)]
}

test "the tails of rare letters aren't a cluster" {
  var extents = text_where((_, letter) => letter < 6)
  for edit extent in extents {
    if extent.is_unusual { extent.span.end += 4 }
  }

  expect spans_found(extents).is_empty()
}

test "the halves of a line of text are one band, with the blank rows between them" {
  var extents = text_where((line, _) => line == 2)
  for i in 80..120 {
    extents[i].span.end = 44
    extents.push(Extent { span: Span { start: 46, end: 50 }, is_unusual: true })
  }

  blank = Span { start: 44, end: 46 }
  expect find_bands(600, 10, extents)
    == [Band { span: Span { start: 40, end: 50 }, marks: 80, unusual: 80, blank }]
}

test "largest_within matches a plain version" (reach: u8, bytes: List<u8>) {
  values: List<Size> = bytes.map(byte => byte)
  near = Int(reach) % 6
  for at, largest in largest_within(near, values) {
    expect values[max(at - near, 0)..min(at + near + 1, values.size)].max() == largest
  }
}

// A clean page with a mark on every line, and unusual ones that each cross just one of these.
fn spans_around(lines: [Int]) -> List<(Int, Int)> {
  usual =
    List.filled_by(600, start => Extent { span: Span { start, end: start + 1 }, is_unusual: false })
  spans_found(
    usual + lines.map(start => Extent { span: Span { start, end: start + 1 }, is_unusual: true })
  )
}

test "three unusual marks on one line are enough, even at the page's edge" {
  line = each(0, 300, 599)
  expect spans_around([line, line]).is_empty()
  expect spans_around([line, line, line]) == [(line, line + 1)]
}

test "bands are joined across four lines, but not five" {
  expect spans_around([10, 10, 10, 10, 15, 15, 15, 15]) == [(10, 16)]
  expect spans_around([10, 10, 10, 10, 16, 16, 16, 16]) == [(10, 11), (16, 17)]
}

test "a line is blamed once chance would give it on fewer than one page in twenty" {
  // The rest of the page has one unusual mark in ten, so five in a row come once in 100,000 lines.
  (line, page) = (Share { unusual: 5, marks: 5 }, Share { unusual: 14, marks: 103 })
  expect is_cluster(line, page, 4999)
  expect not is_cluster(line, page, 5001)
}

fn crosses(extent: Extent, span: Span) -> Bool {
  extent.span.start < span.end and span.start < extent.span.end
}

// The plain version counts the marks on each line one by one.
fn plain_bands(line_count: Int, letter_size: Int, extents: [Extent]) -> List<Band> {
  unusual = extents.filter(extent => extent.is_unusual)
  lines = List.filled_by(line_count, start => Span { start, end: start + 1 })
  marks = lines.map(line => extents.count(extent => crosses(extent, line)))
  page = Share { unusual: unusual.size, marks: extents.size }
  blamed = lines.filter(line => {
    busiest = marks[max(line.start - letter_size, 0)..min(line.end + letter_size, line_count)].max()
    here = Share { unusual: unusual.count(extent => crosses(extent, line)), marks: busiest else 0 }
    is_cluster(here, page, line_count)
  })

  firsts = blamed.filter(line => not blamed.any(other => 0 < line.start - other.start <= 5))
  lasts = blamed.filter(line => not blamed.any(other => 0 < other.start - line.start <= 5))
  List.filled_by(firsts.size, at => {
    span = Span { start: firsts[at].start, end: lasts[at].end }
    blank = marks[span.start..span.end].find(0).map(offset => {
      start = span.start + offset
      Span { start, end: start + (marks[start..].find_where(count => count > 0) else 0) }
    })

    Band {
      span,
      marks: extents.count(extent => crosses(extent, span)),
      unusual: unusual.count(extent => crosses(extent, span)),
      blank,
    }
  })
}

test "the bands are the plain version's, for marks of any size in any order" (seed: u32) {
  var rng = random.new(seed)
  (line_count, tallest) = (10 + rng.below(70), 1 + rng.below(6))
  damaged = List.filled_by(3, _ => rng.below(line_count))
  extents = List.filled_by(rng.below(200), _ => {
    is_damaged = rng.chance(0.2)
    start = if is_damaged { damaged[rng.below(3)] } else { rng.below(line_count) }
    span = Span { start, end: min(start + 1 + rng.below(tallest), line_count) }
    Extent { span, is_unusual: is_damaged or rng.chance(0.03) }
  })

  expect find_bands(line_count, tallest, extents) == plain_bands(line_count, tallest, extents)
}
