import random

// 30 lines of text with 40 letters each. Each is 10 rows tall, and there's one every 20 rows.
fn text_where(is_unusual: fn(Int, Int) -> Bool) -> List<Extent> {
  List.filled_by(30 * 40, i => Extent {
    span: Span { start: 20 * (i / 40), end: 20 * (i / 40) + 10 },
    is_unusual: is_unusual(i / 40, i % 40),
  })
}

fn spans_found(extents: [Extent]) -> List<(Int, Int)> {
  find_bands(600, 10, extents).map(band => (band.span.start, band.span.end))
}

test "any one damaged line of text is found, even among scattered unusual marks" (seed: u32) {
  var rng = random.new(seed)
  damaged = rng.below(30)
  extents = text_where((line, letter) => line == damaged or (line + letter) % 10 == 0)
  span = Span { start: 20 * damaged, end: 20 * damaged + 10 }
  expect find_bands(600, 10, extents) == [Band { span, marks: 40, unusual: 40, blank: none }]
}

test "damage to every other line is found" {
  expect spans_found(text_where((line, _) => line % 2 == 0)).size == 15
}

test "unusual marks that are scattered at random seldom look like a cluster" {
  var rng = random.new(1), alarms = 0
  for page in 0..100 {
    rate = [0.002, 0.02, 0.1, 0.4][page % 4]
    alarms += spans_found(text_where((_, _) => rng.chance(rate))).size
  }

  expect alarms <= 2
}

test "a page has no cluster if it's blank, or if all of its marks or none are unusual" {
  is_unusual = each(false, true)
  expect spans_found(text_where((_, _) => is_unusual)).is_empty()
  expect spans_found([]).is_empty()
}

test "on a clean page, a few unusual marks are a cluster, but never just two" {
  expect spans_found(text_where((line, letter) => line == 1 and letter < 2)).is_empty()
  expect spans_found(text_where((line, letter) => line == 1 and letter < 4)) == [(20, 30)]
}

test "the tails of rare letters aren't a cluster" {
  var extents = text_where((_, letter) => letter < 6)
  for edit extent in extents {
    if extent.is_unusual { extent.span.end += 4 }
  }

  expect spans_found(extents).is_empty()
}

test "the halves of a line of text are one band, with the blank rows between them" {
  var extents = text_where((line, _) => line == 2)
  for i in 80..120 {
    extents[i].span.end = 44
    extents.push(Extent { span: Span { start: 46, end: 50 }, is_unusual: true })
  }

  blank = Span { start: 44, end: 46 }
  expect find_bands(600, 10, extents)
    == [Band { span: Span { start: 40, end: 50 }, marks: 80, unusual: 80, blank }]
}

test "largest_within matches a plain version" (reach: u8, bytes: List<u8>) {
  values: List<Size> = bytes.map(byte => byte)
  near = Int(reach) % 6
  for at, largest in largest_within(near, values) {
    expect values[max(at - near, 0)..min(at + near + 1, values.size)].max() == largest
  }
}
