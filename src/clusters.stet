// Finds the bands of a page where unusual marks cluster. The same code serves for rows and for
// columns, so it calls either a line.
import ./axes { Span }

// Fewer unusual marks than this are never a cluster, however clean the rest of the page is.
const min_unusual = 3

// A line is reported if chance would give one as bad on fewer than one page in this many.
const pages_per_false_alarm = 20

// Bands with no more than this many lines between them are one, since a blank line splits its
// marks.
const max_gap = 4

// The lines that one mark crosses.
pub data Extent { span: Span, is_unusual: Bool }

// `marks` counts those that reach into the band. `blank` is its first stretch that none crosses.
pub data Band { span: Span, marks: Size, unusual: Size, blank: Span? }

// `letter_size` is how many lines a typical mark crosses.
pub fn find_bands(line_count: Size, letter_size: Size, extents: [Extent]) -> List<Band> {
  proved require every extent in extents { extent.span.start < extent.span.end }
  claim every band in result {
    band.marks == extents.count(extent => extent.span.overlaps(band.span))
      and band.unusual
        == extents.count(extent => extent.is_unusual and extent.span.overlaps(band.span))
  }

  unusual = Tally.new(line_count, extents, extent => extent.is_unusual)
  if unusual.most_on_one_line() < min_unusual { return [] }
  all = Tally.new(line_count, extents, _ => true)
  page = Span { start: 0, end: line_count }
  whole = Share { unusual: unusual.count(page), marks: all.count(page) }

  // A row that only crosses the tails of q and j would look bad in any text where those are rare.
  // So each line's unusual marks are set against all the marks of the busiest line near it.
  crossings = List.filled_by(line_count, start => all.count(Span { start, end: start + 1 }))
  var spans = List<Span>()
  for start, marks in largest_within(letter_size, crossings) {
    invariant every span in spans { span.start < span.end <= start }

    line = Span { start, end: start + 1 }
    here = Share { unusual: unusual.count(line), marks }
    if not is_cluster(here, whole, line_count) { continue }
    if edit spans.last() is some(last) and start - last.end <= max_gap {
      last.end = line.end
    } else {
      spans.push(line)
    }
  }

  prove every span in spans {
    all.count(span) == extents.count(extent => extent.span.overlaps(span))
  } by {
    overlaps_by_ends(extents, span, _ => true)
  }

  prove every span in spans {
    unusual.count(span) == extents.count(extent => extent.is_unusual and extent.span.overlaps(span))
  } by {
    overlaps_by_ends(extents, span, extent => extent.is_unusual)
  }

  spans.map(span => Band {
    span,
    marks: all.count(span),
    unusual: unusual.count(span),
    blank: all.first_blank(span),
  })
}

// Returns the largest value within `reach` places of each.
fn largest_within(reach: Size, values: [Size]) -> List<Size> {
  // The places in the window whose values are larger than all those after them.
  var peaks = Deque<Int>(), next = 0
  List.filled_by(values.size, at => {
    while next < values.size and next <= at + reach {
      while peaks.last() is some(peak) and values[peak] <= values[next] { peaks.pop_back() }
      peaks.push_back(next)
      next += 1
    }

    if peaks[0] < at - reach { peaks.pop_front() }
    values[peaks[0]]
  })
}

data Share { unusual: Size, marks: Size }

// Whether a line has too many unusual marks to be explained by their rate on the rest of the page.
fn is_cluster(line: Share, page: Share, line_count: Size) -> Bool {
  if line.unusual < min_unusual { return false }
  rate = F64(line.unusual) / F64(line.marks)

  // Adding a mark of each kind keeps this from being 0 or undefined.
  background = F64(page.unusual - line.unusual + 1) / F64(page.marks - line.marks + 2)
  if rate <= background { return false }

  // By Chernoff's bound, the chance of such a rate is at most e to the minus this.
  var surprise = F64(line.unusual) * (rate / background).ln()
  usual = line.marks - line.unusual
  if usual > 0 {
    surprise += F64(usual) * ((1.0 - rate) / (1.0 - background)).ln()
  }

  surprise > F64(pages_per_false_alarm * line_count).ln()
}

// Running totals that count the marks in any span at once. Item i of each list counts those that
// have begun, or have ended, before line i.
type Tally { begun: List<Size>, ended: List<Size> }

fn Tally.new(line_count: Size, extents: [Extent], is_counted: pure fn(Extent) -> Bool) -> Tally {
  claim result.begun.size == line_count + 1 and result.ended.size == line_count + 1
  claim every line in 0..=line_count {
    result.begun[line] == extents.count(extent => is_counted(extent) and extent.span.start < line)
      and result.ended[line]
        == extents.count(extent => is_counted(extent) and extent.span.end <= line)
  }

  var begun = List<Size>.filled(line_count + 1, 0), ended = List<Size>.filled(line_count + 1, 0)
  for done, extent in extents {
    invariant every line in 0..=line_count {
      begun[line] == extents[..done].count(each => is_counted(each) and each.span.start + 1 == line)
        and ended[line] == extents[..done].count(each => is_counted(each) and each.span.end == line)
    }

    if not is_counted(extent) { continue }
    begun[extent.span.start + 1] += 1
    ended[extent.span.end] += 1
  }

  spec (starts, ends) = (begun, ended)
  for line in 0..line_count {
    invariant every later in line + 1..=line_count {
      begun[later] == starts[later] and ended[later] == ends[later]
    }

    invariant every done in 0..=line {
      begun[done] == extents.count(each => is_counted(each) and each.span.start < done)
        and ended[done] == extents.count(each => is_counted(each) and each.span.end <= done)
    }

    begun[line + 1] += begun[line]
    ended[line + 1] += ended[line]
  }

  Tally { begun, ended }
}

fn Tally.count(self, span: Span) -> Size { @begun[span.end] - @ended[span.start] }

fn Tally.most_on_one_line(self) -> Size {
  var most = 0
  for start in 0..@begun.size - 1 { most = max(most, @count(Span { start, end: start + 1 })) }
  most
}

fn Tally.first_blank(self, span: Span) -> Span? {
  for start in span.start..span.end {
    var end = start
    while end < span.end and @count(Span { start, end: end + 1 }) == 0 { end += 1 }
    if end > start { return Span { start, end } }
  }

  none
}

// The marks that reach into a span are those that begin before its end, less those that have ended
// by its start.
proof fn overlaps_by_ends(extents: [Extent], span: Span, is_counted: fn(Extent) -> Bool) {
  require span.start < span.end, every extent in extents { extent.span.start < extent.span.end }
  claim extents.count(extent => is_counted(extent) and extent.span.overlaps(span))
    == extents.count(extent => is_counted(extent) and extent.span.start < span.end)
      - extents.count(extent => is_counted(extent) and extent.span.end <= span.start)
}
