// Reading, separating and comparing in their slow and obvious forms.
import ./cuts { Cut }
import ./drawings { Bitmap }
import ./netpbm { Threshold }
import ./raster { words_per_row }
import ./scans { Page, Scans }
import ./separate { Runs }
import ./shape { Shape }
import ./slabs { Mark }

// Reads the page that a whole file starts with. Also returns the rest, which is empty after the
// last.
pub fn read_page(input: [u8], threshold: Threshold = 50) -> (Bitmap, [u8]) {
  (header, used) = netpbm.read_header(input)
  var rest = input[used..], words = List<u64>()
  for _ in 0..header.height {
    rest = rest[netpbm.read_row(rest, header, threshold, edit words)..]
  }

  (Bitmap { width: header.width, height: header.height, words }, rest[netpbm.read_blanks(rest)..])
}

// Separates a whole page by its runs.
pub fn each_mark(page: Bitmap, visit: fn(u32, u32, Shape)) {
  var runs = Runs.new()
  for y in 0..page.height {
    runs.add_row(y, page.words.chunk(y, words_per_row(page.width)))
  }

  runs.take_marks(visit)
}

// Returns the fewest lines that are between any of a mark's black pixels and a side of its page.
pub fn plain_gap(scans: Scans, page: Page, mark: Mark) -> Int {
  var gaps = List<Int>()
  scans.shape(mark.shape).each_pixel((x, y) => {
    (column, row) = (mark.left + x, mark.top + y)
    gaps.extend([column, row, page.width - 1 - column, page.height - 1 - row])
  })

  gaps.min() else panic("a mark has ink")
}

fn pixels_of(shape: Shape, right: Int, down: Int) -> Set<(Int, Int)> {
  var pixels = Set<(Int, Int)>()
  shape.each_pixel((x, y) => { pixels.add((x + right, y + down)) })
  pixels
}

pub fn plain_distance(a: Shape, b: Shape) -> Int? {
  var counts = List<Int>()
  for right in -1..=1 {
    for down in -1..=1 {
      if (right + b.width - a.width).abs() > 1 or (down + b.height - a.height).abs() > 1 {
        continue
      }

      (under, over) = (pixels_of(a, 0, 0), pixels_of(b, right, down))
      counts.push(under.difference(over).size + over.difference(under).size)
    }
  }

  counts.min()
}

// Takes out `count` rows from `first` on. The shape closes up, and keeps its width.
fn without_rows(shape: Shape, first: Int, count: Int) -> Shape {
  var cut = Shape { ..Shape.blank(), width: shape.width, height: shape.height - count }
  shape.each_pixel((x, y) => {
    if y < first { cut.add_run(u32(y), u32(x), u32(x + 1)) }
    if y >= first + count { cut.add_run(u32(y - count), u32(x), u32(x + 1)) }
  })

  cut
}

// Returns a mark's least distance from any of the usual shapes, once a cut is really made.
pub fn plain_fit(mark: Shape, usual: [Shape], cut: Cut) -> Int? {
  if cut.line < 1 or cut.line >= mark.height { return none }
  distances = usual.filter_map(other => {
    (tall, short) = if cut.change is :lost { (other, mark) } else { (mark, other) }
    if cut.line + cut.count >= tall.height { return none }
    if (tall.height - cut.count - short.height).abs() > 2 { return none }
    plain_distance(without_rows(tall, cut.line, cut.count), short)
  })

  distances.min()
}
