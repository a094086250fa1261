// Tests write pages as drawings, with a # for a black pixel, a period for a white one, and a space
// or a newline between rows.
import ./bitmap { Bitmap, words_per_row }
import ./scans { Scans }
import ./separate
import ./shape { Shape }

pub fn is_black(page: Bitmap, x: Int, y: Int) -> Bool {
  (page.words[y * words_per_row(page.width) + x / 64] >> (x % 64)) & 1 == 1
}

pub fn page_where(width: Int, height: Int, has_ink: fn(Int, Int) -> Bool) -> Bitmap {
  stride = words_per_row(width)
  var words = List.filled(stride * height, u64(0))
  for y in 0..height {
    for x in 0..width {
      if has_ink(x, y) { words[y * stride + x / 64] |= u64(1) << (x % 64) }
    }
  }

  Bitmap { width, height, words }
}

pub fn page_of(drawing: Str) -> Bitmap {
  rows = drawing.words().list()
  page_where(rows[0].size, rows.size, (x, y) => rows[y][x] == '#')
}

pub fn plain_pbm(page: Bitmap) -> Text {
  var text = "P1\n{page.width} {page.height}\n"
  for y in 0..page.height {
    for x in 0..page.width {
      text.push(if is_black(page, x, y) { '1' } else { '0' })
    }

    text.push('\n')
  }

  text
}

pub fn largest_shape(page: Bitmap) -> Shape {
  var largest = Shape.blank()
  separate.each_mark(page, (_, _, shape) => if shape.ink > largest.ink { largest = shape })
  largest
}

pub fn shape_of(drawing: Str) -> Shape { largest_shape(page_of(drawing)) }

pub fn scans_of(page: Bitmap) -> Scans {
  var scans = Scans.new()
  scans.add_page("", page)
  scans
}
