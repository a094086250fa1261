// Tests write pages as drawings, with a # for a black pixel, a period for a white one, and a space
// or a newline between rows.
import random
import ./model
import ./raster { Side, words_per_row }
import ./scans { Scans }
import ./shape { Shape }

// A whole page, with one packed row after another. The command itself never holds one.
pub data Bitmap { width: Side, height: Side, words: List<u64> }

pub fn is_black(page: Bitmap, x: Int, y: Int) -> Bool {
  (page.words[y * words_per_row(page.width) + x / 64] >> (x % 64)) & 1 == 1
}

pub fn page_where(width: Int, height: Int, has_ink: fn(Int, Int) -> Bool) -> Bitmap {
  stride = words_per_row(width)
  var words = List.filled(stride * height, u64(0))
  for y in 0..height {
    for x in 0..width {
      if has_ink(x, y) { words[y * stride + x / 64] |= u64(1) << (x % 64) }
    }
  }

  Bitmap { width, height, words }
}

pub fn page_of(drawing: Str) -> Bitmap {
  rows = drawing.words().list()
  page_where(rows[0].size, rows.size, (x, y) => rows[y][x] == '#')
}

pub fn plain_pbm(page: Bitmap) -> Text {
  var text = "P1\n{page.width} {page.height}\n"
  for y in 0..page.height {
    for x in 0..page.width {
      text.push(if is_black(page, x, y) { '1' } else { '0' })
    }

    text.push('\n')
  }

  text
}

// The padding is black, since a reader has to ignore it.
pub fn raw_pbm(page: Bitmap) -> List<u8> {
  var file = concat(["P4\n{page.width} {page.height}\n"])
  for y in 0..page.height {
    for first in 0..page.width by 8 {
      var byte = u8(0)
      for x in first..first + 8 {
        byte = 2 * byte + u8(Int(x >= page.width or is_black(page, x, y)))
      }

      file.push(byte)
    }
  }

  file
}

pub fn largest_shape(page: Bitmap) -> Shape {
  var largest = Shape.blank()
  model.each_mark(page, (_, _, shape) => if shape.ink > largest.ink { largest = shape })
  largest
}

pub fn shape_of(drawing: Str) -> Shape { largest_shape(page_of(drawing)) }

pub fn add_page(edit scans: Scans, file: Str, page: Bitmap) {
  var y = 0
  scans.add_page(file, page.width, page.height, (edit words) => {
    words.extend(page.words.chunk(y, words_per_row(page.width)))
    y += 1
  })
}

pub fn scans_of(page: Bitmap) -> Scans {
  var scans = Scans.new()
  add_page(edit scans, "", page)
  scans
}

pub const letter_e = ".###. #...# #...# ##### #.... #...# .###."

// Lines of letters in cells of 8 by 10 pixels, the first of which is `indent` pixels from the top
// and from the left. Each line starts one letter later.
pub fn typed_page(
  width: Int = 83,
  height: Int = 83,
  indent: Int = 3,
  across: Int = 10,
  down: Int = 8,
  letters: [Str] = [letter_e],
) -> Bitmap {
  glyphs = letters.map(letter => page_of(letter))
  page_where(width, height, (page_x, page_y) => {
    (x, y) = (page_x - indent, page_y - indent)
    if not (0 <= x < 8 * across and 0 <= y < 10 * down) { return false }
    glyph = glyphs[(x / 8 + y / 10) % glyphs.size]
    x % 8 < glyph.width and y % 10 < glyph.height and is_black(glyph, x % 8, y % 10)
  })
}

const noisy_scan: [u8] = embed "samples/noisy.pbm"
const rings_scan: [u8] = embed "samples/rings.pbm"

// Six lines of ten blocks with very ragged sides. The third line has lost four rows.
pub fn noisy_page() -> Bitmap { model.read_page(noisy_scan).0 }

// Ten lines of ten rings with somewhat rough outlines. The fifth line has lost five rows.
pub fn rings_page() -> Bitmap { model.read_page(rings_scan).0 }

pub fn with_ink(page: Bitmap, has_ink: fn(Int, Int) -> Bool) -> Bitmap {
  page_where(page.width, page.height, (x, y) => has_ink(x, y) or is_black(page, x, y))
}

pub fn cropped(page: Bitmap, left: Int, top: Int, width: Int, height: Int) -> Bitmap {
  page_where(width, height, (x, y) => is_black(page, left + x, top + y))
}

pub fn without_rows(page: Bitmap, first: Int, count: Int = 1) -> Bitmap {
  page_where(page.width, page.height - count, (x, y) => {
    is_black(page, x, if y < first { y } else { y + count })
  })
}

pub fn without_columns(page: Bitmap, first: Int, count: Int = 1) -> Bitmap {
  turned(without_rows(turned(page), first, count))
}

pub fn with_extra_rows(page: Bitmap, row: Int, count: Int) -> Bitmap {
  page_where(
    page.width,
    page.height + count,
    (x, y) => is_black(page, x, min(y, max(y - count, row))),
  )
}

// Adds white rows at the bottom, so that the page has the same marks without being a copy.
pub fn padded(page: Bitmap, rows: Int) -> Bitmap {
  page_where(page.width, page.height + rows, (x, y) => y < page.height and is_black(page, x, y))
}

pub fn turned(page: Bitmap) -> Bitmap {
  page_where(page.height, page.width, (x, y) => is_black(page, y, x))
}

pub fn with_blank_row(page: Bitmap, row: Int) -> Bitmap {
  page_where(page.width, page.height, (x, y) => y != row and is_black(page, x, y))
}

pub fn with_repeated_column(page: Bitmap, column: Int) -> Bitmap {
  page_where(page.width + 1, page.height, (x, y) => is_black(page, x - Int(x > column), y))
}

// A row of copies of up to three random letters, each in a cell of this size. Every copy has a few
// pixels of its own, and those on the cell's border move its bounding box.
pub fn noisy_copies(width: Int, height: Int, count: Int, edit rng: random.Rng) -> Bitmap {
  bars =
    List.filled_by(1 + rng.below(3), _ => (1 + rng.below(width - 2), 1 + rng.below(height - 2)))
  page_where(count * (width + 1), height, (page_x, y) => {
    x = page_x % (width + 1)
    (column, row) = bars[page_x / (width + 1) % bars.size]
    is_border = x == 0 or y == 0 or x == width - 1 or y == height - 1
    off_stroke = min((x - column).abs(), (y - row).abs())
    if x == width or off_stroke > 1 { return false }
    if is_border { rng.chance(0.3) } else { off_stroke == 0 or rng.below(width + height) > 2 }
  })
}

// Sizes for those cells, around the edges of pitches, words, vectors and what can be packed.
pub const cell_sizes: List<(Int, Int)> = [
  (5, 5),
  (10, 9),
  (22, 25),
  (63, 9),
  (66, 5),
  (130, 4),
  (254, 5),
  (5, 254),
]
