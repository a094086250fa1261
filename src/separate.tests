import random
import ./drawings { Bitmap, is_black, page_of, page_where }
import ./model { each_mark }

type Pixel = (Int, Int)

data PlainMark { left: Int, top: Int, width: Int, height: Int, holes: Int, pixels: List<Pixel> }

fn marks_of(page: Bitmap) -> List<PlainMark> {
  var marks = List<PlainMark>()
  each_mark(page, (left, top, shape) => {
    var pixels = List<Pixel>()
    shape.each_pixel((x, y) => pixels.push((left + x, top + y)))
    expect shape.ink == pixels.size
    marks.push(PlainMark {
      left,
      top,
      width: shape.width,
      height: shape.height,
      holes: shape.holes,
      pixels: pixels.sorted(),
    })
  })

  marks
}

// Splits the pixels into connected areas, by flooding from each in turn.
fn areas(pixels: [Pixel], joins_at_corners: Bool) -> List<List<Pixel>> {
  var dry = Set.of(pixels), found = List<List<Pixel>>()
  for seed in pixels {
    if not dry.has(seed) { continue }
    dry.swap_remove(seed)
    var area: List<Pixel> = [seed], next = 0
    while area.get(next) is some((x, y)) {
      next += 1
      for dx in -1..=1 {
        for dy in -1..=1 {
          if (joins_at_corners or dx * dy == 0) and dry.has((x + dx, y + dy)) {
            dry.swap_remove((x + dx, y + dy))
            area.push((x + dx, y + dy))
          }
        }
      }
    }

    found.push(area.sorted())
  }

  found
}

fn rectangle(left: Int, top: Int, width: Int, height: Int) -> List<Pixel> {
  List.filled_by(width * height, i => (left + i % width, top + i / width))
}

fn plain_marks(page: Bitmap) -> List<PlainMark> {
  ink = rectangle(0, 0, page.width, page.height).filter(((x, y)) => is_black(page, x, y))
  areas(ink, true).map(pixels => {
    columns = pixels.map(pixel => pixel.0).sorted()
    rows = pixels.map(pixel => pixel.1).sorted()
    (left, width) = (columns[0], columns[columns.size - 1] - columns[0] + 1)
    (top, height) = (rows[0], rows[rows.size - 1] - rows[0] + 1)
    own = Set.of(pixels)
    white = rectangle(left - 1, top - 1, width + 2, height + 2).filter(pixel => not own.has(pixel))
    PlainMark { left, top, width, height, holes: areas(white, false).size - 1, pixels }
  })
}

fn holes_of(drawing: Str) -> List<Int> { marks_of(page_of(drawing)).map(mark => mark.holes) }

test holes_of {
  "..."                           => []
  "#.#"                           => [0, 0]
  "#. .#"                         => [0]
  "#.# #.# ###"                   => [0]
  ".#. #.# .#."                   => [1]
  "### #.# ### #.# ###"           => [2]
  "#### #.## ##.# ####"           => [2]
  "##### #...# #.#.# #...# #####" => [1, 0]
}

test "every page of 4 by 3 pixels is separated as flooding would" {
  for bits in 0..1 << 12 {
    page = page_where(4, 3, (x, y) => (bits >> (4 * y + x)) & 1 == 1)
    expect marks_of(page) == plain_marks(page)
  }
}

test "random pages are separated as flooding would, across words and strips" (seed: u32) {
  var rng = random.new(seed)
  width = [20, 62, 63, 64, 65, 128, 190][rng.below(7)]
  darkness = [0.2, 0.45, 0.6, 0.99][rng.below(4)]
  page = page_where(width, 1 + 400 / width, (_, _) => rng.chance(darkness))
  expect marks_of(page) == plain_marks(page)
}

test "a long diagonal takes one piece for each row" {
  each_mark(page_where(300, 300, (x, y) => x == y), (_, _, shape) => {
    expect shape.pieces.size == 300
  })
}
