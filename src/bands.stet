// Finds a page's marks as its rows arrive. No mark crosses a blank row, so only the band of rows
// since the last blank one is kept, which is usually one line of text.
import ./bitmap { Bitmap, Side }
import ./catalog { Catalog }
import ./separate

// `shape` is a number in the catalog.
pub data Mark { left: u32, top: u32, shape: u32 }

// Returns the marks in the order that a reader going row by row would meet them. Each call of
// `next_row` adds a row's words to a list.
pub fn find_marks<E>(
  width: Side,
  height: Side,
  edit catalog: Catalog,
  next_row: fn(edit List<u64>) fails E,
) -> List<Mark> {
  var marks = List<Mark>(), band = Bitmap { width, height, words: [] }, top = 0
  for y in 0..=height {
    start = band.words.size
    if y < height { next_row(edit band.words) }
    if has_ink(band.words[start..]) { continue }
    if top < y {
      band.words.truncate(start)
      band.height = y - top
      separate.each_mark(band, (left, row, shape) => {
        marks.push(Mark { left, top: u32(top + row), shape: catalog.add(shape) })
      })
    }

    band.words.clear()
    top = y + 1
  }

  marks.shrink_to_fit()
  marks
}

simd fn has_ink(words: [u64]) -> Bool {
  var any = u64(0)
  for word in words { any |= word }
  any != 0
}
