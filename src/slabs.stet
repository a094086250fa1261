// Finds a page's marks as its rows arrive, a slab of rows at a time. A slab is usually one line of
// text. Most of its marks are cut out by cells.stet, and the rest of its ink goes to separate.stet.
import ./catalog { Catalog }
import ./cells { Slab, Cutter, Found }
import ./packed
import ./raster { Side, words_per_row }
import ./separate { Runs }

// `shape` is a number in the catalog.
pub data Mark { left: u32, top: u32, shape: u32 }

// Returns the marks in the order that a reader going row by row would meet them. Each call of
// `next_row` adds a row's words to a list.
pub fn find_marks<E>(
  width: Side,
  height: Side,
  edit catalog: Catalog,
  next_row: fn(edit List<u64>) fails E,
) -> List<Mark> {
  stride = words_per_row(width)
  var cutter = Cutter.new(), runs = Runs.new(), found = List<Found>(), marks = List<Mark>()
  var words = List<u64>(), top = 0

  // An extra blank row ends the last slab.
  for y in 0..=height {
    if y < height { next_row(edit words) } else { words.grow_by(stride, 0) }
    inked = count_inked(words.last_items(stride))
    if not ends_slab(y + 1 - top, inked, stride, runs) { continue }
    if top == y {
      if inked > 0 { runs.add_row(y, words) }
    } else {
      words.push(0)
      slab = Slab { words, stride, top, height: y + 1 - top, has_ink_above: not runs.is_empty() }
      cutter.cut(slab, edit catalog, edit found)
      if not cutter.rest.is_empty() {
        for row in 0..slab.height { runs.add_row(top + row, cutter.rest.chunk(row, stride)) }
      }
    }

    if inked == 0 {
      runs.take_marks((left, row, shape) => {
        found.push(Found {
          left,
          top: row,
          first: u32(left + shape.first_column()),
          shape: catalog.add(shape),
        })
      })

      found.sort_by_int(mark => Int(mark.top) * width + mark.first)
      for mark in found {
        marks.push(Mark { left: mark.left, top: mark.top, shape: mark.shape })
      }

      found.clear()
    }

    words.clear()
    top = y + 1
  }

  marks.shrink_to_fit()
  marks
}

// A slab could end anywhere, but it's quickest where that cuts through few marks. A streak or a
// frame leaves no row blank, so once a mark has been cut, a row with little ink will do.
inline fn ends_slab(height: Int, inked_words: Int, stride: Int, runs: Runs) -> Bool {
  inked_words == 0
    or height == packed.max_side
    or (not runs.is_empty() and inked_words <= 1 + stride / 16)
}

simd fn count_inked(words: [u64]) -> Int {
  var count = 0
  for word in words { count += Int(word != 0) }
  count
}
