// The quick way to separate marks, which works for those that stand apart, as letters do.
//
// Blank columns cut a slab into cells, and blank rows cut a cell into parts. A part is one mark if
// a flood from its first pixel reaches all of its ink. Any other part is left for separate.stet.
import ./catalog { Catalog }
import ./flood { Flood, lane_count, strip_step }
import ./packed
import ./separate { each_run }

// The rows of a page from `top` on, packed as raster.stet says, and followed by one spare word.
pub data Slab { words: [u64], stride: Size, top: Size, height: Size, has_ink_above: Bool }

// A mark, with the column of the first pixel in its top row. `shape` is a number in the catalog.
pub data Found { left: u32, top: u32, first: u32, shape: u32 }

// The columns left..right, which are in the lanes from `lane` on.
data Cell { left: Int, right: Int, lane: Int }

fn Cell.lanes(self) -> Int { (@right - @left).ceil_div(strip_step) }

// `rest` has the words of the last slab without the marks that were cut out. It's empty if that
// leaves no ink.
pub type Cutter {
  pub readonly rest: List<u64> = [],
  flood: Flood = Flood.new(),
  cells: List<Cell> = [],
}

pub fn Cutter.new() -> Cutter { Cutter {} }

// A mark that reaches the slab's last row isn't cut out, since it may go on below. Nor is one in
// its first row, if there's ink above.
pub fn Cutter.cut(edit self, slab: Slab, edit catalog: Catalog, edit found: List<Found>) {
  @rest.clear()
  var lane = 0
  each_run(inked_columns(slab), (left, right) => {
    if right - left > packed.max_side {
      return leave(slab, left, right, 0, slab.height, edit @rest)
    }

    var cell = Cell { left, right, lane }
    if lane + cell.lanes() > lane_count {
      @cut_cells(slab, edit catalog, edit found)
      cell.lane = 0
    }

    @cells.push(cell)
    lane = cell.lane + cell.lanes()
  })

  if lane > 0 { @cut_cells(slab, edit catalog, edit found) }
}

simd fn inked_columns(slab: Slab) -> List<u64> {
  var columns = List.filled(slab.stride, u64(0))
  for row in 0..slab.height {
    for at, word in slab.words.chunk(row, columns.size) { columns[at] |= word }
  }

  columns
}

simd fn Cutter.cut_cells(edit self, slab: Slab, edit catalog: Catalog, edit found: List<Found>) {
  @flood.clear(slab.height)
  for cell in @cells {
    for strip in 0..cell.lanes() {
      left = cell.left + strip * strip_step
      mask = u64.max_value() >> max(64 - (cell.right - left), 0)
      (words, shift) = (slab.words[left >> 6..], left & 63)
      @flood.set_strip(
        cell.lane + strip,
        row => packed.word_from(words[row * slab.stride..], shift) & mask,
      )
    }
  }

  parts = seed_parts(edit @flood, @cells)
  @flood.spread()
  for part in parts {
    if part.is_one_mark(slab, @flood) {
      found.push(part.cut_out(slab, @flood, edit catalog))
    } else {
      leave(slab, part.cell.left, part.cell.right, part.top, part.bottom, edit @rest)
    }
  }

  @cells.clear()
}

// The rows top..bottom of a cell. `first` is the column of the first pixel in its top row.
data Part { cell: Cell, top: Int, bottom: Int, first: Int, fills_cell: Bool }

inline fn seed_parts(edit flood: Flood, cells: [Cell]) -> List<Part> {
  inked = [flood.inked_rows(0), flood.inked_rows(64), flood.inked_rows(128), flood.inked_rows(192)]
  var parts = List<Part>()
  parts.reserve(2 * lane_count)
  for cell in cells {
    var rows = [u64(0); 4]
    for lane in cell.lane..cell.lane + cell.lanes() {
      for at in 0..4 { rows[at] |= inked[at][lane] }
    }

    before = parts.size
    each_run(rows, (top, bottom) => {
      var strip = 0
      while flood.ink_at(cell.lane + strip, top) == 0 { strip += 1 }
      column = flood.ink_at(cell.lane + strip, top).trailing_zeros()
      flood.seed(cell.lane + strip, top, column)
      parts.push(Part {
        cell,
        top,
        bottom,
        first: cell.left + strip * strip_step + column,
        fills_cell: false,
      })
    })

    parts[before].fills_cell = parts.size == before + 1
  }

  parts
}

inline fn Part.is_one_mark(self, slab: Slab, flood: Flood) -> Bool {
  if @bottom == slab.height or (slab.has_ink_above and @top == 0) { return false }
  for strip in 0..@cell.lanes() {
    if not flood.is_wet(@cell.lane + strip, @top, @bottom) { return false }
  }

  true
}

inline fn Part.cut_out(self, slab: Slab, flood: Flood, edit catalog: Catalog) -> Found {
  (left, right) = if @fills_cell { (0, @cell.right - @cell.left) } else { @inked_span(flood) }
  pitch = packed.pitch_of(right - left)
  shape = catalog.add_painted(right - left, @bottom - @top, (edit words) => {
    if right <= strip_step and pitch < 64 {
      return packed.paint_rows(
        edit words,
        pitch,
        @bottom - @top,
        row => flood.ink_at(@cell.lane, @top + row) >> left,
      )
    }

    for strip in left / strip_step..right.ceil_div(strip_step) {
      start = strip * strip_step - left
      for row in @top..@bottom {
        packed.paint(
          edit words,
          (row - @top) * pitch + max(start, 0),
          flood.ink_at(@cell.lane + strip, row) >> max(-start, 0),
        )
      }
    }
  })

  Found { left: u32(@cell.left + left), top: u32(slab.top + @top), first: u32(@first), shape }
}

// Returns the columns that have ink, counted from the cell's left.
inline fn Part.inked_span(self, flood: Flood) -> (Int, Int) {
  var left = packed.max_side, right = 0
  for strip in 0..@cell.lanes() {
    var columns = u64(0)
    for row in @top..@bottom { columns |= flood.ink_at(@cell.lane + strip, row) }
    if columns == 0 { continue }
    left = min(left, strip * strip_step + columns.trailing_zeros())
    right = strip * strip_step + columns.bit_width()
  }

  (left, right)
}

// Copies a rectangle of the slab to the rest.
fn leave(slab: Slab, left: Int, right: Int, top: Int, bottom: Int, edit rest: List<u64>) {
  rest.grow_to(slab.words.size, 0)
  for row in top..bottom {
    for x in left..right by 64 {
      position = 64 * slab.stride * row + x
      mask = u64.max_value() >> max(64 - (right - x), 0)
      packed.paint(edit rest, position, packed.word_from(slab.words, position) & mask)
    }
  }
}
