// Separates a page's ink into marks. Black pixels that touch, even at a corner, are one mark. A
// hole is a white area that the mark encloses, whatever other marks lie inside it.
//
// The work is done on runs of black pixels, which a union-find joins to those that they touch in
// the row above. A join between two runs that were already connected closes a loop of ink around a
// new hole, so holes are counted without looking at any white pixel.
import ./shape { Shape }

type Run {
  row: u32,
  start: u32,
  end: u32,
  holes_closed: u32,
  link: Size,  // An earlier run of the same mark or else itself, until chain_marks changes it.
}

// `above` is where the last row's runs start.
pub type Runs { all: List<Run> = [], above: Size = 0 }

pub fn Runs.new() -> Runs { Runs {} }

pub fn Runs.is_empty(self) -> Bool { @all.is_empty() }

// Calls visit with each mark's left column, top row and shape, in the order that a reader going
// row by row would meet them, and leaves no runs.
pub fn Runs.take_marks(edit self, visit: fn(u32, u32, Shape)) {
  var runs = @all.take(), shape = Shape.blank()
  @above = 0
  for first in chain_marks(edit runs) {
    top = runs[first].row
    var left = u32.max_value(), right = u32(0), bottom = top, holes = 0
    each_in_chain(runs, first, run => {
      left = min(left, run.start)
      right = max(right, run.end)
      bottom = run.row + 1
      holes += run.holes_closed
    })

    shape.pieces.clear()
    (shape.width, shape.height, shape.holes, shape.ink) = (right - left, bottom - top, holes, 0)
    each_in_chain(
      runs,
      first,
      run => shape.add_run(run.row - top, run.start - left, run.end - left),
    )
    visit(left, top, shape)
  }
}

// Rows have to be added in order, with none left out until the marks are taken.
pub simd fn Runs.add_row(edit self, y: Int, words: [u64]) {
  edit runs = @all
  row_start = runs.size
  var above = replace(edit @above, row_start)
  each_run(words, (start, end) => {
    // An end is one past the last pixel, so a run above that ends at `start` touches by a corner.
    while above < row_start and runs[above].end < start { above += 1 }
    var root = runs.size, holes_closed = u32(0), touched = above
    while touched < row_start and runs[touched].start <= end {
      other = find_root(edit runs, touched)
      if touched == above {
        root = other
      } else if other == root {
        holes_closed += 1
      } else {
        runs[max(root, other)].link = min(root, other)
        root = min(root, other)
      }

      touched += 1
    }

    runs.push(Run { row: u32(y), start: u32(start), end: u32(end), holes_closed, link: root })
  })
}

// Calls visit with the first column of each run of black pixels in a row, and the one after its
// last.
pub inline fn each_run(words: [u64], visit: fn(Int, Int)) {
  var start = 0, carry = u64(0)
  for index, word in words {
    // A bit is set for each pixel that differs from the one on its left.
    var changes = word ^ ((word <<% 1) | carry)
    carry = word >> 63
    while changes != 0 {
      bit = changes.trailing_zeros()
      changes &= changes - 1
      if (word >> bit) & 1 == 1 { start = 64 * index + bit } else { visit(start, 64 * index + bit) }
    }
  }

  if carry == 1 { visit(start, 64 * words.size) }
}

// Returns the earliest run that's known to be connected to this one, and halves the path there.
inline fn find_root(edit runs: [Run], from: Size) -> Size {
  var at = from
  while runs[at].link != at {
    runs[at].link = runs[runs[at].link].link
    at = runs[at].link
  }

  at
}

// Links each run to the next of its mark in reading order, and the last back to the first. Returns
// the first run of each mark.
fn chain_marks(edit runs: [Run]) -> List<Size> {
  var firsts = List<Size>()
  for at in 0..runs.size {
    runs[at].link = runs[runs[at].link].link
    if runs[at].link == at { firsts.push(at) }
  }

  for at in reverse 0..runs.size {
    first = runs[at].link
    if first < at {
      runs[at].link = runs[first].link
      runs[first].link = at
    }
  }

  firsts
}

inline fn each_in_chain(runs: [Run], first: Size, visit: fn(Run)) {
  var at = first
  loop {
    visit(runs[at])
    at = runs[at].link
    if at == first { return }
  }
}
