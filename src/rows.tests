import random
import ./drawings { cell_sizes, noisy_copies }
import ./model

fn columns_in(shape: Shape, row: Int, right: Int) -> Set<Int> {
  var columns = Set<Int>()
  shape.each_pixel((x, y) => if y == row { columns.add(x + right) })
  columns
}

test "two rows differ in the pixels that only one of them has" (seed: u32) {
  var rng = random.new(seed), shapes = List<Shape>()
  (width, height) = cell_sizes[rng.below(cell_sizes.size)]
  model.each_mark(noisy_copies(width, height, 2, edit rng), (_, _, shape) => shapes.push(shape))
  (under, over) = (shapes[rng.below(shapes.size)], shapes[rng.below(shapes.size)])
  (lower, upper) = (Lower.new(under), Upper.new(over))
  for right in -1..=1 {
    if (over.width + right - under.width).abs() > 1 { continue }
    for _ in 0..10 {
      (row, upper_row) = (rng.below(under.height + 2) - 1, rng.below(over.height + 6) - 3)
      (mine, theirs) = (columns_in(under, row, 0), columns_in(over, upper_row, right))
      expect lower.differences(row, upper, upper_row, right)
        == mine.difference(theirs).size + theirs.difference(mine).size
    }
  }
}
