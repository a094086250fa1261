import random
import ./drawings { cell_sizes, largest_shape, noisy_copies }

test "a turned shape is the one that the turned page has" (seed: u32) {
  var rng = random.new(seed)
  (width, height) = cell_sizes[rng.below(cell_sizes.size)]
  page = noisy_copies(width, height, 1, edit rng)
  expect largest_shape(page).turned() == largest_shape(drawings.turned(page))
}
