// The rules of grouping in their slow and obvious form, a pixel at a time.
import ./shape { Shape }

fn pixels_of(shape: Shape, right: Int, down: Int) -> Set<(Int, Int)> {
  var pixels = Set<(Int, Int)>()
  shape.each_pixel((x, y) => { pixels.add((x + right, y + down)) })
  pixels
}

pub fn plain_distance(a: Shape, b: Shape) -> Int? {
  var counts = List<Int>()
  for right in -1..=1 {
    for down in -1..=1 {
      if (right + b.width - a.width).abs() > 1 or (down + b.height - a.height).abs() > 1 {
        continue
      }

      (under, over) = (pixels_of(a, 0, 0), pixels_of(b, right, down))
      counts.push(under.difference(over).size + over.difference(under).size)
    }
  }

  counts.min()
}
