// Measures what's typical of the scans, so that the defaults suit any resolution and any scanner.
import parallel
import ./groups { Group, Grouping, group_shapes }
import ./histogram { Histogram }
import ./scans { Scans }
import ./shape { Outline }

const shapes_per_job = 1 << 14

// Groups the marks with a tolerance that's just above the scans' noise.
//
// Noise grows with a letter's outline, so it starts from a share of the width plus the height. On
// noisy pages from 150 to 600 dpi, five sixths mostly showed one lost row, and 1.5 mostly hid it. A
// crisp scan can do with far less, so it's tightened if the marks turn
// out to be much closer to their representatives than that.
pub fn group_above_noise(scans: Scans) -> Grouping {
  span = median(scans, number => scans.outline(number).width + scans.outline(number).height) else 0
  ink = median(scans, number => scans.outline(number).ink) else 0
  loose = group_shapes(scans, min(5 * span / 6, ink / 3))
  noise = median(scans, number => loose.memberships[number].distance) else 0
  tight = 3 * noise + 2
  if tight < loose.tolerance { group_shapes(scans, tight) } else { loose }
}

// The size of a typical letter, and the most marks that a rare group can have.
pub data Norms { width: Size, height: Size, rare_size: Size }

// By default, a group is rare if the typical mark's group is at least three times as large.
pub fn Norms.of(scans: Scans, grouping: Grouping, rare_size: Size?) -> Norms {
  group_size = median(scans, number => grouping.group_of(number).size) else 0
  Norms {
    width: median(scans, number => scans.outline(number).width) else 0,
    height: median(scans, number => scans.outline(number).height) else 0,
    rare_size: rare_size else (group_size / 3),
  }
}

pub fn Norms.is_rare(self, group: Group) -> Bool { group.size <= @rare_size }

// Returns the median over all marks, of a measure that's given a shape's number. A dusty page can
// have more specks than letters, so specks are left out unless there's nothing else.
fn median(scans: Scans, measure: pure fn(Size) -> Int) -> Int? {
  has_letters = scans.first_seen.any(number => not is_speck(scans.outline(number)))
  parallel
    .fold(
      scans.shape_count(),
      1 + scans.shape_count() / shapes_per_job,
      Histogram.new(),
      (edit histogram, number) => if not (has_letters and is_speck(scans.outline(number))) {
        histogram.add(measure(number), scans.copies(number))
      },
      (edit histogram, take part) => histogram.add_all(part),
    )
    .median()
}

fn is_speck(shape: Outline) -> Bool { shape.width < 4 and shape.height < 4 }
