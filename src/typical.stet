// Measures what's typical of the scans, so that the defaults suit any resolution and any scanner.
import parallel
import ./groups { Group, Grouping, group_shapes }
import ./histogram { Histogram }
import ./scans { Scans }
import ./shape { Outline }

const shapes_per_job = 1 << 14

// Groups the marks with a tolerance that's just above the scans' noise.
pub fn group_above_noise(scans: Scans) -> Grouping {
  // Whichever tolerance is chosen, the groups are those for the one that's printed.
  claim result == group_shapes(scans, result.tolerance)

  letters = Letters.of(scans)
  highest = letters.median(number => scans.outline(number).ink) / 3
  join_splinters(scans, letters, first_guess(scans, letters, highest), highest)
}

// Noise grows with a letter's outline, so it starts from a share of the width plus the height. On
// noisy pages from 150 to 600 dpi, five sixths mostly showed one lost row, and 1.5 mostly hid it. A
// crisp scan can do with far less, so it's tightened if the marks turn out to be much closer to
// their representatives than that.
fn first_guess(scans: Scans, letters: Letters, highest: Int) -> Grouping {
  claim result == group_shapes(scans, result.tolerance)

  span = letters.median(number => scans.outline(number).width + scans.outline(number).height)
  loose = group_shapes(scans, min(5 * span / 6, highest))

  // If the noise is above that, most letters are their own representatives, and only seem crisp.
  is_grouped = letters.group_size(loose) >= 3
  if not is_grouped {
    var tolerance = loose.tolerance
    while tolerance < highest {
      tolerance = step_up(tolerance, highest)
      raised = group_shapes(scans, tolerance)
      if letters.group_size(raised) >= 10 { return raised }
    }
  }

  noise = letters.median(number => loose.memberships[number].distance)
  tight = 3 * noise + 2
  if tight >= loose.tolerance { return loose }

  // Just under that much noise, over half of them can still be their own representatives.
  lowered = group_shapes(scans, tight)
  if is_grouped and letters.group_size(lowered) < 3 { loose } else { lowered }
}

// Noise that's near the tolerance splits a letter into many small groups, and a line of damaged
// copies isn't rare beside those. It shows in how much larger they get with a little more.
fn join_splinters(scans: Scans, letters: Letters, take guess: Grouping, highest: Int) -> Grouping {
  claim result == guess or result == group_shapes(scans, result.tolerance)

  var grouping = guess, size = letters.group_size(grouping)
  while size < 100 and grouping.tolerance < highest {
    raised = group_shapes(scans, step_up(grouping.tolerance, highest))
    raised_size = letters.group_size(raised)
    if raised_size < 5 * size { break }
    (grouping, size) = (raised, raised_size)
  }

  grouping
}

fn step_up(tolerance: Int, highest: Int) -> Int { min(tolerance + tolerance.ceil_div(2), highest) }

// The size of a typical letter, and the most marks that a rare group can have.
pub data Norms { width: Size, height: Size, rare_size: Size }

// By default, a group is rare if the typical letter's group is at least three times as large.
pub fn Norms.of(scans: Scans, grouping: Grouping, rare_size: Size?) -> Norms {
  letters = Letters.of(scans)
  Norms {
    width: letters.median(number => scans.outline(number).width),
    height: letters.median(number => scans.outline(number).height),
    rare_size: rare_size else (letters.group_size(grouping) / 3),
  }
}

pub fn Norms.is_rare(self, group: Group) -> Bool { group.size <= @rare_size }

// The marks that say what's typical. Dust, or the dots of i's, can be as many as the letters and
// far more alike, so they're left out. `large_ink` is none if there are only specks.
type Letters { scans: read Scans, large_ink: Int? }

fn Letters.of(scans: Scans) -> Letters {
  inks = tally(scans, shape => not is_speck(shape), number => scans.outline(number).ink)
  Letters { scans, large_ink: inks.upper_quartile() }
}

// The dot of an i has about a quarter of its stem's ink, and two letters that touch have twice the
// ink of one.
fn Letters.has(self, shape: Outline) -> Bool {
  large_ink = @large_ink else return true
  not is_speck(shape) and 3 * shape.ink >= large_ink
}

// The measure is given a shape's number. A blank page gives 0.
fn Letters.median(self, measure: pure fn(Size) -> Int) -> Int {
  tally(@scans, shape => @has(shape), measure).median() else 0
}

// Returns how many marks the typical letter's group has.
fn Letters.group_size(self, grouping: Grouping) -> Int {
  @median(number => grouping.group_of(number).size)
}

// Counts a measure once for each mark.
fn tally(
  scans: Scans,
  is_counted: pure fn(Outline) -> Bool,
  measure: pure fn(Size) -> Int,
) -> Histogram {
  parallel.fold(
    scans.shape_count(),
    1 + scans.shape_count() / shapes_per_job,
    Histogram.new(),
    (edit histogram, number) => if is_counted(scans.outline(number)) {
      histogram.add(measure(number), scans.mark_count(number))
    },
    (edit histogram, take part) => histogram.add_all(part),
  )
}

fn is_speck(shape: Outline) -> Bool { shape.width < 4 and shape.height < 4 }
