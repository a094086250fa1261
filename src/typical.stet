// Measures what's typical of the scans, so that the defaults suit any resolution and any scanner.
import parallel
import ./groups { Group, Grouping, group_shapes }
import ./histogram { Histogram }
import ./scans { Scans }
import ./shape { Outline }

const shapes_per_job = 1 << 14

// The next three are sizes of the typical letter's group. If it's smaller than this, most letters
// are their own representatives, and no group would count as rare.
const min_grouped = 3

// A tolerance that's raised from there has to give this many, so that it's clear of the noise.
const min_after_raising = 10

// A group this large isn't taken for a splinter, which saves large scans another grouping.
const min_whole = 100

// Splinters that join make a group at least this many times as large. A whole group only gains a
// few stragglers.
const min_growth = 5

// Groups the marks with a tolerance that's just above the scans' noise.
pub fn group_above_noise(scans: Scans) -> Grouping {
  // Whichever tolerance is chosen, the groups are those for the one that's printed.
  claim result == group_shapes(scans, result.tolerance)

  letters = Letters.of(scans)
  highest = letters.median(number => scans.outline(number).ink) / 3
  start = group_shapes(scans, starting_tolerance(letters, highest))
  fitted = fit_to_noise(letters, start, highest)
  join_splinters(letters, fitted, highest)
}

// Noise grows with a letter's outline, so this is a share of the width plus the height. On noisy
// pages from 150 to 600 dpi, five sixths mostly showed one lost row, and 1.5 mostly hid it.
fn starting_tolerance(letters: Letters, highest: Int) -> Int {
  span = letters.median(number => {
    shape = letters.scans.outline(number)
    shape.width + shape.height
  })

  min(5 * span / 6, highest)
}

// A very noisy scan needs more than the starting tolerance, and a crisp one can do with far less.
fn fit_to_noise(letters: Letters, take start: Grouping, highest: Int) -> Grouping {
  claim result == start or result == group_shapes(letters.scans, result.tolerance)

  if letters.group_size(start) < min_grouped {
    return raise_until_grouped(letters, start, highest)
      else lower_to_noise(letters, start)
      else start
  }

  // If the noise is just under the starting tolerance, over half of the letters can still be their
  // own representatives, and so only seem crisp.
  lowered = lower_to_noise(letters, start) else return start
  if letters.group_size(lowered) >= min_grouped { lowered } else { start }
}

// Returns none if even the highest tolerance isn't enough.
fn raise_until_grouped(letters: Letters, start: Grouping, highest: Int) -> Grouping? {
  claim if result is some(raised) { raised == group_shapes(letters.scans, raised.tolerance) }

  var tolerance = start.tolerance
  while tolerance < highest {
    tolerance = step_up(tolerance, highest)
    raised = group_shapes(letters.scans, tolerance)
    if letters.group_size(raised) >= min_after_raising { return raised }
  }

  none
}

// Returns none unless the letters are much closer to their representatives than the tolerance.
fn lower_to_noise(letters: Letters, start: Grouping) -> Grouping? {
  claim if result is some(lowered) { lowered == group_shapes(letters.scans, lowered.tolerance) }

  noise = letters.median(number => start.memberships[number].distance)
  tight = 3 * noise + 2
  if tight < start.tolerance { group_shapes(letters.scans, tight) } else { none }
}

// Noise that's near the tolerance splits a letter into many small groups, or splinters, and a line
// of damaged letters isn't rare beside those. It shows in how much larger they get with a little
// more.
fn join_splinters(letters: Letters, take fitted: Grouping, highest: Int) -> Grouping {
  claim result == fitted or result == group_shapes(letters.scans, result.tolerance)

  var grouping = fitted, size = letters.group_size(grouping)
  while size < min_whole and grouping.tolerance < highest {
    raised = group_shapes(letters.scans, step_up(grouping.tolerance, highest))
    raised_size = letters.group_size(raised)
    if raised_size < min_growth * size { break }
    (grouping, size) = (raised, raised_size)
  }

  grouping
}

fn step_up(tolerance: Int, highest: Int) -> Int { min(tolerance + tolerance.ceil_div(2), highest) }

// The size of a typical letter, and the most marks that a rare group can have.
pub data Norms { width: Size, height: Size, rare_size: Size }

// By default, a group is rare if the typical letter's group is at least three times as large.
pub fn Norms.of(scans: Scans, grouping: Grouping, rare_size: Size?) -> Norms {
  letters = Letters.of(scans)
  Norms {
    width: letters.median(number => scans.outline(number).width),
    height: letters.median(number => scans.outline(number).height),
    rare_size: rare_size else (letters.group_size(grouping) / 3),
  }
}

pub fn Norms.is_rare(self, group: Group) -> Bool { group.size <= @rare_size }

// The marks that say what's typical. Dust, or the dots of i's, can be as many as the letters and
// far more alike, so they're left out. `large_ink` is none if there are only specks.
type Letters { scans: read Scans, large_ink: Int? }

fn Letters.of(scans: Scans) -> Letters {
  inks = tally(scans, shape => not is_speck(shape), number => scans.outline(number).ink)
  Letters { scans, large_ink: inks.upper_quartile() }
}

// The dot of an i has about a quarter of its stem's ink, and two letters that touch have twice the
// ink of one.
fn Letters.has(self, shape: Outline) -> Bool {
  large_ink = @large_ink else return true
  not is_speck(shape) and 3 * shape.ink >= large_ink
}

// The measure is given a shape's number. A blank page gives 0.
fn Letters.median(self, measure: pure fn(Size) -> Int) -> Int {
  tally(@scans, shape => @has(shape), measure).median() else 0
}

// Returns how many marks the typical letter's group has.
fn Letters.group_size(self, grouping: Grouping) -> Int {
  @median(number => grouping.group_of(number).size)
}

// Counts a measure once for each mark.
fn tally(
  scans: Scans,
  is_counted: pure fn(Outline) -> Bool,
  measure: pure fn(Size) -> Int,
) -> Histogram {
  parallel.fold(
    scans.shape_count(),
    1 + scans.shape_count() / shapes_per_job,
    Histogram.new(),
    (edit histogram, number) => if is_counted(scans.outline(number)) {
      histogram.add(measure(number), scans.mark_count(number))
    },
    (edit histogram, take part) => histogram.add_all(part),
  )
}

fn is_speck(shape: Outline) -> Bool { shape.width < 4 and shape.height < 4 }
