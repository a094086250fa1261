// Sorts shapes into groups, each with one of its own shapes as its representative.
//
// It takes two passes. The first makes a representative of each shape that no earlier one qualifies
// for. The second gives each shape to the closest of them all, since one that was chosen later may
// be closer than the one that covered it at first.
import parallel
import ./buckets { Buckets }
import ./overlay { Distance, Overlay }
import ./scans { Scans }
import ./shape { Shape }

// `size` counts marks, and not different shapes.
pub data Group { representative: Shape, size: Size }

pub data Membership { group: Size, distance: Distance }

// The groups are in the order that their representatives were chosen. There's a membership for each
// of the scans' shapes.
pub data Grouping { tolerance: Distance, groups: List<Group>, memberships: List<Membership> }

pub fn Grouping.group_of(self, shape: Size) -> read Group { @groups[@memberships[shape].group] }

pub fn group_shapes(scans: Scans, tolerance: Distance) -> Grouping {
  // Every shape has one group. It's within the tolerance, and its representative has as many holes.
  tested claim result.memberships.size == scans.shape_count()
  tested claim every number, membership in result.memberships {
    membership.group < result.groups.size
      and membership.distance <= tolerance
      and result.groups[membership.group].representative.holes == scans.shape(number).holes
  }

  var chosen = Representatives { tolerance, shapes: [], buckets: Buckets.new(tolerance) }

  // A shape with many exact copies is the least likely to be damaged, so those go first.
  var order = List.filled_by(scans.shape_count(), number => number)
  order.sort_by_int(number => -scans.copies(number))
  var own_groups = List<Size?>.filled(scans.shape_count(), none)
  for number in order {
    invariant every shape, own in own_groups {
      if own is some(group) {
        group < chosen.shapes.size and chosen.shapes[group].holes == scans.shape(shape).holes
      }
    }

    if chosen.covers(scans.shape(number)) { continue }
    own_groups[number] = chosen.shapes.size
    chosen.add(scans.shape(number))
  }

  memberships = parallel.filled_by(scans.shape_count(), number => {
    if own_groups[number] is some(group) { return Membership { group, distance: 0 } }
    chosen.closest(scans.shape(number)) else panic("the first pass covers every shape")
  })

  var sizes = List<Size>.filled(chosen.shapes.size, 0)
  for number, membership in memberships { sizes[membership.group] += scans.copies(number) }
  groups =
    List.filled_by(sizes.size, at => Group { representative: chosen.shapes[at], size: sizes[at] })
  Grouping { tolerance, groups, memberships }
}

type Representatives { tolerance: Distance, shapes: List<Shape>, buckets: Buckets }

fn Representatives.add(edit self, shape: Shape) {
  claim @shapes == old @shapes + [shape] and @tolerance == old @tolerance

  @buckets.add(shape, shape.holes, @shapes.size)
  @shapes.push(shape)
}

fn Representatives.covers(self, shape: Shape) -> Bool {
  overlay = Overlay.new(shape)
  var is_covered = false
  @buckets.each_candidate(shape, shape.holes, group => {
    is_covered = overlay.distance(@shapes[group], @tolerance) is not none
    not is_covered
  })

  is_covered
}

// A tie goes to the representative that was chosen first.
fn Representatives.closest(self, shape: Shape) -> Membership? {
  claim if result is some(found) {
    found.group < @shapes.size
      and found.distance <= @tolerance
      and @shapes[found.group].holes == shape.holes
  }

  overlay = Overlay.new(shape)
  var best: Membership? = none
  @buckets.each_candidate(shape, shape.holes, group => {
    if @shapes[group].holes != shape.holes { panic("a bucket's members all have as many holes") }
    limit = best?.distance else @tolerance
    if overlay.distance(@shapes[group], limit) is some(distance) {
      loses_tie = best is some(leader) and distance == leader.distance and group > leader.group
      if not loses_tie { best = Membership { group, distance } }
    }

    true
  })

  best
}
