// A hash table of shapes' coarse features, so that a shape only has to be compared with the few
// that could be near it. It numbers its buckets from 0, and the caller keeps what's in them.
import ./overlay { Distance, max_size_difference }
import ./packed
import ./shape { Outline }

// With steps of this size, the widths or heights that can be overlaid on a shape span two buckets,
// and a bucket's shapes are all packed alike.
const size_step = packed.width_step

const initial_slots = 64

// Each feature is divided by its step, apart from the holes.
data Features { width: Size, height: Size, holes: Size, ink: Size }

data Slot { features: Features, bucket: Size }

// It uses open addressing. The number of slots is a power of two, and at least half are empty.
pub type Buckets { tolerance: Distance, slots: List<Slot?>, count: Size }

pub fn Buckets.new(tolerance: Distance) -> Buckets {
  Buckets { tolerance, slots: List.filled(initial_slots, none), count: 0 }
}

// Returns the shape's bucket, which is the next number if it's the first shape there.
pub inline fn Buckets.add(edit self, shape: Outline) -> Size {
  features = features_of(shape, @tolerance)
  at = find_slot(@slots, features)
  if @slots[at] is some(slot) { return slot.bucket }
  @slots[at] = Slot { features, bucket: @count }
  @count += 1
  if 2 * @count > @slots.size { @grow() }
  @count - 1
}

// Returns the shape's own bucket and its neighbors, the narrower first. There are at most 12.
pub fn Buckets.neighbors(self, shape: Outline) -> List<Size> {
  (low, high) = neighborhood(shape, @tolerance)
  @between(low, high)
}

// Returns the neighbors of all the outlines from `least` to `most`, which have as many holes.
pub fn Buckets.neighbors_of_any(self, least: Outline, most: Outline) -> List<Size> {
  @between(neighborhood(least, @tolerance).0, neighborhood(most, @tolerance).1)
}

fn Buckets.between(self, low: Features, high: Features) -> List<Size> {
  var found = List<Size>()
  for width in low.width..=high.width {
    for height in low.height..=high.height {
      for ink in low.ink..=high.ink {
        at = find_slot(@slots, Features { width, height, holes: low.holes, ink })
        if @slots[at] is some(slot) { found.push(slot.bucket) }
      }
    }
  }

  found
}

fn features_of(shape: Outline, tolerance: Distance) -> Features {
  Features {
    width: (shape.width - 1) / size_step,
    height: (shape.height - 1) / size_step,
    holes: shape.holes,
    ink: shape.ink / (tolerance + 1),
  }
}

// Returns the lowest and highest features of the shapes that may be within the tolerance of this
// one. Two shapes differ in at least as many pixels as their amounts of ink do.
fn neighborhood(shape: Outline, tolerance: Distance) -> (Features, Features) {
  low = Features {
    width: max(shape.width - 1 - max_size_difference, 0) / size_step,
    height: max(shape.height - 1 - max_size_difference, 0) / size_step,
    holes: shape.holes,
    ink: max(shape.ink - tolerance, 0) / (tolerance + 1),
  }

  high = Features {
    width: (shape.width - 1 + max_size_difference) / size_step,
    height: (shape.height - 1 + max_size_difference) / size_step,
    holes: shape.holes,
    ink: (shape.ink + tolerance) / (tolerance + 1),
  }

  (low, high)
}

// A shape that's near enough in size and ink to qualify is never filed outside the neighborhood.
pub proof fn neighborhood_misses_nothing(shape: Outline, other: Outline, tolerance: Distance) {
  require (shape.width - other.width).abs() <= 2, (shape.height - other.height).abs() <= 2
  require (shape.ink - other.ink).abs() <= tolerance, shape.holes == other.holes
  claim is_between(features_of(other, tolerance), neighborhood(shape, tolerance))
}

spec fn is_between(features: Features, range: (Features, Features)) -> Bool {
  (low, high) = range
  low.width <= features.width <= high.width
    and low.height <= features.height <= high.height
    and low.holes <= features.holes <= high.holes
    and low.ink <= features.ink <= high.ink
}

fn Buckets.grow(edit self) {
  var larger = List<Slot?>.filled(2 * @slots.size, none)
  for slot in @slots {
    if slot is some(full) {
      at = find_slot(larger, full.features)
      larger[at] = slot
    }
  }

  @slots = larger
}

// Returns the slot that has these features, or else the empty one where they belong.
inline fn find_slot(slots: [Slot?], features: Features) -> Size {
  mask = slots.size - 1
  var at = Int(hash(features) & u64(mask))
  while slots[at] is some(slot) and slot.features != features { at = (at + 1) & mask }
  at
}

// The factor is 2^64 over the golden ratio. Folding in a product's top half mixes its low bits too.
inline fn hash(features: Features) -> u64 {
  factor = u64(0x9e37_79b9_7f4a_7c15)
  packed = u64(features.ink)
    ^ u64(features.width).rotate_left(24)
    ^ u64(features.height).rotate_left(38)
    ^ u64(features.holes).rotate_left(52)
  (packed *% factor) ^ packed.mul_high(factor)
}
