// A hash table of shapes' coarse features, so that a shape only has to be compared with the few
// that could be near it. It numbers its buckets from 0, and the caller keeps what's in them.
import ./overlay { Distance, max_size_difference }
import ./packed
import ./shape { Outline }

part proofs/buckets

// With steps of this size, the widths or heights that can be overlaid on a shape span two buckets,
// and a bucket's shapes are all packed alike.
const size_step = packed.width_step

const initial_slots = 64

// Each feature is divided by its step, apart from the holes.
data Features { width: Size, height: Size, holes: Size, ink: Size }

data Slot { features: Features, bucket: Size }

// It uses open addressing. The number of slots is a power of two, and at least half are empty.
pub type Buckets {
  pub readonly tolerance: Distance,
  pub readonly count: Size,
  slots: List<Slot?>,
  keys: ProofOnly<List<Features>>,
}
  claim is_table(@slots) and @keys.size == @count

  // The table has each bucket's features, and nothing else.
  claim every bucket, features in @keys {
    @slots.has(some(Slot { features, bucket: Size(bucket) }))
  }
  claim every slot in @slots {
    if slot is some(full) { @keys.get(full.bucket) == full.features }
  }

// Whether a shape belongs in this bucket.
pub spec fn Buckets.is_home(self, bucket: Int, shape: Outline) -> Bool {
  @keys.get(bucket) == features_of(shape, @tolerance)
}

// Whether two shapes are near enough in size and ink to be within the tolerance.
pub spec fn may_be_near(shape: Outline, other: Outline, tolerance: Int) -> Bool {
  (shape.width - other.width).abs() <= 2
    and (shape.height - other.height).abs() <= 2
    and (shape.ink - other.ink).abs() <= tolerance
    and shape.holes == other.holes
}

pub fn Buckets.new(tolerance: Distance) -> Buckets {
  claim result.tolerance == tolerance and result.count == 0

  Buckets { tolerance, count: 0, slots: List.filled(initial_slots, none), keys: proof_only([]) }
}

// Returns the shape's bucket, which is the next number if it's the first shape there.
pub inline fn Buckets.add(edit self, shape: Outline) -> Size {
  claim @is_home(result, shape) and @tolerance == old @tolerance
  claim result <= old @count and @count == max(old @count, result + 1)
  claim @extends(old self)

  features = features_of(shape, @tolerance)
  at = find_slot(@slots, features)
  if @slots[at] is some(slot) { return slot.bucket }
  @slots[at] = Slot { features, bucket: @count }
  @keys = proof_only(@keys + [features])
  @count += 1
  if 2 * @count > @slots.size { @slots = grown(@slots) }
  @count - 1
}

pub spec fn Buckets.extends(self, earlier: Buckets) -> Bool {
  @tolerance == earlier.tolerance and earlier.keys.is_prefix_of(@keys)
}

// Returns the shape's own bucket and its neighbors, the narrower first. There are at most 12.
pub fn Buckets.neighbors(self, shape: Outline) -> List<Size> {
  claim every bucket in result { bucket < @count }
  claim every bucket in 0..@count {
    every other: Outline {
      if @is_home(bucket, other) {
        if result.has(Size(bucket)) {
          other.holes == shape.holes
        } else {
          not may_be_near(shape, other, @tolerance)
        }
      }
    }
  }

  (low, high) = neighborhood(shape, @tolerance)

  // A near shape's features are in this range, and `between` finds every bucket that is.
  prove every other: Outline {
    if may_be_near(shape, other, @tolerance) {
      is_between(features_of(other, @tolerance), (low, high))
    }
  } by {
    neighborhood_misses_nothing(shape, other, @tolerance)
  }

  @between(low, high)
}

// Returns the neighbors of all the outlines from `least` to `most`, which have as many holes.
pub fn Buckets.neighbors_of_any(self, least: Outline, most: Outline) -> List<Size> {
  claim every bucket in 0..@count {
    if @borders(bucket, least, most) { result.has(Size(bucket)) }
  }

  @between(neighborhood(least, @tolerance).0, neighborhood(most, @tolerance).1)
}

fn Buckets.between(self, low: Features, high: Features) -> List<Size> {
  claim is_found_before(result, @keys, low, high, (high.width + 1, 0, 0))

  var found = List<Size>()
  for width in low.width..high.width + 1 {
    for height in low.height..high.height + 1 {
      for ink in low.ink..high.ink + 1 {
        invariant is_found_before(found, @keys, low, high, (width, height, ink))

        features = Features { width, height, holes: low.holes, ink }
        at = find_slot(@slots, features)
        if @slots[at] is some(slot) { found.push(slot.bucket) }
      }
    }
  }

  found
}

fn features_of(shape: Outline, tolerance: Distance) -> Features {
  Features {
    width: (shape.width - 1) / size_step,
    height: (shape.height - 1) / size_step,
    holes: shape.holes,
    ink: shape.ink / (tolerance + 1),
  }
}

// Returns the lowest and highest features of the shapes that may be within the tolerance of this
// one. Two shapes differ in at least as many pixels as their amounts of ink do.
fn neighborhood(shape: Outline, tolerance: Distance) -> (Features, Features) {
  low = Features {
    width: max(shape.width - 1 - max_size_difference, 0) / size_step,
    height: max(shape.height - 1 - max_size_difference, 0) / size_step,
    holes: shape.holes,
    ink: max(shape.ink - tolerance, 0) / (tolerance + 1),
  }

  high = Features {
    width: (shape.width - 1 + max_size_difference) / size_step,
    height: (shape.height - 1 + max_size_difference) / size_step,
    holes: shape.holes,
    ink: (shape.ink + tolerance) / (tolerance + 1),
  }

  (low, high)
}

// A shape that's near enough in size and ink to qualify is never filed outside the neighborhood.
pub proof fn neighborhood_misses_nothing(shape: Outline, other: Outline, tolerance: Distance) {
  require may_be_near(shape, other, tolerance)
  claim is_between(features_of(other, tolerance), neighborhood(shape, tolerance))
}

spec fn is_between(features: Features, range: (Features, Features)) -> Bool {
  (low, high) = range
  low.width <= features.width <= high.width
    and low.height <= features.height <= high.height
    and low.holes <= features.holes <= high.holes
    and low.ink <= features.ink <= high.ink
}

fn grown(slots: [Slot?]) -> List<Slot?> {
  proved require is_table(slots)
  claim is_table(result) and has_all(result, slots) and has_all(slots, result)

  var larger = List<Slot?>.filled(2 * slots.size, none)
  for slot in slots {
    if slot is some(full) {
      at = find_slot(larger, full.features)
      larger[at] = slot
    }
  }

  larger
}

// Returns the slot that has these features, or else the empty one where they belong.
inline fn find_slot(slots: [Slot?], features: Features) -> Size {
  proved require is_table(slots)
  claim result < slots.size and leads_to(slots, features, result)
  claim if slots[result] is some(slot) { slot.features == features }
  claim every at, slot in slots {
    if slot?.features == features { at == result }
  }

  mask = slots.size - 1
  var at = Int(hash(features) & u64(mask))
  while slots[at] is some(slot) and slot.features != features {
    // A bucket with these features would be behind a run of full slots, so it can't be passed.
    invariant 0 <= at < slots.size and leads_to(slots, features, at)

    proof mask_wraps(slots.size, at)
    at = (at + 1) & mask
  }

  at
}

// The factor is 2^64 over the golden ratio. Folding in a product's top half mixes its low bits too.
inline fn hash(features: Features) -> u64 {
  factor = u64(0x9e37_79b9_7f4a_7c15)
  packed = u64(features.ink)
    ^ u64(features.width).rotate_left(24)
    ^ u64(features.height).rotate_left(38)
    ^ u64(features.holes).rotate_left(52)
  (packed *% factor) ^ packed.mul_high(factor)
}
