// A hash table that files numbers under coarse features of a shape, so that a mark only has to be
// compared with the few representatives that could be near it.
import ./fingerprint { Probe }
import ./overlay { Distance, max_size_difference }
import ./shape { Shape }

// With steps of this size, the widths or heights that can be overlaid on a shape span two buckets.
const size_step = 2 * max_size_difference

const initial_slots = 64

// Each feature is divided by its step, apart from the holes.
data Features { width: Size, height: Size, holes: Size, ink: Size }

// A slot with no members is empty. Each member's fingerprint is at the same position as it is.
data Slot { features: Features, members: List<Size>, fingerprints: List<u64> }

// It uses open addressing. The number of slots is a power of two, and at least half are empty.
pub type Buckets { tolerance: Distance, slots: List<Slot>, used: Size }

pub fn Buckets.new(tolerance: Distance) -> Buckets {
  Buckets { tolerance, slots: empty_slots(initial_slots), used: 0 }
}

// `holes` is passed separately, so that a table can ignore them by always passing 0.
pub fn Buckets.add(edit self, shape: Shape, holes: Size, member: Size) {
  features = features_of(shape, holes, @tolerance)
  at = find_slot(@slots, features)
  if @slots[at].members.is_empty() { @used += 1 }
  @slots[at].features = features
  @slots[at].members.push(member)
  @slots[at].fingerprints.push(fingerprint.of(shape))
  if 2 * @used > @slots.size { @grow() }
}

// Calls visit with each member of the shape's own bucket and its neighbors, until it returns false.
// That's at most 12 buckets. It skips those whose fingerprints show them to be beyond the
// tolerance.
pub inline fn Buckets.each_candidate(self, shape: Shape, holes: Size, visit: fn(Size) -> Bool) {
  (low, high) = neighborhood(shape, holes, @tolerance)
  probe = Probe.new(shape)
  for width in low.width..=high.width {
    for height in low.height..=high.height {
      for ink in low.ink..=high.ink {
        slot = @slots[find_slot(@slots, Features { width, height, holes, ink })]
        var next = 0
        while probe.find_near(slot.fingerprints[next..], @tolerance) is some(skipped) {
          if not visit(slot.members[next + skipped]) { return }
          next += skipped + 1
        }
      }
    }
  }
}

fn features_of(shape: Shape, holes: Size, tolerance: Distance) -> Features {
  Features {
    width: shape.width / size_step,
    height: shape.height / size_step,
    holes,
    ink: shape.ink / (tolerance + 1),
  }
}

// Returns the lowest and highest features of the shapes that may be within the tolerance of this
// one. Two shapes differ in at least as many pixels as their amounts of ink do.
fn neighborhood(shape: Shape, holes: Size, tolerance: Distance) -> (Features, Features) {
  low = Features {
    width: max(shape.width - max_size_difference, 0) / size_step,
    height: max(shape.height - max_size_difference, 0) / size_step,
    holes,
    ink: max(shape.ink - tolerance, 0) / (tolerance + 1),
  }

  high = Features {
    width: (shape.width + max_size_difference) / size_step,
    height: (shape.height + max_size_difference) / size_step,
    holes,
    ink: (shape.ink + tolerance) / (tolerance + 1),
  }

  (low, high)
}

// A shape that's near enough in size and ink to qualify is never filed outside the neighborhood.
pub proof fn neighborhood_misses_nothing(
  shape: Shape,
  other: Shape,
  holes: Size,
  tolerance: Distance,
) {
  require (shape.width - other.width).abs() <= 2, (shape.height - other.height).abs() <= 2
  require (shape.ink - other.ink).abs() <= tolerance
  claim is_between(features_of(other, holes, tolerance), neighborhood(shape, holes, tolerance))
}

spec fn is_between(features: Features, range: (Features, Features)) -> Bool {
  (low, high) = range
  low.width <= features.width <= high.width
    and low.height <= features.height <= high.height
    and low.holes <= features.holes <= high.holes
    and low.ink <= features.ink <= high.ink
}

fn Buckets.grow(edit self) {
  var larger = empty_slots(2 * @slots.size)
  for slot in take @slots.take() {
    if slot.members.is_empty() { continue }
    at = find_slot(larger, slot.features)
    larger[at] = slot
  }

  @slots = larger
}

fn empty_slots(count: Size) -> List<Slot> {
  List.filled(count, Slot {
    features: Features { width: 0, height: 0, holes: 0, ink: 0 },
    members: [],
    fingerprints: [],
  })
}

// Returns the slot that has these features, or else the empty one where they belong.
inline fn find_slot(slots: [Slot], features: Features) -> Size {
  mask = slots.size - 1
  var at = Int(hash(features) & u64(mask))
  while not slots[at].members.is_empty() and slots[at].features != features { at = (at + 1) & mask }
  at
}

// The factor is 2^64 over the golden ratio. Folding in a product's top half mixes its low bits too.
inline fn hash(features: Features) -> u64 {
  factor = u64(0x9e37_79b9_7f4a_7c15)
  packed = u64(features.ink)
    ^ u64(features.width).rotate_left(24)
    ^ u64(features.height).rotate_left(38)
    ^ u64(features.holes).rotate_left(52)
  (packed *% factor) ^ packed.mul_high(factor)
}
