part of buckets

spec fn first_slot(features: Features, size: Size) -> Int {
  opaque

  claim 0 <= result < max(size, 1)

  Int(hash(features) & u64(max(size - 1, 0)))
}

// A search for these features passes every slot on its way to `end`.
spec fn leads_to(slots: [Slot?], features: Features, end: Int) -> Bool {
  start = first_slot(features, slots.size)
  every at, slot in slots {
    if (if start <= end { start <= at < end } else { at >= start or at < end }) {
      slot is some(full) and full.features != features
    }
  }
}

spec fn is_table(slots: [Slot?]) -> Bool {
  0 < slots.size <= 1 << 56 and slots.size & (slots.size - 1) == 0 and every at, slot in slots {
    if slot is some(full) { leads_to(slots, full.features, at) }
  }
}

spec fn has_all(slots: [Slot?], others: [Slot?]) -> Bool {
  every slot in others { slot is none or slots.has(slot) }
}

proof fn mask_wraps(size: Size, at: Size) {
  require at < size, size & (size - 1) == 0
  claim (at + 1) & (size - 1) == if at + 1 == size { 0 } else { at + 1 }
}

// The buckets in a range have been found, as far as this width, height and ink.
spec fn is_found_before(
  found: [Size],
  keys: [Features],
  low: Features,
  high: Features,
  end: (Int, Int, Int),
) -> Bool {
  (every bucket in found { bucket < keys.size and keys[bucket].holes == low.holes })
    and every bucket, key in keys {
      if is_between(key, (low, Features { ..high, holes: low.holes }))
          and (key.width < end.0
            or key.width == end.0
              and (key.height < end.1 or key.height == end.1 and key.ink < end.2)) {
        any each in found { each == bucket }
      }
    }
}

pub spec fn Buckets.borders(self, bucket: Int, least: Outline, most: Outline) -> Bool {
  opaque
  (low, high) = (neighborhood(least, @tolerance).0, neighborhood(most, @tolerance).1)
  @keys.get(bucket) is some(key) and is_between(key, (low, Features { ..high, holes: low.holes }))
}

pub spec fn is_in_range(shape: Outline, least: Outline, most: Outline) -> Bool {
  least.width <= shape.width <= most.width
    and least.height <= shape.height <= most.height
    and least.ink <= shape.ink <= most.ink
    and least.holes == shape.holes
}

pub proof fn near_shapes_border(
  table: Buckets,
  bucket: Int,
  other: Outline,
  shape: Outline,
  least: Outline,
  most: Outline,
) {
  require table.is_home(bucket, other),
    may_be_near(shape, other, table.tolerance),
    is_in_range(shape, least, most)
  claim table.borders(bucket, least, most)
}

// A bucket's shapes have the same pitch.
pub proof fn packed_alike(table: Buckets, bucket: Int, shape: Outline, other: Outline) {
  require table.is_home(bucket, shape), table.is_home(bucket, other)
  claim packed.pitch_for(shape.width) == packed.pitch_for(other.width)
}
