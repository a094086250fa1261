part of family

spec fn member_in(blocks: [Block], position: Int) -> Member {
  require 0 <= position < 16 * blocks.size

  (block, lane) = (blocks[position / 16], position % 16)
  Member { id: block.ids[lane], entry: block.entries[lane], limit: block.limits[lane] }
}

spec fn is_among(member: Member, members: [Member]) -> Bool {
  any other in members { other.unplaced() == member }
}

spec fn has_just(family: Family, members: [Member]) -> Bool {
  (every member in members { family.members().has(member.unplaced()) })
    and every kept in family.members() { kept.limit < 0 or is_among(kept, members) }
}

spec fn is_placed(member: Member, catalog: Catalog, pivot: Pivot) -> Bool {
  string = catalog.string(member.entry)
  member.entry.describes(string) and every axis in 0..3 {
    member.point[axis] == pivot.coordinate(axis, packed.ones(string), string)
  }
}

spec fn is_sized(entry: Entry, smallest: (Int, Int), largest: (Int, Int)) -> Bool {
  smallest.0 <= entry.width <= largest.0 and smallest.1 <= entry.height <= largest.1
}

spec fn clamped(value: Int) -> Int { min(max(value, -32768), 32767) }

spec fn is_between(low: Point, high: Point, member: Member) -> Bool {
  every axis in 0..3 {
    low[axis] <= member.point[axis] - member.limit
      and member.point[axis] + member.limit <= high[axis]
  }
}

// A block's reach has all that's within `limit` of `center` along an axis.
spec fn spans(reaches: [Reaches], block: Int, axis: Int, center: Int, limit: Int) -> Bool {
  0 <= block < 64 * reaches.size
    and 0 <= axis < 3
    and reaches[block / 64].low[axis][block % 64] <= clamped(center - limit)
    and reaches[block / 64].high[axis][block % 64] >= clamped(center + limit)
}

spec fn is_boxed(reaches: [Reaches], radius: Int, block: Int, member: Member) -> Bool {
  member.point[2] + member.limit <= radius and every axis in 0..3 {
    spans(reaches, block, axis, member.point[axis], member.limit)
  }
}

spec fn is_in_reach(
  reaches: [Reaches],
  radius: Int,
  block: Int,
  pivot: Pivot,
  string: [u64],
  limit: Int,
) -> Bool {
  pivot.coordinate(2, packed.ones(string), string) + limit <= radius and every axis in 0..3 {
    spans(reaches, block, axis, pivot.coordinate(axis, packed.ones(string), string), limit)
  }
}

spec fn are_filled(blocks: [Block], catalog: Catalog, members: [Member]) -> Bool {
  every at in 0..16 * blocks.size {
    if at < members.size {
      member_in(blocks, at) == members[at].unplaced()
        and fingerprint.is_of(
          blocks[at / 16].fingerprints.lane(at % 16),
          catalog.string(members[at].entry),
        )
    } else {
      member_in(blocks, at).limit < 0
    }
  }
}

spec fn Reaches.contains(self, nth: Int, point: Point) -> Bool {
  0 <= nth < 64
    and every axis in 0..3 { @low[axis][nth] <= clamped(point[axis]) <= @high[axis][nth] }
}

spec fn may_be_near(block: Block, other: Fingerprint, lane: Int) -> Bool {
  0 <= lane < 16
    and fingerprint.differing_bits(block.fingerprints.lane(lane), other, 16) <= block.limits[lane]
}

spec fn is_found(both: u32, nth: Int, lane: Int) -> Bool {
  both >> 16 == nth and has_bit(u16.wrap(both), lane)
}

spec fn has_lanes(found: [u32], blocks: [Block], reached: u64, other: Fingerprint) -> Bool {
  every nth, block in blocks {
    every lane in 0..16 {
      if has_bit(reached, nth) and may_be_near(block, other, lane) {
        any both in found { is_found(both, nth, lane) }
      }
    }
  }
}

spec fn is_unpacked(near: Suspects, query: Int, place: Int, first: Int, both: u32) -> Bool {
  near.query == query
    and near.place == place
    and near.block == 64 * first + (both >> 16)
    and near.lanes == u16.wrap(both)
}

pub spec fn adds_for(query: Int, before: [Suspects], after: [Suspects]) -> Bool {
  before.is_prefix_of(after) and every at in before.size..after.size { after[at].query == query }
}

// A member that's near passes each of the tests that a search drops others by.
proof fn near_members_pass(family: Family, probe: Probe) {
  claim every place in 0..9 {
    every position in 0..family.members().size {
      if family.is_near(probe, place, position) { passes(family, probe, place, position) }
    }
  } by {
    block = family.blocks[position / 16]
    string = family.source.string(block.entries[position % 16])
    if family.is_near(probe, place, position) {
      shortcuts_are_safe(probe, place, string, block.fingerprints.lane(position % 16), family.pivot)
    }
  }
}

spec fn passes(family: Family, probe: Probe, place: Place, position: Int) -> Bool {
  require 0 <= position < 16 * family.blocks.size

  (right, down) = moves[place]
  family.pivot.coordinate(2, probe.ink, probe.string(9)) <= family.radius
    and family.smallest.0 - 1 <= probe.width + right <= family.largest.0 + 1
    and family.smallest.1 - 1 <= probe.height + down <= family.largest.1 + 1
    and may_be_near(family.blocks[position / 16], probe.fingerprints[place], position % 16)
    and every axis in 0..3 {
      spans(
        family.reaches,
        position / 16,
        axis,
        family.pivot.coordinate(axis, probe.ink, probe.string(place)),
        0,
      )
    }
}
