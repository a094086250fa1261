// Small shapes from one bucket that are alike, as the copies of a letter are. They're kept in
// blocks of sixteen that lie close together around a pivot. A search skips most blocks by where
// they lie, rules out most of the rest by fingerprints, and compares the rows of what's left.
import masks
import ./catalog { Catalog, Entry }
import ./fingerprint { Fingerprint, Fingerprints }
import ./packed
import ./pivot { Pivot, Point }
import ./probe { Place, Probe, moves, shortcuts_are_safe }

part proofs/family

// A search finds a member if it's within `limit`, which is -1 once it's no longer wanted.
pub data Member { id: u32, entry: Entry, limit: i32, point: Point = [0; 3] }

// No shape that lines up with a small one is this far from it, so a higher limit means the same.
pub const farthest = 1 << 20

pub fn Member.new(id: Size, entry: Entry, limit: Int) -> Member {
  claim result.id == id and result.entry == entry and result.limit == min(limit, farthest)

  Member { id: u32(id), entry, limit: i32(min(limit, farthest)) }
}

type Block { fingerprints: Fingerprints, limits: [i32; 16], ids: [u32; 16], entries: [Entry; 16] }

// For each of 64 blocks, a box around the points from which any member could be found.
type Reaches { low: [[i16; 64]; 3], high: [[i16; 64]; 3] }

// Clamping keeps numbers in order, so a point that's in a box stays in it.
inline fn coordinate(value: i32) -> i16 { i16(value.clamp(-32768, 32767)) }

// No member can be found from beyond `radius` of the pivot. The sizes are widths and heights.
pub type Family {
  pivot: Pivot,
  radius: Int,
  blocks: List<Block>,
  reaches: List<Reaches>,
  smallest: (Int, Int),
  largest: (Int, Int),
  pub readonly source: ProofOnly<Catalog>,
}
  // Whatever is kept to rule a member out by is true of that member.
  claim every position in 0..16 * @blocks.size {
    member = member_in(@blocks, position)
    string = @source.string(member.entry)
    member.limit < 0
      or (fingerprint.is_of(@blocks[position / 16].fingerprints.lane(position % 16), string)
        and is_in_reach(@reaches, @radius, position / 16, @pivot, string, member.limit)
        and is_sized(member.entry, @smallest, @largest))
  }

// The members by position, without their points. The last block is filled up with unwanted ones.
pub spec fn Family.members(self) -> [Member] {
  range_list(0, 16 * @blocks.size).map(position => member_in(@blocks, position))
}

pub spec fn Member.unplaced(self) -> Member { Member { id: @id, entry: @entry, limit: @limit } }

const sample_size = 32

// Splits a bucket, which may have several letters in it.
pub simd fn families_of(catalog: Catalog, members: [Member]) -> List<Family> {
  proved require every member in members { member.entry.describes(catalog.string(member.entry)) }
  claim every family in result { identical(family.source, catalog) }

  // No member is lost, and none is made up.
  claim every member in members {
    any family in result { family.members().has(member.unplaced()) }
  }

  claim every family in result {
    every kept in family.members() { kept.limit < 0 or is_among(kept, members) }
  }

  pivots = choose_pivots(catalog, members)
  var parts = List.filled(pivots.size, List<Member>())
  for at, member in members {
    invariant every earlier in members[..at] {
      any part in parts { is_among(earlier.unplaced(), part) }
    }

    invariant every nth, part in parts {
      every placed in part {
        is_placed(placed, catalog, pivots[nth]) and is_among(placed.unplaced(), members)
      }
    }

    if members.get(at + 8) is some(later) { catalog.prefetch(later.entry) }
    part = if pivots.size == 1 { 0 } else { nearest(catalog, pivots, member.entry).0 }
    words = catalog.words(member.entry)
    count = packed.word_count(member.entry.width, member.entry.height)
    prove words[..catalog.string(member.entry).size] == catalog.string(member.entry)
    point = pivots[part].locate(member.entry.ink, words, count)
    parts[part].push(Member { ..member, point })
    prove is_among(member.unplaced(), parts[part])
  }

  spec unsorted = parts
  var families = List<Family>()
  for at, edit part in parts {
    invariant families.size == at and parts[at..] == unsorted[at..]
    invariant every nth, family in families {
      identical(family.source, catalog) and has_just(family, unsorted[nth])
    }

    arrange(edit part)
    families.push(Family.new(catalog, pivots[at], part))
  }

  families
}

// Any pivots would give the same answers. These are members that are unlike each other.
inline fn choose_pivots(catalog: Catalog, members: [Member]) -> List<Pivot> {
  first = members[0].entry
  length = packed.word_count(first.width, Int(first.height).round_up(4)).ceil_div(8)
  var pivots = List<Pivot>()
  samples = min(members.size.ceil_div(32), sample_size)
  for sample in 0..samples {
    entry = members[sample * members.size / samples].entry
    if pivots.is_empty() or 2 * nearest(catalog, pivots, entry).1 > entry.ink {
      pivots.push(Pivot.new(catalog.unpack(entry), length))
    }
  }

  pivots
}

inline fn nearest(catalog: Catalog, pivots: [Pivot], entry: Entry) -> (Int, Int) {
  words = catalog.words(entry)
  count = packed.word_count(entry.width, entry.height)
  var best = Int.max_value()
  for at, pivot in pivots {
    distance = pivot.distance(entry.ink, words, count)
    best = min(best, distance * sample_size + at)
  }

  (best % sample_size, best / sample_size)
}

// Sorts members into columns of whole blocks, and each column from top to bottom.
fn arrange(edit members: [Member]) {
  claim is_permutation(members, old members)

  if members.size <= 16 { return }
  members.sort_by_int(member => member.point[0])
  column = 16 * members.size.ceil_div(16).isqrt()
  for at in 0..members.size.ceil_div(column) {
    members.chunk_up_to(at, column).sort_by_int(member => member.point[1])
  }
}

simd fn Family.new(catalog: Catalog, take pivot: Pivot, members: [Member]) -> Family {
  proved require every member in members { is_placed(member, catalog, pivot) }
  claim identical(result.source, catalog) and has_just(result, members)

  (reaches, radius) = reaches_of(members)
  blocks = blocks_of(catalog, members)
  var smallest = (packed.max_side, packed.max_side), largest = (0, 0)
  for at, member in members {
    invariant every earlier in members[..at] { is_sized(earlier.entry, smallest, largest) }

    smallest = (min(smallest.0, member.entry.width), min(smallest.1, member.entry.height))
    largest = (max(largest.0, member.entry.width), max(largest.1, member.entry.height))
  }

  Family { pivot, radius, blocks, reaches, smallest, largest, source: proof_only(catalog) }
}

// Also returns the family's radius.
inline fn reaches_of(members: [Member]) -> (List<Reaches>, Int) {
  claim every at, member in members { is_boxed(result.0, result.1, at / 16, member) }

  block_count = members.size.ceil_div(16)
  var reaches = List.filled(block_count.ceil_div(64), Reaches {
    low: [[32767; 64]; 3],
    high: [[-32768; 64]; 3],
  })

  var radius = 0
  for number in 0..block_count {
    invariant every at, member in members {
      at / 16 >= number or is_boxed(reaches, radius, at / 16, member)
    }

    (low, high) = box_around(members.chunk_up_to(number, 16))
    radius = max(radius, high[2])
    for axis in 0..3 {
      reaches[number / 64].low[axis][number % 64] = coordinate(low[axis])
      reaches[number / 64].high[axis][number % 64] = coordinate(high[axis])
    }
  }

  (reaches, radius)
}

inline fn box_around(members: [Member]) -> (Point, Point) {
  claim every member in members { is_between(result.0, result.1, member) }

  var low = [i32(farthest); 3], high = [i32(-farthest); 3]
  for member in members {
    for axis in 0..3 {
      low[axis] = min(low[axis], member.point[axis] - member.limit)
      high[axis] = max(high[axis], member.point[axis] + member.limit)
    }
  }

  (low, high)
}

inline fn blocks_of(catalog: Catalog, members: [Member]) -> List<Block> {
  proved require every member in members { member.entry.describes(catalog.string(member.entry)) }
  claim members.size <= 16 * result.size and are_filled(result, catalog, members)

  var blocks = List.filled(members.size.ceil_div(16), Block {
    fingerprints: Fingerprints.new(),
    limits: [-1; 16],
    ids: [0; 16],
    entries: [members[0].entry; 16],
  })

  for at, member in members {
    invariant members.size <= 16 * blocks.size and are_filled(blocks, catalog, members[..at])

    if members.get(at + 8) is some(later) { catalog.prefetch(later.entry) }
    words = catalog.words(member.entry)
    count = packed.word_count(member.entry.width, member.entry.height)
    prove words[..count] == catalog.string(member.entry)
    edit block = blocks[at / 16]
    lane = at % 16
    block.fingerprints.put(lane, fingerprint.of(words, count))
    (block.limits[lane], block.ids[lane], block.entries[lane]) =
      (member.limit, member.id, member.entry)
  }

  blocks
}

inline fn Reaches.around(self, point: Point) -> u64 {
  claim every nth in 0..64 {
    if @contains(nth, point) { has_bit(result, nth) }
  }

  var inside = u64.max_value()
  for axis in 0..3 {
    along = coordinate(point[axis])
    inside &= masks.bitmask_x64(k => @low[axis][k] <= along)
    inside &= masks.bitmask_x64(k => @high[axis][k] >= along)
  }

  inside
}

// The lanes of a block that fingerprints don't rule out, for one of a search's probes in one place.
pub data Suspects { query: u32, block: u32, lanes: u16, place: u8 }

pub spec fn Suspects.has(self, position: Int) -> Bool {
  has_bit(@lanes, position - 16 * Int(@block))
}

pub spec fn is_suspected(suspects: [Suspects], query: Int, place: Int, position: Int) -> Bool {
  any near in suspects {
    near.query == query and near.place == place and near.has(position)
  }
}

// Whether the probe lines up with a member in this place, and is within its limit.
pub spec fn Family.is_near(self, probe: Probe, place: Place, position: Int) -> Bool {
  opaque
  if not 0 <= position < @members().size { return false }
  member = @members()[position]
  move = moves[place]
  member.limit >= 0
    and -1 <= probe.width + move.0 - member.entry.width <= 1
    and -1 <= probe.height + move.1 - member.entry.height <= 1
    and probe.gap(place, @source.string(member.entry)) <= member.limit
}

pub simd fn Family.add_suspects(self, probe: Probe, query: u32, edit suspects: List<Suspects>) {
  claim adds_for(query, old suspects, suspects)

  // The radius, the sizes, the blocks' reaches and the fingerprints hide no member that's near.
  claim every place in 0..9 {
    every position in 0..@members().size {
      if @is_near(probe, place, position) { is_suspected(suspects, query, place, position) }
    }
  }

  proof near_members_pass(self, probe)
  smear = probe.smear()
  if @pivot.distance(probe.ink, smear, smear.size) > @radius { return }
  var found = [u32(0); 64]
  for place in 0..9 {
    invariant every done in 0..place {
      every position in 0..@members().size {
        if @is_near(probe, done, position) { is_suspected(suspects, query, done, position) }
      }
    }

    if not probe.lines_up(place, @smallest, @largest) { continue }
    pixels = probe.pixels(place)
    point = @pivot.locate(probe.ink, pixels, pixels.size)
    for first, reaches in @reaches {
      invariant every position in 0..@members().size {
        if position / 1024 < first and @is_near(probe, place, position) {
          is_suspected(suspects, query, place, position)
        }
      }

      spec blocks = @blocks[min(64 * first, @blocks.size)..]
      reached = reaches.around(point)
      count = find_lanes(@blocks[64 * first..], reached, probe.fingerprints[place], edit found)
      spec before = suspects
      for at, both in found[..count] {
        invariant suspects.size == before.size + at and before.is_prefix_of(suspects)
        invariant every i in 0..at {
          is_unpacked(suspects[before.size + i], query, place, first, found[i])
        }

        suspects.push(Suspects {
          query,
          block: u32(64 * first) + (both >> 16),
          lanes: u16.wrap(both),
          place: u8(place),
        })
      }

      prove every position in 0..@members().size {
        if position / 1024 == first and @is_near(probe, place, position) {
          is_suspected(suspects, query, place, position)
        }
      } by {
        nth = position / 16 % 64
        prove reaches.contains(nth, point)
        prove may_be_near(blocks[nth], probe.fingerprints[place], position % 16)
        if found[..count].find_where(both => is_found(both, nth, position % 16)) is some(i) {
          prove suspects[before.size + i].has(position)
        }
      }
    }
  }
}

// Of the blocks that were reached, lists those that have lanes left by their fingerprints, and
// returns how many. Each item has the block's number above the 16 lanes.
inline fn find_lanes(
  blocks: [Block],
  reached: u64,
  other: Fingerprint,
  edit found: [u32; 64],
) -> Size {
  claim result <= 64 and has_lanes(found[..result], blocks, reached, other)

  var rest = reached, count: Size = 0
  for done in 0..reached.count_ones() {
    invariant rest.count_ones() == reached.count_ones() - done and count <= done
    invariant has_lanes(found[..count], blocks, reached & ~rest, other)

    nth = masks.first_set_bit(rest)
    block = blocks[nth]
    spec before = rest
    spec listed = found[..count]
    rest = masks.clear_first_set_bit(rest)
    lanes = block.fingerprints.near(other, block.limits)

    // Whether there are any can't be predicted, so this has no branch.
    found[count] = u32(nth) << 16 | lanes
    prove every lane in 0..16 { is_found(found[count], nth, lane) == has_bit(lanes, lane) }
    count += Int(lanes != 0)
    prove listed.is_prefix_of(found[..count])
    prove every k in 0..64 {
      has_bit(reached & ~rest, k)
        == (has_bit(reached & ~before, k) or (k == nth and has_bit(reached, k)))
    }
  }

  count
}

pub inline fn Family.member(self, position: Size) -> Member {
  claim @members().get(position) == result

  block = @blocks[position / 16]
  lane = position % 16
  Member { id: block.ids[lane], entry: block.entries[lane], limit: block.limits[lane] }
}

pub inline fn Family.lower_limit(edit self, position: Size, limit: Int) {
  spec before = (old self).members()
  claim identical(@source, old @source) and @members().size == before.size
  claim every at, member in @members() {
    member.id == before[at].id
      and member.entry == before[at].entry
      and member.limit
        == if at == position { min(limit, before[at].limit) } else { before[at].limit }
  }

  edit held = @blocks[position / 16].limits[position % 16]
  held = i32(min(limit, held))
}
