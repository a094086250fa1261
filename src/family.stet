// Small shapes from one bucket that are alike, as the copies of a letter are. They're kept in
// blocks of sixteen that lie close together around a pivot. A search skips most blocks by where
// they lie, rules out most of the rest by fingerprints, and compares the rows of what's left.
import masks
import ./catalog { Catalog, Entry }
import ./fingerprint { Fingerprints }
import ./packed
import ./pivot { Pivot, Point }
import ./probe { Probe }

// A search finds a member if it's within `limit`, which is -1 once it's no longer wanted.
pub data Member { id: u32, entry: Entry, limit: i32, point: Point = [0; 3] }

// No shape that lines up with a small one is this far from it, so a higher limit means the same.
const farthest = 1 << 20

pub fn Member.new(id: Size, entry: Entry, limit: Int) -> Member {
  Member { id: u32(id), entry, limit: i32(min(limit, farthest)) }
}

type Block { fingerprints: Fingerprints, limits: [i32; 16], ids: [u32; 16], entries: [Entry; 16] }

// For each of 64 blocks, a box around the points from which any member could be found.
type Reaches { low: [[i16; 64]; 3], high: [[i16; 64]; 3] }

// Clamping keeps numbers in order, so a point that's in a box stays in it.
inline fn coordinate(value: i32) -> i16 { i16(value.clamp(-32768, 32767)) }

// No member can be found from beyond `radius` of the pivot. The sizes are widths and heights.
pub type Family {
  pivot: Pivot,
  radius: Int,
  blocks: List<Block>,
  reaches: List<Reaches>,
  smallest: (Int, Int),
  largest: (Int, Int),
}

const sample_size = 32

// Splits a bucket, which may have several letters in it.
pub simd fn families_of(catalog: Catalog, members: [Member]) -> List<Family> {
  first = members[0].entry
  length = packed.word_count(first.width, Int(first.height).round_up(4)).ceil_div(8)
  var pivots = List<Pivot>()
  samples = min(members.size.ceil_div(32), sample_size)
  for sample in 0..samples {
    entry = members[sample * members.size / samples].entry
    if pivots.is_empty() or 2 * nearest(catalog, pivots, entry).1 > entry.ink {
      pivots.push(Pivot.new(catalog.unpack(entry), length))
    }
  }

  var parts = List.filled(pivots.size, List<Member>())
  for at, member in members {
    if members.get(at + 8) is some(later) { catalog.prefetch(later.entry) }
    part = if pivots.size == 1 { 0 } else { nearest(catalog, pivots, member.entry).0 }
    words = catalog.words(member.entry)
    count = packed.word_count(member.entry.width, member.entry.height)
    point = pivots[part].locate(member.entry.ink, words, count)
    parts[part].push(Member { ..member, point })
  }

  var families = List<Family>()
  for at, edit part in parts {
    arrange(edit part)
    families.push(Family.new(catalog, pivots[at], part))
  }

  families
}

inline fn nearest(catalog: Catalog, pivots: [Pivot], entry: Entry) -> (Int, Int) {
  words = catalog.words(entry)
  count = packed.word_count(entry.width, entry.height)
  var best = Int.max_value()
  for at, pivot in pivots {
    distance = pivot.distance(entry.ink, words, count)
    best = min(best, distance * sample_size + at)
  }

  (best % sample_size, best / sample_size)
}

// Sorts members into columns of whole blocks, and each column from top to bottom.
fn arrange(edit members: [Member]) {
  if members.size <= 16 { return }
  members.sort_by_int(member => member.point[0])
  column = 16 * members.size.ceil_div(16).isqrt()
  for at in 0..members.size.ceil_div(column) {
    members.chunk_up_to(at, column).sort_by_int(member => member.point[1])
  }
}

simd fn Family.new(catalog: Catalog, take pivot: Pivot, members: [Member]) -> Family {
  var blocks = List.filled(members.size.ceil_div(16), Block {
    fingerprints: Fingerprints.new(),
    limits: [-1; 16],
    ids: [0; 16],
    entries: [members[0].entry; 16],
  })

  var reaches = List.filled(blocks.size.ceil_div(64), Reaches {
    low: [[32767; 64]; 3],
    high: [[-32768; 64]; 3],
  })

  var radius = 0
  for number in 0..blocks.size {
    var low = [i32(farthest); 3], high = [i32(-farthest); 3]
    for member in members.chunk_up_to(number, 16) {
      for axis in 0..3 {
        low[axis] = min(low[axis], member.point[axis] - member.limit)
        high[axis] = max(high[axis], member.point[axis] + member.limit)
      }
    }

    radius = max(radius, high[2])
    for axis in 0..3 {
      reaches[number / 64].low[axis][number % 64] = coordinate(low[axis])
      reaches[number / 64].high[axis][number % 64] = coordinate(high[axis])
    }
  }

  for at, member in members {
    if members.get(at + 8) is some(later) { catalog.prefetch(later.entry) }
    words = catalog.words(member.entry)
    count = packed.word_count(member.entry.width, member.entry.height)
    edit block = blocks[at / 16]
    lane = at % 16
    block.fingerprints.put(lane, fingerprint.of(words, count))
    (block.limits[lane], block.ids[lane], block.entries[lane]) =
      (member.limit, member.id, member.entry)
  }

  var smallest = (packed.max_side, packed.max_side), largest = (0, 0)
  for member in members {
    smallest = (min(smallest.0, member.entry.width), min(smallest.1, member.entry.height))
    largest = (max(largest.0, member.entry.width), max(largest.1, member.entry.height))
  }

  Family { pivot, radius, blocks, reaches, smallest, largest }
}

inline fn Reaches.around(self, point: Point) -> u64 {
  var inside = u64.max_value()
  for axis in 0..3 {
    along = coordinate(point[axis])
    inside &= masks.bitmask_x64(k => @low[axis][k] <= along)
    inside &= masks.bitmask_x64(k => @high[axis][k] >= along)
  }

  inside
}

// The lanes of a block that fingerprints don't rule out, for one of a search's probes in one place.
pub data Suspects { query: u32, block: u32, lanes: u16, place: u8 }

pub simd fn Family.add_suspects(self, probe: Probe, query: u32, edit suspects: List<Suspects>) {
  smear = probe.smear()
  if @pivot.distance(probe.ink, smear, smear.size) > @radius { return }
  var found = [u32(0); 64]
  for place in 0..9 {
    if not probe.lines_up(place, @smallest, @largest) { continue }
    pixels = probe.pixels(place)
    point = @pivot.locate(probe.ink, pixels, pixels.size)
    for first, reaches in @reaches {
      var reached = reaches.around(point), count = 0
      for _ in 0..reached.count_ones() {
        nth = masks.first_set_bit(reached)
        block = @blocks[64 * first + nth]
        reached = masks.clear_first_set_bit(reached)
        lanes = block.fingerprints.near(probe.fingerprints[place], block.limits)

        // Whether there are any can't be predicted, so this has no branch.
        found[count] = u32(nth) << 16 | lanes
        count += Int(lanes != 0)
      }

      for both in found[..count] {
        suspects.push(Suspects {
          query,
          block: u32(64 * first) + (both >> 16),
          lanes: u16.wrap(both),
          place: u8(place),
        })
      }
    }
  }
}

pub inline fn Suspects.each_position(self, visit: fn(Size)) {
  var rest = u64(@lanes)
  while rest != 0 {
    visit(16 * Int(@block) + masks.first_set_bit(rest))
    rest = masks.clear_first_set_bit(rest)
  }
}

pub inline fn Family.member(self, position: Size) -> Member {
  block = @blocks[position / 16]
  lane = position % 16
  Member { id: block.ids[lane], entry: block.entries[lane], limit: block.limits[lane] }
}

pub inline fn Family.lower_limit(edit self, position: Size, limit: Int) {
  edit held = @blocks[position / 16].limits[position % 16]
  held = i32(min(limit, held))
}
