// Small shapes from one bucket, laid out so that a probe is tested against sixteen at once.
import masks
import ./catalog { Catalog, Entry }
import ./fingerprint { Fingerprints }
import ./packed
import ./probe { Probe }

// A search finds a member if it's within `limit`, which is -1 once it's no longer wanted.
pub data Member { id: u32, entry: Entry, limit: i32 }

// No shape that lines up with a small one is this far from it, so a higher limit means the same.
const farthest = 1 << 20

pub fn Member.new(id: Size, entry: Entry, limit: Int) -> Member {
  Member { id: u32(id), entry, limit: i32(min(limit, farthest)) }
}

type Block { fingerprints: Fingerprints, limits: [i32; 16], ids: [u32; 16], entries: [Entry; 16] }

pub type Family { blocks: List<Block> }

pub simd fn Family.new(catalog: Catalog, members: [Member]) -> Family {
  var blocks = List.filled(members.size.ceil_div(16), Block {
    fingerprints: Fingerprints.new(),
    limits: [-1; 16],
    ids: [0; 16],
    entries: [members[0].entry; 16],
  })

  for at, member in members {
    words = catalog.words(member.entry)
    count = packed.word_count(member.entry.width, member.entry.height)
    edit block = blocks[at / 16]
    lane = at % 16
    block.fingerprints.put(
      lane,
      fingerprint.of(count.ceil_div(8), vector => packed.vector_of(words, count, vector)),
    )
    (block.limits[lane], block.ids[lane], block.entries[lane]) =
      (member.limit, member.id, member.entry)
  }

  Family { blocks }
}

// See Index.search.
pub inline fn Family.search(
  edit self,
  catalog: Catalog,
  probe: Probe,
  visit: fn(Size, Int) -> Int,
) {
  for place in 0..9 {
    for edit block in @blocks {
      var near = u64(block.fingerprints.near(probe.fingerprints[place], block.limits))
      while near != 0 {
        lane = masks.first_set_bit(near)
        near = masks.clear_first_set_bit(near)
        entry = block.entries[lane]
        if not probe.lines_up(place, entry.width, entry.height) { continue }
        distance = probe.distance(place, entry, catalog.words(entry))
        if distance <= block.limits[lane] {
          block.limits[lane] = i32(min(visit(block.ids[lane], distance), farthest))
        }
      }
    }
  }
}
