// A fixed set of shapes, filed in buckets, in which to find all those that are near some others.
//
// Each member has a limit on how far away it can be found from. Lowering that makes later searches
// quicker.
import parallel
import ./buckets { Buckets }
import ./catalog { Catalog }
import ./family { Family, Member, Suspects }
import ./overlay { Distance, Overlay }
import ./packed
import ./probe { Probe }
import ./shape { Outline }

type LargeMember { id: u32, number: Size, limit: Int }

// A bucket never straddles two pitches, or the largest size that's packed.
type Shelf = small(pitch: Size, family: Family) | large(List<LargeMember>)

// A bucket's shelves go from its item of `first_shelves` up to the next.
pub type Index { buckets: Buckets, first_shelves: List<Size>, shelves: List<Shelf> }

// The member `id` is within its limit of the shape at position `query` in a search.
pub type Hit {
  pub readonly query: u32,
  pub readonly id: u32,
  pub readonly distance: Distance,
  shelf: u32,
  position: u32,
}

// `numbers` are in the catalog, and a member's id is its position among them. Each is filed by its
// `outline_of`, and starts with its `limit_of`, which is at most the tolerance.
pub fn Index.new(
  catalog: Catalog,
  numbers: [u32],
  tolerance: Distance,
  outline_of: fn(Size) -> Outline,
  limit_of: pure fn(Size) -> Distance,
) -> Index {
  var buckets = Buckets.new(tolerance), filed = List<List<u32>>()
  for id, number in numbers {
    bucket = buckets.add(outline_of(number))
    if bucket == filed.size { filed.push([]) }
    filed[bucket].push(u32(id))
  }

  by_bucket = parallel.map(filed, ids => shelve(catalog, numbers, ids, limit_of))
  var first_shelves: List<Size> = [0], shelves = List<Shelf>()
  for more in take by_bucket {
    shelves.append(more)
    first_shelves.push(shelves.size)
  }

  Index { buckets, first_shelves, shelves }
}

fn shelve(
  catalog: Catalog,
  numbers: [u32],
  ids: [u32],
  limit_of: fn(Size) -> Distance,
) -> List<Shelf> {
  first = catalog.entry(numbers[ids[0]]) else return [
    :large(ids.map(id => LargeMember { id, number: numbers[id], limit: limit_of(numbers[id]) })),
  ]

  members = ids.map(id => {
    entry = catalog.entry(numbers[id]) else panic("a bucket's shapes are all small or all large")
    Member.new(id, entry, limit_of(numbers[id]))
  })

  var shelves = List<Shelf>()
  for alike in take family.families_of(catalog, members) {
    shelves.push(:small(packed.pitch_of(first.width), alike))
  }

  shelves
}

// How many shapes to search for at once, after this many. A large batch keeps every core busy and a
// shelf in its cache. But it can't use the limits that its own hits lower, which matters most at
// first.
pub fn batch_size(searched: Size) -> Size { min(1 + searched / 8, 256) }

// A shape, with a probe for each pitch among the shelves of its neighboring buckets.
type Query { number: Size, shelves: List<Size>, probes: List<Probe> }

data Visit { shelf: u32, query: u32 }

// Returns each member's hits in the order of the queries. One query may hit it once for each way of
// overlaying the two, and their true distance is the least of those.
pub fn Index.search(
  self,
  catalog: Catalog,
  numbers: [u32],
  outline_of: pure fn(Size) -> Outline,
) -> List<Hit> {
  queries = parallel.map(numbers, number => @prepare(catalog, number, outline_of(number)))
  var visits = List<Visit>()
  for at, query in queries {
    for shelf in query.shelves { visits.push(Visit { shelf: u32(shelf), query: u32(at) }) }
  }

  visits.sort_by_int(visit => visit.shelf)
  parallel
    .map(visits.chunks_by(visit => visit.shelf), callers => match @shelves[callers[0].shelf] {
      :small(pitch, alike) => search_small(catalog, pitch, alike, queries, callers)
      :large(members) => search_large(catalog, members, queries, callers)
    })
    .flatten()
}

fn Index.prepare(self, catalog: Catalog, number: Size, outline: Outline) -> Query {
  shape = catalog.shape(number)
  var shelves = List<Size>(), probes = List<Probe>()
  for bucket in @buckets.neighbors(outline) {
    for shelf in @first_shelves[bucket]..@first_shelves[bucket + 1] {
      shelves.push(shelf)
      if @shelves[shelf] is :small(pitch, _) and probes.last()?.pitch != pitch {
        probes.push(Probe.new(shape, pitch))
      }
    }
  }

  Query { number, shelves, probes }
}

data Candidate { query: u32, position: u32, place: u8 }

simd fn search_small(
  catalog: Catalog,
  pitch: Size,
  alike: Family,
  queries: [Query],
  visits: [Visit],
) -> List<Hit> {
  var suspects = List<Suspects>(), candidates = List<Candidate>()
  for visit in visits {
    alike.add_suspects(queries[visit.query].probe(pitch), visit.query, edit suspects)
  }

  for near in suspects {
    near.each_position(position => {
      candidates.push(Candidate { query: near.query, position: u32(position), place: near.place })
    })
  }

  var hits = List<Hit>()
  for at, candidate in candidates {
    if candidates.get(at + 8) is some(later) {
      catalog.prefetch(alike.member(later.position).entry)
    }

    Candidate { query, position, place } = candidate
    member = alike.member(position)
    distance = queries[query].probe(pitch)
        .distance(place, member.entry, catalog.words(member.entry))
      else continue
    if distance <= member.limit {
      hits.push(Hit { query, id: member.id, distance, shelf: visits[0].shelf, position })
    }
  }

  hits
}

inline fn Query.probe(self, pitch: Size) -> read Probe {
  @probes.first_where(probe => probe.pitch == pitch) else panic("there's one for each shelf")
}

fn search_large(
  catalog: Catalog,
  members: [LargeMember],
  queries: [Query],
  visits: [Visit],
) -> List<Hit> {
  var hits = List<Hit>()
  for visit in visits {
    overlay = Overlay.new(catalog.shape(queries[visit.query].number))
    for position, member in members {
      if member.limit < 0 { continue }
      if overlay.distance(catalog.large_shape(member.number), member.limit) is some(distance) {
        hits.push(Hit {
          query: visit.query,
          id: member.id,
          distance,
          shelf: visit.shelf,
          position: u32(position),
        })
      }
    }
  }

  hits
}

// A limit of -1 drops the member from later searches.
pub inline fn Index.lower_limit(edit self, hit: Hit, limit: Int) {
  match edit @shelves[hit.shelf] {
    :small(_, alike) => alike.lower_limit(hit.position, limit)
    :large(members) => members[hit.position].limit = min(limit, members[hit.position].limit)
  }
}
