// A fixed set of shapes, filed in buckets, in which to find all those that are near some others.
//
// Each member has a limit on how far away it can be found from. Lowering that makes later searches
// quicker.
import masks
import parallel
import ./buckets { Buckets, may_be_near, packed_alike }
import ./catalog { Catalog, small_shape }
import ./family { Family, Member, Suspects, is_suspected }
import ./overlay { Distance, Overlay }
import ./packed
import ./picture { Picture, too_far }
import ./probe { Place, Probe, gap_is_differences, moves }
import ./shape { Outline }

part proofs/index

// Whether a search only finds members that have as many holes.
pub type Holes = must_match | ignored

// The distance between two of a catalog's shapes, which is too far if their holes keep them apart.
pub spec fn gap(catalog: Catalog, holes: Holes, number: Int, other: Int) -> Int {
  opaque
  (one, another) = (catalog.picture(number), catalog.picture(other))
  if holes is :must_match and one.holes != another.holes {
    too_far()
  } else {
    one.distance(another)
  }
}

// What an index was made from. A member's id is its position in `numbers`.
pub spec data Contents {
  catalog: Catalog,
  numbers: List<u32>,
  holes: Holes,
  first_limits: List<Distance>,
}

type LargeMember { id: u32, number: Size, limit: Int }

// A bucket never straddles two pitches, or the largest size that's packed.
type Shelf = small(pitch: Size, family: Family) | large(List<LargeMember>)

// A bucket's shelves go from its item of `first_shelves` up to the next. `limits` has each member's
// limit as it is now.
pub type Index {
  holes: Holes,
  buckets: Buckets,
  first_shelves: List<Size>,
  shelves: List<Shelf>,
  pub readonly contents: ProofOnly<Contents>,
  pub readonly limits: ProofOnly<List<Int>>,
  homes: ProofOnly<List<Size>>,  // Each shelf's bucket.
}
  claim @holes == @contents.holes
    and are_filed(@contents, @buckets)
    and @limits.size == @contents.numbers.size
  claim every id, limit in @limits { limit <= @contents.first_limits[id] }
  claim @homes.size == @shelves.size and @first_shelves.size == @buckets.count + 1
  claim are_grouped(@homes, @first_shelves)

  // The shelves hold the members and nothing else, each in its bucket.
  claim every at, shelf in @shelves { shelf.is_stocked(@contents, @buckets, @homes[at]) }
  claim every id, limit in @limits {
    any shelf in @shelves { shelf.offers(@contents.catalog, id, limit) }
  }

// The member `id` is within its limit of the shape at position `query` in a search.
pub type Hit {
  pub readonly query: u32,
  pub readonly id: u32,
  pub readonly distance: Distance,
  shelf: u32,
  position: u32,
}

// `numbers` are in the catalog, and a member's id is its position among them. Each starts with its
// item of `limits`.
pub fn Index.new(
  catalog: Catalog,
  numbers: [u32],
  holes: Holes,
  tolerance: Distance,
  limits: [Distance],
) -> Index {
  proved require limits.size == numbers.size and every limit in limits { limit <= tolerance }
  spec contents = Contents { catalog, numbers, holes, first_limits: limits }
  claim identical(result.contents, contents) and result.limits == limits

  var buckets = Buckets.new(tolerance), filed = List<List<u32>>()
  for id, number in numbers {
    invariant buckets.tolerance == tolerance and filed.size == buckets.count

    invariant every earlier in 0..id {
      any ids in filed {
        any each in ids { each == earlier }
      }
    }

    invariant every bucket, ids in filed { are_at_home(ids, contents, buckets, bucket) }

    bucket = buckets.add(holes.applied_to(catalog.outline(number)))
    if bucket == filed.size { filed.push([]) }
    filed[bucket].push(u32(id))
  }

  prove are_filed(contents, buckets)
  prove every bucket, ids in filed { are_packed_alike(catalog, numbers, ids) } by {
    bucket_is_packed_alike(ids, contents, buckets, bucket)
  }

  by_bucket = parallel.map(filed, ids => shelve(catalog, numbers, limits, ids))
  var first_shelves: List<Size> = [0], shelves = List<Shelf>()
  spec var homes = List<Size>()
  for bucket, more in take by_bucket {
    invariant first_shelves.size == bucket + 1 and first_shelves[bucket] == shelves.size
    invariant homes.size == shelves.size and are_grouped(homes, first_shelves)
    invariant every ids in filed[..bucket] {
      every id in ids {
        any shelf in shelves { shelf.offers(catalog, id, limits[id]) }
      }
    }

    spec homes += range_list(0, more.size).map(_ => Size(bucket))
    shelves.append(more)
    first_shelves.push(shelves.size)
  }

  Index {
    holes,
    buckets,
    first_shelves,
    shelves,
    contents: proof_only(contents),
    limits: proof_only(limits),
    homes: proof_only(homes),
  }
}

inline fn Holes.applied_to(self, shape: Outline) -> Outline {
  if self is :ignored { Outline { ..shape, holes: 0 } } else { shape }
}

// Makes the shelves for the members in one bucket.
fn shelve(catalog: Catalog, numbers: [u32], limits: [Distance], ids: [u32]) -> List<Shelf> {
  proved require limits.size == numbers.size and are_packed_alike(catalog, numbers, ids)
  claim every shelf in result { shelf.has_only(catalog, numbers, limits, ids) }
  claim every id in ids {
    any shelf in result { shelf.offers(catalog, id, limits[id]) }
  }

  first = catalog.entry(numbers[ids[0]]) else {
    members = ids.map(id => LargeMember { id, number: numbers[id], limit: limits[id] })
    prove every at, id in ids { Shelf.large(members).listings(catalog)[at].id == id }
    return [:large(members)]
  }

  proof small_shape(catalog, numbers[ids[0]])
  members = ids.map(id => {
    entry = catalog.entry(numbers[id]) else panic("a bucket's shapes are all small or all large")
    Member.new(id, entry, limits[id])
  })

  prove every at, member in members {
    member.id == ids[at]
      and is_listed(member, catalog, numbers, limits, packed.pitch_for(first.width))
  } by {
    small_shape(catalog, numbers[ids[at]])
  }

  var shelves = List<Shelf>()
  families = family.families_of(catalog, members)
  spec made = families
  for at, alike in take families {
    invariant shelves.size == at
    invariant every nth, shelf in shelves {
      identical(shelf, :small(packed.pitch_of(first.width), made[nth]))
    }

    shelves.push(:small(packed.pitch_of(first.width), alike))
  }

  prove every member in members {
    any shelf in shelves { shelf.offers(catalog, member.id, limits[member.id]) }
  } by {
    if made.find_where(alike => alike.members().has(member.unplaced())) is some(nth) {
      offered_by_family(shelves[nth], catalog, numbers, limits, member)
    }
  }

  shelves
}

// How many shapes to search for at once, after this many. A large batch keeps every core busy and a
// shelf in its cache. But it can't use the limits that its own hits lower, which matters most at
// first.
pub fn batch_size(searched: Size) -> Size { min(1 + searched / 8, 256) }

// A shape, with a probe for each pitch among the shelves of its neighboring buckets.
type Query { number: Size, shelves: List<Size>, probes: List<Probe> }

data Visit { shelf: u32, query: u32 }

// One query may hit a member once for each way of overlaying the two.
pub fn Index.search(self, catalog: Catalog, numbers: [u32]) -> List<Hit> {
  proved require identical(catalog, @contents.catalog)
  spec members = @contents.numbers

  // No hit is nearer than its shapes really are, or beyond the limit that its member started with.
  claim every hit in result {
    hit.query < numbers.size
      and hit.id < members.size
      and @locates(hit)
      and gap(catalog, @contents.holes, numbers[hit.query], members[hit.id]) <= hit.distance
      and hit.distance <= @contents.first_limits[hit.id]
  }

  // Each member that's within its limit of a shape is hit, at its true distance.
  claim every query, number in numbers {
    every id, limit in @limits {
      distance = gap(catalog, @contents.holes, number, members[id])
      distance > limit or has_hit(result, query, id, distance)
    }
  }

  queries = parallel.map(numbers, number => @prepare(catalog, number))
  visits = visits_of(queries)
  hits = @visit_shelves(catalog, queries, visits)
  prove every hit in hits { is_true(hit, self, numbers) } by {
    explained_hit_is_true(hit, self, queries, visits, numbers)
  }

  prove every query, number in numbers {
    every id, limit in @limits {
      distance = gap(catalog, @contents.holes, number, members[id])
      distance > limit or has_hit(hits, query, id, distance)
    }
  } by {
    near_member_is_hit(hits, self, queries, visits, query, id)
  }

  hits
}

pub spec fn has_hit(hits: [Hit], query: Int, id: Int, distance: Int) -> Bool {
  any hit in hits {
    hit.query == query and hit.id == id and hit.distance == distance
  }
}

// Whether a hit says rightly where its member is kept.
pub spec fn Index.locates(self, hit: Hit) -> Bool {
  @shelves.get(hit.shelf)?.listings(@contents.catalog).get(hit.position)?.id == hit.id
}

fn Index.prepare(self, catalog: Catalog, number: Size) -> Query {
  proved require identical(catalog, @contents.catalog)
  claim result.number == number and result.is_ready(catalog) and result.visits_neighbors(self)

  shape = catalog.shape(number)
  neighbors = @buckets.neighbors(@holes.applied_to(catalog.outline(number)))
  var shelves = List<Size>(), probes = List<Probe>()
  for done, bucket in neighbors {
    for shelf in @first_shelves[bucket]..@first_shelves[bucket + 1] {
      invariant every probe in probes { probe.picture() == catalog.picture(number) }
      invariant every each in shelves { each < @homes.size and neighbors.has(@homes[each]) }
      invariant every each, home in @homes {
        if neighbors[..done].has(home) or (home == bucket and each < shelf) {
          shelves.has(Size(each))
        }
      }

      shelves.push(shelf)
      if @shelves[shelf] is :small(pitch, _) and probes.last()?.pitch != pitch {
        probes.push(Probe.new(shape, pitch))
      }
    }
  }

  Query { number, shelves, probes }
}

// Returns each query's visit to each of its shelves, with those to one shelf together.
inline fn visits_of(queries: [Query]) -> List<Visit> {
  claim are_visits(result, queries, queries.size, 0)

  var visits = List<Visit>()
  for at, query in queries {
    for shelf in query.shelves { visits.push(Visit { shelf: u32(shelf), query: u32(at) }) }
  }

  visits.sort_by_int(visit => visit.shelf)
  visits
}

// Searches each shelf on one core, for all the queries that visit it.
inline fn Index.visit_shelves(
  self,
  catalog: Catalog,
  queries: [Query],
  visits: [Visit],
) -> List<Hit> {
  proved require identical(catalog, @contents.catalog)
    and every query in queries { query.is_ready(catalog) }
  claim every hit in result { is_explained(hit, catalog, @shelves, queries, visits) }
  claim every visit in visits { is_answered(visit, result, catalog, @shelves, queries) }

  runs = visits.chunks_by(visit => visit.shelf)
  by_shelf =
    parallel.map(runs, callers => @shelves[callers[0].shelf].search(catalog, queries, callers))

  prove every visit in visits {
    any run in runs { run.has(visit) }
  }

  hits = by_shelf.flatten()
  proof runs_are_joined(hits, by_shelf, runs, catalog, @shelves, queries, visits)
  hits
}

fn Shelf.search(self, catalog: Catalog, queries: [Query], visits: [Visit]) -> List<Hit> {
  spec is_ready = @is_sound(catalog) and every query in queries { query.is_ready(catalog) }
  claim if is_ready { are_answers(result, catalog, self, queries, visits) }

  match self {
    :small(pitch, alike) => search_small(catalog, pitch, alike, queries, visits)
    :large(members) => search_large(catalog, members, queries, visits)
  }
}

data Candidate { query: u32, position: u32, place: u8 }

simd fn search_small(
  catalog: Catalog,
  pitch: Size,
  alike: Family,
  queries: [Query],
  visits: [Visit],
) -> List<Hit> {
  spec shelf = Shelf.small(pitch, alike)
  spec is_ready = shelf.is_sound(catalog) and every query in queries { query.is_ready(catalog) }
  claim if is_ready { are_answers(result, catalog, shelf, queries, visits) }

  var suspects = List<Suspects>()
  for done, visit in visits {
    invariant every near in suspects { is_asked(visits, near.query) }
    invariant every earlier in visits[..done] {
      earlier.query < queries.size
        and if is_ready {
          are_suspected(suspects, catalog, shelf, queries, earlier.query)
        }
    }

    probe = queries[visit.query].probe(pitch)
    alike.add_suspects(probe, visit.query, edit suspects)
    proof if is_ready {
      near_members_are_suspected(suspects, catalog, pitch, alike, queries, visit.query, probe)
    }
  }

  candidates = candidates_in(suspects)
  var hits = List<Hit>()
  for at, candidate in candidates {
    invariant if is_ready {
      every hit in hits { is_answer(hit, catalog, shelf, queries, visits) }
    }

    invariant if is_ready {
      every earlier in candidates[..at] { is_settled(earlier, hits, catalog, shelf, queries) }
    }

    if candidates.get(at + 8) is some(later) {
      catalog.prefetch(alike.member(later.position).entry)
    }

    Candidate { query, position, place } = candidate
    member = alike.member(position)
    words = catalog.words(member.entry)
    spec listing = shelf.listings(catalog)[position]
    prove listing.id == member.id and listing.limit == member.limit
    prove if is_ready and member.limit >= 0 {
      words[..packed.words_for(member.entry.width, member.entry.height)]
        == catalog.string(member.entry)
    }

    distance = queries[query].probe(pitch).distance(place, member.entry, words) else continue
    if distance <= member.limit {
      proof picture.distance_is_least(catalog.picture(queries[query].number), listing.picture)
      hits.push(Hit { query, id: member.id, distance, shelf: visits[0].shelf, position })
    }
  }

  proof if is_ready {
    prove every visit in visits { are_found(hits, catalog, shelf, queries, visit.query) } by {
      settled_suspects_are_found(hits, candidates, suspects, catalog, shelf, queries, visit.query)
    }
  }

  hits
}

// Returns a candidate for each lane.
inline fn candidates_in(suspects: [Suspects]) -> List<Candidate> {
  claim are_candidates(result, suspects, suspects.size, 0)

  var candidates = List<Candidate>()
  for at, near in suspects {
    invariant are_candidates(candidates, suspects, at, 0)

    var rest = u64(near.lanes)
    while rest != 0 {
      invariant are_candidates(candidates, suspects, at, u64(near.lanes) & ~rest)

      position = 16 * Int(near.block) + masks.first_set_bit(rest)
      candidates.push(Candidate { query: near.query, position: u32(position), place: near.place })
      rest = masks.clear_first_set_bit(rest)
    }
  }

  candidates
}

inline fn Query.probe(self, pitch: Size) -> read Probe {
  claim result.pitch == pitch and any probe in @probes { identical(probe, result) }

  @probes.first_where(probe => probe.pitch == pitch) else panic("there's one for each shelf")
}

fn search_large(
  catalog: Catalog,
  members: [LargeMember],
  queries: [Query],
  visits: [Visit],
) -> List<Hit> {
  spec shelf = Shelf.large(members)
  claim are_answers(result, catalog, shelf, queries, visits)

  var hits = List<Hit>()
  for visit in visits {
    overlay = Overlay.new(catalog.shape(queries[visit.query].number))
    spec before = hits
    spec sought = catalog.picture(queries[visit.query].number)
    for position, member in members {
      invariant before.is_prefix_of(hits)
      invariant every hit in hits { is_answer(hit, catalog, shelf, queries, visits) }
      invariant every listing in shelf.listings(catalog)[..position] {
        listing.is_found(hits, sought, visit.query)
      }

      proof picture.distance_bounds(sought, catalog.picture(member.number))
      if member.limit < 0 { continue }
      if overlay.distance(catalog.large_shape(member.number), member.limit) is some(distance) {
        hits.push(Hit {
          query: visit.query,
          id: member.id,
          distance,
          shelf: visits[0].shelf,
          position: u32(position),
        })
      }
    }
  }

  hits
}

// A limit of -1 drops the member from later searches.
pub inline fn Index.lower_limit(edit self, hit: Hit, limit: Int) {
  proved require @locates(hit) and hit.id < @limits.size
  claim identical(@contents, old @contents)
  claim @limits == (old @limits).with_item_at(hit.id, min(limit, (old @limits)[hit.id]))
  claim every other: Hit { @locates(other) == (old self).locates(other) }

  spec before = @shelves[hit.shelf]
  match edit @shelves[hit.shelf] {
    :small(_, alike) => alike.lower_limit(hit.position, limit)
    :large(members) => members[hit.position].limit = min(limit, members[hit.position].limit)
  }

  prove is_lowered(before, @shelves[hit.shelf], @contents.catalog, hit.position, limit)
  proof lowered_shelf(
    before,
    @shelves[hit.shelf],
    @contents,
    @buckets,
    @homes[hit.shelf],
    hit.position,
    limit,
    @limits,
  )
  @limits = proof_only(@limits.with_item_at(hit.id, min(limit, @limits[hit.id])))
}
