part of index

// A member of either kind of shelf.
spec data Listing { id: Int, limit: Int, picture: Picture }

spec fn Shelf.listings(self, catalog: Catalog) -> [Listing] {
  match self {
    :small(_, alike) => alike.members().map(member => Listing {
      id: member.id,
      limit: member.limit,
      picture: member.entry.picture(catalog.string(member.entry)),
    })
    :large(members) => members.map(member => Listing {
      id: member.id,
      limit: member.limit,
      picture: catalog.picture(member.number),
    })
  }
}

spec fn Shelf.is_sound(self, catalog: Catalog) -> Bool {
  :small(pitch, alike) = self else return true
  identical(alike.source, catalog) and every member in alike.members() {
    member.limit < 0
      or (member.entry.describes(catalog.string(member.entry))
        and pitch == packed.pitch_for(member.entry.width))
  }
}

// The outline that a member is filed by.
spec fn Contents.outline_of(self, id: Int) -> Outline {
  @holes.applied_to(@catalog.outline_of(@numbers.get(id) else 0))
}

spec fn are_filed(contents: Contents, table: Buckets) -> Bool {
  contents.first_limits.size == contents.numbers.size
    and (every limit in contents.first_limits { limit <= table.tolerance })
    and every number in contents.numbers {
      contents.catalog.outline_of(number).is_of(contents.catalog.picture(number))
    }
}

spec fn are_at_home(ids: [u32], contents: Contents, table: Buckets, bucket: Int) -> Bool {
  every id in ids {
    id < contents.numbers.size and table.is_home(bucket, contents.outline_of(id))
  }
}

spec fn are_grouped(homes: [Size], first_shelves: [Size]) -> Bool {
  (every first in first_shelves { first <= homes.size }) and every shelf, home in homes {
    home < first_shelves.size - 1 and every bucket in 0..first_shelves.size - 1 {
      (first_shelves[bucket] <= shelf < first_shelves[bucket + 1]) == (bucket == home)
    }
  }
}

// Each of a shelf's wanted members is the shape that its id says, and belongs in this bucket.
spec fn Shelf.is_stocked(self, contents: Contents, table: Buckets, bucket: Int) -> Bool {
  opaque
  @is_sound(contents.catalog) and every listing in @listings(contents.catalog) {
    listing.limit < 0
      or (0 <= listing.id < min(contents.numbers.size, contents.first_limits.size)
        and listing.picture == contents.catalog.picture(contents.numbers[listing.id])
        and listing.limit <= contents.first_limits[listing.id]
        and table.is_home(bucket, contents.outline_of(listing.id)))
  }
}

// A shelf has this member, and will find it from as far as the limit.
spec fn Shelf.offers(self, catalog: Catalog, id: Int, limit: Int) -> Bool {
  opaque
  any listing in @listings(catalog) { listing.id == id and listing.reaches(limit) }
}

spec fn Listing.reaches(self, limit: Int) -> Bool {
  @limit >= limit
    or (@limit >= family.farthest and packed.is_small(@picture.width, @picture.height))
}

spec fn are_packed_alike(catalog: Catalog, numbers: [u32], ids: [u32]) -> Bool {
  (every id in ids { id < numbers.size }) and every id in ids {
    packed.pitch_for(catalog.picture(numbers[id]).width)
      == packed.pitch_for(catalog.picture(numbers[ids[0]]).width)
  }
}

proof fn bucket_is_packed_alike(ids: [u32], contents: Contents, table: Buckets, bucket: Int) {
  require are_filed(contents, table), are_at_home(ids, contents, table, bucket)
  claim are_packed_alike(contents.catalog, contents.numbers, ids)
}

spec fn Shelf.has_only(
  self,
  catalog: Catalog,
  numbers: [u32],
  limits: [Distance],
  ids: [u32],
) -> Bool {
  @is_sound(catalog) and every listing in @listings(catalog) {
    listing.limit < 0
      or (0 <= listing.id < min(numbers.size, limits.size)
        and listing.picture == catalog.picture(numbers[listing.id])
        and listing.limit <= limits[listing.id]
        and any id in ids { id == listing.id })
  }
}

spec fn is_listed(
  member: Member,
  catalog: Catalog,
  numbers: [u32],
  limits: [Distance],
  pitch: Int,
) -> Bool {
  string = catalog.string(member.entry)
  member.id < min(numbers.size, limits.size)
    and member.limit == min(limits[member.id], family.farthest)
    and member.entry.describes(string)
    and member.entry.picture(string) == catalog.picture(numbers[member.id])
    and pitch == packed.pitch_for(member.entry.width)
}

proof fn offered_by_family(
  shelf: Shelf,
  catalog: Catalog,
  numbers: [u32],
  limits: [Distance],
  member: Member,
) {
  require shelf is :small(pitch, alike)
    and alike.members().has(member.unplaced())
    and is_listed(member, catalog, numbers, limits, pitch)
  claim shelf.offers(catalog, member.id, limits[member.id])
}

spec fn Query.is_ready(self, catalog: Catalog) -> Bool {
  every probe in @probes { probe.picture() == catalog.picture(@number) }
}

// It visits each shelf that may have a near member, and none whose holes don't match.
spec fn Query.visits_neighbors(self, index: Index) -> Bool {
  outline = index.contents.catalog.outline_of(@number)
  outline.is_of(index.contents.catalog.picture(@number)) and every shelf, home in index.homes {
    every other: Outline {
      if index.buckets.is_home(home, other) {
        if @shelves.has(Size(shelf)) {
          other.holes == index.holes.applied_to(outline).holes
        } else {
          not may_be_near(index.holes.applied_to(outline), other, index.buckets.tolerance)
        }
      }
    }
  }
}

spec fn are_visits(visits: [Visit], queries: [Query], end: Int, shelves_of_last: Int) -> Bool {
  (every visit in visits {
    visit.query < queries.size and queries[visit.query].shelves.has(Size(visit.shelf))
  })
    and every at, query in queries {
      every nth, shelf in query.shelves {
        if at < end or (at == end and nth < shelves_of_last) {
          any visit in visits { visit.query == at and visit.shelf == shelf }
        }
      }
    }
}

spec fn is_asked(visits: [Visit], query: Int) -> Bool {
  any visit in visits { visit.query == query }
}

spec fn Listing.is_found(self, hits: [Hit], sought: Picture, query: Int) -> Bool {
  sought.distance(@picture) > @limit or has_hit(hits, query, @id, sought.distance(@picture))
}

spec fn are_found(
  hits: [Hit],
  catalog: Catalog,
  shelf: Shelf,
  queries: [Query],
  query: Int,
) -> Bool {
  0 <= query < queries.size and every listing in shelf.listings(catalog) {
    listing.is_found(hits, catalog.picture(queries[query].number), query)
  }
}

spec fn is_on_shelf(hit: Hit, catalog: Catalog, shelf: Shelf, queries: [Query]) -> Bool {
  opaque
  listing = shelf.listings(catalog).get(hit.position) else return false
  hit.query < queries.size
    and hit.id == listing.id
    and catalog.picture(queries[hit.query].number).distance(listing.picture)
      <= hit.distance
      <= listing.limit
}

spec fn is_answer(
  hit: Hit,
  catalog: Catalog,
  shelf: Shelf,
  queries: [Query],
  visits: [Visit],
) -> Bool {
  is_asked(visits, hit.query)
    and hit.shelf == visits[0].shelf
    and is_on_shelf(hit, catalog, shelf, queries)
}

spec fn are_answers(
  hits: [Hit],
  catalog: Catalog,
  shelf: Shelf,
  queries: [Query],
  visits: [Visit],
) -> Bool {
  (every hit in hits { is_answer(hit, catalog, shelf, queries, visits) })
    and every visit in visits { are_found(hits, catalog, shelf, queries, visit.query) }
}

spec fn differences_at(sought: Picture, place: Place, listing: Listing) -> Int {
  sought.differences(listing.picture, moves[place].0, moves[place].1)
}

spec fn are_suspected(
  suspects: [Suspects],
  catalog: Catalog,
  shelf: Shelf,
  queries: [Query],
  query: Int,
) -> Bool {
  0 <= query < queries.size and every position, listing in shelf.listings(catalog) {
    every place in 0..9 {
      if listing.limit >= 0
          and differences_at(catalog.picture(queries[query].number), place, listing)
            <= listing.limit {
        is_suspected(suspects, query, place, position)
      }
    }
  }
}

proof fn near_members_are_suspected(
  suspects: [Suspects],
  catalog: Catalog,
  pitch: Size,
  alike: Family,
  queries: [Query],
  query: Int,
  probe: Probe,
) {
  spec shelf = Shelf.small(pitch, alike)

  require shelf.is_sound(catalog), 0 <= query < queries.size
  require probe.pitch == pitch, probe.picture() == catalog.picture(queries[query].number)
  require every place in 0..9 {
    every position in 0..alike.members().size {
      if alike.is_near(probe, place, position) { is_suspected(suspects, query, place, position) }
    }
  }

  claim are_suspected(suspects, catalog, shelf, queries, query)

  prove every position, listing in shelf.listings(catalog) {
    every place in 0..9 {
      if listing.limit >= 0 and differences_at(probe.picture(), place, listing) <= listing.limit {
        alike.is_near(probe, place, position)
      }
    }
  } by {
    entry = alike.members()[position].entry
    if listing.limit >= 0 and differences_at(probe.picture(), place, listing) <= listing.limit {
      gap_is_differences(probe, place, entry, catalog.string(entry))
    }
  }
}

spec fn are_candidates(
  candidates: [Candidate],
  suspects: [Suspects],
  end: Int,
  lanes_of_last: u64,
) -> Bool {
  (every candidate in candidates {
    any near in suspects { near.query == candidate.query }
  })
    and every at, near in suspects {
      every lane in 0..16 {
        if has_bit(
          if at < end { u64(near.lanes) } else if at == end { lanes_of_last } else { 0 },
          lane,
        ) {
          has_candidate(candidates, near.query, near.place, 16 * Int(near.block) + lane)
        }
      }
    }
}

spec fn has_candidate(candidates: [Candidate], query: Int, place: Int, position: Int) -> Bool {
  any candidate in candidates {
    candidate.query == query and candidate.place == place and candidate.position == position
  }
}

// The candidate has been hit, if it's within its limit in its place.
spec fn is_settled(
  candidate: Candidate,
  hits: [Hit],
  catalog: Catalog,
  shelf: Shelf,
  queries: [Query],
) -> Bool {
  listing = shelf.listings(catalog).get(candidate.position) else return true
  if candidate.query >= queries.size or candidate.place >= 9 or listing.limit < 0 { return true }
  differences =
    differences_at(catalog.picture(queries[candidate.query].number), candidate.place, listing)
  differences > listing.limit or has_hit(hits, candidate.query, listing.id, differences)
}

proof fn some_place_is_best(sought: Picture, listing: Listing) {
  claim any place in 0..9 {
    differences_at(sought, place, listing) == sought.distance(listing.picture)
  }
}

proof fn settled_suspects_are_found(
  hits: [Hit],
  candidates: [Candidate],
  suspects: [Suspects],
  catalog: Catalog,
  shelf: Shelf,
  queries: [Query],
  query: Int,
) {
  require are_suspected(suspects, catalog, shelf, queries, query),
    are_candidates(candidates, suspects, suspects.size, 0)
  require every candidate in candidates { is_settled(candidate, hits, catalog, shelf, queries) }
  claim are_found(hits, catalog, shelf, queries, query)

  sought = catalog.picture(queries[query].number)
  prove every position, listing in shelf.listings(catalog) {
    listing.is_found(hits, sought, query)
  } by {
    picture.distance_bounds(sought, listing.picture)
    some_place_is_best(sought, listing)
    prove every place in 0..9 {
      if is_suspected(suspects, query, place, position) {
        has_candidate(candidates, query, place, position)
      }
    }
  }
}

spec fn is_explained(
  hit: Hit,
  catalog: Catalog,
  shelves: [Shelf],
  queries: [Query],
  visits: [Visit],
) -> Bool {
  hit.shelf < shelves.size
    and visits.has(Visit { shelf: hit.shelf, query: hit.query })
    and is_on_shelf(hit, catalog, shelves[hit.shelf], queries)
}

spec fn is_answered(
  visit: Visit,
  hits: [Hit],
  catalog: Catalog,
  shelves: [Shelf],
  queries: [Query],
) -> Bool {
  visit.shelf < shelves.size
    and are_found(hits, catalog, shelves[visit.shelf], queries, visit.query)
}

// These are the hits for some visits to one shelf.
spec fn is_run(
  run: [Visit],
  hits: [Hit],
  catalog: Catalog,
  shelves: [Shelf],
  queries: [Query],
) -> Bool {
  run.size > 0
    and run[0].shelf < shelves.size
    and (every visit in run { visit.shelf == run[0].shelf })
    and are_answers(hits, catalog, shelves[run[0].shelf], queries, run)
}

proof fn more_hits_lose_none(
  hits: [Hit],
  more: [Hit],
  catalog: Catalog,
  shelf: Shelf,
  queries: [Query],
  query: Int,
) {
  require are_found(hits, catalog, shelf, queries, query), every hit in hits { more.has(hit) }
  claim are_found(more, catalog, shelf, queries, query)
}

proof fn runs_are_joined(
  hits: [Hit],
  by_run: [List<Hit>],
  runs: [[Visit]],
  catalog: Catalog,
  shelves: [Shelf],
  queries: [Query],
  visits: [Visit],
) {
  require by_run.size == runs.size,
    every at, run in runs { is_run(run, by_run[at], catalog, shelves, queries) }
  require every run in runs {
    every visit in run { visits.has(visit) }
  }

  require every visit in visits {
    any run in runs { run.has(visit) }
  }

  require every hit in hits {
    any some_hits in by_run { some_hits.has(hit) }
  }

  require every some_hits in by_run {
    every hit in some_hits { hits.has(hit) }
  }

  claim every hit in hits { is_explained(hit, catalog, shelves, queries, visits) }

  claim every visit in visits { is_answered(visit, hits, catalog, shelves, queries) } by {
    if runs.find_where(run => run.has(visit)) is some(at) {
      more_hits_lose_none(by_run[at], hits, catalog, shelves[visit.shelf], queries, visit.query)
    }
  }
}

spec fn is_true(hit: Hit, index: Index, numbers: [u32]) -> Bool {
  contents = index.contents
  hit.query < numbers.size
    and hit.id < contents.numbers.size
    and index.locates(hit)
    and gap(contents.catalog, contents.holes, numbers[hit.query], contents.numbers[hit.id])
      <= hit.distance
      <= contents.first_limits[hit.id]
}

proof fn explained_hit_is_true(
  hit: Hit,
  index: Index,
  queries: [Query],
  visits: [Visit],
  numbers: [u32],
) {
  require is_explained(hit, index.contents.catalog, index.shelves, queries, visits),
    queries.size == numbers.size
  require are_visits(visits, queries, queries.size, 0)
  require queries[hit.query].number == numbers[hit.query],
    queries[hit.query].visits_neighbors(index)
  claim is_true(hit, index, numbers)

  prove index.shelves[hit.shelf].is_stocked(index.contents, index.buckets, index.homes[hit.shelf])
}

// This is why a small member's limit can stop at `farthest`.
proof fn small_is_not_far(sought: Picture, small: Picture) {
  require packed.is_small(small.width, small.height), sought.distance(small) < too_far()
  claim sought.distance(small) <= family.farthest
}

proof fn near_member_is_hit(
  hits: [Hit],
  index: Index,
  queries: [Query],
  visits: [Visit],
  query: Int,
  id: Int,
) {
  spec catalog = index.contents.catalog

  require 0 <= query < queries.size, 0 <= id < index.limits.size
  require queries[query].visits_neighbors(index), are_visits(visits, queries, queries.size, 0)
  require every visit in visits { is_answered(visit, hits, catalog, index.shelves, queries) }

  spec distance =
    gap(catalog, index.contents.holes, queries[query].number, index.contents.numbers[id])
  claim distance > index.limits[id] or has_hit(hits, query, id, distance)

  (sought, member) =
    (catalog.picture(queries[query].number), catalog.picture(index.contents.numbers[id]))
  picture.distance_bounds(sought, member)
  if distance <= index.limits[id]
      and index.shelves.find_where(shelf => shelf.offers(catalog, id, index.limits[id]))
        is some(at) {
    shelf = index.shelves[at]
    prove distance == sought.distance(member) < too_far()
    if packed.is_small(member.width, member.height) { small_is_not_far(sought, member) }
    prove shelf.is_stocked(index.contents, index.buckets, index.homes[at])

    prove index.buckets.is_home(index.homes[at], index.contents.outline_of(id))
    prove queries[query].shelves.has(Size(at))
    prove are_found(hits, catalog, shelf, queries, query)
  }
}

spec fn is_lowered(
  before: Shelf,
  after: Shelf,
  catalog: Catalog,
  position: Int,
  limit: Int,
) -> Bool {
  (was, now) = (before.listings(catalog), after.listings(catalog))
  (after.is_sound(catalog) or not before.is_sound(catalog))
    and now.size == was.size
    and every at, listing in now {
      listing.id == was[at].id
        and listing.picture == was[at].picture
        and listing.limit == if at == position { min(limit, was[at].limit) } else { was[at].limit }
    }
}

proof fn lowered_shelf(
  before: Shelf,
  after: Shelf,
  contents: Contents,
  table: Buckets,
  bucket: Int,
  position: Int,
  limit: Int,
  limits: [Int],
) {
  spec catalog = contents.catalog

  require is_lowered(before, after, catalog, position, limit),
    before.is_stocked(contents, table, bucket)
  require 0 <= position < before.listings(catalog).size

  claim after.is_stocked(contents, table, bucket)
  claim every id, held in limits {
    if before.offers(catalog, id, held) {
      after.offers(
        catalog,
        id,
        if id == before.listings(catalog)[position].id { min(limit, held) } else { held },
      )
    }
  }

  claim every id, held in limits {
    if before.offers(catalog, id, held) { before.offers(catalog, id, min(limit, held)) }
  }
}
