part of matching

spec fn is_rising(ids: [Size]) -> Bool {
  every j in 0..ids.size {
    every i in 0..j { ids[i] < ids[j] }
  }
}

spec fn is_batch(batch: [Size], found: [Match?], start: Int, end: Int) -> Bool {
  0 <= start <= end <= found.size
    and is_rising(batch)
    and (every id in batch { start <= id < end and found[id] is none })
    and every id in start..end {
      found[id] is not none or any each in batch { each == id }
    }
}

// Whether a hit is from one of the batch that's chosen, on one that comes later.
spec fn rules_out(hit: Hit, at: Int, is_chosen: [Bool], batch: [Size]) -> Bool {
  hit.query < at < min(batch.size, is_chosen.size) and is_chosen[hit.query] and hit.id == batch[at]
}

spec fn is_choice(is_chosen: [Bool], batch: [Size], hits: [Hit]) -> Bool {
  is_chosen.size == batch.size and every at, is_one in is_chosen {
    is_one == every hit in hits { not rules_out(hit, at, is_chosen, batch) }
  }
}

spec fn is_no_worse(now: Match?, distance: Int, representative: Int) -> Bool {
  now is some(held) and held.beats_or_is(distance, representative)
}

// Each shape has the best of what it had and the hits of those that were chosen.
spec fn are_taken_over(
  before: [Match?],
  after: [Match?],
  hits: [Hit],
  batch: [Size],
  is_chosen: [Bool],
) -> Bool {
  after.size == before.size
    and (every hit in hits {
      hit.query < is_chosen.size
        and if is_chosen[hit.query] {
          hit.query < batch.size
            and hit.id < after.size
            and is_no_worse(after[hit.id], hit.distance, batch[hit.query])
        }
    })
    and (every id, was in before {
      if was is some(held) { is_no_worse(after[id], held.distance, held.representative) }
    })
    and every id, now in after {
      now == before[id] or any hit in hits {
        hit.id == id
          and is_chosen[hit.query]
          and now is some(held)
          and held.distance == hit.distance
          and held.representative == batch[hit.query]
      }
    }
}

// A limit is only lowered to just below the distance of the shape's match.
spec fn have_room(limits_before: [Int], limits: [Int], before: [Match?], found: [Match?]) -> Bool {
  limits.size == limits_before.size
    and found.size == limits.size
    and before.size == found.size
    and every id, limit in limits {
      if found[id] is some(held) {
        limit >= min(limits_before[id], held.distance - 1)
      } else {
        limit == limits_before[id]
      }
    }
}

// How far away a new representative can be, and still take a shape over.
spec fn Task.limit_for(self, found: Match?) -> Int {
  if found is some(held) { min(held.distance - 1, @tolerance) } else { @tolerance }
}

spec fn Task.is_kept_by(self, shapes: Index, found: [Match?]) -> Bool {
  identical(shapes.contents.catalog, @catalog)
    and shapes.contents.numbers == @numbers
    and shapes.contents.holes is :must_match
    and (every limit in shapes.contents.first_limits { limit == @tolerance })
    and found.size == @numbers.size
    and every id, limit in shapes.limits { limit >= @limit_for(found[id]) }
}

spec fn Task.are_hits(self, hits: [Hit], batch: [Size], found: [Match?]) -> Bool {
  (every hit in hits {
    hit.query < batch.size
      and hit.id < found.size
      and @gap(batch[hit.query], hit.id) <= hit.distance <= @tolerance
  })
    and every query, sought in batch {
      every id, held in found {
        @gap(sought, id) > @limit_for(held) or has_hit(hits, query, id, @gap(sought, id))
      }
    }
}

// The shapes before `end` have had their turn, and these became representatives.
spec fn Task.is_solved_before(self, end: Int, representatives: [Int], found: [Match?]) -> Bool {
  (every one in representatives { 0 <= one < end })
    and (every id in 0..end {
      representatives.has(id) == @is_uncovered(representatives, id)
    })
    and every id, held in found { @is_best(representatives, id, held) }
}

spec fn Task.is_uncovered(self, representatives: [Int], id: Int) -> Bool {
  every one in representatives { one >= id or @gap(one, id) > @tolerance }
}

spec fn Task.is_best(self, representatives: [Int], id: Int, found: Match?) -> Bool {
  (if found is some(held) {
    representatives.has(Int(held.representative))
      and @gap(held.representative, id) <= held.distance <= @tolerance
  } else {
    true
  })
    and every one in representatives {
      @gap(one, id) > @tolerance or is_no_worse(found, @gap(one, id), one)
    }
}

spec fn with_chosen(representatives: [Int], batch: [Size], is_chosen: [Bool]) -> [Int] {
  opaque

  claim every one in representatives { result.has(one) }
  claim every at, id in batch {
    if is_chosen.get(at) == true { result.has(Int(id)) }
  }

  claim every one in result {
    representatives.has(one) or any at, id in batch { id == one and is_chosen.get(at) == true }
  }

  representatives + range_list(0, batch.size)
    .filter(at => is_chosen.get(at) == true)
    .map(at => Int(batch.get(at) else 0))
}

proof fn batch_is_solved(
  task: Task,
  representatives: [Int],
  before: [Match?],
  found: [Match?],
  hits: [Hit],
  batch: [Size],
  is_chosen: [Bool],
  start: Int,
  end: Int,
) {
  require task.is_solved_before(start, representatives, before), is_batch(batch, before, start, end)
  require task.are_hits(hits, batch, before), is_choice(is_chosen, batch, hits)
  require are_taken_over(before, found, hits, batch, is_chosen)

  spec now = with_chosen(representatives, batch, is_chosen)
  claim task.is_solved_before(end, now, found)

  prove every id, held in found { task.is_best(now, id, held) }

  prove every at, id in batch { is_chosen[at] == task.is_uncovered(now, id) } by {
    if hits.first_where(hit => rules_out(hit, at, is_chosen, batch)) is some(hit) {
      prove now.has(Int(batch[hit.query]))
    }
  }
}

proof fn gap_bounds(task: Task, one: Int, id: Int) {
  claim task.gap(one, id) >= 0 and task.gap(id, id) == 0

  (first, second) = (
    task.catalog.picture(task.numbers.get(one) else 0),
    task.catalog.picture(task.numbers.get(id) else 0),
  )
  picture.distance_bounds(first, second)
  picture.distance_to_itself(second)
}

proof fn all_are_solved(task: Task, representatives: [Int], found: [Match?]) {
  require found.size == task.numbers.size, task.is_solved_before(found.size, representatives, found)

  spec matches = found.map(held => held else Match { representative: 0, distance: 0 })
  claim every held in found { held is not none }
  claim task.is_solved_by(matches)

  prove every id, held in found {
    held is not none and is_representative(matches, id) == representatives.has(id)
  } by {
    gap_bounds(task, matches[id].representative, id)
  }
}

spec fn Task.part(self, ids: [u32]) -> Task {
  Task { ..self, numbers: ids.map(id => @numbers.get(id) else 0) }
}

// No shape outside these is within the tolerance of one of them.
spec fn Task.is_island(self, ids: [u32]) -> Bool {
  every id in ids {
    every other in 0..@numbers.size {
      @gap(other, id) > @tolerance or any each in ids { each == other }
    }
  }
}

proof fn is_island_by_outlines(task: Task, outlines: [Outline], ids: [u32]) {
  require outlines.size == task.numbers.size
  require every id, outline in outlines { outline.is_of(task.catalog.picture(task.numbers[id])) }
  require every id in ids {
    id < outlines.size and every other in 0..outlines.size {
      if may_be_near(outlines[id], outlines[other], task.tolerance) {
        any each in ids { each == other }
      }
    }
  }

  claim task.is_island(ids)

  prove every id in ids {
    every other in 0..outlines.size {
      task.gap(other, id) > task.tolerance
        or may_be_near(outlines[id], outlines[other], task.tolerance)
    }
  } by {
    picture.distance_bounds(
      task.catalog.picture(task.numbers[other]),
      task.catalog.picture(task.numbers[id]),
    )
  }
}

// The matches for the first of an island's shapes have been copied, with their ids in the whole.
spec fn are_copied(matches: [Match], ids: [u32], own: [Match], count: Int) -> Bool {
  count <= min(ids.size, own.size) and every at in 0..count {
    ids[at] < matches.size
      and own[at].representative < ids.size
      and matches[ids[at]] == Match { ..own[at], representative: ids[own[at].representative] }
  }
}

proof fn island_is_enough(task: Task, matches: [Match], ids: [u32], own: [Match], at: Int) {
  require matches.size == task.numbers.size, 0 <= at < ids.size, task.is_island(ids)
  require every j in 0..ids.size {
    every i in 0..j { ids[i] < ids[j] }
  }

  require task.part(ids).is_solved_by(own), are_copied(matches, ids, own, ids.size)
  claim task.has_closest(matches, ids[at]) and task.was_judged_in_turn(matches, ids[at])

  prove every nth, id in ids {
    is_representative(matches, id) == is_representative(own, nth)
      and task.gap(id, ids[at]) == task.part(ids).gap(nth, at)
  }
}
