// Chooses the representatives among some shapes, and finds the closest for each.
//
// Shapes are taken in turn, and one that no representative qualifies for yet becomes one. It then
// searches for all the shapes that it's closer to than their representatives so far, and takes them
// over. So there's a search for each group, and not for each shape.
import parallel
import ./buckets { may_be_near }
import ./catalog { Catalog }
import ./index { Hit, Index, batch_size, gap, has_hit }
import ./islands { Survey, is_partition }
import ./overlay { Distance }
import ./picture
import ./shape { Outline }

part proofs/matching

// A shape's id is its position among the numbers that were given. `representative` is one.
pub data Match { representative: u32, distance: Distance }

// What's to be matched. The shapes take their turns in this order.
pub spec data Task { catalog: Catalog, numbers: List<u32>, tolerance: Distance }

pub spec fn Task.gap(self, representative: Int, id: Int) -> Int {
  gap(@catalog, :must_match, @numbers.get(representative) else 0, @numbers.get(id) else 0)
}

pub spec fn is_representative(matches: [Match], id: Int) -> Bool {
  0 <= id < matches.size and matches[id].representative == id
}

// These rules allow only one answer.
pub spec fn Task.is_solved_by(self, matches: [Match]) -> Bool {
  opaque
  matches.size == @numbers.size and every id in 0..matches.size {
    @has_closest(matches, id) and @was_judged_in_turn(matches, id)
  }
}

// The shape has the closest representative, and of those the earliest, at their true distance.
pub spec fn Task.has_closest(self, matches: [Match], id: Int) -> Bool {
  found = matches.get(id) else return false
  is_representative(matches, found.representative)
    and found.distance == @gap(found.representative, id) <= @tolerance
    and every other in 0..matches.size {
      if is_representative(matches, other) { found.beats_or_is(@gap(other, id), other) }
    }
}

pub spec fn Match.beats_or_is(self, distance: Int, representative: Int) -> Bool {
  @distance < distance or (@distance == distance and @representative <= representative)
}

// The shape is a representative just if no earlier one qualifies for it.
pub spec fn Task.was_judged_in_turn(self, matches: [Match], id: Int) -> Bool {
  is_representative(matches, id) == every earlier in 0..id {
    not is_representative(matches, earlier) or @gap(earlier, id) > @tolerance
  }
}

pub fn match_shapes(catalog: Catalog, numbers: [u32], tolerance: Distance) -> List<Match> {
  spec task = Task { catalog, numbers, tolerance }
  claim task.is_solved_by(result)

  parts = islands_of(catalog, numbers, tolerance)
  by_part = parallel.map(parts, ids => match_island(catalog, ids.map(id => numbers[id]), tolerance))
  prove every part, ids in parts {
    task.part(ids).is_solved_by(by_part[part]) and by_part[part].size == ids.size
  }

  var matches = List.filled(numbers.size, Match { representative: 0, distance: 0 })
  for part, ids in parts {
    for at, found in by_part[part] {
      invariant matches.size == numbers.size and are_copied(matches, ids, by_part[part], at)
      invariant every done in 0..part {
        are_copied(matches, parts[done], by_part[done], parts[done].size)
      }

      matches[ids[at]] = Match { ..found, representative: ids[found.representative] }
    }
  }

  prove every id in 0..numbers.size {
    task.has_closest(matches, id) and task.was_judged_in_turn(matches, id)
  } by {
    if parts.find_where(ids => ids.any(each => each == id)) is some(part)
        and parts[part].find_where(each => each == id) is some(at) {
      island_is_enough(task, matches, parts[part], by_part[part], at)
    }
  }

  matches
}

// Returns the ids on each island. The largest come first, so that no core starts on one late.
fn islands_of(catalog: Catalog, numbers: [u32], tolerance: Distance) -> List<List<u32>> {
  spec task = Task { catalog, numbers, tolerance }
  claim is_partition(result, numbers.size) and every ids in result { task.is_island(ids) }

  var survey = Survey.new(tolerance)
  for id, number in numbers {
    invariant survey.tolerance() == tolerance and survey.shapes.size == id

    survey.add(catalog.outline(number))
  }

  var parts = survey.split()
  prove every ids in parts { task.is_island(ids) } by {
    is_island_by_outlines(task, survey.shapes, ids)
  }

  parts.sort_by_int(ids => -ids.size)
  parts
}

fn match_island(catalog: Catalog, numbers: [u32], tolerance: Distance) -> List<Match> {
  spec task = Task { catalog, numbers, tolerance }
  claim task.is_solved_by(result) and result.size == numbers.size

  var index =
    Index.new(catalog, numbers, :must_match, tolerance, List.filled(numbers.size, tolerance))
  var found = List<Match?>.filled(numbers.size, none)
  var next: Size = 0, chosen = 0
  spec var representatives = List<Int>()
  while next < numbers.size {
    // Each shape has the best of the representatives so far, and only a closer one can find it.
    invariant task.is_solved_before(next, representatives, found)
    invariant next <= numbers.size and task.is_kept_by(index, found)

    (batch, end) = next_batch(found, next, batch_size(chosen))
    hits = index.search(catalog, batch.map(id => numbers[id]))
    is_chosen = choose(batch, hits)
    chosen += is_chosen.count(is_one => is_one)

    spec before = found
    take_over(hits, batch, is_chosen, edit found, edit index)
    proof batch_is_solved(task, representatives, before, found, hits, batch, is_chosen, next, end)
    spec representatives = with_chosen(representatives, batch, is_chosen)
    next = end
  }

  proof all_are_solved(task, representatives, found)
  all_found(found)
}

// Each shape has been found by a representative, if only by itself.
inline fn all_found(found: [Match?]) -> List<Match> {
  proved require every closest in found { closest is not none }

  found.map(closest => closest else never)
}

// Returns the ids of the next shapes that have no match, and where to go on from.
inline fn next_batch(found: [Match?], start: Size, wanted: Size) -> (List<Size>, Size) {
  proved require start <= found.size
  claim is_batch(result.0, found, start, result.1)

  var batch = List<Size>(), next = start
  while next < found.size and batch.size < wanted {
    if found[next] is none { batch.push(next) }
    next += 1
  }

  (batch, next)
}

// Returns which of a batch become representatives: those that no earlier one of them has hit. The
// batch has their ids, in rising order.
fn choose(batch: [Size], hits: [Hit]) -> List<Bool> {
  proved require is_rising(batch) and every hit in hits { hit.query < batch.size }
  claim is_choice(result, batch, hits)

  var is_chosen = List.filled(batch.size, true)
  rivals = hits
    .filter(hit => batch[hit.query] < hit.id <= batch[batch.size - 1])
    .sorted_by(hit => hit.query)
  for done, hit in rivals {
    invariant is_choice(is_chosen, batch, rivals[..done])

    at = batch.partition_point(id => id < hit.id)
    if is_chosen[hit.query] and batch[at] == hit.id { is_chosen[at] = false }
  }

  is_chosen
}

// Gives each shape that a new representative has hit to that one, unless it has a closer one.
inline fn take_over(
  hits: [Hit],
  batch: [Size],
  is_chosen: [Bool],
  edit found: [Match?],
  edit index: Index,
) {
  proved require found.size == index.limits.size and every hit in hits { index.locates(hit) }
  claim identical(index.contents, old index.contents)
  claim are_taken_over(old found, found, hits, batch, is_chosen)
  claim have_room(old index.limits, index.limits, old found, found)

  for hit in hits {
    if not is_chosen[hit.query] { continue }

    // A tie goes to the representative that was chosen first.
    representative = u32(batch[hit.query])
    if found[hit.id] is some(held)
        and (held.distance, held.representative) <= (hit.distance, representative) {
      continue
    }

    found[hit.id] = Match { representative, distance: hit.distance }
    index.lower_limit(hit, hit.distance - 1)
  }
}
