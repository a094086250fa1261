// A fixed set of shapes, filed in buckets, in which to find all those that are near another.
//
// Each member has a limit on how far away it can be found from. A search can lower that, which
// makes later searches quicker.
import ./buckets { Buckets }
import ./catalog { Catalog }
import ./family { Family, Member }
import ./overlay { Distance, Overlay }
import ./packed
import ./probe { Probe }
import ./shape { Outline, Shape }

type LargeMember { id: Size, number: Size, limit: Int }

// A bucket never straddles two pitches, or the largest size that's packed.
type Bucket = small(pitch: Size, families: List<Family>) | large(List<LargeMember>)

pub type Index { buckets: Buckets, contents: List<Bucket> }

// `numbers` are in the catalog, and a member's id is its position among them. Each is filed by its
// `outline_of`, and starts with its `limit_of`, which is at most the tolerance.
pub fn Index.new(
  catalog: Catalog,
  numbers: [u32],
  tolerance: Distance,
  outline_of: fn(Size) -> Outline,
  limit_of: fn(Size) -> Distance,
) -> Index {
  var buckets = Buckets.new(tolerance), filed = List<List<u32>>()
  for id, number in numbers {
    bucket = buckets.add(outline_of(number))
    if bucket == filed.size { filed.push([]) }
    filed[bucket].push(u32(id))
  }

  contents = filed.map(ids => {
    first = catalog.entry(numbers[ids[0]]) else return Bucket.large(ids.map(id => LargeMember {
      id,
      number: numbers[id],
      limit: limit_of(numbers[id]),
    }))

    members = ids.map(id => {
      entry = catalog.entry(numbers[id]) else panic("a bucket's shapes are all small or all large")
      Member.new(id, entry, limit_of(numbers[id]))
    })

    Bucket.small(packed.pitch_of(first.width), family.families_of(catalog, members))
  })

  Index { buckets, contents }
}

// Calls visit with the id and distance of each member that's within its limit of the shape, among
// those that were filed with these holes. It returns the member's new limit, or -1 to drop it.
//
// A member may be visited once for each way of overlaying the two, and its true distance is the
// least of those.
pub simd fn Index.search(
  edit self,
  catalog: Catalog,
  shape: Shape,
  holes: Size,
  visit: fn(Size, Int) -> Int,
) {
  var probe: Probe? = none, overlay: Overlay? = none
  for bucket in @buckets.neighbors(Outline { ..shape.outline(), holes }) {
    match edit @contents[bucket] {
      :small(pitch, families) => {
        if probe?.pitch != pitch { probe = Probe.new(shape, pitch) }
        if probe is some(ready) {
          for edit one in families { one.search(catalog, ready, visit) }
        }
      }
      :large(members) => for edit member in members {
        if member.limit < 0 { continue }
        if overlay is none { overlay = Overlay.new(shape) }
        if overlay is some(ready)
            and ready.distance(catalog.large_shape(member.number), member.limit) is some(distance) {
          member.limit = visit(member.id, distance)
        }
      }
    }
  }
}
