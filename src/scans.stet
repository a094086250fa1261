// The marks of all the pages that have been read, and their shapes.
import ./catalog { Catalog }
import ./raster { Side }
import ./shape { Outline, Shape }
import ./slabs { Mark }

// If a page has marks, `copy_of` is the first earlier page with the same size and black pixels.
pub data Page { file: Text, width: Side, height: Side, marks: List<Mark>, copy_of: Size? = none }

// Pages with the same pixels have the same marks, in the same order, with the same shapes' numbers.
data Imprint { width: Side, height: Side, marks: List<Mark> }

fn Page.imprint(self) -> Imprint { Imprint { width: @width, height: @height, marks: @marks } }

// `first_seen` has each shape's number, in the order of their first marks. `mark_counts` says how
// many marks have each shape, on the pages that aren't copies. `originals` has the position of each
// of those pages that has marks.
pub type Scans {
  pub readonly pages: List<Page> = [],
  pub readonly catalog: Catalog = Catalog.new(),
  pub readonly first_seen: List<u32> = [],
  mark_counts: List<Size> = [],
  originals: Map<Imprint, Size> = Map(),
}
  claim every page in @pages {
    every mark in page.marks { mark.shape < @mark_counts.size }
  }
  claim every number, count in @mark_counts { count == count_marks(@pages, number) }
  claim lists_those_seen(@first_seen, @mark_counts)
  claim every at, page in @pages { names_its_original(page, @pages[..at]) }
  claim every page in @pages { page.marks.is_empty() or @originals.has(page.imprint()) }
  claim every imprint, at in @originals {
    @pages.get(at) is some(page) and page.imprint() == imprint and page.copy_of is none
  }

// A page is a copy just if it has marks and an earlier page is the same. The one that it names is
// the first of those, since it isn't a copy itself.
spec fn names_its_original(page: Page, earlier: [Page]) -> Bool {
  match page.copy_of {
    some(first) => page.marks.size > 0
      and earlier.get(first) is some(original)
      and original.copy_of is none
      and are_same(original, page)
    none => page.marks.size == 0 or not any other in earlier { are_same(other, page) }
  }
}

spec fn are_same(page: Page, other: Page) -> Bool {
  page.width == other.width and page.height == other.height and page.marks == other.marks
}

// The marks on a copy of a page are never counted.
pub spec fn count_marks(pages: [Page], shape: Int) -> Int {
  pages.sum(page => if page.copy_of is none {
    page.marks.count(mark => mark.shape == shape)
  } else {
    0
  })
}

spec fn lists_those_seen(numbers: [u32], mark_counts: [Size]) -> Bool {
  are_distinct(numbers)
    and (every number in numbers { number < mark_counts.size and mark_counts[number] > 0 })
    and every number, count in mark_counts {
      count == 0 or any listed in numbers { listed == number }
    }
}

pub spec fn are_distinct(numbers: [u32]) -> Bool {
  every j in 0..numbers.size {
    every i in 0..j { numbers[i] != numbers[j] }
  }
}

pub fn Scans.new() -> Scans { Scans {} }

// Each call of `next_row` adds a row's words to a list.
pub fn Scans.add_page<E>(
  edit self,
  file: Str,
  width: Side,
  height: Side,
  next_row: fn(edit List<u64>) fails E,
) {
  marks = slabs.find_marks(width, height, edit @catalog, next_row)
  @count_page(Page { file, width, height, marks })
}

pub fn Scans.append(edit self, take later: Scans) {
  // The later pages follow in order, and no mark moves or changes its pixels.
  spec known = (old @pages).size
  claim @catalog.extends(old @catalog) and (old @pages).is_prefix_of(@pages)
  claim @pages.size == known + later.pages.size and every at, page in later.pages {
    look_alike(@pages[known + at], @catalog, page, later.catalog)
  }

  spec theirs = later
  numbers = @catalog.append(take later.catalog)
  spec joined = @catalog
  for at, page in take later.pages {
    invariant @pages.size == known + at and every done in 0..at {
      look_alike(@pages[known + done], joined, theirs.pages[done], theirs.catalog)
    }

    var renumbered = page
    for nth, edit mark in renumbered.marks {
      invariant every done, earlier in renumbered.marks[..nth] {
        joined.picture(earlier.shape) == theirs.catalog.picture(theirs.pages[at].marks[done].shape)
      }

      mark.shape = numbers[mark.shape]
    }

    @count_page(renumbered)
  }
}

// Each page has its shapes' numbers from its own catalog.
spec fn look_alike(page: Page, catalog: Catalog, other: Page, other_catalog: Catalog) -> Bool {
  (page.file, page.width, page.height) == (other.file, other.width, other.height)
    and page.marks.size == other.marks.size
    and every at, mark in page.marks {
      twin = other.marks[at]
      (mark.left, mark.top) == (twin.left, twin.top)
        and catalog.picture(mark.shape) == other_catalog.picture(twin.shape)
    }
}

// Frees what's only needed to add pages.
pub fn Scans.close(edit self) { @catalog.close() }

fn Scans.count_page(edit self, take page: Page) {
  claim any copy_of: Size? { @pages == old @pages + [Page { ..old page, copy_of }] }

  // Counting a copy's marks would make a noisy scan seem crisp.
  if not page.marks.is_empty() {
    first = @originals.get_or_insert(page.imprint(), @pages.size)
    if first < @pages.size { return @pages.push(Page { ..page, copy_of: first }) }
  }

  @mark_counts.grow_to(@catalog.size(), 0)
  prove every number, count in @mark_counts { count == count_marks(@pages, number) }
  spec before = @mark_counts
  for at, mark in page.marks {
    invariant @mark_counts.size == before.size and lists_those_seen(@first_seen, @mark_counts)
    invariant every earlier in page.marks[..at] { earlier.shape < before.size }
    invariant every number, count in @mark_counts {
      count == before[number] + page.marks[..at].count(each => each.shape == number)
    }

    if @mark_counts[mark.shape] == 0 { @first_seen.push(mark.shape) }
    @mark_counts[mark.shape] += 1
  }

  @pages.push(Page { ..page, copy_of: none })
}

// Returns each shape's number, those with the most marks first, and then those that were met first.
pub fn Scans.most_marks_first(self) -> List<u32> {
  claim are_distinct(result) and every number in result { number < @shape_count() }
  claim every number in 0..@shape_count() {
    any listed in result { listed == number }
  }

  claim every j in 0..result.size {
    every i in 0..j {
      count_marks(@pages, result[i]) >= count_marks(@pages, result[j])
    }
  }

  // Only a page that was given up halfway can leave a shape with no marks.
  var order = copy @first_seen
  for number, count in @mark_counts {
    invariant every listed in order {
      listed < @shape_count() and (listed < number or @mark_counts[listed] > 0)
    }

    if count == 0 { order.push(u32(number)) }
  }

  order.sort_by_int(number => -@mark_counts[number])
  order
}

pub fn Scans.shape_count(self) -> Size { @mark_counts.size }
pub fn Scans.shape(self, number: Size) -> Shape { @catalog.shape(number) }
pub inline fn Scans.outline(self, number: Size) -> Outline { @catalog.outline(number) }

// Returns how many marks have this shape, on the pages that aren't copies.
pub fn Scans.mark_count(self, number: Size) -> Size {
  claim result == count_marks(@pages, number)

  @mark_counts[number]
}
