// The marks of all the pages that have been read, and their shapes.
import ./bands { Mark }
import ./bitmap { Side }
import ./catalog { Catalog }
import ./shape { Outline, Shape }

pub data Page { file: Text, width: Side, height: Side, marks: List<Mark> }

// `first_seen` has each shape's number, in the order of their first marks.
pub type Scans {
  pub readonly pages: List<Page> = [],
  pub readonly catalog: Catalog = Catalog.new(),
  pub readonly first_seen: List<u32> = [],
  copies_by_shape: List<Size> = [],
}
  claim every page in @pages {
    every mark in page.marks { mark.shape < @copies_by_shape.size }
  }
  claim every number, copies in @copies_by_shape { copies == count_marks(@pages, number) }
  claim lists_those_seen(@first_seen, @copies_by_shape)

pub spec fn count_marks(pages: [Page], shape: Int) -> Int {
  pages.sum(page => page.marks.count(mark => mark.shape == shape))
}

spec fn lists_those_seen(numbers: [u32], copies: [Size]) -> Bool {
  are_distinct(numbers)
    and (every number in numbers { number < copies.size and copies[number] > 0 })
    and every number, count in copies {
      count == 0 or any listed in numbers { listed == number }
    }
}

pub spec fn are_distinct(numbers: [u32]) -> Bool {
  every j in 0..numbers.size {
    every i in 0..j { numbers[i] != numbers[j] }
  }
}

pub fn Scans.new() -> Scans { Scans {} }

// Each call of `next_row` adds a row's words to a list.
pub fn Scans.add_page<E>(
  edit self,
  file: Str,
  width: Side,
  height: Side,
  next_row: fn(edit List<u64>) fails E,
) {
  marks = bands.find_marks(width, height, edit @catalog, next_row)
  @count_page(Page { file, width, height, marks })
}

pub fn Scans.append(edit self, take later: Scans) {
  // The later pages follow in order, and no mark moves or changes its pixels.
  spec known = (old @pages).size
  claim @catalog.extends(old @catalog) and (old @pages).is_prefix_of(@pages)
  claim @pages.size == known + later.pages.size and every at, page in later.pages {
    look_alike(@pages[known + at], @catalog, page, later.catalog)
  }

  spec theirs = later
  numbers = @catalog.append(take later.catalog)
  spec joined = @catalog
  for at, page in take later.pages {
    invariant @pages.size == known + at and every done in 0..at {
      look_alike(@pages[known + done], joined, theirs.pages[done], theirs.catalog)
    }

    var renumbered = page
    for nth, edit mark in renumbered.marks {
      invariant every done, earlier in renumbered.marks[..nth] {
        joined.picture(earlier.shape) == theirs.catalog.picture(theirs.pages[at].marks[done].shape)
      }

      mark.shape = numbers[mark.shape]
    }

    @count_page(renumbered)
  }
}

// Each page has its shapes' numbers from its own catalog.
spec fn look_alike(page: Page, catalog: Catalog, other: Page, other_catalog: Catalog) -> Bool {
  (page.file, page.width, page.height) == (other.file, other.width, other.height)
    and page.marks.size == other.marks.size
    and every at, mark in page.marks {
      twin = other.marks[at]
      (mark.left, mark.top) == (twin.left, twin.top)
        and catalog.picture(mark.shape) == other_catalog.picture(twin.shape)
    }
}

// Frees what's only needed to add pages.
pub fn Scans.close(edit self) { @catalog.close() }

fn Scans.count_page(edit self, take page: Page) {
  claim @pages == old @pages + [old page]

  @copies_by_shape.grow_to(@catalog.size(), 0)
  prove every number, copies in @copies_by_shape { copies == count_marks(@pages, number) }
  spec before = @copies_by_shape
  for at, mark in page.marks {
    invariant @copies_by_shape.size == before.size
      and lists_those_seen(@first_seen, @copies_by_shape)
    invariant every earlier in page.marks[..at] { earlier.shape < before.size }
    invariant every number, copies in @copies_by_shape {
      copies == before[number] + page.marks[..at].count(each => each.shape == number)
    }

    if @copies_by_shape[mark.shape] == 0 { @first_seen.push(mark.shape) }
    @copies_by_shape[mark.shape] += 1
  }

  @pages.push(page)
}

// Returns each shape's number, those with the most copies first, and then those that were met
// first.
pub fn Scans.by_copies(self) -> List<u32> {
  claim are_distinct(result) and every number in result { number < @shape_count() }
  claim every number in 0..@shape_count() {
    any listed in result { listed == number }
  }

  claim every j in 0..result.size {
    every i in 0..j {
      count_marks(@pages, result[i]) >= count_marks(@pages, result[j])
    }
  }

  // Only a page that was given up halfway can leave a shape with no marks.
  var order = copy @first_seen
  for number, copies in @copies_by_shape {
    invariant every listed in order {
      listed < @shape_count() and (listed < number or @copies_by_shape[listed] > 0)
    }

    if copies == 0 { order.push(u32(number)) }
  }

  order.sort_by_int(number => -@copies_by_shape[number])
  order
}

pub fn Scans.shape_count(self) -> Size { @copies_by_shape.size }
pub fn Scans.shape(self, number: Size) -> Shape { @catalog.shape(number) }
pub inline fn Scans.outline(self, number: Size) -> Outline { @catalog.outline(number) }

pub fn Scans.copies(self, number: Size) -> Size {
  claim result == count_marks(@pages, number)

  @copies_by_shape[number]
}
