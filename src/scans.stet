// The marks of all the pages that have been read, and their shapes.
import ./bands { Mark }
import ./bitmap { Side }
import ./catalog { Catalog }
import ./shape { Outline, Shape }

pub data Page { file: Text, width: Side, height: Side, marks: List<Mark> }

// `first_seen` has each shape's number, in the order of their first marks.
pub type Scans {
  pub readonly pages: List<Page> = [],
  pub readonly catalog: Catalog = Catalog.new(),
  pub readonly first_seen: List<u32> = [],
  copies_by_shape: List<Size> = [],
}

pub fn Scans.new() -> Scans { Scans {} }

// Each call of `next_row` adds a row's words to a list.
pub fn Scans.add_page<E>(
  edit self,
  file: Str,
  width: Side,
  height: Side,
  next_row: fn(edit List<u64>) fails E,
) {
  marks = bands.find_marks(width, height, edit @catalog, next_row)
  @count_page(Page { file, width, height, marks })
}

pub fn Scans.append(edit self, take later: Scans) {
  numbers = @catalog.append(take later.catalog)
  for page in take later.pages {
    var renumbered = page
    for edit mark in renumbered.marks { mark.shape = numbers[mark.shape] }
    @count_page(renumbered)
  }
}

// Frees what's only needed to add pages.
pub fn Scans.close(edit self) { @catalog.close() }

fn Scans.count_page(edit self, take page: Page) {
  @copies_by_shape.grow_to(@catalog.size(), 0)
  for mark in page.marks {
    if @copies_by_shape[mark.shape] == 0 { @first_seen.push(mark.shape) }
    @copies_by_shape[mark.shape] += 1
  }

  @pages.push(page)
}

pub fn Scans.shape_count(self) -> Size { @catalog.size() }
pub fn Scans.shape(self, number: Size) -> Shape { @catalog.shape(number) }
pub inline fn Scans.outline(self, number: Size) -> Outline { @catalog.outline(number) }
pub fn Scans.copies(self, number: Size) -> Size { @copies_by_shape[number] }
