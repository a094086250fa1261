// The marks of all the pages that have been read, and their shapes.
import ./bitmap { Bitmap, Side }
import ./catalog { Catalog }
import ./separate
import ./shape { Outline, Shape }

// `shape` is a number in the catalog.
pub data Mark { left: u32, top: u32, shape: u32 }
pub data Page { file: Text, width: Side, height: Side, marks: List<Mark> }

pub type Scans {
  pub readonly pages: List<Page> = [],
  pub readonly catalog: Catalog = Catalog.new(),
  copies_by_shape: List<Size> = [],
}

pub fn Scans.new() -> Scans { Scans {} }

pub fn Scans.add_page(edit self, file: Str, bitmap: Bitmap) {
  var marks = List<Mark>()
  separate.each_mark(bitmap, (left, top, found) => {
    marks.push(Mark { left, top, shape: @catalog.add(found) })
  })

  @copies_by_shape.grow_to(@catalog.size(), 0)
  for mark in marks { @copies_by_shape[mark.shape] += 1 }
  @pages.push(Page { file, width: bitmap.width, height: bitmap.height, marks })
}

// Shapes are numbered in the order that they were first seen.
pub fn Scans.shape_count(self) -> Size { @catalog.size() }
pub fn Scans.shape(self, number: Size) -> Shape { @catalog.shape(number) }
pub inline fn Scans.outline(self, number: Size) -> Outline { @catalog.outline(number) }
pub fn Scans.copies(self, number: Size) -> Size { @copies_by_shape[number] }
