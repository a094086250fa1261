// The marks of all the pages that have been read. Marks that are exactly alike share one shape, so
// it's only stored and compared once.
import ./bitmap { Bitmap, Side }
import ./separate
import ./shape { Shape }

// `shape` is a position among the different shapes.
pub data Mark { left: u32, top: u32, shape: Size }
pub data Page { file: Text, width: Side, height: Side, marks: List<Mark> }

pub type Scans { pub readonly pages: List<Page> = [], copies_by_shape: Map<Shape, Size> = Map() }

pub fn Scans.new() -> Scans { Scans {} }

pub fn Scans.add_page(edit self, file: Str, bitmap: Bitmap) {
  var marks = List<Mark>()
  separate.each_mark(bitmap, (left, top, found) => {
    shape = @copies_by_shape.position_or_insert(found, 0)
    @copies_by_shape.value_at(shape) += 1
    marks.push(Mark { left, top, shape })
  })

  @pages.push(Page { file, width: bitmap.width, height: bitmap.height, marks })
}

// Shapes are numbered in the order that they were first seen.
pub fn Scans.shape_count(self) -> Size { @copies_by_shape.size }
pub fn Scans.shape(self, number: Size) -> read Shape { @copies_by_shape.key_at(number) }
pub fn Scans.copies(self, number: Size) -> Size { @copies_by_shape.value_at(number) }
