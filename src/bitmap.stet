// A black and white page, packed 64 pixels to a word.

// A page's width or height. Netpbm's own tools stop at the same limit.
pub type Side = Int where 1 <= it < 1 << 31

// The pixel in column x is bit x % 64 of its row's word x / 64, and a 1 is black. The bits past the
// last column are 0.
pub data Bitmap { width: Side, height: Side, words: List<u64> }

pub fn words_per_row(width: Side) -> Size { (width + 63) / 64 }

// Calls visit with the first column of each run of black pixels in a row, and the one after its
// last.
pub inline fn Bitmap.each_run(self, y: Int, visit: fn(Int, Int)) {
  var start = 0, carry = u64(0)
  for index, word in @words.chunk(y, words_per_row(@width)) {
    // A bit is set for each pixel that differs from the one on its left.
    var changes = word ^ ((word <<% 1) | carry)
    carry = word >> 63
    while changes != 0 {
      bit = changes.trailing_zeros()
      changes &= changes - 1
      if (word >> bit) & 1 == 1 { start = 64 * index + bit } else { visit(start, 64 * index + bit) }
    }
  }

  if carry == 1 { visit(start, @width) }
}
