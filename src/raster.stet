// How a page's rows are packed. The pixel in column x is bit x % 64 of its row's word x / 64, and a
// 1 is black. The bits past the last column are 0.

// A page's width or height. Netpbm's own tools stop at the same limit.
pub type Side = Int where 1 <= it < 1 << 31

pub fn words_per_row(width: Side) -> Size { (width + 63) / 64 }
