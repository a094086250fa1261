// Floods many strips of a page at once, one in each lane of a vector, to tell whether all of their
// ink is connected to some seeds.
import ./packed

pub const lane_count = 32

// A strip is 64 columns wide. A wider letter takes several lanes in a row, and each shares its last
// column with the next one's first. Any other strip has to be blank in its last column.
pub const strip_step = 63

// A w takes five sweeps. What takes many more, such as a spiral, is quicker done by runs.
const max_sweeps = 8

// Both lists have a word for each lane of each row, with a blank row above and below.
pub type Flood {
  height: Size = 0,
  ink: List<u64> = [],
  wet: List<u64> = [],
  dry_rows: (Int, Int) = (0, 0),
}

pub fn Flood.new() -> Flood { Flood {} }

inline fn place_of(lane: Int, row: Int) -> Size { (row + 1) * lane_count + lane }

pub fn Flood.clear(edit self, height: Size) {
  @height = height
  @ink.clear()
  @ink.grow_by((height + 2) * lane_count, 0)
  @wet.clear()
  @wet.grow_by((height + 2) * lane_count, 0)
}

pub inline fn Flood.set_strip(edit self, lane: Int, row_at: fn(Int) -> u64) {
  for row in 0..@height { @ink[place_of(lane, row)] = row_at(row) }
}

pub inline fn Flood.ink_at(self, lane: Int, row: Int) -> u64 { @ink[place_of(lane, row)] }

// Returns a word for each lane, with a bit for each of up to 64 rows that has ink.
pub simd fn Flood.inked_rows(self, first: Int) -> [u64; lane_count] {
  var rows = [u64(0); lane_count]
  for row in first..min(first + 64, @height) {
    bit = u64(1) << (row - first)
    ink = @ink.chunk(row + 1, lane_count)
    for k in 0..lane_count {
      rows[k] |= if ink[k] != 0 { bit } else { 0 }
    }
  }

  rows
}

pub inline fn Flood.seed(edit self, lane: Int, row: Int, column: Int) {
  @wet[place_of(lane, row)] = u64(1) << column
}

// Sweeps down and up in turn, over the rows that still have dry ink. It may stop short.
pub simd fn Flood.spread(edit self) {
  var top = 0, bottom: Int = @height
  for count in 0..max_sweeps {
    (first, step) = if count % 2 == 0 { (top, 1) } else { (bottom - 1, -1) }
    sweep(@ink, edit @wet, first, step, bottom - top)
    while top < bottom and @is_row_wet(top) { top += 1 }
    if top == bottom { break }
    while @is_row_wet(bottom - 1) { bottom -= 1 }
  }

  @dry_rows = (top, bottom)
}

// Whether the flood reached all of a lane's ink in the rows top..bottom.
pub inline fn Flood.is_wet(self, lane: Int, top: Int, bottom: Int) -> Bool {
  for row in max(top, @dry_rows.0)..min(bottom, @dry_rows.1) {
    if @wet[place_of(lane, row)] != @ink[place_of(lane, row)] { return false }
  }

  true
}

inline fn Flood.is_row_wet(self, row: Int) -> Bool {
  (ink, wet) = (@ink.chunk(row + 1, lane_count), @wet.chunk(row + 1, lane_count))
  var dry = u64(0)
  for k in 0..lane_count { dry |= ink[k] ^ wet[k] }
  dry == 0
}

inline fn sweep(ink: [u64], edit wet: [u64], first: Int, step: Int, count: Int) {
  var last = [[u64(0); 8]; lane_count / 8]
  for part in 0..lane_count / 8 {
    last[part] = packed.load(wet, place_of(8 * part, first - step))
  }

  for done in 0..count {
    at = place_of(0, first + done * step)
    here = ink[at..at + lane_count]
    edit around = wet[at - 1..at + lane_count + 1]
    for part in 0..lane_count / 8 {
      (left, own, right) = (
        packed.load(around, 8 * part),
        packed.load(around, 8 * part + 1),
        packed.load(around, 8 * part + 2),
      )
      black = packed.load(here, 8 * part)
      for k in 0..8 {
        touched = last[part][k] | (last[part][k] <<% 1) | (last[part][k] >> 1)
        shared = (left[k] >> 63) | (right[k] <<% 63)
        last[part][k] = whole_runs((touched | shared | own[k]) & black[k], black[k])
      }
    }

    for part in 0..lane_count / 8 {
      for k in 0..8 { around[8 * part + k + 1] = last[part][k] }
    }
  }
}

// Returns the runs of ink that have a seed in them. Adding a seed carries it to the end of its run,
// and doing that in a mirror carries it to the start.
inline fn whole_runs(seeds: u64, ink: u64) -> u64 {
  carried = (ink +% seeds) & (ink.reverse_bits() +% seeds.reverse_bits()).reverse_bits()
  seeds | (ink & ~carried)
}
