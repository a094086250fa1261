// The different shapes that have been added, numbered from 0 in that order. Marks that are exactly
// alike share one shape, so it's only stored and compared once.
import ./packed
import ./shape { Outline, Piece, Shape, strip_width }

// Pixels are kept in chunks of this many words, so that they never have to move.
const chunk_size = 4096

// A packed shape, and where its words are.
pub data Entry { chunk: u32, offset: u16, width: u8, height: u8, holes: u16, ink: u16 }

type Stored = small(Entry) | large(position: u32)

// `used` counts the words of the last chunk that are taken, and the rest are blank. `slots` is a
// hash table of the small shapes' numbers, with open addressing. At least half of it is empty.
pub type Catalog {
  shapes: List<Stored> = [],
  chunks: List<List<u64>> = [],
  used: Size = chunk_size,
  large: Map<Shape, u32> = Map(),
  slots: List<Slot> = List.filled(128, empty),
}

data Slot { hash: u32, number: u32 }

const empty = Slot { hash: 0, number: u32.max_value() }

pub fn Catalog.new() -> Catalog { Catalog {} }

pub fn Catalog.size(self) -> Size { @shapes.size }

pub inline fn Catalog.outline(self, number: Size) -> Outline {
  match @shapes[number] {
    :small(entry) => {
      Outline { width: entry.width, height: entry.height, holes: entry.holes, ink: entry.ink }
    }
    :large(position) => @large.key_at(position).outline()
  }
}

pub fn Catalog.shape(self, number: Size) -> Shape {
  match @shapes[number] {
    :small(entry) => @unpack(entry)
    :large(position) => @large.key_at(position)
  }
}

// Returns none for a large shape.
pub inline fn Catalog.entry(self, number: Size) -> Entry? {
  if @shapes[number] is :small(entry) { entry } else { none }
}

pub fn Catalog.large_shape(self, number: Size) -> read Shape {
  :large(position) = @shapes[number] else panic("the shape has no entry, so it's large")
  @large.key_at(position)
}

// Returns a shape's words, and whatever follows them in their chunk.
pub inline fn Catalog.words(self, entry: Entry) -> [u64] { @chunks[entry.chunk][entry.offset..] }

pub inline fn Catalog.prefetch(self, entry: Entry) {
  words = @words(entry)
  last = packed.word_count(entry.width, entry.height).round_up(8) - 1
  for line in 0..9 { words.prefetch(min(8 * line, last)) }
}

pub fn Catalog.unpack(self, entry: Entry) -> Shape {
  (words, width, pitch) = (@words(entry), Int(entry.width), packed.pitch_of(entry.width))
  var pieces = List<Piece>()
  pieces.reserve(entry.height)
  for row in 0..Int(entry.height) {
    for left in 0..width by strip_width {
      mask = (u64(1) << min(width - left, strip_width)) - 1
      bits = packed.word_from(words, row * pitch + left) & mask
      if bits != 0 {
        pieces.push(Piece { bits, row: u32(row), strip: u32(left / strip_width) })
      }
    }
  }

  Shape { width, height: entry.height, holes: entry.holes, ink: entry.ink, pieces }
}

// Returns the shape's number, which is new unless it has been seen before.
pub fn Catalog.add(edit self, shape: Shape) -> u32 {
  if packed.fits(shape.width, shape.height) {
    return @add_painted(shape.width, shape.height, (edit words) => {
      packed.paint_shape(edit words, shape, packed.pitch_of(shape.width))
    })
  }

  if @large.get(shape) is some(number) { return number }
  number = u32(@shapes.size)
  @shapes.push(:large(u32(@large.size)))
  @large[shape] = number
  number
}

// Adds a small mark that `paint` packs into blank words, right where it will be kept.
pub inline fn Catalog.add_painted(
  edit self,
  width: Int,
  height: Int,
  paint: fn(edit [u64]),
) -> u32 {
  count = packed.word_count(width, height)
  if @used + count + packed.slack > chunk_size {
    @chunks.push(List.filled(chunk_size, u64(0)))
    @used = 0
  }

  chunk = @chunks.size - 1
  paint(edit @chunks[chunk][@used..])
  (ink, holes) = packed.measure(@chunks[chunk][@used..], count, packed.pitch_of(width))
  entry = Entry {
    chunk: u32(chunk),
    offset: u16(@used),
    width: u8(width),
    height: u8(height),
    holes: u16(holes),
    ink: u16(ink),
  }

  known = @shapes.size
  number = @number_of(entry, packed.hash(@words(entry), count))
  if number == known { @used += count } else { @chunks[chunk][@used..@used + count].fill(0) }
  number
}

// Adds another catalog's shapes by taking over its chunks, and returns the number that each has
// here.
pub fn Catalog.append(edit self, take other: Catalog) -> List<u32> {
  (first_chunk, known) = (@chunks.size, @shapes.size)
  var hashes = List.filled(other.shapes.size + 1, u32(0))  // The last is for the empty slots.
  for slot in other.slots { hashes[min(slot.number, other.shapes.size)] = slot.hash }
  var is_needed = List.filled(other.chunks.size, false)
  @chunks.append(take other.chunks)
  @used = chunk_size
  numbers = List.filled_by(other.shapes.size, at => match other.shapes[at] {
    :large(position) => @add(other.large.key_at(position))
    :small(entry) => {
      if hashes.get(at + 16) is some(later) { @slots.prefetch(Int(later) & (@slots.size - 1)) }
      number = @number_of(Entry { ..entry, chunk: u32(first_chunk + entry.chunk) }, hashes[at])
      if number >= known { is_needed[entry.chunk] = true }
      number
    }
  })

  for at, is_kept in is_needed {
    if not is_kept { @chunks[first_chunk + at] = [] }
  }

  numbers
}

// Looks up a shape whose words are in a chunk already, and gives it a number if it's new.
inline fn Catalog.number_of(edit self, entry: Entry, hash: u32) -> u32 {
  mask = @slots.size - 1
  var at = Int(hash) & mask
  while @slots[at].number != empty.number {
    slot = @slots[at]
    if slot.hash == hash and @is_copy(entry, slot.number) { return slot.number }
    at = (at + 1) & mask
  }

  number = u32(@shapes.size)
  @slots[at] = Slot { hash, number }
  @shapes.push(:small(entry))
  if 2 * @shapes.size > @slots.size { @grow_table() }
  number
}

fn Catalog.is_copy(self, entry: Entry, number: Size) -> Bool {
  :small(known) = @shapes[number] else return false
  count = packed.word_count(entry.width, entry.height)
  (known.width, known.height) == (entry.width, entry.height)
    and @words(known)[..count] == @words(entry)[..count]
}

fn Catalog.grow_table(edit self) {
  var full = replace(edit @slots, List.filled(4 * @slots.size, empty)), count = 0
  for at in 0..full.size {
    full[count] = full[at]
    count += Int(full[at].number != empty.number)
  }

  mask = @slots.size - 1
  for slot in full[..count] {
    var at = Int(slot.hash) & mask
    while @slots[at].number != empty.number { at = (at + 1) & mask }
    @slots[at] = slot
  }
}

// Frees the hash table. No shapes can be added after this.
pub fn Catalog.close(edit self) { @slots = [] }
