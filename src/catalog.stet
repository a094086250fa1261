// The different shapes that have been added, numbered from 0 in that order. Marks that are exactly
// alike share one shape, so it's only stored and compared once.
import ./packed
import ./picture { Picture }
import ./shape { Outline, Piece, Shape, are_laid_out, is_covered, strip_width }

part proofs/catalog

// Pixels are kept in chunks of this many words, so that they never have to move.
const chunk_size = 4096

// A packed shape, and where its words are.
pub data Entry { chunk: u32, offset: u16, width: u8, height: u8, holes: u16, ink: u16 }

type Stored = small(Entry) | large(position: u32)

data Slot { hash: u32, number: u32 }

const empty = Slot { hash: 0, number: u32.max_value() }

// `used` counts the words of the last chunk that are taken, and the rest are blank. `slots` is a
// hash table of the small shapes' numbers, with open addressing. At least half of it is empty.
pub type Catalog {
  shapes: List<Stored> = [],
  chunks: List<List<u64>> = [],
  used: Size = chunk_size,
  large: Map<Shape, u32> = Map(),
  slots: List<Slot> = List.filled(128, empty),
}
  // Each shape has its ink inside its box, and counted rightly.
  claim @used <= chunk_size
  claim every stored in @shapes { is_kept(stored, @chunks, @used, @large.size) }
  claim every kept in @large.entry_list() {
    kept.key.is_sound()
      and not packed.is_small(kept.key.width, kept.key.height)
      and kept.value < @shapes.size
  }
  claim every position, kept in @large.entry_list() { @shapes[kept.value] == :large(u32(position)) }

// A small shape's words are inside its box, and its entry counts their ink.
pub spec fn Entry.describes(self, string: [u64]) -> Bool {
  packed.is_small(@width, @height)
    and packed.is_boxed(string, @width, @height)
    and @ink == packed.ones(string)
}

pub spec fn Entry.picture(self, string: [u64]) -> Picture {
  packed.picture_of(string, @width, @height, @holes)
}

pub spec fn Catalog.string(self, entry: Entry) -> [u64] {
  opaque
  string_in(@chunks, entry)
}

pub spec fn Catalog.entry_of(self, number: Int) -> Entry? {
  opaque
  if @shapes.get(number) is some(:small(entry)) { entry } else { none }
}

// The pixels that are stored for a shape. A number that isn't in use has none.
pub spec fn Catalog.picture(self, number: Int) -> Picture {
  opaque
  match @shapes.get(number) {
    some(:small(entry)) => entry.picture(string_in(@chunks, entry))
    some(:large(position)) if position < @large.size => @large.entry_list()[position].key.picture()
    else => picture.draw(0, 0, 0, (_, _) => false)
  }
}

pub spec fn Catalog.outline_of(self, number: Int) -> Outline {
  opaque
  match @shapes.get(number) {
    some(:small(entry)) if entry.width > 0 and entry.height > 0 => {
      Outline { width: entry.width, height: entry.height, holes: entry.holes, ink: entry.ink }
    }
    some(:large(position)) if position < @large.size => @large.entry_list()[position].key.outline()
    else => Outline { width: 1, height: 1, holes: 0, ink: 0 }
  }
}

// Whether this has all that an earlier catalog had, under the same numbers.
pub spec fn Catalog.extends(self, earlier: Catalog) -> Bool {
  earlier.shapes.is_prefix_of(@shapes)
    and every number in 0..earlier.shapes.size { @picture(number) == earlier.picture(number) }
}

pub fn Catalog.new() -> Catalog { Catalog {} }

pub fn Catalog.size(self) -> Size { @shapes.size }

pub inline fn Catalog.outline(self, number: Size) -> Outline {
  claim result == @outline_of(number) and result.is_of(@picture(number))

  proof small_shape(self, number)
  match @shapes[number] {
    :small(entry) => {
      Outline { width: entry.width, height: entry.height, holes: entry.holes, ink: entry.ink }
    }
    :large(position) => @large.key_at(position).outline()
  }
}

pub fn Catalog.shape(self, number: Size) -> Shape {
  claim result.is_sound() and result.picture() == @picture(number)

  match @shapes[number] {
    :small(entry) => @unpack(entry)
    :large(position) => @large.key_at(position)
  }
}

// Returns none for a large shape.
pub inline fn Catalog.entry(self, number: Size) -> Entry? {
  claim result == @entry_of(number)
  claim (result is not none) == packed.is_small(@picture(number).width, @picture(number).height)

  if @shapes[number] is :small(entry) { entry } else { none }
}

pub fn Catalog.large_shape(self, number: Size) -> read Shape {
  claim result.is_sound() and result.picture() == @picture(number)

  :large(position) = @shapes[number] else panic("the shape has no entry, so it's large")
  @large.key_at(position)
}

// Returns a shape's words, and whatever follows them in their chunk.
pub inline fn Catalog.words(self, entry: Entry) -> [u64] {
  claim @string(entry).is_prefix_of(result)

  @chunks[entry.chunk][entry.offset..]
}

pub inline fn Catalog.prefetch(self, entry: Entry) {
  words = @words(entry)
  last = packed.word_count(entry.width, entry.height).round_up(8) - 1
  for line in 0..9 { words.prefetch(min(8 * line, last)) }
}

pub fn Catalog.unpack(self, entry: Entry) -> Shape {
  spec string = @string(entry)
  claim if entry.describes(string) {
    result.is_sound() and result.picture() == entry.picture(string)
  }

  (words, width, pitch) = (@words(entry), Int(entry.width), packed.pitch_of(entry.width))
  var pieces = List<Piece>()
  pieces.reserve(entry.height)
  for row in 0..Int(entry.height) {
    for strip in 0..width.ceil_div(strip_width) {
      left = strip * strip_width
      mask = (u64(1) << min(width - left, strip_width)) - 1
      word = packed.word_from(words, row * pitch + left)
      piece = Piece { bits: word & mask, row: u32(row), strip: u32(strip) }
      proof unpack_piece(pieces, words, entry, piece, word)
      if piece.bits != 0 { pieces.push(piece) }
    }
  }

  unpacked = Shape { width, height: entry.height, holes: entry.holes, ink: entry.ink, pieces }
  proof if entry.describes(string) { unpacked_whole(unpacked, words, entry, string) }
  unpacked
}

// Returns the shape's number, which is new unless it has been seen before.
pub fn Catalog.add(edit self, shape: Shape) -> u32 {
  spec is_large = not packed.is_small(shape.width, shape.height)
  claim @extends(old self)
  claim if is_large {
    result < @shapes.size and @picture(result) == shape.picture()
  }

  claim if is_large { @chunks == old @chunks and @used == old @used }
  claim if is_large {
    every stored in @shapes[(old @shapes).size..] { stored is :large(_) }
  }

  if packed.fits(shape.width, shape.height) {
    return @add_painted(shape.width, shape.height, (edit words) => {
      packed.paint_shape(edit words, shape, packed.pitch_of(shape.width))
    })
  }

  if @large.get(shape) is some(number) { return number }
  if not shape.passes_check() { panic("a mark's pieces are in order and inside its box") }
  number = u32(@shapes.size)
  @shapes.push(:large(u32(@large.size)))
  @large[shape] = number
  number
}

// Adds a small mark that `paint` packs into blank words, right where it will be kept.
pub inline fn Catalog.add_painted(
  edit self,
  width: Int,
  height: Int,
  paint: fn(edit [u64]),
) -> u32 {
  require 0 < width <= packed.max_side, 0 < height <= packed.max_side

  count = packed.word_count(width, height)
  if @used + count + packed.slack > chunk_size {
    @chunks.push(List.filled(chunk_size, u64(0)))
    @used = 0
  }

  chunk = @chunks.size - 1
  paint(edit @chunks[chunk][@used..])

  // The code that cuts marks out isn't proved, so the proofs of distances start from this check.
  if not packed.stays_in_box(@chunks[chunk][@used..], width, height) {
    panic("a mark has no ink outside its box")
  }

  (ink, holes) = packed.measure(@chunks[chunk][@used..], count, packed.pitch_of(width))
  entry = Entry {
    chunk: u32(chunk),
    offset: u16(@used),
    width: u8(width),
    height: u8(height),
    holes: u16(holes),
    ink: u16(ink),
  }

  known = @shapes.size
  @used += count
  number = @number_of(entry, packed.hash(@words(entry), count))
  if number != known {
    @used -= count
    @chunks[chunk][@used..@used + count].fill(0)
  }

  number
}

// Adds another catalog's shapes by taking over its chunks, and returns the number that each has
// here.
pub fn Catalog.append(edit self, take other: Catalog) -> List<u32> {
  claim @extends(old self) and result.size == other.size()
  claim every at, number in result { number < @size() and @picture(number) == other.picture(at) }

  spec theirs = other
  (first_chunk, known) = (@chunks.size, @shapes.size)
  var hashes = List.filled(other.shapes.size + 1, u32(0))  // The last is for the empty slots.
  for slot in other.slots { hashes[min(slot.number, other.shapes.size)] = slot.hash }
  var is_needed = List.filled(other.chunks.size, false), numbers = List<u32>()
  @chunks.append(take other.chunks)
  @used = chunk_size
  numbers.reserve(other.shapes.size)
  for at, stored in other.shapes {
    invariant @chunks == old @chunks + theirs.chunks and @used == chunk_size
    invariant is_needed.size == theirs.chunks.size and keeps_chunks(@shapes, first_chunk, is_needed)
    invariant @extends(old self) and numbers.size == at

    spec before = self
    number = match stored {
      :large(position) => @add(other.large.key_at(position))
      :small(entry) => {
        if hashes.get(at + 16) is some(later) { @slots.prefetch(Int(later) & (@slots.size - 1)) }
        moved = Entry { ..entry, chunk: u32(first_chunk + entry.chunk) }
        prove string_in(@chunks, moved) == string_in(theirs.chunks, entry)
        found = @number_of(moved, hashes[at])
        if found >= known { is_needed[entry.chunk] = true }
        proof keeps_pictures(before, self)
        found
      }
    }

    prove @picture(number) == theirs.picture(at)
    numbers.push(number)
  }

  spec whole = self
  for at, is_wanted in is_needed {
    if not is_wanted { @chunks[first_chunk + at] = [] }
  }

  proof keeps_pictures(whole, self)
  numbers
}

// Looks up a shape whose words are in a chunk already, and gives it a number if it's new.
inline fn Catalog.number_of(edit self, entry: Entry, hash: u32) -> u32 {
  proved require is_kept(:small(entry), @chunks, @used, @large.size)

  // Whatever the hash is, two marks only share a shape if they have the same pixels.
  claim @shapes.get(result) is some(:small(known))
    and known.picture(string_in(@chunks, known)) == entry.picture(string_in(@chunks, entry))
  claim @shapes
    == if result < (old @shapes).size { old @shapes } else { old @shapes + [:small(entry)] }
  claim result <= (old @shapes).size

  mask = @slots.size - 1
  var at = Int(hash) & mask
  while @slots[at].number != empty.number {
    slot = @slots[at]
    if slot.hash == hash and @is_copy(entry, slot.number) { return slot.number }
    at = (at + 1) & mask
  }

  number = u32(@shapes.size)
  @slots[at] = Slot { hash, number }
  @shapes.push(:small(entry))
  if 2 * @shapes.size > @slots.size { @grow_table() }
  number
}

fn Catalog.is_copy(self, entry: Entry, number: Size) -> Bool {
  :small(known) = @shapes[number] else return false
  count = packed.word_count(entry.width, entry.height)
  (known.width, known.height, known.holes) == (entry.width, entry.height, entry.holes)
    and @words(known)[..count] == @words(entry)[..count]
}

fn Catalog.grow_table(edit self) {
  var full = replace(edit @slots, List.filled(4 * @slots.size, empty)), count = 0
  for at in 0..full.size {
    full[count] = full[at]
    count += Int(full[at].number != empty.number)
  }

  mask = @slots.size - 1
  for slot in full[..count] {
    var at = Int(slot.hash) & mask
    while @slots[at].number != empty.number { at = (at + 1) & mask }
    @slots[at] = slot
  }
}

// Frees the hash table. No shapes can be added after this.
pub fn Catalog.close(edit self) { @slots = [] }
