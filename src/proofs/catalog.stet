part of catalog

spec fn is_kept(stored: Stored, chunks: [List<u64>], used: Int, large_count: Int) -> Bool {
  match stored {
    :small(entry) => {
      entry.chunk < chunks.size
        and entry.end() <= chunks[entry.chunk].size
        and entry.end() <= (if entry.chunk == chunks.size - 1 { used } else { chunk_size })
        and entry.describes(string_in(chunks, entry))
    }
    :large(position) => position < large_count
  }
}

spec fn Entry.end(self) -> Int { @offset + packed.words_for(@width, @height) }

spec fn string_in(chunks: [List<u64>], entry: Entry) -> [u64] {
  if entry.chunk >= chunks.size or entry.end() > chunks[entry.chunk].size { return [] }
  chunks[entry.chunk][entry.offset..entry.end()]
}

pub proof fn small_shape(catalog: Catalog, number: Int) {
  claim if catalog.entry_of(number) is some(entry) {
    entry.describes(catalog.string(entry))
      and catalog.picture(number) == entry.picture(catalog.string(entry))
      and catalog.picture(number).ink() == entry.ink
  }

  if catalog.entry_of(number) is some(entry) {
    packed.ones_are_ink(catalog.string(entry), entry.width, entry.height, entry.holes)
  }
}

// The pieces have just the pixels that come before this strip of this row.
spec fn is_unpacked(pieces: [Piece], words: [u64], entry: Entry, row: Int, strip: Int) -> Bool {
  are_laid_out(pieces, entry.width, entry.height)
    and (every piece in pieces {
      piece.row < row or (piece.row == row and piece.strip < strip)
    })
    and every y in 0..Int(entry.height) {
      every x in 0..Int(entry.width) {
        is_covered(pieces, x, y)
          == ((y < row or (y == row and x < strip * strip_width))
            and packed.bit_at(words, y * packed.pitch_for(entry.width) + x))
      }
    }
}

proof fn unpack_piece(pieces: [Piece], words: [u64], entry: Entry, piece: Piece, word: u64) {
  spec left = Int(piece.strip) * strip_width
  spec room = min(entry.width - left, strip_width)
  spec start = Int(piece.row) * packed.pitch_for(entry.width) + left

  require is_unpacked(pieces, words, entry, piece.row, piece.strip),
    piece.row < entry.height,
    room > 0
  require piece.bits == word & ((u64(1) << room) - 1)
  require every k in 0..64 { has_bit(word, k) == packed.bit_at(words, start + k) }

  claim is_unpacked(
    if piece.bits == 0 { pieces } else { pieces + [piece] },
    words,
    entry,
    piece.row,
    piece.strip + 1,
  )
}

proof fn unpacked_whole(unpacked: Shape, words: [u64], entry: Entry, string: [u64]) {
  spec pitch = packed.pitch_for(entry.width)

  require is_unpacked(unpacked.pieces, words, entry, entry.height, 0)
  require entry.describes(string), string.is_prefix_of(words)
  require unpacked.width == entry.width, unpacked.height == entry.height
  require unpacked.holes == entry.holes, unpacked.ink == entry.ink

  claim unpacked.is_sound() and unpacked.picture() == entry.picture(string)

  packed.ones_are_ink(string, entry.width, entry.height, entry.holes)
  prove every y in 0..Int(entry.height) {
    every x in 0..Int(entry.width) {
      is_covered(unpacked.pieces, x, y) == packed.bit_at(string, y * pitch + x)
    }
  } by {
    prove y * pitch + x < entry.height * pitch
  }

  picture.same_drawing(
    entry.width,
    entry.height,
    entry.holes,
    (x, y) => is_covered(unpacked.pieces, x, y),
    (x, y) => packed.bit_at(string, y * pitch + x),
  )
}

// Each chunk from `first` on that has a shape in it is needed.
spec fn keeps_chunks(shapes: [Stored], first: Int, is_needed: [Bool]) -> Bool {
  every stored in shapes {
    if stored is :small(entry) and entry.chunk >= first {
      is_needed.get(entry.chunk - first) == true
    }
  }
}

proof fn keeps_pictures(earlier: Catalog, later: Catalog) {
  require earlier.shapes.is_prefix_of(later.shapes), identical(earlier.large, later.large)
  require every stored in earlier.shapes {
    if stored is :small(entry) {
      later.chunks.get(entry.chunk) == earlier.chunks.get(entry.chunk)
    }
  }

  claim later.extends(earlier)
}
