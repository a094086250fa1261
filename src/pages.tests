import random
import ./drawings { add_page, page_where, plain_pbm, raw_pbm }
import ./model

// Gives out as little as it can, so that the input is cut in many places.
type Trickle { bytes: List<u8>, start: Size = 0, end: Size = 0, may_end: Bool = true }

Trickle is Source {
  fn buffer(edit self, wanted: Int) fails io.Error {
    @end = (@start + wanted).clamp(@end, @bytes.size)
    expect @may_end or @end < @bytes.size
  }

  fn unread(self) -> [u8] { @bytes[@start..@end] }
  fn consume(edit self, count: Int) { @start += count }
}

fn any_page(edit rng: random.Rng) -> List<u8> {
  page = page_where(1 + rng.below(70), 1 + rng.below(3), (_, _) => rng.chance(0.4))
  pixels = page.width * page.height
  size = "0{page.width} # a comment\n{page.height}"
  match rng.below(4) {
    0 => concat([plain_pbm(page), "# the end\n"])
    1 => raw_pbm(page)
    2 => concat(["P2 {size} 0999", List.filled_by(pixels, _ => " {rng.below(1000)}").join("")])
    else => concat(["P5 {size} 255\n", List.filled_by(pixels, _ => u8(rng.below(256)))])
  }
}

// It may be damaged or cut short.
fn any_file(edit rng: random.Rng) -> List<u8> {
  var bytes = List.filled_by(1 + rng.below(3), _ => any_page(edit rng)).flatten()
  if rng.chance(0.3) { bytes[rng.below(bytes.size)] = 'x' }
  if rng.chance(0.2) { bytes.truncate(rng.below(bytes.size)) }
  bytes
}

test "a file that trickles in is read as it would be whole, even if it's damaged" (seed: u32) {
  var rng = random.new(seed)
  bytes = any_file(edit rng)
  var whole = Scans.new(), rest = bytes[..]
  while whole.pages.is_empty() or not rest.is_empty() {
    (page, after) = model.read_page(rest) catch problem {
      expected = BadScan { name: "a", page_in_file: whole.pages.size + 1, problem }
      _ = read_pages("a", Trickle { bytes }, 50) catch BadScan(bad) {
        expect bad == expected
        return
      }

      panic("the damage was missed")
    }

    add_page(edit whole, "a", page)
    rest = after
  }

  trickled = read_pages("a", Trickle { bytes }, 50)
  expect trickled.pages == whole.pages
  for number in 0..whole.shape_count() { expect trickled.shape(number) == whole.shape(number) }
}

test "a file is read alike wherever its first piece ends" {
  file = "P2 01 # a comment\n002 09 07 003 P4 08 01# more\nA"
  whole = read_pages("a", Trickle { bytes: concat([file]), end: file.size }, 50)
  pieces = read_pages("a", Trickle { bytes: concat([file]), end: each(0..file.size) }, 50)
  expect whole.pages.size == 2 and pieces.pages == whole.pages
}

test "reading stops soon after the damage, wherever that is" (seed: u32) {
  var rng = random.new(seed)
  file = any_file(edit rng)

  // A page that was cut short may take some of the junk for its pixels.
  junk = "x\n".repeat(file.size + 500)
  expect read_pages(
    "a",
    Trickle { bytes: concat([file, junk]), may_end: false },
    50,
  ) fails BadScan { .. }
}
