import ./drawings { largest_shape, page_where, shape_of }

test "blocks show two rows to a line" {
  expect Card.new(shape_of("##. #.# ###"), :blocks, []).picture == ["█▀▄", "▀▀▀"]
}

test "each braille dot is in its place" {
  expect Card.new(shape_of("#... .#.. ..#. ...# ..#."), :braille, []).picture == ["⠑⢄", " ⠁"]
  expect Card.new(shape_of(".# #. .# #."), :braille, []).picture == ["⡪"]
}

test "a large shape is shrunk to fit, and keeps its thin lines" {
  frame = largest_shape(page_where(380, 60, (x, y) => x is 0 | 379 or y is 0 | 59))
  expect Card.new(frame, :blocks, ["frame"]) == Card {
    picture: ["█{"▀".repeat(36)}█", "█{" ".repeat(36)}█", "█{"▄".repeat(36)}█"],
    caption: ["frame", "shown at 1/10"],
  }
}

test "pictures stand on one line, above their captions" {
  cards = [
    Card.new(shape_of("# # # #"), :blocks, ["l"]),
    Card.new(shape_of("## ##"), :blocks, ["a", "b"]),
  ]
  expect lay_out(cards) == "█\n█   ██\nl   a\n    b\n\n"
  expect lay_out([]) == ""
}

test "every card is shown, and no line is wider than the sheet" (widths: List<u8>) {
  cards = widths.map(width => Card { picture: ["#".repeat(1 + Int(width) % 38)], caption: ["x"] })
  text = lay_out(cards)
  expect text.count("x") == cards.size
  expect text.lines().all(line => line.char_count() <= sheet_width)
}

test "small letters are drawn in blocks, and large ones in braille" {
  expect Style.for_letters(20) == :blocks and Style.for_letters(21) == :braille
}
