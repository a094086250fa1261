// Draws shapes as text, side by side with their captions.
import ./shape { Shape }

const sheet_width = 80
const gutter = 3

// The most characters that a picture may take. A larger shape is shrunk.
const max_columns = 38
const max_lines = 24

// How many pixels one character shows. Both keep a pixel about square.
pub table Style | across: Int | down: Int {
  blocks        | 1           | 2
  braille       | 2           | 4
}

// Blocks are easier to read, but a page of letters from a real scan would fill many screens.
pub fn Style.for_letters(height: Size) -> Style {
  if height <= 20 { :blocks } else { :braille }
}

pub data Card { picture: List<Text>, caption: List<Text> }

pub fn Card.new(shape: Shape, style: Style, take caption: List<Text>) -> Card {
  shrink = max(
    shape.width.ceil_div(max_columns * style.across),
    shape.height.ceil_div(max_lines * style.down),
  )

  if shrink > 1 { caption.push("shown at 1/{shrink}") }
  Card { picture: draw(shape, style, shrink), caption }
}

// A shrunken pixel is black if any that it stands for is, so that thin lines don't vanish.
fn draw(shape: Shape, style: Style, shrink: Int) -> List<Text> {
  columns = shape.width.ceil_div(shrink * style.across)
  var cells = List.filled(columns * shape.height.ceil_div(shrink * style.down), u8(0))
  shape.each_pixel((full_x, full_y) => {
    (x, y) = (full_x / shrink, full_y / shrink)
    cells[y / style.down * columns + x / style.across] |= dot(
      style,
      x % style.across,
      y % style.down,
    )
  })

  cells.chunks(columns).map(line => {
    var text = ""
    for dots in line { text.push_char(character(style, dots)) }
    text
  })
}

// Braille's bottom row was added later, so its two dots have the highest bits.
const braille_dots: [[u8; 2]; 4] = [[1, 8], [2, 16], [4, 32], [64, 128]]

fn dot(style: Style, x: Int, y: Int) -> u8 {
  match style {
    :blocks => u8(1) << y
    :braille => braille_dots[y][x]
  }
}

fn character(style: Style, dots: u8) -> Char {
  if dots == 0 { return ' ' }
  match style {
    :blocks => ['▀', '▄', '█'][dots - 1]
    :braille => Char.of(0x2800 + u32(dots)) else panic("every pattern of dots is a character")
  }
}

// Sets the cards out in rows, each followed by a blank line.
pub fn lay_out(cards: [Card]) -> Text {
  var text = "", first = 0, used = 0
  for at, card in cards {
    if at > first and used + card.width() > sheet_width {
      add_row(cards[first..at], edit text)
      (first, used) = (at, 0)
    }

    used += card.width() + gutter
  }

  add_row(cards[first..], edit text)
  text
}

fn Card.width(self) -> Size {
  (@picture + @caption).map(line => line.char_count()).max() else 0
}

// The pictures stand on one line, with the captions below it.
fn add_row(cards: [Card], edit text: Text) {
  above = cards.map(card => card.picture.size).max() else return
  below = cards.map(card => card.caption.size).max() else return
  widths = cards.map(card => card.width() + gutter)
  for y in -above..below {
    var line = ""
    for at, card in cards {
      part = if y < 0 { card.picture.get(card.picture.size + y) } else { card.caption.get(y) }
      line.add((part else "").pad_end(widths[at]))
    }

    text.add("{line.trim_end()}\n")
  }

  text.add("\n")
}
