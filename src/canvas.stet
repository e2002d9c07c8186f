// A grid of dots that prints as braille characters, each of which is two dots wide and four tall.

pub const cell_width = 2
pub const cell_height = 4

// Unicode numbers the bottom row's dots last, since braille first had only three rows.
const dot_bits: [[u8; cell_width]; cell_height] = [[1, 8], [2, 16], [4, 32], [64, 128]]
const blank_braille: u32 = 0x2800

pub type Canvas { pub readonly columns: Size, pub readonly rows: Size, cells: List<u8> }

pub fn Canvas.new(columns: Size, rows: Size) -> Canvas {
  Canvas { columns, rows, cells: List.filled(columns * rows, u8(0)) }
}

pub fn Canvas.width(self) -> Int { @columns * cell_width }
pub fn Canvas.height(self) -> Int { @rows * cell_height }

// Sets the dot that's x from the left and y from the top. A dot off the canvas isn't drawn.
pub fn Canvas.dot(edit self, x: Int, y: Int) {
  if not (0 <= x < @width() and 0 <= y < @height()) { return }
  @cells[y / cell_height * @columns + x / cell_width] |= dot_bits[y % cell_height][x % cell_width]
}

pub fn Canvas.row_text(self, row: Int) -> Text {
  require 0 <= row < @rows

  var text = ""
  for cell in @cells[row * @columns..(row + 1) * @columns] { text.push_char(braille(cell)) }
  text
}

// An empty cell is a space, since some fonts draw a blank braille pattern as eight rings.
fn braille(dots: u8) -> Char {
  if dots == 0 { return ' ' }
  Char.of(blank_braille + dots) else panic("every braille pattern is a character")
}
