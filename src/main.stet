import ./copybook
import ./page

fn main() -> u8 {
  sheet = page.draw(copybook.motion(5000), 60, 20)
  for row in 0..sheet.rows { Console.print(sheet.row_text(row)) }
  0
}
