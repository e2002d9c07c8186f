import ./lesson { Lesson }
import ./page

fn main() -> u8 {
  var practice = Lesson(1)
  for _ in 1..200 { _ = practice.attempt() }
  sheet = page.draw(practice.attempt().path, 60, 20)
  for row in 0..sheet.rows { Console.print(sheet.row_text(row)) }
  0
}
