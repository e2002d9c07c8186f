test "an error is drawn level with its label" {
  expect draw(List.filled(25, u32(1000)), 16, 6) == [
    "  10┤           ",
    "   1┤⠤⠤⠤⠤⠤⠤⠤⠤⠤⠤⠤",
    " 0.1┤           ",
    "0.01┤           ",
    "    └───────────",
    "     1        25",
  ]
}

test "a sudden fall is drawn as an unbroken line" {
  lines = draw([10_000, 10], 16, 6)
  expect lines[..4].map(line => line.char_list()[5]) == ['⢄', '⢸', '⢸', '⠸']
}

test "the axis doubles to hold every attempt" {
  expect draw(List.filled(26, u32(1)), 16, 6)[5].ends_with(" 50")
  expect draw(List.filled(400, u32(1)), 16, 6)[5].ends_with(" 400")
}

test "any errors fit the space that's given" (errors: List<u32>, wider: u8, taller: u8) {
  lines = draw(errors, min_columns + Int(wider), min_rows + Int(taller))
  expect lines.size <= min_rows + Int(taller)
  expect lines.all(line => line.char_count() == min_columns + Int(wider))
}

fn labels_of(errors: [u32]) -> List<Text> {
  draw(errors, 16, 6)[..4].map(line => line.cut_text("┤").0.trim())
}

test "the scale moves up a decade once any error has been over 20 mm" {
  expect labels_of([20_000, 100]) == ["10", "1", "0.1", "0.01"]
  expect labels_of([20_001, 100]) == ["100", "10", "1", "0.1"]

  // This attempt counts, and is drawn, though no column of dots ends at it.
  var errors = List.filled(400, u32(1000))
  errors[1] = 20_001
  expect draw(errors, 16, 6)[..4]
    == [" 100┤           ", "  10┤⢸          ", "   1┤⠼⠤⠤⠤⠤⠤⠤⠤⠤⠤⠤", " 0.1┤           "]
}

test "a disturbance shows at once, and still shows once it has passed" {
  var errors = List.filled(each(301, 330, 400), u32(100))
  errors[300] = 4291
  expect draw(errors, 19, 14)[1] == "    │          ⢠   "
}

// Reads a chart's braille back, as the rows of the dots in each column, from the top down.
fn dots_of(lines: [Text]) -> List<List<Int>> {
  bits: [[Int; 4]; 2] = [[1, 2, 4, 64], [8, 16, 32, 128]]
  cells = lines[..lines.size - 2].map(line => line.replace(" ", "\u{2800}").char_list())
  List.filled_by(2 * (cells[0].size - 5), x => {
    List
      .filled_by(4 * cells.size, y => Int(y))
      .filter(y => (Int(cells[y / 4][5 + x / 2]) & bits[x % 2][y % 4]) != 0)
  })
}

// A slow model of those dots, which works out every attempt's height.
fn model_dots(errors: [u32], columns: Int, rows: Int) -> List<List<Int>> {
  top = if errors.all(error => error <= 20_000) { 10_000.0 } else { 100_000.0 }
  decade = 4 * ((rows - 3) / 3)
  heights = errors.map(error => {
    ((top / F64(error)).log10() * F64(decade) + 2.0).to_int_clamped(0, 3 * decade + 3)
  })

  var span = 25
  while span < errors.size { span *= 2 }
  width = 2 * (columns - 5)
  ends = List.filled_by(width, x => x * (span - 1) / (width - 1))
  List.filled_by(width, x => {
    previous_end = if x == 0 { -1 } else { ends[x - 1] }
    var own = List<Int>()
    for attempt, height in heights {
      if attempt == ends[x] or previous_end < attempt < ends[x] { own.push(height) }
    }

    shortest_run(own, heights.get(previous_end), 3 * decade + 4)
  })
}

// Starts with a full column, and takes dots off either end for as long as the rest will do.
fn shortest_run(own: [Int], previous: Int?, dot_rows: Size) -> List<Int> {
  if own.is_empty() { return [] }
  var run = List.filled_by(dot_rows, y => Int(y))
  while will_do(run[1..], own, previous) { _ = run.remove(0) }
  while will_do(run[..run.size - 1], own, previous) { _ = run.pop() }
  run
}

fn will_do(run: [Int], own: [Int], previous: Int?) -> Bool {
  own.all(height => run.has(height))
    and if previous is some(height) { run.any(y => (y - height).abs() <= 1) } else { true }
}

fn expect_model(errors: [u32], columns: Size, rows: Size) {
  expect dots_of(draw(errors, columns, rows)) == model_dots(errors, columns, rows)
}

// One attempt of any kind, and then a level stretch, so that a short list makes a long lesson.
data Spell { first: u32, level: u16, length: u8 }

test "any lesson's chart matches the model" (spells: List<Spell>, wider: u8, taller: u8) {
  errors = spells.flat_map(spell => [spell.first] + List.filled(spell.length, u32(spell.level)))
  expect_model(errors, min_columns + Int(wider), min_rows + Int(taller) / 4)
}

test "each attempt is drawn once it's made, and a spike or a dip shows wherever it falls" {
  (columns, rows) = each((16, 6), (19, 14), (19, 52), (40, 9))
  odd: u32 = each(0, 20, 4291, 81_811)
  for attempt in 0..200 {
    var errors = List.filled(200, u32(300))
    errors[attempt] = odd
    expect_model(errors[..attempt + 1], columns, rows)
    expect_model(errors, columns, rows)
  }
}
