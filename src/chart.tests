test "an error is drawn level with its label" {
  expect draw(List.filled(25, u32(1000)), 16, 6) == [
    "  10┤           ",
    "   1┤⠤⠤⠤⠤⠤⠤⠤⠤⠤⠤⠤",
    " 0.1┤           ",
    "0.01┤           ",
    "    └───────────",
    "     1        25",
  ]
}

test "a sudden fall is drawn as an unbroken line" {
  lines = draw([10_000, 10], 16, 6)
  expect lines[..4].map(line => line.char_list()[5]) == ['⢄', '⢸', '⢸', '⠸']
}

test "the axis doubles to hold every attempt" {
  expect draw(List.filled(26, u32(1)), 16, 6)[5].ends_with(" 50")
  expect draw(List.filled(400, u32(1)), 16, 6)[5].ends_with(" 400")
}

test "any errors fit the space that's given" (errors: List<u32>, wider: u8, taller: u8) {
  lines = draw(errors, min_columns + Int(wider), min_rows + Int(taller))
  expect lines.size <= min_rows + Int(taller)
  expect lines.all(line => line.char_count() == min_columns + Int(wider))
}

fn labels_of(errors: [u32]) -> List<Text> {
  draw(errors, 16, 6)[..4].map(line => line.cut_text("┤").0.trim())
}

test "the scale moves up a decade once any error has been over 20 mm" {
  expect labels_of([20_000, 100]) == ["10", "1", "0.1", "0.01"]
  expect labels_of([20_001, 100]) == ["100", "10", "1", "0.1"]

  // This attempt falls between two columns of dots, so it counts though it isn't drawn.
  var errors = List.filled(400, u32(1000))
  errors[1] = 20_001
  expect draw(errors, 16, 6)[..4]
    == [" 100┤           ", "  10┤           ", "   1┤⠤⠤⠤⠤⠤⠤⠤⠤⠤⠤⠤", " 0.1┤           "]
}

test "a disturbance shows at once, and still shows once it has passed" {
  var errors = List.filled(each(301, 330, 400), u32(100))
  errors[300] = 4291
  expect draw(errors, 19, 14)[1] == "    │          ⢠   "
}
