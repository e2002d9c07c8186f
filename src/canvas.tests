test "each dot of a cell has its own braille pattern" {
  for y, patterns in [["⠁", "⠈"], ["⠂", "⠐"], ["⠄", "⠠"], ["⡀", "⢀"]] {
    for x, pattern in patterns {
      var canvas = Canvas(1, 1)
      canvas.dot(x, y)
      expect canvas.row_text(0) == pattern
    }
  }
}

test "dots land in their own cells, and add up" {
  var canvas = Canvas(3, 2)
  for y in 4..8 { canvas.dot(5, y) }
  canvas.dot(0, 0)
  expect canvas.row_text(0) == "⠁  " and canvas.row_text(1) == "  ⢸"
}

test "a dot is drawn only if it's on the canvas" (x: Int, y: Int) {
  var canvas = Canvas(2, 1)
  canvas.dot(x, y)
  expect (canvas.row_text(0) != "  ") == (0 <= x < 4 and 0 <= y < 4)
}
