import ./pen { paper_height, paper_width }

test "the pen starts and ends at rest" {
  pens = motion(1000)
  expect pens.size == 1000
  expect pens[0] == Pen {} and pens[999] == Pen {}
}

test "the phrase fits on the paper" {
  for at in motion(5000) {
    expect at.x.abs() < paper_width / 2.0 and at.y.abs() < paper_height / 2.0
    expect 0.0 <= at.depth <= swell_depth + 1e-9
  }
}

test "the pen never jumps" {
  pens = motion(5000)
  for moment in 1..pens.size { expect pens[moment].distance_to(pens[moment - 1]) < 1.2 }
}

test "the pen comes down once for each word, dot and crossbar, and for the flourish" {
  pens = motion(5000)
  var landings = 0
  for moment in 1..pens.size {
    if pens[moment].is_down() and not pens[moment - 1].is_down() { landings += 1 }
  }

  expect landings == 3 + 2 + 4 + 1
}
