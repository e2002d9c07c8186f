test "an attempt is marked only where the copybook's pen is down" {
  down = Pen { depth: 1.0 }
  model = [down, Pen {}, down].flat_map(at => List.filled(ticks_per_sample, at))
  marked = mark([Pen { x: 1.0 }, Pen { x: 50.0 }, Pen { y: -7.0 }], model)
  expect marked.rms_error == 5.0 and marked.worst_error == 7.0
}

test "the first attempt is a scrawl" {
  var lesson = Lesson(1)
  expect lesson.attempt().rms_error > 3.0
}
