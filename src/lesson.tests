test "an attempt is marked only where the copybook's pen is down" {
  down = Pen { depth: 1.0 }
  model = [down, Pen {}, down].flat_map(at => List.filled(ticks_per_sample, at))
  marked = mark([Pen { x: 1.0 }, Pen { x: 50.0 }, Pen { y: -7.0 }], model)
  expect marked.rms_error == 5.0 and marked.worst_error == 7.0
}

test "the first attempt is a scrawl" {
  var lesson = Lesson(1)
  expect lesson.attempt().rms_error > 3.0
}

fn errors_of(seed: u64, flaws: Flaws, attempts: Size) -> List<F64> {
  var lesson = Lesson(seed, flaws)
  List.filled_by(attempts, _ => lesson.attempt().rms_error)
}

test "the scrawl turns into copperplate, nib and all" {
  set_time_limit(120s)
  var lesson = Lesson(each(1, 2)), last = lesson.attempt()
  for number in 2..=300 {
    next = lesson.attempt()
    if number <= 30 { expect next.rms_error < last.rms_error }
    if number >= 200 { expect next.rms_error < 0.2 }
    last = next
  }

  expect last.worst_error < 1.0
  for sample, at in last.path {
    expect (at.depth - lesson.model[sample * ticks_per_sample].depth).abs() < 0.25
  }
}

test "the floor is set by slack and noise, and not by the filters" {
  set_time_limit(120s)
  floor = [Flaws { slack: 0.0, noise: 0.0 }, Flaws { slack: 0.0 }, Flaws { noise: 0.0 }].map(
    flaws => errors_of(1, flaws, 300)[280..].sum() / 20.0
  )

  expect floor[0] < 0.025
  expect floor[1] > 2.0 * floor[0] and floor[2] > 2.0 * floor[0]
}

test "a seed repeats its lesson, and another seed doesn't" {
  expect errors_of(5, Flaws {}, 3) == errors_of(5, Flaws {}, 3)
  expect errors_of(5, Flaws {}, 3) != errors_of(6, Flaws {}, 3)
}
