test "time is shared half by work and half evenly" {
  expect Schedule([700, 200, 0, 100], 179).starts == [1, 97, 143, 144]
  expect Schedule([5], 30).starts == [1]
  expect Schedule([900, 1, 1], 3).starts == [1, 2, 3]
}

test "points fall each second, and further at a release" {
  steps = Schedule([10, 10], 12).steps(3, 120, 12)
  expect steps.map(step => (step.frame, step.points))
    == [(0, 120), (3, 105), (6, 90), (7, 25), (9, 15), (12, 0)]
}

test "points end at the clean frame, in one row even at a release or a whole second" {
  (clean, earlier) = each((7, 3), (8, 4), (9, 4), (10, 5))
  all_round = [(0, 120), (3, 105), (6, 90), (7, 25), (9, 15)]
  steps = Schedule([10, 10], 12).steps(3, 120, clean)
  expect steps.map(step => (Int(step.frame), step.points)) == all_round[..earlier] + [(clean, 0)]
}

test "with nothing protected, points fall evenly" {
  expect Schedule([10], 4).steps(1, 100, 4).map(step => step.points) == [100, 75, 50, 25, 0]
}

test "points fall evenly if the only release comes before any wiping" {
  expect Schedule([0, 10], 12).steps(3, 120, 12) == Schedule([10], 12).steps(3, 120, 12)
}

test "the later releases share what a free release would have cost" {
  steps = Schedule([0, 10, 10, 10], 13).steps(100, 260, 13)
  expect steps.map(step => (step.frame, step.points)) == [(0, 260), (6, 135), (10, 30), (13, 0)]
}

test "a prize of one point lasts until the picture is clean" {
  expect Schedule([10, 10], 12).steps(3, 1, 12).map(step => step.frame) == [0, 12]
}

test "each stage plays all of its ticks, in order" (first: u16, later: List<u16>, spare: u8) {
  ticks: List<Size> = ([first] + later).map(work => Int(work))
  schedule = Schedule(ticks, ticks.size + spare)
  var played = List.filled(ticks.size, 0)
  expect schedule.ticks_by(0, ticks[0]) == 0
  for frame in 1..=schedule.last_frame {
    stage = schedule.stage_at(frame)
    due = schedule.ticks_by(frame, ticks[stage])
    expect played[stage] <= due <= ticks[stage]
    played[stage] = due
  }

  expect played == ticks
}
