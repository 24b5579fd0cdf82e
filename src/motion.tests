const grid = Grid { width: 200, height: 100 }
const tool = Sponge { radius: 10.0 }
const arc = Arc { pivot: vec2(100.0, 110.0), reach: 60.0, start: -2.2, sweep: 1.3 }

test "a stroke is carried to its arc, and then pressed along all of it" {
  rest = resting_pose(tool, grid)
  moves = stroke(tool, rest, arc, :light, 0.0)
  expect moves.size == effort(tool, rest, arc) + 1
  first = moves.find_where(move => move.action is :press(_)) else panic("no press")
  expect moves[..first].all(move => move.action is :carry)
  expect moves[first].pose.at == arc.at(0.0) and moves.last()?.pose.at == arc.at(1.0)
  for move in moves[first..] {
    expect move.action is :press(_) and move.pose.height == 0.0
    expect ((move.pose.at - arc.pivot).length() - arc.reach).abs() < 0.001
  }
}

test "a stroke is fastest in its middle" {
  points = stroke(tool, resting_pose(tool, grid), arc, :light, 0.5)
    .filter_map(move => if move.action is :press(contact) { contact.to } else { none })
  steps = List.filled_by(points.size - 1, at => (points[at + 1] - points[at]).length())
  expect steps[steps.size / 2] > 10.0 * max(steps[0], steps[steps.size - 1])
}

test "thick grout slows a stroke down" {
  start = Pose { at: arc.at(0.0), turn: 0.0, height: 0.0 }
  expect stroke(tool, start, arc, :light, 1.0).size > 3 * stroke(tool, start, arc, :light, 0.0).size
}

test "the sponge is rinsed beyond the nearest edge" {
  (from, exit) = each(
    (vec2(30.0, 50.0), vec2(-20.0, 50.0)),
    (vec2(170.0, 50.0), vec2(220.0, 50.0)),
    (vec2(100.0, 20.0), vec2(100.0, -20.0)),
    (vec2(100.0, 80.0), vec2(100.0, 120.0)),
  )
  moves = rinse_trip(tool, grid, Pose { at: from, turn: 0.3, height: 0.0 })
  expect moves.last()?.action is some(:rinse)
  expect moves.all(
    move => move.action is :carry or (move.action is :rinse and move.pose.at == exit)
  )
}
