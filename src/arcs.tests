const spot = vec2(50.0, 50.0)

test "in the open, an arc grows evenly until the wrist's limit" {
  arc = grow(spot, 1.0, 3.0, 11.0, 10.0, _ => true)
  expect max_sweep - 0.05 < arc.sweep <= max_sweep
  expect (arc.at(0.5) - spot).length() < 1.0
  expect 108.0 < grow(spot, 1.0, 12.0, 11.0, 10.0, _ => true).length() <= 110.0
}

test "an arc stops at an obstacle, and grows further the other way" {
  arc = grow(spot, -pi / 2.0, 12.0, 11.0, 10.0, point => point.x < 60.0)
  expect 58.0 < arc.at(1.0).x < 60.0
  expect arc.length() > 108.0
  expect (arc.reversed().at(0.0) - arc.at(1.0)).length() < 0.001
}

test "with no room at all, an arc is a dab" {
  arc = grow(spot, 2.0, 4.0, 11.0, 10.0, _ => false)
  expect arc.length() == 0.0 and (arc.at(0.0) - spot).length() < 0.001
}

test "an arc that's cut at a point keeps its longer part, and leads away from there" {
  arc = Arc { pivot: spot, reach: 40.0, start: 2.5, sweep: each(2.0, -2.0, 0.0) }
  (along, end) = each((0.0, 1.0), (0.3, 1.0), (0.8, 0.0), (1.0, 0.0))
  part = arc.leaving(arc.at(along))
  expect (part.at(0.0) - arc.at(along)).length() < 0.001
  expect (part.at(1.0) - arc.at(end)).length() < 0.001
}
