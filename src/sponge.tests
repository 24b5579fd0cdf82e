const grid = Grid { width: 120, height: 20 }
const sponge = Sponge { radius: 5.0 }

fn fresh_wall() -> Wall {
  Wall(grid, List.filled(grid.area(), 200), List.filled(grid.area(), 0), sponge.capacity())
}

// Drags the sponge from left to right along row 10.
fn drag(edit wall: Wall, left: Int, right: Int, touch: Touch = :light) {
  arc = Arc { pivot: vec2(60, 500), reach: 490.0, start: 0.0, sweep: 0.0 }
  for x in left..=right {
    from: Point? = if x > left { geometry.center_of(x - 1, 10) } else { none }
    sponge.press(edit wall, Contact { arc, touch, from, to: geometry.center_of(x, 10) })
  }
}

fn units(wall: Wall, x: Int, y: Int) -> Int { wall.grout[y * grid.width + x] }

test "a fresh sponge clears a band with a soft edge, and nothing else" {
  var wall = fresh_wall()
  drag(edit wall, 10, 20)
  expect units(wall, each(10..=20), each(7..=13)) == 0
  expect 0 < units(wall, 15, 6) < 200
  expect units(wall, 15, 5) == 200 and units(wall, 5, 10) == 200 and units(wall, 25, 10) == 200
}

test "a firm touch clears a band right up to the sponge's edge" {
  var wall = fresh_wall()
  drag(edit wall, 10, 20, :firm)
  expect units(wall, each(10..=20), each(6..=14)) == 0
  expect units(wall, 15, 5) == 200 and units(wall, 5, 10) == 200 and units(wall, 25, 10) == 200
}

test "the sponge fills up, and then clears less and less" {
  var wall = fresh_wall()
  drag(edit wall, 0, 119)
  left_behind = [10, 60, 115].map(x => [8, 9, 10, 11, 12].sum(y => units(wall, x, y)))
  expect 0 == left_behind[0] < left_behind[1] < left_behind[2]
  expect wall.sponge_fill() > 0.7
}

test "a loaded sponge smears what was clean, and a rinsed one cleans it again" {
  var wall = fresh_wall()
  drag(edit wall, 0, 119)
  carried = wall.carried
  drag(edit wall, 10, 12)
  expect units(wall, 11, 10) > 0 and wall.carried < carried
  wall.rinse()
  drag(edit wall, 10, 12)
  expect units(wall, 11, 10) == 0
}

test "a sponge out of frame touches nothing" {
  var wall = fresh_wall()
  drag(edit wall, -30, -5)
  expect wall.carried == 0
}
