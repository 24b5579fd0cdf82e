const grid = Grid { width: 40, height: 30 }
const tool = Sponge { radius: 5.0 }
const blue = Rgb { red: 0, green: 0, blue: 255 }

fn plain(color: Rgb) -> Image { Image { grid, pixels: List.filled(grid.area(), color) } }

fn coated() -> Wall {
  Wall(grid, troweled_coat(grid, tool), List.filled(grid.area(), 0), 1_000_000)
}

test "a fresh coat hides any picture" {
  expect draw(plain(blue), coated(), tool, none) == draw(plain(foam), coated(), tool, none)
}

test "thinner grout shows more of the picture" {
  var wall = coated()
  for pixel, units in [u8(0), 10, 50, 100] { wall.exchange(pixel, units) }
  pixels = draw(plain(blue), wall, tool, none).pixels
  expect pixels[0] == blue
  expect 0 < pixels[1].red < pixels[2].red < pixels[3].red
}

test "the sponge is yellow, and turns gray as it fills" {
  pose = Pose { at: vec2(20.0, 15.0), turn: 0.0, height: 0.0 }
  var wall = Wall(grid, troweled_coat(grid, tool), List.filled(grid.area(), 0), 100)
  fresh = draw(plain(blue), wall, tool, pose).pixels[15 * 40 + 20]
  wall.exchange(0, 0)
  full = draw(plain(blue), wall, tool, pose).pixels[15 * 40 + 20]
  expect fresh.red / 3 > fresh.blue and full.red / 2 < full.blue
}

test "a sponge that's about to go out of sight leaves no shadow in the frame" {
  gap = 0.9 * motion.out_of_sight * tool.radius
  at = each(vec2(-gap, 15.0), vec2(20.0, -gap), vec2(40.0 + gap, 15.0), vec2(20.0, 30.0 + gap))
  pose = Pose { at, turn: 0.0, height: 1.0 }
  expect draw(plain(blue), coated(), tool, pose) == draw(plain(blue), coated(), tool, none)
}
