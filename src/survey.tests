import vectors { vec2 }

const grid = Grid { width: 100, height: 60 }
const tool = Sponge { radius: 6.0 }

// Columns 80 and up are protected until stage 1.
fn walled() -> Wall {
  releases: List<Stage> =
    List.filled_by(grid.area(), pixel => if pixel % 100 >= 80 { 1 } else { 0 })
  Wall(grid, List.filled(grid.area(), 200), releases, 10_000_000)
}

fn upright_arc(x: F64) -> Arc {
  Arc { pivot: vec2(x - 60.0, 30.0), reach: 60.0, start: -0.2, sweep: 0.4 }
}

test "the sponge fits beside a protected region, and over it once it's released" {
  var wall = walled()
  terrain = Terrain(wall, tool, 1)
  expect terrain.fits(vec2(73.5, 30.0)) and not terrain.fits(vec2(74.5, 30.0))
  expect not terrain.fits(vec2(90.0, -2.0))
  wall.begin_stage(1)
  expect Terrain(wall, tool, 1).fits(vec2(90.0, 30.0))
}

test "the sponge may hang over the frame's edge, but not leave it" {
  terrain = Terrain(walled(), tool, 1)
  expect terrain.fits(vec2(-2.0, 62.0)) and not terrain.fits(vec2(-5.0, 30.0))
}

test "grout is worth more the further it is from what's protected" {
  survey = Terrain(walled(), tool, 1).survey(walled())
  worths = [20.0, 60.0, 90.0].map(x => survey.haul(upright_arc(x)).worth)
  expect worths[0] > worths[1] > worths[2] == 0.0
  expect survey.haul(upright_arc(20.0)).cover == 1.0
}

test "the last speck is a target, but the fringe of a protected region isn't" {
  var wall = walled()
  for pixel in 0..grid.area() {
    if pixel % 100 < 72 {
      wall.exchange(pixel, if pixel == 705 { 1 } else { 0 })
    }
  }

  expect Terrain(wall, tool, 1).survey(wall).targets == [vec2(5.5, 7.5)]
}
