// Three pixels, of which stage 1 releases the last.
fn small_wall() -> Wall {
  Wall(Grid { width: 3, height: 1 }, [120, 200, 150], [0, 0, 1], 250)
}

test "the sponge takes only what it has room for" {
  var wall = small_wall()
  wall.exchange(0, 0)
  wall.exchange(1, 0)
  expect wall.grout == [0, 70, 150]
  expect wall.carried == 250 and wall.sponge_fill() == 1.0
}

test "the sponge smears only what it carries" {
  var wall = small_wall()
  wall.exchange(0, 100)
  wall.exchange(1, 255)
  expect wall.grout == [100, 220, 150]
  expect wall.carried == 0
}

test "a pixel can be wiped once it's released, and not before" {
  var wall = small_wall()
  wall.exchange(2, 0)
  expect wall.grout[2] == 150
  wall.begin_stage(1)
  wall.exchange(2, 0)
  expect wall.grout[2] == 0
}

test "a spot's grout is rinsed away without the sponge, unless it's protected" {
  var wall = small_wall()
  wall.rinse_spot(pixel => pixel > 0)
  expect wall.grout == [120, 0, 150]
  expect wall.spread == 470 and wall.carried == 0 and wall.rinsed == 200
}

test "a clean wall's grout has all been rinsed away" {
  var wall = small_wall()
  wall.begin_stage(1)
  for pixel in 0..3 {
    expect not wall.is_clean()
    wall.exchange(pixel, 0)
    wall.rinse()
  }

  expect wall.is_clean() and wall.on_picture() == 0
  expect wall.rinsed == 470
}
