import ./doodles { Doodle, grid }

test "a footprint has just the pixels that the whole shape tints" (doodle: Doodle) {
  shape = doodle.shape()
  footprint = Footprint(shape, grid)
  var count = 0
  for pixel in 0..grid.area() {
    is_tinted = shape.coverage(pixel % grid.width, pixel / grid.width) > 0
    expect footprint.tints(grid, pixel) == is_tinted
    expect footprint.tints_any(grid, each => each == pixel) == is_tinted
    if is_tinted { count += 1 }
  }

  expect footprint.count_tinted(grid) == count and footprint.shows_in(grid) == (count > 0)
}
