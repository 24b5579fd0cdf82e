import ./doodles { Doodle, grid }
import ./sampling { Figure }

test "a footprint has just the pixels that the whole shape tints" (doodle: Doodle) {
  shape = doodle.shape()
  footprint = Footprint(shape, grid)
  var count = 0
  for pixel in 0..grid.area() {
    is_tinted = shape.coverage(pixel % grid.width, pixel / grid.width) > 0
    expect footprint.tints(pixel) == is_tinted
    expect footprint.tints_any(each => each == pixel) == is_tinted
    if is_tinted { count += 1 }
  }

  expect footprint.count_tinted() == count and footprint.is_empty() == (count == 0)
}
