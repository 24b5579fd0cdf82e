import ./doodles { Doodle, grid }

test "painting by boxes gives what measuring from each pixel to each edge does" (
  background: Rgb,
  drawn: List<(Doodle, Rgb)>,
) {
  layers = drawn.first_items(3).map(((doodle, color)) => Layer { shape: doodle.shape(), color })
  expect paint(grid, background, layers) == shapes.paint(grid, background, layers)
}
