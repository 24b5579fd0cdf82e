type SmallSide = Int where 1 <= it <= 12

test "the distances match a search of every mark" (
  width: SmallSide,
  height: SmallSide,
  spots: List<(u8, u8)>,
) {
  marks = spots.map(((x, y)) => (Int(x) % width, Int(y) % height))
  found = squared_to_nearest(width, height, pixel => marks.has((pixel % width, pixel / width)))

  for pixel, distance in found {
    squares = marks.map(((x, y)) => (x - pixel % width).pow(2) + (y - pixel / width).pow(2))
    if squares.min() is some(nearest) {
      expect distance == nearest
    } else {
      expect distance >= far * far
    }
  }
}

expect squared_to_nearest(3, 2, pixel => pixel == 0) == [0, 1, 4, 1, 2, 5]
