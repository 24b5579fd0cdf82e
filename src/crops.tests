import ./doodles { Doodle }

type Place = Int where 0 <= it <= 18
type Extent = Int where 1 <= it <= 12

test "a shape's part in a box tints the box's pixels just as the whole shape does" (
  doodle: Doodle,
  left: Place,
  top: Place,
  width: Extent,
  height: Extent,
) {
  shape = doodle.shape()
  part = shape.part_in(Rect { left, top, width, height })
  for y in top..top + height {
    for x in left..left + width {
      expect shape.coverage(x, y) == match part {
        :clear => 0
        :solid => image.full_opacity
        :edge(crop) => crop.coverage(x, y)
      }
    }
  }
}
