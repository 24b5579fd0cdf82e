// The shapes that pictures and protected regions are made of.
import vectors { vec2 }
import ./geometry { Point }
import ./image { Grid, Rect, Rgb }
import ./outlines { Bounds, Outline }
import ./sampling { Figure }

pub type Shape { pub readonly outline: Outline, pub readonly bounds: Bounds }

pub fn Shape.new(take outline: Outline) -> Shape {
  bounds = outline.bounds()
  Shape { outline, bounds }
}

pub fn Shape.rectangle(corner: Point, size: Point) -> Shape {
  far = corner + size
  Shape(:polygon([corner, vec2(far.x, corner.y), far, vec2(corner.x, far.y)]))
}

// The pixels that the shape might tint. If it's out of frame, they're the nearest ones.
pub fn Shape.box_in(self, grid: Grid) -> Rect {
  (left, top) = geometry.nearest_pixel(grid, @bounds.low)
  (right, bottom) = geometry.nearest_pixel(grid, @bounds.high)
  Rect { left, top, width: right + 1 - left, height: bottom + 1 - top }
}

pub Shape is Figure {
  fn may_tint(self, x: Int, y: Int) -> Bool {
    center = geometry.center_of(x, y)
    @bounds.meets(center, center)
  }

  fn holds(self, point: Point) -> Bool { @bounds.may_hold(point) and @outline.holds(point) }
  fn distance(self, point: Point) -> F64 { @outline.distance(point) }
}

// A shape in a color. While a picture is painted, its layers' shapes are cropped.
pub data Layer<T = Shape> { shape: T, color: Rgb }
