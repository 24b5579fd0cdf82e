// How strongly a shape tints a pixel.
import vectors { vec2 }
import ./geometry { Point, hair }
import ./image { Opacity }

// What pixels are measured against: a whole shape, or one that's cropped to a box of them.
pub trait Figure {
  // This is cheap, and is true of every pixel that it does tint.
  may_tint(self, x: Int, y: Int) -> Bool

  // Whether the point is inside it or on its edge.
  holds(self, point: Point) -> Bool

  // The distance from the point to the nearest edge, which is negative inside it.
  distance(self, point: Point) -> F64
}

// Pixels on its edge are partly tinted, to smooth it.
pub fn Figure.coverage(self, x: Int, y: Int) -> Opacity {
  if not @may_tint(x, y) { return 0 }
  center = geometry.center_of(x, y)
  distance = @distance(center)

  // A shape may cross or touch itself, so an edge that's near can have more of it on its far side.
  if -0.5 < distance <= hair and @fills_pixel(center) { return image.full_opacity }
  image.opacity(0.5 - distance)
}

// Where a pixel is sampled, across and down from its center.
const sample_offsets = [-0.5, -0.25, 0.0, 0.25, 0.5]

// Returns whether the shape holds all of the pixel, apart from any slit between the samples.
fn Figure.fills_pixel(self, center: Point) -> Bool {
  sample_offsets.all(down => sample_offsets.all(across => @holds(center + vec2(across, down))))
}
