// The shapes that pictures and protected regions are made of.
//
// Coordinates are in pixels, with y pointing down. Pixel (0, 0) is the square from (0, 0) to (1,
// 1).
import vectors { vec2 }
import ./image { Grid, Image, Opacity, Rgb }

pub type Point = vectors.Vec2<F64>
pub type Points = List<Point> where it.size >= 2

pub type Outline =
  | ellipse(center: Point, radii: Point)
  | polygon(corners: Points)
  | line(points: Points, width: F64)

// An outline, with the corners of a box around it, which rules most pixels out cheaply.
pub type Shape { outline: Outline, low: Point, high: Point }

pub fn Shape.new(take outline: Outline) -> Shape {
  (low, high) = match outline {
    :ellipse(center, radii) => (center - radii, center + radii)
    :polygon(corners) => bounds(corners, 0.0)
    :line(points, width) => bounds(points, width / 2.0)
  }

  Shape { outline, low: low - 0.5, high: high + 0.5 }
}

pub fn Shape.rectangle(corner: Point, size: Point) -> Shape {
  far = corner + size
  Shape(:polygon([corner, vec2(far.x, corner.y), far, vec2(corner.x, far.y)]))
}

fn bounds(points: Points, margin: F64) -> (Point, Point) {
  var low = points[0], high = points[0]
  for point in points {
    low = low.min(point)
    high = high.max(point)
  }

  (low - vec2(margin, margin), high + vec2(margin, margin))
}

pub fn center_of(x: Int, y: Int) -> Point { vec2(F64(x) + 0.5, F64(y) + 0.5) }

// Returns the column and row of the pixel under the point, or the nearest if it's out of frame.
pub fn nearest_pixel(grid: Grid, point: Point) -> (Int, Int) {
  (point.x.to_int_clamped(0, grid.width - 1), point.y.to_int_clamped(0, grid.height - 1))
}

// How strongly the shape tints the pixel. Pixels on its edge are partly tinted, to smooth it.
pub fn Shape.coverage(self, x: Int, y: Int) -> Opacity {
  point = center_of(x, y)
  if point.x < @low.x or point.x > @high.x or point.y < @low.y or point.y > @high.y { return 0 }
  distance = @outline.distance(point)

  // A shape may cross or touch itself, so an edge that's near can have more of it on its far side.
  if -0.5 < distance <= hair and @outline.fills_pixel(point) { return image.full_opacity }
  image.opacity(0.5 - distance)
}

pub fn Shape.tints(self, grid: Grid, pixel: Size) -> Bool {
  claim never panics
  claim terminates

  @coverage(pixel % grid.width, pixel / grid.width) > 0
}

pub spec fn Shape.tinted(self, grid: Grid) -> List<Int> {
  range_list(0, grid.area()).filter(pixel => pixel >= 0 and @tints(grid, pixel))
}

pub fn Shape.count_tinted(self, grid: Grid) -> Size {
  claim result == @tinted(grid).size

  var count = 0
  for pixel in 0..grid.area() {
    if @tints(grid, pixel) { count += 1 }
  }

  count
}

pub fn Shape.shows_in(self, grid: Grid) -> Bool { @tints_any(grid, _ => true) }

// Returns whether the shape tints any pixel that's wanted.
pub fn Shape.tints_any(self, grid: Grid, is_wanted: fn(Size) -> Bool) -> Bool {
  (left, top) = nearest_pixel(grid, @low)
  (right, bottom) = nearest_pixel(grid, @high)
  for y in top..=bottom {
    for x in left..=right {
      if @coverage(x, y) > 0 and is_wanted(y * grid.width + x) { return true }
    }
  }

  false
}

// Rounding can put a point that's on an edge this far outside it.
const hair = 0.000_001

// Where a pixel is sampled, across and down from its center.
const sample_offsets = [-0.5, -0.25, 0.0, 0.25, 0.5]

// Returns whether the outline holds all of the pixel, apart from any slit between the samples.
fn Outline.fills_pixel(self, center: Point) -> Bool {
  sample_offsets.all(down => {
    sample_offsets.all(across => @distance(center + vec2(across, down)) <= hair)
  })
}

// Returns the distance from the point to the nearest edge, which is negative inside the outline.
fn Outline.distance(self, point: Point) -> F64 {
  match self {
    :ellipse(center, radii) => ellipse_distance(point - center, radii)
    :polygon(corners) => {
      closing = segment_distance(point, corners[corners.size - 1], corners[0])
      distance = min(closing, path_distance(point, corners))
      if encloses(corners, point) { -distance } else { distance }
    }
    :line(points, width) => path_distance(point, points) - width / 2.0
  }
}

// This is exact for a circle. For other ellipses it's an estimate that's good near the edge.
fn ellipse_distance(offset: Point, radii: Point) -> F64 {
  scaled = offset.over(radii)
  slope = scaled.over(radii).length()
  if slope == 0.0 { return -min(radii.x, radii.y) }
  scaled.length() * (scaled.length() - 1.0) / slope
}

fn path_distance(point: Point, points: Points) -> F64 {
  var nearest = F64.infinity()
  for at in 1..points.size {
    nearest = min(nearest, segment_distance(point, points[at - 1], points[at]))
  }

  nearest
}

fn segment_distance(point: Point, from: Point, to: Point) -> F64 {
  span = to - from
  if span.length_squared() == 0.0 { return (point - from).length() }
  along = ((point - from).dot(span) / span.length_squared()).clamp(0.0, 1.0)
  (point - from.mix(to, along)).length()
}

// A point is inside if the edges wind around it, so a star drawn in one line has no hole.
fn encloses(corners: Points, point: Point) -> Bool {
  var turns = 0, from = corners[corners.size - 1]
  for to in corners {
    side = (to - from).cross(point - from)
    if from.y <= point.y < to.y and side > 0.0 { turns += 1 }
    if to.y <= point.y < from.y and side < 0.0 { turns -= 1 }
    from = to
  }

  turns != 0
}

pub data Layer { shape: Shape, color: Rgb }

// Paints the layers over the background, the first one lowest.
pub fn paint(grid: Grid, background: Rgb, layers: [Layer]) -> Image {
  claim result.grid == grid

  var pixels = List.filled(grid.area(), background)
  for layer in layers {
    (left, top) = nearest_pixel(grid, layer.shape.low)
    (right, bottom) = nearest_pixel(grid, layer.shape.high)
    for y in top..=bottom {
      for x in left..=right {
        edit pixel = pixels[y * grid.width + x]
        pixel = pixel.under(layer.color, layer.shape.coverage(x, y))
      }
    }
  }

  Image { grid, pixels }
}
