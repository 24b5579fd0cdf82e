// The shapes that pictures and protected regions are made of.
import vectors { vec2 }
import ./geometry { Point, Points, hair }
import ./image { Grid, Opacity, Rect, Rgb }

pub type Outline =
  | ellipse(center: Point, radii: Point)
  | polygon(corners: Points)
  | line(points: Points, width: F64)

// An outline, with the corners of a box around it, which rules most pixels out cheaply.
pub type Shape {
  outline: Outline,
  low: Point,
  high: Point,
  laps: Int = 0,  // how many more times a polygon wound around its part, before corners were cut
}

pub fn Shape.new(take outline: Outline) -> Shape {
  (low, high) = match outline {
    :ellipse(center, radii) => (center - radii, center + radii)
    :polygon(corners) => bounds(corners, 0.0)
    :line(points, width) => bounds(points, width / 2.0)
  }

  Shape { outline, low: low - 0.5, high: high + 0.5 }
}

pub fn Shape.rectangle(corner: Point, size: Point) -> Shape {
  far = corner + size
  Shape(:polygon([corner, vec2(far.x, corner.y), far, vec2(corner.x, far.y)]))
}

fn bounds(points: Points, margin: F64) -> (Point, Point) {
  var low = points[0], high = points[0]
  for point in points {
    low = low.min(point)
    high = high.max(point)
  }

  (low - vec2(margin, margin), high + vec2(margin, margin))
}

// How strongly the shape tints the pixel. Pixels on its edge are partly tinted, to smooth it.
pub fn Shape.coverage(self, x: Int, y: Int) -> Opacity {
  point = geometry.center_of(x, y)
  if point.x < @low.x or point.x > @high.x or point.y < @low.y or point.y > @high.y { return 0 }
  distance = @distance(point)

  // A shape may cross or touch itself, so an edge that's near can have more of it on its far side.
  if -0.5 < distance <= hair and @fills_pixel(point) { return image.full_opacity }
  image.opacity(0.5 - distance)
}

// The pixels that the shape might tint. If it's out of frame, they're the nearest ones.
pub fn Shape.box_in(self, grid: Grid) -> Rect {
  (left, top) = geometry.nearest_pixel(grid, @low)
  (right, bottom) = geometry.nearest_pixel(grid, @high)
  Rect { left, top, width: right + 1 - left, height: bottom + 1 - top }
}

// How much of a box of pixels a shape covers. `edge` has a shape that tints those pixels just as
// the whole one does, and leaves out most of the corners that are far from them.
pub type Part = clear | solid | edge(Shape)

pub fn Shape.part_in(self, box: Rect) -> Part {
  half = vec2(F64(box.width), F64(box.height)) / 2.0
  middle = vec2(F64(box.left), F64(box.top)) + half
  (low, high) = (middle - half, middle + half)
  if high.x < @low.x or low.x > @high.x or high.y < @low.y or low.y > @high.y { return :clear }

  near = @cropped(middle, half + crop_margin)
  distance = near.least_distance(middle)
  if distance > half.length() + hair { return :clear }
  if distance < -half.length() - hair { return :solid }
  :edge(near)
}

// An edge that's this far outside a box of pixels has no effect on them.
const crop_margin = 0.25

fn Shape.cropped(self, middle: Point, half: Point) -> Shape {
  (outline, laps): (Outline, Int) = match @outline {
    :ellipse(center, radii) => (:ellipse(center, radii), 0)
    :polygon(corners) => {
      (kept, cut_laps) = cut_corners(corners, middle, half)
      (:polygon(kept), @laps + cut_laps)
    }
    :line(points, width) => {
      (:line(cut_corners(points, middle, half + vec2(width, width) / 2.0).0, width), 0)
    }
  }

  Shape { outline, low: @low, high: @high, laps }
}

// Cuts each corner of a path where both of its edges miss a box, and so does the shortcut. The box
// reaches `half` from its middle. Also returns how many times what's cut off winds around the box.
fn cut_corners(points: Points, middle: Point, half: Point) -> (Points, Int) {
  if points.size <= 4 { return (points, 0) }

  // The edges between the points from `far_from` on all miss the box.
  var kept: List<Point> = [points[0]], far_from = 0, laps = 0
  for next in points[1..] {
    if not misses_box(kept[kept.size - 1] - middle, next - middle, half) { far_from = kept.size }
    while kept.size - 2 >= far_from
        and misses_box(kept[kept.size - 2] - middle, next - middle, half) {
      laps += geometry.turns_around([kept[kept.size - 2], kept[kept.size - 1], next], middle)
      _ = kept.pop()
    }

    kept.push(next)
  }

  (kept, laps)
}

// An edge misses a box around the origin if it's beyond one side, or has all of the box on one
// hand.
fn misses_box(from: Point, to: Point, half: Point) -> Bool {
  (low, high, across) = (from.min(to), from.max(to), (to - from).perpendicular())
  low.x > half.x
    or low.y > half.y
    or high.x < -half.x
    or high.y < -half.y
    or from.dot(across).abs() > half.dot(across.abs())
}

// Where a pixel is sampled, across and down from its center.
const sample_offsets = [-0.5, -0.25, 0.0, 0.25, 0.5]

// Returns whether the shape holds all of the pixel, apart from any slit between the samples.
fn Shape.fills_pixel(self, center: Point) -> Bool {
  sample_offsets.all(down => sample_offsets.all(across => @holds(center + vec2(across, down))))
}

// Returns whether the point is inside the shape or on its edge.
pub fn Shape.holds(self, point: Point) -> Bool {
  // The box has half a pixel to spare all around the outline.
  room = (point - @low).min(@high - point)
  if min(room.x, room.y) < 0.4999 { return false }

  :polygon(corners) = @outline else return @distance(point) <= hair
  @encloses(corners, point) or geometry.is_on_an_edge(corners, point)
}

// Returns the distance from the point to the nearest edge, which is negative inside the outline.
pub fn Shape.distance(self, point: Point) -> F64 {
  match @outline {
    :ellipse(center, radii) => ellipse_distance(point - center, radii)
    :polygon(corners) => {
      distance = geometry.edge_distance(point, corners)
      if @encloses(corners, point) { -distance } else { distance }
    }
    :line(points, width) => geometry.path_distance(point, points) - width / 2.0
  }
}

// This has the sign of `distance`, is no further from 0, and changes no faster than the point
// moves.
fn Shape.least_distance(self, point: Point) -> F64 {
  :ellipse(center, radii) = @outline else return @distance(point)
  ((point - center).over(radii).length() - 1.0) * min(radii.x, radii.y)
}

// This is exact for a circle. For other ellipses it's an estimate that's good near the edge.
fn ellipse_distance(offset: Point, radii: Point) -> F64 {
  scaled = offset.over(radii)
  slope = scaled.over(radii).length()
  if slope == 0.0 { return -min(radii.x, radii.y) }
  scaled.length() * (scaled.length() - 1.0) / slope
}

// A point is inside if the edges wind around it, so a star drawn in one line has no hole.
fn Shape.encloses(self, corners: Points, point: Point) -> Bool {
  @laps + geometry.turns_around(corners, point) != 0
}

pub data Layer { shape: Shape, color: Rgb }
