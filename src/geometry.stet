// Points of a picture, and how they lie to straight edges.
//
// Coordinates are in pixels, with y pointing down. Pixel (0, 0) is the square whose opposite
// corners are (0, 0) and (1, 1).
import vectors { vec2 }
import ./image { Grid }

pub type Point = vectors.Vec2<F64>
pub type Points = List<Point> where it.size >= 2

pub fn center_of(x: Int, y: Int) -> Point { vec2(F64(x) + 0.5, F64(y) + 0.5) }

// Returns the column and row of the pixel under the point, or the nearest if it's out of frame.
pub fn nearest_pixel(grid: Grid, point: Point) -> (Int, Int) {
  (point.x.to_int_clamped(0, grid.width - 1), point.y.to_int_clamped(0, grid.height - 1))
}

// Rounding can put a point that's on an edge this far outside it.
pub const hair = 0.000_001

fn segment_distance(point: Point, from: Point, to: Point) -> F64 {
  span = to - from
  if span.length_squared() == 0.0 { return (point - from).length() }
  along = ((point - from).dot(span) / span.length_squared()).clamp(0.0, 1.0)
  (point - from.mix(to, along)).length()
}

pub fn path_distance(point: Point, points: Points) -> F64 {
  var nearest = F64.infinity()
  for at in 1..points.size {
    nearest = min(nearest, segment_distance(point, points[at - 1], points[at]))
  }

  nearest
}

// Returns the distance to a polygon's nearest edge, from either side.
pub inline fn edge_distance(point: Point, corners: Points) -> F64 {
  closing = segment_distance(point, corners[corners.size - 1], corners[0])
  min(closing, path_distance(point, corners))
}

pub fn is_on_an_edge(corners: Points, point: Point) -> Bool {
  var from = corners[corners.size - 1]
  for to in corners {
    // This is much quicker than the distance, and rules out nearly every edge.
    is_in_line =
      (to - from).cross(point - from).abs() <= 2.0 * hair * (to - from).max_abs_component()
    if is_in_line and segment_distance(point, from, to) <= hair { return true }
    from = to
  }

  false
}

// Returns how many times a polygon winds around the point. One way counts against the other.
pub fn turns_around(corners: [Point], point: Point) -> Int {
  var turns = 0, from = corners[corners.size - 1]
  for to in corners {
    side = (to - from).cross(point - from)
    if from.y <= point.y < to.y and side > 0.0 { turns += 1 }
    if to.y <= point.y < from.y and side < 0.0 { turns -= 1 }
    from = to
  }

  turns
}
