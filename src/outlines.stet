// The kinds of outline that a shape can have, and how far a point is from one.
import vectors { vec2 }
import ./geometry { Point, Points, hair }

pub type Outline =
  | ellipse(center: Point, radii: Point)
  | polygon(corners: Points)
  | line(points: Points, width: F64)

// The corners of a box around an outline, with half a pixel to spare all around. It rules most
// points out cheaply.
pub data Bounds { low: Point, high: Point }

pub fn Outline.bounds(self) -> Bounds {
  (low, high) = match self {
    :ellipse(center, radii) => (center - radii, center + radii)
    :polygon(corners) => extremes(corners, 0.0)
    :line(points, width) => extremes(points, width / 2.0)
  }

  Bounds { low: low - 0.5, high: high + 0.5 }
}

fn extremes(points: Points, margin: F64) -> (Point, Point) {
  var low = points[0], high = points[0]
  for point in points {
    low = low.min(point)
    high = high.max(point)
  }

  (low - vec2(margin, margin), high + vec2(margin, margin))
}

// Returns whether the bounds reach any of the box that has these corners.
pub fn Bounds.meets(self, low: Point, high: Point) -> Bool {
  not (high.x < @low.x or low.x > @high.x or high.y < @low.y or low.y > @high.y)
}

// Returns false for a point that's in the spare half pixel, or beyond it.
pub fn Bounds.may_hold(self, point: Point) -> Bool {
  room = (point - @low).min(@high - point)
  min(room.x, room.y) >= 0.4999
}

// Returns whether the point is inside the outline or on its edge.
pub fn Outline.holds(self, point: Point) -> Bool {
  :polygon(corners) = self else return @distance(point) <= hair
  encloses(corners, point) or geometry.is_on_an_edge(corners, point)
}

// Returns the distance from the point to the nearest edge, which is negative inside the outline.
pub inline fn Outline.distance(self, point: Point) -> F64 {
  match self {
    :ellipse(center, radii) => ellipse_distance(point - center, radii)
    :polygon(corners) => {
      distance = geometry.edge_distance(point, corners)
      if encloses(corners, point) { -distance } else { distance }
    }
    :line(points, width) => geometry.path_distance(point, points) - width / 2.0
  }
}

// A point is inside if the edges wind around it, so a star drawn in one line has no hole.
fn encloses(corners: Points, point: Point) -> Bool { geometry.turns_around(corners, point) != 0 }

// This is exact for a circle. For other ellipses it's an estimate that's good near the edge.
fn ellipse_distance(offset: Point, radii: Point) -> F64 {
  scaled = offset.over(radii)
  slope = scaled.over(radii).length()
  if slope == 0.0 { return -min(radii.x, radii.y) }
  scaled.length() * (scaled.length() - 1.0) / slope
}
