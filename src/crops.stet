// Shapes that are cropped to a box of pixels, so that those needn't be measured against every edge.
//
// The functions that are `inline`, here and in what this calls, run for each box or pixel. Painting
// many small shapes takes up to a tenth longer without that.
import vectors { vec2 }
import ./geometry { Point, Points, hair }
import ./image { Rect }
import ./outlines { Bounds, Outline }
import ./sampling { Figure }
import ./shapes { Shape }

// A crop tints the pixels of the box that it was made for just as the whole shape does, and leaves
// out most of the corners that are far from them. It may be wrong about any other pixel.
pub type Crop {
  outline: Outline,  // what's left of the shape's
  bounds: Bounds,    // the whole shape's
  laps: Int,         // how many times the corners that were cut from a polygon wound around the box
}

// How much of a box of pixels a shape covers.
pub type Part = clear | solid | edge(Crop)

// A shape can be cropped to any box, and a crop to one that's inside its own.
pub trait Croppable { part_in(self, box: Rect) -> Part }

pub Shape is Croppable {
  fn part_in(self, box: Rect) -> Part { part_of(@outline, @bounds, 0, box) }
}

pub Crop is Croppable {
  fn part_in(self, box: Rect) -> Part { part_of(@outline, @bounds, @laps, box) }
}

// An edge that's this far outside a box of pixels has no effect on them.
const crop_margin = 0.25

inline fn part_of(outline: Outline, bounds: Bounds, laps: Int, box: Rect) -> Part {
  half = vec2(F64(box.width), F64(box.height)) / 2.0
  middle = vec2(F64(box.left), F64(box.top)) + half
  if not bounds.meets(middle - half, middle + half) { return :clear }

  (kept, cut_laps) = cropped(outline, middle, half + crop_margin)
  crop = Crop { outline: kept, bounds, laps: laps + cut_laps }
  distance = crop.least_distance(middle)
  if distance > half.length() + hair { return :clear }
  if distance < -half.length() - hair { return :solid }
  :edge(crop)
}

// Returns what's left of the outline, and the laps that were cut from it. Only a polygon has any.
fn cropped(outline: Outline, middle: Point, half: Point) -> (Outline, Int) {
  match outline {
    :ellipse(center, radii) => (:ellipse(center, radii), 0)
    :polygon(corners) => {
      (kept, laps) = cut_corners(corners, middle, half)
      (:polygon(kept), laps)
    }
    :line(points, width) => {
      (:line(cut_corners(points, middle, half + vec2(width, width) / 2.0).0, width), 0)
    }
  }
}

// Cuts each corner of a path where both of its edges miss a box, and so does the shortcut. The box
// reaches `half` from its middle. Also returns how many times what's cut off winds around the box.
fn cut_corners(points: Points, middle: Point, half: Point) -> (Points, Int) {
  if points.size <= 4 { return (points, 0) }

  // The edges between the points from `far_from` on all miss the box.
  var kept: List<Point> = [points[0]], far_from = 0, laps = 0
  for next in points[1..] {
    if not misses_box(kept[kept.size - 1] - middle, next - middle, half) { far_from = kept.size }
    while kept.size - 2 >= far_from
        and misses_box(kept[kept.size - 2] - middle, next - middle, half) {
      laps += geometry.turns_around([kept[kept.size - 2], kept[kept.size - 1], next], middle)
      _ = kept.pop()
    }

    kept.push(next)
  }

  (kept, laps)
}

// An edge misses a box around the origin if it's beyond one side, or has all of the box on one
// hand.
fn misses_box(from: Point, to: Point, half: Point) -> Bool {
  (low, high, across) = (from.min(to), from.max(to), (to - from).perpendicular())
  low.x > half.x
    or low.y > half.y
    or high.x < -half.x
    or high.y < -half.y
    or from.dot(across).abs() > half.dot(across.abs())
}

// An ellipse or a line is measured as if it were whole, but a polygon has its laps to count.
pub Crop is Figure {
  fn may_tint(self, x: Int, y: Int) -> Bool {
    center = geometry.center_of(x, y)
    @bounds.meets(center, center)
  }

  fn holds(self, point: Point) -> Bool {
    if not @bounds.may_hold(point) { return false }
    :polygon(corners) = @outline else return @outline.holds(point)
    @encloses(corners, point) or geometry.is_on_an_edge(corners, point)
  }

  inline fn distance(self, point: Point) -> F64 {
    :polygon(corners) = @outline else return @outline.distance(point)
    distance = geometry.edge_distance(point, corners)
    if @encloses(corners, point) { -distance } else { distance }
  }
}

fn Crop.encloses(self, corners: Points, point: Point) -> Bool {
  @laps + geometry.turns_around(corners, point) != 0
}

// This has the sign of `distance`, is no further from 0, and changes no faster than the point
// moves.
fn Crop.least_distance(self, point: Point) -> F64 {
  :ellipse(center, radii) = @outline else return @distance(point)
  ((point - center).over(radii).length() - 1.0) * min(radii.x, radii.y)
}
