// The curves that a wrist can make: part of a circle around a pivot, neither tight nor straight.
import math { pi }
import vectors { vec2 }
import ./geometry { Point }

// The distance from the pivot to the sponge, in sponge radii.
pub const min_reach = 2.5
pub const max_reach = 12.0

// The length of a stroke that nothing cuts short, in sponge radii.
pub const min_length = 3.0
pub const max_length = 11.0

// The most that one stroke turns, in radians.
const max_sweep = 2.0 * pi / 3.0

// How far apart `grow` tries the sponge, in sponge radii.
const probe_spacing = 0.125

// A sponge's radius, in pixels. The largest grid's is just over 4,681.
pub type Radius = F64 where 3.0 <= it <= 4682.0

// Angles are in radians, and a positive sweep is clockwise on the screen.
pub data Arc { pivot: Point, reach: F64, start: F64, sweep: F64 } where sweep.abs() <= max_sweep

// The limits of NOTES.md, with room for rounding. They're written out, so that a slip in a constant
// above can't move them too.
pub spec fn Arc.suits_a_wrist(self, radius: Radius) -> Bool {
  2.499 * radius <= @reach <= 12.001 * radius
    and @sweep.abs() <= 2.0944  // 120 degrees
    and @reach * @sweep.abs() <= 11.001 * radius
}

pub fn direction(angle: F64) -> Point { vec2(angle.cos(), angle.sin()) }

// Returns the point that's a fraction of the way along.
pub fn Arc.at(self, fraction: F64) -> Point {
  @pivot + direction(@start + @sweep * fraction) * @reach
}

pub fn Arc.length(self) -> F64 { @reach * @sweep.abs() }

pub fn Arc.reversed(self) -> Arc { Arc { ..self, start: @start + @sweep, sweep: -@sweep } }

// Returns the fraction of the way along at which the arc is nearest to the point.
pub fn Arc.nearest_to(self, point: Point) -> F64 {
  claim result.is_nan() or 0.0 <= result <= 1.0

  if @sweep == 0.0 { return 0.0 }
  middle = direction(@start + @sweep / 2.0)
  offset = point - @pivot
  (0.5 + middle.cross(offset).atan2(middle.dot(offset)) / @sweep).clamp(0.0, 1.0)
}

// Cuts the arc at a point on it, and returns the longer part, leading away from that point.
pub fn Arc.leaving(self, point: Point) -> Arc {
  claim every radius: Radius {
    if @suits_a_wrist(radius) and @length() <= 11.0001 * radius { result.suits_a_wrist(radius) }
  }

  along = @nearest_to(point)
  rest = if along < 0.5 { 1.0 - along } else { -along }
  Arc { ..self, start: @start + @sweep * along, sweep: @sweep * rest }
}

// Extends an arc both ways for as long as `fits` accepts the sponge's center, and the wrist allows.
// `angle` points from the pivot to `through`, which the caller has to know fits. `reach` and
// `length` are in sponge radii.
pub fn grow(
  through: Point,
  angle: F64,
  reach: F64,
  length: F64,
  radius: Radius,
  fits: fn(Point) -> Bool,
) -> Arc {
  require min_reach <= reach <= max_reach, min_length <= length <= max_length
  claim terminates
  claim result.suits_a_wrist(radius) and result.length() <= 11.0001 * radius

  arm = reach * radius
  pivot = through - direction(angle) * arm
  step = probe_spacing / reach
  widest = min(max_sweep, length / reach)
  var before = 0.0, sweep = 0.0, can_go_back = true, can_go_on = true
  spec var steps = 0
  while (can_go_back or can_go_on) and sweep + step <= widest {
    // Each step turns by more than a hundredth of a radian.
    invariant 0 <= steps <= 210 and F64(steps) * 0.01 <= sweep <= widest
    decreases 210 - steps + Int(can_go_back) + Int(can_go_on)

    if can_go_back and (not can_go_on or before < sweep - before) {
      can_go_back = fits(pivot + direction(angle - before - step) * arm)
      if can_go_back {
        before += step
        sweep += step
        spec steps += 1
      }
    } else {
      can_go_on = fits(pivot + direction(angle - before + sweep + step) * arm)
      if can_go_on {
        sweep += step
        spec steps += 1
      }
    }
  }

  Arc { pivot, reach: arm, start: angle - before, sweep }
}
