// What a round sponge does to the grout that it's pressed on.
import shading
import vectors { vec2 }
import ./arcs { Arc, Radius }
import ./geometry { Point }
import ./image { Grid }
import ./wall { Wall }

// The sponge holds this much of its capacity without leaving a trace.
pub const smear_free_fill = 0.3

// The units that a full sponge leaves on an average pixel.
const full_smear = 210.0

// A wet sponge takes up any film that's thinner, so no stroke is spent on grout nobody can see.
const thinnest_film = 8

// `rim` is the outer part of the radius, where the sponge presses less and less. A light touch
// leaves a soft edge, and a firm one is for wiping close to what's protected.
pub table Touch | rim: F64 {
  light         | 0.22
  firm          | 0.03
}

pub data Sponge { radius: Radius }

// A sponge is sized to the picture, so a round looks much the same at any resolution.
pub fn Sponge.for_picture(grid: Grid) -> Sponge {
  Sponge { radius: max(3.0, F64(grid.area()).sqrt() / 14.0) }
}

// This is enough for about two long strokes through fresh grout.
pub fn Sponge.capacity(self) -> Int {
  (7000.0 * @radius * @radius).to_int() else panic("a sponge is no larger than its picture")
}

// One small step of a stroke. `from` is none when the sponge first comes down.
pub data Contact { arc: Arc, touch: Touch, from: Point?, to: Point }

// Wipes the pixels that the sponge has newly reached, and leaves its smear on them.
pub fn Sponge.press(self, edit wall: Wall, contact: Contact) {
  claim wall.stage == old wall.stage and wall.releases == old wall.releases
  claim wall.grid == old wall.grid and wall.spread == old wall.spread
  claim wall.rinsed == old wall.rinsed and wall.capacity == old wall.capacity
  claim if old wall.is_clean() { wall.is_clean() }

  // The points end when the picture is clean, so the rest of that stroke mustn't smear it again.
  if wall.on_picture() == 0 { return }

  start = contact.arc.at(0.0)
  smear = smear_at(wall.sponge_fill())
  corner = vec2(@radius, @radius)
  (left, top) = geometry.nearest_pixel(wall.grid, contact.to - corner)
  (right, bottom) = geometry.nearest_pixel(wall.grid, contact.to + corner)
  for y in top..=bottom {
    for x in left..=right {
      point = geometry.center_of(x, y)
      before = if contact.from is some(from) { @pressure(point - from, contact.touch) } else { 0.0 }
      if before == 1.0 { continue }
      now = @pressure(point - contact.to, contact.touch)
      if now <= before { continue }

      // Over a stroke, these shares add up to the greatest pressure that the pixel felt.
      share = (now - before) / (1.0 - before)
      pixel = y * wall.grid.width + x
      had = F64(wall.grout[pixel])
      target = if smear > 0.0 {
        smear * @streak(point - contact.arc.pivot, point - start)
      } else {
        0.0
      }

      units = u8((had + (target - had) * share).round().to_int_clamped(0, 255))
      wall.exchange(pixel, if units < thinnest_film { 0 } else { units })
    }
  }
}

// Returns 1 under the body of the sponge, falling to 0 at its edge.
pub fn Sponge.pressure(self, offset: Point, touch: Touch) -> F64 {
  ((1.0 - offset.length() / @radius) / touch.rim).clamp(0.0, 1.0)
}

fn smear_at(fill: F64) -> F64 {
  excess = max(0.0, fill - smear_free_fill) / (1.0 - smear_free_fill)
  full_smear * excess * excess
}

// Each pore drags its own trail, so a smear is thick or thin by its distance from the pivot.
fn Sponge.streak(self, from_pivot: Point, from_start: Point) -> F64 {
  lane = F32(from_pivot.length() / @radius)
  along = F32(from_start.length() / @radius)
  broad = shading.noise(shading.vec2(lane * 3.5, along * 0.25))
  fine = shading.noise(shading.vec2(lane * 13.0, along * 0.5 + 40.0))
  F64(0.15 + 3.2 * broad * (0.15 + 0.7 * fine))
}
