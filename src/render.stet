// How a frame looks: the picture, the grout on it, and the sponge above both.
import parallel
import shading
import vectors { vec2 }
import ./arcs
import ./geometry { Point }
import ./image { Grid, Image, Opacity, Rgb, full_opacity }
import ./motion { Pose }
import ./sponge { Sponge }
import ./wall { Coat, Wall, opaque }

const black = Rgb { red: 0, green: 0, blue: 0 }
const grout_shade = Rgb { red: 128, green: 122, blue: 112 }
const grout_light = Rgb { red: 232, green: 227, blue: 216 }
const foam = Rgb { red: 250, green: 200, blue: 58 }
const soiled_foam = Rgb { red: 176, green: 168, blue: 150 }
const pore = Rgb { red: 104, green: 66, blue: 18 }

// `pose` is none when the sponge is put away.
pub fn draw(picture: Image, wall: Wall, sponge: Sponge, pose: Pose?) -> Image {
  require picture.grid == wall.grid
  claim result.grid == picture.grid
  claim every pixel in 0..result.pixels.size {
    if wall.grout[pixel] >= opaque {
      result.pixels[pixel] == hidden_color(wall, sponge, pose, pixel)
    }
  }

  // A pixel of the picture has no effect on any other.
  claim every pixel in 0..result.pixels.size {
    result.pixels[pixel] == shown_color(picture.pixels[pixel], wall, sponge, pose, pixel)
  }

  claim if pose is none and wall.is_clean() { result.pixels == picture.pixels }

  pixels = parallel.filled_by(picture.pixels.size, pixel => {
    shown_color(picture.pixels[pixel], wall, sponge, pose, pixel)
  })

  Image { grid: picture.grid, pixels }
}

fn shown_color(painted: Rgb, wall: Wall, sponge: Sponge, pose: Pose?, pixel: Size) -> Rgb {
  var color = painted
  units = wall.grout[pixel]
  if units > 0 {
    color = color.under(grout_color(wall, sponge, pixel), grout_opacity(units))
  }

  with_sponge(color, wall, sponge, pose, pixel)
}

// What a covered pixel looks like. It isn't given the picture, so it can't give anything away.
pub fn hidden_color(wall: Wall, sponge: Sponge, pose: Pose?, pixel: Size) -> Rgb {
  with_sponge(grout_color(wall, sponge, pixel), wall, sponge, pose, pixel)
}

// The first few units haze the picture the most.
fn grout_opacity(units: u8) -> Opacity {
  gap = max(0, opaque - Int(units))
  full_opacity - full_opacity * gap * gap / (opaque * opaque)
}

// Grout is sandy, and its ridges are lit from the top left.
fn grout_color(wall: Wall, sponge: Sponge, pixel: Size) -> Rgb {
  width = wall.grid.width
  step = (sponge.radius / 20.0).to_int_clamped(1, width)
  toward_light = max(0, pixel / width - step) * width + max(0, pixel % width - step)
  rise = F64(Int(wall.grout[pixel]) - Int(wall.grout[toward_light]))
  sand = F64(shading.random(pixel)) - 0.5
  thickness = F64(max(wall.grout[pixel], opaque) - opaque) / 155.0
  light = 0.72 - 0.22 * thickness + (rise / 160.0).clamp(-0.3, 0.3) + 0.1 * sand
  grout_shade.under(grout_light, image.opacity(light))
}

fn with_sponge(below: Rgb, wall: Wall, sponge: Sponge, pose: Pose?, pixel: Size) -> Rgb {
  held = pose else return below
  point = geometry.center_of(pixel % wall.grid.width, pixel / wall.grid.width)
  offset = (point - held.at) / sponge.radius
  if offset.max_abs_component() >= motion.out_of_sight { return below }

  // A lifted sponge looks larger, and its shadow is further off and softer.
  from_shadow = (offset - vec2(0.6, 0.8) * (0.12 + 0.3 * held.height)).length()
  shadow = ((1.2 + 0.15 * held.height - from_shadow) / (0.25 + 0.35 * held.height)).clamp(0.0, 1.0)
  shaded = below.under(black, image.opacity(shadow * (0.4 - 0.12 * held.height)))

  scaled = offset / (1.0 + 0.12 * held.height)
  spot = scaled.rotate(arcs.direction(-held.turn))
  inside = 0.97 + 0.13 * noise(spot * 2.6) - spot.length()
  cover = image.opacity(0.5 + inside * sponge.radius)
  shaded.under(foam_color(spot, scaled, inside, wall.sponge_fill()), cover)
}

// Neither the sponge nor its shadow falls on a pixel while it waits for the round.
pub proof fn a_resting_sponge_hides_nothing(painted: Rgb, wall: Wall, sponge: Sponge, pixel: Size) {
  spec pose = motion.resting_pose(sponge, wall.grid)

  require pixel < wall.grid.area(), wall.grout[pixel] == 0

  claim shown_color(painted, wall, sponge, pose, pixel) == painted

  spec point = geometry.center_of(pixel % wall.grid.width, pixel / wall.grid.width)
  prove pixel / wall.grid.width <= wall.grid.height - 1
  prove point.y - pose.at.y <= -2.0 * sponge.radius - 0.25
  prove (point.y - pose.at.y) / sponge.radius <= -2.0
  spec offset = (point - pose.at) / sponge.radius
  prove offset.y <= -2.0
  prove -1e6 <= point.x - pose.at.x <= 1e6
  prove -1e6 <= offset.x <= 1e6
  prove offset.max_abs_component() >= 2.0
}

// `spot` turns with the sponge, and `offset` doesn't. Grout soaks in from the rim as it fills.
fn foam_color(spot: Point, offset: Point, inside: F64, fill: F64) -> Rgb {
  soil = 2.2 * fill - 1.3 * inside - 0.9 * noise(spot * 3.7 + 20.0)
  hole = max(noise(spot * 6.5 + 50.0) - 0.72, noise(spot * 13.0 + 90.0) - 0.76)
  rim = max(0.0, 1.0 - inside / 0.3)
  foam
    .under(soiled_foam, image.opacity(min(soil, 0.85)))
    .under(pore, image.opacity(min(hole * 6.0, 0.6)))
    .under(black, image.opacity(0.06 + 0.1 * (offset.x + offset.y) + 0.22 * rim * rim))
}

// Returns the grout that a round begins with, in overlapping sweeps of a trowel.
pub fn troweled_coat(grid: Grid, sponge: Sponge) -> List<Coat> {
  claim result.size == grid.area()

  List.filled_by(grid.area(), pixel => {
    spot = geometry.center_of(pixel % grid.width, pixel / grid.width) / sponge.radius
    sweep = (spot - vec2(3.0, 17.0)).length() / 1.7 + 1.6 * noise(spot * 0.3)
    ridge = (sweep - sweep.floor()) * noise(spot * 0.55 + 30.0)
    u8((150.0 + 55.0 * ridge + 45.0 * noise(spot * 0.8 + 60.0)).to_int_clamped(opaque, 255))
  })
}

fn noise(at: Point) -> F64 { F64(shading.noise(at.to_f32())) }
