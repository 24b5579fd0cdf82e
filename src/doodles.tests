// Shapes of every kind for tests to draw, and a slow model of how they blend.
import random { Rng }
import vectors { vec2 }
import ./geometry { Point }
import ./image { Grid, Image, Rgb }
import ./sampling { Figure }
import ./shapes { Layer, Shape }

pub const grid = Grid { width: 29, height: 19 }

pub type Kind = ellipse | polygon | line
pub type Path = scribble | walk | laps
pub type Corners = Int where 2 <= it <= 24

// Corners fall on whole numbers, on quarters or anywhere, and may be far outside the picture.
pub table Spacing | step: F64 | spread: F64 {
  whole           | 1.0       | 20.0
  quarters        | 0.25      | 20.0
  fine            | 0.001     | 20.0
  vast            | 0.1       | 900_000.0
}

pub data Doodle { kind: Kind, path: Path, corners: Corners, spacing: Spacing, seed: u32 }

pub fn Doodle.shape(self) -> Shape {
  var rng = random.new(@seed)
  middle = vec2(29.0 * rng.float(), 19.0 * rng.float())
  var points = List<Point>(), at = middle
  for corner in 0..@corners {
    spread = if rng.below(3) == 0 { @spacing.spread } else { 20.0 }
    at = match @path {
      :scribble => middle + offset(edit rng) * spread
      :walk => at + offset(edit rng) * 4.0
      :laps => middle + vec2(F64(corner).cos(), F64(corner).sin()) * (spread * rng.float())
    }

    points.push(at.map(number => (number / @spacing.step).round() * @spacing.step))
  }

  match @kind {
    :ellipse => Shape(:ellipse(points[0], vec2(size(edit rng), size(edit rng))))
    :polygon => Shape(:polygon(points))
    :line => Shape(:line(points, size(edit rng)))
  }
}

fn offset(edit rng: Rng) -> Point { vec2(2.0 * rng.float() - 1.0, 2.0 * rng.float() - 1.0) }

// From a hairline to most of the picture.
fn size(edit rng: Rng) -> F64 { 0.01 + 16.0 * rng.float().powi(3) }

// Blends every whole layer over every pixel, the first one lowest, and closes no seams.
pub fn plainly_blended(picture: Grid, background: Rgb, layers: [Layer]) -> Image {
  pixels = List.filled_by(picture.area(), at => {
    var color = background
    for layer in layers {
      color = color.under(layer.color, layer.shape.coverage(at % picture.width, at / picture.width))
    }

    color
  })

  Image { grid: picture, pixels }
}
