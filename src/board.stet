// How the board under the picture looks. It's given only what it shows, so it can't leak the rest.
import vectors { vec2 }
import ./image { Grid, Image, Rect, Rgb }
import ./lettering
import ./sampling { Figure }
import ./schedule { Frame }
import ./shapes { Layer, Shape }

pub const background = Rgb { red: 16, green: 20, blue: 30 }
const light = Rgb { red: 248, green: 248, blue: 242 }
const red = Rgb { red: 255, green: 64, blue: 56 }
const empty_bar = Rgb { red: 56, green: 66, blue: 86 }
const filled_bar = Rgb { red: 72, green: 176, blue: 255 }
const mark_color = Rgb { red: 250, green: 200, blue: 58 }

pub type Board = score(Score) | answer(Text)

// The bar goes from frame 0 to `last_frame`.
pub data Score {
  points: Int,
  is_warning: Bool,
  frame: Frame,
  last_frame: Frame,
  marks: List<Frame>,
}

pub fn Board.image(self, grid: Grid) -> Image {
  claim result.grid == grid

  digits = band(grid, 3, 27)
  layers = match self {
    :score(score) => {
      color = if score.is_warning { red } else { light }
      lettering.write("{score.points}", digits, color) + score.bar(grid)
    }
    :answer(text) => {
      lettering.write(text, Rect { ..digits, top: (grid.height - digits.height) / 2 }, light)
    }
  }

  blend_layers(grid, background, layers)
}

// Blends each layer over the last, the first one lowest. Unlike a scene's painter, this closes no
// seams, so a letter keeps its joins. It measures from each pixel to each edge, which suits only a
// few small shapes.
pub fn blend_layers(grid: Grid, ground: Rgb, layers: [Layer]) -> Image {
  claim result.grid == grid

  var pixels = List.filled(grid.area(), ground)
  for layer in layers {
    box = layer.shape.box_in(grid)
    for y in box.top..box.top + box.height {
      for x in box.left..box.left + box.width {
        edit pixel = pixels[y * grid.width + x]
        pixel = pixel.under(layer.color, layer.shape.coverage(x, y))
      }
    }
  }

  Image { grid, pixels }
}

// The marks stand out above and below the bar, and are drawn last so that it never hides one.
fn Score.bar(self, grid: Grid) -> List<Layer> {
  bar = band(grid, 32, 36)
  filled = Rect { ..bar, width: @distance_to(@frame, bar) }
  mark = Rect { ..band(grid, 30, 38), width: 2 * (grid.height / 30) }
  var layers: List<Layer> = [block(bar, empty_bar), block(filled, filled_bar)]
  for frame in @marks {
    left = bar.left + @distance_to(frame, bar) - mark.width / 2
    layers.push(block(Rect { ..mark, left }, mark_color))
  }

  layers
}

fn Score.distance_to(self, frame: Frame, bar: Rect) -> Int { bar.width * frame / @last_frame }

// A box across the board, inside its margins. Its edges are given in fortieths of the height.
fn band(grid: Grid, from: Int, to: Int) -> Rect {
  margin = grid.width / 32
  Rect {
    left: margin,
    top: grid.height * from / 40,
    width: grid.width - 2 * margin,
    height: grid.height * to / 40 - grid.height * from / 40,
  }
}

fn block(box: Rect, color: Rgb) -> Layer {
  (corner, size) = (vec2(F64(box.left), F64(box.top)), vec2(F64(box.width), F64(box.height)))
  Layer { shape: Shape.rectangle(corner, size), color }
}
