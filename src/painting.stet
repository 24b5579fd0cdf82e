// Paints a scene's picture. It's split into ever smaller boxes, each with just the edges that come
// near it, so the work goes by the outlines' length, and not by their corners times their area.
import ./crops { Crop, Croppable }
import ./image { Grid, Image, Rect, Rgb }
import ./sampling { Figure }
import ./seams
import ./shapes { Layer }

// The cores share this many bands of rows.
const bands = 16

// Paints the layers over the background, the first one lowest.
pub fn paint(grid: Grid, background: Rgb, layers: [Layer]) -> Image {
  claim result.grid == grid

  var pixels = List.filled(grid.area(), background)
  pixels.parallel_chunks(grid.height.ceil_div(bands) * grid.width, (first, edit band) => {
    box = Rect {
      left: 0,
      top: first / grid.width,
      width: grid.width,
      height: band.size / grid.width,
    }

    paint_box(box, background, layers, (x, y, color) => band[y * grid.width + x - first] = color)
  })

  Image { grid, pixels }
}

fn paint_box<T: Croppable>(box: Rect, background: Rgb, layers: [Layer<T>], put: fn(Int, Int, Rgb)) {
  var ground = background, near = List<Layer<Crop>>()
  for layer in layers {
    match layer.shape.part_in(box) {
      :clear => {}
      :solid => {
        ground = layer.color
        near.clear()
      }
      :edge(crop) => near.push(Layer { shape: crop, color: layer.color })
    }
  }

  if not near.is_empty() and box.halves() is some(halves) {
    for half in halves { paint_box(half, ground, near, put) }
    return
  }

  for y in box.top..box.top + box.height {
    for x in box.left..box.left + box.width { put(x, y, color_at(x, y, ground, near)) }
  }
}

inline fn color_at<T: Figure>(x: Int, y: Int, background: Rgb, layers: [Layer<T>]) -> Rgb {
  // The layers from `first_partial` on are above any that fills the pixel.
  var color = background, first_partial = 0, is_on_an_edge = false
  for at, layer in layers {
    opacity = layer.shape.coverage(x, y)
    if opacity == 0 { continue }
    color = color.under(layer.color, opacity)
    is_on_an_edge = opacity < image.full_opacity
    if not is_on_an_edge { first_partial = at + 1 }
  }

  partial = layers[first_partial..]
  if is_on_an_edge and partial.size > 1 {
    seams.closed_color(x, y, partial) else color
  } else {
    color
  }
}
