// Paints a scene's picture. It's split into ever smaller boxes, each with just the edges that come
// near it, so the work goes by the outlines' length, and not by their corners times their area.
import ./crops { Crop, Croppable }
import ./image { Grid, Image, Rect, Rgb }
import ./sampling { Figure }
import ./seams
import ./shapes { Layer }

// The cores share this many bands of rows.
const bands = 16

// Paints the layers over the background, the first one lowest.
pub fn paint(grid: Grid, background: Rgb, layers: [Layer]) -> Image {
  claim result.grid == grid

  var pixels = List.filled(grid.area(), background)
  pixels.parallel_chunks(grid.height.ceil_div(bands) * grid.width, (first, edit band) => {
    box = Rect {
      left: 0,
      top: first / grid.width,
      width: grid.width,
      height: band.size / grid.width,
    }

    paint_box(box, background, layers, (x, y, color) => band[y * grid.width + x - first] = color)
  })

  Image { grid, pixels }
}

// `layers` are whole at first, and cropped to each box from there on.
fn paint_box<T: Croppable>(box: Rect, background: Rgb, layers: [Layer<T>], put: fn(Int, Int, Rgb)) {
  var ground = background, near = List<Layer<Crop>>()
  for layer in layers {
    match layer.shape.part_in(box) {
      :clear => {}
      :solid => {
        ground = layer.color
        near.clear()
      }
      :edge(crop) => near.push(Layer { shape: crop, color: layer.color })
    }
  }

  if near.is_empty() {
    fill(box, put, (_, _) => ground)
  } else if box.halves() is some(halves) {
    for half in halves { paint_box(half, ground, near, put) }
  } else {
    fill(box, put, (x, y) => color_at(x, y, ground, near))
  }
}

fn fill(box: Rect, put: fn(Int, Int, Rgb), color_of: fn(Int, Int) -> Rgb) {
  for y in box.top..box.top + box.height {
    for x in box.left..box.left + box.width { put(x, y, color_of(x, y)) }
  }
}

// Blends the layers at one pixel, and closes any seam between them.
inline fn color_at<T: Figure>(x: Int, y: Int, background: Rgb, layers: [Layer<T>]) -> Rgb {
  // The layers from `first_partial` on are above any that fills the pixel.
  var blended = background, first_partial = 0, is_top_tint_partial = false
  for at, layer in layers {
    opacity = layer.shape.coverage(x, y)
    if opacity == 0 { continue }
    blended = blended.under(layer.color, opacity)
    is_top_tint_partial = opacity < image.full_opacity
    if not is_top_tint_partial { first_partial = at + 1 }
  }

  partial = layers[first_partial..]
  may_have_seam = is_top_tint_partial and partial.size > 1
  if may_have_seam { seams.closed_color(x, y, partial) else blended } else { blended }
}
