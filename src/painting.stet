// Paints a scene's picture. It's split into ever smaller boxes, each with just the edges that come
// near it, so the work goes by how long the outlines are, and not by their corners times their
// area.
import ./image { Grid, Image, Rect, Rgb }
import ./seams
import ./shapes { Layer }

// Paints the layers over the background, the first one lowest.
pub fn paint(grid: Grid, background: Rgb, layers: [Layer]) -> Image {
  claim result.grid == grid

  var pixels = List.filled(grid.area(), background)
  whole = Rect { left: 0, top: 0, width: grid.width, height: grid.height }
  paint_box(edit pixels[..], grid, whole, background, layers)
  Image { grid, pixels }
}

fn paint_box(edit pixels: [Rgb], grid: Grid, box: Rect, background: Rgb, layers: [Layer]) {
  var ground = background, near = List<Layer>()
  for layer in layers {
    match layer.shape.part_in(box) {
      :clear => {}
      :solid => {
        ground = layer.color
        near.clear()
      }
      :edge(shape) => near.push(Layer { shape, color: layer.color })
    }
  }

  if not near.is_empty() and box.halves() is some(halves) {
    for half in halves { paint_box(edit pixels, grid, half, ground, near) }
    return
  }

  for y in box.top..box.top + box.height {
    for x in box.left..box.left + box.width {
      pixels[y * grid.width + x] = color_at(x, y, ground, near)
    }
  }
}

fn color_at(x: Int, y: Int, background: Rgb, layers: [Layer]) -> Rgb {
  // The layers from `first_partial` on are above any that fills the pixel.
  var color = background, first_partial = 0, is_on_an_edge = false
  for at, layer in layers {
    opacity = layer.shape.coverage(x, y)
    if opacity == 0 { continue }
    color = color.under(layer.color, opacity)
    is_on_an_edge = opacity < image.full_opacity
    if not is_on_an_edge { first_partial = at + 1 }
  }

  partial = layers[first_partial..]
  if is_on_an_edge and partial.size > 1 {
    seams.closed_color(x, y, partial) else color
  } else {
    color
  }
}
