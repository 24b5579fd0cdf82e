// The color of a pixel that no one shape fills, but that several cover together. Blending each over
// the last would let some of what's under them all show through, as a seam.
import math { tau }
import vectors { vec2 }
import ./geometry { Point }
import ./image { Rgb }
import ./sampling { Figure }
import ./shapes { Layer }

// The samples stop this far from the center, so that a shape that only borders the pixel has none.
const reach = 0.499

// A shape that comes this near to a pixel's center tints it.
const tinting_reach = 0.498

// Where a pixel is sampled, from its center. The square of samples is close enough to find any slit
// of a quarter of a pixel. The ring leaves only the corners to shapes that don't tint the pixel.
// The outermost come first, since a gap is likeliest there.
const samples: List<Point> =
  (square_of_samples(7) + ring_of_samples(32)).sorted_by(offset => -offset.length())

fn square_of_samples(side: Size) -> List<Point> {
  step = 2.0 * reach / F64(side - 1)
  List.filled_by(side * side, at => vec2(F64(at % side), F64(at / side)) * step - reach)
}

fn ring_of_samples(count: Size) -> List<Point> {
  List.filled_by(count, at => {
    angle = tau * F64(at) / F64(count)
    vec2(angle.cos(), angle.sin()) * tinting_reach
  })
}

// How some layers cover a pixel.
type Cover =
  | gap                       // What's under them really does show.
  | one_shape                 // This is only that shape's smoothed edge.
  | seam(on_top: List<Size>)  // These are the layers that are on top at some sample.

// Returns none if the pixel has no seam, and so is blended as usual.
pub inline fn closed_color<T: Figure>(x: Int, y: Int, layers: [Layer<T>]) -> Rgb? {
  match cover_of(x, y, layers) {
    :gap | :one_shape => none
    :seam(on_top) => blend_without_ground(x, y, layers, on_top)
  }
}

// This and its callers are `inline` for speed, since they run for each pixel on an edge.
inline fn cover_of<T: Figure>(x: Int, y: Int, layers: [Layer<T>]) -> Cover {
  center = geometry.center_of(x, y)
  var on_top = List<Size>()
  for offset in samples {
    top = layers.find_last_where(layer => layer.shape.holds(center + offset)) else return :gap
    on_top.push_unique(top)
  }

  is_alone = on_top.size == 1 and layers.count(layer => layer.shape.coverage(x, y) > 0) == 1
  if is_alone { :one_shape } else { :seam(on_top) }
}

// The lowest layer that shows is taken to run on under the others, which are blended over it as
// usual. One that only covers a corner has helped to close the seam, but adds no color.
fn blend_without_ground<T: Figure>(x: Int, y: Int, layers: [Layer<T>], on_top: [Size]) -> Rgb {
  center = geometry.center_of(x, y)
  lowest = on_top.min() else panic("there are samples")
  var color: Rgb? = none
  for at in lowest..layers.size {
    layer = layers[at]
    opacity = layer.shape.coverage(x, y)
    shows = opacity > 0 and (on_top.has(at) or is_in_view(layer, center, layers[at + 1..]))
    if shows {
      color = if color is some(below) { below.under(layer.color, opacity) } else { layer.color }
    }
  }

  color else panic("the layer that's on top at the pixel's center tints it")
}

// A layer that's on top at no sample may be painted over, or may only be thin enough to pass
// between them. In that case it's nearer to one of them than any layer above it is.
fn is_in_view<T: Figure>(layer: Layer<T>, center: Point, above: [Layer<T>]) -> Bool {
  offset =
    samples.min_by(each => layer.shape.distance(center + each)) else panic("there are samples")
  point = center + offset
  gap = max(layer.shape.distance(point), 0.0) + geometry.hair
  above.all(other => other.shape.distance(point) > gap)
}
