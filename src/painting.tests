import math { tau }
import random { Rng }
import vectors { vec2 }
import ./doodles { Doodle, grid, plainly_blended }
import ./geometry
import ./shapes { Shape }

test "painting by boxes gives what measuring from each pixel to each edge does" (
  background: Rgb,
  drawn: List<(Doodle, Rgb)>,
) {
  layers = drawn.first_items(3).map(((doodle, color)) => Layer { shape: doodle.shape(), color })
  blended = plainly_blended(grid, background, layers)
  for at, pixel in paint(grid, background, layers).pixels {
    (x, y) = (at % grid.width, at / grid.width)
    expect pixel == color_at(x, y, background, layers)

    // A seam takes two shapes.
    is_shared =
      layers.count(layer => layer.shape.distance(geometry.center_of(x, y)).abs() < 0.71) > 1
    expect is_shared or pixel == blended.pixels[at]
  }
}

const green = Rgb { red: 0, green: 255, blue: 0 }

// Triangles that tile more than the picture, in any order, and in colors that have no green.
fn mosaic(side: F64, step: F64, edit rng: Rng) -> List<Layer> {
  count = (30.0 / side).ceil().to_int_clamped(1, 30) + 2
  corners = List.filled_by((count + 1) * (count + 1), at => {
    place =
      vec2(F64(at % (count + 1)) + 0.3 * rng.float(), F64(at / (count + 1)) + 0.3 * rng.float())
    ((place - 0.5) * side).map(number => (number / step).round() * step)
  })

  var tiles = List<Layer>()
  for cell in 0..count * count {
    first = cell + cell / count
    for other in [first + 1, first + count + 1] {
      shape = Shape(:polygon([corners[first], corners[other], corners[first + count + 2]]))
      color = Rgb { red: u8(rng.below(256)), green: 0, blue: u8(rng.below(256)) }
      tiles.push(Layer { shape, color })
    }
  }

  rng.shuffle(edit tiles)
  tiles
}

type Side = Int where 3 <= it <= 12

test "nothing shows through a mosaic, nor does a tile that was painted over" (
  side: Side,
  below: Doodle,
  seed: u32,
) {
  set_time_limit(120s)
  var rng = random.new(seed)
  tiles = mosaic(F64(side), each(0.5, 0.001), edit rng)
  picture = paint(grid, Rgb { red: 9, green: 0, blue: 9 }, tiles)
  expect paint(grid, green, [Layer { shape: below.shape(), color: green }] + tiles) == picture

  var repainted = List<Layer>()
  for tile in tiles { repainted.append([Layer { ..tile, color: green }, tile]) }
  expect paint(grid, green, repainted).pixels.all(pixel => pixel.green == 0)
}

test "a hairline stays in view where it crosses a seam, unless it was painted over" {
  (red, blue) = (Rgb { red: 255, green: 0, blue: 0 }, Rgb { red: 0, green: 0, blue: 255 })
  left = Layer { shape: Shape.rectangle(vec2(-1, -1), vec2(1.5, 3)), color: red }
  right = Layer { shape: Shape.rectangle(vec2(0.5, -1), vec2(2, 3)), color: blue }
  hairline = Layer { shape: Shape.rectangle(vec2(0.22, -1), vec2(0.02, 3)), color: green }
  expect color_at(0, 0, green, [left, right, hairline]).green > 0
  expect color_at(0, 0, green, [left, hairline, right]).green > 0
  expect color_at(0, 0, green, [right, hairline, left]).green == 0
  expect color_at(0, 0, green, [hairline, right, left]).green == 0
}

type Share = Int where 0 <= it <= 64

// The wedges are as thin as you like, so some cover a corner of a pixel that they don't tint.
test "nothing shows through wedges that meet at a point" (x: Share, y: Share, turns: List<u8>) {
  hub = vec2(3.0 + F64(x) / 64.0, 3.0 + F64(y) / 64.0)
  angles =
    (turns.first_items(9).map(turn => F64(turn)) + [0.0, 90.0, 180.0, 256.0]).sorted_by(a => a)
  rim = angles.map(
    angle => hub + vec2((angle * tau / 256.0).cos(), (angle * tau / 256.0).sin()) * 30.0
  )
  wedges = List.filled_by(rim.size - 1, at => Layer {
    shape: Shape(:polygon([hub, rim[at], rim[at + 1]])),
    color: Rgb { red: u8(20 * at), green: 0, blue: 0 },
  })

  expect paint(Grid { width: 7, height: 7 }, green, wedges).pixels.all(pixel => pixel.green == 0)
}

type Eighths = Int where 2 <= it <= 7

// Four rectangles reach into a pixel, one from each corner, by so many eighths across and down.
// Counting in eighths says exactly what's covered, with none of the painter's geometry.
test "a covered pixel hides the background, and one with a gap of a quarter keeps its color" (
  reaches: [(Eighths, Eighths); 4],
  seed: u32,
) {
  var slabs = List.filled_by(4, at => Rect {
    left: if at % 2 == 0 { reaches[at].0 - 16 } else { 8 - reaches[at].0 },
    top: if at / 2 == 0 { reaches[at].1 - 16 } else { 8 - reaches[at].1 },
    width: 16,
    height: 16,
  })

  var rng = random.new(seed)
  rng.shuffle(edit slabs)
  layers = slabs.map(slab => Layer {
    shape: Shape.rectangle(vec2(F64(slab.left), F64(slab.top)) / 8.0, vec2(2.0, 2.0)),
    color: Rgb { red: u8(rng.below(256)), green: 0, blue: 0 },
  })

  one = Grid { width: 1, height: 1 }
  picture = paint(one, green, layers)
  cells = List.filled_by(64, cell => cell)
  if not cells.any(cell => is_gap(slabs, cell, 1)) { expect picture.pixels[0].green == 0 }
  if cells.any(cell => is_gap(slabs, cell, 2)) {
    expect picture == plainly_blended(one, green, layers)
  }
}

// No slab touches the square that begins at this one of a pixel's 8 by 8 cells.
fn is_gap(slabs: [Rect], cell: Int, side: Int) -> Bool {
  not slabs.any(slab => {
    -side < cell % 8 - slab.left < slab.width and -side < cell / 8 - slab.top < slab.height
  })
}

// A region only hides the pixels that its shape tints, so any other would give its color away.
test "a shape's color reaches no pixel that it doesn't tint" (
  side: Side,
  extra: Doodle,
  seed: u32,
) {
  set_time_limit(120s)
  var rng = random.new(seed)
  var layers = mosaic(F64(side), 0.001, edit rng)
  layers.insert(rng.below(layers.size), Layer { shape: extra.shape(), color: green })
  picture = paint(grid, green, layers)
  var recolored = List<Shape>()
  for edit layer in layers {
    if rng.below(4) > 0 { continue }
    layer.color = Rgb { red: 255, green: 255, blue: 255 }
    recolored.push(layer.shape)
  }

  for at, pixel in paint(grid, green, layers).pixels {
    expect pixel == picture.pixels[at]
      or recolored.any(shape => shape.coverage(at % grid.width, at / grid.width) > 0)
  }
}

test "a shape that's just across a slit from another changes no pixel that it doesn't tint" (
  gap: Share,
  degrees: u8,
) {
  along = vec2(F64(degrees).to_radians().cos(), F64(degrees).to_radians().sin()) * 50.0
  sides = [-5.0, 5.0 + F64(gap + 1) / 200.0].map(offset => {
    middle = vec2(14.0, 9.0) + along.perpendicular() * (offset / 50.0)
    shape = Shape(:line([middle - along, middle + along], 10.0))
    Layer { shape, color: Rgb { red: 0, green: 0, blue: 0 } }
  })

  (alone, both) = (paint(grid, green, sides[..1]), paint(grid, green, sides))
  for at, pixel in both.pixels {
    expect pixel == alone.pixels[at]
      or sides[1].shape.coverage(at % grid.width, at / grid.width) > 0
  }
}
