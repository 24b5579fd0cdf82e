import ./board
import ./image

const black = Rgb { red: 0, green: 0, blue: 0 }
const white = Rgb { red: 255, green: 255, blue: 255 }

fn at(x: F64, y: F64) -> Point { vec2(x, y) }

// Draws a shape on 7 by 5 pixels, with # for a full pixel and + for a partly tinted one.
fn sketch(shape: Shape) -> Text {
  picture = board.blend_layers(Grid { width: 7, height: 5 }, white, [Layer { shape, color: black }])
  marks = picture.pixels.map(p => if p == black { "#" } else if p == white { "." } else { "+" })
  marks.chunks(7).map(row => row.join("")).join(" ")
}

test "a rectangle on whole numbers has sharp edges" {
  expect sketch(Shape.rectangle(at(1, 1), at(3, 2))) == "....... .###... .###... ....... ......."
}

test "a circle has smooth edges" {
  expect sketch(Shape(:ellipse(at(3.5, 2.5), at(2, 2))))
    == "..+++.. .+###+. .+###+. .+###+. ..+++.."
}

test "a polygon is the same whichever way around its corners go" {
  corners: List<Point> = [at(0, 0), at(5, 0), at(0, 5)]
  expected = "####+.. ###+... ##+.... #+..... +......"
  expect sketch(Shape(:polygon(corners))) == expected
  expect sketch(Shape(:polygon(corners.reversed()))) == expected
}

test "a line follows its points, even if one is repeated" {
  points: List<Point> = [at(0.5, 0.5), at(4.5, 0.5), at(4.5, 0.5), at(4.5, 3.5)]
  expect sketch(Shape(:line(points, 1.0))) == "#####.. ....#.. ....#.. ....#.. ......."
}

test "a star drawn in one line has no hole" {
  star = Shape(:polygon([at(50, 0), at(80, 90), at(2, 35), at(98, 35), at(20, 90)]))
  expect star.coverage(50, 50) == image.full_opacity
  expect star.coverage(50, 85) == 0
}

test "a star drawn in one line has no cracks where its edges cross its body" {
  star = Shape(:polygon([at(50, 0), at(80, 90), at(2, 35), at(98, 35), at(20, 90)]))
  expect star.coverage(each(25..75), 45) == image.full_opacity
  expect star.coverage(each(36..64), 60) == image.full_opacity
}

test "a ring drawn as one polygon keeps its hole, and shows no join" {
  outside: List<Point> = [at(0, 0), at(7, 0), at(7, 5), at(0, 5), at(0, 0)]
  hole: List<Point> = [at(2, 2), at(2, 3), at(5, 3), at(5, 2), at(2, 2)]
  expect sketch(Shape(:polygon(outside + hole))) == "####### ####### ##...## ####### #######"
}

test "a line that comes back beside itself leaves no crack, unless there's a gap" {
  (back, expected) = each(
    (4.0, "####### ####### ####### ####### #######"),
    (5.0, "####### ####### +++++++ +++++++ #######"),
  )
  points: List<Point> = [at(-9, 1), at(19, 1), at(19, back), at(-9, back)]
  expect sketch(Shape(:line(points, 3.0))) == expected
}

test "shapes are cut off at the frame" {
  expect sketch(Shape.rectangle(at(5, -9), at(90, 10))) == ".....## ....... ....... ....... ......."
  expect not sketch(Shape.rectangle(at(-20, -20), at(5, 5))).contains("#")
}

type Eighths = Int where 1 <= it <= 128

// A box that was too tight would leave part of a region unprotected.
test "the box around a shape cuts off no pixel whose center is inside it" (numbers: [Eighths; 7]) {
  n = numbers.map(eighths => F64(eighths) / 8.0)
  points: List<Point> = [at(n[0], n[1]), at(n[2], n[3]), at(n[4], n[5])]
  outline = each(Outline.ellipse(points[0], points[1]), :polygon(points), :line(points, n[6]))
  shape = Shape(outline)
  for y in -16..32 {
    for x in -16..32 {
      if shape.distance(geometry.center_of(x, y)) <= 0.0 { expect shape.coverage(x, y) >= 128 }
    }
  }
}

type Side = Int where 1 <= it <= 12
type Share = Int where 0 <= it <= 64

// However its edges cross, touch or double back, a polygon that holds just a box looks like one.
test "a scribble inside a box is painted just as the box is" (
  width: Side,
  height: Side,
  scribble: List<(Share, Share)>,
) {
  (right, bottom) = (F64(width), F64(height))
  var corners: List<Point> = [at(0, 0)]
  for (across, down) in scribble.first_items(7) {
    corners.push(at(right * F64(across) / 64.0, bottom * F64(down) / 64.0))
  }

  // Eight corners wind at most three times the other way, so four laps leave no hole.
  for _ in 0..4 {
    corners.append([at(0, 0), at(right, 0), at(right, bottom), at(0, bottom)])
  }

  shape = Shape(:polygon(corners))
  for y in -2..14 {
    for x in -2..14 {
      is_inside = 0 <= x < width and 0 <= y < height
      expect shape.coverage(x, y) == if is_inside { image.full_opacity } else { 0 }
    }
  }
}

// In sixteenths of a line's width.
type Spacing = Int where 8 <= it <= 16

test "a line that shades an area with no gaps paints it solid" (
  eighths: Eighths,
  spacing: Spacing,
  offset: Share,
  degrees: u8,
) {
  width = 0.5 + F64(eighths) / 8.0
  angle = F64(degrees).to_radians()
  (along, across) = (at(angle.cos(), angle.sin()), at(-angle.sin(), angle.cos()))

  // The runs go back and forth over all that's within 10 pixels of the origin.
  var points = List<Point>(), side = -12.0 - F64(offset) / 64.0, end = 12.0
  loop {
    points.append([across * side - along * end, across * side + along * end])
    if side > 10.0 { break }
    side += width * F64(spacing) / 16.0
    end = -end
  }

  shape = Shape(:line(points, width))
  for y in -4..4 {
    for x in -4..4 { expect shape.coverage(x, y) == image.full_opacity }
  }
}
