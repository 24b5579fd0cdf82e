// Capitals, digits and a few signs, drawn with a round pen so that they're smooth at any size.
import vectors { vec2 }
import ./geometry { Point }
import ./image { Rect, Rgb }
import ./shapes { Layer, Shape }

// These are in the units of the paths below, where the pen's center goes from 0 down to 12.
const pen = 2.2
const full_height = 12.0 + pen
const letter_gap = 2.2
const space_width = 2.6

// A path has strokes between semicolons, and each stroke joins its points, which begin at x = 0. A
// point after ~ is a corner that the pen curves inside of. All digits have the same width, so that
// the points keep their place as they fall.
table path_of(character: u8) -> Str {
  'A'  => "0,12 4.2,0 8.4,12; 1.3,8.5 7.1,8.5"
  'B'  => "0,5.7 3.6,5.7 ~6.5,5.7 6.5,2.8 ~6.5,0 3.6,0 0,0 0,12 3.8,12 ~7,12 7,8.8 ~7,5.7 3.6,5.7"
  'C'  => "7.4,1.8 ~6.4,0 4.2,0 ~0,0 0,6 ~0,12 4.2,12 ~6.4,12 7.4,10.2"
  'D'  => "0,0 0,12 2.8,12 ~7.4,12 7.4,6 ~7.4,0 2.8,0 0,0"
  'E'  => "6.2,0 0,0 0,12 6.2,12; 0,5.8 5.2,5.8"
  'F'  => "6.2,0 0,0 0,12; 0,6 5.2,6"
  'G'  => "7.4,1.6 ~6.4,0 4.2,0 ~0,0 0,6 ~0,12 4.2,12 ~7.8,12 7.8,8.4 7.8,6.4 4.4,6.4"
  'H'  => "0,0 0,12; 7.2,0 7.2,12; 0,5.8 7.2,5.8"
  'I'  => "0,0 3.6,0; 1.8,0 1.8,12; 0,12 3.6,12"
  'J'  => "5.8,0 5.8,8.6 ~5.8,12 2.8,12 ~0.4,12 0,9.6"
  'K'  => "0,0 0,12; 6.8,0 0,7.6; 2.4,5.2 7.2,12"
  'L'  => "0,0 0,12 6,12"
  'M'  => "0,12 0,0 4.7,9 9.4,0 9.4,12"
  'N'  => "0,12 0,0 7.4,12 7.4,0"
  'O'  => "4.3,0 ~0,0 0,6 ~0,12 4.3,12 ~8.6,12 8.6,6 ~8.6,0 4.3,0"
  'P'  => "0,12 0,0 3.4,0 ~6.8,0 6.8,3.4 ~6.8,6.8 3.4,6.8 0,6.8"
  'Q'  => "4.3,0 ~0,0 0,6 ~0,12 4.3,12 ~8.6,12 8.6,6 ~8.6,0 4.3,0; 4.8,8.4 8.8,13.2"
  'R'  => "0,12 0,0 3.5,0 ~6.8,0 6.8,3.3 ~6.8,6.6 3.5,6.6 0,6.6; 3.6,6.6 7,12"
  'S'  => "6.4,1.5 ~5.4,0 3.4,0 ~0.2,0 0.2,2.9 ~0.2,5 3.4,5.8 ~6.8,6.7 6.8,9 ~6.8,12 3.4,12 ~1,12 0,10.2"
  'T'  => "0,0 7.6,0; 3.8,0 3.8,12"
  'U'  => "0,0 0,7.8 ~0,12 3.7,12 ~7.4,12 7.4,7.8 7.4,0"
  'V'  => "0,0 4.1,12 8.2,0"
  'W'  => "0,0 2.5,12 5.6,2 8.7,12 11.2,0"
  'X'  => "0,0 7.6,12; 7.6,0 0,12"
  'Y'  => "0,0 3.9,6.8 7.8,0; 3.9,6.8 3.9,12"
  'Z'  => "0.2,0 7,0 0,12 7,12"
  '0'  => "3.6,0 ~0,0 0,6 ~0,12 3.6,12 ~7.2,12 7.2,6 ~7.2,0 3.6,0; 6,2 1.2,10"
  '1'  => "0.4,2.6 3.8,0 3.8,12; 0,12 7.2,12"
  '2'  => "0.2,2.6 ~0.8,0 3.6,0 ~6.9,0 6.9,3.2 ~6.9,5 4.6,7.3 0,12 7.2,12"
  '3'  => "0.6,0 6.6,0 2.8,4.8 ~7.2,4.6 7.2,8.4 ~7.2,12 3.5,12 ~1,12 0,10.2"
  '4'  => "3.4,0 0,8.8 7.2,8.8; 5.4,5 5.4,12"
  '5'  => "6.4,0 1,0 0.5,5.4 ~1.8,4.6 3.5,4.6 ~7.2,4.6 7.2,8.3 ~7.2,12 3.5,12 ~1.1,12 0,10.4"
  '6'  => "5,0 ~0,3 0,8.3 ~0,12 3.6,12 ~7.2,12 7.2,8.4 ~7.2,4.9 3.7,4.9 ~0.6,4.9 0,8.3"
  '7'  => "0,0 7.2,0 2.4,12"
  '8'  => "3.6,5.6 ~0.5,5.6 0.5,2.8 ~0.5,0 3.6,0 ~6.7,0 6.7,2.8 ~6.7,5.6 3.6,5.6 ~0,5.6 0,8.8 ~0,12 3.6,12 ~7.2,12 7.2,8.8 ~7.2,5.6 3.6,5.6"
  '9'  => "2.2,12 ~7.2,9 7.2,3.7 ~7.2,0 3.6,0 ~0,0 0,3.6 ~0,7.1 3.5,7.1 ~6.6,7.1 7.2,3.7"
  '\'' => "0,0 0,3.4"
  '-'  => "0,6.8 4,6.8"
  '.'  => "0,11.4 0.6,11.4 0.6,12 0,12 0,11.4"
  ','  => "1.2,11.9 0.6,11.9 0.6,11.2 1.2,11.2 1.2,12 0,14.4"
  '&'  => "9,12 2.6,4.6 ~1.5,3.4 1.5,2.3 ~1.5,0 3.8,0 ~6.1,0 6.1,2.2 ~6.1,3.9 3.2,5.5 ~0,7 0,9.1 ~0,12 3.3,12 ~7,12 8.6,6.8"
  '!'  => "0.3,0 0.3,7.2; 0,11.4 0.6,11.4 0.6,12 0,12 0,11.4"
  '?'  => "0,2.2 ~0.6,0 3.1,0 ~6.2,0 6.2,2.7 ~6.2,4.2 4.6,5.2 ~3,6.1 3,7.4; 2.7,11.4 3.3,11.4 3.3,12 2.7,12 2.7,11.4"
  else => ""
}

// The width is that of the ink.
data Glyph { strokes: List<List<Point>>, width: F64 }

fn Glyph.new(character: u8) -> Glyph {
  if character == ' ' { return Glyph { strokes: [], width: space_width } }
  strokes = path_of(character).split(';').map(stroke => trace_stroke(stroke))
  rightmost = strokes.flat_map(stroke => stroke).max_by(point => point.x)
    else panic("the lettering has no such character")

  Glyph { strokes, width: rightmost.x + pen }
}

const pieces_in_a_curve = 8

// Returns the points of one stroke of a path, with its curves cut into straight pieces.
fn trace_stroke(stroke: Str) -> List<Point> {
  var points = List<Point>()
  var corner: Point? = none
  for word in stroke.words() {
    (x, some(y)) = word.trim_prefix("~").cut(',') else panic("a point has a comma")
    point = vec2(number(x), number(y))
    if word.starts_with("~") {
      corner = point
      continue
    }

    if corner.take() is some(bend) {
      from = points[points.size - 1]
      for piece in 1..pieces_in_a_curve {
        along = F64(piece) / F64(pieces_in_a_curve)
        points.push(from.mix(bend, along).mix(bend.mix(point, along), along))
      }
    }

    points.push(point)
  }

  points
}

fn number(word: Str) -> F64 { word.to_float() else panic("a point has two numbers") }

// Writes one line in the middle of the box. It's as tall as the box, unless it has to shrink to fit
// across. The tails of a comma and a Q hang below it.
pub fn write(text: Str, box: Rect, color: Rgb) -> List<Layer> {
  require text.size > 0

  glyphs = text.bytes.map(character => Glyph(character))
  width = glyphs.sum(glyph => glyph.width + letter_gap) - letter_gap

  // The top and the bottom fall between rows of pixels, which keeps them sharp.
  height = (F64(box.width) * full_height / width).floor().to_int_clamped(0, box.height)
  top = box.top + (box.height - height) / 2
  scale = F64(height) / full_height
  left = F64(box.left) + (F64(box.width) - width * scale) / 2.0

  var layers = List<Layer>()
  var origin = vec2(left, F64(top)) + vec2(pen, pen) * (scale / 2.0)
  for glyph in glyphs {
    for stroke in glyph.strokes {
      points = stroke.map(point => origin + point * scale)
      layers.push(Layer { shape: Shape(:line(points, pen * scale)), color })
    }

    origin.x += (glyph.width + letter_gap) * scale
  }

  layers
}
