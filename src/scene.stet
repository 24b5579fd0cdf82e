// The file in which a quiz host describes the picture. README.md gives its format.
import colors
import vectors { vec2 }
import ./footprints { Footprint }
import ./geometry { Point }
import ./image { Grid, Image, Rgb, Side }
import ./painting
import ./regions { Rank, Ranking, Region }
import ./shapes { Layer, Shape }

// These keep the geometry far from where floating point overflows or loses a pixel.
const max_coordinate = 1_000_000.0
const min_length = 0.001

// This leaves room for 8K, and keeps a typo from swamping the host's machine.
pub const max_pixels = 36_000_000

// All that an answer may have, once it's in capitals.
pub const answer_characters = "ABCDEFGHIJKLMNOPQRSTUVWXYZ0123456789 '-.,&!?"

pub type Answer = Text
  where 1 <= it.size <= 30 and it.bytes.all(c => answer_characters.bytes.has(c))

pub data Scene {
  grid: Grid,
  background: Rgb,
  layers: List<Layer>,
  ranking: Ranking,
  answer: Answer?,
  teaser: Footprint?,
} where ranking.grid == grid and (teaser?.grid else grid) == grid

pub fn Scene.picture(self) -> Image { painting.paint(@grid, @background, @layers) }

pub spec fn Scene.has_a_small_teaser_or_none(self) -> Bool {
  spot = @teaser else return true
  10 * spot.tinted().size <= @grid.area()
}

// Lines are counted from 1.
pub data Mistake { line: Int, message: Text }

// What's wrong with the line that's being read.
type Problem { message: Text }

pub fn parse(text: Str) -> Scene {
  claim if succeeds { result.grid.width * result.grid.height <= 36_000_000 }

  // A region with no own pixels could never have its turn.
  claim if succeeds {
    every each in result.ranking.regions { result.ranking.own_pixels(each).size > 0 }
  }

  // A teaser is at most a tenth of the picture, and has something to show.
  claim if succeeds { result.has_a_small_teaser_or_none() }
  claim if succeeds and result.teaser is some(spot) {
    any pixel in 0..result.grid.area() { spot.tints(pixel) and result.ranking.is_in_margin(pixel) }
  }

  var scene: Scene? = none
  var region_lines = List<Int>(), teaser_line = 0
  for index, line in text.trim_prefix("\u{feff}").lines() {
    invariant if scene is some(started) { started.has_a_small_teaser_or_none() }

    words = line.words().list()
    if words.is_empty() or words[0].starts_with("#") { continue }
    {
      if edit scene is some(started) { started.add(words) } else { scene = begin(words) }
    } catch problem {
      fail Mistake { line: index + 1, message: problem.message }
    }

    if words[0] == "protect" { region_lines.push(index + 1) }
    if words[0] == "teaser" { teaser_line = index + 1 }
  }

  whole = scene else fail Mistake { line: 1, message: must_begin }
  if whole.teaser is some(spot) and not whole.ranking.reaches_margin(spot) {
    fail Mistake { line: teaser_line, message: "protected regions cover all of the teaser" }
  }

  for at, each in whole.ranking.regions {
    if not whole.ranking.has_own_pixels(each) {
      message = "more telling regions cover all of `{each.name}`"
      fail Mistake { line: region_lines[at], message }
    }
  }

  whole
}

const must_begin = "a scene begins with `picture WIDTH HEIGHT COLOR`"

fn begin(words: [Str]) -> Scene {
  ["picture", width, height, background] = words else fail Problem { message: must_begin }
  grid = Grid { width: side(width), height: side(height) }
  if grid.area() > max_pixels {
    fail Problem { message: "the picture has {grid.area()} pixels, and the limit is {max_pixels}" }
  }

  Scene {
    grid,
    background: color(background),
    layers: [],
    ranking: Ranking(grid),
    answer: none,
    teaser: none,
  }
}

fn Scene.add(edit self, words: [Str]) {
  require words.size > 0

  match words[0] {
    "picture" => fail Problem { message: "there's already a `picture` line" }
    "protect" => @ranking.add(region(words, @grid))
    "answer" if @answer is not none => fail Problem { message: "there's already an `answer` line" }
    "answer" => @answer = answer(words[1..])
    "teaser" if @teaser is not none => fail Problem { message: "there's already a `teaser` line" }
    "teaser" => @teaser = teaser(words, @grid)
    else => @layers.push(layer(words))
  }
}

fn answer(words: [Str]) -> Answer {
  Answer.of(words.join(" ").upper_ascii()) else fail Problem {
    message: "an answer has 1 to 30 characters: A to Z, digits, spaces and ' - . , & ! ?",
  }
}

fn teaser(words: [Str], grid: Grid) -> Footprint {
  [_, kind, ..] = words else fail Problem { message: "expected `teaser SHAPE`" }
  spot = Footprint(shape(shape_kind(kind), words[2..]), grid)
  size = spot.count_tinted()
  if size == 0 {
    fail Problem { message: "the teaser covers no pixel of the picture" }
  }

  if 10 * size > grid.area() {
    fail Problem {
      message: "the teaser covers over a tenth of the picture: {size} of {grid.area()} pixels",
    }
  }

  spot
}

fn region(words: [Str], grid: Grid) -> Region {
  [_, rank_word, name, kind, ..] = words
    else fail Problem { message: "expected `protect RANK NAME SHAPE`" }

  footprint = Footprint(shape(shape_kind(kind), words[4..]), grid)
  if footprint.is_empty() {
    fail Problem { message: "`{name}` covers no pixel of the picture" }
  }

  Region { rank: rank(rank_word), name, footprint }
}

fn layer(words: [Str]) -> Layer {
  require words.size > 0

  kind = shape_kind(words[0])
  last = words.size - 1
  if last == 0 or words[last].to_float() is not none {
    fail Problem { message: "expected `{kind.name} {kind.numbers} COLOR`" }
  }

  Layer { shape: shape(kind, words[1..last]), color: color(words[last]) }
}

table Kind | numbers: Str {
  rect     | "X Y WIDTH HEIGHT"
  circle   | "X Y RADIUS"
  ellipse  | "X Y X_RADIUS Y_RADIUS"
  polygon  | "X Y X Y X Y ..."
  line     | "WIDTH X Y X Y ..."
}

fn shape_kind(word: Str) -> Kind {
  Kind.from_name(word) else {
    known = Kind.all.map(kind => kind.name).join(", ")
    fail Problem { message: "`{word}` isn't a shape. The shapes are {known}" }
  }
}

fn shape(kind: Kind, words: [Str]) -> Shape {
  match (kind, words) {
    (:rect, [x, y, width, height]) => {
      Shape.rectangle(point(x, y), vec2(length(width), length(height)))
    }
    (:circle, [x, y, radius]) => Shape(:ellipse(point(x, y), vec2(length(radius), length(radius))))
    (:ellipse, [x, y, across, down]) => {
      Shape(:ellipse(point(x, y), vec2(length(across), length(down))))
    }
    (:polygon, _) if words.size >= 6 and words.size % 2 == 0 => Shape(:polygon(points(words)))
    (:line, _) if words.size >= 5 and words.size % 2 == 1 => {
      Shape(:line(points(words[1..]), length(words[0])))
    }
    else => fail Problem { message: "`{kind.name}` takes {kind.numbers}" }
  }
}

fn points(words: [Str]) -> List<Point> {
  var found = List<Point>()
  for at in 0..words.size / 2 { found.push(point(words[2 * at], words[2 * at + 1])) }
  found
}

fn point(x: Str, y: Str) -> Point { vec2(number(x, -max_coordinate), number(y, -max_coordinate)) }

fn length(word: Str) -> F64 { number(word, min_length) }

fn number(word: Str, least: F64) -> F64 {
  if word.to_float() is some(value) and least <= value <= max_coordinate { return value }
  fail Problem { message: "`{word}` isn't a number from {least} to {max_coordinate}" }
}

fn side(word: Str) -> Side {
  if word.to_int() is some(pixels) and Side.of(pixels) is some(valid) { return valid }
  fail Problem { message: "`{word}` isn't a whole number of pixels from 1 to 65535" }
}

fn rank(word: Str) -> Rank {
  if word.to_int() is some(place) and Rank.of(place) is some(valid) { return valid }
  fail Problem { message: "`{word}` isn't a rank, which is a whole number from 1 up" }
}

fn color(word: Str) -> Rgb {
  if colors.parse(word) is some(found) and found.alpha() == 255 {
    return Rgb { red: found.red(), green: found.green(), blue: found.blue() }
  }

  fail Problem { message: "`{word}` isn't a solid color, such as tomato or #ff6347" }
}
