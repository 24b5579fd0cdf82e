const header = "picture 40 30 white\n"

fn mistake_in(text: Str) -> Text {
  _ = parse(text) catch e { return "{e.line}: {e.message}" }
  "no mistake"
}

test "each kind of shape is painted where its numbers say" {
  scene = parse("""
    # A comment, and then a blank line.

    picture 40 30 #010203
    rect 0 0 4 2 red
    circle 20 5 3 #0f0
      ellipse 32 5 6 2   blue
    polygon 0 20 10 20 0 30 yellow
    line 2 20 20 30 20 30 28 cyan
    """)
  pixels = scene.picture().pixels
  expect scene.grid == Grid { width: 40, height: 30 }
  expect pixels[1 * 40 + 3] == color("red")
  expect pixels[2 * 40 + 3] == Rgb { red: 1, green: 2, blue: 3 }
  expect pixels[5 * 40 + 21] == color("lime")
  expect pixels[5 * 40 + 36] == color("blue")
  expect pixels[21 * 40 + 1] == color("yellow")
  expect pixels[25 * 40 + 30] == color("cyan")
}

test "a scene may have a byte order mark and Windows line endings" {
  expect parse("\u{feff}picture 4 3 white\r\nrect 0 0 1 1 red\r\n").layers.size == 1
}

test "a scene has to begin with its size, once" {
  expect mistake_in("") == "1: a scene begins with `picture WIDTH HEIGHT COLOR`"
  expect mistake_in("\nrect 0 0 1 1 red") == "2: a scene begins with `picture WIDTH HEIGHT COLOR`"
  expect mistake_in(header + header) == "2: there's already a `picture` line"
  size = each("0", "65536", "2.5", "wide")
  expect mistake_in("picture {size} 9 red")
    == "1: `{size}` isn't a whole number of pixels from 1 to 65535"
}

test "a picture may have 36 million pixels, and not a row more" {
  expect mistake_in("picture 6000 6000 red") == "no mistake"
  expect mistake_in("picture 7680 4320 red") == "no mistake"
  expect mistake_in("# A typo\npicture 6000 6001 red")
    == "2: the picture has 36006000 pixels, and the limit is 36000000"
}

// These widths can reach the limit with a height that's allowed.
type WideSide = Int where 550 <= it <= 65_535

test "the limit on pixels is the same for a picture of any shape" (width: WideSide) {
  most = 36_000_000 / width
  expect mistake_in("picture {width} {most} red") == "no mistake"
  expect mistake_in("picture {width} {most + 1} red")
    == "1: the picture has {width * (most + 1)} pixels, and the limit is 36000000"
}

test "a mistake in a shape says what was expected" {
  expect mistake_in(header + "blob 1 2 red")
    == "2: `blob` isn't a shape. The shapes are rect, circle, ellipse, polygon, line"
  expect mistake_in(header + "circle") == "2: expected `circle X Y RADIUS COLOR`"
  expect mistake_in(header + "circle 1 2 3") == "2: expected `circle X Y RADIUS COLOR`"
  expect mistake_in(header + "circle 1 2 red") == "2: `circle` takes X Y RADIUS"
  expect mistake_in(header + "polygon 1 2 3 4 red") == "2: `polygon` takes X Y X Y X Y ..."
  expect mistake_in(header + "line 1 2 3 4 5 6 red") == "2: `line` takes WIDTH X Y X Y ..."
  expect mistake_in(header + "circle 1 2 0 red") == "2: `0` isn't a number from 0.001 to 1000000"
}

test "numbers are finite, and colors are solid" {
  far = each("NaN", "inf", "1e7", "-1e7")
  expect mistake_in(header + "circle {far} 2 3 red")
    == "2: `{far}` isn't a number from -1000000 to 1000000"
  paint = each("#ff000080", "transparent", "reddish")
  expect mistake_in(header + "circle 1 2 3 {paint}")
    == "2: `{paint}` isn't a solid color, such as tomato or #ff6347"
}

test "a protected region has a rank, a name and a shape, and isn't painted" {
  scene = parse(header + "protect 2 door rect 1 0 1 1")
  expect scene.layers.is_empty()
  expect scene.ranking.regions.map(each => (each.rank, each.name)) == [(2, "door")]
  expect scene.ranking.release_stages()[..3] == [0, 1, 0]
}

test "a region that would protect nothing is a mistake" {
  expect mistake_in(header + "protect 1 door") == "2: expected `protect RANK NAME SHAPE`"
  expect mistake_in(header + "protect 0 door circle 5 5 5")
    == "2: `0` isn't a rank, which is a whole number from 1 up"
  expect mistake_in(header + "protect 1 door circle 500 5 5")
    == "2: `door` covers no pixel of the picture"
}

test "a region needs a pixel of its own, inside the picture" {
  covered = header + "# A comment\nprotect 2 door rect 30 0 50 2\nrect 0 0 1 1 red\n"
  expect mistake_in(covered + "protect 1 wall rect 30 0 10 2")
    == "3: more telling regions cover all of `door`"
  expect mistake_in(covered + "protect 1 wall rect 30 0 9 2") == "no mistake"
  expect mistake_in(covered + "protect {each(2, 3)} wall rect 20 0 20 2") == "no mistake"
}

test "a mistake within a line is reported ahead of a covered region" {
  covered = header + "protect 2 door circle 5 5 2\nprotect 1 wall circle 5 5 4\n"
  expect mistake_in(covered + "circle 1 2 red") == "4: `circle` takes X Y RADIUS"
  expect mistake_in(covered + "protect 1 moon circle 500 5 5")
    == "4: `moon` covers no pixel of the picture"
}

test "an answer's words are joined by single spaces, in capitals" {
  expect parse(header).answer is none
  expect parse(header + "answer a face").answer == "A FACE"
  expect parse(header + "  answer\tWho's   M-1 & W.W.0, mum?! Wow W \r\nrect 0 0 1 1 red").answer
    == "WHO'S M-1 & W.W.0, MUM?! WOW W"
}

test "a scene has at most one answer, after its size" {
  expect mistake_in("answer red\n" + header)
    == "1: a scene begins with `picture WIDTH HEIGHT COLOR`"
  expect mistake_in(header + "answer red\nanswer {each("red", "crimson")}")
    == "3: there's already an `answer` line"
}

const bad_answer = "2: an answer has 1 to 30 characters: A to Z, digits, spaces and ' - . , & ! ?"

test "an answer can't be empty, too long, or in other letters" {
  text = each("", "  ", "The Hanging Gardens of Babylon!", "a caf\u{e9}", "a\u{a0}cat", "cat # pet")
  expect mistake_in(header + "answer {text}") == bad_answer
}

test "an answer may have just letters, digits, spaces and seven signs" {
  for code in 0..256 {
    character = Char(u8(code))
    if character == '\n' { continue }
    is_allowed = character is 'a'..='z' | 'A'..='Z' | '0'..='9'
      or character is ' ' | '\t' | '\r' | '\u{c}' | '\'' | '-' | '.' | ',' | '&' | '!' | '?'
    expect (code, mistake_in(header + "answer a{character}b"))
      == (code, if is_allowed { "no mistake" } else { bad_answer })
  }
}

test "a teaser has a shape and no color, and is neither painted nor protected" {
  expect parse(header).teaser is none
  scene = parse(header + "teaser rect 1 2 3 4")
  expect scene.teaser == Footprint(Shape.rectangle(vec2(1, 2), vec2(3, 4)), scene.grid)
  expect scene.layers.is_empty() and scene.ranking.regions.is_empty()
  expect mistake_in(header + "teaser") == "2: expected `teaser SHAPE`"
  expect mistake_in(header + "teaser circle 5 5 2 blue") == "2: `circle` takes X Y RADIUS"
  expect mistake_in(header + "teaser polygon 1 2 3 4 5 red")
    == "2: `red` isn't a number from -1000000 to 1000000"
}

test "a scene has at most one teaser, after its size" {
  line = "teaser circle 5 5 2\n"
  expect mistake_in(line + header) == "1: a scene begins with `picture WIDTH HEIGHT COLOR`"
  expect mistake_in(header + line + line) == "3: there's already a `teaser` line"
}

test "a teaser may cover from one pixel to a tenth of the picture, counting only what's in it" {
  for numbers in ["39 29 1 1", "0 0 40 3", "-100 -100 500 103"] {
    expect mistake_in(header + "teaser rect {numbers}") == "no mistake"
  }

  expect mistake_in(header + "teaser rect 40 0 5 5")
    == "2: the teaser covers no pixel of the picture"
  expect mistake_in(header + "teaser rect 0 0 11 {each("11", "10.1")}")
    == "2: the teaser covers over a tenth of the picture: 121 of 1200 pixels"
  expect mistake_in("picture 3 3 red\nteaser rect 0 0 1 1")
    == "2: the teaser covers over a tenth of the picture: 1 of 9 pixels"
}

test "a teaser needs a pixel that isn't protected, whichever line comes first" {
  (teaser, left) = ("teaser rect 0 0 10 2\n", "protect 1 left rect 0 0 5 5\n")
  right = "protect 2 right rect 5 0 5 5\n"
  message = "protected regions cover all of the teaser"
  expect mistake_in(header + teaser + left + right) == "2: {message}"
  expect mistake_in(header + left + right + teaser) == "4: {message}"
  expect mistake_in(header + left + "protect 2 right rect 6 0 5 5\n" + teaser) == "no mistake"
  expect mistake_in(header + "protect 3 speck rect 1 1 1 1\n" + left + right + teaser)
    == "5: {message}"
}

const vocabulary: List<Text> =
  "answer protect teaser rect circle ellipse polygon line red 0 0.001 7 -1e6 1e6".split(' ')
    .map(word => "{word}")

test "any line is painted or refused" (choices: List<u8>) {
  line = choices.map(choice => vocabulary[Int(choice) % vocabulary.size]).join(" ")
  scene = parse(header + line) catch e {
    expect e.line == 2
    return
  }

  expect scene.picture().pixels.size == 1200
}

// In eighths of a pixel, from 8 pixels before the frame to 8 beyond its width.
type Place = Int where -64 <= it <= 192
type Length = Int where 1 <= it <= 128

fn shape_text(kind: Kind, places: [Place; 6], lengths: [Length; 2]) -> Text {
  at = places.map(eighths => "{F64(eighths) / 8.0}")
  size = lengths.map(eighths => "{F64(eighths) / 8.0}")
  numbers = match kind {
    :rect | :ellipse => at[..2] + size
    :circle => at[..2] + size[..1]
    :polygon => at
    :line => size[..1] + at
  }

  "{kind.name} {numbers.join(" ")}"
}

// The proofs take a region's pixels as given, so this checks them against what's painted.
test "a region protects just the pixels that its shape would tint" (
  places: [Place; 6],
  lengths: [Length; 2],
) {
  drawn = shape_text(each(Kind.all), places, lengths)
  text = "picture 16 12 black\n{drawn} white\n"
  tinted = parse(text).picture().pixels.map(pixel => pixel.red > 0)
  if not tinted.has(true) {
    expect mistake_in(text + "protect 1 it {drawn}") == "3: `it` covers no pixel of the picture"
    return
  }

  scene = parse(text + "protect 1 it {drawn}")
  expect scene.ranking.release_stages().map(stage => stage == 1) == tinted
}

test "a teaser's spot is just the pixels that its shape would tint, and is refused by their number" (
  places: [Place; 6],
  lengths: [Length; 2],
) {
  drawn = shape_text(each(Kind.all), places, lengths)
  text = "picture 16 12 black\n{drawn} white\n"
  tinted = parse(text).picture().pixels.map(pixel => pixel.red > 0)
  if not (1 <= tinted.count(is_tinted => is_tinted) <= 19) {
    expect parse(text + "teaser {drawn}") fails Mistake { line: 3, .. }
    return
  }

  scene = parse(text + "teaser {drawn}")
  spot = scene.teaser else panic("it has one")
  expect List.filled_by(16 * 12, pixel => spot.tints(pixel)) == tinted
}
