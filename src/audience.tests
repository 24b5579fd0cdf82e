// Helpers that read an image as an audience would, from its pixels alone.
import ./board
import ./image { Grid, Image, Rect, Rgb }
import ./lettering
import ./scene

pub const red = Rgb { red: 255, green: 0, blue: 0 }
pub const blue = Rgb { red: 0, green: 0, blue: 255 }

pub fn count_shown(shown: Image, color: Rgb) -> Int { shown.pixels.count(pixel => pixel == color) }

pub fn crop(whole: Image, box: Rect) -> Image {
  pixels = List.filled_by(box.width * box.height, at => {
    whole.pixels[(box.top + at / box.width) * whole.grid.width + box.left + at % box.width]
  })

  Image { grid: Grid { width: box.width, height: box.height }, pixels }
}

// Returns the smallest box that holds every pixel that's wanted.
pub fn bounds(shown: Image, is_wanted: fn(Rgb) -> Bool) -> Rect? {
  var left = Int(shown.grid.width), right = 0, top = Int(shown.grid.height), bottom = 0
  for at, pixel in shown.pixels {
    if not is_wanted(pixel) { continue }
    (x, y) = (at % shown.grid.width, at / shown.grid.width)
    (left, right, top, bottom) = (min(left, x), max(right, x + 1), min(top, y), max(bottom, y + 1))
  }

  if right == 0 {
    none
  } else {
    Rect { left, top, width: right - left, height: bottom - top }
  }
}

// Returns a box around each patch of wanted pixels, where patches have a clear column between them.
pub fn patches(shown: Image, is_wanted: fn(Rgb) -> Bool) -> List<Rect> {
  (width, height) = (shown.grid.width, shown.grid.height)
  var found = List<Rect>(), left = 0
  for x in 0..=width {
    column = List.filled_by(if x < width { height } else { 0 }, y => shown.pixels[y * width + x])
    if column.any(is_wanted) { continue }
    if x > left {
      box = bounds(crop(shown, Rect { left, top: 0, width: x - left, height }), is_wanted)
        else panic("these columns have some")
      found.push(Rect { ..box, left })
    }

    left = x + 1
  }

  found
}

// White and red ink are both strong in red, and the bar's yellow marks have less blue than green.
pub fn is_ink(pixel: Rgb) -> Bool { pixel.red >= 128 and pixel.blue > pixel.green / 2 }

// Whether a board has the red digits of a warning.
pub fn is_red(shown: Image) -> Bool {
  shown.pixels.any(pixel => pixel.red > 200 and pixel.green < 100)
}

// Counts the yellow marks on a board's bar.
pub fn count_marks(shown: Image) -> Int {
  patches(shown, pixel => pixel.red > 200 and pixel.green > 150 and pixel.blue < 100).size
}

// White on black, with 10 pixels to spare around the box.
pub fn written(text: Str, width: Int, height: Int) -> Image {
  (black, white) = (Rgb { red: 0, green: 0, blue: 0 }, Rgb { red: 255, green: 255, blue: 255 })
  layers = lettering.write(text, Rect { left: 10, top: 10, width, height }, white)
  board.blend_layers(Grid { width: width + 20, height: height + 20 }, black, layers)
}

// A blurred character: its ink in 5 by 7 cells, how wide it is, and how far down its line it is.
fn impression(shown: Image, box: Rect, line: Rect) -> List<Int> {
  inked = crop(shown, box)
  var cells = List.filled(5 * 7, 0)
  for y in 0..28 {
    for x in 0..20 {
      at = (2 * y + 1) * box.height / 56 * box.width + (2 * x + 1) * box.width / 40
      cells[y / 4 * 5 + x / 4] += inked.pixels[at].red
    }
  }

  wideness = 20_000 * box.width / (box.width + box.height)
  cells + [wideness, 10_000 * (box.top - line.top) / line.height]
}

// Someone who has seen each character once.
pub type Reader { known: List<(u8, List<Int>)> }

pub fn Reader.new() -> Reader {
  known = scene.answer_characters.replace(" ", "").bytes.map(character => {
    sample = written("{Char(character)}", 40, 28)
    box = bounds(sample, is_ink) else panic("it has ink")
    (character, impression(sample, box, Rect { left: 10, top: 10, width: 40, height: 28 }))
  })

  Reader { known }
}

// Takes each patch of ink for the character that it looks most like. It doesn't notice spaces.
pub fn Reader.text_in(self, shown: Image) -> Text {
  line = bounds(shown, is_ink) else return ""
  var text = ""
  for box in patches(shown, is_ink) {
    seen = impression(shown, box, line)
    nearest = @known.min_by(((_, cells)) => {
      List.filled_by(seen.size, at => (seen[at] - cells[at]).pow(2)).sum()
    }) else panic("there are characters")

    text.push_char(Char(nearest.0))
  }

  text
}
