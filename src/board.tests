import ./audience { Reader, bounds, crop, patches }
import ./doodles { Doodle, plainly_blended }
import ./schedule { Prize }

const smallest = Grid { width: 320, height: 40 }
const start = Score { points: 1000, is_warning: false, frame: 0, last_frame: 100, marks: [] }

fn image_of(score: Score, grid: Grid = smallest) -> Image { Board.score(score).image(grid) }

fn box_of(shown: Image, color: Rgb) -> Rect? { bounds(shown, pixel => pixel == color) }

type HalfWidth = Int where 160 <= it <= 400

test "any prize fits, in light digits that are at least half the board's height" (
  prize: Prize,
  half_width: HalfWidth,
  has_extra_row: Bool,
) {
  set_time_limit(120s)
  height = half_width.ceil_div(4) + if has_extra_row { 1 } else { 0 }
  grid = Grid { width: 2 * half_width, height }
  reader = Reader()
  for points in [prize, 8, 1_000_000_000] {
    shown = image_of(Score { ..start, points }, grid)
    expect reader.text_in(shown) == "{points}"
    digits = box_of(shown, light) else panic("the digits are light")
    bar = box_of(shown, empty_bar) else panic("there's a bar")
    expect 2 * digits.height >= height and 0 < digits.top and digits.top + digits.height < bar.top
    expect digits.left > 0 and digits.left + digits.width < grid.width
  }
}

test "a warning turns the digits red, and changes nothing else" {
  score = Score { ..start, frame: 30, marks: [20, 50] }
  (calm, warning) = (image_of(score), image_of(Score { ..score, is_warning: true }))
  expect box_of(calm, red) is none and box_of(warning, light) is none
  expect box_of(warning, red) == box_of(calm, light)
  expect warning.pixels[27 * 320..] == calm.pixels[27 * 320..]
}

test "the bar fills from left to right" {
  expect box_of(image_of(start), empty_bar) == Rect { left: 10, top: 32, width: 300, height: 4 }
  expect box_of(image_of(start), filled_bar) is none
  frame = each(1, 25, 99)
  expect box_of(image_of(Score { ..start, frame }), filled_bar)
    == Rect { left: 10, top: 32, width: 3 * frame, height: 4 }
}

test "each mark is centered on its place, and shows before and after the bar gets there" {
  shown = image_of(Score { ..start, frame: each(0, 50, 99), marks: [1, 50, 100] })
  expect patches(shown, pixel => pixel == mark_color)
    == [13, 160, 310].map(x => Rect { left: x - 1, top: 30, width: 2, height: 8 })
}

test "a short answer is alone in the middle of the board, and as tall as the digits" {
  grid = each(smallest, Grid { width: 482, height: 62 }, Grid { width: 640, height: 81 })
  shown = Board.answer("A FACE").image(grid)
  expect Reader().text_in(shown) == "AFACE"
  ink = bounds(shown, pixel => pixel != background) else panic("it has ink")
  expect ink.height == bounds(image_of(start, grid), audience.is_ink)?.height
  expect (2 * ink.left + ink.width - grid.width).abs() <= 1
  expect (2 * ink.top + ink.height - grid.height).abs() <= 1
}

test "the widest and the deepest answers keep clear of the edges" {
  text = each("W".repeat(30), "Q,")
  shown = Board.answer(text).image(smallest)
  expect patches(shown, audience.is_ink).size == text.size
  inside = crop(shown, Rect { left: 3, top: 3, width: 314, height: 34 })
  expect inside.pixels.count(pixel => pixel != background)
    == shown.pixels.count(pixel => pixel != background)
}

test "a later layer covers an earlier one" {
  shape = Shape.rectangle(vec2(0, 0), vec2(1, 1))
  layers = [Layer { shape, color: red }, Layer { shape, color: light }]
  expect blend_layers(Grid { width: 1, height: 1 }, red, layers).pixels == [light]
}

test "the board's layers are plainly blended, even where their edges meet" (
  ground: Rgb,
  drawn: List<(Doodle, Rgb)>,
) {
  layers = drawn.first_items(3).map(((doodle, color)) => Layer { shape: doodle.shape(), color })
  expect blend_layers(doodles.grid, ground, layers) == plainly_blended(doodles.grid, ground, layers)
}
