import vectors { vec2 }
import ./image { Grid }
import ./samples { film_of }
import ./scene { Scene }
import ./shapes { Shape }

type SmallSide = Int where 1 <= it <= 40
type FewRanks = Int where 1 <= it <= 3

// A circle whose center is taken modulo the picture's size.
data Secret { rank: FewRanks, x: u8, y: u8, radius: SmallSide }

// Paints each secret in a color that depends on its rank, with the most telling on top. One that
// more telling ones cover can't have a region, so it's only painted.
fn scene_with(width: Int, height: Int, secrets: [Secret], colors: [Str]) -> Scene {
  var lines: List<Text> = ["picture {width} {height} {colors[0]}"]
  for secret in secrets.sorted_by(each => -each.rank) {
    shape = "circle {Int(secret.x) % width} {Int(secret.y) % height} {secret.radius}"
    lines.append(["{shape} {colors[secret.rank]}", "protect {secret.rank} secret {shape}"])
  }

  loop {
    return scene.parse(lines.join("\n")) catch e {
      expect e.message == "more telling regions cover all of `secret`"
      _ = lines.remove(e.line - 1)
      continue
    }
  }
}

test "repainting a region changes no frame before its release" (
  width: SmallSide,
  height: SmallSide,
  first: Secret,
  others: List<Secret>,
  spare_frames: SmallSide,
  seed: Int,
) {
  set_time_limit(120s)
  secrets = [first] + others.first_items(3)
  var colors: List<Str> = ["green", "navy", "navy", "navy"]
  original = scene_with(width, height, secrets, colors)
  colors[first.rank] = "yellow"
  repainted = scene_with(width, height, secrets, colors)

  var film = film_of(original, 3 + spare_frames, seed)
  var twin = film_of(repainted, 3 + spare_frames, seed)
  (picture, other) = (original.picture(), repainted.picture())
  region = film.ranking.regions.first_where(each => each.rank <= first.rank)
    else panic("it's there, or else what covers it is")
  while not film.is_over() {
    if film.frame < film.release_of(region) { expect film.image(picture) == twin.image(other) }
    film.advance()
    twin.advance()
    on_picture = film.wall.grout.sum(units => Int(units))
    expect on_picture + film.wall.carried + film.wall.rinsed == film.wall.spread
  }

  expect film.image(picture) == picture and twin.image(other) == other
  expect film.wall.rinsed == film.wall.spread
}

const palette: List<Str> = ["green", "red", "blue", "yellow"]

const apart: List<Secret> = [
  Secret { rank: 1, x: 15, y: 15, radius: 8 },
  Secret { rank: 2, x: 60, y: 40, radius: 8 },
]

test "the first frame shows nothing of the picture" {
  (drawn, other) = (scene_with(80, 60, apart, palette), scene_with(80, 60, [], ["white"]))
  expect film_of(drawn, 9, 1).image(drawn.picture()) == film_of(other, 9, 1).image(other.picture())
}

test "a teaser's spot opens bare, and all other pixels have their usual grout" {
  drawn = scene.parse("picture 80 60 green\ncircle 20 20 5 gold\nteaser circle 20 20 9.3")
  tinted = scene.parse("picture 80 60 black\ncircle 20 20 9.3 white").picture().pixels
  (film, usual) = (film_of(drawn, 9, 1), film_of(Scene { ..drawn, teaser: none }, 9, 1))
  picture = drawn.picture()
  for pixel, shown in film.image(picture).pixels {
    is_in_spot = tinted[pixel].red > 0
    expect film.wall.grout[pixel] == if is_in_spot { 0 } else { usual.wall.grout[pixel] }
    expect (shown == picture.pixels[pixel]) == is_in_spot
  }

  expect film.wall.spread == usual.wall.spread and film.wall.carried == 0
  expect film.wall.rinsed == usual.wall.spread - film.wall.grout.sum(units => Int(units))
}

test "a loaded sponge may smear a teaser's spot" {
  drawn = scene.parse("picture 80 60 green\nteaser rect 0 28 80 4")
  var film = film_of(drawn, 200, 1), was_smeared = false
  while not film.is_over() {
    film.advance()
    if film.wall.grout[28 * 80..32 * 80].any(units => units > 0) { was_smeared = true }
  }

  expect was_smeared and film.wall.is_clean()
}

test "a region is in plain view before the next one is released" {
  drawn = scene_with(80, 60, apart, palette)
  picture = drawn.picture()
  var film = film_of(drawn, 60, 1)
  while film.frame + 1 < film.schedule.starts[2] { film.advance() }
  shown = film.image(picture).pixels
  expect shown[40 * 80 + 60] == picture.pixels[40 * 80 + 60]
  expect shown[15 * 80 + 15] != picture.pixels[15 * 80 + 15]
}

test "the picture comes out gradually" {
  var film = film_of(scene_with(80, 60, apart, palette), 200, 1)
  while not film.is_over() {
    before = film.wall.on_picture()
    film.advance()
    expect (before - film.wall.on_picture()).abs() < film.wall.spread / 20
  }
}

test "a film needs a frame for each stage" {
  expect film_of(scene_with(80, 60, apart, palette), 2, 1) fails TooShort { least_frames: 3 }
  expect film_of(scene_with(80, 60, apart, palette), 3, 1).schedule.starts == [1, 2, 3]
}

// The region's pixels that aren't in any more telling region.
fn own_pixels(drawn: Scene, region: Region) -> List<Size> {
  more_telling = drawn.ranking.regions.filter(other => other.rank < region.rank)
  pixels: List<Size> = List.filled_by(drawn.grid.area(), pixel => pixel)
  pixels.filter(pixel => {
    region.holds(pixel) and not more_telling.any(each => each.holds(pixel))
  })
}

// The pixels that are in no region.
fn margin_of(drawn: Scene) -> List<Size> {
  pixels: List<Size> = List.filled_by(drawn.grid.area(), pixel => pixel)
  pixels.filter(pixel => not drawn.ranking.regions.any(each => each.holds(pixel)))
}

// Plays a round, and looks at all that's less telling in the frame before each release.
fn check_turns(drawn: Scene, last_frame: Frame, seed: Int) {
  picture = drawn.picture()
  margin = margin_of(drawn)
  var film = film_of(drawn, last_frame, seed)
  while not film.is_over() {
    next = drawn.ranking.regions.first_where(each => film.release_of(each) == film.frame + 1)
    if next is some(telling) {
      shown = film.image(picture).pixels
      var earlier = drawn.ranking.regions
        .filter(each => each.rank > telling.rank)
        .map(region => own_pixels(drawn, region))
      if 10 * margin.size >= drawn.grid.area() { earlier.push(margin) }
      for own in earlier {
        bare = own.filter(pixel => film.wall.grout[pixel] == 0)
        expect bare.size > 0 and 2 * bare.size >= own.size
        expect bare.all(pixel => shown[pixel] == picture.pixels[pixel])
      }
    }

    film.advance()
  }
}

test "a nose that's close below the eyes has its turn before them" {
  set_time_limit(120s)
  check_turns(scene.parse(samples.face), each(4, 800), 1)
}

test "a region in a gap that's too narrow for the sponge has its turn" {
  set_time_limit(120s)
  gap = scene.parse("""
    picture 320 240 white
    rect 156 100 8 40 red
    protect 1 left rect 100 80 56 80
    protect 1 right rect 164 80 56 80
    protect 2 gap rect 156 100 8 40
    """)
  check_turns(gap, 3, 1)
}

test "half of the margin around a large subject is bare before the subject is released" {
  set_time_limit(120s)
  drawn = scene.parse("""
    picture 480 360 skyblue
    circle 240 180 120 gold
    protect 1 subject rect 30 30 420 300
    """)
  var film = film_of(drawn, 800, 1)
  while film.frame + 1 < film.schedule.starts[1] { film.advance() }
  expect film.wall.grout.count(units => units == 0) >= 23_400
}

// The examples' hands make about two strokes a second.
test "a thin halo is wiped at a pace that a hand could keep" {
  set_time_limit(120s)
  sun = scene.parse("""
    picture 480 360 teal
    protect 1 sun circle 240 180 100
    protect 2 halo circle 240 180 104
    """)
  (seconds, fps) = (40, 20)
  film = film_of(sun, seconds * fps, 1)
  strokes = film.plan.stages[1].count(move => move.action is :press(step) and step.from is none)
  frames = film.schedule.starts[2] - film.schedule.starts[1]
  expect strokes * fps / frames < 5
}

type Place = Int where 0 <= it <= 160
type Extent = Int where 1 <= it <= 80
type Quarters = Int where 1 <= it <= 32

// A telling box or ellipse, inside a less telling one that's only a little larger.
data Rimmed { is_round: Bool, x: Place, y: Place, across: Extent, down: Extent, rim: Quarters }

fn Rimmed.shape(self, margin: F64) -> Shape {
  (center, half) = (vec2(F64(@x), F64(@y)), vec2(F64(@across) + margin, F64(@down) + margin))
  if @is_round { Shape(:ellipse(center, half)) } else { Shape.rectangle(center - half, half * 2.0) }
}

fn Film.work(self) -> Int { @plan.stages.sum(moves => moves.size) }

// A round's length is fixed, so any more work makes the hand that much faster.
test "however closely its regions fit, a round is not much more work than a plain one" (
  first: Rimmed,
  others: List<Rimmed>,
  seed: Int,
) {
  set_time_limit(120s)
  grid = Grid { width: 160, height: 160 }
  var ranking = Ranking(grid)
  for each in [first] + others.first_items(2) {
    ranking.add(Region { rank: 1, name: "core", footprint: Footprint(each.shape(0.0), grid) })
    rim = Footprint(each.shape(F64(each.rim) / 4.0), grid)
    ranking.add(Region { rank: 2, name: "rim", footprint: rim })
  }

  expect 2 * Film(ranking, none, 3, seed).work() < 3 * Film(Ranking(grid), none, 3, seed).work()
}

type Span = Int where 1 <= it <= 20

// A rectangle whose corner is taken modulo the picture's size.
data Patch { rank: FewRanks, x: u8, y: u8, width: Span, height: Span }

test "in any scene that's accepted, each region has its turn before a more telling one" (
  width: SmallSide,
  height: SmallSide,
  patches: List<Patch>,
  spare_frames: Span,
  seed: Int,
) {
  set_time_limit(120s)
  var lines: List<Text> = ["picture {width} {height} red"]
  var drawn = scene.parse(lines[0])
  for patch in patches.first_items(6) {
    (x, y) = (Int(patch.x) % width, Int(patch.y) % height)
    lines.push("protect {patch.rank} patch rect {x} {y} {patch.width} {patch.height}")
    shape = Shape.rectangle(vec2(F64(x), F64(y)), vec2(F64(patch.width), F64(patch.height)))
    drawn.ranking.add(Region {
      rank: patch.rank,
      name: "patch",
      footprint: Footprint(shape, drawn.grid),
    })
  }

  // Each region with no pixels of its own is refused in turn, and the host takes it out.
  var line = 2
  for region in drawn.ranking.regions {
    if own_pixels(drawn, region).is_empty() {
      expect scene.parse(lines.join("\n")) fails scene.Mistake {
        line,
        message: "more telling regions cover all of `patch`",
      }

      _ = lines.remove(line - 1)
    } else {
      line += 1
    }
  }

  accepted = scene.parse(lines.join("\n"))
  check_turns(accepted, accepted.ranking.last_stage() + spare_frames, seed)
}

type Gap = Int where 0 <= it <= 5

// Two ranks fill the picture, apart from narrow gaps around them and between them.
test "however narrow a margin is, it has its turn if it's a tenth of the picture" (
  across: [Span; 2],
  down: SmallSide,
  gaps: [Gap; 5],
  spare_frames: Span,
  seed: Int,
) {
  set_time_limit(120s)
  [left, between, right, top, bottom] = gaps
  second = left + across[0] + between
  drawn = scene.parse("""
    picture {second + across[1] + right} {top + down + bottom} red
    protect 1 one rect {left} {top} {across[0]} {down}
    protect {each(1, 2)} other rect {second} {top} {across[1]} {down}
    """)
  check_turns(drawn, 2 + spare_frames, seed)
}

// The teaser is a strip along the top, which is a tenth of the picture at most. It may be any part
// of the margin, and may run on into either region.
test "with any teaser, each region has its turn, and only wiping makes a release cost points" (
  margin: Gap,
  across: SmallSide,
  down: FewRanks,
  spare_frames: Span,
  seed: Int,
) {
  set_time_limit(120s)
  drawn = scene.parse("""
    picture 30 30 red
    teaser rect 0 0 {across} {down}
    protect 2 subject rect 0 {margin + 1} 30 30
    protect 1 eye rect 20 1 4 4
    """)
  check_turns(drawn, 2 + spare_frames, seed)

  var film = film_of(drawn, 2 + spare_frames, seed)
  opening = copy film.wall.grout
  for release in copy film.schedule.starts[1..] {
    while film.frame + 1 < release { film.advance() }
    expect film.schedule.costly_releases().has(release) == (film.wall.grout != opening)
  }
}

type Nook = Int where 1 <= it <= 12

// The margin is a hole in the least telling rank, and may have a teaser in it. The sponge can reach
// a smaller one in a corner than in the middle.
test "a margin under a tenth waits, whatever its shape, and a larger one has its turn" (
  across: Nook,
  down: Nook,
  has_teaser: Bool,
  has_eye: Bool,
  spare_frames: Span,
  seed: Int,
) {
  set_time_limit(120s)
  (left, top) = each((0, 0), (40 - across, 9), (14, 9))
  (right, bottom) = (left + across, top + down)
  around = "0 0 40 0 40 30 0 30 0 0"
  inside = "{left} {top} {left} {bottom} {right} {bottom} {right} {top} {left} {top}"
  var text = "picture 40 30 red\nprotect 2 all polygon {around} {inside}\n"
  if has_teaser { text.add("teaser rect {left} {top} 1 1\n") }
  if has_eye { text.add("protect 1 eye rect 39 29 1 1\n") }
  drawn = scene.parse(text)
  if 10 * margin_of(drawn).size >= 40 * 30 { return check_turns(drawn, 2 + spare_frames, seed) }

  picture = drawn.picture()
  var film = film_of(drawn, 2 + spare_frames, seed)
  opening = film.image(picture)
  expect film.wall.grout.has(0) == has_teaser
  film.advance()
  expect film.image(picture) == opening and film.release_of(drawn.ranking.regions[0]) == 2
  expect not film.schedule.costly_releases().has(2)
}
