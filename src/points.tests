// What a guess earns in a film that's really played. schedule.tests has the arithmetic alone.
import ./film { Film }
import ./samples { film_of, spotted, spotted_subject }
import ./scene
import ./schedule { Frame, Prize, Step }
import ./sheets

// Plays the film to its end, and returns the first frame that had no grout on the picture.
fn play_out(edit round: Film) -> Frame {
  while round.wall.grout.any(units => units > 0) { round.advance() }
  clean = round.frame
  while not round.is_over() {
    round.advance()
    expect round.wall.is_clean()  // Grout that came back would earn nothing.
  }

  clean
}

const logo = "picture 320 240 skyblue\ncircle 160 120 6 red\nprotect 1 logo circle 160 120 7\n"
const lighthouse: [u8] = embed "../examples/lighthouse.scene"

test "a logo or the lighthouse earns nothing once the last grout is off" {
  set_time_limit(120s)
  var round = film_of(scene.parse(each(logo, "{lighthouse.utf8_lossy()}")), 800, 1)
  clean = play_out(edit round)
  expect clean < 800
  csv = sheets.points_csv(round.steps(20, 1000), 20)
  expect csv.lines().last() == "{clean / 20}.{(clean % 20 * 50).zero_pad(3)},{clean},0"
}

// In these, a loaded sponge lifts the last grout partway through a stroke.
test "grout never comes back once the points have ended" {
  text = each(
    "picture 11 13 red\nprotect 3 a rect 4 0 3 13",
    "picture 15 14 red\nprotect 2 a rect 11 4 13 1\nprotect 2 b rect 8 0 5 14",
  )
  var round = film_of(scene.parse(text), 800, 1)
  clean = play_out(edit round)
  expect round.steps(20, 1000).last() == Step { frame: clean, points: 0 }
}

type Small = Int where 1 <= it <= 30
type FewRanks = Int where 0 <= it <= 3

test "in any round, a frame earns points until the first with no grout, and then none" (
  height: Small,
  ranks: FewRanks,
  spare_frames: u8,
  rate: Small,
  prize: Prize,
  seed: Int,
) {
  set_time_limit(120s)
  text = spotted(height, ranks)
  var round = film_of(scene.parse(text), ranks + 1 + spare_frames, seed)
  clean = play_out(edit round)
  steps = round.steps(rate, prize)
  expect steps.last() == Step { frame: clean, points: 0 }
  for step in steps[..steps.size - 1] { expect step.frame < clean and step.points >= 1 }
}

// The rows before the last, by the rules in NOTES.md. `costly` has the releases that cost points.
fn plain_steps(costly: [Frame], last: Frame, clean: Frame, rate: Int, prize: Int) -> List<Step> {
  for_releases = if costly.is_empty() { 0 } else { prize / 2 }
  var steps = List<Step>()
  for frame in 0..clean {
    if frame % rate != 0 and not costly.has(frame) { continue }
    var points = prize - (prize - for_releases) * frame / last
    passed = costly.count(release => release <= frame)
    if passed > 0 { points -= (for_releases * passed).ceil_div(costly.size) }
    if steps.all(step => step.points > points) { steps.push(Step { frame, points }) }
  }

  steps
}

// The least telling region leaves anything from none of the picture to nearly all of it.
test "in any round, a release costs its share just if something was wiped before it" (
  height: Small,
  spots: FewRanks,
  spare_frames: u8,
  rate: Small,
  prize: Prize,
  seed: Int,
) {
  set_time_limit(120s)
  text = spotted_subject(height, spots, columns: each(30, 28, 27, 2))
  var round = film_of(scene.parse(text), spots + 2 + spare_frames, seed)
  fresh = copy round.wall.grout
  var costly = List<Frame>()
  for release in copy round.schedule.starts[1..] {
    while round.frame + 1 < release { round.advance() }
    if round.wall.grout != fresh { costly.push(release) }
  }

  clean = play_out(edit round)
  expect round.steps(rate, prize)
    == plain_steps(costly, round.frame, clean, rate, prize) + [Step { frame: clean, points: 0 }]
}

test "in any round, each frame knows the points that its row will give" (
  height: Small,
  spots: FewRanks,
  spare_frames: u8,
  rate: Small,
  prize: Prize,
  seed: Int,
) {
  set_time_limit(120s)
  text = spotted_subject(height, spots, columns: each(30, 2))
  var round = film_of(scene.parse(text), spots + 2 + spare_frames, seed)
  var earned: List<Int> = [round.points(rate, prize)]
  while not round.is_over() {
    round.advance()
    earned.push(round.points(rate, prize))
  }

  steps = round.steps(rate, prize)
  for frame, points in earned {
    expect steps.last_where(step => step.frame <= frame)?.points == points
  }
}
