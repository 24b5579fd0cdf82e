import ./audience { crop }
import ./image { Rect }
import ./samples { film_of, plain, spotted_subject }
import ./scene

// Plays a round, and returns what `look` saw in each frame.
fn watch<T: Owned>(
  text: Str,
  last_frame: Int,
  rate: FrameRate,
  look: fn(Show, Film, Image) -> T,
) -> List<T> {
  drawn = scene.parse(text)
  show = Show { layout: Layout(drawn.grid), rate, prize: 1000, answer: drawn.answer, hold: 0 }
  picture = drawn.picture()
  var film = film_of(drawn, last_frame, 1)
  var seen: List<T> = [look(show, film, picture)]
  while not film.is_over() {
    film.advance()
    seen.push(look(show, film, picture))
  }

  seen
}

fn boards_of(text: Str, last_frame: Int, rate: FrameRate) -> List<Board> {
  watch(text, last_frame, rate, (show, film, _) => show.board(film))
}

const spots = plain + "protect 2 left circle 6 6 3\nprotect 1 right circle 22 22 3\n"

test "the digits are red for three seconds before each release, but not in its own frame" {
  boards = boards_of(spots, 80, 2)
  :score(first) = boards[0] else panic("the first frame earns the prize")
  [early, late] = first.marks else panic("there are two releases")
  red = List
    .filled_by(81, frame => frame)
    .filter(frame => { boards[frame] is :score(score) and score.is_warning })

  expect red == List.filled_by(6, at => early - 6 + at) + List.filled_by(6, at => late - 6 + at)
}

test "the answer comes with the first frame that has no grout, even before the last" {
  (line, shown) = each(("answer Red\n", "RED"), ("", "0"))
  seen = watch(spots + line, 800, 20, (show, film, _) => (film.wall.is_clean(), show.board(film)))
  expect seen[799].0
  for (is_clean, board) in seen {
    if is_clean { expect board == :answer(shown) } else { expect board is :score(_) }
  }
}

type Few = Int where 0 <= it <= 3
type Rate = Int where 1 <= it <= 5

// The least telling region leaves anything from none of the picture to nearly all of it.
test "in any round, a release is marked and warned of just if something was wiped before it" (
  ranks: Few,
  spare_frames: u8,
  rate: Rate,
) {
  set_time_limit(120s)
  text = spotted_subject(30, ranks, columns: each(30, 28, 27, 2))
  last_frame = ranks + 2 + spare_frames
  seen = watch(text, last_frame, rate, (show, film, _) => {
    is_next = film.ranking.regions.any(region => film.release_of(region) == film.frame + 1)
    (is_next and film.wall.on_picture() < film.wall.spread, show.board(film))
  })

  marks = List.filled_by(last_frame, frame => frame + 1).filter(release => seen[release - 1].0)
  for frame, (_, board) in seen {
    :score(score) = board else continue
    expect score.marks.map(mark => Int(mark)) == marks
    expect score.frame == frame and score.last_frame == last_frame
    expect score.is_warning == marks.any(mark => mark - 3 * rate <= frame and frame < mark)
  }
}

fn frames_of(text: Str) -> List<Image> {
  watch(text, 4, 1, (show, film, picture) => show.image(film, picture))
}

test "no frame that earns points depends on the answer" {
  frames = frames_of(spots + "answer {each("I", "Two spots that nobody can see!")}")
  unanswered = frames_of(spots)
  expect frames[..4] == unanswered[..4] and frames[4] != unanswered[4]
}

test "the picture's colors and the regions' names change nothing outside the picture" {
  frames = frames_of(spots + "answer spots")
  others = frames_of(spots.replace("red", "navy").replace("left", "zebra") + "answer spots")
  outside = [
    Rect { left: 0, top: 0, width: 145, height: 30 },
    Rect { left: 175, top: 0, width: 145, height: 30 },
    Rect { left: 0, top: 30, width: 320, height: 40 },
  ]
  for at, frame in frames {
    for part in outside { expect crop(frame, part) == crop(others[at], part) }
  }

  expect frames[4] != others[4]
}
