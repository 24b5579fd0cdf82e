// A film with a board under its picture, which gives the points and then the answer.
import ./board { Board, Score }
import ./film { Film }
import ./image { Image }
import ./layout { Layout }
import ./scene { Answer }
import ./schedule { Frame, FrameRate, Prize }

const warning_seconds = 3

// For how many more seconds the last frame is repeated.
pub type Hold = Int where 0 <= it <= 60

pub data Show { layout: Layout, rate: FrameRate, prize: Prize, answer: Answer?, hold: Hold }

// The last frame that's saved, counting the hold.
pub fn Show.last_frame(self, film: Film) -> Frame { film.schedule.last_frame + @hold * @rate }

pub fn Show.board(self, film: Film) -> Board {
  claim (result is :answer(_)) == film.wall.is_clean()
  claim if result is :answer(text) { text == (@answer else "0") }
  claim if result is :score(score) {
    score.frame == film.frame
      and score.last_frame == film.schedule.last_frame
      and score.marks == film.schedule.starts[film.schedule.first_wiping + 1..]
      and score.is_warning == any mark in score.marks { mark - 3 * @rate <= film.frame < mark }
  }

  points = film.points(@rate, @prize)
  if points == 0 { return :answer(@answer else "0") }

  marks = film.schedule.costly_releases()
  :score(Score {
    points,
    is_warning: marks.any(mark => 0 < mark - film.frame <= warning_seconds * @rate),
    frame: film.frame,
    last_frame: film.schedule.last_frame,
    marks,
  })
}

pub fn Show.image(self, film: Film, picture: Image) -> Image {
  require picture.grid == film.wall.grid, picture.grid == @layout.picture

  claim result.grid == @layout.frame

  // The picture's part is the film's frame, centered at the top.
  claim every y in 0..picture.grid.height {
    every x in 0..picture.grid.width {
      result.at((result.grid.width - picture.grid.width) / 2 + x, y) == film.image(picture).at(x, y)
    }
  }

  // The board is below it.
  claim every y in 0..@layout.board.height {
    every x in 0..result.grid.width {
      result.at(x, picture.grid.height + y) == @board(film).image(@layout.board).at(x, y)
    }
  }

  // Beside it is only the background.
  claim every y in 0..picture.grid.height {
    every x in 0..result.grid.width {
      if x < @layout.left() or x >= @layout.left() + picture.grid.width {
        result.at(x, y) == board.background
      }
    }
  }

  @layout.compose(film.image(picture), @board(film).image(@layout.board))
}

// `whole` is the film that points.csv is written from.
pub proof fn the_board_gives_the_listed_points(show: Show, whole: Film, shown: Film) {
  spec listed = schedule.earned(whole.steps(show.rate, show.prize), shown.frame)

  require whole.has_played(shown)

  claim if show.board(shown) is :score(score) {
    score.points == listed and listed > 0
  } else {
    listed == 0
  }

  // The answer begins at the frame that the host is told.
  claim (show.board(shown) is :answer(_)) == (shown.frame >= whole.clean_frame)
}

// While a guess earns anything, another answer, or none, changes no pixel of the frame.
pub proof fn the_answer_changes_nothing_until_the_points_end(
  show: Show,
  answer: Answer?,
  whole: Film,
  shown: Film,
  picture: Image,
) {
  require picture.grid == shown.wall.grid, picture.grid == show.layout.picture
  require whole.has_played(shown)
  require schedule.earned(whole.steps(show.rate, show.prize), shown.frame) > 0

  claim if show.image(shown, picture) returns frame {
    if Show { ..show, answer }.image(shown, picture) returns other { frame == other }
  }

  film.a_frame_earns_what_the_steps_say(whole, shown, show.rate, show.prize)
}

// Apart from each whole second and the end, the points never fall without a warning.
pub proof fn no_fall_is_unannounced(show: Show, earlier: Film, later: Film) {
  require earlier.schedule == later.schedule, later.frame == earlier.frame + 1
  require later.frame % show.rate != 0

  claim if show.board(earlier) is :score(first) and show.board(later) is :score(second) {
    second.points == first.points or (first.is_warning and first.marks.has(later.frame))
  }
}
