// A film with a board under its picture, which gives the points and then the answer.
import ./board { Board, Score }
import ./film { Film }
import ./image { Image }
import ./layout { Layout }
import ./scene { Answer }
import ./schedule { Frame, FrameRate, Prize }

const warning_seconds = 3

// For how many more seconds the last frame is repeated.
pub type Hold = Int where 0 <= it <= 60

pub data Show { layout: Layout, rate: FrameRate, prize: Prize, answer: Answer?, hold: Hold }

// The last frame that's saved, counting the hold.
pub fn Show.last_frame(self, film: Film) -> Frame { film.schedule.last_frame + @hold * @rate }

pub fn Show.board(self, film: Film) -> Board {
  points = film.points(@rate, @prize)
  if points == 0 { return :answer(@answer else "0") }

  marks = film.schedule.costly_releases()
  :score(Score {
    points,
    is_warning: marks.any(mark => 0 < mark - film.frame <= warning_seconds * @rate),
    frame: film.frame,
    last_frame: film.schedule.last_frame,
    marks,
  })
}

pub fn Show.image(self, film: Film, picture: Image) -> Image {
  require picture.grid == film.wall.grid, picture.grid == @layout.picture

  @layout.compose(film.image(picture), @board(film).image(@layout.board))
}
