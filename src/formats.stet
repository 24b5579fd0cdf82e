// The two ways to save a round, which are named for their commands.
import ./film { Film }
import ./image { Image }
import ./schedule { Frame }
import ./show { Show }

// `film` saves the picture alone. `show` puts a board under it, and holds the last frame.
pub type Format = film | show(Show)

// The number of the last frame that's saved, counting any hold.
pub fn Format.last_frame(self, film: Film) -> Frame {
  match self {
    :film => film.schedule.last_frame
    :show(show) => show.last_frame(film)
  }
}

// The film's present frame, as it's saved.
pub fn Format.image(self, film: Film, picture: Image) -> Image {
  match self {
    :film => film.image(picture)
    :show(show) => show.image(film, picture)
  }
}

pub fn Format.ends_on_an_answer(self) -> Bool { self is :show(show) and show.answer is not none }
