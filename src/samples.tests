// Scenes, rankings and films that several modules' tests use.
import vectors { vec2 }
import ./film { Film }
import ./footprints { Footprint }
import ./image { Grid }
import ./regions { Rank, Ranking, Region }
import ./scene { Scene }
import ./schedule { Frame }
import ./shapes { Shape }

// The units of grout that are spread on a picture depend only on its size.
pub const plain = "picture 30 30 red\n"
pub const plain_grout = 165_949

// The nose is close below the eyes.
pub const face = """
  picture 320 240 skyblue
  circle 160 120 70 wheat
  circle 135 105 8 black
  circle 185 105 8 black
  circle 160 125 6 red
  line 4 135 150 160 158 185 150 brown
  protect 1 eyes rect 120 95 80 20
  protect 2 nose circle 160 125 8
  protect 3 mouth rect 130 145 60 16
  answer a face
  """

pub const face_grout = 14_197_331

// A picture that's 30 wide, with up to three spots along its top, each of its own rank.
pub fn spotted(height: Int, spots: Int) -> Text {
  var text = "picture 30 {height} red\n"
  for rank in 1..=spots { text.add("protect {rank} spot circle {8 * rank} 0 3\n") }
  text
}

// Adds a less telling subject to those spots, which takes so many columns from the left. So 30
// leaves no margin, 28 leaves under a tenth, and 27 leaves a tenth.
pub fn spotted_subject(height: Int, spots: Int, columns: Int) -> Text {
  spotted(height, spots) + "protect 4 subject rect 0 0 {columns} 30\n"
}

// Each span is a region's rank, first column and width. It goes from the top to the bottom.
pub fn ranking_of(grid: Grid, spans: [(Rank, F64, F64)]) -> Ranking {
  var ranking = Ranking(grid)
  for (rank, left, width) in spans {
    shape = Shape.rectangle(vec2(left, 0), vec2(width, F64(grid.height)))
    ranking.add(Region { rank, name: "", footprint: Footprint(shape, grid) })
  }

  ranking
}

pub fn film_of(drawn: Scene, last_frame: Frame, seed: Int) -> Film {
  Film(drawn.ranking, drawn.teaser, last_frame, seed)
}
