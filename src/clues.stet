// What a region's release gives the guessers: its own pixels, which no more telling region holds.
import ./regions { Ranking, Stage }
import ./wall { Wall }

// Pixels that are numbered in a row, up to but not including `end`.
type Run { first: Size, end: Size }

pub type Clue { stage: Stage, runs: List<Run> }

// Returns a clue for each region.
pub fn of_regions(ranking: Ranking, wall: Wall) -> List<Clue> {
  ranking.regions.map(region => {
    Clue(wall, ranking.stage_of(region.rank), pixel => region.holds(wall.grid, pixel))
  })
}

// A pixel that's released later than its region belongs to a more telling one.
pub fn Clue.new(wall: Wall, stage: Stage, holds: fn(Size) -> Bool) -> Clue {
  var runs = List<Run>()
  for pixel, release in wall.releases {
    if release != stage or not holds(pixel) { continue }
    if edit runs.last() is some(run) and run.end == pixel {
      run.end += 1
    } else {
      runs.push(Run { first: pixel, end: pixel + 1 })
    }
  }

  Clue { stage, runs }
}

pub fn Clue.pixels(self) -> List<Size> {
  var pixels = List<Size>()
  for run in @runs {
    for pixel in run.first..run.end { pixels.push(pixel) }
  }

  pixels
}

// A clue is owed from its release on, whenever less than half of it is bare.
pub fn Clue.is_owed(self, wall: Wall) -> Bool {
  if wall.stage < @stage { return false }
  bare = @runs.sum(run => wall.grout[run.first..run.end].count(units => units == 0))
  2 * bare < @runs.sum(run => run.end - run.first)
}
