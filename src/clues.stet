// What a region's release gives the guessers: its own pixels, which no more telling region holds.
// The margin, which is in no region, can be a clue too.
import ./regions { Ranking, Region, Stage }
import ./runs { Run }
import ./wall { Wall }

pub type Clue { pub readonly stage: Stage, runs: List<Run> }
  claim every run in @runs { run.first <= run.end }

spec fn pixels_in(all: [Run]) -> List<Int> { all.flat_map(run => range_list(run.first, run.end)) }

pub spec fn Clue.members(self) -> List<Int> { pixels_in(@runs) }

// At least half of these pixels have no grout.
pub spec fn is_half_bare(pixels: [Int], grout: [u8]) -> Bool {
  2 * pixels.count(pixel => grout.get(pixel) == 0) >= pixels.size
}

pub spec fn Clue.is_half_bare_on(self, wall: Wall) -> Bool { is_half_bare(@members(), wall.grout) }

// The clue has the region's stage, and just its own pixels.
pub spec fn Clue.is_of(self, region: Region, ranking: Ranking) -> Bool {
  @stage == ranking.stage_of(region.rank) and @members() == ranking.own_pixels(region)
}

// Each region has its clue.
pub spec fn are_of_regions(clues: [Clue], ranking: Ranking) -> Bool {
  clues.size == ranking.regions.size
    and every at, region in ranking.regions { clues[at].is_of(region, ranking) }
}

pub fn of_regions(ranking: Ranking, wall: Wall) -> List<Clue> {
  proved require ranking.are_releases(wall.releases)
  claim are_of_regions(result, ranking)

  var clues = List<Clue>()
  for at in 0..ranking.regions.size {
    invariant clues.size == at
    invariant every done in 0..at { clues[done].is_of(ranking.regions[done], ranking) }

    clues.push(of_region(ranking, wall, at))
  }

  clues
}

fn of_region(ranking: Ranking, wall: Wall, at: Size) -> Clue {
  require at < ranking.regions.size
  proved require ranking.are_releases(wall.releases)
  claim result.is_of(ranking.regions[at], ranking)

  region = ranking.regions[at]
  stage = ranking.stage_of(region.rank)
  prove every pixel in 0..ranking.grid.area() {
    ranking.is_own(region, pixel) == (wall.releases[pixel] == stage and region.holds(pixel))
  } by {
    // A more telling region's pixels have a later stage, so the stage tells them apart.
    regions.own_pixels_are_released_with_their_region(ranking, wall.releases, region, pixel)
  }

  Clue(wall, stage, pixel => region.holds(pixel))
}

// The pixels that wait for no release.
pub spec fn margin_on(wall: Wall) -> List<Int> {
  range_list(0, wall.grid.area()).filter(pixel => wall.releases[pixel] == 0)
}

// The margin is the least telling clue, but a sliver of one isn't worth the audience's time.
pub fn of_margin(wall: Wall) -> Clue? {
  claim (result is not none) == (10 * margin_on(wall).size >= wall.grid.area())
  claim if result is some(clue) { clue.stage == 0 and clue.members() == margin_on(wall) }

  if 10 * wall.releases.count(release => release == 0) < wall.grid.area() { return none }
  Clue(wall, 0, _ => true)
}

// A pixel that's released later than its region belongs to a more telling one.
pub fn Clue.new(wall: Wall, stage: Stage, holds: fn(Size) -> Bool) -> Clue {
  claim result.stage == stage
  claim result.members() == range_list(0, wall.releases.size)
    .filter(pixel => wall.releases[pixel] == stage and holds(pixel))

  var found = List<Run>()
  for pixel, release in wall.releases {
    invariant every run in found { run.first <= run.end }
    invariant pixels_in(found)
      == range_list(0, pixel).filter(each => wall.releases[each] == stage and holds(each))

    if release != stage or not holds(pixel) { continue }
    spec before = pixels_in(found)
    runs.add(edit found, Run { first: pixel, end: pixel + 1 })
    prove pixels_in(found) == before + [pixel]
  }

  Clue { stage, runs: found }
}

pub fn Clue.pixels(self) -> List<Size> {
  var pixels = List<Size>()
  for run in @runs {
    for pixel in run.first..run.end { pixels.push(pixel) }
  }

  pixels
}

// A clue is owed from its release on, whenever less than half of it is bare.
pub fn Clue.is_owed(self, wall: Wall) -> Bool {
  claim result == (wall.stage >= @stage and not is_half_bare(@members(), wall.grout))

  if wall.stage < @stage { return false }
  var bare = 0, size = 0
  for at, run in @runs {
    invariant size == pixels_in(@runs[..at]).size
    invariant bare == pixels_in(@runs[..at]).count(pixel => wall.grout.get(pixel) == 0)

    bare += wall.grout[run.first..run.end].count(units => units == 0)
    size += run.end - run.first
  }

  2 * bare < size
}
