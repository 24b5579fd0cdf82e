// The regions that would give the answer away, and the stage of the round that releases each.
//
// Stage 0 releases nothing. It's the turn of the margin, which is the pixels in no region, and is
// empty if those are under a tenth of the picture. Each later stage releases one rank, and rank 1
// goes last.
import ./footprints { Footprint }
import ./image { Grid }

pub type Rank = Int where it >= 1
pub type Stage = Size

pub data Region { rank: Rank, name: Text, footprint: Footprint }

// A region holds every pixel that its shape would tint, so that it hides a smoothed edge too.
pub fn Region.holds(self, pixel: Size) -> Bool {
  claim never panics
  claim terminates

  @footprint.tints(pixel)
}

pub type Ranking {
  pub readonly grid: Grid,  // the picture that the regions were traced on
  pub readonly regions: List<Region>,
  pub readonly ranks: List<Rank>,  // the ranks in use
}
  claim every region in @regions { @ranks.has(region.rank) and region.footprint.grid == @grid }

pub fn Ranking.new(grid: Grid) -> Ranking { Ranking { grid, regions: [], ranks: [] } }

pub fn Ranking.add(edit self, take region: Region) {
  require region.footprint.grid == @grid
  claim @regions.size == old @regions.size + 1 and @grid == old @grid

  @ranks.push_unique(region.rank)
  @regions.push(region)
}

pub fn Ranking.last_stage(self) -> Stage { @ranks.size }

pub fn Ranking.stage_of(self, rank: Rank) -> Stage {
  claim result <= @last_stage()
  claim if @ranks.has(rank) { result >= 1 }

  @ranks.count(other => other >= rank)
}

pub proof fn more_telling_is_a_later_stage(ranking: Ranking, telling: Region, other: Region) {
  require ranking.ranks.has(telling.rank), telling.rank < other.rank
  claim ranking.stage_of(telling.rank) > ranking.stage_of(other.rank)
}

// A region's own pixels are those that aren't in any more telling region.
pub spec fn Ranking.is_own(self, region: Region, pixel: Int) -> Bool {
  0 <= pixel < @grid.area()
    and region.holds(pixel)
    and every other in @regions { other.rank >= region.rank or not other.holds(pixel) }
}

pub spec fn Ranking.own_pixels(self, region: Region) -> List<Int> {
  range_list(0, @grid.area()).filter(pixel => @is_own(region, pixel))
}

// The margin is the pixels that are in no region.
pub spec fn Ranking.is_in_margin(self, pixel: Int) -> Bool {
  0 <= pixel < @grid.area() and every region in @regions { not region.holds(pixel) }
}

pub spec fn Ranking.margin(self) -> List<Int> {
  range_list(0, @grid.area()).filter(pixel => @is_in_margin(pixel))
}

pub fn Ranking.has_own_pixels(self, region: Region) -> Bool {
  require region.footprint.grid == @grid
  claim if result {
    any pixel in 0..@grid.area() { @is_own(region, pixel) }
  }

  region.footprint.tints_any(pixel => {
    not @regions.any(other => other.rank < region.rank and other.holds(pixel))
  })
}

// Returns whether the spot has any pixel that's in no region.
pub fn Ranking.reaches_margin(self, spot: Footprint) -> Bool {
  require spot.grid == @grid
  claim if result {
    any pixel in 0..@grid.area() { spot.tints(pixel) and @is_in_margin(pixel) }
  }

  spot.tints_any(pixel => not @regions.any(region => region.holds(pixel)))
}

// Each pixel waits for the most telling region that holds it, and no longer.
pub spec fn Ranking.are_releases(self, releases: [Stage]) -> Bool {
  releases.size == @grid.area() and every pixel in 0..releases.size {
    (every region in @regions {
      if region.holds(pixel) { releases[pixel] >= @stage_of(region.rank) }
    })
      and (releases[pixel] == 0 or any region in @regions {
        region.holds(pixel) and releases[pixel] == @stage_of(region.rank)
      })
  }
}

pub proof fn own_pixels_are_released_with_their_region(
  ranking: Ranking,
  releases: [Stage],
  region: Region,
  pixel: Size,
) {
  require ranking.are_releases(releases), pixel < ranking.grid.area()
  require any each in ranking.regions { identical(each, region) }
  claim ranking.is_own(region, pixel)
    == (region.holds(pixel) and releases[pixel] == ranking.stage_of(region.rank))
}

// Returns the stage that releases each pixel.
pub fn Ranking.release_stages(self) -> List<Stage> {
  claim @are_releases(result)

  var stages: List<Stage> = List.filled(@grid.area(), 0)
  for region in @regions {
    stage = @stage_of(region.rank)
    for pixel in 0..stages.size {
      if stages[pixel] < stage and region.holds(pixel) { stages[pixel] = stage }
    }
  }

  stages
}
