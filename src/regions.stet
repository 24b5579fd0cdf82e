// The regions that would give the answer away, and the stage of the round that releases each.
//
// Stage 0 releases nothing. It's the turn of the margin, which is the pixels in no region, and is
// empty if those are under a tenth of the picture. Each later stage releases one rank, and rank 1
// goes last.
import ./footprints { Footprint }
import ./image { Grid }

pub type Rank = Int where it >= 1
pub type Stage = Size

pub data Region { rank: Rank, name: Text, footprint: Footprint }

// A region holds every pixel that its shape would tint, so that it hides a smoothed edge too.
pub fn Region.holds(self, grid: Grid, pixel: Size) -> Bool {
  claim never panics
  claim terminates

  @footprint.tints(grid, pixel)
}

pub type Ranking {
  pub readonly regions: List<Region>,
  pub readonly ranks: List<Rank>,  // the ranks in use
}
  claim every region in @regions { @ranks.has(region.rank) }

pub fn Ranking.new() -> Ranking { Ranking { regions: [], ranks: [] } }

pub fn Ranking.add(edit self, take region: Region) {
  claim @regions.size == old @regions.size + 1

  @ranks.push_unique(region.rank)
  @regions.push(region)
}

pub fn Ranking.last_stage(self) -> Stage { @ranks.size }

pub fn Ranking.stage_of(self, rank: Rank) -> Stage {
  claim result <= @last_stage()
  claim if @ranks.has(rank) { result >= 1 }

  @ranks.count(other => other >= rank)
}

pub proof fn more_telling_is_a_later_stage(ranking: Ranking, telling: Region, other: Region) {
  require ranking.ranks.has(telling.rank), telling.rank < other.rank
  claim ranking.stage_of(telling.rank) > ranking.stage_of(other.rank)
}

// A region's own pixels are those that aren't in any more telling region.
pub spec fn Ranking.is_own(self, region: Region, grid: Grid, pixel: Int) -> Bool {
  0 <= pixel < grid.area()
    and region.holds(grid, pixel)
    and every other in @regions { other.rank >= region.rank or not other.holds(grid, pixel) }
}

pub spec fn Ranking.own_pixels(self, region: Region, grid: Grid) -> List<Int> {
  range_list(0, grid.area()).filter(pixel => @is_own(region, grid, pixel))
}

// The margin is the pixels that are in no region.
pub spec fn Ranking.is_in_margin(self, grid: Grid, pixel: Int) -> Bool {
  0 <= pixel < grid.area() and every region in @regions { not region.holds(grid, pixel) }
}

pub spec fn Ranking.margin(self, grid: Grid) -> List<Int> {
  range_list(0, grid.area()).filter(pixel => @is_in_margin(grid, pixel))
}

pub fn Ranking.has_own_pixels(self, region: Region, grid: Grid) -> Bool {
  claim if result {
    any pixel in 0..grid.area() { @is_own(region, grid, pixel) }
  }

  region.footprint.tints_any(grid, pixel => {
    not @regions.any(other => other.rank < region.rank and other.holds(grid, pixel))
  })
}

// Returns whether the spot has any pixel that's in no region.
pub fn Ranking.reaches_margin(self, spot: Footprint, grid: Grid) -> Bool {
  claim if result {
    any pixel in 0..grid.area() { spot.tints(grid, pixel) and @is_in_margin(grid, pixel) }
  }

  spot.tints_any(grid, pixel => not @regions.any(region => region.holds(grid, pixel)))
}

// Each pixel waits for the most telling region that holds it, and no longer.
pub spec fn Ranking.are_releases(self, grid: Grid, releases: [Stage]) -> Bool {
  releases.size == grid.area() and every pixel in 0..releases.size {
    (every region in @regions {
      if region.holds(grid, pixel) { releases[pixel] >= @stage_of(region.rank) }
    })
      and (releases[pixel] == 0 or any region in @regions {
        region.holds(grid, pixel) and releases[pixel] == @stage_of(region.rank)
      })
  }
}

pub proof fn own_pixels_are_released_with_their_region(
  ranking: Ranking,
  grid: Grid,
  releases: [Stage],
  region: Region,
  pixel: Size,
) {
  require ranking.are_releases(grid, releases), pixel < grid.area()
  require any each in ranking.regions { identical(each, region) }
  claim ranking.is_own(region, grid, pixel)
    == (region.holds(grid, pixel) and releases[pixel] == ranking.stage_of(region.rank))
}

// Returns the stage that releases each pixel.
pub fn Ranking.release_stages(self, grid: Grid) -> List<Stage> {
  claim @are_releases(grid, result)

  var stages: List<Stage> = List.filled(grid.area(), 0)
  for region in @regions {
    stage = @stage_of(region.rank)
    for pixel in 0..stages.size {
      if stages[pixel] < stage and region.holds(grid, pixel) { stages[pixel] = stage }
    }
  }

  stages
}
