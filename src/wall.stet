// Where every unit of grout is. Only this module can move any.
import ./image { Grid }
import ./regions { Stage }

// Nothing of the picture shows through this many units of grout.
pub const opaque = 100

pub type Coat = u8 where it >= opaque

pub type Wall {
  pub readonly grid: Grid,
  pub readonly grout: List<u8>,        // the units on each pixel
  pub readonly releases: List<Stage>,  // the stage that releases each pixel
  pub readonly stage: Stage,
  pub readonly spread: Int,    // the units that were put on at the start
  pub readonly carried: Int,   // the units in the sponge
  pub readonly capacity: Int,  // the most that the sponge holds
  pub readonly rinsed: Int,
}
  claim @grout.size == @grid.area() and @releases.size == @grid.area()
  // Every unit is on the picture, in the sponge or rinsed away.
  claim @grout.sum() + @carried + @rinsed == @spread
  claim 0 <= @carried <= @capacity and @capacity > 0 and @rinsed >= 0
  // A pixel that isn't released yet is completely hidden.
  claim every pixel in 0..@grout.size {
    if @stage < @releases[pixel] { @grout[pixel] >= opaque }
  }
  claim every method {
    @spread == old @spread
      and @releases == old @releases
      and @grid == old @grid
      and @capacity == old @capacity
  }

pub fn Wall.new(grid: Grid, coat: [Coat], take releases: List<Stage>, capacity: Int) -> Wall {
  require coat.size == grid.area(), releases.size == grid.area(), capacity > 0
  claim result.grid == grid and result.releases == old releases and result.stage == 0
  claim result.carried == 0 and result.rinsed == 0

  grout = coat.map(units => u8(units))
  spread = grout.sum(units => Int(units))
  Wall { grid, grout, releases, stage: 0, spread, carried: 0, capacity, rinsed: 0 }
}

// Only the stage may differ.
pub spec fn Wall.carries_on_from(self, was: Wall) -> Bool {
  @grid == was.grid
    and @grout == was.grout
    and @releases == was.releases
    and @spread == was.spread
    and @carried == was.carried
    and @capacity == was.capacity
    and @rinsed == was.rinsed
}

pub fn Wall.begin_stage(edit self, stage: Stage) {
  require stage >= @stage
  claim @stage == stage and @carries_on_from(old self)

  @stage = stage
}

pub fn Wall.is_protected(self, pixel: Size) -> Bool { @stage < @releases[pixel] }

pub fn Wall.on_picture(self) -> Int {
  claim result == @grout.sum()

  @spread - @carried - @rinsed
}

pub fn Wall.is_clean(self) -> Bool { @grout.all(units => units == 0) }

// How full the sponge is, from 0 to 1.
pub fn Wall.sponge_fill(self) -> F64 {
  claim if @carried == 0 { result == 0.0 }

  F64(@carried) / F64(@capacity)
}

// Moves grout between a pixel and the sponge until the pixel has `wanted` units, or the sponge is
// full or empty. A protected pixel is left alone, as if it were taped over.
pub fn Wall.exchange(edit self, pixel: Size, wanted: u8) {
  require pixel < @grout.size
  claim @stage == old @stage and @rinsed == old @rinsed
  claim every other in 0..@grout.size { other == pixel or @grout[other] == old @grout[other] }
  claim @is_protected(pixel) or @grout[pixel] == wanted or @carried == 0 or @carried == @capacity

  if @is_protected(pixel) { return }
  had = Int(@grout[pixel])
  lifted = (had - wanted).clamp(-@carried, @capacity - @carried)
  @grout[pixel] = u8(had - lifted)
  @carried += lifted
}

// Rinses the wanted pixels bare, without the sponge. A protected one is left alone here too.
pub fn Wall.rinse_spot(edit self, is_wanted: fn(Size) -> Bool) {
  claim @stage == old @stage and @carried == old @carried
  claim every pixel in 0..@grout.size {
    @grout[pixel]
      == if is_wanted(pixel) and not @is_protected(pixel) { 0 } else { old @grout[pixel] }
  }

  for pixel in 0..@grout.size {
    if @stage < @releases[pixel] or not is_wanted(pixel) { continue }
    @rinsed += @grout[pixel]
    @grout[pixel] = 0
  }
}

pub fn Wall.rinse(edit self) {
  claim @carried == 0 and @grout == old @grout and @stage == old @stage
  claim @rinsed == old @rinsed + old @carried

  @rinsed += @carried
  @carried = 0
}
