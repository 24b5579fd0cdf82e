// A whole round: it's planned, timed, and then played a frame at a time.
//
// A film is only given the picture to draw a frame, which can't change the film. So no color
// affects a stroke, the grout, a release time or the points.
import ./clues
import ./footprints { Footprint }
import ./image { Image }
import ./motion { Pose }
import ./planner { Plan }
import ./regions { Ranking, Region }
import ./render
import ./schedule { Frame, FrameRate, Prize, Schedule, Step }
import ./sponge { Sponge }
import ./wall { Wall }

pub type Film {
  pub readonly ranking: Ranking,
  pub readonly schedule: Schedule,
  pub readonly frame: Frame,
  pub readonly wall: Wall,
  // The first frame with no grout, or the last until that has been played.
  pub readonly clean_frame: Frame,
  pub readonly was_clean: ProofOnly<List<Bool>>,  // for each frame so far
  plan: Plan,
  played: Size,  // the moves of this stage that have been made
  pose: Pose,
}
  claim @frame <= @schedule.last_frame
  claim @schedule.starts.size == @ranking.last_stage() + 1
  claim @wall.stage == @schedule.stage_at(@frame)
  claim 1 <= @clean_frame <= @schedule.last_frame
  claim @was_clean.size == @frame + 1 and @was_clean[@frame] == @wall.is_clean()
  claim every frame, is_clean in @was_clean { is_clean == (frame >= @clean_frame) }
  claim @wall.is_clean() or @clean_frame == @schedule.last_frame
  claim @wall.grid == @ranking.grid and @ranking.are_releases(@wall.releases)
  // The wall is just as it was at this point of the rehearsal.
  claim @plan.stages.size == @schedule.starts.size
  claim @played <= @plan.stages[@wall.stage].size
  claim if @schedule.ends_a_stage(@frame) { @played == @plan.stages[@wall.stage].size }
  claim @wall == motion.replayed(
    @plan.starts[@wall.stage],
    @plan.sponge,
    @plan.stages[@wall.stage][..@played],
  )
  claim if @frame == 0 {
    identical(@pose, motion.resting_pose(@plan.sponge, @wall.grid))
  }
  claim if @played > 0 {
    identical(@pose, @plan.stages[@wall.stage][@played - 1].pose)
  }
  claim @plan.starts[0].carried == 0 and @plan.starts[0].spread == @wall.spread
  claim if @frame == 0 { @wall.on_picture() == @opening_grout() }
  // Releases only cost points once a stage has had something to wipe.
  claim every stage in 0..@schedule.first_wiping { @plan.stages[stage].is_empty() }
  claim @schedule.first_wiping == @ranking.last_stage()
    or not @plan.stages[@schedule.first_wiping].is_empty()
  // Its strokes suit a wrist, and it's rinsed out of frame.
  claim identical(@plan.sponge, Sponge.for_picture(@wall.grid))
  claim every moves in @plan.stages { motion.are_natural(moves, @plan.sponge, @wall.grid) }
  // Each stage ends with every region that's been released at least half bare.
  claim every stage, end in @plan.ends {
    every region in @ranking.regions {
      if @ranking.stage_of(region.rank) <= stage {
        clues.is_half_bare(@ranking.own_pixels(region), end.grout)
      }
    }
  }
  // The same goes for the margin, if it's at least a tenth of the picture.
  claim if 10 * @ranking.margin().size >= @wall.grid.area() {
    every end in @plan.ends { clues.is_half_bare(@ranking.margin(), end.grout) }
  }
  // A smaller one waits, so its stage has no moves and only one frame.
  claim if 10 * @ranking.margin().size < @wall.grid.area() {
    @plan.stages[0].is_empty() and @schedule.first_wiping >= 1 and @schedule.starts[1] == 2
  }

// The units that are on the picture in frame 0, which leaves out those of a teaser's spot.
pub spec fn Film.opening_grout(self) -> Int { @plan.starts[0].on_picture() }

// What a teaser shows is the pixels of its spot that are in no region.
pub spec fn Film.teases(self, teaser: Footprint?, pixel: Size) -> Bool {
  teaser is some(spot) and spot.tints(pixel) and @ranking.is_in_margin(pixel)
}

// Those are bare, all others have their usual grout, and the rest of it counts as rinsed away.
pub spec fn Film.opens_on(self, teaser: Footprint?) -> Bool {
  coat = render.troweled_coat(@wall.grid, Sponge.for_picture(@wall.grid))
  @frame == 0
    and @wall.spread == coat.sum()
    and @wall.carried == 0
    and every pixel in 0..@wall.grid.area() {
      @wall.grout[pixel] == if @teases(teaser, pixel) { 0 } else { coat[pixel] }
    }
}

// Each stage needs a frame of its own.
pub data TooShort { least_frames: Int }

// Returns the film at frame 0, where all of the teaser's spot that isn't protected is already bare.
pub fn Film.new(ranking: Ranking, teaser: Footprint?, last_frame: Frame, seed: Int) -> Film {
  require (teaser?.grid else ranking.grid) == ranking.grid

  // Frame 0 earns the prize, so it must have some grout.
  proved require if teaser is some(spot) { spot.tinted().size < ranking.grid.area() }

  claim terminates
  claim fails == (last_frame <= ranking.last_stage())
  claim if succeeds {
    result.wall.grid == ranking.grid and identical(result.ranking, ranking)
  }

  claim if succeeds {
    result.frame == 0 and result.schedule.last_frame == last_frame
  }

  claim if succeeds { result.opens_on(teaser) }

  if last_frame <= ranking.last_stage() { fail TooShort { least_frames: ranking.last_stage() + 1 } }
  grid = ranking.grid
  sponge = Sponge.for_picture(grid)
  coat = render.troweled_coat(grid, sponge)
  var wall = Wall(grid, coat, ranking.release_stages(), sponge.capacity())
  if teaser is some(spot) { wall.rinse_spot(pixel => spot.tints(pixel)) }
  prove ranking.margin() == clues.margin_on(wall)
  plan = planner.plan(wall, sponge, clues.of_regions(ranking, wall), ranking.last_stage(), seed)
  schedule = Schedule(plan.stages.map(moves => moves.size), last_frame)
  pose = motion.resting_pose(sponge, grid)
  Film {
    ranking,
    schedule,
    frame: 0,
    wall,
    clean_frame: last_frame,
    was_clean: proof_only([false]),
    plan,
    played: 0,
    pose,
  }
}

// Returns the first frame that may show any of the region.
pub fn Film.release_of(self, region: Region) -> Frame {
  @schedule.starts[@ranking.stage_of(region.rank)]
}

pub proof fn more_telling_is_released_later(film: Film, telling: Region, other: Region) {
  require film.ranking.regions.has(telling), telling.rank < other.rank
  claim film.release_of(telling) > film.release_of(other)

  // Its stage is later, and a schedule starts its stages in order.
  regions.more_telling_is_a_later_stage(film.ranking, telling, other)
}

// In the frame before a release, half of each less telling region's own pixels have no grout.
pub proof fn each_region_has_its_turn(film: Film, telling: Size, other: Size) {
  spec all = film.ranking.regions

  require telling < all.size, other < all.size, all[telling].rank < all[other].rank
  require film.frame + 1 == film.release_of(all[telling])

  claim clues.is_half_bare(film.ranking.own_pixels(all[other]), film.wall.grout)

  regions.more_telling_is_a_later_stage(film.ranking, all[telling], all[other])
  spec next = film.ranking.stage_of(all[telling].rank)
  prove film.schedule.starts[next - 1] < film.schedule.starts[next]

  // This frame ends a stage, so the wall is as the rehearsal of that stage left it.
  prove film.wall == film.plan.ends[film.wall.stage]
}

// So does half of the margin, if that's at least a tenth of the picture.
pub proof fn the_margin_has_its_turn(film: Film, released: Size) {
  spec all = film.ranking.regions
  spec margin = film.ranking.margin()

  require released < all.size, film.frame + 1 == film.release_of(all[released])
  require 10 * margin.size >= film.wall.grid.area()

  claim clues.is_half_bare(margin, film.wall.grout)
}

// With a smaller margin, the first release comes in frame 2, isn't one of those that cost points
// and are marked, and has had no wiping before it.
pub proof fn a_small_margin_waits(film: Film) {
  require 10 * film.ranking.margin().size < film.wall.grid.area()

  claim film.schedule.starts[1] == 2
  claim every release in film.schedule.costly_releases() { release > 2 }
  claim if film.frame < 2 { film.wall == film.plan.starts[0] }
  claim if film.frame < 2 { film.wall.on_picture() == film.opening_grout() }
}

pub proof fn all_is_rinsed_away_in_the_end(film: Film) {
  require film.is_over()
  claim film.wall.is_clean() and film.wall.rinsed == film.wall.spread

  prove film.wall.stage == film.plan.stages.size - 1
  prove film.wall == film.plan.ends[film.wall.stage]
}

pub fn Film.is_over(self) -> Bool { @frame == @schedule.last_frame }

pub fn Film.advance(edit self) {
  require not @is_over()
  claim @frame == old @frame + 1 and @wall.spread == old @wall.spread
  claim @wall.grid == old @wall.grid and @schedule == old @schedule
  claim identical(@ranking, old @ranking) and @opening_grout() == (old self).opening_grout()
  claim @was_clean == old @was_clean + [@wall.is_clean()]
  claim @clean_frame <= old @clean_frame  // Points that have ended never come back.

  frame = @frame + 1
  stage = @schedule.stage_at(frame)
  if stage != @wall.stage {
    prove stage == @wall.stage + 1 and @schedule.starts[stage] == frame
    prove @wall == @plan.ends[stage - 1]
    @played = 0
  }

  due = @schedule.ticks_by(frame, @plan.stages[stage].size)
  moves = @plan.stages[stage][@played..due]
  @frame = frame
  @wall.begin_stage(stage)
  prove @wall == motion.replayed(@plan.starts[stage], @plan.sponge, @plan.stages[stage][..@played])
  proof motion.replays_in_parts(
    @plan.starts[stage],
    @plan.sponge,
    @plan.stages[stage][..@played],
    moves,
  )
  prove identical(@plan.stages[stage][..due], @plan.stages[stage][..@played] + moves)
  motion.play(moves, @plan.sponge, edit @wall)
  if moves.last() is some(move) { @pose = move.pose }
  @played = due
  if @wall.is_clean() { @clean_frame = min(@clean_frame, frame) }
  @was_clean = proof_only(@was_clean + [@wall.is_clean()])
  prove if frame == @schedule.last_frame {
    stage == @plan.stages.size - 1 and @wall == @plan.ends[stage]
  }
}

// The same film was at `earlier` on its way here.
pub spec fn Film.has_played(self, earlier: Film) -> Bool {
  identical(@ranking, earlier.ranking)
    and @schedule == earlier.schedule
    and earlier.frame < @was_clean.size
    and @was_clean[earlier.frame] == earlier.wall.is_clean()
}

// What a right guess earns, as far as the film has been played.
pub fn Film.steps(self, rate: FrameRate, prize: Prize) -> List<Step> {
  claim result.size >= 2 and result[0] == Step { frame: 0, points: prize }
  claim result[result.size - 1] == Step { frame: @clean_frame, points: 0 }
  claim schedule.are_falling(result)

  // A frame with no grout on the picture earns nothing, and any other earns at least a point.
  claim every frame, is_clean in @was_clean {
    if is_clean { schedule.earned(result, frame) == 0 } else { schedule.earned(result, frame) >= 1 }
  }

  @schedule.steps(rate, prize, @clean_frame)
}

// What a right guess earns in this frame.
pub fn Film.points(self, rate: FrameRate, prize: Prize) -> Int {
  claim result >= 0 and (result == 0) == @wall.is_clean()

  if @frame >= @clean_frame { 0 } else { @schedule.points_in(@frame, rate, prize) }
}

// That's what the steps say of it, once the rest of the film has been played.
pub proof fn a_frame_earns_what_the_steps_say(
  film: Film,
  earlier: Film,
  rate: FrameRate,
  prize: Prize,
) {
  require film.has_played(earlier)
  claim earlier.points(rate, prize) == schedule.earned(film.steps(rate, prize), earlier.frame)
}

// If the sponge has wiped nothing by the frame before a release, only time has cost any points by
// that release. Time takes all of the prize, or half of it if there's a later release to take the
// rest.
pub proof fn a_release_is_free_until_something_is_wiped(
  film: Film,
  earlier: Film,
  released: Size,
  rate: FrameRate,
  prize: Prize,
) {
  spec all = film.ranking.regions
  spec release = earlier.frame + 1
  spec is_last = release == film.schedule.starts.last()
  spec for_time = if is_last { prize } else { prize - prize / 2 }

  require released < all.size, release == film.release_of(all[released])
  require film.ranking.own_pixels(all[released]).size > 0  // as in any scene
  require film.has_played(earlier), earlier.wall.on_picture() == earlier.opening_grout()

  claim every step in film.steps(rate, prize) {
    if step.frame <= release and step.points > 0 {
      step.frame % rate == 0
        and (prize - step.points) * film.schedule.last_frame <= for_time * step.frame
    }
  }

  wiping_begins_at_the_release(earlier, released)
}

// No earlier stage has rinsed anything away, and this one has to uncover half of the region.
proof fn wiping_begins_at_the_release(film: Film, released: Size) {
  spec all = film.ranking.regions

  require released < all.size, film.frame + 1 == film.release_of(all[released])
  require film.ranking.own_pixels(all[released]).size > 0
  require film.wall.on_picture() == film.opening_grout()

  claim film.schedule.first_wiping == film.ranking.stage_of(all[released].rank)

  spec stage = film.ranking.stage_of(all[released].rank)
  spec own = film.ranking.own_pixels(all[released])
  prove film.schedule.starts[stage - 1] < film.schedule.starts[stage]
  prove film.wall.stage == stage - 1
  prove film.wall == film.plan.ends[stage - 1]
  prove film.schedule.first_wiping >= stage
  prove every pixel in own { film.wall.grout.get(pixel) != 0 }
  prove not clues.is_half_bare(own, film.wall.grout)
  prove clues.is_half_bare(own, film.plan.ends[stage].grout)
  prove not film.plan.stages[stage].is_empty()
}

// Whether the pixel is in a region whose release is still to come.
pub spec fn Film.hides(self, pixel: Size) -> Bool {
  any region in @ranking.regions { region.holds(pixel) and @frame < @release_of(region) }
}

pub fn Film.image(self, picture: Image) -> Image {
  require picture.grid == @wall.grid
  claim result.grid == picture.grid

  // Nothing of a region shows before its release.
  claim every pixel in 0..result.pixels.size {
    if @hides(pixel) {
      result.pixels[pixel] == render.hidden_color(@wall, @plan.sponge, @pose, pixel)
    }
  }

  // The last frame is the clean picture.
  claim if @is_over() { result == picture }

  prove if @is_over() { @wall.is_clean() } by { all_is_rinsed_away_in_the_end(self) }
  render.draw(picture, @wall, @plan.sponge, if @is_over() { none } else { @pose })
}

// Nor does it show anywhere else in the frame: repainting what's hidden changes no pixel at all.
pub proof fn what_is_hidden_changes_nothing(film: Film, picture: Image, repainted: Image) {
  require picture.grid == film.wall.grid, repainted.grid == film.wall.grid
  require every pixel in 0..picture.pixels.size {
    film.hides(pixel) or picture.pixels[pixel] == repainted.pixels[pixel]
  }

  claim film.image(picture) == film.image(repainted)
}

// The teaser looks just as it does in the clean picture, and a guess still earns the whole prize.
pub proof fn the_round_opens_on_its_teaser(
  film: Film,
  teaser: Footprint?,
  picture: Image,
  rate: FrameRate,
  prize: Prize,
) {
  require film.opens_on(teaser), picture.grid == film.wall.grid

  claim film.points(rate, prize) == prize
  claim every pixel in 0..picture.pixels.size {
    if film.teases(teaser, pixel) { film.image(picture).pixels[pixel] == picture.pixels[pixel] }
  } by {
    if film.teases(teaser, pixel) {
      render.a_resting_sponge_hides_nothing(
        picture.pixels[pixel],
        film.wall,
        film.plan.sponge,
        pixel,
      )
    }
  }
}
