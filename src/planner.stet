// Chooses the strokes of a whole round, by rehearsing them on a copy of the wall.
import math { pi }
import random { Rng }
import ./arcs { Arc }
import ./closeup { Closeup, Spot }
import ./clues { Clue }
import ./geometry { Point }
import ./motion { Move, Pose }
import ./regions { Stage }
import ./sponge { Sponge, Touch, smear_free_fill }
import ./survey { Survey, Terrain }
import ./wall { Wall }

// How many arcs are tried for each stroke.
const candidates = 160

// The sponge is rinsed once it's this full.
const rinse_fill = 0.62

// A stroke over less cover than this is polishing, which a smearing sponge would spoil.
const polishing_cover = 0.3

// The moves of each stage. Each begins and ends with the sponge rinsed and out of frame.
pub type Plan {
  pub readonly sponge: Sponge,
  pub readonly stages: List<List<Move>>,
  // The wall as each stage begins, and as it ends.
  pub readonly starts: ProofOnly<List<Wall>>,
  pub readonly ends: ProofOnly<List<Wall>>,
}
  claim is_record_of(@sponge, @stages, @starts, @ends)
  claim @ends.last() is some(end) and end.is_clean() and end.carried == 0
  claim every moves in @stages { motion.are_natural(moves, @sponge, @starts[0].grid) }
  // The hand only moves to some effect.
  claim every stage, end in @ends {
    end.rinsed > @starts[0].rinsed or are_idle(@stages, stage + 1)
  }

// The first `count` stages have no moves.
spec fn are_idle(stages: [List<Move>], count: Int) -> Bool {
  every stage, moves in stages { stage >= count or moves.is_empty() }
}

// Each stage's moves lead from its start to its end, where the next stage starts.
pub spec fn is_record_of(
  sponge: Sponge,
  stages: [List<Move>],
  starts: [Wall],
  ends: [Wall],
) -> Bool {
  starts.size == stages.size
    and ends.size == stages.size
    and (every stage in 0..stages.size {
      starts[stage].stage == stage
        and ends[stage] == motion.replayed(starts[stage], sponge, stages[stage])
    })
    and every stage in 1..stages.size { starts[stage].carries_on_from(ends[stage - 1]) }
}

// Each clue that this stage or an earlier one releases is at least half bare.
spec fn have_had_turns(turns: [Clue], stage: Int, wall: Wall) -> Bool {
  every clue in turns { clue.stage > stage or clue.is_half_bare_on(wall) }
}

// Stage 0 is the margin's turn. A margin that's too small to be a clue has none, so that stage is
// left empty, and the next one wipes the margin as any other grout.
pub fn plan(
  take wall: Wall,
  sponge: Sponge,
  take region_clues: List<Clue>,
  last_stage: Stage,
  seed: Int,
) -> Plan {
  spec margin = clues.margin_on(old wall)

  proved require wall.stage == 0 and every release in wall.releases { release <= last_stage }
  proved require every clue in region_clues { clue.stage > 0 }

  claim terminates
  claim result.stages.size == last_stage + 1 and result.starts[0] == old wall
  claim identical(result.sponge, sponge)
  claim every stage, end in result.ends { have_had_turns(old region_clues, stage, end) }
  claim if 10 * margin.size >= (old wall).grid.area() {
    every end in result.ends { clues.is_half_bare(margin, end.grout) }
  } else {
    result.stages[0].is_empty()
  }

  margin_clue = clues.of_margin(wall)
  var turns = region_clues
  if margin_clue is some(clue) { turns.push(clue) }
  pose = motion.resting_pose(sponge, wall.grid)
  spec fresh = wall
  var rehearsal = Rehearsal {
    start: proof_only(fresh),
    wall,
    sponge,
    pose,
    rng: random.new(seed),
    moves: [],
  }

  var stages = List<List<Move>>()
  var starts: ProofOnly<List<Wall>> = proof_only([]), ends: ProofOnly<List<Wall>> = proof_only([])
  for stage in 0..last_stage + 1 {
    invariant stages.size == stage and is_record_of(sponge, stages, starts, ends)
    invariant identical(rehearsal.sponge, sponge) and rehearsal.moves.is_empty()
    invariant rehearsal.wall.releases == fresh.releases and rehearsal.wall.grid == fresh.grid
    invariant if stage == 0 {
      rehearsal.wall == fresh
    } else {
      rehearsal.wall == ends[stage - 1] and starts[0] == fresh
    }

    invariant rehearsal.wall.rinsed >= fresh.rinsed
    invariant if stage > last_stage { rehearsal.wall.is_clean() and rehearsal.wall.carried == 0 }

    rehearsal.wall.begin_stage(stage)
    rehearsal.start = proof_only(rehearsal.wall)
    starts = proof_only(starts + [rehearsal.wall])
    if stage > 0 or margin_clue is not none {
      rehearsal.finish_stage(Terrain(rehearsal.wall, sponge, last_stage), turns)
    }

    ends = proof_only(ends + [rehearsal.wall])
    stages.push(replace(edit rehearsal.moves, []))
    rehearsal.start = proof_only(rehearsal.wall)
  }

  Plan { sponge, stages, starts, ends }
}

// `moves` are those of this stage so far, and `start` is the wall before them.
type Rehearsal {
  start: ProofOnly<Wall>,
  wall: Wall,
  sponge: Sponge,
  pose: Pose,
  rng: Rng,
  moves: List<Move>,
}
  claim @wall == motion.replayed(@start, @sponge, @moves)
  claim motion.are_natural(@moves, @sponge, @wall.grid)
  claim every method {
    @start == old @start and identical(@sponge, old @sponge) and is_same_stage(@wall, old @wall)
  }

// More has been rinsed away, or else the sponge holds more. Grout runs out, so this can't go on for
// ever, and that's what ends each loop below.
spec fn has_gained(now: Wall, was: Wall) -> Bool {
  now.rinsed > was.rinsed or (now.rinsed == was.rinsed and now.carried > was.carried)
}

spec fn is_same_stage(now: Wall, was: Wall) -> Bool {
  now.spread == was.spread
    and now.capacity == was.capacity
    and now.grid == was.grid
    and now.stage == was.stage
    and now.releases == was.releases
}

// Any stroke can smear what was bare, so this looks at everything again after each clue.
fn Rehearsal.finish_stage(edit self, terrain: Terrain, turns: [Clue]) {
  claim terminates
  claim @wall.carried == 0 and have_had_turns(turns, @wall.stage, @wall)
  claim @wall.rinsed >= old @wall.rinsed
  claim @moves.size == old @moves.size or @wall.rinsed > old @wall.rinsed
  claim if terrain.has_no_fringe(@wall.grid) {
    every pixel in 0..@wall.grid.area() { survey.is_done(@wall, pixel) }
  }

  loop {
    invariant (@wall == old @wall and @moves.size == old @moves.size)
      or has_gained(@wall, old @wall)
    decreases (@wall.spread - @wall.rinsed, @wall.capacity - @wall.carried)

    @clear(terrain)
    owed = turns.first_where(clue => clue.is_owed(@wall)) else break
    @uncover(owed)
  }

  if @wall.carried > 0 { @rinse() }
}

// Wipes until no grout is left but what's protected, and a fringe around that.
fn Rehearsal.clear(edit self, terrain: Terrain) {
  claim terminates
  claim (@wall == old @wall and @moves.size == old @moves.size) or has_gained(@wall, old @wall)
  claim if terrain.has_no_fringe(@wall.grid) {
    every pixel in 0..@wall.grid.area() { survey.is_done(@wall, pixel) }
  }

  loop {
    decreases (@wall.spread - @wall.rinsed, @wall.capacity - @wall.carried)

    left = terrain.survey(@wall)
    if left.targets.is_empty() { break }
    arc = @best_arc(terrain, left)
    cover = left.haul(arc).cover
    if @wall.sponge_fill() > smear_free_fill and cover < polishing_cover {
      @rinse()
      continue
    }

    @wipe(arc, :light, cover)
  }
}

// Wipes in the fringe until half of a clue that's owed is bare.
fn Rehearsal.uncover(edit self, clue: Clue) {
  claim terminates
  claim has_gained(@wall, old @wall)

  view = Closeup(clue, @wall, @sponge)
  var spots = view.spots(@wall)
  loop {
    invariant @wall == old @wall or has_gained(@wall, old @wall)
    decreases (@wall.spread - @wall.rinsed, @wall.capacity - @wall.carried)

    if @wall.sponge_fill() > smear_free_fill { @rinse() }
    @wipe(@best_close_arc(view, spots), :firm, polishing_cover)
    if not clue.is_owed(@wall) { break }
    spots = view.spots(@wall)
    if spots.is_empty() { break }  // A smear has spoiled what the closeup counted on.
  }
}

// Tries arcs through random targets, and returns the one that gains the most for its time.
fn Rehearsal.best_arc(edit self, terrain: Terrain, left: Survey) -> Arc {
  claim result.suits_a_wrist(@sponge.radius)

  var rated = List<(Arc, F64)>()
  for _ in 0..candidates {
    invariant every each in rated { each.0.suits_a_wrist(@sponge.radius) }

    target = @rng.choice(left.targets) else panic("a stroke is only planned for a target")
    arc = @nearer_end_first(random_arc(edit @rng, target, @sponge, center => terrain.fits(center)))
    rated.push((arc, left.haul(arc).worth / F64(motion.effort(@sponge, @pose, arc))))
  }

  (rated.max_by(((_, rate)) => rate) else panic("there are candidates")).0
}

// The same for a clue. These arcs begin at a spot's landing, because a rim that only slides past
// may lift nothing.
fn Rehearsal.best_close_arc(edit self, view: Closeup, spots: [Spot]) -> Arc {
  claim result.suits_a_wrist(@sponge.radius)

  var rated = List<(Arc, F64)>()
  for _ in 0..candidates {
    invariant every each in rated { each.0.suits_a_wrist(@sponge.radius) }

    landing = (@rng.choice(spots) else panic("a stroke is only planned for a spot")).landing
    arc = random_arc(edit @rng, landing, @sponge, center => view.fits(center)).leaving(landing)
    rated.push((arc, closeup.haul(@sponge, spots, arc) / F64(motion.effort(@sponge, @pose, arc))))
  }

  (rated.max_by(((_, rate)) => rate) else panic("there are candidates")).0
}

fn Rehearsal.nearer_end_first(self, arc: Arc) -> Arc {
  is_backward = (arc.at(1.0) - @pose.at).length() < (arc.at(0.0) - @pose.at).length()
  if is_backward { arc.reversed() } else { arc }
}

// The arm comes from below, so a pivot is under its stroke or to one side of it.
fn random_arc(edit rng: Rng, through: Point, sponge: Sponge, fits: fn(Point) -> Bool) -> Arc {
  angle = -pi * rng.float()
  reach = arcs.min_reach + (arcs.max_reach - arcs.min_reach) * rng.float()
  length = arcs.min_length + (arcs.max_length - arcs.min_length) * rng.float()
  arcs.grow(through, angle, reach, length, sponge.radius, fits)
}

// A rinsed sponge always keeps something of the target that it passes over. If it ever didn't, the
// planner could repeat that stroke for ever, so it stops.
fn Rehearsal.wipe(edit self, arc: Arc, touch: Touch, cover: F64) {
  proved require arc.suits_a_wrist(@sponge.radius)
  claim has_gained(@wall, old @wall)

  carried = @wall.carried
  @perform(motion.stroke(@sponge, @pose, arc, touch, cover))
  if @wall.carried == 0 { panic("a stroke left the sponge empty") }
  if @wall.sponge_fill() > rinse_fill or @wall.carried <= carried { @rinse() }
}

fn Rehearsal.rinse(edit self) {
  claim @wall.grout == old @wall.grout
  claim @wall.carried == 0 and @wall.rinsed == old @wall.rinsed + old @wall.carried

  @perform(motion.rinse_trip(@sponge, @wall.grid, @pose))
}

fn Rehearsal.perform(edit self, take moves: List<Move>) {
  proved require motion.are_natural(moves, @sponge, @wall.grid)

  motion.play(moves, @sponge, edit @wall)
  if moves.last() is some(move) { @pose = move.pose }
  @moves.append(moves)
}
