// Chooses the strokes of a whole round, by rehearsing them on a copy of the wall.
import math { pi }
import random { Rng }
import ./arcs { Arc }
import ./clues { Clue }
import ./closeup { Closeup, Spot }
import ./motion { Move, Pose }
import ./regions { Stage }
import ./shapes { Point }
import ./sponge { Sponge, smear_free_fill }
import ./survey { Survey, Terrain }
import ./wall { Wall }

// How many arcs are tried for each stroke.
const candidates = 160

// The sponge is rinsed once it's this full.
const rinse_fill = 0.62

// A stroke over less cover than this is polishing, which a smearing sponge would spoil.
const polishing_cover = 0.3

// Returns the moves of each stage. Each begins and ends with the sponge rinsed and out of frame.
pub fn plan(
  take wall: Wall,
  sponge: Sponge,
  clues: [Clue],
  last_stage: Stage,
  seed: Int,
) -> List<List<Move>> {
  claim terminates
  claim result.size == last_stage + 1

  pose = motion.resting_pose(sponge, wall.grid)
  var rehearsal = Rehearsal { wall, sponge, pose, rng: random.new(seed), moves: [] }
  var stages = List<List<Move>>()
  for stage in 0..last_stage + 1 {
    rehearsal.wall.begin_stage(stage)
    rehearsal.finish_stage(Terrain(rehearsal.wall, sponge, last_stage), clues)
    stages.push(replace(edit rehearsal.moves, []))
  }

  stages
}

type Rehearsal { wall: Wall, sponge: Sponge, pose: Pose, rng: Rng, moves: List<Move> }

// More has been rinsed away, or else the sponge holds more. Grout runs out, so this can't go on for
// ever, and that's what ends each loop below.
spec fn has_gained(now: Wall, was: Wall) -> Bool {
  is_same_job(now, was)
    and (now.rinsed > was.rinsed or (now.rinsed == was.rinsed and now.carried > was.carried))
}

spec fn is_same_job(now: Wall, was: Wall) -> Bool {
  now.spread == was.spread and now.capacity == was.capacity
}

// Any stroke can smear what was bare, so this looks at everything again after each clue.
fn Rehearsal.finish_stage(edit self, terrain: Terrain, clues: [Clue]) {
  claim terminates

  loop {
    decreases (@wall.spread - @wall.rinsed, @wall.capacity - @wall.carried)

    @clear(terrain)
    owed = clues.first_where(clue => clue.is_owed(@wall)) else break
    @uncover(owed)
  }

  if @wall.carried > 0 { @rinse() }
}

// Wipes until no grout is left but what's protected, and a fringe around that.
fn Rehearsal.clear(edit self, terrain: Terrain) {
  claim terminates
  claim @wall == old @wall or has_gained(@wall, old @wall)
  claim if terrain.has_no_fringe(@wall.grid) {
    every pixel in 0..@wall.grid.area() { survey.is_done(@wall, pixel) }
  }

  loop {
    invariant @wall == old @wall or has_gained(@wall, old @wall)
    decreases (@wall.spread - @wall.rinsed, @wall.capacity - @wall.carried)

    left = terrain.survey(@wall)
    if left.targets.is_empty() { break }
    arc = @best_arc(terrain, left)
    cover = left.haul(arc).cover
    if @wall.sponge_fill() > smear_free_fill and cover < polishing_cover {
      @rinse()
      continue
    }

    @wipe(arc, cover)
  }
}

// Wipes in the fringe until half of a clue that's owed is bare.
fn Rehearsal.uncover(edit self, clue: Clue) {
  claim terminates
  claim has_gained(@wall, old @wall)

  view = Closeup(clue, @wall, @sponge)
  var spots = view.spots(@wall)
  loop {
    invariant @wall == old @wall or has_gained(@wall, old @wall)
    decreases (@wall.spread - @wall.rinsed, @wall.capacity - @wall.carried)

    if @wall.sponge_fill() > smear_free_fill { @rinse() }
    @wipe(@best_close_arc(view, spots), polishing_cover)
    if not clue.is_owed(@wall) { break }
    spots = view.spots(@wall)
    if spots.is_empty() { break }  // A smear has spoiled what the closeup counted on.
  }
}

// Tries arcs through random targets, and returns the one that gains the most for its time.
fn Rehearsal.best_arc(edit self, terrain: Terrain, left: Survey) -> Arc {
  var rated = List<(Arc, F64)>()
  for _ in 0..candidates {
    target = @rng.choice(left.targets) else panic("a stroke is only planned for a target")
    arc = @nearer_end_first(random_arc(edit @rng, target, @sponge, center => terrain.fits(center)))
    rated.push((arc, left.haul(arc).worth / F64(motion.effort(@sponge, @pose, arc))))
  }

  (rated.max_by(((_, rate)) => rate) else panic("there are candidates")).0
}

// The same for a clue. These arcs begin at a spot's landing, because a rim that only slides past
// may lift nothing.
fn Rehearsal.best_close_arc(edit self, view: Closeup, spots: [Spot]) -> Arc {
  var rated = List<(Arc, F64)>()
  for _ in 0..candidates {
    landing = (@rng.choice(spots) else panic("a stroke is only planned for a spot")).landing
    arc = random_arc(edit @rng, landing, @sponge, center => view.fits(center)).leaving(landing)
    rated.push((arc, closeup.haul(@sponge, spots, arc) / F64(motion.effort(@sponge, @pose, arc))))
  }

  (rated.max_by(((_, rate)) => rate) else panic("there are candidates")).0
}

fn Rehearsal.nearer_end_first(self, arc: Arc) -> Arc {
  is_backward = (arc.at(1.0) - @pose.at).length() < (arc.at(0.0) - @pose.at).length()
  if is_backward { arc.reversed() } else { arc }
}

// The arm comes from below, so a pivot is under its stroke or to one side of it.
fn random_arc(edit rng: Rng, through: Point, sponge: Sponge, fits: fn(Point) -> Bool) -> Arc {
  angle = -pi * rng.float()
  reach = arcs.min_reach + (arcs.max_reach - arcs.min_reach) * rng.float()
  length = arcs.min_length + (arcs.max_length - arcs.min_length) * rng.float()
  arcs.grow(through, angle, reach, length, sponge.radius, fits)
}

// A rinsed sponge always keeps something of the target that it passes over. If it ever didn't, the
// planner could repeat that stroke for ever, so it stops.
fn Rehearsal.wipe(edit self, arc: Arc, cover: F64) {
  claim has_gained(@wall, old @wall)

  carried = @wall.carried
  @perform(motion.stroke(@sponge, @pose, arc, cover))
  if @wall.carried == 0 { panic("a stroke left the sponge empty") }
  if @wall.sponge_fill() > rinse_fill or @wall.carried <= carried { @rinse() }
}

fn Rehearsal.rinse(edit self) {
  claim is_same_job(@wall, old @wall)
  claim @wall.carried == 0 and @wall.rinsed == old @wall.rinsed + old @wall.carried

  @perform(motion.rinse_trip(@sponge, @wall.grid, @pose))
}

fn Rehearsal.perform(edit self, take moves: List<Move>) {
  claim is_same_job(@wall, old @wall) and @wall.rinsed >= old @wall.rinsed
  claim if every move in old moves { move.action is not :press(_) } {
    @wall.rinsed + @wall.carried == old @wall.rinsed + old @wall.carried
  }

  claim if (old moves).last() is some(move) and move.action is :rinse { @wall.carried == 0 }

  for move in moves {
    move.apply(@sponge, edit @wall)
    @pose = move.pose
  }

  @moves.append(moves)
}
