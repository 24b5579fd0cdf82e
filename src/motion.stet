// The hand's movement, as a list of moves that each take one tick. A film sets a tick's length.
import math { pi }
import vectors { vec2 }
import ./arcs { Arc }
import ./geometry { Point }
import ./image { Grid }
import ./sponge { Contact, Sponge, Touch }
import ./wall { Wall }

// Average speeds, in sponge radii per tick.
const dragging_speed = 0.04   // through grout that hides everything
const polishing_speed = 0.16  // over a clean surface
const carrying_speed = 0.25

const starting_ticks = 8  // for getting any movement going, and stopping it
const rinsing_ticks = 20

// This far outside the frame, in sponge radii, neither the sponge nor its shadow can be seen.
pub const out_of_sight = 2.0

// `turn` is in radians, and `height` runs from 0, on the picture, to 1.
pub data Pose { at: Point, turn: F64, height: F64 }
pub type Action = carry | press(Contact) | rinse
pub data Move { pose: Pose, action: Action }

// Strokes suit a wrist, and the sponge is only rinsed well out of frame.
pub spec fn are_natural(moves: [Move], sponge: Sponge, grid: Grid) -> Bool {
  are_by_a_wrist(moves, sponge) and every move in moves {
    if move.action is :rinse { is_out_of_frame(move.pose.at, 1.9 * sponge.radius, grid) }
  }
}

// The sponge is only pressed on an arc that a wrist could make. It's carried to each one, so two
// arcs never join into a longer stroke.
pub spec fn are_by_a_wrist(moves: [Move], sponge: Sponge) -> Bool {
  every at, move in moves {
    if move.action is :press(contact) {
      contact.arc.suits_a_wrist(sponge.radius)
        and is_on(contact.arc, contact.to)
        and identical(move.pose.at, contact.to)
        and at > 0
        and leads_to(moves[at - 1], contact.arc)
    }
  }
}

spec fn is_on(arc: Arc, point: Point) -> Bool {
  any along: F64 { 0.0 <= along <= 1.000001 and identical(point, arc.at(along)) }
}

spec fn is_out_of_frame(point: Point, margin: F64, grid: Grid) -> Bool {
  point.x <= -margin
    or point.y <= -margin
    or point.x >= F64(grid.width) + margin
    or point.y >= F64(grid.height) + margin
}

spec fn leads_to(move: Move, arc: Arc) -> Bool {
  move.action is :carry or (move.action is :press(contact) and identical(contact.arc, arc))
}

pub fn Move.apply(self, sponge: Sponge, edit wall: Wall) {
  claim never panics
  claim terminates
  claim wall.stage == old wall.stage and wall.releases == old wall.releases
  claim wall.grid == old wall.grid and wall.spread == old wall.spread
  claim wall.capacity == old wall.capacity
  claim if old wall.is_clean() { wall.is_clean() }
  claim match @action {
    :carry => wall == old wall
    :press(_) => wall.rinsed == old wall.rinsed
    :rinse => wall.grout == old wall.grout
      and wall.rinsed == old wall.rinsed + old wall.carried
      and wall.carried == 0
  }

  match @action {
    :carry => {}
    :press(contact) => sponge.press(edit wall, contact)
    :rinse => wall.rinse()
  }
}

// Only `replayed` calls this, since a spec can't edit a wall.
fn Move.applied(self, sponge: Sponge, wall: Wall) -> Wall {
  var after = copy wall
  @apply(sponge, edit after)
  after
}

// The wall as these moves leave it.
pub spec fn replayed(wall: Wall, sponge: Sponge, moves: [Move]) -> Wall {
  last = moves.last() else return wall
  last.applied(sponge, replayed(wall, sponge, moves[..moves.size - 1]))
}

pub proof fn replays_in_parts(wall: Wall, sponge: Sponge, first: [Move], then: [Move]) {
  claim replayed(wall, sponge, first + then)
    == replayed(replayed(wall, sponge, first), sponge, then)

  if then.size > 0 { replays_in_parts(wall, sponge, first, then[..then.size - 1]) }
}

// The planner and the film both make their moves here, so the film goes as it was rehearsed.
pub fn play(moves: [Move], sponge: Sponge, edit wall: Wall) {
  claim wall == replayed(old wall, sponge, moves)
  claim wall.stage == old wall.stage and wall.releases == old wall.releases
  claim wall.grid == old wall.grid and wall.spread == old wall.spread
  claim wall.capacity == old wall.capacity and wall.rinsed >= old wall.rinsed
  claim if old wall.is_clean() { wall.is_clean() }
  claim if every move in moves { move.action is not :press(_) } {
    wall.rinsed + wall.carried == old wall.rinsed + old wall.carried
      and wall.grout == old wall.grout
  }

  claim if moves.last() is some(move) and move.action is :rinse { wall.carried == 0 }

  for move in moves { move.apply(sponge, edit wall) }
}

// Where the sponge waits before the round.
pub fn resting_pose(sponge: Sponge, grid: Grid) -> Pose {
  below = F64(grid.height) + out_of_sight * sponge.radius
  Pose { at: vec2(F64(grid.width) / 2.0, below), turn: 0.0, height: 1.0 }
}

// How many ticks it would take to reach the arc and wipe along it, if no grout held the sponge
// back.
pub fn effort(sponge: Sponge, from: Pose, arc: Arc) -> Int {
  ticks(sponge, (arc.at(0.0) - from.at).length(), carrying_speed)
    + ticks(sponge, arc.length(), polishing_speed)
}

// Carries the sponge to the arc and wipes along it, turning it as the wrist turns. The more `cover`
// there is on its way, from 0 to 1, the slower it goes, which gives the audience time to look.
pub fn stroke(sponge: Sponge, from: Pose, arc: Arc, touch: Touch, cover: F64) -> List<Move> {
  claim if arc.suits_a_wrist(sponge.radius) { are_by_a_wrist(result, sponge) }
  claim every move in result { move.action is not :rinse }

  var moves = carry(sponge, from, Pose { at: arc.at(0.0), turn: -arc.sweep / 2.0, height: 0.0 })
  var previous: Point? = none
  speed = 1.0 / (cover / dragging_speed + (1.0 - cover) / polishing_speed)
  count = ticks(sponge, arc.length(), speed)
  for tick in 0..count + 1 {
    invariant moves.size > 0 and leads_to(moves[moves.size - 1], arc)

    along = eased(tick, count)
    pose = Pose { at: arc.at(along), turn: arc.sweep * (along - 0.5), height: 0.0 }
    prove is_on(arc, pose.at)
    moves.push(Move { pose, action: :press(Contact { arc, touch, from: previous, to: pose.at }) })
    previous = pose.at
  }

  moves
}

// Carries the sponge out over the nearest edge, and rinses it there.
pub fn rinse_trip(sponge: Sponge, grid: Grid, from: Pose) -> List<Move> {
  claim result.size > 0 and result[result.size - 1].action is :rinse
  claim every move in result { move.action is not :press(_) }
  claim are_natural(result, sponge, grid)

  margin = out_of_sight * sponge.radius
  exits = [
    vec2(from.at.x, F64(grid.height) + margin),
    vec2(-margin, from.at.y),
    vec2(F64(grid.width) + margin, from.at.y),
    vec2(from.at.x, -margin),
  ]
  exit = exits.min_by(point => (point - from.at).length()) else panic("a frame has four edges")
  pose = Pose { at: exit, turn: 0.0, height: 1.0 }
  carry(sponge, from, pose) + List.filled(rinsing_ticks, Move { pose, action: :rinse })
}

// Lifts the sponge and swings it across. A long trip bows upward and lifts it higher.
fn carry(sponge: Sponge, from: Pose, to: Pose) -> List<Move> {
  claim result.size > 0 and every move in result { move.action is :carry }

  distance = (to.at - from.at).length()
  count = ticks(sponge, distance, carrying_speed)
  lift = min(1.0, distance / (3.0 * sponge.radius))
  List.filled_by(count, tick => {
    along = eased(tick + 1, count)
    hump = (along * pi).sin()
    pose = Pose {
      at: from.at.mix(to.at, along) - vec2(0.0, 0.1 * distance * hump),
      turn: from.turn + (to.turn - from.turn) * along,
      height: max(from.height + (to.height - from.height) * along, lift * hump),
    }

    Move { pose, action: :carry }
  })
}

// The upper limit is only there for the rounding proof in `eased`. Crossing the largest picture
// takes under a million ticks.
fn ticks(sponge: Sponge, distance: F64, speed: F64) -> Int {
  claim starting_ticks <= result <= 1 << 41

  cruising =
    (distance / (sponge.radius * speed)).to_int(0, 1 << 40) else panic("distances are finite")
  starting_ticks + cruising
}

// A hand speeds up and slows down smoothly. Returns the fraction of the way that it has gone.
fn eased(tick: Int, count: Int) -> F64 {
  require 0 <= tick <= count, 1 <= count <= 1 << 41
  claim 0.0 <= result <= 1.000001

  time = F64(tick) / F64(count)
  time * time * (3.0 - 2.0 * time)
}
