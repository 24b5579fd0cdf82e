import vectors { vec2 }
import ./geometry { Point }
import ./image { Grid }

type SmallSide = Int where 1 <= it <= 48
type LateStage = Int where 1 <= it <= 3

// A rectangle of protected pixels. Its numbers are taken modulo the picture's size.
data Block { stage: LateStage, left: u8, top: u8, width: u8, height: u8 }

const last_stage = 3

fn Block.holds(self, grid: Grid, pixel: Size) -> Bool {
  0 <= pixel % grid.width - Int(@left) % grid.width <= @width
    and 0 <= pixel / grid.width - Int(@top) % grid.height <= @height
}

fn wall_with(grid: Grid, blocks: [Block], tool: Sponge) -> Wall {
  var releases: List<Stage> = List.filled(grid.area(), 0)
  for block in blocks {
    for pixel in 0..grid.area() {
      if block.holds(grid, pixel) { releases[pixel] = block.stage }
    }
  }

  Wall(grid, List.filled(grid.area(), 200), releases, tool.capacity())
}

fn margin_of(grid: Grid, blocks: [Block]) -> List<Size> {
  pixels: List<Size> = List.filled_by(grid.area(), pixel => pixel)
  pixels.filter(pixel => not blocks.any(block => block.holds(grid, pixel)))
}

fn center(wall: Wall, pixel: Int) -> Point {
  geometry.center_of(pixel % wall.grid.width, pixel / wall.grid.width)
}

// Looks at each pixel nearby, and so shares nothing with the planner's distances.
fn is_near_protected(wall: Wall, point: Point, distance: F64) -> Bool {
  (left, top) = geometry.nearest_pixel(wall.grid, point - vec2(distance, distance))
  (right, bottom) = geometry.nearest_pixel(wall.grid, point + vec2(distance, distance))
  for y in top..=bottom {
    for x in left..=right {
      is_near = (geometry.center_of(x, y) - point).length() < distance
      if is_near and wall.is_protected(y * wall.grid.width + x) { return true }
    }
  }

  false
}

fn is_out_of_frame(grid: Grid, point: Point, margin: F64) -> Bool {
  min(point.x, point.y) <= -margin
    or point.x >= F64(grid.width) + margin
    or point.y >= F64(grid.height) + margin
}

// Tries each place nearby for the sponge's center, keeping a pixel clear of what's protected.
fn can_steer_to(wall: Wall, tool: Sponge, dirt: Point) -> Bool {
  most = tool.radius.to_int_clamped(0, 100)
  for down in -most..=most {
    for across in -most..=most {
      at = dirt + vec2(F64(across), F64(down))
      if (at - dirt).length() <= 0.96 * tool.radius
          and not is_out_of_frame(wall.grid, at, 0.6 * tool.radius - 0.5)
          and not is_near_protected(wall, at, 1.01 * tool.radius + 1.0) {
        return true
      }
    }
  }

  false
}

// Returns the own pixels of each released block that steering can't wipe half of. The margin counts
// as a block if it's a tenth of the picture.
fn hemmed_in(wall: Wall, tool: Sponge, blocks: [Block]) -> List<Point> {
  pixels: List<Size> = List.filled_by(wall.grid.area(), pixel => pixel)
  var released = blocks.filter(each => each.stage <= wall.stage).map(block => {
    pixels.filter(pixel => block.holds(wall.grid, pixel) and wall.releases[pixel] == block.stage)
  })

  margin = margin_of(wall.grid, blocks)
  if 10 * margin.size >= pixels.size { released.push(margin) }

  var points = List<Point>()
  for part in released {
    own = part.map(pixel => center(wall, pixel))
    if 2 * own.count(dirt => can_steer_to(wall, tool, dirt)) < own.size { points.append(own) }
  }

  points
}

// Plans a round and replays it, checking each move and what each stage leaves. Returns whether the
// sponge was ever pressed on what's protected.
fn check_round(grid: Grid, blocks: [Block], seed: Int) -> Bool {
  tool = Sponge.for_picture(grid)
  var wall = wall_with(grid, blocks, tool)
  var pose = motion.resting_pose(tool, grid)
  var has_passed_over = false
  var turns = blocks.map(block => Clue(wall, block.stage, pixel => block.holds(grid, pixel)))
  stages = plan(wall, tool, turns, last_stage, seed).stages
  if clues.of_margin(wall) is some(margin) { turns.push(margin) }
  for stage, moves in stages {
    if stage == 0 and 10 * margin_of(grid, blocks).size < grid.area() {
      expect moves.is_empty()
      continue
    }

    wall.begin_stage(stage)
    excuses = hemmed_in(wall, tool, blocks)
    for move in moves {
      expect (move.pose.at - pose.at).length() < 0.5 * tool.radius
      check_move(move, tool, grid)
      if move.action is :press(contact) and is_near_protected(wall, contact.to, tool.radius) {
        expect excuses.any(point => (point - contact.to).length() < 0.5 * tool.radius)
        has_passed_over = true
      }

      move.apply(tool, edit wall)
      pose = move.pose
    }

    expect not turns.any(clue => clue.is_owed(wall))
    expect wall.carried == 0 and is_out_of_frame(grid, pose.at, 1.9 * tool.radius)
    for pixel, units in wall.grout {
      expect units == 0 or is_near_protected(wall, center(wall, pixel), 1.5 * tool.radius)
    }
  }

  expect wall.is_clean() and wall.rinsed == 200 * grid.area()
  has_passed_over
}

fn check_move(move: Move, tool: Sponge, grid: Grid) {
  match move.action {
    :carry => {}
    :rinse => expect is_out_of_frame(grid, move.pose.at, 1.9 * tool.radius)
    :press(contact) => {
      expect 2.499 <= (contact.to - contact.arc.pivot).length() / tool.radius <= 12.001
      expect contact.arc.sweep.abs().to_degrees() <= 120.001
      expect contact.arc.length() / tool.radius <= 11.001
    }
  }
}

test "any round steers around what's protected wherever it can, and ends clean" (
  width: SmallSide,
  height: SmallSide,
  blocks: List<Block>,
  seed: Int,
) {
  set_time_limit(120s)
  _ = check_round(Grid { width, height }, blocks.first_items(4), seed)
}

test "a round on a larger or a very thin picture steers around what's protected, and ends clean" {
  set_time_limit(120s)
  (width, height) = each((160, 120), (900, 1), (2, 500))
  blocks = [
    Block { stage: 3, left: 70, top: 50, width: 10, height: 10 },
    Block { stage: 1, left: 20, top: 90, width: 100, height: 0 },
  ]
  expect not check_round(Grid { width, height }, blocks, 1)
}

// The sponge's radius is almost 10 here. The rim reaches all but the one column beside the block.
test "a strip beside a protected block is wiped without touching it, unless it's too thin" {
  set_time_limit(120s)
  columns = each(1, 2, 6)
  left = each(columns, 70)  // The first puts the strip along the frame's edge.
  blocks = [
    Block { stage: 1, left: u8(left - columns), top: 50, width: u8(columns - 1), height: 19 },
    Block { stage: 2, left: u8(left), top: 30, width: 40, height: 60 },
  ]
  is_too_thin = columns == 1 or left == 2
  expect check_round(Grid { width: 160, height: 120 }, blocks, 1) == is_too_thin
}

// Both margins are over a tenth of the picture, and all of them is fringe.
test "a margin is wiped without touching the subject, unless it's too thin" {
  set_time_limit(120s)
  gap: u8 = each(4, 10)
  subject = Block { stage: 1, left: gap, top: gap, width: 159 - 2 * gap, height: 119 - 2 * gap }
  expect check_round(Grid { width: 160, height: 120 }, [subject], 1) == (gap == 4)
}

// The margin is the last ten columns, so the sponge could reach it without touching the subject.
test "a margin under a tenth has an empty stage, and is wiped in the next" {
  subject = Block { stage: 1, left: 0, top: 0, width: 119, height: 3 }
  expect not check_round(Grid { width: 130, height: 4 }, [subject], 1)
}

test "the sponge passes over a protected block to wipe a hole in it" {
  blocks = [
    Block { stage: 3, left: 10, top: 10, width: 25, height: 25 },
    Block { stage: each(1, 2), left: 20, top: 20, width: each(0, 3), height: each(0, 9) },
  ]
  expect check_round(Grid { width: 48, height: 48 }, blocks, 1)
}

test "a picture that's smaller than the sponge is cleared in its first stage" {
  expect not check_round(Grid { width: 1, height: 1 }, [], 0)
}

test "what's far from a telling region is wiped before what's near it" {
  grid = Grid { width: 160, height: 120 }
  tool = Sponge.for_picture(grid)
  var wall = wall_with(grid, [Block { stage: 1, left: 150, top: 0, width: 9, height: 119 }], tool)
  moves = plan(wall, tool, [], 1, each(1..=5)).stages[0]
  for move in moves[..moves.size / 3] { move.apply(tool, edit wall) }
  far = wall.grout.chunks(160).map(row => row[..50].sum(units => Int(units))).sum()
  near = wall.grout.chunks(160).map(row => row[100..150].sum(units => Int(units))).sum()
  expect 3 * far < near
}

test "a seed decides the plan" {
  grid = Grid { width: 40, height: 30 }
  tool = Sponge.for_picture(grid)
  wall = wall_with(grid, [], tool)
  expect plan(wall, tool, [], 0, 7).stages == plan(wall, tool, [], 0, 7).stages
  expect plan(wall, tool, [], 0, 7).stages != plan(wall, tool, [], 0, 8).stages
}

// The claims speak of an arc's numbers. This measures the path that the sponge really takes.
fn check_stroke_and_rinse(grid: Grid, x: u16, y: u16, seed: Int) {
  tool = Sponge.for_picture(grid)
  target = geometry.center_of(Int(x) % grid.width, Int(y) % grid.height)
  var rng = random.new(seed)
  whole = random_arc(edit rng, target, tool, _ => true)
  for arc in [whole, whole.reversed(), whole.leaving(target)] {
    moves =
      motion.stroke(tool, Pose { at: target, turn: 0.0, height: 1.0 }, arc, :light, rng.float())
    path = moves.filter(move => move.action is :press(_)).map(move => move.pose.at)
    var length = 0.0, turn = 0.0
    for at in 1..path.size {
      (from, to) = (path[at - 1] - arc.pivot, path[at] - arc.pivot)
      expect 2.499 <= to.length() / tool.radius <= 12.001
      length += (to - from).length()
      turn += from.cross(to).atan2(from.dot(to)).abs()
    }

    expect 1.0 < length / tool.radius <= 11.001 and turn.to_degrees() <= 120.001
    trip = motion.rinse_trip(tool, grid, moves[moves.size - 1].pose)
    for move in trip { check_move(move, tool, grid) }
  }
}

test "strokes suit a wrist, and rinses are out of frame, on a picture of any size" (
  grid: Grid,
  x: u16,
  y: u16,
  seed: Int,
) {
  check_stroke_and_rinse(grid, x, y, seed)
}

test "strokes suit a wrist, and rinses are out of frame, all over the largest pictures" {
  grid = Grid { width: each(1, 3840, 65_535), height: each(1, 65_535) }
  check_stroke_and_rinse(grid, each(0, 32_767, 65_534), each(0, 32_767, 65_534), each(1, 2))
}
