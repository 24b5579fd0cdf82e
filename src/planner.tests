import vectors { vec2 }
import ./image { Grid }
import ./shapes { Point }

type SmallSide = Int where 1 <= it <= 48
type LateStage = Int where 1 <= it <= 3

// A rectangle of protected pixels. Its numbers are taken modulo the picture's size.
data Block { stage: LateStage, left: u8, top: u8, width: u8, height: u8 }

const last_stage = 3

fn wall_with(grid: Grid, blocks: [Block], tool: Sponge) -> Wall {
  var releases: List<Stage> = List.filled(grid.area(), 0)
  for block in blocks {
    left = Int(block.left) % grid.width
    top = Int(block.top) % grid.height
    for y in top..=min(top + block.height, grid.height - 1) {
      for x in left..=min(left + block.width, grid.width - 1) {
        releases[y * grid.width + x] = block.stage
      }
    }
  }

  Wall(grid, List.filled(grid.area(), 200), releases, tool.capacity())
}

fn center(wall: Wall, pixel: Int) -> Point {
  shapes.center_of(pixel % wall.grid.width, pixel / wall.grid.width)
}

// Looks at each pixel nearby, and so shares nothing with the planner's distances.
fn is_near_protected(wall: Wall, point: Point, distance: F64) -> Bool {
  (left, top) = shapes.nearest_pixel(wall.grid, point - vec2(distance, distance))
  (right, bottom) = shapes.nearest_pixel(wall.grid, point + vec2(distance, distance))
  for y in top..=bottom {
    for x in left..=right {
      is_near = (shapes.center_of(x, y) - point).length() < distance
      if is_near and wall.is_protected(y * wall.grid.width + x) { return true }
    }
  }

  false
}

fn is_out_of_frame(grid: Grid, point: Point, margin: F64) -> Bool {
  min(point.x, point.y) <= -margin
    or point.x >= F64(grid.width) + margin
    or point.y >= F64(grid.height) + margin
}

// Plans a round and replays it, checking each move and what each stage leaves.
fn check_round(grid: Grid, blocks: [Block], seed: Int) {
  tool = Sponge.for_picture(grid)
  var wall = wall_with(grid, blocks, tool)
  var pose = motion.resting_pose(tool, grid)
  stages = plan(wall, tool, last_stage, seed)
  for stage, moves in stages {
    wall.begin_stage(stage)
    for move in moves {
      expect (move.pose.at - pose.at).length() < 0.5 * tool.radius
      check_move(move, tool, wall)
      move.apply(tool, edit wall)
      pose = move.pose
    }

    expect wall.carried == 0 and is_out_of_frame(grid, pose.at, 1.9 * tool.radius)
    for pixel, units in wall.grout {
      expect units == 0 or is_near_protected(wall, center(wall, pixel), 1.5 * tool.radius)
    }
  }

  expect wall.is_clean() and wall.rinsed == 200 * grid.area()
}

fn check_move(move: Move, tool: Sponge, wall: Wall) {
  match move.action {
    :carry => {}
    :rinse => expect is_out_of_frame(wall.grid, move.pose.at, 1.9 * tool.radius)
    :press(contact) => {
      expect not is_near_protected(wall, contact.to, tool.radius)
      expect 2.499 <= (contact.to - contact.arc.pivot).length() / tool.radius <= 12.001
      expect contact.arc.sweep.abs().to_degrees() <= 120.001
      expect contact.arc.length() / tool.radius <= 11.001
    }
  }
}

test "any round steers around what's protected, and ends clean" (
  width: SmallSide,
  height: SmallSide,
  blocks: List<Block>,
  seed: Int,
) {
  set_time_limit(120s)
  check_round(Grid { width, height }, blocks.first_items(4), seed)
}

test "so does a round on a larger picture, or a very thin one" {
  (width, height) = each((160, 120), (900, 1), (2, 500))
  blocks = [
    Block { stage: 3, left: 70, top: 50, width: 10, height: 10 },
    Block { stage: 1, left: 20, top: 90, width: 100, height: 0 },
  ]
  check_round(Grid { width, height }, blocks, 1)
}

test "a picture that's smaller than the sponge is cleared in its first stage" {
  check_round(Grid { width: 1, height: 1 }, [], 0)
}

test "what's far from a telling region is wiped before what's near it" {
  grid = Grid { width: 160, height: 120 }
  tool = Sponge.for_picture(grid)
  var wall = wall_with(grid, [Block { stage: 1, left: 150, top: 0, width: 9, height: 119 }], tool)
  moves = plan(wall, tool, 1, each(1..=5))[0]
  for move in moves[..moves.size / 3] { move.apply(tool, edit wall) }
  far = wall.grout.chunks(160).map(row => row[..50].sum(units => Int(units))).sum()
  near = wall.grout.chunks(160).map(row => row[100..150].sum(units => Int(units))).sum()
  expect 3 * far < near
}

test "a seed decides the plan" {
  grid = Grid { width: 40, height: 30 }
  tool = Sponge.for_picture(grid)
  wall = wall_with(grid, [], tool)
  expect plan(wall, tool, 0, 7) == plan(wall, tool, 0, 7)
  expect plan(wall, tool, 0, 7) != plan(wall, tool, 0, 8)
}
