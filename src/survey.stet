// What the planner sees: where the sponge may go, and what's worth wiping. It never sees the
// picture.
import ./arcs { Arc }
import ./distances
import ./geometry { Point }
import ./image { Grid }
import ./regions { Stage }
import ./sponge { Sponge }
import ./wall { Wall, opaque }

// How far the sponge's center may go outside the frame, in sponge radii.
const overhang = 0.6

// Grout within this many sponge radii of a protected region can wait for a later stage. Dabbing it
// all away would be dull to watch, and would trace the region's outline.
const fringe = 1.5

// Grout right beside a protected region is worth this much of what the furthest grout is.
const nearest_worth = 0.08

// What stays the same all through a stage.
pub type Terrain {
  grid: Grid,
  sponge: Sponge,
  // Squared distances to what's protected. In the last stage, they're to the most telling regions,
  // so that those are still approached from outside.
  to_telling: List<Int>,
  furthest: F64,
  clearance: Int,   // the least of those at which the sponge touches nothing that's protected
  fringe_end: Int,  // the least of those that's beyond the fringe
}
  claim every distance in @to_telling { distance >= 0 }

// Nothing is protected, so no grout may be left for a later stage.
pub spec fn Terrain.has_no_fringe(self, grid: Grid) -> Bool { @grid == grid and @fringe_end == 0 }

pub fn Terrain.new(wall: Wall, sponge: Sponge, last_stage: Stage) -> Terrain {
  claim if wall.stage >= last_stage { result.has_no_fringe(wall.grid) }

  Grid { width, height } = wall.grid
  telling = min(wall.stage + 1, last_stage)
  to_telling = distances.squared_to_nearest(width, height, pixel => wall.releases[pixel] >= telling)
  furthest = F64(to_telling.max() else panic("a picture has pixels")).sqrt()

  var terrain = Terrain {
    grid: wall.grid,
    sponge,
    to_telling,
    furthest,
    clearance: 0,
    fringe_end: 0,
  }

  if wall.stage < last_stage {
    terrain.clearance = clearance(sponge)
    terrain.fringe_end = max(terrain.clearance, squared(sponge.radius * fringe))
  }

  terrain
}

// The least squared distance from a pixel at which the sponge doesn't touch it. The extra allows
// for a center that's between pixels, or between two of an arc's probes.
pub fn clearance(sponge: Sponge) -> Int { squared(sponge.radius * 1.01 + 0.75) }

fn squared(distance: F64) -> Int {
  (distance * distance).ceil().to_int() else panic("a sponge is no larger than its picture")
}

// Returns whether the sponge may be pressed with its center here.
pub fn Terrain.fits(self, center: Point) -> Bool {
  (x, y) = geometry.nearest_pixel(@grid, center)
  is_on_frame(@grid, @sponge, center) and @to_telling[y * @grid.width + x] >= @clearance
}

// Returns whether a sponge with its center here is in the frame, or only hangs over its edge.
pub fn is_on_frame(grid: Grid, sponge: Sponge, center: Point) -> Bool {
  (x, y) = geometry.nearest_pixel(grid, center)
  (center - geometry.center_of(x, y)).max_abs_component() <= overhang * sponge.radius
}

// Grout that's further from the telling regions reveals less, so it's worth clearing sooner.
fn Terrain.worth(self, pixel: Size) -> F64 {
  remoteness = F64(@to_telling[pixel]).sqrt() / max(@furthest, 1.0)
  nearest_worth + (1.0 - nearest_worth) * remoteness * remoteness
}

// A square of the picture. Strokes are judged by cells, so that a large picture costs no more.
type Cell {
  cover: F64 = 0.0,  // how much of it is hidden by grout that may be wiped, from 0 to 1
  worth: F64 = 0.0,  // what wiping it would gain
}

// The grout that's left at one moment.
pub type Survey {
  radius: F64,
  cell_side: Int,
  columns: Int,
  cells: List<Cell>,
  // Dirty pixels beyond the fringe, at most one for each cell. A stage doesn't end while there
  // are any.
  pub readonly targets: List<Point>,
}

pub fn Terrain.survey(self, wall: Wall) -> Survey {
  // No speck is overlooked.
  claim if @has_no_fringe(wall.grid) and result.targets.is_empty() {
    every pixel in 0..wall.grid.area() { is_done(wall, pixel) }
  }

  cell_side = (@sponge.radius / 3.0).to_int_clamped(1, @grid.area())
  columns = @grid.width.ceil_div(cell_side)
  var cells = List<Cell>(), targets = List<Point>()
  spec is_clear = @has_no_fringe(wall.grid)
  for top in 0..@grid.height by cell_side {
    invariant if is_clear and targets.is_empty() { is_all_done(wall, 0, 0, @grid.width, top) }

    for left in 0..@grid.width by cell_side {
      invariant if is_clear and targets.is_empty() {
        is_all_done(wall, 0, 0, @grid.width, top)
          and is_all_done(wall, 0, top, left, top + cell_side)
      }

      (cell, target) = @survey_cell(wall, left, top, cell_side)
      cells.push(cell)
      if target is some(point) { targets.push(point) }
    }
  }

  Survey { radius: @sponge.radius, cell_side, columns, cells, targets }
}

// Each pixel in these columns and rows is bare or protected.
spec fn is_all_done(wall: Wall, left: Int, top: Int, right: Int, bottom: Int) -> Bool {
  every pixel in 0..wall.grid.area() {
    if left <= pixel % wall.grid.width < right and top <= pixel / wall.grid.width < bottom {
      is_done(wall, pixel)
    }
  }
}

pub spec fn is_done(wall: Wall, pixel: Size) -> Bool {
  pixel < wall.grid.area() and (wall.grout[pixel] == 0 or wall.is_protected(pixel))
}

fn Terrain.survey_cell(self, wall: Wall, left: Int, top: Int, side: Int) -> (Cell, Point?) {
  claim if @has_no_fringe(wall.grid) and result.1 is none {
    is_all_done(wall, left, top, left + side, top + side)
  }

  var hiding = 0, target: Point? = none
  for y in top..min(top + side, @grid.height) {
    invariant if @has_no_fringe(wall.grid) and target is none {
      is_all_done(wall, left, top, left + side, y)
    }

    for x in left..min(left + side, @grid.width) {
      invariant if @has_no_fringe(wall.grid) and target is none {
        is_all_done(wall, left, top, left + side, y) and is_all_done(wall, left, y, x, y + 1)
      }

      pixel = y * @grid.width + x
      if wall.grout[pixel] == 0 or wall.is_protected(pixel) { continue }
      hiding += min(wall.grout[pixel], opaque)
      if target is none and @to_telling[pixel] >= @fringe_end { target = geometry.center_of(x, y) }
    }
  }

  // Even a speck has to be wiped in the end, so a target is worth something however thin it is.
  cover = F64(hiding) / F64(opaque * side * side)
  dirt = if target is none { cover } else { cover + 0.15 }
  (Cell { cover, worth: dirt * @worth(top * @grid.width + left) }, target)
}

// What a stroke would pass over: its total worth, and its average cover.
pub data Haul { worth: F64, cover: F64 }

pub fn Survey.haul(self, arc: Arc) -> Haul {
  stations = 1 + (2.0 * arc.length() / @radius).round().to_int_clamped(0, 1000)
  var worth = 0.0, cover = 0.0
  for station in 0..stations {
    center = arc.at((F64(station) + 0.5) / F64(stations))
    outward = (center - arc.pivot) / arc.reach
    for lane in lanes {
      cell = @cell_at(center + outward * (lane * @radius)) else continue
      worth += cell.worth
      cover += cell.cover
    }
  }

  Haul { worth, cover: cover / F64(stations * lanes.size) }
}

// Where a stroke is sampled, across the sponge, in radii from its center.
const lanes = [-0.64, -0.32, 0.0, 0.32, 0.64]

fn Survey.cell_at(self, point: Point) -> Cell? {
  column = try (point.x / F64(@cell_side)).floor().to_int(0, @columns - 1)
  row = try (point.y / F64(@cell_side)).floor().to_int(0, @cells.size / @columns - 1)
  @cells[row * @columns + column]
}
