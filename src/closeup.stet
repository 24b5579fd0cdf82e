// How the sponge can get at a clue that lies in the fringe of what's still protected.
import vectors { vec2 }
import ./arcs { Arc }
import ./clues { Clue }
import ./distances
import ./geometry { Point }
import ./image { Grid, Rect }
import ./sponge { Sponge, Touch }
import ./survey
import ./wall { Wall }

// A pixel is in reach within this many radii of the sponge's center, where one firm stroke wipes it
// bare.
const reach = 1.0 - Touch.firm.rim

// About this many dirty pixels stand for them all when a stroke is judged.
const samples = 64

fn box_around(grid: Grid, pixels: [Size], margin: Int) -> Rect {
  var left = grid.width, top = grid.height, right = 0, bottom = 0
  for pixel in pixels {
    left = min(left, pixel % grid.width)
    right = max(right, pixel % grid.width)
    top = min(top, pixel / grid.width)
    bottom = max(bottom, pixel / grid.width)
  }

  Rect {
    left: left - margin,
    top: top - margin,
    width: right - left + 1 + 2 * margin,
    height: bottom - top + 1 + 2 * margin,
  }
}

// Returns the number of the window's pixel that's under the point.
fn index_in(window: Rect, point: Point) -> Size? {
  column = try (point.x - F64(window.left)).floor().to_int(0, window.width - 1)
  row = try (point.y - F64(window.top)).floor().to_int(0, window.height - 1)
  row * window.width + column
}

// Returns squared distances to the nearest place where the sponge's center can be without touching
// what's protected. That may be beyond the frame's edge.
fn distances_to_room(window: Rect, wall: Wall, sponge: Sponge) -> List<Int> {
  grid = wall.grid

  // The window's border counts as an obstacle, because nothing beyond it is looked at.
  to_obstacle = distances.squared_to_nearest(window.width, window.height, index => {
    (x, y) = window.position(index)
    x == window.left
      or y == window.top
      or x == window.left + window.width - 1
      or y == window.top + window.height - 1
      or (0 <= x < grid.width and 0 <= y < grid.height and wall.is_protected(y * grid.width + x))
  })

  clearance = survey.clearance(sponge)
  distances.squared_to_nearest(window.width, window.height, index => {
    (x, y) = window.position(index)
    to_obstacle[index] >= clearance and survey.is_on_frame(grid, sponge, geometry.center_of(x, y))
  })
}

pub type Closeup {
  grid: Grid,
  sponge: Sponge,
  window: Rect,          // the pixels around the clue, which may extend beyond the frame
  to_room: List<Int>,    // squared distances to where the sponge's center may go
  in_reach: List<Size>,  // the clue's pixels that it can wipe from there
}

// The sponge steers around what's protected if that can leave half of the clue bare. If not, it may
// also go wherever its center is on the clue.
pub fn Closeup.new(clue: Clue, wall: Wall, sponge: Sponge) -> Closeup {
  grid = wall.grid
  pixels = clue.pixels()
  margin = (3.0 * sponge.radius).to_int() else panic("a sponge is no larger than its picture")
  window = box_around(grid, pixels, margin)
  to_room = distances_to_room(window, wall, sponge)
  var closeup = Closeup { grid, sponge, window, to_room, in_reach: [] }
  if 2 * pixels.count(pixel => wall.grout[pixel] == 0 or closeup.reaches(pixel)) < pixels.size {
    for pixel in pixels { closeup.to_room[closeup.index_of(pixel)] = 0 }
  }

  closeup.in_reach = pixels.filter(pixel => closeup.reaches(pixel))
  closeup
}

fn Closeup.center_of(self, pixel: Size) -> Point {
  geometry.center_of(pixel % @grid.width, pixel / @grid.width)
}

fn Closeup.index_of(self, pixel: Size) -> Size {
  index_in(@window, @center_of(pixel)) else panic("the window holds all of the clue")
}

fn Closeup.reaches(self, pixel: Size) -> Bool {
  F64(@to_room[@index_of(pixel)]).sqrt() <= reach * @sponge.radius
}

// Returns whether the sponge may be pressed with its center here.
pub fn Closeup.fits(self, center: Point) -> Bool {
  index_in(@window, center) is some(index) and @to_room[index] == 0
}

// A dirty pixel of the clue, and the nearest place to it where the sponge fits.
pub data Spot { dirt: Point, landing: Point }

// Returns an even sample of the dirty pixels in reach, which is only empty if there are none.
pub fn Closeup.spots(self, wall: Wall) -> List<Spot> {
  dirty = @in_reach.filter(pixel => wall.grout[pixel] > 0)
  dirty.chunks(1 + dirty.size / samples).map(chunk => @spot(chunk[chunk.size / 2]))
}

fn Closeup.spot(self, pixel: Size) -> Spot {
  dirt = @center_of(pixel)
  squared = @to_room[@index_of(pixel)]
  for across in -squared.isqrt()..=squared.isqrt() {
    down = (squared - across * across).isqrt()
    for landing in [dirt + vec2(F64(across), F64(down)), dirt + vec2(F64(across), F64(-down))] {
      if @fits(landing) { return Spot { dirt, landing } }
    }
  }

  panic("the sponge fits at that distance")
}

// How hard a stroke would press on these spots, in all.
pub fn haul(sponge: Sponge, spots: [Spot], arc: Arc) -> F64 {
  spots.sum(spot => sponge.pressure(spot.dirt - arc.at(arc.nearest_to(spot.dirt)), :firm))
}
