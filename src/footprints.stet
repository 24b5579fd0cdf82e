// The pixels of a picture that a shape would tint. They're found once, so that asking about one
// costs the same however many corners the shape has.
import ./image { Grid, Rect }
import ./shapes { Shape }

// Columns of one row, up to but not including `end`.
type Run { first: Int, end: Int }

// Each row's runs go from left to right.
pub type Footprint { top: Size, rows: List<List<Run>> }

pub fn Footprint.new(shape: Shape, grid: Grid) -> Footprint {
  box = shape.box_in(grid)
  var footprint = Footprint { top: box.top, rows: List.filled(box.height, []) }
  footprint.trace(shape, box)
  footprint
}

fn Footprint.trace(edit self, shape: Shape, box: Rect) {
  (right, bottom) = (box.left + box.width, box.top + box.height)
  match shape.part_in(box) {
    :clear => {}
    :solid => for y in box.top..bottom { @add(y, Run { first: box.left, end: right }) }
    :edge(near) if box.halves() is some(halves) => for half in halves { @trace(near, half) }
    :edge(near) => for y in box.top..bottom {
      for x in box.left..right {
        if near.coverage(x, y) > 0 { @add(y, Run { first: x, end: x + 1 }) }
      }
    }
  }
}

fn Footprint.add(edit self, y: Int, run: Run) {
  edit runs = @rows[y - @top]
  if edit runs.last() is some(last) and last.end == run.first {
    last.end = run.end
  } else {
    runs.push(run)
  }
}

pub fn Footprint.tints(self, grid: Grid, pixel: Size) -> Bool {
  claim never panics
  claim terminates

  runs = @rows.get(pixel / grid.width - @top) else return false
  x = pixel % grid.width
  runs.get(runs.partition_point(run => run.end <= x)) is some(run) and run.first <= x
}

pub spec fn Footprint.tinted(self, grid: Grid) -> List<Int> {
  range_list(0, grid.area()).filter(pixel => pixel >= 0 and @tints(grid, pixel))
}

pub fn Footprint.count_tinted(self, grid: Grid) -> Size {
  claim result == @tinted(grid).size

  var count = 0
  for pixel in 0..grid.area() {
    if @tints(grid, pixel) { count += 1 }
  }

  count
}

pub fn Footprint.shows_in(self, grid: Grid) -> Bool { @tints_any(grid, _ => true) }

// Returns whether the shape tints any pixel that's wanted.
pub fn Footprint.tints_any(self, grid: Grid, is_wanted: fn(Size) -> Bool) -> Bool {
  for row, runs in @rows {
    for run in runs {
      for x in run.first..run.end {
        pixel = (@top + row) * grid.width + x
        if pixel < grid.area() and @tints(grid, pixel) and is_wanted(pixel) { return true }
      }
    }
  }

  false
}
