// The pixels of a picture that a shape would tint. They're found once, so that asking about one
// costs the same however many corners the shape has.
import ./crops { Croppable }
import ./image { Grid, Rect }
import ./runs { Run }
import ./sampling { Figure }
import ./shapes { Shape }

// `grid` is the picture that it was traced on. Each row's runs go from left to right.
pub type Footprint { pub readonly grid: Grid, top: Size, rows: List<List<Run>> }

pub fn Footprint.new(shape: Shape, grid: Grid) -> Footprint {
  box = shape.box_in(grid)
  var footprint = Footprint { grid, top: box.top, rows: List.filled(box.height, []) }
  footprint.trace(shape, box)
  footprint
}

fn Footprint.trace(edit self, shape: any Croppable, box: Rect) {
  (right, bottom) = (box.left + box.width, box.top + box.height)
  match shape.part_in(box) {
    :clear => {}
    :solid => for y in box.top..bottom { @add(y, box.left, right) }
    :edge(near) if box.halves() is some(halves) => for half in halves { @trace(near, half) }
    :edge(near) => for y in box.top..bottom {
      for x in box.left..right {
        if near.coverage(x, y) > 0 { @add(y, x, x + 1) }
      }
    }
  }
}

// Adds these columns of a row, up to but not including `right`.
fn Footprint.add(edit self, y: Int, left: Int, right: Int) {
  start = y * @grid.width
  runs.add(edit @rows[y - @top], Run { first: start + left, end: start + right })
}

pub fn Footprint.tints(self, pixel: Size) -> Bool {
  claim never panics
  claim terminates

  row = @rows.get(pixel / @grid.width - @top) else return false
  row.get(row.partition_point(run => run.end <= pixel)) is some(run) and run.first <= pixel
}

pub spec fn Footprint.tinted(self) -> List<Int> {
  range_list(0, @grid.area()).filter(pixel => pixel >= 0 and @tints(pixel))
}

pub fn Footprint.count_tinted(self) -> Size {
  claim result == @tinted().size

  var count = 0
  for pixel in 0..@grid.area() {
    if @tints(pixel) { count += 1 }
  }

  count
}

pub fn Footprint.is_empty(self) -> Bool { not @tints_any(_ => true) }

// Returns whether the shape tints any pixel that's wanted.
pub fn Footprint.tints_any(self, is_wanted: fn(Size) -> Bool) -> Bool {
  claim if result {
    any pixel in 0..@grid.area() { @tints(pixel) and is_wanted(pixel) }
  }

  for row in @rows {
    for run in row {
      for pixel in run.first..run.end {
        // Every pixel of a run passes the first two tests, but that the runs are in order and in
        // the picture is only tested. Asking again lets the claim be proved without it.
        if pixel < @grid.area() and @tints(pixel) and is_wanted(pixel) { return true }
      }
    }
  }

  false
}
