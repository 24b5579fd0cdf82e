// The exact distance from every pixel to the nearest marked one, in time that's linear in the area.
// This is the algorithm of Meijster, Roerdink and Hesselink.

// This is further than any picture's diagonal, or any sponge's radius.
const far = 1_000_000

// Returns squared distances. If nothing is marked, all are at least `far` squared.
pub fn squared_to_nearest(width: Int, height: Int, is_marked: fn(Size) -> Bool) -> List<Int> {
  claim every distance in result { distance >= 0 }

  // First find the distances within each column.
  var distances = List.filled(width * height, far)
  for pixel in 0..distances.size {
    if is_marked(pixel) {
      distances[pixel] = 0
    } else if pixel >= width {
      distances[pixel] = distances[pixel - width] + 1
    }
  }

  for pixel in reverse 0..distances.size - width {
    distances[pixel] = min(distances[pixel], distances[pixel + width] + 1)
  }

  for y in 0..height { combine_columns(edit distances[y * width..(y + 1) * width]) }
  distances
}

// From pixel `first` of a row on, the nearest mark is in `column`, and `rise` rows away.
type Stretch { first: Int, column: Int, rise: Int }

fn Stretch.squared_distance(self, x: Int) -> Int { (x - @column) * (x - @column) + @rise * @rise }

// Replaces a row's distances within columns by squared distances in any direction.
fn combine_columns(edit row: [Int]) {
  claim if every rise in old row { rise >= 0 } {
    every distance in row { distance >= 0 }
  }

  var stretches = List<Stretch>()
  for column, rise in row {
    var next = Stretch { first: 0, column, rise }
    while stretches.last() is some(last)
        and last.squared_distance(last.first) > next.squared_distance(last.first) {
      _ = stretches.pop()
    }

    if stretches.last() is some(last) {
      lead = next.squared_distance(0) - last.squared_distance(0)
      next.first = 1 + lead.floor_div(2 * (column - last.column))
    }

    if next.first < row.size { stretches.push(next) }
  }

  var end = row.size
  for _, stretch in reverse stretches {
    for x in stretch.first..end { row[x] = stretch.squared_distance(x) }
    end = stretch.first
  }
}
