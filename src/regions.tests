import ./samples { ranking_of }

// The stage that releases each pixel of one row of six.
fn stages_of(spans: [(Rank, F64, F64)]) -> List<Stage> {
  grid = Grid { width: 6, height: 1 }
  ranking_of(grid, spans).release_stages()
}

expect stages_of([]) == [0, 0, 0, 0, 0, 0]

test "ranks may be unsorted, tied or far apart" {
  expect stages_of([(7, 0, 1), (1, 1, 1), (900, 2, 1), (7, 3, 1)]) == [2, 3, 1, 2, 0, 0]
}

test "an overlap waits for the more telling region, whichever is listed first" {
  expect stages_of([(1, 1, 2), (2, 2, 3)]) == [0, 2, 2, 1, 1, 0]
  expect stages_of([(2, 2, 3), (1, 1, 2)]) == [0, 2, 2, 1, 1, 0]
}

test "a pixel on a region's edge is protected" {
  expect stages_of([(1, 1.9, 1.2)]) == [0, 1, 1, 1, 0, 0]
}
