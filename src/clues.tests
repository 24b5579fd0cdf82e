import ./image { Grid }
import ./regions { Rank }
import ./samples { ranking_of }

// A fresh wall of two rows of six pixels, and its regions' clues.
fn walled(spans: [(Rank, F64, F64)]) -> (Wall, List<Clue>) {
  grid = Grid { width: 6, height: 2 }
  ranking = ranking_of(grid, spans)
  wall = Wall(grid, List.filled(grid.area(), 200), ranking.release_stages(), 10_000)
  (wall, of_regions(ranking, wall))
}

test "a clue leaves out what's more telling, but shares with its own rank" {
  (_, found) = walled([(2, 0, 4), (1, 1, 1), (2, 3, 1), (3, 3, 2)])
  expect found.map(clue => clue.pixels()) == [[0, 2, 3, 6, 8, 9], [1, 7], [3, 9], [4, 10]]
}

test "the margin is a clue of stage 0, from a tenth of the picture up" {
  expect of_margin(walled([(1, 0, 5)]).0).map(clue => (clue.stage, clue.pixels())) == (0, [5, 11])

  area = each(1, 9, 10, 11)
  releases: List<Stage> = List.filled_by(area, pixel => min(pixel, 1))
  wall = Wall(Grid { width: area, height: 1 }, List.filled(area, 200), releases, 10_000)
  expect (of_margin(wall) is none) == (area == 11)
}

test "a clue is owed from its release, while less than half of it has no grout at all" {
  (fresh, found) = walled([(1, 0, 2)])
  var wall = copy fresh
  expect not found[0].is_owed(wall)
  wall.begin_stage(1)
  wall.exchange(0, 0)
  wall.exchange(2, 0)
  wall.exchange(7, 1)
  expect found[0].is_owed(wall)
  wall.exchange(7, 0)
  expect not found[0].is_owed(wall)
}
