import ./scene

// Plays the film to its end, and returns the first frame that had no grout on the picture.
fn play_out(edit round: Film) -> Frame {
  while round.wall.grout.any(units => units > 0) { round.advance() }
  clean = round.frame
  while not round.is_over() { round.advance() }
  clean
}

test "a small logo earns nothing once the last grout is off" {
  set_time_limit(120s)
  logo = "picture 320 240 skyblue\ncircle 160 120 6 red\nprotect 1 logo circle 160 120 7\n"
  var round = Film(scene.parse(logo), 800, 1)
  clean = play_out(edit round)
  expect clean < 800
  expect points_csv(round.schedule, 20, 1000).lines().last() == "{seconds(clean, 20)},{clean},0"
}
