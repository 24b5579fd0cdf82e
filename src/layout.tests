fn frame_for(width: Side, height: Side) -> Text {
  layout = Layout(Grid { width, height }) catch e { return e.message }
  "{layout.frame.width} by {layout.frame.height}, from column {layout.left()}"
}

test "a frame is at least 320 wide, and both of its sides are even" {
  expect frame_for(320, 240) == "320 by 280, from column 0"
  expect frame_for(30, 30) == "320 by 70, from column 145"
  expect frame_for(481, 360) == "482 by 422, from column 0"
  expect frame_for(481, 361) == "482 by 422, from column 0"
  expect frame_for(1, 1) == "320 by 42, from column 159"
}

test "a frame that's too large is refused, with each limit that it's over" {
  expect frame_for(6000, 5250) == "6000 by 6000, from column 0"
  expect frame_for(6000, 5251) == "a frame would be 6000 by 6002, over the limit of 36000000 pixels"
  expect frame_for(1, 65_494) == "320 by 65534, from column 159"
  expect frame_for(1, 65_495)
    == "a frame would be 320 by 65536, over the limit of 65535 pixels a side"
  expect frame_for(65_535, 1)
    == "a frame would be 65536 by 8194, over the limit of 36000000 pixels and 65535 pixels a side"
}

// Each pixel has a color of its own.
fn numbered(grid: Grid, red: u8) -> Image {
  pixels = List.filled_by(grid.area(), at => Rgb { red, green: u8(at / 256), blue: u8(at % 256) })
  Image { grid, pixels }
}

test "the picture is centered above the board, on its background" {
  (width, left, right) = each((3, 158, 159), (30, 145, 145), (320, 0, 0), (321, 0, 1))
  layout = Layout(Grid { width, height: each(2, 3) })
  (picture, below) = (numbered(layout.picture, 1), numbered(layout.board, 2))
  rows = picture.pixels.chunks(width).list().flat_map(row => {
    List.filled(left, board.background) + row + List.filled(right, board.background)
  })

  expect layout.compose(picture, below).pixels == rows + below.pixels
}
