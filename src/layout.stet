// Where the picture and the board go in a frame of a show.
import parallel
import ./board
import ./image { Grid, Image, Rgb, Side }
import ./scene { max_pixels }

pub type Layout { pub readonly picture: Grid, pub readonly frame: Grid, pub readonly board: Grid }
  claim @frame.width >= 320 and @frame.width >= @picture.width
  claim @frame.width % 2 == 0 and @frame.height % 2 == 0
  claim @board.width == @frame.width and @frame.height == @picture.height + @board.height

// It says which limits the frame would be over.
pub data TooLarge { message: Text }

pub fn Layout.new(picture: Grid) -> Layout {
  spec wide = max(320, 2 * picture.width.ceil_div(2))
  spec high = 2 * (picture.height + wide.ceil_div(8)).ceil_div(2)

  claim fails == (wide * high > 36_000_000 or wide > 65_535 or high > 65_535)
  claim if succeeds {
    result.picture == picture and result.frame.width == wide and result.frame.height == high
  }

  width = max(320, Int(picture.width).round_up(2))
  height = (picture.height + width.ceil_div(8)).round_up(2)
  var limits = List<Text>()
  if width * height > max_pixels { limits.push("{max_pixels} pixels") }
  if Side.of(max(width, height)) is none { limits.push("65535 pixels a side") }
  if not limits.is_empty() {
    over = limits.join(" and ")
    fail TooLarge { message: "a frame would be {width} by {height}, over the limit of {over}" }
  }

  Layout {
    picture,
    frame: Grid { width, height },
    board: Grid { width, height: height - picture.height },
  }
}

// The picture's first column. Any odd column is on its right.
pub fn Layout.left(self) -> Size { (@frame.width - @picture.width) / 2 }

pub fn Layout.compose(self, picture: Image, below: Image) -> Image {
  require picture.grid == @picture, below.grid == @board
  claim result.grid == @frame
  claim every y in 0..@frame.height {
    every x in 0..@frame.width { result.at(x, y) == @color_at(x, y, picture, below) }
  }

  pixels = parallel.filled_by(@frame.area(), pixel => {
    @color_at(pixel % @frame.width, pixel / @frame.width, picture, below)
  })

  Image { grid: @frame, pixels }
}

fn Layout.color_at(self, x: Int, y: Int, picture: Image, below: Image) -> Rgb {
  if y >= @picture.height { return below.at(x, y - @picture.height) }
  if 0 <= x - @left() < @picture.width { picture.at(x - @left(), y) } else { board.background }
}
