// Colors, pictures made of pixels, and the PPM format.

pub data Rgb { red: u8, green: u8, blue: u8 }

// How much of one color is laid over another, from none of it to all of it.
pub type Opacity = Int where 0 <= it <= full_opacity

pub const full_opacity = 256

// Returns the opacity nearest to a fraction. Less than 0 is clear, and more than 1 is opaque.
pub fn opacity(fraction: F64) -> Opacity {
  (fraction * F64(full_opacity)).round().to_int_clamped(0, full_opacity)
}

pub fn Rgb.under(self, top: Rgb, amount: Opacity) -> Rgb {
  claim if amount == 0 { result == self }
  claim if amount == full_opacity { result == top }

  Rgb {
    red: mix(@red, top.red, amount),
    green: mix(@green, top.green, amount),
    blue: mix(@blue, top.blue, amount),
  }
}

fn mix(bottom: u8, top: u8, amount: Opacity) -> u8 {
  u8((Int(bottom) * (full_opacity - amount) + Int(top) * amount + full_opacity / 2) / full_opacity)
}

pub type Side = Int where 1 <= it <= 65_535

// The size of a picture. Its pixels are numbered in rows, from the top left.
pub data Grid { width: Side, height: Side }

pub fn Grid.area(self) -> Size { @width * @height }

// A box of whole pixels, which may extend beyond a picture. It numbers its own pixels in rows.
pub data Rect { left: Int, top: Int, width: Int, height: Int }

// Returns the picture's column and row for one of the box's pixels.
pub fn Rect.position(self, index: Size) -> (Int, Int) {
  (@left + index % @width, @top + index / @width)
}

// Splits the box across its longer side. Returns none if it's small enough to go pixel by pixel.
pub fn Rect.halves(self) -> [Rect; 2]? {
  if max(@width, @height) <= 6 { return none }
  if @width > @height {
    width = @width / 2
    [Rect { ..self, width }, Rect { ..self, left: @left + width, width: @width - width }]
  } else {
    height = @height / 2
    [Rect { ..self, height }, Rect { ..self, top: @top + height, height: @height - height }]
  }
}

pub data Image { grid: Grid, pixels: List<Rgb> } where pixels.size == grid.area()

pub fn Image.at(self, x: Int, y: Int) -> Rgb { @pixels[y * @grid.width + x] }

pub fn Image.to_ppm(self) -> List<u8> {
  claim result
    == "P6\n{@grid.width} {@grid.height}\n255\n".bytes
      + @pixels.flat_map(pixel => [pixel.red, pixel.green, pixel.blue])

  var bytes = "P6\n{@grid.width} {@grid.height}\n255\n".into_bytes()
  bytes.reserve(3 * @pixels.size)
  for pixel in @pixels { bytes.extend([pixel.red, pixel.green, pixel.blue]) }
  bytes
}

test "a PPM file is a header, and then three bytes for each pixel" {
  pixels: List<Rgb> = [Rgb { red: 1, green: 2, blue: 3 }, Rgb { red: 255, green: 0, blue: 10 }]
  image = Image { grid: Grid { width: 2, height: 1 }, pixels }
  expect image.to_ppm() == concat(["P6\n2 1\n255\n", [1, 2, 3, 255, 0, 10]])
}

expect mix(0, 200, opacity(0.5)) == 100
expect opacity(-3.0) == 0 and opacity(7.0) == full_opacity
