// The map of the sky.
import ./telescope { Position }

// The map reaches this many arcminutes from its middle, a little further than any source.
pub const half_width = 32

pub type PixelsPerArcminute = Int where 1 <= it <= 4

// Rows run from north to south, and columns from east to west, as the sky looks from the ground.
// `noise_level` is the standard deviation that a pixel would have if every sign were a coin toss.
pub type Image {
  pub readonly scale: PixelsPerArcminute,
  pub readonly noise_level: F64,
  pub readonly pixels: List<F64>,
}

// `brightness` takes a row and a column. If there's a `spare` image, its memory is used again.
pub fn Image.filled_by(
  scale: PixelsPerArcminute,
  noise_level: F64,
  take spare: Image? = none,
  brightness: fn(Size, Size) -> F64,
) -> Image {
  var image = Image { scale, noise_level, pixels: [] }
  if take spare is some(older) { image.pixels = take older.pixels }
  image.pixels.clear()
  image.pixels.reserve(image.side() * image.side())
  for row in 0..image.side() {
    for column in 0..image.side() { image.pixels.push(brightness(row, column)) }
  }

  image
}

pub fn Image.side(self) -> Size { 2 * half_width * @scale + 1 }

pub fn Image.at(self, row: Size, column: Size) -> F64 {
  require row < @side(), column < @side()

  @pixels[row * @side() + column]
}

pub fn Image.row(self, row: Size) -> [F64] { @pixels[row * @side()..][..@side()] }

// Rows and columns may be fractional.
pub fn Image.position(self, row: F64, column: F64) -> Position {
  Position {
    east: F64(half_width) - column / F64(@scale),
    north: F64(half_width) - row / F64(@scale),
  }
}

// Scales the map so that its brightest pixel is 1. A map with no light in it is left as it is.
pub fn Image.normalize(edit self) {
  var brightest = 0.0
  for pixel in @pixels { brightest = max(brightest, pixel) }
  if brightest == 0.0 { return }
  for edit pixel in @pixels { pixel /= brightest }
  @noise_level /= brightest
}
