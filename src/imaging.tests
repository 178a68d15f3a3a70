pub fn dark_image(scale: PixelsPerArcminute) -> Image { image_drawn_by(scale, _ => 0.0) }

pub fn image_drawn_by(
  scale: PixelsPerArcminute,
  noise_level: F64 = 0.0,
  brightness: fn(Position) -> F64,
) -> Image {
  grid = Image { scale, noise_level, pixels: [] }
  Image.filled_by(
    scale,
    noise_level,
    (row, column) => brightness(grid.position(F64(row), F64(column))),
  )
}

test "north is up and east is to the left" {
  image = image_drawn_by(2, position => 100.0 * position.north + position.east)
  expect image.side() == 129
  expect image.at(0, 64) == 3200.0 and image.at(64, 0) == 32.0 and image.at(64, 65) == -0.5
}

test "brightness is relative to the brightest pixel" {
  var image = image_drawn_by(1, position => position.east - 16.0)
  image.normalize()
  expect image.at(0, 0) == 1.0 and image.at(0, 8) == 0.5 and image.at(0, 64) == -3.0
}

test "a dark map stays dark" {
  var image = dark_image(1)
  image.normalize()
  expect image.pixels.all(pixel => pixel == 0.0)
}

test "the noise level is scaled as the map is" {
  var image = image_drawn_by(1, noise_level: 4.0, position => position.east)
  image.normalize()
  expect image.noise_level == 0.125
}

test "nothing shows of a spare image whose memory is used again" {
  spare = image_drawn_by(each(1, 2, 3), noise_level: 9.0, _ => 7.0)
  expect Image.filled_by(2, 0.5, spare, (row, column) => F64(row - column))
    == Image.filled_by(2, 0.5, (row, column) => F64(row - column))
}
