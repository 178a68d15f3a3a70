import math { tau }
import random
import vectors { Vec3 }

// The plain version: a direct Fourier sum for one direction, with no table.
fn plain_brightness(measurements: [Measurement], position: Position) -> F64 {
  (l, m) = ((position.east / 60.0).to_radians(), (position.north / 60.0).to_radians())
  n = (1.0 - l * l - m * m).sqrt()
  var sum = 0.0
  for measurement in measurements {
    late = -(measurement.baseline.x * l + measurement.baseline.y * m + measurement.baseline.z * n)
    for channel in measurement.channels {
      angle = tau * (2.6 + channel.frequency) * late
      sum += channel.visibility.re * angle.cos() - channel.visibility.im * angle.sin()
    }
  }

  sum
}

// Its three channels each have a strength of 1.
fn any_measurement(baseline: SkyVector, edit rng: random.Rng) -> Measurement {
  var channels = List<Channel>()
  for frequency in [0.1, 0.25, 0.4] {
    channels.push(Channel { frequency, visibility: Complex.turned(rng.float()) })
  }

  Measurement { baseline, channels }
}

// A straight line between two of 30 steps to a wave is off by at most 0.0055 of its strength.
test "every pixel is close to the direct Fourier sum" {
  var rng = random.new(each(1, 2)), measurements = List<Measurement>()
  for (x, y, z) in [
    (353.0, 353.0, -5.0),
    (-120.0, 310.0, 270.0),
    (0.0, 0.0, -480.0),
    (0.01, 0.0, 0.0),
  ] {
    measurements.push(any_measurement(Vec3 { x, y, z }, edit rng))
  }

  var image = Image.new(1)
  image.add(measurements[..1])
  image.add(measurements[1..])
  expected = Image.drawn_by(1, position => plain_brightness(measurements, position))
  for i, pixel in image.pixels { expect pixel.is_near(expected.pixels[i], 12.0 * 0.0055) }
}

test "north is up and east is to the left" {
  image = Image.drawn_by(2, position => 100.0 * position.north + position.east)
  expect image.side() == 129
  expect image.at(0, 64) == 3200.0 and image.at(64, 0) == 32.0 and image.at(64, 65) == -0.5
}

test "brightness is relative to the brightest pixel" {
  var image = Image.drawn_by(1, position => position.east - 16.0)
  image.normalize()
  expect image.at(0, 0) == 1.0 and image.at(0, 8) == 0.5 and image.at(0, 64) == -3.0
}

test "a dark map stays dark" {
  var image = Image.new(1)
  image.normalize()
  expect image.pixels.all(pixel => pixel == 0.0)
}
