import math { tau }
import random
import vectors { Vec3 }
import ./imaging { dark_image, image_drawn_by }

const frequencies = [0.1, 0.25, 0.4]

// The plain version: a direct Fourier sum for one direction, with no table.
fn plain_brightness(measurements: [Measurement], position: Position) -> F64 {
  (l, m) = ((position.east / 60.0).to_radians(), (position.north / 60.0).to_radians())
  n = (1.0 - l * l - m * m).sqrt()
  var sum = 0.0
  for measurement in measurements {
    late = -(measurement.baseline.x * l + measurement.baseline.y * m + measurement.baseline.z * n)
    for k, visibility in measurement.visibilities {
      angle = tau * (2.6 + frequencies[k]) * late
      sum += visibility.re * angle.cos() - visibility.im * angle.sin()
    }
  }

  sum
}

// Its channels each have a strength of 1.
fn any_measurement(baseline: SkyVector, edit rng: random.Rng, channels: Size = 3) -> Measurement {
  var visibilities = List<Complex>()
  for _ in 0..channels { visibilities.push(Complex.turned(rng.float())) }
  Measurement { baseline, visibilities }
}

fn painted(
  scale: PixelsPerArcminute,
  band: [F64],
  measurements: [Measurement],
  threads: ThreadCount = 1,
) -> Image {
  painter = Painter.new(scale, band)
  var canvas = painter.blank_canvas()
  painter.paint(edit canvas, threads, 1, _ => measurements[0])
  painter.paint(edit canvas, threads, measurements.size - 1, i => measurements[i + 1])
  var total = painter.blank_total(F64(band.size * measurements.size))
  total.add(canvas)
  painter.image(total)
}

// A straight line between two of 30 steps to a wave is off by at most 0.0055 of its strength.
test "every pixel is close to the direct Fourier sum" {
  var rng = random.new(each(1, 2)), measurements = List<Measurement>()
  for (x, y, z) in [
    (353.0, 353.0, -5.0),
    (-120.0, 310.0, 270.0),
    (0.0, 0.0, -480.0),
    (0.01, 0.0, 0.0),
  ] {
    measurements.push(any_measurement(Vec3 { x, y, z }, edit rng))
  }

  image = painted(1, frequencies, measurements)
  expected = image_drawn_by(1, position => plain_brightness(measurements, position))
  for i, pixel in image.pixels { expect pixel.is_near(expected.pixels[i], 12.0 * 0.0055) }
}

// The plain version of the tables and tiles. Each pixel reads between the two nearest steps.
fn plain_painted(scale: PixelsPerArcminute, band: [F64], measurements: [Measurement]) -> Image {
  tables = measurements.map(measurement => List.filled_by(1401, step => {
    late = delay(measurement.baseline, field_center.direction()) + F64(step - 700) / 90.0
    var sum = 0.0
    for k, visibility in measurement.visibilities {
      sum += visibility.times(Complex.turned((oscillator + band[k]) * late)).re
    }

    sum
  }))

  image_drawn_by(scale, position => {
    var sum = 0.0
    for i, measurement in measurements {
      step =
        700.0 + 90.0 * delay(measurement.baseline, position.direction() - field_center.direction())
      below = step.to_int(0, 1399) else panic("the table covers the map")
      sum += tables[i][below] + (step - F64(below)) * (tables[i][below + 1] - tables[i][below])
    }

    sum
  })
}

fn expect_plain_map(scale: PixelsPerArcminute, channels: Size, baselines: [SkyVector], seed: u64) {
  var rng = random.new(seed), measurements = List<Measurement>()
  for baseline in baselines {
    measurements.push(any_measurement(baseline, edit rng, channels))
  }

  band = List.filled_by(channels, k => 0.1 + 0.3 * F64(k) / F64(channels))
  expected = plain_painted(scale, band, measurements)
  for i, pixel in painted(scale, band, measurements).pixels {
    expect pixel.is_near(expected.pixels[i], 1e-10)
  }
}

// A diagonal baseline reads the most steps in one tile.
test "the longest baselines paint the plain version's map, at every scale" {
  baselines = [
    (354.2, 354.2, 0.0),
    (-354.1, 354.1, 9.0),
    (0.0, 0.0, -501.0),
    (501.0, 0.0, 0.0),
    (3.0, -2.0, 500.9),
    (0.0, 0.0, 0.0),
  ]
  expect_plain_map(each(1, 2, 3, 4), 9, baselines.map(((x, y, z)) => Vec3 { x, y, z }), 3)
}

test "any baseline paints the plain version's map" (x: i8, y: i8, z: i8, seed: u64) {
  baseline = Vec3 { x: 2.25 * F64(x), y: 2.25 * F64(y), z: 2.25 * F64(z) }
  expect_plain_map(if seed % 8 == 0 { 4 } else { 1 }, 2, [baseline], seed)
}

test "the map is the same in any number of bands" {
  var rng = random.new(4), measurements = List<Measurement>()
  for x in [-200.0, 30.0, 310.0] {
    measurements.push(any_measurement(Vec3 { x, y: 99.0, z: x }, edit rng))
  }

  expect painted(1, frequencies, measurements, each(2, 4, 64)).pixels
    == painted(1, frequencies, measurements).pixels
}

test "a total that absorbs another is exactly the total of all their canvases" (
  is_later: [Bool; 5],
  seed: u64,
) {
  painter = Painter.new(1, frequencies)
  var whole = painter.blank_total(15.0), rng = random.new(seed)
  var earlier = painter.blank_total(15.0), later = painter.blank_total(15.0)
  for goes_later in is_later {
    measurement = any_measurement(Vec3 { x: 300.0 * rng.float(), y: 99.0, z: 7.0 }, edit rng)
    var canvas = painter.blank_canvas()
    painter.paint(edit canvas, 1, 1, _ => measurement)
    canvas.variance = rng.float()
    whole.add(canvas)
    if goes_later { later.add(canvas) } else { earlier.add(canvas) }
  }

  earlier.absorb(edit later)
  expect earlier.canvases == 5 and painter.image(earlier) == painter.image(whole)
  expect later.canvases == 0 and painter.image(later) == dark_image(1)
}
