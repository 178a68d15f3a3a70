import random
import ./ideal { plain_subtracted, point, spectra_of }
import ./imaging { image_drawn_by }

const buried = [point(5.1, -3.37, 1.0), point(-15.0, 12.0, 0.03), point(20.0, 20.0, 0.01)]

test "faint sources are found under a bright one's sidelobes" {
  cleaned = clean(spectra_of(buried, antennas: 8, noise: 0.002), 2, 50)
  expect cleaned.stop == :noise and cleaned.detections.size == 3
  for i, source in buried {
    expect cleaned.detections[i].position.distance_to(source.position) < 0.05
    expect cleaned.detections[i].brightness.is_near(source.brightness, 0.0005)
  }
}

test "the noise comes before the floor, and the floor before the limit" {
  (noise, limit, count, stop) = each(
    (0.002, 3, 3, Stop.noise),
    (0.0, 3, 3, Stop.floor),
    (0.002, 2, 2, Stop.limit),
    (1000.0, 1, 0, Stop.noise),
  )
  sky = if noise == 0.0 { buried[..] + [point(0.0, 25.0, 0.004)] } else { copy buried[..] }
  cleaned = clean(spectra_of(sky, antennas: 8, noise: noise), 2, limit)
  expect cleaned.stop == stop and cleaned.detections.size == count
}

test "cleaning goes on at exactly five times the noise level, and exactly at the floor" {
  pixel = Peak { position: buried[0].position, brightness: 0.625 }
  expect reason_to_stop(pixel, 0.125, 125.0, false) is none
  expect reason_to_stop(pixel, 0.125001, 125.0, false) == :noise
  expect reason_to_stop(pixel, 0.125, 125.001, false) == :floor
}

type Few = Int where 1 <= it <= 4

data Trial { antennas: Few, snapshots: Few, sources: Few, limit: Few, seed: u64 }

fn Trial.spectra(self) -> Spectra {
  var rng = random.new(@seed), sky = List<Detection>()
  for _ in 0..@sources {
    sky.push(point(60.0 * rng.float() - 30.0, 60.0 * rng.float() - 30.0, 0.001.pow(rng.float())))
  }

  spectra_of(sky, @antennas + 1, @snapshots, noise: 0.00001.pow(rng.float()), seed: @seed)
}

test "the leftover, plus the map of each detection alone, is the uncleaned map" (trial: Trial) {
  measured = trial.spectra()
  cleaned = clean(measured, 1, trial.limit)
  var sum = copy cleaned.leftover.pixels
  for detection in cleaned.detections {
    alone = spectra_of([detection], trial.antennas + 1, trial.snapshots).map(1)
    for i, pixel in alone.pixels { sum[i] += pixel }
  }

  for i, pixel in measured.map(1).pixels { expect sum[i].is_near(pixel, 1e-11 * measured.gain()) }
}

test "cleaning keeps to its limit, and gives a true reason" (trial: Trial) {
  measured = trial.spectra()
  cleaned = clean(measured, 1, trial.limit)
  expect cleaned.detections.size <= trial.limit
  expect cleaned.restored(2.7).image.pixels.all(pixel => pixel.is_finite())

  left = plain_subtracted(measured, cleaned.detections).map(1).pixels
  uncleaned = measured.map(1).pixels.max() else panic("a map has pixels")
  is_noise = left.all(pixel => pixel < 5.0 * measured.noise_level)
  is_under_floor = left.all(pixel => pixel < 0.005 * uncleaned)
  expect match cleaned.stop {
    :noise => is_noise
    :floor => is_under_floor and not is_noise
    :limit => cleaned.detections.size == trial.limit and not is_under_floor and not is_noise
  }
}

test "the cleaned map is the leftover and a Gaussian for each detection, scaled by the brightest" {
  cleaned = Cleaning {
    detections: [point(20.0, 0.0, 0.5), point(-9.0, 7.0, 2.0), point(0.0, -20.0, 0.5)],
    leftover: image_drawn_by(1, noise_level: 4.0, _ => 2.0),
    gain: 100.0,
    stop: :limit,
  }.restored(4.0)

  expect cleaned.detections.map(found => (found.position.east, found.brightness))
    == [(-9.0, 1.0), (20.0, 0.25), (0.0, 0.25)]
  expect cleaned.image.noise_level == 0.02 and cleaned.stop == :limit
  for (row, column, pixel) in [
    (25, 41, 1.01),
    (27, 41, 0.51),
    (25, 39, 0.51),
    (32, 12, 0.26),
    (0, 0, 0.01),
  ] {
    expect cleaned.image.at(row, column).is_near(pixel, 1e-12)
  }
}

test "with no detections, the cleaned map is the uncleaned one" {
  measured = spectra_of([], noise: 1.0)
  var uncleaned = measured.map(1)
  uncleaned.normalize()
  expect clean(measured, 1, 50).restored(2.7)
    == CleanedMap { image: uncleaned, detections: [], stop: :noise }
}
