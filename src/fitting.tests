import random
import ./ideal { nudged, plain_misfit, point, spectra_of }

fn expect_sky(found: [Detection], sky: [Detection]) {
  expect found.size == sky.size
  for i, source in sky {
    expect found[i].position.distance_to(source.position) < 1e-6
    expect found[i].brightness.is_near(source.brightness, 1e-6 * source.brightness)
  }
}

fn is_in_bounds(detection: Detection) -> Bool {
  detection.brightness >= 0.0
    and max(detection.position.east.abs(), detection.position.north.abs()) <= 32.0
}

test "rough guesses become the sky, however faint it is" {
  unit = each(1.0, 1e-6)
  sky = [point(5.1, -3.37, unit), point(-15.0, 12.0, 0.005 * unit), point(30.0, -30.0, 0.4 * unit)]
  guesses = [point(5.5, -3.0, 0.7 * unit), point(-15.25, 12.25, 0.0), point(29.5, -30.0, unit)]
  expect_sky(adjust(spectra_of(sky), guesses), sky)
}

test "two sources that are a tenth of the resolution apart are told apart" {
  sky = [point(0.15, 0.0, 1.0), point(-0.1, 0.1, 0.7)]
  expect_sky(adjust(spectra_of(sky), [point(0.05, 0.04, 1.7), point(-1.5, 0.5, 0.01)]), sky)
}

test "a detection stops at the map's edge, and at a brightness of zero" {
  measured = spectra_of([point(32.3, 4.0, 1.0), point(-9.0, -32.2, 1.0), point(0.0, 0.0, -0.3)])
  found = adjust(measured, [point(31.9, 4.2, 1.0), point(-9.0, -31.7, 1.0), point(0.0, 0.0, 0.01)])
  expect found[0].position.east == 32.0 and found[1].position.north == -32.0
  expect found[2].brightness == 0.0
}

test "a detection stays on its own stripe, though another is brighter" {
  measured = spectra_of([point(0.0, 0.0, 1.0)], antennas: 2, snapshots: 1)
  baseline = measured.measurements[0].baseline

  // This is the next stripe's crest, at the middle of the band.
  reach = 60.0 * (1.0 / 2.85).to_degrees() / (baseline.x.powi(2) + baseline.y.powi(2))
  guess = point(reach * baseline.x, reach * baseline.y, 0.5)
  expect adjust(measured, [guess])[0].position.distance_to(guess.position) < 0.1
}

type Few = Int where 1 <= it <= 4

// These include one pair's stripes, and more detections than there are sources.
test "a fit is in bounds, is no worse than before, and can't be bettered by a nudge" (
  antennas: Few,
  snapshots: Few,
  count: Few,
  seed: u64,
) {
  var rng = random.new(seed), guesses = List<Detection>()
  for _ in 0..count {
    guesses.push(point(32.0 - 6.0 * rng.float(), 6.0 * rng.float() - 32.0, rng.float()))
  }

  sky = [point(30.0, -30.0, 1.0), point(28.5, -29.0, 0.5)]
  measured = spectra_of(sky, antennas + 1, snapshots, noise: 0.1, seed: seed)
  found = adjust(measured, guesses)
  least = plain_misfit(measured, found)
  expect found.all(is_in_bounds) and least <= plain_misfit(measured, guesses)
  for unknown in 0..3 * count {
    for change in [-1e-4, 1e-4] {
      near = nudged(found, unknown, change)
      if near.all(is_in_bounds) { expect plain_misfit(measured, near) >= least * (1.0 - 1e-10) }
    }
  }
}
