import ./ideal { nudged, plain_misfit, point, spectra_of }

const nudge = 1e-4

// They include opposite corners, two that are very close, two in one place, and one with no light.
const tried = [
  point(5.3, -3.0, 0.8),
  point(5.303, -3.001, 0.3),
  point(32.0, 32.0, 0.5),
  point(-32.0, -32.0, 0.2),
  point(-32.0, -32.0, 0.4),
  point(-14.0, 12.5, 0.0),
]

// The 70 measurements are a batch and part of a bundle.
fn measured_at(lags: Size) -> Spectra {
  spectra_of([point(5.0, -3.4, 1.0), point(-15.0, 12.0, 0.6)], 5, 7, lags, noise: 0.3)
}

test "the misfit and its slopes are the plain version's" {
  measured = measured_at(each(16, 21, 48))
  found = Misfit.of(measured, tried)
  expect found.value.is_near(plain_misfit(measured, tried), 1e-9)
  for unknown, rate in found.downhill {
    fall = plain_misfit(measured, nudged(tried, unknown, -nudge))
      - plain_misfit(measured, nudged(tried, unknown, nudge))
    expect rate.is_near(fall / (2.0 * nudge), 1e-5)
  }
}

// The largest entries are in the hundreds. The tolerance is for the sky's curve.
test "the curvature is how fast the slopes change" {
  measured = measured_at(each(16, 21, 48))
  for i, row in Misfit.of(measured, tried).curvature {
    before = Misfit.of(measured, nudged(tried, i, -nudge)).downhill
    after = Misfit.of(measured, nudged(tried, i, nudge)).downhill
    for j, entry in row {
      expect entry.is_near((before[j] - after[j]) / (2.0 * nudge), if i == j { 0.05 } else { 1e-4 })
    }
  }
}
