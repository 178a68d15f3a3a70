import ./ideal { plain_subtracted, point, spectra_of }

type Few = Int where 1 <= it <= 5

// The number of measurements is seldom a whole number of bundles.
test "what's left is what the plain version leaves" (
  east: i8,
  north: i8,
  antennas: Few,
  snapshots: Few,
  more_lags: u8,
) {
  measured = spectra_of([], antennas + 1, snapshots, 16 + Int(more_lags), noise: 1.0)
  detections = [point(F64(east) / 4.1, F64(north) / 4.1, 2.0), point(32.0, -32.0, 0.5)]
  expected = plain_subtracted(measured, detections)
  left = subtracted(measured, detections)
  expect left.noise_level == measured.noise_level
  for i, measurement in expected.measurements {
    expect left.measurements[i].baseline == measurement.baseline
    for channel, visibility in measurement.visibilities {
      found = left.measurements[i].visibilities[channel]
      expect found.re.is_near(visibility.re, 1e-10) and found.im.is_near(visibility.im, 1e-10)
    }
  }
}
