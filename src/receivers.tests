import vectors { Vec3 }
import ./correlator { Lags, correlate }
import ./telescope { field_center }

const one_source = [Source { position: field_center, brightness: 1.0 }]

// Places at which the middle of the field is heard this many samples late.
fn late_by(delays: [F64]) -> List<SkyVector> {
  delays.map(late => Vec3 { x: 0.0, y: 0.0, z: -late })
}

fn share_disagreeing(streams: [Signs], lag: Int) -> F64 {
  count = correlate(streams[0], streams[1], Lags { first: lag, size: 1 })[0]
  F64(count.disagreed) / F64(count.compared)
}

// The oscillator goes through exactly 13 cycles in 5 samples, so these delays leave the phase
// alone.
test "with no noise, a later antenna hears the same signs later" {
  late = each(-250, -5, 0, 65, 250)
  streams = listen(late_by([0.0, F64(late)]), one_source, 0.0, 2000, 1)
  expect share_disagreeing(streams, late) == 0.0
  expect share_disagreeing(streams, late + 40).is_near(0.5, 0.05)
}

// A cycle at 1425 MHz is 0.351 samples. A flat band of width w, delayed by d, has a correlation of
// sinc(w d) times the cosine of the phase, and the filter passes as much power as a flat 0.38 does.
test "a fraction of a sample's delay turns the phase at the sky's frequency" {
  cycles = each(0.25, 0.5, 1.0, 2.1)
  late = 0.351 * cycles
  correlation = (pi * 0.38 * late).sin() / (pi * 0.38 * late) * (tau * cycles).cos()
  streams = listen(late_by([0.0, late]), one_source, 0.0, 20_000, 2)
  expect share_disagreeing(streams, 0).is_near(correlation.acos() / pi, 0.012)
}

// Voltages whose correlation is 1/2 have signs that disagree a third of the time.
test "noise as strong as the source halves the correlation, at any scale" {
  power = each(1e-300, 1.0, 1e300)
  sources = [Source { position: field_center, brightness: power }]
  streams = listen(late_by([0.3, 0.3]), sources, power, 20_000, 3)
  expect share_disagreeing(streams, 0).is_near(1.0 / 3.0, 0.012)
}

test "receivers share none of their noise, and half of their signs are negative" {
  streams = listen(late_by([0.0, 0.0]), [], 1.0, 20_000, 4)
  expect share_disagreeing(streams, 0).is_near(0.5, 0.012)
  negatives = List.filled_by(20_000, i => i).count(i => streams[0].is_negative(i))
  expect F64(negatives).is_near(10_000.0, 250.0)
}

test "the streams have no seams between blocks" {
  places = late_by([-250.4, 17.5, 250.4])
  streams = listen(places, one_source, 0.5, 1001, 5, block_words: each(1, 3))
  expect streams == listen(places, one_source, 0.5, 1001, 5)
  expect streams.all(stream => stream.size == 1001)
}
