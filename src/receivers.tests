import vectors { Vec3 }
import ./signs { Signs }
import ./sky { source_at }
import ./telescope { Position, Telescope, field_center }

const one_source = [Source { position: field_center, brightness: 1.0 }]

fn listen(
  places: [SkyVector],
  sources: [Source],
  noise: Noise,
  samples: Size,
  seed: u64,
  crews: ThreadCount = 1,
) -> List<Signs> {
  var listener = Listener.new(places, sources, noise, seed, crews)
  listener.hear_samples(samples)
}

fn Listener.hear_samples(edit self, samples: Size) -> List<Signs> {
  var heard = List.filled(@receivers.size, List<u64>())
  while heard.any(words => words.size * word_bits < samples) {
    @hear_block()
    for i, edit words in heard { words.extend(@latest_words(i)) }
  }

  heard.map(words => Signs.new(copy words[..samples.ceil_div(word_bits)], samples))
}

// Places at which the middle of the field is heard this many samples late.
fn late_by(delays: [F64]) -> List<SkyVector> {
  delays.map(late => Vec3 { x: 0.0, y: 0.0, z: -late })
}

fn share_disagreeing(streams: [Signs], lag: Int) -> F64 {
  compared = List.filled_by(streams[0].size - lag.abs(), i => i + max(0, -lag))
  disagreed = compared.count(i => streams[0].is_negative(i) != streams[1].is_negative(i + lag))
  F64(disagreed) / F64(compared.size)
}

// The oscillator goes through exactly 13 cycles in 5 samples, so these delays leave the phase
// alone.
test "with no noise, a later antenna hears the same signs later" {
  late = each(-250, -5, 0, 65, 250)
  streams = listen(late_by([0.0, F64(late)]), one_source, 0.0, 2000, 1)
  expect share_disagreeing(streams, late) == 0.0
  expect share_disagreeing(streams, late + 40).is_near(0.5, 0.05)
}

// A cycle at 1425 MHz is 0.351 samples. A flat band of width w, delayed by d, has a correlation of
// sinc(w d) times the cosine of the phase, and the filter passes as much power as a flat 0.38 does.
test "a fraction of a sample's delay turns the phase at the sky's frequency" {
  cycles = each(0.25, 0.5, 1.0, 2.1)
  late = 0.351 * cycles
  correlation = (pi * 0.38 * late).sin() / (pi * 0.38 * late) * (tau * cycles).cos()
  streams = listen(late_by([0.0, late]), one_source, 0.0, 20_000, 2)
  expect share_disagreeing(streams, 0).is_near(correlation.acos() / pi, 0.012)
}

// Voltages whose correlation is 1/2 have signs that disagree a third of the time.
test "noise as strong as the source halves the correlation, at any scale" {
  power = each(1e-300, 1.0, 1e300)
  sources = [Source { position: field_center, brightness: power }]
  streams = listen(late_by([0.3, 0.3]), sources, power, 20_000, 3)
  expect share_disagreeing(streams, 0).is_near(1.0 / 3.0, 0.012)
}

test "receivers share none of their noise, and half of their signs are negative" {
  streams = listen(late_by([0.0, 0.0]), [], 1.0, 20_000, 4)
  expect share_disagreeing(streams, 0).is_near(0.5, 0.012)
  negatives = List.filled_by(20_000, i => i).count(i => streams[0].is_negative(i))
  expect F64(negatives).is_near(10_000.0, 250.0)
}

// The plain version, which works out every voltage, straight from the generators.
fn plain_voltages(
  places: [SkyVector],
  sources: [Source],
  noise: Noise,
  samples: Size,
  seed: u64,
) -> List<List<F32>> {
  var loudest = max(noise, F64.smallest_normal())
  for source in sources { loudest = max(loudest, source.brightness) }
  waves = List.filled_by(sources.size, i => plain_normals(seed, i, samples + 2 * margin))
  List.filled_by(places.size, antenna => {
    var voltages = plain_normals(seed, sources.size + antenna, samples)
    for edit volts in voltages { volts *= F32((noise / loudest).sqrt()) }
    for i, source in sources {
      filter =
        Filter.new(delay(places[antenna], source.position.direction()), source.brightness / loudest)
      for t, edit volts in voltages {
        for j, weight in filter.weights {
          volts = weight.mul_add(waves[i][filter.start + t + j], volts)
        }
      }
    }

    voltages
  })
}

fn plain_normals(seed: u64, stream: Int, count: Size) -> List<F32> {
  var rng = random.stream(seed, stream), numbers = List<F32>()
  for _ in 0..count { numbers.push(F32(rng.normal())) }
  numbers
}

fn expect_signs_of(voltages: [List<F32>], streams: [Signs]) {
  expect streams.map(stream => stream.size) == voltages.map(heard => heard.size)
  for i, stream in streams {
    for t, volts in voltages[i] { expect stream.is_negative(t) == (volts < 0.0) }
  }
}

fn any_sky(count: Size, seed: u64) -> List<Source> {
  var rng = random.new(seed)
  sky.invent(count, edit rng)
}

test "the streams have no seams between blocks" {
  places = late_by([-250.4, 17.5, 250.4])
  samples = each(1001, block_samples - 17, 3 * block_samples + 1)
  expect_signs_of(
    plain_voltages(places, one_source, 0.5, samples, 5),
    listen(places, one_source, 0.5, samples, 5, crews: each(1, 2, 5)),
  )
}

type Few = Int where 0 <= it <= 3
type ShortListen = Int where 0 <= it <= 900

test "any array and sky give the plain version's signs" (
  antennas: Few,
  count: Few,
  noise: u8,
  samples: ShortListen,
  hours: i8,
  seed: u64,
) {
  places = Telescope.new(antennas + 2).places(F64(hours) / 21.0)
  (sources, power) = (any_sky(count, seed), F64(noise).powi(2) + F64(Int(count == 0)))
  expect_signs_of(
    plain_voltages(places, sources, power, samples, seed),
    listen(places, sources, power, samples, seed),
  )
}

type Several = Int where 2 <= it <= 7

// With no tolerance every sign comes from its estimate, so an exact voltage can't hide a
// difference.
test "any number of crews hear the same signs" (
  antennas: Several,
  count: Few,
  crews: Several,
  seed: u64,
) {
  (places, sources) = (Telescope.new(antennas).places(1.0), any_sky(count, seed))
  heard = [1, Int(crews)].map(size => {
    var listener = Listener.new(places, sources, 1.0, seed, size)
    for edit receiver in listener.receivers { receiver.tolerance = 0.0 }
    listener.hear_samples(block_samples).map(stream => stream.words)
  })

  expect heard[0] == heard[1]
}

test "sources in opposite corners fit in one kernel, at the array's furthest antennas" {
  places = [-176.9, 176.9].map(x => Vec3 { x, y: x, z: 0.0 })
  sources = [source_at(-30.0, -30.0), source_at(30.0, 30.0)]
  expect_signs_of(
    plain_voltages(places, sources, 1.0, 600, 6),
    listen(places, sources, 1.0, 600, 6),
  )
}

// The estimates here are made wrong, by louder sources, but by less than the tolerance.
test "a close call is settled by the exact voltage, anywhere in a block" {
  (places, sources) = (late_by([-250.4, 250.4]), any_sky(2, 7))
  var listener = Listener.new(places, sources, 0.5, 7, 1)
  for edit receiver in listener.receivers {
    receiver.tolerance = 0.05
    receiver.responses = Responses.new(
      receiver.filters.map(filter => filter.louder(1.005).kernel(receiver.lead)),
      edit listener.crews[0].mixes[0],
    )
  }

  expect_signs_of(plain_voltages(places, sources, 0.5, 14_000, 7), listener.hear_samples(14_000))
}

fn Filter.louder(self, gain: F32) -> Filter {
  var louder = self
  for edit weight in louder.weights { weight *= gain }
  louder
}

test "estimates are well within the tolerance, and exact voltages are the plain version's" {
  (count, noise) = each((0, 1.0), (1, 0.0), (5, 1000.0), (12, 20.0), (40, 0.0))
  (places, sources) = (Telescope.new(2).places(1.0)[1..].list(), any_sky(count, 8))
  var listener = Listener.new(places, sources, noise, 8, 1)
  listener.hear_block()
  (receiver, crew) = (listener.receivers[0], listener.crews[0])
  expected = plain_voltages(places, sources, noise, block_samples - receiver.lead, 8)[0]
  crew.mixes[0].each_row((at, row) => {
    for k in 0..16 {
      exact = expected.get(at + k - receiver.lead) else continue
      estimate = receiver.noise_volts.mul_add(crew.scratch.numbers[at + k], row[k])
      if exact.abs() < 0.5 { expect estimate.is_near(exact, receiver.tolerance / 5.0) }
    }
  })

  for t in 0..expected.size by 499 {
    expect receiver.exact_voltage(listener.waves, t) == expected[t]
  }
}

test "the signal's tolerance is over 30 standard deviations of its estimates' error" {
  (places, sources) = (Telescope.new(2).places(1.0)[1..].list(), any_sky(each(1, 2, 5, 12, 40), 9))
  var listener = Listener.new(places, sources, 0.0, 9, 1), squares = 0.0
  listener.hear_block()
  receiver = listener.receivers[0]
  expected = plain_voltages(places, sources, 0.0, block_samples - receiver.lead, 9)[0]
  listener.crews[0].mixes[0].each_row((at, row) => {
    for k, estimate in row {
      exact = expected.get(at + k - receiver.lead) else continue
      squares += F64(estimate - exact).powi(2)
    }
  })

  expect 30.0 * (squares / F64(expected.size)).sqrt() < F64(receiver.tolerance)
}
