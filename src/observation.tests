import math { tau }
import ./correlator { Count }
import ./painting { Painter }
import ./plan { is_long_enough }
import ./receivers { Noise }
import ./sky { source_at }
import ./spectrum { Spectrometer }
import ./telescope { Telescope, delay, field_center }

fn small_plan(noise: Noise, seed: u64, antennas: Size = 8) -> Plan {
  Plan { telescope: Telescope.new(antennas), samples: 24_001, snapshots: 8, lags: 24, noise, seed }
}

fn map_of(plan: Plan, sources: [Source]) -> Image { survey(plan, sources, 1, 4).image }

// No two of these are mirror images, so a flipped axis or a wrong sign can't pass.
test "sources appear where they were planted, in order of brightness" {
  sources = [source_at(17.0, 6.0, 1.0), source_at(-30.0, 30.0, 0.75), source_at(4.0, -21.0, 0.5)]
  plan = small_plan(3.0, 1)
  found = peaks.find(map_of(plan, sources), 3)
  for i, source in sources {
    expect found[i].position.distance_to(source.position) < plan.telescope.resolution() / 4.0
    expect found[i].brightness.is_near(source.brightness, 0.1)
  }
}

type Offset = Int where -300 <= it <= 300

test "a source anywhere in the field is the brightest peak" (
  east: Offset,
  north: Offset,
  seed: u64,
) {
  source = source_at(F64(east) / 10.0, F64(north) / 10.0, 1.0)
  plan = Plan { ..small_plan(1.0, seed, antennas: 5), samples: 5000, snapshots: 5, lags: 16 }
  found = peaks.find(map_of(plan, [source]), 1)
  expect found[0].position.distance_to(source.position) < plan.telescope.resolution() / 4.0
}

// With no receiver noise the correlations are strong, which is where one-bit sampling distorts
// most.
test "a source that's half as bright looks half as bright" {
  sources = [source_at(12.0, 9.0, 2.0), source_at(-15.0, -4.0, 1.0)]
  found = peaks.find(map_of(small_plan(0.0, 2), sources), 2)
  expect found[0].brightness == 1.0 and found[1].brightness.is_near(0.5, 0.04)
}

// This has the counts and the telescope, and nothing else of the observation.
fn map_from_counts(plan: Plan, snapshots: [Snapshot]) -> Image {
  spectrometer = Spectrometer.new(plan.lags)
  painter = Painter.new(1, spectrometer.frequencies)
  var canvas = painter.blank_canvas(), total = painter.blank_total(1e6)
  for snapshot in snapshots {
    for counted in snapshot.pairs {
      canvas.variance += spectrometer.chance_variance(counted.counts)
    }

    places = plan.telescope.places(snapshot.hours)
    painter.paint(edit canvas, 1, snapshot.pairs.size, i => {
      counted = snapshot.pairs[i]
      Measurement {
        baseline: places[counted.pair.second] - places[counted.pair.first],
        visibilities: spectrometer.visibilities(counted.counts),
      }
    })
  }

  total.add(canvas)
  var image = painter.image(total)
  image.normalize()
  image
}

test "the map can be made again from the counts, without knowing what was planted" {
  plan = Plan { ..small_plan(1.0, 9, antennas: 4), snapshots: 3 }
  sources = [source_at(5.0, 9.0, 1.0), source_at(-20.0, 3.0, 0.5)]
  var snapshots = List<Snapshot>()
  observed = observe(plan, sources, 1, 1, snapshot => snapshots.push(snapshot))
  expected = map_from_counts(plan, snapshots)
  for image in [observed.image, map_of(plan, sources)] {
    for i, pixel in image.pixels { expect pixel.is_near(expected.pixels[i], 1e-9) }
  }
}

// With the shortest snapshots, some lags and pairs compare far fewer samples than others.
table Shape | antennas: Size | samples: Size | snapshots: Size | lags: Size {
  usual     | 3              | 6001          | 3               | 24
  shortest  | 6              | 2068          | 4               | 16
  odd_lags  | 2              | 538           | 1               | 37
  many_lags | 2              | 1602          | 2               | 300
}

fn Shape.plan(self) -> Plan {
  Plan { ..small_plan(1.0, 1, @antennas), samples: @samples, snapshots: @snapshots, lags: @lags }
}

test "the noise level is how widely the pixels scatter, over many maps of coin tosses" {
  set_time_limit(120s)
  plan = each(Shape.all).plan()
  var squares = 0.0, pixels = 0
  for seed in 0..200 {
    image = map_of(Plan { ..plan, seed: u64(seed) }, [])
    for pixel in image.pixels { squares += (pixel / image.noise_level).powi(2) }
    pixels += image.pixels.size
  }

  expect (squares / F64(pixels)).sqrt().is_near(1.0, 0.05)
}

// The plain version, which weighs each number of disagreements by its binomial chance.
fn plain_variance(compared: Size) -> F64 {
  var sum = 0.0, log_chance = F64(compared) * 0.5.ln()
  for disagreed in 0..=compared {
    sum += log_chance.exp() * spectrum.correlation(Count { lag: 0, compared, disagreed }).powi(2)
    log_chance += (F64(compared - disagreed) / F64(disagreed + 1)).ln()
  }

  sum
}

test "the noise level is the middle pixel's standard deviation, worked out count by count" {
  plan = each(Shape.all).plan()
  frequencies = Spectrometer.new(plan.lags).frequencies
  var middle = 0.0, variance = 0.0
  image = observe(plan, [source_at(0.0, 0.0, 1.0)], 1, 1, snapshot => {
    for counted in snapshot.pairs {
      late = delay(counted.baseline, field_center.direction())
      for count in counted.counts {
        var weight = 0.0
        for frequency in frequencies {
          weight += (
            tau * ((telescope.oscillator + frequency) * late - frequency * F64(count.lag))
          ).cos()
        }

        middle += weight * spectrum.correlation(count)
        variance += weight * weight * plain_variance(count.compared)
      }
    }
  }).image

  expected = variance.sqrt() * image.at(32, 32) / middle
  expect (image.noise_level / expected).is_near(1.0, 0.001)
}

test "every sample is taken, and every pair is counted at every lag of every snapshot" {
  plan = Plan { ..small_plan(1.0, 3, antennas: 3), samples: 4003, snapshots: 4 }
  var taken = [0; 3], hours = List<F64>()
  _ = observe(plan, [], 1, 1, snapshot => {
    hours.push(snapshot.hours)
    for i, stream in snapshot.streams { taken[i] += stream.size }
    expect snapshot.pairs.map(
      counted => (counted.pair.first, counted.pair.second, counted.counts.size)
    ) == [(0, 1, 24), (0, 2, 24), (1, 2, 24)]
  })

  expect taken == [4003; 3]
  expect hours == [-4.5, -1.5, 1.5, 4.5]
}

test "each snapshot has new noise" {
  var first_words = Set<u64>()
  _ = observe(small_plan(1.0, 4, antennas: 2), [], 1, 1, snapshot => {
    for stream in snapshot.streams { first_words.add(stream.words[0]) }
  })

  expect first_words.size == 16
}

test "the shortest snapshots leave samples to compare at every lag" {
  plan = Plan { ..small_plan(1.0, 5), samples: 6 * 517, snapshots: 6, lags: 16 }
  expect not is_long_enough(plan.samples - 1, plan.snapshots, plan.lags)
  _ = observe(plan, [], 1, 1, snapshot => {
    expect snapshot.pairs.all(counted => counted.counts.all(count => count.compared > 0))
  })
}

test "a survey has an observation's map, and the start of its first snapshot, on any threads" {
  (plan, sources) =
    (Plan { ..small_plan(1.0, 7, antennas: 3), snapshots: 3 }, [source_at(5.0, 9.0, 1.0)])
  var snapshots = List<Snapshot>()
  expected = observe(plan, sources, 1, each(1, 3), snapshot => snapshots.push(snapshot)).image
  Observation { image, glimpse, .. } = survey(plan, sources, 1, each(1, 2, 64))
  expect image.pixels == expected.pixels and image.noise_level == expected.noise_level
  expect glimpse.pairs == snapshots[0].pairs[..1]
  expect glimpse.streams.map(stream => stream.spell(64))
    == snapshots[0].streams.map(stream => stream.spell(64))
}

type Interval = Int where 1 <= it <= 11

// Tests run one job at a time, so this plays the part of four threads.
test "snapshots that finish in any order make the same map, spectra and rows" (
  seed: u64,
  keeps_spectra: Bool,
  progress_every: Interval?,
) {
  plan = Plan {
    ..small_plan(1.0, 8, antennas: 2),
    samples: 10 * 600,
    snapshots: 10,
    lags: 16,
    keeps_spectra,
    progress_every: progress_every.map(snapshots => snapshots),
  }

  observer = Observer.new(plan, [], 1)
  var agenda = Agenda.new(plan, Results.new(observer))
  var running = List<Job>(), rng = random.new(seed)
  loop {
    while running.size < 4 and agenda.next(4) is some(job) { running.push(job) }
    if running.is_empty() { break }
    job = running.remove(rng.below(running.size))
    agenda.finish(observer, observer.take_snapshot(job, :glimpse))
  }

  expect agenda.started == 10 and agenda.samples_taken == plan.samples
  expect agenda.results.glimpse?.index == 0
  expect agenda.results.finish(observer) == survey(plan, [], 1, 1)
}

fn Agenda.finish_all_ready(edit self, observer: Observer) {
  while @next(4) is some(job) { @finish(observer, observer.take_snapshot(job, :glimpse)) }
}

test "few batches wait behind a snapshot that's slow, and the rest follow once it finishes" {
  (progress_every, started) = each((some(1), 5), (some(3), 13), (some(20), 30), (none, 30))
  plan = Plan {
    ..small_plan(1.0, 8, antennas: 2),
    samples: 30 * 600,
    snapshots: 30,
    progress_every,
  }

  observer = Observer.new(plan, [], 1)
  var agenda = Agenda.new(plan, Results.new(observer))
  slow = agenda.next(4) else panic("there's a first snapshot")
  agenda.finish_all_ready(observer)
  expect agenda.started == started
    and agenda.results.progress?.rows == progress_every.map(_ => List<ProgressRow>())

  agenda.finish(observer, observer.take_snapshot(slow, :glimpse))
  agenda.finish_all_ready(observer)
  expect agenda.results.finish(observer) == survey(plan, [], 1, 1)
}

test "spectra are kept only if the plan asks, and they make the same map" {
  (plan, sources) = (small_plan(1.0, 7, antennas: 4), [source_at(5.0, 9.0, 1.0)])
  usual = survey(plan, sources, 1, 2)
  expect usual.spectra is none

  keeping = Plan { ..plan, keeps_spectra: true }
  observed = survey(keeping, sources, 1, each(1, 3))
  expect observed.image == usual.image and observed == observe(keeping, sources, 1, 2, _ => {})

  kept = observed.spectra else panic("the plan keeps them")
  expect kept.measurements.size == 8 * 6
  var again = kept.map(1)
  again.normalize()
  expect again.noise_level.is_near(usual.image.noise_level, 1e-12)
  for i, pixel in again.pixels { expect pixel.is_near(usual.image.pixels[i], 1e-12) }
}

// The plain version, which makes each row's map afresh from the counts.
fn plain_rows(plan: Plan, sources: [Source], interval: Int) -> List<ProgressRow> {
  var snapshots = List<Snapshot>(), rows = List<ProgressRow>()
  _ = observe(plan, sources, 1, 1, snapshot => snapshots.push(snapshot))
  for finished in 1..=plan.snapshots {
    if finished % interval != 0 and finished != plan.snapshots { continue }
    image = map_from_counts(plan, snapshots[..finished])
    listed = peaks.find(image, sources.size + 1)
    findings = peaks.identify(listed, sources, plan.telescope.resolution(), image.noise_level)
    found = findings.verdicts.count(verdict => verdict is :source(_))
    rows.push(ProgressRow { snapshots: finished, noise_level: image.noise_level, found })
  }

  rows
}

test "each row is for the map of the first snapshots, and asking for rows changes nothing else" {
  sources = [source_at(5.0, 9.0, 1.0), source_at(-20.0, 3.0, 0.6)]
  plan = Plan { ..small_plan(15.0, 3, antennas: 5), snapshots: 6, keeps_spectra: true }
  interval = each(1, 2, 4, 5, 6, 7, Int.max_value())
  asking = Plan { ..plan, progress_every: interval }
  observed = survey(asking, sources, 1, 4)
  expect observed == observe(asking, sources, 1, 2, _ => {})
  expect (Observation { ..observed, progress: none }) == survey(plan, sources, 1, 4)

  rows = observed.progress else panic("the plan asks for them")
  expected = plain_rows(plan, sources, interval)
  expect rows.map(row => (row.snapshots, row.found))
    == expected.map(row => (row.snapshots, row.found))
  for i, row in rows {
    expect row.noise_level.is_near(expected[i].noise_level, 1e-9)
  }

  if interval == 1 { expect rows[0].found < rows[5].found }
}

type Enough {}

test "a trillion snapshots begin at once, with no memory set aside for each" {
  plan = Plan {
    ..small_plan(1.0, 6, antennas: 2),
    samples: 1000 * 1_000_000_000_000,
    snapshots: 1_000_000_000_000,
    progress_every: each(none, 1),
  }

  expect observe(plan, [], 1, 1, snapshot => if snapshot.index == 1 {
    fail Enough {}
  }) fails Enough {}
}
