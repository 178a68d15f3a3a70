// Runs a whole observation: it listens, correlates and adds to the map, a snapshot at a time.
import parallel
import random
import ./correlator { Comparison, Correlator, Count, Lags }
import ./imaging { Image, PixelsPerArcminute }
import ./painting { Measurement, Painter }
import ./receivers { Listener, Noise }
import ./signs { Signs, word_bits }
import ./sky { Source }
import ./spectrum { Spectrometer }
import ./telescope {
  Pair, SkyVector, Telescope, delay, field_center, hours_observed, longest_delay,
}

pub type SnapshotCount = Int where it >= 1

// A source in a corner of the field is over 6 lags from the middle one, so fewer would miss it.
pub type LagCount = Int where it >= 16

// `samples` is for each antenna, over all of the snapshots.
pub data Plan {
  telescope: Telescope,
  samples: Size,
  snapshots: SnapshotCount,
  lags: LagCount,
  noise: Noise,
  seed: u64,
} where is_long_enough(samples, snapshots, lags)

// A snapshot is so short that the Earth is taken to stand still during it. `hours` is the time
// since the field was at its highest.
pub data Snapshot { index: Size, hours: F64, streams: List<Signs>, pairs: List<PairCounts> }

pub data PairCounts { pair: Pair, baseline: SkyVector, counts: List<Count> }

// Whether every pair has samples to compare at every lag, however far apart its antennas are.
pub fn is_long_enough(samples: Size, snapshots: SnapshotCount, lags: LagCount) -> Bool {
  samples / snapshots - longest_delay >= lags
}

// Returns the map, scaled so that its brightest pixel is 1. Only one snapshot is in memory at a
// time, and `inspect` sees each in turn.
pub fn observe<E>(
  plan: Plan,
  sources: [Source],
  scale: PixelsPerArcminute,
  inspect: fn(Snapshot) fails E,
) -> Image {
  spectrometer = Spectrometer.new(plan.lags)
  painter = Painter.new(scale, spectrometer.frequencies)
  var canvas = painter.blank_canvas(), seeds = random.new(plan.seed)
  for index in 0..plan.snapshots {
    samples = share(plan.samples, plan.snapshots, index)
    hours = hours_observed * ((F64(index) + 0.5) / F64(plan.snapshots) - 0.5)
    places = plan.telescope.places(hours)
    var listener = Listener.new(places, sources, plan.noise, seeds.next(), 4)
    var correlator = Correlator.new(
      List.filled(places.size, samples),
      plan.telescope.pairs().map(pair => comparison(pair, places, plan.lags)),
    )
    var heard = List.filled(places.size, List<u64>())
    while not correlator.is_finished() {
      listener.hear_block()
      for i, edit words in heard {
        correlator.add(i, listener.latest_words(i))
        words.extend(listener.latest_words(i))
      }

      correlator.count()
    }

    streams = heard.map(words => Signs.new(copy words[..samples.ceil_div(word_bits)], samples))
    pairs = correlator.finish().map(tally => {
      pair = Pair { first: tally.comparison.first, second: tally.comparison.second }
      PairCounts {
        pair,
        baseline: places[pair.second] - places[pair.first],
        counts: tally.counts(),
      }
    })

    painter.paint(edit canvas, 4, parallel.map(pairs, counted => {
      Measurement {
        baseline: counted.baseline,
        visibilities: spectrometer.visibilities(counted.counts),
      }
    }))

    inspect(Snapshot { index, hours, streams, pairs })
  }

  var image = painter.image(canvas)
  image.normalize()
  image
}

// Returns how many of the samples one snapshot takes. The earlier ones take what's left over.
fn share(samples: Size, snapshots: SnapshotCount, index: Int) -> Int {
  claim samples / snapshots <= result <= samples / snapshots + 1

  samples / snapshots + Int(index < samples % snapshots)
}

pub proof fn shares_add_up(samples: Size, snapshots: SnapshotCount) {
  claim range_list(0, snapshots).sum(index => share(samples, snapshots, index)) == samples

  first_shares(samples, snapshots, snapshots)
}

proof fn first_shares(samples: Size, snapshots: SnapshotCount, count: Int) {
  require count >= 0
  claim range_list(0, count).sum(index => share(samples, snapshots, index))
    == count * (samples / snapshots) + min(count, samples % snapshots)

  if count > 0 { first_shares(samples, snapshots, count - 1) }
}

// The lags follow the field across the sky: the middle one is the delay of the field's center.
fn comparison(pair: Pair, places: [SkyVector], lags: LagCount) -> Comparison {
  baseline = places[pair.second] - places[pair.first]
  middle = delay(baseline, field_center.direction()).round().to_int(-longest_delay, longest_delay)
    else panic("a baseline is longer than the array")
  Comparison {
    first: pair.first,
    second: pair.second,
    lags: Lags { first: middle - lags / 2, size: lags },
  }
}
