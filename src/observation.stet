// Runs a whole observation: it listens, correlates and adds to the map, a snapshot at a time.
import parallel
import random
import ./correlator { Count, Lags, correlate }
import ./imaging { Image, Measurement, PixelsPerArcminute }
import ./receivers { Noise, listen }
import ./signs { Signs }
import ./sky { Source }
import ./spectrum
import ./telescope {
  Pair, SkyVector, Telescope, delay, field_center, hours_observed, longest_delay,
}

pub type SnapshotCount = Int where it >= 1

// A source in a corner of the field is over 6 lags from the middle one, so fewer would miss it.
pub type LagCount = Int where it >= 16

// `samples` is for each antenna, over all of the snapshots.
pub data Plan {
  telescope: Telescope,
  samples: Size,
  snapshots: SnapshotCount,
  lags: LagCount,
  noise: Noise,
  seed: u64,
} where is_long_enough(samples, snapshots, lags)

// A snapshot is so short that the Earth is taken to stand still during it. `hours` is the time
// since the field was at its highest.
pub data Snapshot { index: Size, hours: F64, streams: List<Signs>, pairs: List<PairCounts> }

pub data PairCounts { pair: Pair, baseline: SkyVector, counts: List<Count> }

// Whether every pair has samples to compare at every lag, however far apart its antennas are.
pub fn is_long_enough(samples: Size, snapshots: SnapshotCount, lags: LagCount) -> Bool {
  samples / snapshots - longest_delay >= lags
}

// Returns the map, scaled so that its brightest pixel is 1. Only one snapshot is in memory at a
// time, and `inspect` sees each in turn.
pub fn observe<E>(
  plan: Plan,
  sources: [Source],
  scale: PixelsPerArcminute,
  inspect: fn(Snapshot) fails E,
) -> Image {
  var image = Image.new(scale), seeds = random.new(plan.seed)
  for index, samples in split(plan.samples, plan.snapshots) {
    hours = hours_observed * ((F64(index) + 0.5) / F64(plan.snapshots) - 0.5)
    places = plan.telescope.places(hours)
    streams = listen(places, sources, plan.noise, samples, seeds.next())
    pairs =
      parallel.map(plan.telescope.pairs(), pair => count_pair(pair, places, streams, plan.lags))
    image.add(parallel.map(pairs, counted => {
      Measurement { baseline: counted.baseline, channels: spectrum.channels(counted.counts) }
    }))

    inspect(Snapshot { index, hours, streams, pairs })
  }

  image.normalize()
  image
}

// Returns how many samples each snapshot takes.
fn split(samples: Size, snapshots: SnapshotCount) -> List<Size> {
  // Every sample is taken, and they're shared as evenly as they can be.
  claim result.size == snapshots and result.sum() == samples
  claim every share in result { samples / snapshots <= share <= samples / snapshots + 1 }

  (least, extra) = (samples / snapshots, samples % snapshots)
  var shares = List<Size>()
  for index in 0..snapshots {
    invariant shares.sum() == index * least + min(index, extra)

    shares.push(least + Int(index < extra))
  }

  shares
}

// The lags follow the field across the sky: the middle one is the delay of the field's center.
fn count_pair(pair: Pair, places: [SkyVector], streams: [Signs], lags: LagCount) -> PairCounts {
  baseline = places[pair.second] - places[pair.first]
  middle = delay(baseline, field_center.direction()).round().to_int(-longest_delay, longest_delay)
    else panic("a baseline is longer than the array")
  counts = correlate(streams[pair.first], streams[pair.second], Lags {
    first: middle - lags / 2,
    size: lags,
  })

  PairCounts { pair, baseline, counts }
}
