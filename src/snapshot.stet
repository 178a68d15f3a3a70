// Takes one snapshot: it listens, counts each pair's disagreements, and paints them on a canvas.
part snapshot/proofs

import ./correlator { Comparison, Correlator, Count, Lags, Tally }
import ./imaging { PixelsPerArcminute }
import ./painting { Canvas, Measurement, Painter, Total }
import ./plan { LagCount, Plan }
import ./receivers { Listener }
import ./signs { Signs, Stream, word_bits }
import ./sky { Source }
import ./spectrum { Spectrometer }
import ./telescope { Pair, SkyVector, delay, field_center, hours_observed, longest_delay }
import ./threading { ThreadCount }

// A snapshot is so short that the Earth is taken to stand still during it. `hours` is the time
// since the field was at its highest.
pub data Snapshot { index: Size, hours: F64, streams: List<Signs>, pairs: List<PairCounts> }

pub data PairCounts { pair: Pair, baseline: SkyVector, counts: List<Count> }

// How much of a snapshot to keep. A glimpse has a word of each stream, and the first pair's counts.
pub type Detail = glimpse | everything

// All that stays the same from one snapshot to the next.
pub data Observer { plan: Plan, sources: [Source], spectrometer: Spectrometer, painter: Painter }

// A snapshot to take, and how many threads may share it.
pub data Job { index: Size, seed: u64, threads: ThreadCount }

// `samples` is how many each antenna took. There are measurements if the plan keeps the spectra.
pub data Outcome {
  snapshot: Snapshot,
  canvas: Canvas,
  samples: Size,
  measurements: List<Measurement>?,
}

// Whether it has every two antennas exactly once, and each count is what comparing their signs
// singly would find.
pub spec fn Snapshot.is_right(self) -> Bool {
  has_each_pair_once(@pairs.map(counted => counted.pair), @streams.size)
    and every counted in @pairs {
      every count in counted.counts {
        count.is_right(
          @streams[counted.pair.first].stream(),
          @streams[counted.pair.second].stream(),
        )
      }
    }
}

pub spec fn has_each_pair_once(pairs: [Pair], antennas: Int) -> Bool {
  (every pair in pairs { pair.first < pair.second < antennas })
    and (every pair: Pair {
      if pair.first < pair.second < antennas { pairs.has(pair) }
    })
    and every i in 0..pairs.size {
      every j in i + 1..pairs.size { pairs[i] != pairs[j] }
    }
}

// Returns what `Detail.glimpse` keeps of it.
pub fn Snapshot.glimpse(self) -> Snapshot {
  Snapshot {
    index: @index,
    hours: @hours,
    streams: @streams.map(signs => Signs.new(signs.words[..1], word_bits)),
    pairs: @pairs[..1],
  }
}

pub fn Observer.new(plan: Plan, sources: [Source], scale: PixelsPerArcminute) -> Observer {
  claim identical(result.plan, plan)

  spectrometer = Spectrometer.new(plan.lags)
  Observer { plan, sources, painter: Painter.new(scale, spectrometer.frequencies), spectrometer }
}

// Returns an empty sum, with room for the canvases of all of the plan's snapshots.
pub fn Observer.blank_total(self) -> Total {
  measurements = F64(@plan.snapshots) * F64(@plan.telescope.pairs().size)
  @painter.blank_total(measurements * @spectrometer.most_strength())
}

pub fn Observer.take_snapshot(self, job: Job, detail: Detail) -> Outcome {
  // It listens once, with the job's own seed and share of the samples.
  claim Observer.listen_and_count.calls.size == 1
  claim before Observer.listen_and_count(_, heard, _, _) { heard == job }
  claim result.snapshot.index == job.index and result.samples == @plan.samples_in(job.index)
  claim every counted in result.snapshot.pairs { counted.counts.size == @plan.lags }
  claim every counted in result.snapshot.pairs {
    every k, count in counted.counts { count.lag == counted.counts[0].lag + k }
  }

  claim if detail is :everything {
    result.snapshot.is_right()
      and result.snapshot.streams.size == @plan.telescope.size()
      and every stream in result.snapshot.streams { stream.size == @plan.samples_in(job.index) }
  }

  hours = hours_observed * ((F64(job.index) + 0.5) / F64(@plan.snapshots) - 0.5)
  places = @plan.telescope.places(hours)
  (streams, tallies) = @listen_and_count(job, places, detail)
  measurements: List<Measurement>? = if @plan.keeps_spectra {
    tallies.map(tally => @measure(tally, places))
  } else {
    none
  }

  var canvas = @painter.blank_canvas()
  @painter.paint(edit canvas, job.threads, tallies.size, i => {
    if measurements is some(measured) { measured[i] } else { @measure(tallies[i], places) }
  })

  for tally in tallies {
    canvas.variance += @spectrometer.chance_variance(tally.counts())
  }

  kept = match detail {
    :glimpse => tallies[..1]
    :everything => tallies[..]
  }

  pairs = kept.map(tally => pair_counts(tally, places))
  prove pairs.map(counted => counted.pair) == kept.map(tally => pair_of(tally.comparison))
  Outcome {
    snapshot: Snapshot { index: job.index, hours, streams, pairs },
    canvas,
    samples: @plan.samples_in(job.index),
    measurements,
  }
}

fn Observer.measure(self, tally: Tally, places: [SkyVector]) -> Measurement {
  counted = pair_counts(tally, places)
  Measurement {
    baseline: counted.baseline,
    visibilities: @spectrometer.visibilities(counted.counts),
  }
}

fn Observer.listen_and_count(
  self,
  job: Job,
  places: [SkyVector],
  detail: Detail,
) -> (List<Signs>, List<Tally>) {
  proved require places.size == @plan.telescope.size()
  claim result.0.size == places.size
  claim has_each_pair_once(result.1.map(tally => pair_of(tally.comparison)), places.size)
  claim every tally in result.1 { tally.comparison.lags.size == @plan.lags }
  claim correlate.calls.size == 1
  claim every correlate returned counted { identical(counted, result) }
  claim before Listener.new(_, _, _, seed, _) { seed == job.seed }
  claim before correlate(_, _, wanted, _, _) { wanted == @plan.samples_in(job.index) }

  claim if detail is :everything {
    every signs in result.0 { signs.size == @plan.samples_in(job.index) }
  }

  claim if detail is :everything { are_right(result.1, result.0) }

  samples = @plan.samples_in(job.index)
  kept = match detail {
    :glimpse => word_bits
    :everything => samples
  }

  var listener = Listener.new(places, @sources, @plan.noise, job.seed, job.threads)
  pairs = @plan.telescope.pairs()
  comparisons = pairs.map(pair => comparison(pair, places, @plan.lags))
  (streams, tallies) = correlate(edit listener, places.size, samples, comparisons, kept)
  prove comparisons.map(each => pair_of(each)) == pairs
  proof same_comparisons_same_pairs(tallies, comparisons, places.size)
  prove every tally in tallies { comparisons.has(tally.comparison) }
  proof if kept == samples {
    kept_signs_are_enough(tallies, streams_of(listener, samples), streams)
  }

  (streams, tallies)
}

// Listens until each antenna has this many samples. Returns the first `kept` of each one's signs,
// and the tallies of them all.
fn correlate(
  edit listener: Listener,
  antennas: Size,
  samples: Size,
  comparisons: [Comparison],
  kept: Size,
) -> (List<Signs>, List<Tally>) {
  proved require listener.recorded.size == antennas
    and every words in listener.recorded { words.size == 0 }
  claim listener.recorded.size == antennas and result.0.size == antennas
  claim every antenna, signs in result.0 {
    signs.size == kept and signs.words.is_prefix_of(listener.recorded[antenna])
  }

  claim every words in listener.recorded { samples <= word_bits * words.size }
  claim every tally in result.1 { tally.is_right_for(streams_of(listener, samples)) }
  claim is_permutation(result.1.map(tally => tally.comparison), comparisons)

  var correlator = Correlator.new(List.filled(antennas, samples), comparisons)
  var heard = List.filled(antennas, List<u64>()), streams = List<Signs>()
  while not correlator.is_finished() {
    invariant every n, stream in correlator.streams() {
      stream.size == samples and stream.words == listener.recorded[n]
    }

    invariant every n, words in heard {
      words == listener.recorded[n].first_items(kept.ceil_div(word_bits))
    }

    spec before = listener.recorded
    listener.hear_block()
    for antenna, edit words in heard {
      invariant every n, stream in correlator.streams() {
        stream.size == samples
          and stream.words == if n < antenna { listener.recorded[n] } else { before[n] }
      }

      latest = listener.latest_words(antenna)
      correlator.add(antenna, latest)
      words.extend(latest.first_items(kept.ceil_div(word_bits) - words.size))
    }

    correlator.count()
  }

  prove correlator.streams() == streams_of(listener, samples)
  for antenna, words in take heard {
    invariant streams.size == antenna

    streams.push(Signs.new(words, kept))
  }

  (streams, correlator.finish())
}

// All that the listener has heard, as streams of this many samples.
spec fn streams_of(listener: Listener, samples: Int) -> [Stream] {
  listener.recorded.map(words => Stream { words, size: samples })
}

// The lags follow the field across the sky: the middle one is the delay of the field's center.
fn comparison(pair: Pair, places: [SkyVector], lags: LagCount) -> Comparison {
  baseline = places[pair.second] - places[pair.first]
  middle = delay(baseline, field_center.direction()).round().to_int(-longest_delay, longest_delay)
    else panic("a baseline is longer than the array")
  Comparison {
    first: pair.first,
    second: pair.second,
    lags: Lags { first: middle - lags / 2, size: lags },
  }
}

fn pair_of(compared: Comparison) -> Pair { Pair { first: compared.first, second: compared.second } }

fn pair_counts(tally: Tally, places: [SkyVector]) -> PairCounts {
  pair = pair_of(tally.comparison)
  PairCounts { pair, baseline: places[pair.second] - places[pair.first], counts: tally.counts() }
}
