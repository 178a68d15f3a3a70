// Simulates what each antenna hears during one snapshot, and keeps only the signs.
//
// Each source sends out its own white Gaussian noise. An antenna hears it through a filter that
// limits it to the band, delays it by any fraction of a sample, and turns its phase as mixing down
// from the sky's frequency would. The receiver then adds Gaussian noise that nobody else shares.
import math { pi, tau }
import random { Rng }
import ./signs { Signs, pack, word_bits }
import ./sky { Source }
import ./telescope { SkyVector, band_center, delay, longest_delay, oscillator }

const taps = 32

// The filter's width at half its height. It's flat from 0.1 to 0.4 cycles per sample.
const filter_width = 0.4

// How far before or after a moment any antenna's filter reads a source's wave.
const margin = longest_delay / 2 + taps

// Voltages are made a block at a time, so that only their signs are ever all in memory.
const default_block_words = 256

pub type Noise = F64 where it >= 0.0 and it.is_finite(), "must be a number that's 0 or more"

// `wave` has a source's voltages for the current block, and `margin` more on each side.
type Emitter { rng: Rng, wave: List<F32> }

// The way from one source to one antenna. The block's sample t is the weighted sum of the wave's
// voltages from `start + t` on.
type Filter { start: Size, weights: [F32; taps] }

// It has a filter for each source.
type Receiver { rng: Rng, noise_volts: F32, filters: List<Filter>, words: List<u64> }

// Returns a stream for each of the antennas' places. Every source and receiver draws from its own
// generator, so the streams don't depend on which thread makes them.
pub fn listen(
  places: [SkyVector],
  sources: [Source],
  noise: Noise,
  samples: Size,
  seed: u64,
  block_words: Size = default_block_words,
) -> List<Signs> {
  require block_words > 0

  // Signs don't depend on the scale, and this one keeps any power within an F32's range.
  var loudest = max(noise, F64.smallest_normal())
  for source in sources { loudest = max(loudest, source.brightness) }

  var emitters = List.filled_by(sources.size, i => Emitter.new(random.stream(seed, i)))
  var receivers = List.filled_by(places.size, i => Receiver {
    rng: random.stream(seed, sources.size + i),
    noise_volts: F32((noise / loudest).sqrt()),
    filters: sources.map(source => {
      Filter.new(delay(places[i], source.position.direction()), source.brightness / loudest)
    }),
    words: [],
  })

  words = samples.ceil_div(word_bits)
  for done in 0..words by block_words {
    count = min(block_words, words - done)
    emitters.parallel_each((_, edit emitter) => emitter.advance(count * word_bits))
    receivers.parallel_each((_, edit receiver) => receiver.hear(emitters, count))
  }

  var streams = List<Signs>()
  for receiver in take receivers { streams.push(Signs.new(receiver.words, samples)) }
  streams
}

fn Emitter.new(take rng: Rng) -> Emitter {
  var emitter = Emitter { rng, wave: [] }
  emitter.emit(2 * margin)
  emitter
}

// Moves on to the next block, whose wave begins with the end of this one's.
fn Emitter.advance(edit self, samples: Size) {
  @wave.remove_range(0, @wave.size - 2 * margin)
  @emit(samples)
}

fn Emitter.emit(edit self, samples: Size) {
  for _ in 0..samples { @wave.push(F32(@rng.normal())) }
}

// Returns the filter that turns white noise of power 1 into a signal of this delay and power. It's
// a sinc under a Hann window, moved up to the middle of the band.
fn Filter.new(late_by: F64, power: F64) -> Filter {
  whole = late_by.floor().to_int(taps / 2 - margin, margin - taps / 2)
    else panic("an antenna is outside the array")
  oldest = whole + taps / 2
  var shape = [0.0; taps], energy = 0.0
  for j in 0..taps {
    time = F64(oldest - j) - late_by
    window = 0.5 + 0.5 * (tau * time / F64(taps)).cos()
    phase = tau * (band_center * time - oscillator * late_by)
    shape[j] = window * sinc(filter_width * time) * phase.cos()
    energy += shape[j] * shape[j]
  }

  var weights = [F32(0); taps]
  for j in 0..taps { weights[j] = F32(shape[j] * (power / energy).sqrt()) }
  Filter { start: margin - oldest, weights }
}

fn sinc(x: F64) -> F64 {
  if x == 0.0 { 1.0 } else { (pi * x).sin() / (pi * x) }
}

// Most of a run's time goes here. A word's 64 voltages stay in vector registers through every tap
// of every filter.
simd fn Receiver.hear(edit self, emitters: [Emitter], words: Size) {
  var hiss = [F32(0); word_bits]
  for word in 0..words {
    for edit volts in hiss { volts = F32(@rng.normal()) }
    var voltages = [F32(0); word_bits]
    for k in 0..word_bits { voltages[k] = @noise_volts * hiss[k] }
    for i, filter in @filters {
      wave = emitters[i].wave[filter.start + word * word_bits..][..word_bits + taps - 1]
      for j in 0..taps {
        weight = filter.weights[j]
        for k in 0..word_bits { voltages[k] = weight.mul_add(wave[j + k], voltages[k]) }
      }
    }

    @words.push(pack(voltages))
  }
}
