// Simulates what each antenna hears during one snapshot, and keeps only the signs.
//
// Each source sends out its own white Gaussian noise. An antenna hears it through a filter that
// limits it to the band, delays it by any fraction of a sample, and turns its phase as mixing down
// from the sky's frequency would. The receiver then adds Gaussian noise that nobody else shares.
//
// A voltage is defined as a sum of F32s in a fixed order, which `exact_voltage` works out. That's
// slow, and only the sign is wanted. So voltages are estimated a block at a time, and the exact one
// is worked out only where the estimate is too near zero to trust, about once in 100,000 samples.
import masks
import math { pi, tau }
import parallel
import random
import cpu/simd512
import ./convolution { Block, Kernel, Responses, block_samples, kernel_size }
import ./normals { Normals, Scratch }
import ./signs { straddle, word_bits }
import ./sky { Source }
import ./telescope { SkyVector, band_center, delay, longest_delay, oscillator }
import ./threading { ThreadCount }
import ./ziggurat { point_error }

const taps = 32

// The filter's width at half its height. It's flat from 0.1 to 0.4 cycles per sample.
const filter_width = 0.4

// How far before or after a moment any antenna's filter reads a source's wave.
const margin = longest_delay / 2 + taps

const block_words = block_samples / word_bits

pub type Noise = F64 where it >= 0.0 and it.is_finite(), "must be a number that's 0 or more"

// The way from one source to one antenna. Sample t is the weighted sum of the wave's voltages from
// `start + t` on.
type Filter { start: Size, weights: [F32; taps] }

// It has a filter and a response for each source. Blocks keep time with the sources' waves, so its
// sample 0 is `lead` samples into the first block. An estimate within `tolerance` of zero isn't
// trusted. `last_word` ended the previous block, and `words` has the latest one's signs.
type Receiver {
  hiss: Normals,
  noise_volts: F32,
  tolerance: F32,
  lead: Size,
  filters: List<Filter>,
  responses: Responses,
  last_word: u64 = 0,
  words: List<u64> = [],
}

// One thread's working memory.
type Crew { mixes: [Block; 2], scratch: Box<Scratch> }

// The whole array during one snapshot. `blocks` has each source's latest block, and `heard` counts
// the blocks so far. Proofs keep all of each antenna's words in `recorded`.
pub type Listener {
  waves: List<Normals>,
  blocks: List<Block>,
  receivers: List<Receiver>,
  crews: List<Crew>,
  heard: Size = 0,
  pub readonly recorded: ProofOnly<List<List<u64>>>,
}
  // However many crews share them, every source and receiver moves on exactly once in each block.
  claim every wave in @waves { wave.position == @heard * block_samples }
  claim every receiver in @receivers { receiver.position() == @heard * block_samples }

// Every source and receiver draws from its own generator, so the streams don't depend on which
// thread makes them.
pub fn Listener.new(
  places: [SkyVector],
  sources: [Source],
  noise: Noise,
  seed: u64,
  threads: ThreadCount,
) -> Listener {
  claim result.recorded.size == places.size and every words in result.recorded { words.size == 0 }

  // Signs don't depend on the scale, and this one keeps any power within an F32's range.
  var loudest = max(noise, F64.smallest_normal()), power = 0.0
  for source in sources { loudest = max(loudest, source.brightness) }
  for source in sources { power += source.brightness / loudest }

  var listener = Listener {
    waves: List.filled_by(sources.size, i => Normals.new(random.stream(seed, i))),
    blocks: List.filled(sources.size, Block.new()),
    receivers: [],
    crews: List.filled(min(threads, max(places.size, 1)), Crew {
      mixes: [Block.new(); 2],
      scratch: Scratch.new(),
    }),
    recorded: proof_only(places.map(_ => List<u64>())),
  }

  noise_volts = (noise / loudest).sqrt()
  for i, place in places {
    filters = sources.map(source => {
      Filter.new(delay(place, source.position.direction()), source.brightness / loudest)
    })

    lead = filters.map(filter => filter.start).min() else 0
    listener.receivers.push(Receiver {
      hiss: Normals.new(random.stream(seed, sources.size + i), silence: lead),
      noise_volts: F32(noise_volts),
      tolerance: tolerance(noise_volts, power.sqrt(), sources.size),
      lead,
      responses: Responses.new(
        filters.map(filter => filter.kernel(lead)),
        edit listener.crews[0].mixes[0],
      ),
      filters,
    })
  }

  listener
}

// Returns how far an estimate that's near zero could be from the exact voltage. The noise's part is
// a strict bound. The signal's is rounding, which wanders further the more terms there are, and
// this is over 30 times its standard deviation.
fn tolerance(noise_volts: F64, signal_volts: F64, sources: Size) -> F32 {
  2.0 * point_error * F32(noise_volts) + F32(1e-6 * signal_volts * F64(taps * sources + 100).sqrt())
}

// Moves every antenna on by a block.
pub fn Listener.hear_block(edit self) {
  claim @recorded.size == old @recorded.size
  claim every antenna, words in @recorded { words == (old @recorded)[antenna] + @latest(antenna) }

  edit waves = @waves
  edit blocks = @blocks
  edit receivers = @receivers
  edit crews = @crews
  waves_each = max(waves.size.ceil_div(crews.size), 1)
  parallel.each_index(waves.size.ceil_div(waves_each), k => {
    crews[k].emit(edit waves.chunk_up_to(k, waves_each), edit blocks.chunk_up_to(k, waves_each))
  })

  (first, receivers_each) = (@heard * block_samples, max(receivers.size.ceil_div(crews.size), 1))
  parallel.each_index(receivers.size.ceil_div(receivers_each), k => {
    invariant every n, receiver in receivers {
      receiver.position() == (@heard + Int(n < k * receivers_each)) * block_samples
    }

    crews[k].receive(edit receivers.chunk_up_to(k, receivers_each), waves, blocks, first)
  })

  @heard += 1
  @recorded =
    proof_only(range_list(0, @recorded.size).map(antenna => @recorded[antenna] + @latest(antenna)))
}

// Returns the signs that the latest block added to an antenna's stream.
pub fn Listener.latest_words(self, antenna: Size) -> [u64] {
  claim result == @latest(antenna)

  @receivers[antenna].words
}

pub spec fn Listener.latest(self, antenna: Int) -> [u64] {
  if 0 <= antenna < @receivers.size { @receivers[antenna].words } else { [] }
}

fn Crew.emit(edit self, edit waves: [Normals], edit blocks: [Block]) {
  claim every i, wave in waves { wave.position == (old waves)[i].position + block_samples }

  for i, edit wave in waves {
    wave.read(block_samples + kernel_size, block_samples, edit @scratch.value)
    blocks[i].analyze(@scratch.numbers[..block_samples + kernel_size])
  }
}

// The block begins `first` samples into the waves.
fn Crew.receive(
  edit self,
  edit receivers: [Receiver],
  waves: [Normals],
  blocks: [Block],
  first: Size,
) {
  claim every i, receiver in receivers {
    receiver.position() == (old receivers)[i].position() + block_samples
  }

  for i in 0..receivers.size {
    if i % 2 == 0 {
      partner = min(i + 1, receivers.size - 1)
      convolution.mix(blocks, receivers[i].responses, receivers[partner].responses, edit @mixes)
    }

    edit receiver = receivers[i]
    @mixes[i % 2].synthesize()
    receiver.hiss.read(block_samples, block_samples, edit @scratch.value)
    receiver.keep_signs(@mixes[i % 2], @scratch.numbers[..block_samples], waves, first)
  }
}

// How far it has got, in the time of the sources' waves.
spec fn Receiver.position(self) -> Int { @hiss.position + @lead }

simd fn Receiver.keep_signs(edit self, signal: Block, hiss: [F32], waves: [Normals], first: Size) {
  require hiss.size == block_samples

  simd512.enable()

  // The block's signs come after the previous block's last word.
  var bytes = [u8(0); 8 + block_samples / 8], nearest = [F32.infinity(); 16]
  bytes.store_le64(0, @last_word)
  noise_volts = @noise_volts
  signal.each_row((at, row) => {
    var voltages = [F32(0); 16]
    for k in 0..16 { voltages[k] = noise_volts.mul_add(hiss[at + k], row[k]) }
    for k in 0..16 {
      nearest[k] = if voltages[k].abs() < nearest[k] { voltages[k].abs() } else { nearest[k] }
    }

    bytes.store_le16(8 + at / 8, signs.pack(voltages))
  })

  if masks.bitmask_x16(k => nearest[k] < @tolerance) != 0 {
    for at in @close_calls(signal, hiss) {
      if first + at < @lead { continue }
      bit = u8(1) << (at % 8)
      is_negative = @exact_voltage(waves, first + at - @lead) < 0.0
      bytes[8 + at / 8] = (bytes[8 + at / 8] & ~bit) | if is_negative { bit } else { 0 }
    }
  }

  @last_word = bytes.load_le64(8 * block_words)
  @words.clear()
  @words.reserve(block_words)
  shift = @lead % word_bits
  for i in (if first == 0 { @lead / word_bits + 1 } else { 0 })..block_words {
    @words.push(straddle(bytes.load_le64(8 * i), bytes.load_le64(8 * i + 8), shift))
  }
}

// Returns where in the block the estimates are too near zero to trust.
simd fn Receiver.close_calls(self, signal: Block, hiss: [F32]) -> List<Size> {
  require hiss.size == block_samples

  simd512.enable()
  var found = List<Size>()
  signal.each_row((at, row) => {
    var close =
      u64(masks.bitmask_x16(k => @noise_volts.mul_add(hiss[at + k], row[k]).abs() < @tolerance))
    while close != 0 {
      found.push(at + masks.first_set_bit(close))
      close = masks.clear_first_set_bit(close)
    }
  })

  found
}

// The sample has to be in the latest block.
fn Receiver.exact_voltage(self, waves: [Normals], sample: Size) -> F32 {
  var hiss = @hiss.replay(sample)
  var volts = @noise_volts * F32(hiss.normal())
  for i, filter in @filters {
    var wave = waves[i].replay(filter.start + sample)
    for weight in filter.weights { volts = weight.mul_add(F32(wave.normal()), volts) }
  }

  volts
}

// An antenna's delays to any two sources in the field differ by under 7 samples, so this fits.
fn Filter.kernel(self, lead: Size) -> Kernel {
  var kernel = [F32(0); kernel_size]
  kernel[@start - lead..][..taps].copy_from(@weights)
  kernel
}

// Returns the filter that turns white noise of power 1 into a signal of this delay and power. It's
// a sinc under a Hann window, moved up to the middle of the band.
fn Filter.new(late_by: F64, power: F64) -> Filter {
  whole = late_by.floor().to_int(taps / 2 - margin, margin - taps / 2)
    else panic("an antenna is outside the array")
  oldest = whole + taps / 2
  var shape = [0.0; taps], energy = 0.0
  for j in 0..taps {
    time = F64(oldest - j) - late_by
    window = 0.5 + 0.5 * (tau * time / F64(taps)).cos()
    phase = tau * (band_center * time - oscillator * late_by)
    shape[j] = window * sinc(filter_width * time) * phase.cos()
    energy += shape[j] * shape[j]
  }

  var weights = [F32(0); taps]
  for j in 0..taps { weights[j] = F32(shape[j] * (power / energy).sqrt()) }
  Filter { start: margin - oldest, weights }
}

fn sinc(x: F64) -> F64 {
  if x == 0.0 { 1.0 } else { (pi * x).sin() / (pi * x) }
}
