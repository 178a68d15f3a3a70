// Turns one pair's counts into its spectrum: the arcsine correction, and then a Fourier transform.
import math { pi, tau }
import cpu/simd512
import ./correlator { Count }

// The channels cover the flat part of the receivers' band, in cycles per sample.
const lowest_frequency = 0.1
const highest_frequency = 0.4

const channels_at_once = 32

pub data Complex { re: F64, im: F64 }

// The channels of a number of lags. N lags make channels that are 1/N cycles per sample apart.
// `steps` has how far each channel turns in one lag.
pub type Spectrometer {
  lags: Size,
  pub readonly frequencies: List<F64>,
  steps: List<Complex>,
  noise_weights: List<F64>,
}

// Returns the point on the unit circle after this many turns.
pub inline fn Complex.turned(cycles: F64) -> Complex {
  angle = tau * (cycles - cycles.round())
  Complex { re: angle.cos(), im: angle.sin() }
}

pub inline fn Complex.times(self, other: Complex) -> Complex {
  Complex { re: @re * other.re - @im * other.im, im: @re * other.im + @im * other.re }
}

// Returns the correlation of the voltages, from that of their signs. For Gaussian voltages with a
// correlation of r, the signs' is 2/π × arcsin r, as Van Vleck showed.
pub fn correlation(count: Count) -> F64 { arcsine_angle(count).sin() }

inline fn arcsine_angle(count: Count) -> F64 {
  require 0 < count.compared and count.disagreed <= count.compared

  of_signs = 1.0 - 2.0 * F64(count.disagreed) / F64(count.compared)
  pi / 2.0 * of_signs
}

pub fn Spectrometer.new(lags: Size) -> Spectrometer {
  frequencies = List
    .filled_by(lags, k => F64(k) / F64(lags))
    .filter(frequency => lowest_frequency <= frequency <= highest_frequency)
  Spectrometer {
    lags,
    steps: frequencies.map(frequency => Complex.turned(frequency)),
    noise_weights: List.filled_by(lags, k => noise_weight(k - lags / 2, lags, frequencies.size)),
    frequencies,
  }
}

// How much of a correlation's variance reaches a pixel whose delay is `away` lags from it. The
// pixel adds a cosine for each channel. Their sum swings as far as the Dirichlet kernel, so its
// mean square is half of that one's square.
fn noise_weight(away: Int, lags: Size, channels: Size) -> F64 {
  angle = pi * F64(away) / F64(lags)
  swing = if away == 0 { F64(channels) } else { (F64(channels) * angle).sin() / angle.sin() }
  swing * swing / 2.0
}

// Returns the variance that a pair would add to a pixel at its middle lag, if every sign were a
// coin toss. Any two counts would then be independent, so their variances add up.
pub simd fn Spectrometer.chance_variance(self, counts: [Count]) -> F64 {
  require counts.size == @lags

  simd512.enable()

  // Over n tosses, the arcsine angle is close to Gaussian, with a variance v of π²/4n. So its sine,
  // the correlation, has a variance of (1 - exp(-2v)) / 2.
  var variances = counts.map(count => pi * pi / 4.0 / F64(count.compared))
  for edit variance in variances { variance = -(-2.0 * variance).expm1() / 2.0 }
  math.dot(variances, @noise_weights)
}

// The most that the strengths of a pair's channels can add up to. No correlation is above 1, so by
// Parseval's theorem their squares add up to no more than the square of the number of lags.
pub fn Spectrometer.most_strength(self) -> F64 { F64(@lags) * F64(@frequencies.size).sqrt() }

// Takes counts at consecutive lags, and returns what the two antennas have in common in each
// channel. Its phase is -2π times the frequency on the sky times the second antenna's delay.
//
// Dozens of lags are too few to need a fast Fourier transform. This is Goertzel's, which takes one
// multiplication for each lag and channel.
pub simd fn Spectrometer.visibilities(self, counts: [Count]) -> List<Complex> {
  require counts.size == @lags

  simd512.enable()
  last = counts.last() else return []

  // This is `correlation` of each count. It's faster with the sines in a loop of their own.
  var correlations = counts.map(count => arcsine_angle(count))
  for edit value in correlations { value = value.sin() }

  var found = turned_all(@frequencies, 0.0, -F64(last.lag))
  for first in 0..found.size by channels_at_once {
    steps = @steps[first..].first_items(channels_at_once)
    var gain = [0.0; channels_at_once]
    var now = [0.0; channels_at_once]
    var before = [0.0; channels_at_once]
    for k, step in steps { gain[k] = 2.0 * step.re }
    for value in correlations {
      var next = [0.0; channels_at_once]
      for k in 0..channels_at_once { next[k] = gain[k].mul_add(now[k], value - before[k]) }
      for k in 0..channels_at_once { before[k] = now[k] }
      for k in 0..channels_at_once { now[k] = next[k] }
    }

    for k, step in steps {
      sum = Complex { re: now[k] - step.re * before[k], im: step.im * before[k] }
      found[first + k] = found[first + k].times(sum)
    }
  }

  found
}

// Returns where each frequency, raised by `offset`, has turned to after `time`. This is
// `Complex.turned` of each, spelled out for speed, with eight cosines and then eight sines at a
// time.
pub simd fn turned_all(frequencies: [F64], offset: F64, time: F64) -> List<Complex> {
  simd512.enable()
  var found = List<Complex>()
  found.reserve(frequencies.size)
  for group in frequencies.chunks(8) {
    var cycles = [0.0; 8], re = [0.0; 8], im = [0.0; 8]
    for k, frequency in group { cycles[k] = (offset + frequency) * time }
    for k in 0..8 { re[k] = (tau * (cycles[k] - cycles[k].round())).cos() }
    for k in 0..8 { im[k] = (tau * (cycles[k] - cycles[k].round())).sin() }
    for k in 0..group.size { found.push(Complex { re: re[k], im: im[k] }) }
  }

  found
}
