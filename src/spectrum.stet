// Turns one pair's counts into its spectrum: the arcsine correction, and then a Fourier transform.
import math { pi, tau }
import ./correlator { Count }

// The channels cover the flat part of the receivers' band, in cycles per sample.
const lowest_frequency = 0.1
const highest_frequency = 0.4

pub data Complex { re: F64, im: F64 }

// `visibility` is what the two antennas have in common at this frequency. Its phase is -2π times
// the frequency on the sky times the second antenna's delay.
pub data Channel { frequency: F64, visibility: Complex }

// Returns the point on the unit circle after this many turns.
pub fn Complex.turned(cycles: F64) -> Complex {
  angle = tau * (cycles - cycles.round())
  Complex { re: angle.cos(), im: angle.sin() }
}

pub inline fn Complex.times(self, other: Complex) -> Complex {
  Complex { re: @re * other.re - @im * other.im, im: @re * other.im + @im * other.re }
}

// Returns the correlation of the voltages, from that of their signs. For Gaussian voltages with a
// correlation of r, the signs' is 2/π × arcsin r, as Van Vleck showed.
pub fn correlation(count: Count) -> F64 {
  require 0 < count.compared and count.disagreed <= count.compared

  of_signs = 1.0 - 2.0 * F64(count.disagreed) / F64(count.compared)
  (pi / 2.0 * of_signs).sin()
}

// Takes counts at consecutive lags. N lags make channels that are 1/N cycles per sample apart.
pub fn channels(counts: [Count]) -> List<Channel> {
  first = counts.first() else return []
  correlations = counts.map(count => correlation(count))
  List
    .filled_by(counts.size, k => F64(k) / F64(counts.size))
    .filter(frequency => lowest_frequency <= frequency <= highest_frequency)
    .map(frequency => Channel {
      frequency,
      visibility: transform(correlations, first.lag, frequency),
    })
}

// Dozens of lags are too few to need a fast Fourier transform.
fn transform(correlations: [F64], first_lag: Int, frequency: F64) -> Complex {
  step = Complex.turned(-frequency)
  var phase = Complex.turned(-frequency * F64(first_lag)), sum = Complex { re: 0.0, im: 0.0 }
  for value in correlations {
    sum.re += value * phase.re
    sum.im += value * phase.im
    phase = phase.times(step)
  }

  sum
}
