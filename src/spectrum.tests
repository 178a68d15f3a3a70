import random

data Channel { frequency: F64, visibility: Complex }

fn channels(counts: [Count]) -> List<Channel> {
  spectrometer = Spectrometer.new(counts.size)
  found = spectrometer.visibilities(counts)
  List.filled_by(found.size, k => Channel {
    frequency: spectrometer.frequencies[k],
    visibility: found[k],
  })
}

// The plain version, which is the sum that defines the transform.
fn plain_visibility(counts: [Count], frequency: F64) -> Complex {
  var sum = Complex { re: 0.0, im: 0.0 }
  for count in counts {
    phase = Complex.turned(-frequency * F64(count.lag))
    sum.re += correlation(count) * phase.re
    sum.im += correlation(count) * phase.im
  }

  sum
}

fn out_of_600(disagreed: Size, lag: Int = 0) -> Count { Count { lag, compared: 600, disagreed } }

test "the arcsine correction recovers the voltages' correlation" {
  (disagreed, expected) =
    each((0, 1.0), (100, 0.866025), (200, 0.5), (300, 0.0), (400, -0.5), (600, -1.0))
  expect correlation(out_of_600(disagreed)).is_near(expected, 1e-6)
}

test "the channels lie in the flat part of the band" {
  found = channels(List.filled_by(16, lag => out_of_600(300, lag)))
  expect found.map(channel => 16.0 * channel.frequency) == [2.0, 3.0, 4.0, 5.0, 6.0]
}

test "a correlation at one lag is a flat spectrum whose phase slopes with that lag" {
  (first, late) = each((-8, 0), (-8, -3), (430, 441), (-500, -500))
  counts = List.filled_by(
    each(16, 37),
    k => out_of_600(if first + k == late { 200 } else { 300 }, first + k),
  )
  for channel in channels(counts) {
    angle = -tau * channel.frequency * F64(late)
    expect channel.visibility.re.is_near(0.5 * angle.cos(), 1e-9)
    expect channel.visibility.im.is_near(0.5 * angle.sin(), 1e-9)
  }
}

// The correlations here are 1/2, 0, -1/2, 0 and so on.
test "a tone shows in its own channel alone" {
  counts = List.filled_by(16, lag => out_of_600([200, 300, 400, 300][lag % 4], lag))
  for channel in channels(counts) {
    strength = channel.visibility.re.hypot(channel.visibility.im)
    expect strength.is_near(if channel.frequency == 0.25 { 4.0 } else { 0.0 }, 1e-9)
  }
}

test "any counts give the plain version's spectrum" (seed: u64, lags: u8, first: i8) {
  var rng = random.new(seed), counts = List<Count>()
  for k in 0..Int(lags) {
    counts.push(out_of_600(rng.between(0, 600), 4 * Int(first) + k))
  }

  for channel in channels(counts) {
    expected = plain_visibility(counts, channel.frequency)
    expect channel.visibility.re.is_near(expected.re, 2e-11)
    expect channel.visibility.im.is_near(expected.im, 2e-11)
  }
}

test "the channels' strengths stay within their limit, even if every correlation is 1 or -1" (
  signs: List<Bool>,
) {
  counts = List.filled_by(signs.size, lag => out_of_600(if signs[lag] { 0 } else { 600 }, lag))
  var strength = 0.0
  for channel in channels(counts) {
    strength += channel.visibility.re.hypot(channel.visibility.im)
  }

  expect strength <= Spectrometer.new(signs.size).most_strength()
}
