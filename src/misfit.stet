// Measures how badly some detections fit the spectra, and how that changes as they're adjusted.
import math { pi, tau }
import parallel
import cpu/simd512
import ./fringes { Band, Bundle, Detection, Fringe }
import ./lanes { Lanes, lane_count }
import ./painting { Measurement }
import ./spectra { Spectra }

// A detection's unknowns are its brightness, east and north, in that order.
pub const unknowns_each = 3

const batch_size = 8 * lane_count

// The sums are always split into this many parts, so that they round alike on any number of
// threads.
const part_count = 32

// `value` is half of the sum of the squares of what the detections leave of the spectra. `downhill`
// has how fast it falls as each unknown grows, and `curvature` has its second derivatives. That's
// symmetric, so each row ends at the diagonal.
pub data Misfit { value: F64, downhill: List<F64>, curvature: List<List<F64>> }

// How bright each pair's stripes are at some delay, with the first two derivatives by that delay.
data Stripe { level: Lanes = Lanes {}, slope: Lanes = Lanes {}, bend: Lanes = Lanes {} }

pub fn Misfit.of(measured: Spectra, detections: [Detection]) -> Misfit {
  (band, unknowns) = (Band.of(measured), unknowns_each * detections.size)
  zero = Misfit {
    value: 0.0,
    downhill: List.filled(unknowns, 0.0),
    curvature: List.filled_by(unknowns, row => List.filled(row + 1, 0.0)),
  }

  parallel.fold(
    measured.measurements.size.ceil_div(batch_size),
    part_count,
    zero,
    (edit sum, i) => {
      sum.add_batch(
        band,
        measured.measurements[i * batch_size..].first_items(batch_size),
        detections,
      )
    },
    (edit sum, take later) => sum.add(later),
  )
}

fn Misfit.add(edit self, other: Misfit) {
  @value += other.value
  for i, edit rate in @downhill { rate += other.downhill[i] }
  for i, edit row in @curvature {
    for j, edit entry in row { entry += other.curvature[i][j] }
  }
}

fn Misfit.add_batch(edit self, band: Band, batch: [Measurement], detections: [Detection]) {
  var by_bundle = List<List<Fringe>>()
  for measurements in batch.chunks(lane_count) {
    var left = Bundle.of(band, measurements)
    seen = left.subtract(band, detections)
    @add_leftover(band, left, seen, detections)
    by_bundle.push(seen)
  }

  @add_overlaps(band, by_bundle, detections)
}

// Adds the terms that depend on what's left, which draws each detection toward its own light.
simd fn Misfit.add_leftover(
  edit self,
  band: Band,
  left: Bundle,
  seen: [Fringe],
  detections: [Detection],
) {
  simd512.enable()
  var squares = Lanes {}
  for visibility in left.visibilities {
    squares += visibility.re * visibility.re + visibility.im * visibility.im
  }

  @value += squares.sum() / 2.0
  for i, fringe in seen {
    (at, brightness) = (unknowns_each * i, detections[i].brightness)
    stripe = leftover_at(band, left, fringe)
    (eastward, northward) =
      ((stripe.slope * fringe.east).sum(), (stripe.slope * fringe.north).sum())
    @downhill[at] += stripe.level.sum()
    @downhill[at + 1] += brightness * eastward
    @downhill[at + 2] += brightness * northward

    // This leaves out the sky's curve. That's tiny, and has no effect on where a fit ends.
    @curvature[at + 1][at] -= eastward
    @curvature[at + 2][at] -= northward
    @curvature[at + 1][at + 1] -= brightness * (stripe.bend * fringe.east * fringe.east).sum()
    @curvature[at + 2][at + 1] -= brightness * (stripe.bend * fringe.north * fringe.east).sum()
    @curvature[at + 2][at + 2] -= brightness * (stripe.bend * fringe.north * fringe.north).sum()
  }
}

inline fn leftover_at(band: Band, left: Bundle, fringe: Fringe) -> Stripe {
  step = fringe.step()
  var stripe = Stripe {}, turn = fringe.lowest()
  for channel, visibility in left.visibilities {
    rate = tau * (band.middle + band.spacing * (F64(channel) - F64(band.channels - 1) / 2.0))
    aligned = visibility * turn
    stripe.level += aligned.re
    stripe.slope -= aligned.im * rate
    stripe.bend -= aligned.re * (rate * rate)
    turn = turn * step
  }

  stripe
}

// Adds the curvature that comes of each detection's stripes falling on itself and on each other
// one. With many detections, this is the hot loop.
simd fn Misfit.add_overlaps(
  edit self,
  band: Band,
  by_bundle: [List<Fringe>],
  detections: [Detection],
) {
  simd512.enable()
  for i, one in detections {
    for j, other in detections[..=i] {
      var sums = [[Lanes {}; unknowns_each]; unknowns_each]
      for seen in by_bundle {
        (here, there) = (seen[i], seen[j])
        stripe = overlap(band, here, there)
        sums[0][0] += stripe.level
        sums[0][1] -= stripe.slope * there.east
        sums[0][2] -= stripe.slope * there.north
        sums[1][0] += stripe.slope * here.east
        sums[1][1] -= stripe.bend * here.east * there.east
        sums[1][2] -= stripe.bend * here.east * there.north
        sums[2][0] += stripe.slope * here.north
        sums[2][1] -= stripe.bend * here.north * there.east
        sums[2][2] -= stripe.bend * here.north * there.north
      }

      // A detection's place matters in proportion to its brightness.
      row_scales = [1.0, one.brightness, one.brightness]
      column_scales = [1.0, other.brightness, other.brightness]
      for a in 0..unknowns_each {
        for b in 0..unknowns_each {
          (row, column) = (unknowns_each * i + a, unknowns_each * j + b)
          if column <= row {
            @curvature[row][column] += row_scales[a] * column_scales[b] * sums[a][b].sum()
          }
        }
      }
    }
  }
}

// Returns the stripes that a source of brightness 1 `there` would paint `here`. They're a cosine at
// the middle of the band, under an envelope, so this takes no longer with more channels.
inline fn overlap(band: Band, here: Fringe, there: Fringe) -> Stripe {
  (wave, rate) = (here.carrier * there.carrier.conjugate(), tau * band.middle)
  outline = envelope(band, here, there)
  Stripe {
    level: wave.re * outline.level,
    slope: wave.re * outline.slope - wave.im * outline.level * rate,
    bend: wave.re * (outline.bend - outline.level * (rate * rate))
      - wave.im * outline.slope * (2.0 * rate),
  }
}

// For n channels it's the Dirichlet kernel, sin nx / sin x, where x is how far half of a channel's
// width turns between the two delays. No two on the map are 16 lags apart, so x is less than π.
inline fn envelope(band: Band, here: Fringe, there: Fringe) -> Stripe {
  (n, rate) = (F64(band.channels), pi * band.spacing)
  once = here.half_channel * there.half_channel.conjugate()
  n_times = here.half_band * there.half_band.conjugate()
  cosecant = Lanes.filled_by(k => 1.0 / once.im.items[k])
  level = n_times.im * cosecant
  slope = (n_times.re * n - level * once.re) * cosecant
  bend = level * (1.0 - n * n) - slope * once.re * cosecant * 2.0

  // Near its top those quotients lose their digits, but there it's a parabola.
  (x, top_bend) = (once.im, n * (1.0 - n * n) / 3.0)
  Stripe {
    level: if_tiny(x * n, (1.0 + x * x * (top_bend / n / 2.0)) * n, level),
    slope: if_tiny(x * n, x * top_bend, slope) * rate,
    bend: if_tiny(x * n, Lanes.filled_by(_ => top_bend), bend) * (rate * rate),
  }
}

inline fn if_tiny(angle: Lanes, near: Lanes, far: Lanes) -> Lanes {
  Lanes.filled_by(k => if angle.items[k].abs() < 1e-3 { near.items[k] } else { far.items[k] })
}
