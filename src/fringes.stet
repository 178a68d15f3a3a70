// Works out a detection's share of the spectra, and takes it away.
//
// A point source gives every channel its brightness, turned back by the channel's frequency on the
// sky times the pair's delay. The channels are evenly spaced, so each is turned by the same step
// from the one before. Eight measurements are worked on at once, one in each lane.
import cpu/simd512
import ./lanes { ComplexLanes, Lanes, lane_count }
import ./painting { Measurement }
import ./spectra { Spectra }
import ./spectrum { Complex }
import ./telescope { Position, oscillator }

// A point source. `brightness` is the strength that it gives each channel of each measurement.
pub data Detection { position: Position, brightness: F64 }

// `middle` is the channels' mean frequency on the sky.
pub data Band { channels: Size, middle: F64, spacing: F64 }

// Up to eight measurements, with baselines `x`, `y` and `z`. `weight` is 1 in a lane that has one,
// and everything is 0 in the others.
pub data Bundle { weight: Lanes, x: Lanes, y: Lanes, z: Lanes, visibilities: List<ComplexLanes> }

// How a bundle's pairs see one place. Their delay turns the middle of the band by `carrier`, half
// of a channel's width by `half_channel`, and half of the band's by `half_band`. It grows by `east`
// and `north` for each arcminute. `carrier` is 0 in a lane that has no measurement.
pub data Fringe {
  carrier: ComplexLanes,
  half_channel: ComplexLanes,
  half_band: ComplexLanes,
  east: Lanes,
  north: Lanes,
}

// Returns the spectra, less the detections' share.
pub fn subtracted(measured: Spectra, detections: [Detection]) -> Spectra {
  band = Band.of(measured)
  var rest = measured
  rest.measurements.parallel_chunks(lane_count, (_, edit measurements) => {
    var bundle = Bundle.of(band, measurements)
    _ = bundle.subtract(band, detections)
    for k, edit measurement in measurements {
      for channel, left in bundle.visibilities {
        measurement.visibilities[channel] = Complex { re: left.re.items[k], im: left.im.items[k] }
      }
    }
  })

  rest
}

pub fn Band.of(measured: Spectra) -> Band {
  channels = measured.frequencies.size
  (lowest, highest) = (measured.frequencies[0], measured.frequencies[channels - 1])
  Band {
    channels,
    middle: oscillator + (lowest + highest) / 2.0,
    spacing: (highest - lowest) / F64(channels - 1),
  }
}

pub fn Bundle.of(band: Band, measurements: [Measurement]) -> Bundle {
  require measurements.size <= lane_count

  var bundle = Bundle {
    weight: Lanes {},
    x: Lanes {},
    y: Lanes {},
    z: Lanes {},
    visibilities: List.filled(band.channels, ComplexLanes {}),
  }

  for k, measurement in measurements {
    bundle.weight.items[k] = 1.0
    bundle.x.items[k] = measurement.baseline.x
    bundle.y.items[k] = measurement.baseline.y
    bundle.z.items[k] = measurement.baseline.z
    for channel, edit visibility in bundle.visibilities {
      visibility.re.items[k] = measurement.visibilities[channel].re
      visibility.im.items[k] = measurement.visibilities[channel].im
    }
  }

  bundle
}

// Takes away each detection's share, and returns their fringes.
pub simd fn Bundle.subtract(edit self, band: Band, detections: [Detection]) -> List<Fringe> {
  simd512.enable()
  var fringes = List<Fringe>()
  fringes.reserve(detections.size)
  for detection in detections {
    fringe = @fringe(band, detection.position)
    step = fringe.step().conjugate()
    var share = fringe.lowest().conjugate() * detection.brightness
    for edit visibility in @visibilities {
      visibility -= share
      share = share * step
    }

    fringes.push(fringe)
  }

  fringes
}

inline fn Bundle.fringe(self, band: Band, position: Position) -> Fringe {
  (toward, arcminute) = (position.direction(), (1.0 / 60.0).to_radians())
  delay = -(@x * toward.x + @y * toward.y + @z * toward.z)
  carrier = ComplexLanes.turned(delay * band.middle)
  Fringe {
    carrier: ComplexLanes { re: carrier.re * @weight, im: carrier.im * @weight },
    half_channel: ComplexLanes.turned(delay * (band.spacing / 2.0)),
    half_band: ComplexLanes.turned(delay * (F64(band.channels) * band.spacing / 2.0)),
    east: (@z * (toward.x / toward.z) - @x) * arcminute,
    north: (@z * (toward.y / toward.z) - @y) * arcminute,
  }
}

// How far the delay turns the lowest channel, and how much further it turns each later one.
pub inline fn Fringe.lowest(self) -> ComplexLanes {
  @carrier * @half_band.conjugate() * @half_channel
}

pub inline fn Fringe.step(self) -> ComplexLanes { @half_channel * @half_channel }
