// The plain version of what detections give the spectra, for the tests of cleaning. It works out
// each channel of each measurement by itself.
import random
import ./fringes { Detection }
import ./painting { Measurement }
import ./spectra { Spectra }
import ./spectrum { Complex, Spectrometer }
import ./telescope { Position, Telescope, delay, oscillator }

pub fn point(east: F64, north: F64, brightness: F64) -> Detection {
  Detection { position: Position { east, north }, brightness }
}

// Each part of each visibility gets Gaussian noise, whose standard deviation is `noise`.
pub fn spectra_of(
  sky: [Detection],
  antennas: Size = 6,
  snapshots: Size = 3,
  lags: Size = 16,
  noise: F64 = 0.0,
  seed: u64 = 1,
) -> Spectra {
  (array, frequencies) = (Telescope.new(antennas), Spectrometer.new(lags).frequencies)
  var measurements = List<Measurement>(), rng = random.new(seed)
  for snapshot in 0..snapshots {
    places = array.places(12.0 * F64(snapshot) / F64(snapshots) - 5.0)
    for pair in array.pairs() {
      var visibilities = List<Complex>()
      for _ in frequencies {
        visibilities.push(Complex { re: noise * rng.normal(), im: noise * rng.normal() })
      }

      baseline = places[pair.second] - places[pair.first]
      measurements.push(Measurement { baseline, visibilities })
    }
  }

  noise_level = noise * F64(measurements.size * frequencies.size).sqrt()
  with_added(Spectra { frequencies, measurements, noise_level }, sky, 1.0)
}

pub fn plain_subtracted(measured: Spectra, detections: [Detection]) -> Spectra {
  with_added(measured, detections, -1.0)
}

fn with_added(take measured: Spectra, detections: [Detection], sign: F64) -> Spectra {
  for edit measurement in measured.measurements {
    for detection in detections {
      late = delay(measurement.baseline, detection.position.direction())
      for channel, edit visibility in measurement.visibilities {
        turn = Complex.turned(-(oscillator + measured.frequencies[channel]) * late)
        visibility.re += sign * detection.brightness * turn.re
        visibility.im += sign * detection.brightness * turn.im
      }
    }
  }

  measured
}

// Half of the sum of the squares of what the detections leave.
pub fn plain_misfit(measured: Spectra, detections: [Detection]) -> F64 {
  var sum = 0.0
  for measurement in plain_subtracted(measured, detections).measurements {
    for left in measurement.visibilities { sum += left.re * left.re + left.im * left.im }
  }

  sum / 2.0
}

// Unknowns are numbered as a Misfit's are.
pub fn nudged(detections: [Detection], unknown: Size, change: F64) -> List<Detection> {
  var moved = copy detections
  edit detection = moved[unknown / 3]
  match unknown % 3 {
    0 => detection.brightness += change
    1 => detection.position.east += change
    else => detection.position.north += change
  }

  moved
}
