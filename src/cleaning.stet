// Cleans the sidelobes from a map, by fitting point sources to the spectra and taking them away. It
// has the spectra and nothing else, so it can't know what was planted.
import ./fitting
import ./fringes { Detection }
import ./imaging { Image, PixelsPerArcminute }
import ./peaks { Peak }
import ./spectra { Spectra }

// Cleaning goes no deeper than this share of the uncleaned map's brightest pixel.
const floor = 0.005

pub type Limit = Int where it >= 1
pub type Stop = noise | floor | limit

// The detections are in the order that they were made, and the leftover is unscaled. A detection's
// brightness times `gain` is its height on that map.
pub data Cleaning { detections: List<Detection>, leftover: Image, gain: F64, stop: Stop }

// It's scaled so that the brightest detection is 1. That one is first, and of ties the earlier.
pub data CleanedMap { image: Image, detections: List<Peak>, stop: Stop }

pub fn clean(measured: Spectra, scale: PixelsPerArcminute, limit: Limit) -> Cleaning {
  // Each round makes one detection, and there are no more rounds than the limit.
  claim fitting.adjust.calls.size == result.detections.size <= limit
  claim result.has_true_reason(measured.map(scale), limit)

  // The leftover is that of the very detections that it comes with.
  claim identical(
    result.leftover,
    if result.detections.is_empty() {
      measured.map(scale)
    } else {
      fringes.subtracted(measured, result.detections).map(scale)
    },
  )

  var detections = List<Detection>(), leftover = measured.map(scale)
  uncleaned = peaks.brightest_pixel(leftover).brightness
  loop {
    brightest = peaks.brightest_pixel(leftover)
    is_full = detections.size >= limit
    if reason_to_stop(brightest, leftover.noise_level, uncleaned, is_full) is some(stop) {
      return Cleaning { detections, leftover, gain: measured.gain(), stop }
    }

    detections.push(Detection {
      position: brightest.position,
      brightness: brightest.brightness / measured.gain(),
    })

    detections = fitting.adjust(measured, detections)
    leftover = fringes.subtracted(measured, detections).map(scale)
  }
}

// Whether its reason is the first of the three that applies.
spec fn Cleaning.has_true_reason(self, uncleaned: Image, limit: Int) -> Bool {
  left = peaks.brightest_pixel(@leftover).brightness
  is_noise = left < 5.0 * @leftover.noise_level
  is_under_floor = left < 0.005 * peaks.brightest_pixel(uncleaned).brightness
  match @stop {
    :noise => is_noise
    :floor => is_under_floor and not is_noise
    :limit => @detections.size == limit and not is_under_floor and not is_noise
  }
}

fn reason_to_stop(brightest: Peak, noise_level: F64, uncleaned: F64, is_full: Bool) -> Stop? {
  if brightest.is_too_faint(noise_level) { return :noise }
  if brightest.brightness < floor * uncleaned { return :floor }
  if is_full { :limit } else { none }
}

// Puts each detection back on the leftover, as a round spot with no sidelobes.
pub fn Cleaning.restored(self, resolution: F64) -> CleanedMap {
  brightest = @detections.map(detection => detection.brightness).max() else {
    var uncleaned = @leftover
    uncleaned.normalize()
    return CleanedMap { image: uncleaned, detections: [], stop: @stop }
  }

  // The first detection made the fit better than having no light at all, so `brightest` isn't zero.
  detections = @detections
    .map(found => Peak { position: found.position, brightness: found.brightness / brightest })
    .sorted_by(found => -found.brightness)
  unit = brightest * @gain
  image = Image.filled_by(@leftover.scale, @leftover.noise_level / unit, (row, column) => {
    here = @leftover.position(F64(row), F64(column))
    var pixel = @leftover.at(row, column) / unit
    for found in detections {
      pixel += found.brightness * gaussian(here.distance_to(found.position) / resolution)
    }

    pixel
  })

  CleanedMap { image, detections, stop: @stop }
}

// It's 1 high, and 1 wide at half of its height.
fn gaussian(distance: F64) -> F64 { (4.0 * 0.5.ln() * distance * distance).exp() }
