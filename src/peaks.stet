// Finds the bright spots in a map, and only afterward compares them with what was planted.
import ./imaging { Image }
import ./sky { Source }
import ./telescope { Position }

// How many times the map's noise level a peak has to reach, to stand for a source.
pub const least_signal_to_noise = 5.0

// How many times as bright as a source a peak can be, and still stand for it.
const most_excess = 4.0

// `brightness` is that of its brightest pixel.
pub data Peak { position: Position, brightness: F64 }

pub fn Peak.is_too_faint(self, noise_level: F64) -> Bool {
  @brightness < least_signal_to_noise * noise_level
}

// What a peak is taken to be. A source is given by its index.
pub type Verdict = source(Int) | too_faint | noise_or_sidelobe

// What some peaks make of the planted sky. Each of `peaks` has its verdict, and `planted` has the
// peak that each source would have on a perfect map.
pub data Findings { peaks: List<Peak>, verdicts: List<Verdict>, planted: List<Peak> }

// How many of the sources a peak stands for.
pub fn Findings.count_found(self) -> Size { @verdicts.count(verdict => verdict is :source(_)) }

// Returns those of `planted` that no peak stands for.
pub fn Findings.not_found(self) -> List<Peak> {
  var missed = List<Peak>()
  for index, source in @planted {
    if not @verdicts.has(:source(index)) { missed.push(source) }
  }

  missed
}

// Returns up to `count` local maximums that are above zero, brightest first.
pub fn find(image: Image, count: Size) -> List<Peak> {
  var found = List<Peak>()
  for row in 1..image.side() - 1 {
    for column in 1..image.side() - 1 {
      if is_peak(image, row, column) { found.push(peak_near(image, row, column)) }
    }
  }

  found.sort_by(peak => -peak.brightness)
  found.truncate(count)
  found
}

// It may be on the edge. Of pixels that tie, it's the first in reading order.
pub fn brightest_pixel(image: Image) -> Peak {
  claim any pixel in image.pixels { identical(pixel, result.brightness) }
  claim every pixel in image.pixels { not pixel > result.brightness }

  var best: Size = 0
  for i, pixel in image.pixels {
    if pixel > image.pixels[best] { best = i }
  }

  Peak {
    position: image.position(F64(best / image.side()), F64(best % image.side())),
    brightness: image.pixels[best],
  }
}

// Lists one more peak than there are sources, to show how high the noise and sidelobes reach.
pub fn findings_in(image: Image, sources: [Source], resolution: F64) -> Findings {
  identify(find(image, sources.size + 1), sources, resolution, image.noise_level)
}

// Gives each peak its verdict. Of the sources within `resolution` that are bright enough, a peak
// stands for the nearest, then the brightest, then the first. A source that an earlier peak has
// taken is left out, so two that blur into one peak don't both count as found.
pub fn identify(found: [Peak], sources: [Source], resolution: F64, noise_level: F64) -> Findings {
  claim identical(result.peaks[..], found) and result.verdicts.size == found.size

  // A peak under 5 times the noise level stands for no source.
  claim every i, peak in found {
    if peak.brightness < 5.0 * noise_level { result.verdicts[i] is :too_faint }
  }

  // A peak never stands for a source under a quarter of its own brightness.
  claim every i, peak in found {
    if result.verdicts[i] is :source(index) {
      sources.map(source => source.brightness).max() is some(strongest)
        and 4.0 * (sources[index].brightness / strongest) >= peak.brightness
    }
  }

  planted = scaled_to_brightest(sources)
  var verdicts = List<Verdict>(), is_taken = List.filled(sources.size, false)
  for peak in found {
    invariant every i, verdict in verdicts {
      if verdict is :source(index) {
        0 <= index < sources.size and most_excess * planted[index].brightness >= found[i].brightness
      }
    }

    if peak.is_too_faint(noise_level) {
      verdicts.push(:too_faint)
      continue
    }

    distances = sources.map(source => peak.position.distance_to(source.position))
    nearest = List
      .filled_by(sources.size, i => i)
      .filter(i => not is_taken[i] and distances[i] <= resolution)
      .filter(i => most_excess * planted[i].brightness >= peak.brightness)
      .min_by(i => (distances[i], -sources[i].brightness))
    if nearest is some(i) {
      is_taken[i] = true
      verdicts.push(:source(i))
    } else {
      verdicts.push(:noise_or_sidelobe)
    }
  }

  Findings { peaks: found, verdicts, planted }
}

// Returns the peak that each source would have on a perfect map, where the brightest is 1.
fn scaled_to_brightest(sources: [Source]) -> List<Peak> {
  strongest = sources.map(source => source.brightness).max() else return []
  sources.map(source => Peak {
    position: source.position,
    brightness: source.brightness / strongest,
  })
}

// Of neighbors that tie, only the first in reading order is a peak.
fn is_peak(image: Image, row: Size, column: Size) -> Bool {
  here = image.at(row, column)
  for r in row - 1..=row + 1 {
    for c in column - 1..=column + 1 {
      there = image.at(r, c)
      if there > here or (there == here and (r, c) < (row, column)) { return false }
    }
  }

  here > 0.0
}

// Places the peak between pixels, by a parabola along each axis.
fn peak_near(image: Image, row: Size, column: Size) -> Peak {
  here = image.at(row, column)
  down = vertex(image.at(row - 1, column), here, image.at(row + 1, column))
  right = vertex(image.at(row, column - 1), here, image.at(row, column + 1))
  Peak { position: image.position(F64(row) + down, F64(column) + right), brightness: here }
}

// Returns where the parabola through three pixels is highest, from -1/2 to 1/2.
fn vertex(before: F64, middle: F64, after: F64) -> F64 {
  require before < middle and after <= middle

  (rise, fall) = (middle - before, middle - after)
  0.5 * (rise - fall) / (rise + fall)
}
