// Adjusts detections to the nearest least-squares fit to the spectra.
//
// It takes steps of Newton's method, damped as Levenberg did. A step is taken only if it's short
// and makes the fit better. Otherwise it's tried again with more damping.
import ./fringes { Detection }
import ./imaging { half_width }
import ./misfit { Misfit, unknowns_each }
import ./newton { Leeway }
import ./spectra { Spectra }
import ./telescope { Position }

const edge = F64(half_width)

// In arcminutes. It's a quarter of the finest stripe, so a step can't jump to another fit.
const longest_move = 0.5

const first_damping = 1e-6
const least_damping = 1e-14

// A smaller share of the misfit is lost in its rounding.
const least_fall = 1e-13

// Most fits take under ten tries. This ends one that the counts can't settle.
const most_tries = 2000

pub fn adjust(measured: Spectra, detections: [Detection]) -> List<Detection> {
  claim result.size == detections.size

  // The fit is never worse than it was.
  claim not Misfit.of(measured, result).value > Misfit.of(measured, detections).value

  var best = copy detections, here = Misfit.of(measured, detections), damping = first_damping
  for _ in 0..most_tries {
    invariant identical(here, Misfit.of(measured, best))
    invariant not here.value > Misfit.of(measured, detections).value

    stiffness = damping * measured.gain()
    if newton.step(here, leeways(best, stiffness)) is some(changes) and is_short(changes) {
      if newton.expected_fall(here, changes).abs() <= least_fall * here.value { break }
      tried = List.filled_by(best.size, i => moved(best[i], changes.chunk(i, unknowns_each)))
      there = Misfit.of(measured, tried)
      if there.value < here.value {
        (best, here) = (tried, there)
        damping = max(damping / 8.0, least_damping)
        continue
      }
    }

    damping *= 4.0
  }

  best
}

// They keep each detection on the map, with a brightness of zero or more.
fn leeways(detections: [Detection], stiffness: F64) -> List<Leeway> {
  // Moving a detection by an arcminute changes the spectra about as much as taking it away does.
  brightest = detections.map(detection => detection.brightness).max() else 0.0
  place_stiffness = stiffness * brightest * brightest

  var all = List<Leeway>()
  for detection in detections {
    all.push(Leeway { least: -detection.brightness, most: F64.infinity(), stiffness })
    for offset in [detection.position.east, detection.position.north] {
      // One with no light fits as well anywhere, so it stays where it is.
      (least, most) = if detection.brightness == 0.0 {
        (0.0, 0.0)
      } else {
        (-edge - offset, edge - offset)
      }

      all.push(Leeway { least, most, stiffness: place_stiffness })
    }
  }

  all
}

fn is_short(changes: [F64]) -> Bool {
  changes.chunks(unknowns_each).all(change => change[1].hypot(change[2]) <= longest_move)
}

// A change that ends at the edge can round to just beyond it.
fn moved(detection: Detection, change: [F64]) -> Detection {
  Detection {
    brightness: detection.brightness + change[0],
    position: Position {
      east: (detection.position.east + change[1]).clamp(-edge, edge),
      north: (detection.position.north + change[2]).clamp(-edge, edge),
    },
  }
}
