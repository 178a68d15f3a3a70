// All that an observation measured, for cleaning to work on. It holds nothing of what was planted.
import math
import parallel
import ./imaging { Image, PixelsPerArcminute }
import ./painting { Measurement, Painter }

// The measurements are always painted in this many parts, so that they round alike on any number of
// threads.
const part_count = 16

// The channels' `frequencies` are evenly spaced. There's a measurement for each pair in each
// snapshot. `noise_level` is that of their map, before it's scaled.
pub data Spectra { frequencies: List<F64>, measurements: List<Measurement>, noise_level: F64 }
  where frequencies.size >= 2

// Returns the map, unscaled. It's the same on any number of threads.
pub fn Spectra.map(self, scale: PixelsPerArcminute) -> Image {
  painter = Painter.new(scale, @frequencies)
  var canvases = parallel.filled_by(part_count, part => {
    (first, end) =
      (@measurements.size * part / part_count, @measurements.size * (part + 1) / part_count)
    var canvas = painter.blank_canvas()
    painter.paint(edit canvas, 1, end - first, i => @measurements[first + i])
    canvas
  })

  // A total's variance is the sum of its canvases'. Only the whole map's is known here, and not
  // each part's, so one canvas carries all of it.
  canvases[0].variance = @noise_level * @noise_level
  var total = painter.blank_total(1.0 + @strength())
  for canvas in canvases { total.add(canvas) }
  painter.image(total)
}

// How bright their map shows a point source that gives each channel a strength of 1.
pub fn Spectra.gain(self) -> F64 { F64(@measurements.size) * F64(@frequencies.size) }

// No pixel is further from zero than this.
fn Spectra.strength(self) -> F64 {
  math.sum_of(@measurements, measurement => {
    math.sum_of(measurement.visibilities, visibility => visibility.re.abs() + visibility.im.abs())
  })
}
