// All that an observation measured, for cleaning to work on. It holds nothing of what was planted.
import math
import ./imaging { Image, PixelsPerArcminute }
import ./painting { Measurement, Painter }

// The channels' `frequencies` are evenly spaced. There's a measurement for each pair in each
// snapshot. `noise_level` is that of their map, before it's scaled.
pub data Spectra { frequencies: List<F64>, measurements: List<Measurement>, noise_level: F64 }
  where frequencies.size >= 2

// Returns the map, unscaled. It's the same on any number of threads.
pub fn Spectra.map(self, scale: PixelsPerArcminute, threads: Size) -> Image {
  painter = Painter.new(scale, @frequencies)
  var canvas = painter.blank_canvas()
  canvas.variance = @noise_level * @noise_level
  painter.paint(edit canvas, threads, @measurements.size, i => @measurements[i])

  var total = painter.blank_total(1.0 + @strength())
  total.add(canvas)
  painter.image(total)
}

// How bright their map shows a point source that gives each channel a strength of 1.
pub fn Spectra.gain(self) -> F64 { F64(@measurements.size) * F64(@frequencies.size) }

// No pixel is further from zero than this.
fn Spectra.strength(self) -> F64 {
  math.sum_of(@measurements, measurement => {
    math.sum_of(measurement.visibilities, visibility => visibility.re.abs() + visibility.im.abs())
  })
}
