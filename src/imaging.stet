// Adds the pairs' spectra into a map, by back-projection.
//
// A pair can't tell apart directions that have the same delay. So how bright it finds a direction
// depends on that one number, and it paints the sky with stripes. The stripes of all the pairs, at
// all of the Earth's angles, add up only where there's a source. This module never sees the
// sources.
import parallel
import ./spectrum { Channel, Complex }
import ./telescope { Position, SkyVector, delay, field_center, oscillator }

// The map reaches this many arcminutes from its middle, a little further than any source.
pub const half_width = 32

// Stripes are tabulated at this many steps to a sample of delay, which is about 32 to a stripe.
const steps_per_sample = 90.0

pub type PixelsPerArcminute = Int where 1 <= it <= 4

// Rows run from north to south, and columns from east to west, as the sky looks from the ground.
pub type Image { pub readonly scale: PixelsPerArcminute, pub readonly pixels: List<F64> }

// What one pair measured in one snapshot.
pub data Measurement { baseline: SkyVector, channels: List<Channel> }

// A pair's brightness at each delay. The middle of the field is at step `middle`.
type Stripes { baseline: SkyVector, middle: Size, brightness: List<F64> }

pub fn Image.new(scale: PixelsPerArcminute) -> Image { Image.drawn_by(scale, _ => 0.0) }

pub fn Image.drawn_by(scale: PixelsPerArcminute, brightness: fn(Position) -> F64) -> Image {
  var image = Image { scale, pixels: [] }
  for row in 0..image.side() {
    for column in 0..image.side() {
      image.pixels.push(brightness(image.position(F64(row), F64(column))))
    }
  }

  image
}

pub fn Image.side(self) -> Size { 2 * half_width * @scale + 1 }

pub fn Image.at(self, row: Size, column: Size) -> F64 {
  require row < @side(), column < @side()

  @pixels[row * @side() + column]
}

// Rows and columns may be fractional.
pub fn Image.position(self, row: F64, column: F64) -> Position {
  Position {
    east: F64(half_width) - column / F64(@scale),
    north: F64(half_width) - row / F64(@scale),
  }
}

// Each pixel adds the pairs in order, so the map is the same on any number of threads.
pub fn Image.add(edit self, measurements: [Measurement]) {
  furthest = offset(@position(0.0, 0.0)).length()
  all_stripes = parallel.map(measurements, measurement => Stripes.new(measurement, furthest))
  grid = Image { scale: @scale, pixels: [] }
  @pixels.parallel_chunks(grid.side(), (start, edit line) => {
    row = F64(start / grid.side())
    offsets = List.filled_by(line.size, column => offset(grid.position(row, F64(column))))
    for stripes in all_stripes { stripes.paint(offsets, edit line) }
  })
}

// Scales the map so that its brightest pixel is 1. A map with no light in it is left as it is.
pub fn Image.normalize(edit self) {
  var brightest = 0.0
  for pixel in @pixels { brightest = max(brightest, pixel) }
  if brightest == 0.0 { return }
  for edit pixel in @pixels { pixel /= brightest }
}

// How a direction differs from the middle of the field. It includes the sky's curve.
fn offset(position: Position) -> SkyVector { position.direction() - field_center.direction() }

// Covers every offset up to the length `furthest`. At each delay it undoes the phase that a source
// there would have given each channel, and adds up the channels.
fn Stripes.new(measurement: Measurement, furthest: F64) -> Stripes {
  baseline = measurement.baseline
  reach = (baseline.length() * furthest * steps_per_sample).ceil().to_int()
    else panic("a baseline isn't finite")
  middle = reach + 1
  first_delay = delay(baseline, field_center.direction()) - F64(middle) / steps_per_sample
  var waves = measurement.channels.map(channel => {
    channel.visibility.times(Complex.turned((oscillator + channel.frequency) * first_delay))
  })

  turns = measurement.channels.map(
    channel => Complex.turned((oscillator + channel.frequency) / steps_per_sample)
  )
  var brightness = List.filled(2 * middle + 1, 0.0)
  for edit sum in brightness {
    for k, turn in turns {
      sum += waves[k].re
      waves[k] = waves[k].times(turn)
    }
  }

  Stripes { baseline, middle, brightness }
}

fn Stripes.paint(self, offsets: [SkyVector], edit line: [F64]) {
  require offsets.size == line.size

  for i, away in offsets {
    step = F64(@middle) + steps_per_sample * delay(@baseline, away)
    below = step.to_int(0, @brightness.size - 2) else panic("the stripes cover the whole map")
    (low, high) = (@brightness[below], @brightness[below + 1])
    line[i] += low + (step - F64(below)) * (high - low)
  }
}
