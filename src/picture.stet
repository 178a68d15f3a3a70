// Draws the map in color, with a ring around each place where a source was planted.
import cpu/simd512
import ./cleaning { CleanedMap }
import ./imaging { Image, half_width }
import ./peaks { least_signal_to_noise }
import ./png { Color }
import ./sky { Source }

const zoom = 3

// The shades run evenly through these colors, and the palette's last entry is for the rings.
const ramp: List<Color> = [
  [0, 0, 8],
  [60, 15, 110],
  [165, 45, 110],
  [240, 110, 40],
  [250, 200, 60],
  [255, 255, 230],
]

const shade_count = 255
const ring: u8 = shade_count
const ring_color: Color = [120, 220, 255]
const ring_arcminutes = 3.5

// Shades are even in brightness up to about `knee`, and in its logarithm above that, so that the
// noise and sidelobes show beside the sources. They begin below 0, since sidelobes swing both ways.
const knee = 0.15
const darkest = -0.04

// This brightness is plain to see, since its shade is just over halfway up the ramp.
const plain = 0.25

pub fn draw(image: Image, sources: [Source]) -> List<u8> {
  png.encode(side(image), palette(), pixels(image, sources))
}

// The left half is what `draw` draws, and the right half is the cleaned map.
pub fn draw_both(image: Image, cleaned: CleanedMap, sources: [Source]) -> List<u8> {
  require cleaned.image.scale == image.scale

  (left, right) = (pixels(image, sources), pixels(brightened(cleaned), sources))
  var both = List<u8>()
  for y in 0..side(image) {
    both.extend(left.chunk(y, side(image)))
    both.extend(right.chunk(y, side(image)))
  }

  png.encode(2 * side(image), palette(), both)
}

// Raises the faintest detection to `plain`, and all that's below it in proportion. Above it, a
// power law leads up to 1. It never raises the noise as far, which would hide the detections.
fn brightened(cleaned: CleanedMap) -> Image {
  image = cleaned.image
  lit = cleaned.detections.map(found => found.brightness).filter(brightness => brightness > 0.0)
  faintest = max(lit.min() else 1.0, least_signal_to_noise * image.noise_level)
  if faintest >= plain { return image }
  power = plain.ln() / faintest.ln()
  Image.filled_by(image.scale, image.noise_level * plain / faintest, (row, column) => {
    pixel = image.at(row, column)
    if pixel < faintest { pixel * plain / faintest } else { pixel.pow(power) }
  })
}

fn side(image: Image) -> Size { zoom * (image.side() - 1) + 1 }

fn pixels(image: Image, sources: [Source]) -> List<u8> {
  var all = List.filled(side(image) * side(image), u8(0))
  all.parallel_chunks(side(image), (start, edit line) => {
    y = start / line.size
    shade_line(zoomed_line(image, y), edit line)
    for source in sources { draw_ring(image, source, y, edit line) }
  })

  all
}

// Each pixel of the picture blends the four pixels of the map that are around it.
fn zoomed_line(image: Image, y: Size) -> List<F64> {
  (upper, lower) = (image.row(y / zoom), image.row(y.ceil_div(zoom)))
  down = F64(y % zoom) / F64(zoom)
  var line = List.filled(side(image), 0.0)
  for left in 0..upper.size {
    for step in 0..min(zoom, line.size - zoom * left) {
      (right, across) = (left + Int(step > 0), F64(step) / F64(zoom))
      line[zoom * left + step] = blend(
        blend(upper[left], upper[right], across),
        blend(lower[left], lower[right], across),
        down,
      )
    }
  }

  line
}

simd fn shade_line(brightness: [F64], edit line: [u8]) {
  require brightness.size == line.size

  simd512.enable()
  for x, edit pixel in line { pixel = shade(brightness[x]) }
}

// Only the pixels in a square around the ring are tried.
fn draw_ring(image: Image, source: Source, y: Size, edit line: [u8]) {
  half_pixel = 0.5 / F64(zoom * image.scale)
  reach = ring_arcminutes + 2.0 * half_pixel
  row = F64(y) / F64(zoom)
  if not image.position(row, 0.0).north.is_near(source.position.north, reach) { return }
  from_edge = F64(half_width) - source.position.east
  first = ((from_edge - reach) * F64(zoom * image.scale)).to_int_clamped(0, line.size)
  last = ((from_edge + reach) * F64(zoom * image.scale)).to_int_clamped(0, line.size - 1)
  for x in first..=last {
    distance = image.position(row, F64(x) / F64(zoom)).distance_to(source.position)
    if distance.is_near(ring_arcminutes, half_pixel) { line[x] = ring }
  }
}

fn blend(from: F64, to: F64, share: F64) -> F64 { from + share * (to - from) }

inline fn shade(brightness: F64) -> u8 {
  share = (stretch(brightness) - stretch(darkest)) / (stretch(1.0) - stretch(darkest))
  u8((share * F64(shade_count - 1)).round().to_int_clamped(0, shade_count - 1))
}

inline fn stretch(brightness: F64) -> F64 { (brightness / knee).asinh() }

fn palette() -> List<Color> {
  var colors = List.filled_by(shade_count, index => {
    (stops, steps) = (index * (ramp.size - 1), shade_count - 1)
    (from, to) = (ramp[stops / steps], ramp[stops.ceil_div(steps)])
    var color = from
    for k in 0..3 {
      color[k] = u8(from[k] + (Int(to[k]) - from[k]) * (stops % steps) / steps)
    }

    color
  })

  colors.push(ring_color)
  colors
}
