// Draws the map in color, with a ring around each place where a source was planted.
import ./imaging { Image }
import ./png { Color }
import ./sky { Source }

const zoom = 3

// The shades run evenly through these colors, and the palette's last entry is for the rings.
const ramp: List<Color> = [
  [0, 0, 8],
  [60, 15, 110],
  [165, 45, 110],
  [240, 110, 40],
  [250, 200, 60],
  [255, 255, 230],
]

const shade_count = 255
const ring: u8 = shade_count
const ring_color: Color = [120, 220, 255]
const ring_arcminutes = 3.5

// Shades are even in brightness up to about `knee`, and in its logarithm above that, so that the
// noise and sidelobes show beside the sources. They begin below 0, since sidelobes swing both ways.
const knee = 0.15
const darkest = -0.04

pub fn draw(image: Image, sources: [Source]) -> List<u8> {
  side = zoom * (image.side() - 1) + 1
  half_pixel = 0.5 / F64(zoom * image.scale)
  pixels = List.filled_by(side * side, at => {
    (y, x) = (at / side, at % side)
    position = image.position(F64(y) / F64(zoom), F64(x) / F64(zoom))
    is_on_ring = sources.any(
      source => position.distance_to(source.position).is_near(ring_arcminutes, half_pixel)
    )
    if is_on_ring { ring } else { shade(zoomed(image, y, x)) }
  })

  png.encode(side, palette(), pixels)
}

// Blends the four pixels of the map that are around a pixel of the picture.
fn zoomed(image: Image, y: Size, x: Size) -> F64 {
  (top, bottom, left, right) = (y / zoom, y.ceil_div(zoom), x / zoom, x.ceil_div(zoom))
  (down, across) = (F64(y % zoom) / F64(zoom), F64(x % zoom) / F64(zoom))
  upper = blend(image.at(top, left), image.at(top, right), across)
  lower = blend(image.at(bottom, left), image.at(bottom, right), across)
  blend(upper, lower, down)
}

fn blend(from: F64, to: F64, share: F64) -> F64 { from + share * (to - from) }

fn shade(brightness: F64) -> u8 {
  share = (stretch(brightness) - stretch(darkest)) / (stretch(1.0) - stretch(darkest))
  u8((share * F64(shade_count - 1)).round().to_int_clamped(0, shade_count - 1))
}

fn stretch(brightness: F64) -> F64 { (brightness / knee).asinh() }

fn palette() -> List<Color> {
  var colors = List.filled_by(shade_count, index => {
    (stops, steps) = (index * (ramp.size - 1), shade_count - 1)
    (from, to) = (ramp[stops / steps], ramp[stops.ceil_div(steps)])
    var color = from
    for k in 0..3 {
      color[k] = u8(from[k] + (Int(to[k]) - from[k]) * (stops % steps) / steps)
    }

    color
  })

  colors.push(ring_color)
  colors
}
