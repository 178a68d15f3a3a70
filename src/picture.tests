import ./imaging { image_drawn_by }
import ./peaks { Peak }
import ./sky { source_at }
import ./telescope

// The plain version, which works out each pixel by itself.
fn plain_pixels(image: Image, sources: [Source]) -> List<u8> {
  half_pixel = 0.5 / F64(zoom * image.scale)
  List.filled_by(side(image) * side(image), at => {
    (y, x) = (at / side(image), at % side(image))
    position = image.position(F64(y) / F64(zoom), F64(x) / F64(zoom))
    is_on_ring = sources.any(
      source => position.distance_to(source.position).is_near(ring_arcminutes, half_pixel)
    )
    if is_on_ring { ring } else { shade(zoomed(image, y, x)) }
  })
}

// Blends the four pixels of the map that are around a pixel of the picture.
fn zoomed(image: Image, y: Size, x: Size) -> F64 {
  (top, bottom, left, right) = (y / zoom, y.ceil_div(zoom), x / zoom, x.ceil_div(zoom))
  (down, across) = (F64(y % zoom) / F64(zoom), F64(x % zoom) / F64(zoom))
  upper = blend(image.at(top, left), image.at(top, right), across)
  lower = blend(image.at(bottom, left), image.at(bottom, right), across)
  blend(upper, lower, down)
}

test "the pixels are the plain version's, even where a ring crosses the edge" (
  east: i8,
  north: i8,
) {
  image =
    image_drawn_by(1, position => (position.east * position.north / F64(Int(east) + 200)).sin())
  sources = [
    source_at(F64(east) / 4.3, F64(north) / 4.3),
    source_at(30.0, -30.0),
    source_at(-30.0, 0.0),
  ]
  expect pixels(image, sources) == plain_pixels(image, sources)
}

test "zooming blends between the map's pixels, right to the edge" {
  image = image_drawn_by(1, position => 3.0 * position.east + 300.0 * position.north)
  (y, x) = (each(0, 1, 95, 192), each(0, 2, 192))
  expect zoomed_line(image, y)[x].is_near(F64(96 - x) + 100.0 * F64(96 - y), 1e-9)
}

test "a brighter pixel never has a darker shade, and none looks like a ring" {
  shades = List.filled_by(301, i => shade(F64(i - 200) / 100.0))
  expect shades.is_sorted() and shades[0] == 0 and shades[300] == ring - 1
}

test "the palette runs from the ramp's first color to its last, and then has the ring's" {
  colors = palette()
  expect colors[0] == ramp[0] and colors[254] == ramp[5] and colors[ring] == ring_color
}

// Returns the shades of a cleaned map's pixels that have these brightnesses.
fn cleaned_shades(detections: [F64], noise_level: F64, brightnesses: [F64]) -> List<u8> {
  image = brightened(CleanedMap {
    image: Image.filled_by(1, noise_level, (_, column) => brightnesses[column % brightnesses.size]),
    detections: detections.map(brightness => Peak { position: telescope.field_center, brightness }),
    stop: :noise,
  })

  image.row(0)[..brightnesses.size].map(pixel => shade(pixel))
}

test "the faintest detection is at least halfway up the shades, on a dark sky" {
  faintest = each(0.0001, 0.01, 0.24, 0.4)
  shades =
    cleaned_shades([1.0, faintest, 0.0], 1e-5, [-1.0, 0.0, faintest, 2.0 * faintest, 1.0, 1.5])
  expect shades[..2] == [0, shade(0.0)]
    and 127 < shades[2] < shades[3]
    and shades[4..] == [254, 254]
}

test "a detection that's lost in the noise doesn't make the noise bright" {
  expect cleaned_shades([1.0, 1e-9], 0.001, [0.001])[0] < 64
}

test "a fainter detection is shaded as if at 5 times the noise level, and one of zero has no say" {
  pixels = [0.001, 0.004, 0.0390625, 0.1, 0.6]
  expect cleaned_shades([1.0, each(1e-9, 0.03)], 0.0078125, pixels)
    == cleaned_shades([1.0, 0.0390625], 0.0078125, pixels)
  expect cleaned_shades([1.0, 0.1, 0.0], 0.001, pixels) == cleaned_shades([1.0, 0.1], 0.001, pixels)
}

test "with no detections, the cleaned map is shaded as usual" {
  expect cleaned_shades([], 0.21, [0.1, 0.5]) == [shade(0.1), shade(0.5)]
}
