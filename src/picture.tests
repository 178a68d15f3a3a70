test "zooming blends between the map's pixels, right to the edge" {
  image = Image.drawn_by(1, position => 3.0 * position.east + 300.0 * position.north)
  (y, x) = (each(0, 1, 95, 192), each(0, 2, 192))
  expect zoomed(image, y, x).is_near(F64(96 - x) + 100.0 * F64(96 - y), 1e-9)
}

test "a brighter pixel never has a darker shade, and none looks like a ring" {
  shades = List.filled_by(301, i => shade(F64(i - 200) / 100.0))
  expect shades.is_sorted() and shades[0] == 0 and shades[300] == ring - 1
}

test "the palette runs from the ramp's first color to its last, and then has the ring's" {
  colors = palette()
  expect colors[0] == ramp[0] and colors[254] == ramp[5] and colors[ring] == ring_color
}
