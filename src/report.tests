import ./telescope { Position }

fn spot_at(east: F64, north: F64) -> Image {
  Image.drawn_by(4, position => if position == (Position { east, north }) { 1.0 } else { -0.1 })
}

test "a spot is drawn beside its own ticks" {
  lines = map(spot_at(20.0, -10.0)).lines().map(line => "{line}")
  drawn = lines[2..].filter(line => line.contains("@"))
  expect drawn == [" -10' |{" ".repeat(12)}@{" ".repeat(52)}|"]
  expect lines[lines.size - 1].find_bytes(" 20'") == 17  // The 0 is under the spot.
}

test "a spot on any pixel is drawn in exactly one character" {
  spot = spot_at(F64(each(-128, -2, 1, 2, 128)) / 4.0, F64(each(-128, -4, 3, 4, 128)) / 4.0)
  expect map(spot).count("@") == 2  // The other is in the legend.
}

test "the findings own up to a source that wasn't found" {
  sources = [
    Source { position: Position { east: 9.0, north: 9.0 }, brightness: 1.0 },
    Source { position: Position { east: -3.0, north: 4.5 }, brightness: 4.0 },
  ]
  expect findings(spot_at(-3.0, 4.0), sources, 2.0) == """
    The brightest peaks        What was planted
       east   north  bright       east   north  bright   off by
      -3.00    4.00    1.00      -3.00    4.50    1.00    0.50'
      (not found)                 9.00    9.00    0.25

    Found 1 of 2 sources to within the resolution.

    """
}
