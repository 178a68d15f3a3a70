const meters_per_sample = 0.599584916

fn one_antenna_at(east: F64, north: F64) -> Telescope {
  Telescope { antennas: [Antenna { east, north }] }
}

fn delay_meters(telescope: Telescope, hours: F64, position: Position) -> F64 {
  meters_per_sample * delay(telescope.places(hours)[0], position.direction())
}

test "a dozen antennas make 66 pairs" {
  expect Telescope.new(12).pairs().size == 66
  expect Telescope.new(2).pairs() == [Pair { first: 0, second: 1 }]
}

// At its highest the field is 65 - 50 = 15 degrees north of overhead, and sin 15° is 0.258819.
test "an antenna that's nearer to the field hears it first" {
  expect delay_meters(one_antenna_at(0.0, 100.0), 0.0, field_center).is_near(-25.8819, 0.001)
  expect delay_meters(one_antenna_at(100.0, 0.0), 0.0, field_center).is_near(0.0, 0.001)

  // Six hours earlier it's in the east, and cos 65° is 0.422618.
  expect delay_meters(one_antenna_at(100.0, 0.0), -6.0, field_center).is_near(-42.2618, 0.001)
}

// Half a degree is 0.0087266 radians, and sin 15.5° is 0.267238.
test "east and north on the sky are east and north on the ground" {
  to_east = Position { east: 30.0, north: 0.0 }
  to_north = Position { east: 0.0, north: 30.0 }
  expect delay_meters(one_antenna_at(100.0, 0.0), 0.0, to_east).is_near(-0.87266, 0.001)
  expect delay_meters(one_antenna_at(0.0, 100.0), 0.0, to_north).is_near(-26.7238, 0.001)
}

test "the Earth's turning never stretches a baseline, and none is longer than the longest delay" {
  telescope = Telescope.new(each(2, 12, 40))
  places = telescope.places(F64(each(-6, -1, 0, 4)))
  for pair in telescope.pairs() {
    baseline = places[pair.second] - places[pair.first]
    samples = baseline.length()
    expect (samples * meters_per_sample).is_near(telescope.baseline_meters(pair), 0.001)
    expect 0.0 < samples < F64(longest_delay)
  }
}

// A wavelength of 0.21038 m over 250 m is 2.893 arcminutes.
test "the resolution comes from the longest baseline" {
  antennas = [0.0, 250.0, 40.0].map(east => Antenna { east, north: 0.0 })
  expect Telescope { antennas }.resolution().is_near(2.893, 0.001)
}
