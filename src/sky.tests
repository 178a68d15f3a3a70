fn invented(count: Size, seed: Int) -> List<Source> {
  var rng = random.new(seed)
  invent(count, edit rng)
}

test "five invented sources are well apart" (seed: Int) {
  sources = invented(5, seed)
  for i, source in sources {
    expect clearance(source.position, sources[..i]) >= wanted_separation
  }
}

test "a sky of any size has all its sources in the field, fading from 1" {
  count = each(0, 1, 2, 60)
  sources = invented(count, 7)
  expect sources.size == count
  for i, source in sources {
    expect source.position.east.abs() <= reach and source.position.north.abs() <= reach
    expect if i == 0 {
      source.brightness == 1.0
    } else {
      0.4 <= source.brightness < sources[i - 1].brightness
    }
  }
}

test "a sky of 20,000 sources is invented within a test's time" {
  set_time_limit(60s)
  expect invented(20_000, 1).size == 20_000
}

test "the seed chooses the sky" {
  expect invented(3, 1) == invented(3, 1)
  expect invented(3, 1) != invented(3, 2)
}

test "a source is read from its offsets and its brightness" {
  expect Source.read("-30,2.5,0.5")
    == Source { position: Position { east: -30.0, north: 2.5 }, brightness: 0.5 }
}

test "a source that's malformed, outside the field or dark is refused" {
  text = each(
    "",
    "1,2",
    "1,2,3,4",
    "a,2,3",
    "30.1,0,1",
    "0,-31,1",
    "0,0,0",
    "0,0,-1",
    "nan,0,1",
    "0,0,inf",
    "0,0,1e999",
  )
  expect Source.read(text) is none
}
