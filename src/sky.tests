pub fn source_at(east: F64, north: F64, brightness: F64 = 1.0) -> Source {
  Source { position: Position { east, north }, brightness }
}

fn invented(count: Size, seed: Int) -> List<Source> {
  var rng = random.new(seed)
  invent(count, edit rng)
}

fn plain_clearance(place: Position, others: [Source]) -> F64 {
  var least = F64.infinity()
  for other in others { least = min(least, place.distance_to(other.position)) }
  least
}

// Whole arcminutes make many places that are equally far east.
fn rounded_place(edit rng: random.Rng) -> Position {
  place = random_place(edit rng)
  Position { ..place, east: place.east.round() }
}

test "a place's clearance is the plain version's" (count: u8, seed: Int, has_ties: Bool) {
  var rng = random.new(seed), sources = List<Source>(), taken = Places {}
  for _ in 0..count {
    position = if has_ties { rounded_place(edit rng) } else { random_place(edit rng) }
    expect taken.clearance(position) == plain_clearance(position, sources)
    taken.add(position)
    sources.push(Source { position, brightness: 1.0 })
  }
}

test "five invented sources are well apart" (seed: Int) {
  sources = invented(5, seed)
  for i, source in sources {
    expect plain_clearance(source.position, sources[..i]) >= wanted_separation
  }
}

test "a sky of any size has all its sources in the field, fading from 1" {
  count = each(0, 1, 2, 60)
  sources = invented(count, 7)
  expect sources.size == count
  for i, source in sources {
    expect source.position.east.abs() <= reach and source.position.north.abs() <= reach
    expect if i == 0 {
      source.brightness == 1.0
    } else {
      0.4 <= source.brightness < sources[i - 1].brightness
    }
  }
}

test "a sky of 20,000 sources is invented within a test's time" {
  set_time_limit(60s)
  expect invented(20_000, 1).size == 20_000
}

test "the seed chooses the sky" {
  expect invented(3, 1) == invented(3, 1)
  expect invented(3, 1) != invented(3, 2)
}

test "a source is read from its offsets and its brightness" {
  expect Source.read("-30,2.5,0.5")
    == Source { position: Position { east: -30.0, north: 2.5 }, brightness: 0.5 }
}

test "a source that's malformed, outside the field or dark is refused" {
  text = each(
    "",
    "1,2",
    "1,2,3,4",
    "a,2,3",
    "30.1,0,1",
    "0,-31,1",
    "0,0,0",
    "0,0,-1",
    "nan,0,1",
    "0,0,inf",
    "0,0,1e999",
  )
  expect Source.read(text) is none
}
