// The point sources that are planted in the field.
import random
import ./telescope { Position }

// How far from the middle a source can be, east or west and north or south, in arcminutes.
pub const reach = 30.0

const invented_reach = 25.0
const wanted_separation = 14.0
const placement_tries = 100
const faintest_invented = 0.4

// Brightness is power at a receiver, in the same unit as the receiver's noise.
pub data Source { position: Position, brightness: F64 }

Source is Shown {
  fn text(self) -> Text { "{@position.east},{@position.north},{@brightness}" }
}

pub Source is FromText {
  misfit = "must be EAST,NORTH,BRIGHTNESS, with each offset from -30 to 30 and a brightness above 0"

  fn read(text: Str) -> Source? {
    [some(east), some(north), some(brightness)] =
      text.split(',').map(part => part.to_float()) else return none
    is_in_field = east.abs() <= reach and north.abs() <= reach
    if not (is_in_field and brightness > 0.0 and brightness.is_finite()) { return none }
    Source { position: Position { east, north }, brightness }
  }
}

// Returns sources at random places, the first of brightness 1 and each later one fainter.
pub fn invent(count: Size, edit rng: random.Rng) -> List<Source> {
  var sources = List<Source>(), taken = Places {}
  for i in 0..count {
    position = clear_place(taken, edit rng)
    taken.add(position)
    fading = if i == 0 { 0.0 } else { F64(i) / F64(count - 1) }
    sources.push(Source { position, brightness: faintest_invented.pow(fading) })
  }

  sources
}

// Returns a place that's well away from the others. In a crowded sky, it's the best that was tried.
fn clear_place(others: Places, edit rng: random.Rng) -> Position {
  var best = random_place(edit rng), most_room = others.clearance(best)
  for _ in 1..placement_tries {
    if most_room >= wanted_separation { break }
    candidate = random_place(edit rng)
    room = others.clearance(candidate)
    if room > most_room { (best, most_room) = (candidate, room) }
  }

  best
}

// They're in order, so that a search for the nearest can stop early.
type Places { west_to_east: List<Position> = [] }

fn Places.add(edit self, place: Position) { @west_to_east.insert(@count_west_of(place), place) }

fn Places.count_west_of(self, place: Position) -> Size {
  @west_to_east.partition_point(other => other.east < place.east)
}

// Returns the distance to the nearest.
fn Places.clearance(self, place: Position) -> F64 {
  split = @count_west_of(place)
  var least = F64.infinity()
  for other in @west_to_east[split..] {
    if other.east - place.east >= least { break }
    least = min(least, place.distance_to(other))
  }

  for other in reverse @west_to_east[..split] {
    if place.east - other.east >= least { break }
    least = min(least, place.distance_to(other))
  }

  least
}

fn random_place(edit rng: random.Rng) -> Position {
  east = invented_reach * (2.0 * rng.float() - 1.0)
  north = invented_reach * (2.0 * rng.float() - 1.0)
  Position { east, north }
}
