import ./sky
import ./telescope { Position, Telescope }

type ManyAntennas = Int where 2 <= it <= 40

test "every pair's lags reach past the delay of each corner of the field" (
  antennas: ManyAntennas,
  hours: i8,
) {
  array = Telescope.new(antennas)
  places = array.places(F64(hours) / 21.0)
  corner = Position { east: each(-sky.reach, sky.reach), north: each(-sky.reach, sky.reach) }
  for pair in array.pairs() {
    late = delay(places[pair.second] - places[pair.first], corner.direction())
    for size in [16, 17, 48] {
      lags = comparison(pair, places, size).lags
      expect F64(lags.first) < late < F64(lags.first + lags.size - 1)
    }
  }
}
