// The array: its receivers' band, where its antennas stand, and how the Earth turns them.
//
// Delays are in samples and frequencies in cycles per sample, unless a name says otherwise.
import math { pi }
import vectors { Vec3 }

pub const samples_per_second = 500e6
pub const oscillator_hertz = 1300e6
const light_meters_per_second = 299_792_458.0

// A receiver mixes the sky down by this much, so its frequency f is the sky's `oscillator + f`.
pub const oscillator = oscillator_hertz / samples_per_second

// The middle of the sampled band, which is 1425 MHz on the sky.
pub const band_center = 0.25

const latitude_degrees = 50.0
const declination_degrees = 65.0  // The field is so far north that it never sets.
pub const hours_observed = 12.0
const radius_meters = 150.0

// Light crosses the array in less than this.
pub const longest_delay = 501

pub type AntennaCount = Int where it >= 2

// A place on the ground, in meters from the middle of the array.
data Antenna { east: F64, north: F64 }

pub type Telescope { antennas: List<Antenna> }

pub data Pair { first: Size, second: Size }

// A place on the sky, in arcminutes from the middle of the field.
pub data Position { east: F64, north: F64 }

pub const field_center = Position { east: 0.0, north: 0.0 }

// A vector in the sky's frame, where x is east, y is north and z points at the middle of the field.
// For a baseline these are the usual u, v and w, and for a direction l, m and n.
pub type SkyVector = Vec3<F64>

// The antennas lie on a spiral that turns by the golden angle. No two baselines are alike, which
// keeps the sidelobes low.
pub fn Telescope.new(count: AntennaCount) -> Telescope {
  golden_angle = pi * (3.0 - F64(5).sqrt())
  antennas = List.filled_by(count, i => {
    radius = radius_meters * (F64(i + 1) / F64(count)).pow(0.8)
    angle = golden_angle * F64(i)
    Antenna { east: radius * angle.cos(), north: radius * angle.sin() }
  })

  Telescope { antennas }
}

pub fn Telescope.size(self) -> Size { @antennas.size }

pub fn Telescope.pairs(self) -> List<Pair> {
  // Every two antennas make a pair, and no pair is listed twice or the other way round.
  claim every a in 0..@size() {
    every b in a + 1..@size() { result.has(Pair { first: a, second: b }) }
  }

  claim every pair in result { pair.first < pair.second < @size() }
  claim every i in 0..result.size {
    every j in i + 1..result.size { result[i] != result[j] }
  }

  var pairs = List<Pair>()
  for first in 0..@size() {
    invariant every pair in pairs { pair.first < first }

    for second in first + 1..@size() { pairs.push(Pair { first, second }) }
  }

  pairs
}

pub fn Telescope.baseline_meters(self, pair: Pair) -> F64 {
  (a, b) = (@antennas[pair.first], @antennas[pair.second])
  (b.east - a.east).hypot(b.north - a.north)
}

pub fn Telescope.longest_pair(self) -> Pair {
  @pairs().max_by(pair => @baseline_meters(pair)) else panic("an array has at least two antennas")
}

// The wavelength over the longest baseline, in arcminutes.
pub fn Telescope.resolution(self) -> F64 {
  wavelength = light_meters_per_second / ((oscillator + band_center) * samples_per_second)
  60.0 * (wavelength / @baseline_meters(@longest_pair())).to_degrees()
}

// Returns where each antenna is as seen from the field, `hours` after the field is at its highest.
// The unit is the distance that light travels in one sample.
pub fn Telescope.places(self, hours: F64) -> List<SkyVector> {
  latitude = latitude_degrees.to_radians()
  declination = declination_degrees.to_radians()
  turn = (15.0 * hours).to_radians()
  scale = samples_per_second / light_meters_per_second
  @antennas.map(antenna => {
    to_pole = antenna.north * latitude.cos()
    to_equator = -antenna.north * latitude.sin()  // This is along the array's own meridian.
    to_field_meridian = to_equator * turn.cos() - antenna.east * turn.sin()
    Vec3 {
      x: scale * (to_equator * turn.sin() + antenna.east * turn.cos()),
      y: scale * (to_pole * declination.cos() - to_field_meridian * declination.sin()),
      z: scale * (to_pole * declination.sin() + to_field_meridian * declination.cos()),
    }
  })
}

pub fn Position.direction(self) -> SkyVector {
  (x, y) = ((@east / 60.0).to_radians(), (@north / 60.0).to_radians())
  Vec3 { x, y, z: (1.0 - x * x - y * y).sqrt() }
}

pub fn Position.distance_to(self, other: Position) -> F64 {
  (other.east - @east).hypot(other.north - @north)
}

// Returns how much later a wave from `direction` reaches `place` than it reaches the origin. Given
// a baseline, that's how much later it reaches the second antenna than the first.
pub inline fn delay(place: SkyVector, direction: SkyVector) -> F64 { -place.dot(direction) }
