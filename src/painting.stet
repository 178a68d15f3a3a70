// Adds the pairs' spectra into a map, by back-projection.
//
// A pair can't tell apart directions that have the same delay. So how bright it finds a direction
// depends on that one number, and it paints the sky with stripes. The stripes of all the pairs, at
// all of the Earth's angles, add up only where there's a source. This module never sees the
// sources.
//
// A pair's stripes are tabulated by delay, and each pixel reads between two steps of the table. The
// map is painted in tiles of 4 by 4 pixels, whose delays are so close that two vectors hold all the
// steps that they read. A pixel's delay is a part for its column, a part for its row, and a tiny
// remainder from the sky's curve, which a tile shares with its three mirror images.
import math { ExactSum }
import cpu/simd512
import ./imaging { Image, PixelsPerArcminute, half_width }
import ./spectrum { Complex }
import ./telescope { Position, SkyVector, delay, field_center, longest_delay, oscillator }
import ./threading { ThreadCount }

// Stripes are tabulated at this many steps to a sample of delay, which is about 32 to a stripe.
const steps_per_sample = 90.0

const tile_side = 4
const most_tiles = half_width + 1

// The most steps that one tile can read, at 4 pixels to an arcminute and at any other scale. Across
// a diagonal of the finest tile, the longest baseline's delay changes by 13.92 steps, and the
// column's and the row's parts can each begin 1.01 steps in.
const fine_window = 16
const coarse_window = 64

// This is room for the longest baseline's stripes across the whole map, and a window more.
const most_steps = 1440

// Delays are fixed-point numbers of steps, with as many bits after the point as an F64 has.
const point_bits = 52
const one_step = 4503599627370496.0

// A tile's window begins at least this far before its ends, to cover the sky's curve between them.
const slack = 1 << (point_bits - 7)

// The remainder is the product of two i32s, with these many bits after their points.
const remainder_bits = 59
const depth_bits = 15

// The stripes of this many pairs fit in the first-level cache.
const pairs_at_once = 4
const channels_at_once = 8

type Vector = [F64; 8]

// Two vectors, for the two rows nearer to the map's middle and the two further away, in each of the
// four quarters of the map. The index is 4 if it's south, 2 if it's west, and 1 if it's further.
type Tile = [Vector; 8]

// A map in the making. Rows, and the tiles in each, run outward from the middle. As separate lists,
// the rows fit in the memory that listening has just freed. `variance` is what a pixel's would be
// if every sign were a coin toss.
pub type Canvas { rows: List<List<Tile>>, pub variance: F64 = 0.0 }

// A sum of canvases. It's exact, so that the order in which canvases are added can't matter. Pixels
// are whole numbers, `units` to a brightness of 1.
pub type Total {
  tiles: List<[[Int; 8]; 8]>,
  units: F64,
  variance: ExactSum = ExactSum.new(),
  pub readonly canvases: Size = 0,
}

// What one pair measured in one snapshot, with a visibility for each channel.
pub data Measurement { baseline: SkyVector, visibilities: List<Complex> }

// How one channel turns over a vector's worth of steps, and over the vector before.
data Ripple { cosines: [Vector; 2], sines: [Vector; 2], gain: F64 }

// `side` counts the tiles from the middle to an edge. `offsets` has the direction of each pixel
// along one axis, from the middle out.
pub type Painter {
  scale: PixelsPerArcminute,
  side: Size,
  frequencies: List<F64>,
  ripples: List<Ripple>,
  offsets: List<SkyVector>,
  remainders: List<[[i32; 8]; 2]>,
}

// One pair's brightness, where step k runs from `levels[k] + slopes[k]` to that plus `slopes[k]`.
// The delays of each column and row of tiles, on each side of the middle, are a whole number of
// steps and a ramp beyond it. `depth` is what the remainders are multiplied by.
type Stripes {
  levels: [F64; most_steps] = [0.0; most_steps],
  slopes: [F64; most_steps] = [0.0; most_steps],
  column_ramps: [[[Int; 8]; 2]; most_tiles] = [[[0; 8]; 2]; most_tiles],
  row_ramps: [[[Int; 8]; 4]; most_tiles] = [[[0; 8]; 4]; most_tiles],
  column_steps: [[i16; 2]; most_tiles] = [[0; 2]; most_tiles],
  row_steps: [[i16; 2]; most_tiles] = [[0; 2]; most_tiles],
  depth: i32 = 0,
}

pub fn Painter.new(scale: PixelsPerArcminute, frequencies: [F64]) -> Painter {
  side = half_width * scale / tile_side + 1
  offsets = List.filled_by(side * tile_side, east => offset(east, 0, scale))
  remainders = List.filled_by(side * side, tile => {
    var found = [[i32(0); 8]; 2]
    for k in 0..16 {
      (x, y) = (tile % side * tile_side + k % 4, tile / side * tile_side + k / 4)
      found[k / 8][k % 8] =
        fixed(offset(x, y, scale).z - offsets[x].z - offsets[y].z, remainder_bits)
    }

    found
  })

  Painter {
    scale,
    side,
    frequencies,
    ripples: frequencies.map(frequency => Ripple.new(frequency)),
    offsets,
    remainders,
  }
}

pub fn Painter.blank_canvas(self) -> Canvas {
  Canvas { rows: List.filled_by(@side, _ => List.filled(@side, [[0.0; 8]; 8])) }
}

// No pixel of the canvases' sum may be further from zero than `limit`.
pub fn Painter.blank_total(self, limit: F64) -> Total {
  require limit >= 1.0

  (_, exponent) = limit.frexp()
  Total { tiles: List.filled(@side * @side, [[0; 8]; 8]), units: F64(1).ldexp(62 - exponent) }
}

pub simd fn Total.add(edit self, canvas: Canvas) {
  require canvas.rows.size * canvas.rows.size == @tiles.size

  simd512.enable()
  @canvases += 1
  @variance.add(canvas.variance)
  units = @units
  for y, row in canvas.rows {
    for x, edit tile in @tiles.chunk(y, row.size) {
      for part, vector in row[x] {
        var whole = [0; 8]
        for k in 0..8 {
          whole[k] = (units * vector[k]).to_int() else panic("a pixel is beyond the limit")
        }

        for k in 0..8 { tile[part][k] += whole[k] }
      }
    }
  }
}

// Has the same effect as adding each of the other's canvases, and leaves the other blank.
pub fn Total.absorb(edit self, edit other: Total) {
  require other.tiles.size == @tiles.size, other.units == @units

  @canvases += other.canvases
  @variance.merge(other.variance)
  for i, edit tile in @tiles {
    for part, vector in other.tiles[i] {
      for k in 0..8 { tile[part][k] += vector[k] }
    }
  }

  other.tiles.fill([[0; 8]; 8])
  (other.variance, other.canvases) = (ExactSum.new(), 0)
}

// Paints what `measure` returns for each pair. Up to `threads` threads each take a band of the
// canvas. Each pixel adds the pairs in order, so the map is the same on any number of them.
pub fn Painter.paint(
  self,
  edit canvas: Canvas,
  threads: ThreadCount,
  pairs: Size,
  measure: pure fn(Size) -> Measurement,
) {
  require canvas.rows.size == @side

  canvas.rows.parallel_chunks(@side.ceil_div(threads), (start, edit band) => {
    var all_stripes = List.filled(min(pairs_at_once, pairs), Stripes {})
    for first in 0..pairs by pairs_at_once {
      edit group = all_stripes[..min(pairs_at_once, pairs - first)]
      for i, edit stripes in group { @tabulate(measure(first + i), edit stripes) }
      for i, edit tiles in band {
        row = start + i
        if @scale == 4 {
          paint_row<fine_window>(group, @remainders.chunk(row, @side), row, edit tiles)
        } else {
          paint_row<coarse_window>(group, @remainders.chunk(row, @side), row, edit tiles)
        }
      }
    }
  })
}

pub fn Painter.image(self, total: Total, take spare: Image? = none) -> Image {
  middle = half_width * @scale
  Image.filled_by(@scale, total.variance.value().sqrt(), spare, (row, column) => {
    (x, y) = ((column - middle).abs(), (row - middle).abs())
    part = 4 * Int(row > middle) + 2 * Int(column > middle) + y % tile_side / 2
    tile = total.tiles[y / tile_side * @side + x / tile_side]
    F64(tile[part][y % 2 * tile_side + x % tile_side]) / total.units
  })
}

// How the direction that's this many pixels east and north differs from the middle of the field. It
// includes the sky's curve.
fn offset(east: Size, north: Size, scale: PixelsPerArcminute) -> SkyVector {
  position = Position { east: F64(east) / F64(scale), north: F64(north) / F64(scale) }
  position.direction() - field_center.direction()
}

fn fixed(value: F64, bits: Int) -> i32 {
  i32(value.ldexp(bits).round().to_int() else panic("the geometry isn't finite"))
}

inline fn to_fixed_steps(steps: F64) -> Int {
  (one_step * steps).to_int() else panic("the geometry isn't finite")
}

fn Ripple.new(frequency: F64) -> Ripple {
  cycles_per_step = (oscillator + frequency) / steps_per_sample
  var ripple = Ripple {
    cosines: [[0.0; 8]; 2],
    sines: [[0.0; 8]; 2],
    gain: 2.0 * Complex.turned(8.0 * cycles_per_step).re,
  }

  for k in 0..16 {
    turn = Complex.turned(F64(k - 8) * cycles_per_step)
    (ripple.cosines[k / 8][k % 8], ripple.sines[k / 8][k % 8]) = (turn.re, turn.im)
  }

  ripple
}

// Replaces the stripes with a measurement's.
simd fn Painter.tabulate(self, measurement: Measurement, edit stripes: Stripes) {
  require measurement.baseline.length() <= F64(longest_delay)
  require measurement.visibilities.size == @ripples.size

  simd512.enable()
  (baseline, edge) = (measurement.baseline, @offsets[@offsets.size - 1])
  furthest = (baseline.x.abs() + baseline.y.abs()) * edge.x + (2.0 * baseline.z * edge.z).abs()
  middle = 3 + ((steps_per_sample * furthest).to_int() else panic("a baseline isn't finite"))
  first_delay = delay(baseline, field_center.direction()) - F64(middle) / steps_per_sample
  steps = (2 * middle + 1).round_up(8)
  @add_channels(measurement.visibilities, first_delay, edit stripes.levels[..steps])
  for k in 0..steps - 1 {
    stripes.slopes[k] = stripes.levels[k + 1] - stripes.levels[k]
  }

  for k in 0..steps - 1 { stripes.levels[k] -= stripes.slopes[k] }

  (across, up, depth) =
    (-steps_per_sample * baseline.x, -steps_per_sample * baseline.y, -steps_per_sample * baseline.z)
  stripes.depth = fixed(depth, depth_bits)
  for tile in 0..@side {
    // The lanes are for the tile's four distances from the middle, on one side and then the other.
    offsets = @offsets[tile * tile_side..(tile + 1) * tile_side]
    var along = [0.0; 8], curve = [0.0; 8], columns = [0; 8], rows = [0; 8]
    for k in 0..8 {
      along[k] = if k < 4 { offsets[k % 4].x } else { -offsets[k % 4].x }
    }

    for k in 0..8 { curve[k] = depth * offsets[k % 4].z }
    for k in 0..8 {
      columns[k] = to_fixed_steps(across.mul_add(along[k], curve[k]))
    }

    for k in 0..8 { rows[k] = to_fixed_steps(up.mul_add(along[k], curve[k])) }

    for side in 0..2 {
      column_step = (min(columns[4 * side], columns[4 * side + 3]) - slack) >> point_bits
      row_step = (min(rows[4 * side], rows[4 * side + 3]) - slack) >> point_bits
      stripes.column_steps[tile][side] = i16(middle + column_step)
      stripes.row_steps[tile][side] = i16(row_step)
      (column_start, row_start) = (column_step << point_bits, row_step << point_bits)
      for k in 0..8 {
        stripes.column_ramps[tile][side][k] = columns[4 * side + k % 4] -% column_start
      }

      for half in 0..2 {
        for k in 0..8 {
          stripes.row_ramps[tile][2 * side + half][k] =
            rows[4 * side + 2 * half + k / 4] -% row_start
        }
      }
    }
  }
}

// At each step's delay, undoes the phase that a source there would have given each channel, and
// adds up the channels. Any sinusoid's next vector of steps is `gain` times this one, less the one
// before.
simd fn Painter.add_channels(
  self,
  visibilities: [Complex],
  first_delay: F64,
  edit brightness: [F64],
) {
  simd512.enable()
  turns = spectrum.turned_all(@frequencies, oscillator, first_delay)
  brightness.fill(0.0)
  for first in 0..turns.size by channels_at_once {
    var before = [[0.0; 8]; channels_at_once]
    var now = [[0.0; 8]; channels_at_once]
    var gain = [0.0; channels_at_once]
    for c in 0..channels_at_once {
      if first + c < turns.size {
        (wave, ripple) = (visibilities[first + c].times(turns[first + c]), @ripples[first + c])
        for k in 0..8 {
          before[c][k] = wave.re * ripple.cosines[0][k] - wave.im * ripple.sines[0][k]
        }

        for k in 0..8 {
          now[c][k] = wave.re * ripple.cosines[1][k] - wave.im * ripple.sines[1][k]
        }

        gain[c] = ripple.gain
      }
    }

    for vector in 0..brightness.size / 8 {
      var sum = [0.0; 8]
      for k in 0..8 { sum[k] = brightness[8 * vector + k] }
      for c in 0..channels_at_once {
        var next = [0.0; 8]
        for k in 0..8 { next[k] = gain[c].mul_add(now[c][k], -before[c][k]) }
        for k in 0..8 { sum[k] += now[c][k] }
        for k in 0..8 { before[c][k] = now[c][k] }
        for k in 0..8 { now[c][k] = next[k] }
      }

      for k in 0..8 { brightness[8 * vector + k] = sum[k] }
    }
  }
}

// This is the hot loop.
simd fn paint_row<window>(
  all_stripes: [Stripes],
  remainders: [[[i32; 8]; 2]],
  row: Size,
  edit tiles: [Tile],
) {
  require row < most_tiles, tiles.size <= most_tiles, remainders.size == tiles.size

  simd512.enable()
  for column, edit tile in tiles {
    var sums = [[0.0; 8]; 8], remainder = [[0; 8]; 2]
    for part in 0..8 {
      for k in 0..8 { sums[part][k] = tile[part][k] }
    }

    for half in 0..2 {
      for k in 0..8 { remainder[half][k] = remainders[column][half][k] }
    }

    for stripes in all_stripes {
      stripes.paint_tile<window>(row, column, remainder, edit sums)
    }

    for part in 0..8 {
      for k in 0..8 { tile[part][k] = sums[part][k] }
    }
  }
}

inline fn Stripes.paint_tile<window>(
  self,
  row: Size,
  column: Size,
  remainder: [[Int; 8]; 2],
  edit sums: Tile,
) {
  require row < most_tiles, column < most_tiles

  var extra = [[0; 8]; 2]
  for half in 0..2 {
    for k in 0..8 {
      extra[half][k] = (Int(i32.wrap(remainder[half][k])) * Int(@depth))
        >> (remainder_bits + depth_bits - point_bits)
    }
  }

  for quarter in 0..4 {
    (south, west) = (quarter / 2, quarter % 2)
    first = Int(@column_steps[column][west]) + Int(@row_steps[row][south])
    if not 0 <= first <= most_steps - window { panic("the stripes cover the whole map") }
    var levels = [0.0; window], slopes = [0.0; window]
    for k in 0..window { levels[k] = @levels[first + k] }
    for k in 0..window { slopes[k] = @slopes[first + k] }
    for half in 0..2 {
      for k in 0..8 {
        late =
          (@column_ramps[column][west][k] +% extra[half][k]) +% @row_ramps[row][2 * south + half][k]
        step = (late >> point_bits) & (window - 1)

        // Under this exponent, the bits after the point make a number from 1 to 2.
        between = F64.from_bits((u64.wrap(late) & ((1 << point_bits) - 1)) | (1023 << point_bits))
        sums[2 * quarter + half][k] += between.mul_add(slopes[step], levels[step])
      }
    }
  }
}
