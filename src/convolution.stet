// Filters long waves and adds them up, by the fast Fourier transform.
//
// A block of a wave is cut into 32 overlapping segments. Each vector lane transforms two of them at
// once, one as the real part and one as the imaginary, and a real filter keeps the two apart. A
// wave is transformed once however many mixes it's in, and a mix is transformed back once however
// many waves it has.
import math { tau }
import cpu/simd512
import ./lanes { transposed }

const bins = 256

// The longest filter.
pub const kernel_size = 48

// Each segment gives this many samples of output.
const hop = bins - kernel_size

// A block of output is made from this many samples of each wave, and `kernel_size` more.
pub const block_samples = 32 * hop

type Row = [F32; 16]

// A complex number in each lane.
data Point { re: Row, im: Row }

// A block, as samples or as frequencies. The frequencies are in the order that the transform leaves
// them in, which is the order that the inverse takes.
//
// There are always `bins` points. The size is left out of the type, since the compiler would then
// unroll whole loops into code that doesn't fit in the cache.
pub type Block { points: List<Point> }

// Output sample t is the weighted sum of the wave's samples from t on.
pub type Kernel = [F32; kernel_size]

// What the kernels of one mix do to each frequency. Four neighboring points are a quad. A real
// kernel's response at a negative frequency mirrors the positive one's, so only the quads in `kept`
// are kept, each with a `Quad` for every kernel.
pub type Responses { kernels: Size, quads: List<Quad> }

data Quad { re: [F32; 4], im: [F32; 4] }

const quads = bins / 4
const kept: List<Int> = List.filled_by(quads, quad => quad).filter(quad => not is_mirrored(quad))

// Where in `kept` each quad or its mirror image is.
const slots: [u8; quads] = slot_table()

// The cosine and sine of each multiple of 1/256 of a turn.
const turns: [(F32, F32); bins] = turn_table()

pub fn Block.new() -> Block {
  Block { points: List.filled(bins, Point { re: [0.0; 16], im: [0.0; 16] }) }
}

// It uses `block` as working memory.
pub fn Responses.new(kernels: [Kernel], edit block: Block) -> Responses {
  var found = List.filled(kept.size * kernels.size, Quad { re: [0.0; 4], im: [0.0; 4] })
  for first in 0..kernels.size by 16 {
    group = kernels[first..].first_items(16)
    block.points.fill(Point { re: [0.0; 16], im: [0.0; 16] })
    for lane, kernel in group {
      for j, weight in kernel {
        block.points[(bins - j) % bins].re[lane] = weight / F32(bins)
      }
    }

    block.transform()
    for slot, quad in kept {
      points = block.points[4 * quad..4 * quad + 4]
      for lane, edit response in found[slot * kernels.size + first..][..group.size] {
        for n in 0..4 {
          (response.re[n], response.im[n]) = (points[n].re[lane], points[n].im[lane])
        }
      }
    }
  }

  Responses { kernels: kernels.size, quads: found }
}

// Replaces the block with the frequencies of a stretch of a wave.
pub simd fn Block.analyze(edit self, wave: [F32]) {
  require wave.size == block_samples + kernel_size

  simd512.enable()
  for tile in 0..2 * @points.size by 16 {
    (half, time) = (tile / bins % 2, tile % bins / 16 * 16)
    var square = [[F32(0); 16]; 16]
    for lane in 0..16 {
      for k in 0..16 { square[lane][k] = wave[(16 * half + lane) * hop + time + k] }
    }

    rows = transposed(square)
    edit points = @points[time..time + 16]
    if half == 0 {
      for k in 0..16 { points[k].re = rows[k] }
    } else {
      for k in 0..16 { points[k].im = rows[k] }
    }
  }

  @transform()
}

// Makes two mixes of the same waves, which halves the time spent waiting for them to be read. Each
// is then finished by `synthesize`.
pub simd fn mix(waves: [Block], first: Responses, second: Responses, edit mixes: [Block; 2]) {
  require first.kernels == waves.size, second.kernels == waves.size

  simd512.enable()
  for quad in 0..min(mixes[0].points.size / 4, quads) {
    (bin, start) = (4 * quad, Int(slots[quad]) * waves.size)
    (one, other) = (first.quads[start..][..waves.size], second.quads[start..][..waves.size])
    var sums = [[Point { re: [0.0; 16], im: [0.0; 16] }; 4]; 2]
    if is_mirrored(quad) {
      for i, wave in waves {
        points = wave.points[bin..bin + 4]
        for n in 0..4 {
          sums[0][n] = points[n].times_plus(one[i].re[3 - n], -one[i].im[3 - n], sums[0][n])
          sums[1][n] = points[n].times_plus(other[i].re[3 - n], -other[i].im[3 - n], sums[1][n])
        }
      }
    } else {
      for i, wave in waves {
        points = wave.points[bin..bin + 4]
        for n in 0..4 {
          sums[0][n] = points[n].times_plus(one[i].re[n], one[i].im[n], sums[0][n])
          sums[1][n] = points[n].times_plus(other[i].re[n], other[i].im[n], sums[1][n])
        }
      }
    }

    // This is the first pass of the inverse transform.
    for m in 0..2 {
      [a, b, c, d] = sums[m]
      joined = butterfly(a.plus(c), a.minus(c), b.plus(d), b.minus(d))
      edit points = mixes[m].points[bin..bin + 4]
      for n in 0..4 { points[n] = joined[n] }
    }
  }
}

// Turns a mix back into samples.
pub fn Block.synthesize(edit self) {
  for span in [4, 16, 64] { @inverse_pass(span) }
}

// Passes each 16 samples of a synthesized block to `use`, with their position. They aren't in
// order.
pub inline fn Block.each_row(self, use: fn(Size, [F32; 16])) {
  for tile in 0..(min(@points.size, bins) - kernel_size) / 16 {
    time = 16 * tile
    for half in 0..2 {
      rows = @square(time, is_imaginary: half == 1)
      for lane in 0..16 { use((16 * half + lane) * hop + time, rows[lane]) }
    }
  }
}

// Returns one part of 16 consecutive points, with a row for each lane.
inline fn Block.square(self, first: Size, is_imaginary: Bool) -> [Row; 16] {
  points = @points[first..first + 16]
  var square = [[F32(0); 16]; 16]
  for k in 0..16 {
    if is_imaginary { square[k] = points[k].im } else { square[k] = points[k].re }
  }

  transposed(square)
}

fn Block.transform(edit self) {
  for span in [64, 16, 4, 1] { @forward_pass(span) }
}

// Splits each run of 4 * span points into four, by decimation in frequency.
simd fn Block.forward_pass(edit self, span: Size) {
  require 1 <= span <= bins / 4, @points.size == bins

  simd512.enable()
  stride = bins / (4 * span)
  for j in 0..span {
    (once, twice, thrice) = (turns[j * stride], turns[2 * j * stride], turns[3 * j * stride])
    for at in j..bins - 3 * span by 4 * span {
      (a, b) = (@points[at], @points[at + span])
      (c, d) = (@points[at + 2 * span], @points[at + 3 * span])
      split = butterfly(a.plus(c), a.minus(c), b.plus(d), d.minus(b))
      @points[at] = split[0]
      @points[at + span] = split[1].times(once.0, -once.1)
      @points[at + 2 * span] = split[2].times(twice.0, -twice.1)
      @points[at + 3 * span] = split[3].times(thrice.0, -thrice.1)
    }
  }
}

// Undoes a forward pass, except that it leaves the points four times as large.
simd fn Block.inverse_pass(edit self, span: Size) {
  require 1 <= span <= bins / 4, @points.size == bins

  simd512.enable()
  stride = bins / (4 * span)
  for j in 0..span {
    (once, twice, thrice) = (turns[j * stride], turns[2 * j * stride], turns[3 * j * stride])
    for at in j..bins - 3 * span by 4 * span {
      a = @points[at]
      b = @points[at + span].times(once.0, once.1)
      even = @points[at + 2 * span].times_plus(twice.0, twice.1, a)
      odd = @points[at + 3 * span].times_plus(thrice.0, thrice.1, b)
      joined = butterfly(even, a.twice_minus(even), odd, b.twice_minus(odd))
      for n in 0..4 { @points[at + n * span] = joined[n] }
    }
  }
}

// Finishes a transform of four points, from the sum and the difference of the even ones and of the
// odd ones.
inline fn butterfly(
  even_sum: Point,
  even_gap: Point,
  odd_sum: Point,
  odd_gap: Point,
) -> [Point; 4] {
  [
    even_sum.plus(odd_sum),
    Point { re: subtract(even_gap.re, odd_gap.im), im: add(even_gap.im, odd_gap.re) },
    even_sum.minus(odd_sum),
    Point { re: add(even_gap.re, odd_gap.im), im: subtract(even_gap.im, odd_gap.re) },
  ]
}

inline fn Point.plus(self, other: Point) -> Point {
  Point { re: add(@re, other.re), im: add(@im, other.im) }
}

inline fn Point.minus(self, other: Point) -> Point {
  Point { re: subtract(@re, other.re), im: subtract(@im, other.im) }
}

inline fn Point.twice_minus(self, other: Point) -> Point {
  Point {
    re: each_lane(k => @re[k].mul_add(2.0, -other.re[k])),
    im: each_lane(k => @im[k].mul_add(2.0, -other.im[k])),
  }
}

inline fn Point.times(self, re: F32, im: F32) -> Point {
  Point {
    re: each_lane(k => (-@im[k]).mul_add(im, @re[k] * re)),
    im: each_lane(k => @im[k].mul_add(re, @re[k] * im)),
  }
}

inline fn Point.times_plus(self, re: F32, im: F32, other: Point) -> Point {
  Point {
    re: each_lane(k => (-@im[k]).mul_add(im, @re[k].mul_add(re, other.re[k]))),
    im: each_lane(k => @im[k].mul_add(re, @re[k].mul_add(im, other.im[k]))),
  }
}

inline fn add(a: Row, b: Row) -> Row { each_lane(k => a[k] + b[k]) }

inline fn subtract(a: Row, b: Row) -> Row { each_lane(k => a[k] - b[k]) }

inline fn each_lane(value: fn(Int) -> F32) -> Row {
  var row = [F32(0); 16]
  for k in 0..16 { row[k] = value(k) }
  row
}

fn turn_table() -> [(F32, F32); bins] {
  var table = [(F32(0), F32(0)); bins]
  for i in 0..bins {
    angle = tau * F64(i) / F64(bins)
    table[i] = (F32(angle.cos()), F32(angle.sin()))
  }

  table
}

// A quad's frequencies are this, and 64, 128 and 192 more. It's the quad's number with its three
// digits in base 4 reversed, so it also gives the quad that has a frequency.
inline fn lowest_frequency(quad: Size) -> Size { quad % 4 * 16 + quad / 4 % 4 * 4 + quad / 16 }

inline fn is_mirrored(quad: Size) -> Bool { lowest_frequency(quad) > quads / 2 }

fn slot_table() -> [u8; quads] {
  var table = [u8(0); quads]
  for quad, edit slot in table {
    source = if is_mirrored(quad) { lowest_frequency(quads - lowest_frequency(quad)) } else { quad }
    slot = u8(kept.find(source) else panic("a mirrored quad's image is kept"))
  }

  table
}
