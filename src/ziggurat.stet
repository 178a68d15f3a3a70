// Turns draws into normal numbers, as Rng.normal does, but from their digests and 16 at a time.
//
// The bell curve is covered by 256 layers of equal area. A draw picks a layer and a point across
// it. If the layer above reaches past that point, it's under the curve and is kept. Otherwise it's
// in the layer's wedge, and the next draw picks a height, which decides whether it's kept. The
// bottom layer has the curve's tail in place of a wedge.
import ./draws { Digest }

// A point that's made from a digest is at most this far from the whole draw's, as an F32.
pub const point_error: F32 = 1e-6

const layers = 256
const tail_start = 3.655420419026942

// Half of the width of each layer from the bottom up, and then 0.
const edges: [F64; layers + 1] = layer_edges()
const short_edges: [F32; layers + 1] = shortened(edges)

// One lookup gives all that most draws need. The low 23 bits are the layer's edge, in steps of
// 2^-21. The whole number is a little less than the share of it that the next layer covers, in
// steps of 2^-31.
const summaries: [i32; layers] = layer_summaries()
const edge_bits = 23

// What a doubtful draw comes to. The low byte is 1 if it makes no number, and the next byte is 1 if
// it uses up the draw that follows. `too_close` means that it takes the whole draws to tell, and
// covers the tail too.
const inside: u32 = 0x0000
const kept_in_wedge: u32 = 0x0100
const rejected: u32 = 0x0101
pub const too_close: u32 = 0x8000

// Returns each draw's point, and a bit for each one that may not be under the next layer.
pub inline fn points(digests: [Digest; 16]) -> ([F32; 16], u16) {
  var found = [i32(0); 16], xs = [F32(0); 16], doubts: u16 = 0
  for k in 0..16 { found[k] = summaries[layer(digests[k])] }
  for k in 0..16 {
    // Under this exponent, the bits make (4 + edge) / 2^31.
    edge = F32.from_bits((u32.wrap(found[k]) & 0x007f_ffff) | 0x3100_0000) - 4.0 / 2147483648.0
    xs[k] = F32(across(digests[k])) * edge
  }

  for k in 0..16 {
    share = across(digests[k])
    doubts |= if max(share, 0 -% share) >= found[k] { u16(1) << k } else { 0 }
  }

  (xs, doubts)
}

// Settles doubtful draws, given the draw that follows each.
pub inline fn verdicts(digests: [Digest; 16], following: [Digest; 16]) -> [u32; 16] {
  var outer = [F32(0); 16], inner = [F32(0); 16], settled = [too_close; 16]
  for k in 0..16 { outer[k] = short_edges[layer(digests[k])] }
  for k in 0..16 { inner[k] = short_edges[layer(digests[k]) + 1] }
  for k in 0..16 {
    x = (F32(across(digests[k])) * (outer[k] / 2147483648.0)).abs()
    height = F32(i32.wrap(following[k] & 0x00ff_ffff)) / 16777216.0
    room = rise(outer[k], x) - height * rise(outer[k], inner[k])

    // An error in x moves the curve by less than 8 times as much.
    is_clear = (x > inner[k] + 2.0 * point_error) & (room.abs() > 16.0 * point_error)
    in_wedge = if room > 0.0 { kept_in_wedge } else { rejected }
    beyond = if is_clear & (layer(digests[k]) > 0) { in_wedge } else { too_close }
    settled[k] = if x < inner[k] - 2.0 * point_error { inside } else { beyond }
  }

  settled
}

inline fn layer(digest: Digest) -> Int { Int(digest >> 24) }

// How far across its layer a draw is, from -1 to 1, in steps of 2^-31. It's the middle of the range
// that the digest leaves open.
inline fn across(digest: Digest) -> i32 { i32.wrap((digest <<% 8) ^ 0x8000_0080) }

// Returns how much higher the curve is at x than at `edge`, as a share of its height there. Within
// any wedge the power is below 0.74, where this series for e^power - 1 is good to 2e-7.
inline fn rise(edge: F32, x: F32) -> F32 {
  power = 0.5 * (edge - x) * (edge + x)
  var sum = power.mul_add(1.0 / 40320.0, 1.0 / 5040.0)
  sum = power.mul_add(power.mul_add(sum, 1.0 / 720.0), 1.0 / 120.0)
  sum = power.mul_add(power.mul_add(sum, 1.0 / 24.0), 1.0 / 6.0)
  power * power.mul_add(power.mul_add(sum, 0.5), 1.0)
}

fn bell(x: F64) -> F64 { (-0.5 * x * x).exp() }

fn layer_edges() -> [F64; layers + 1] {
  var found = [0.0; layers + 1]
  (found[0], found[1]) = (tail_start + 1.0 / tail_start, tail_start)
  area = found[0] * bell(tail_start)
  for i in 2..layers {
    found[i] = (-2.0 * (bell(found[i - 1]) + area / found[i - 1]).ln()).sqrt()
  }

  found
}

fn shortened(long: [F64; layers + 1]) -> [F32; layers + 1] {
  var short = [F32(0); layers + 1]
  for i, edge in long { short[i] = F32(edge) }
  short
}

fn layer_summaries() -> [i32; layers] {
  var found = [i32(0); layers]
  for i in 0..layers {
    edge = edges[i].ldexp(21).round().to_int() else panic("an edge is finite")
    covered = (edges[i + 1] / edges[i] - 1e-6).ldexp(31).to_int() else panic("an edge isn't 0")
    found[i] = i32(covered - (covered - edge).floor_mod(1 << edge_bits))
  }

  found
}
