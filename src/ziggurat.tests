import random { Rng }

// Returns the word of the generator's state that makes this draw, by undoing its three steps.
fn word_for(draw: u64) -> u64 {
  (draw *% 0x8e38_e38e_38e3_8e39).rotate_right(7) *% 0xcccc_cccc_cccc_cccd
}

fn digest_of(draw: u64) -> Digest { u32.wrap(draw.rotate_left(24)) }

// Returns the number that the generator makes when these are its next two draws, and its verdict.
fn generators_answer(first: u64, second: u64) -> (F32, u32) {
  var rng = Rng.from_stand_in((word_for(second) ^ word_for(first) ^ 1, word_for(first), 1, 7))
    else panic("the state isn't zero")
  var singly = copy rng
  number = F32(rng.normal())
  expect singly.next() == first
  if singly.stand_in() == rng.stand_in() { return (number, inside) }
  expect singly.next() == second
  (number, if singly.stand_in() == rng.stand_in() { kept_in_wedge } else { rejected })
}

// Returns the draw whose point is at x.
fn draw_at(layer: Int, x: F64) -> u64 {
  (u64((x / edges[layer] + 1.0).ldexp(52).to_int_clamped(0, (1 << 53) - 1)) << 11) | u64(layer)
}

// Returns whether the digests were enough.
fn check_against_generator(first: u64, second: u64) -> Bool {
  (number, expected) = generators_answer(first, second)
  (xs, doubts) = points([digest_of(first); 16])
  verdict = verdicts([digest_of(first); 16], [digest_of(second); 16])[0]
  expect doubts == 0xffff or (doubts == 0 and expected == inside)
  if verdict == too_close { return false }
  expect verdict == expected
  if verdict != rejected { expect xs[0].is_near(number, point_error) }
  true
}

test "any two draws come to what the generator makes of them" (first: u64, second: u64) {
  _ = check_against_generator(first, second)
}

test "in every layer, points beside the next layer's edge are on the right side of it" {
  for layer in 0..layers {
    for nudge in [-1e-3, -3e-6, -1e-7, 1e-7, 3e-6] {
      _ = check_against_generator(draw_at(layer, edges[layer + 1] + nudge), 1 << 63)
      _ = check_against_generator(draw_at(layer, -edges[layer + 1] - nudge), 0)
    }
  }
}

test "in every wedge, heights beside the curve are on the right side of it" {
  for layer in 1..layers {
    (outer, inner) = (edges[layer], edges[layer + 1])
    x = inner + 0.3 * (outer - inner)
    curve = (bell(x) - bell(outer)) / (bell(inner) - bell(outer))
    for nudge in [-0.01, -1e-3, -1e-4, -2e-5, -1e-7, 1e-7, 2e-5, 1e-4, 1e-3, 0.01] {
      height = u64((curve + nudge).ldexp(53).to_int_clamped()) << 11
      was_settled = check_against_generator(draw_at(layer, x), height)
      if nudge.abs() >= 0.01 { expect was_settled }
    }
  }
}
