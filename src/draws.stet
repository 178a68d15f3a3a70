// Makes the draws of one random.Rng a batch at a time, in vector lanes.
//
// The generator is xoshiro256**. A batch is cut into runs of consecutive draws, and each lane has a
// copy of the generator that has jumped ahead to its own run. A step is linear in the state's bits,
// so a jump of any length is the XOR of some of the next 256 states.
import random { Rng }
import cpu/simd512

pub const runs = 16
pub const run_draws = 432

// The lanes' states are saved this often, so that a few steps lead to any draw of the batch.
const steps_per_save = 32
const saves = run_draws / steps_per_save + 1

const state_bits = 256

// A polynomial over GF(2), with the constant term in the lowest bit of the first word.
type Polynomial = [u64; 4]

// This plus x^256 is the characteristic polynomial of the generator's step.
const characteristic: Polynomial = [
  0x9d11_6f2b_b0f0_f001, 0x0280_002b_cefd_1a5e, 0x04b4_edcf_2625_9f85, 0x0003_c03c_3f3e_cb19,
]

// Bit i of `jumps[n]` says whether the state after i steps is part of the state after n runs.
const jumps: [Polynomial; runs + 1] = jump_polynomials()

pub type RunCount = Int where 1 <= it <= runs

// A draw's low 8 bits, followed by its high 24.
pub type Digest = u32

// The four words of the generator's state, for each run.
type States = [[u64; runs]; 4]

pub type Draws { states: States }

// `digests[step][run]` is for one draw of one run.
pub type Batch {
  digests: [[Digest; runs]; run_draws] = [[0; runs]; run_draws],
  saved: [States; saves] = [[[0; runs]; 4]; saves],
}

pub fn Batch.new() -> Box<Batch> { Box.of(Batch {}) }

pub simd fn Draws.new(start: Rng) -> Draws {
  simd512.enable()
  var rng = copy start, states: States = [[0; runs]; 4]
  for word in 0..4 {
    var terms = [u64(0); runs]
    for run in 0..runs { terms[run] = jumps[run][word] }
    for _ in 0..64 {
      (a, b, c, d) = rng.stand_in()
      state = [a, b, c, d]
      for i in 0..4 {
        for run in 0..runs {
          states[i][run] ^= if terms[run] & 1 == 1 { state[i] } else { 0 }
        }
      }

      for run in 0..runs { terms[run] >>= 1 }
      _ = rng.next()
    }
  }

  Draws { states }
}

// Fills the batch, passing each step's digests to `use`, and moves on by its first `used` runs.
pub inline fn Draws.fill(
  edit self,
  used: RunCount,
  edit batch: Batch,
  use: fn(Size, [Digest; runs]),
) {
  var states = copy @states, jumped: States = [[0; runs]; 4]
  for step in 0..run_draws {
    if step % steps_per_save == 0 {
      for i in 0..4 {
        for run in 0..runs { batch.saved[step / steps_per_save][i][run] = states[i][run] }
      }
    }

    if step < state_bits and has_term(jumps[used], step) {
      for i in 0..4 {
        for run in 0..runs { jumped[i][run] ^= states[i][run] }
      }
    }

    [a, b, c, d] = states
    var digests = [u32(0); runs]
    for run in 0..runs { digests[run] = digest(b[run]) }
    for run in 0..runs { states[0][run] = a[run] ^ b[run] ^ d[run] }
    for run in 0..runs { states[1][run] = a[run] ^ b[run] ^ c[run] }
    for run in 0..runs { states[2][run] = a[run] ^ c[run] ^ (b[run] <<% 17) }
    for run in 0..runs { states[3][run] = (b[run] ^ d[run]).rotate_left(45) }
    for run in 0..runs { batch.digests[step][run] = digests[run] }
    use(step, digests)
  }

  for i in 0..4 {
    for run in 0..runs { @states[i][run] = jumped[i][run] }
  }
}

// A draw is made from the second word of the state.
inline fn digest(word: u64) -> Digest {
  mixed = (word +% (word <<% 2)).rotate_left(7)
  u32.wrap((mixed +% (mixed <<% 3)).rotate_left(24))
}

pub inline fn Batch.digest(self, draw: u32) -> Digest {
  require draw < runs * run_draws

  @digests[Int(draw % run_draws)][Int(draw / run_draws)]
}

// Returns the generator as it is just before one of the batch's draws.
pub fn Batch.rng_before(self, draw: Size) -> Rng {
  require draw < runs * run_draws

  (run, step) = (draw / run_draws, draw % run_draws)
  saved = @saved[step / steps_per_save]
  var rng = Rng.from_stand_in((saved[0][run], saved[1][run], saved[2][run], saved[3][run]))
    else panic("the batch hasn't been filled")
  for _ in 0..step % steps_per_save { _ = rng.next() }
  rng
}

inline fn has_term(polynomial: Polynomial, power: Size) -> Bool {
  require power < state_bits

  (polynomial[power / 64] >> (power % 64)) & 1 == 1
}

// Returns x^(n * run_draws) modulo the characteristic polynomial, for each n.
fn jump_polynomials() -> [Polynomial; runs + 1] {
  var polynomials: [Polynomial; runs + 1] = [[1, 0, 0, 0]; runs + 1]
  for n in 1..=runs {
    polynomials[n] = polynomials[n - 1]
    for _ in 0..run_draws { polynomials[n] = times_x(polynomials[n]) }
  }

  polynomials
}

fn times_x(polynomial: Polynomial) -> Polynomial {
  var product = if has_term(polynomial, state_bits - 1) { characteristic } else { [0; 4] }
  for i in 0..4 { product[i] ^= polynomial[i] <<% 1 }
  for i in 1..4 { product[i] ^= polynomial[i - 1] >> 63 }
  product
}
