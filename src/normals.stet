// Makes the numbers that Rng.normal would, in the same order, thousands at a time.
//
// They're each within `ziggurat.point_error` of the real one, which is enough to settle nearly
// every sign. For the rest, `replay` gives the real ones.
import masks
import random { Rng }
import cpu/filters
import cpu/simd
import cpu/simd512
import ./draws { Batch, Draws, RunCount, run_draws, runs }
import ./lanes { transposed }
import ./ziggurat

const batch_draws = runs * run_draws

// The most numbers that can be read at once.
pub const longest_read = 6720

// The stream's numbers from `position` on are `held`, and then those of the draws. The first
// `spent` of those went into an earlier number.
pub type Normals {
  draws: Draws,
  spent: Size,
  pub readonly position: Int,
  held: List<F32>,
  marks: List<Mark>,
}

// The generator whose next normal number is the one at `position`.
data Mark { position: Int, rng: Rng }

// Working memory, which any number of streams can use in turn. Its arrays are in the order of the
// draws, and have room for a whole vector to go past the end.
pub type Scratch {
  batch: Box<Batch>,
  doubt_bits: [u8; batch_draws / 8] = [0; batch_draws / 8],
  doubts: [u16; batch_draws + 32] = [0; batch_draws + 32],
  verdicts: [u16; batch_draws + 16] = [0; batch_draws + 16],
  is_dropped: [u8; batch_draws + 64] = [0; batch_draws + 64],
  pub readonly numbers: [F32; longest_read + batch_draws] = [0.0; longest_read + batch_draws],
}

pub fn Scratch.new() -> Box<Scratch> { Box.of(Scratch { batch: Batch.new() }) }

// The generator's first number is at position 0, and the stream begins with `silence` zeros.
pub fn Normals.new(take rng: Rng, silence: Size = 0) -> Normals {
  require silence <= longest_read
  claim result.position == -silence

  var stream = Normals { draws: Draws.new(rng), spent: 0, position: -silence, held: [], marks: [] }

  // A list that grows leaves each smaller copy behind, so these get all that they usually need.
  stream.held.reserve(2 * run_draws)
  stream.marks.reserve(runs + 4)
  stream.held.grow_by(silence, 0.0)
  stream.marks.push(Mark { position: 0, rng })
  stream
}

// Puts the next `count` numbers at the start of `scratch.numbers`, and moves on by `step` of them.
pub fn Normals.read(edit self, count: Size, step: Size, edit scratch: Scratch) {
  require step <= count <= longest_read
  claim @position == old @position + step

  @marks.remove_range(0, max(@marks.partition_point(mark => mark.position <= @position) - 1, 0))
  var made = @held.size
  scratch.numbers[..made].copy_from(@held)
  while made < count {
    // It takes 1.022 draws to make a number, on average.
    used = min((count - made + (count - made) / 32).ceil_div(run_draws), runs)
    start = made.round_up(16)
    scratch.draw(edit @draws, used, start)
    @spent = scratch.settle(used * run_draws, @spent, start)
    for run in 0..used {
      if scratch.is_dropped[run * run_draws] == 0 {
        @marks.push(Mark {
          position: @position + made,
          rng: scratch.batch.rng_before(run * run_draws),
        })
      }

      made = scratch.keep_run(run, start, made)
    }
  }

  @held.clear()
  @held.extend(scratch.numbers[step..made])
  @position += step
}

// Returns the generator whose next normal number is the one at `position`, which has to be among
// those of the latest read.
pub fn Normals.replay(self, position: Size) -> Rng {
  mark = @marks.last_where(earlier => earlier.position <= position)
    else panic("a number of an earlier read can't be replayed")
  var rng = copy mark.rng
  for _ in mark.position..position { _ = rng.normal() }
  rng
}

// Makes a batch. Its points go in order from `start` on, with a bit for each that's doubtful.
simd fn Scratch.draw(edit self, edit draws: Draws, used: RunCount, start: Size) {
  require start <= longest_read

  simd512.enable()
  simd.enable_gathers()
  var square = [[F32(0); runs]; 16], doubts = [u16(0); 16]
  draws.fill(used, edit @batch.value, (step, digests) => {
    (xs, doubted) = ziggurat.points(digests)
    for run in 0..runs { square[step % 16][run] = xs[run] }
    doubts[step % 16] = doubted
    if step % 16 == 15 {
      by_run = transposed(square)
      for run in 0..runs {
        at = run * run_draws + step - 15
        for k in 0..16 { @numbers[start + at + k] = by_run[run][k] }
        @doubt_bits.store_le16(at / 8, masks.bitmask_x16(k => doubts[k] & (u16(1) << run) != 0))
      }
    }
  })
}

// Lists the doubtful draws among the first `size`, and returns how many there are.
simd fn Scratch.list_doubts(edit self, size: Size) -> Size {
  require size <= batch_draws

  var count = 0
  for word in 0..size.ceil_div(64) {
    var bits = @doubt_bits.load_le64(8 * word), end = count
    count += bits.count_ones()

    // Few words have more than four, so this seldom branches. Any extra entries are written over.
    loop {
      for edit doubt in @doubts[end..end + 4] {
        doubt = u16(64 * word + bits.trailing_zeros())
        bits = masks.clear_first_set_bit(bits)
      }

      end += 4
      if bits == 0 { break }
    }
  }

  while count > 0 and @doubts[count - 1] >= size { count -= 1 }
  count
}

// Gives each doubtful draw its verdict. The batch's last draw has none to follow it.
simd fn Scratch.judge(edit self, doubts: Size) {
  require doubts <= batch_draws

  simd512.enable()
  simd.enable_gathers()
  for first in 0..doubts by 16 {
    var at = [u32(0); 16], own = [u32(0); 16], following = [u32(0); 16]
    for k in 0..16 { at[k] = min(u32(@doubts[first + k]), batch_draws - 1) }
    for k in 0..16 { own[k] = @batch.digest(at[k]) }
    for k in 0..16 {
      following[k] = @batch.digest(min(at[k] + 1, batch_draws - 1))
    }

    verdicts = ziggurat.verdicts(own, following)
    for k in 0..16 {
      @verdicts[first + k] =
        u16(if at[k] == batch_draws - 1 { ziggurat.too_close } else { verdicts[k] })
    }
  }
}

// Flags each of the first `size` draws that doesn't begin a number. The first `spent` are already
// used up, and it returns how many are used up after the last.
fn Scratch.settle(edit self, size: Size, spent: Size, start: Size) -> Size {
  require size <= batch_draws

  doubts = @list_doubts(size)
  @judge(doubts)
  @is_dropped.fill(0)
  @is_dropped[..min(spent, size)].fill(1)
  var unspent = spent
  for i in 0..doubts {
    (at, verdict) = (Int(@doubts[i]), @verdicts[i])
    if at < unspent { continue }
    if u32(verdict) >= ziggurat.too_close {
      unspent = at + @ask_generator(at, start)
      @is_dropped[at + 1..min(unspent, size)].fill(1)
    } else {
      @is_dropped.store_le16(at, verdict)
      unspent = at + 1 + Int(verdict >> 8)
    }
  }

  max(unspent - size, 0)
}

// Has the generator itself make the number that begins at a draw. Returns how many draws it took.
fn Scratch.ask_generator(edit self, at: Size, start: Size) -> Size {
  var before = @batch.rng_before(at), taken = 0
  var after = copy before
  @numbers[start + at] = F32(after.normal())
  while before.stand_in() != after.stand_in() {
    _ = before.next()
    taken += 1
  }

  taken
}

// Adds a run's numbers to the `made` that there are, and returns how many there are then.
simd fn Scratch.keep_run(edit self, run: Size, start: Size, made: Size) -> Size {
  require run < runs, made <= start + run * run_draws, start <= longest_read

  simd512.enable()
  var end = made
  for at in run * run_draws..(run + 1) * run_draws by 16 {
    kept = masks.bitmask_x16(k => @is_dropped[at + k] == 0)
    var row = [u32(0); 16]
    for k in 0..16 { row[k] = @numbers[start + at + k].bits() }
    packed = filters.compress_u32(row, kept)
    edit target = @numbers[end..end + 16]
    for k in 0..16 { target[k] = F32.from_bits(packed[k]) }
    end += kept.count_ones()
  }

  end
}
