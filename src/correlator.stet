// Counts how often pairs of streams of signs disagree, at each of many lags.
//
// At lag L, sample i of the first stream is compared with sample i + L of the second. A sample
// whose partner would be beyond either end of the second stream isn't compared.
//
// Streams are counted as they arrive, a chunk at a time, and then forgotten. Lags are taken eight
// at a time. The first stream's chunk is copied with delays of 0 to 7 samples, and the second is
// read from one byte further on for each eight, so the loop that counts never has to shift.
part correlator/window, correlator/chunks
part correlator/bit_proofs, correlator/chunk_proofs, correlator/tally_proofs

import cpu/simd512
import ./signs { Shift, Stream, straddle, word_bits }

const vector_words = 8
const vector_bits = vector_words * word_bits
const lags_at_once = 8

// A chunk's eight copies take 32 KB, so they stay in the first-level cache for all of its pairs.
const most_vectors = 64

// A lag can be as long as any stream, in either direction.
pub type Lag = Int where -(1 << 56) <= it <= 1 << 56

// The consecutive lags from `first` on.
pub data Lags { first: Lag, size: Size }

pub data Count { lag: Lag, compared: Size, disagreed: Size }

// Two streams to compare, by their numbers.
pub data Comparison { first: Size, second: Size, lags: Lags }

// How many samples disagreed at each lag of a comparison, between streams of these sizes.
pub type Tally { pub readonly comparison: Comparison, sizes: (Size, Size), disagreed: List<Int> }
  claim @disagreed.size == @comparison.lags.size.ceil_div(lags_at_once) * lags_at_once

// The samples of the first stream from `from` up to `to`.
data Span { from: Size, to: Size } where from <= to

type Vector = [u64; vector_words]
type ChunkVectors = Int where 1 <= it <= most_vectors

// `rows` has the tallies for each first stream, and the next chunk begins at `position`. Counting
// a sample can take others from `behind` before it to `ahead` after it.
pub type Correlator {
  windows: List<Window>,
  rows: List<List<Tally>>,
  behind: Size,
  ahead: Size,
  chunk_vectors: ChunkVectors,
  position: Size = 0,
  asked: ProofOnly<List<Comparison>>,
}
  // There's a tally for each comparison that was asked for.
  claim @rows.size == @windows.size and every comparison in @asked { comparison.first < @rows.size }
  claim every first, row in @rows {
    row.map(tally => tally.comparison) == @asked.filter(comparison => comparison.first == first)
  }
  // `behind` and `ahead` reach as far as any lag does.
  claim @behind >= lags_at_once - 1
  claim every first, row in @rows {
    every tally in row { tally.fits(first, @windows, @behind, @ahead) }
  }
  // No sample is forgotten while a chunk still needs it, or counted before it has arrived.
  claim every window in @windows { window.remembers(@position - @behind) }
  claim every window in @windows { @position == 0 or window.has_arrived(@position + @ahead) }
  // Each tally has counted each sample of the chunks so far exactly once.
  claim every row in @rows { are_counted(row, @windows, @position) }

// Two streams at one lag. Its methods say what comparing their samples singly would find.
pub spec data Pairing { first: Stream, second: Stream, lag: Int }

pub spec fn Pairing.has_partner(self, i: Int) -> Bool {
  0 <= i < @first.size and 0 <= i + @lag < @second.size
}

pub spec fn Pairing.disagrees(self, i: Int) -> Bool {
  @has_partner(i) and @first.is_negative(i) != @second.is_negative(i + @lag)
}

pub spec fn Pairing.compared_before(self, end: Int) -> Int {
  range_list(0, end).count(i => @has_partner(i))
}

pub spec fn Pairing.disagreed_before(self, end: Int) -> Int {
  opaque
  range_list(0, end).count(i => @disagrees(i))
}

// Whether this is what comparing every sample singly would find.
pub spec fn Count.is_right(self, first: Stream, second: Stream) -> Bool {
  pairing = Pairing { first, second, lag: @lag }
  @compared == pairing.compared_before(first.size)
    and @disagreed == pairing.disagreed_before(first.size)
}

// Whether `counts` gives the right count at each lag, for these streams.
pub spec fn Tally.is_right(self, first: Stream, second: Stream) -> Bool {
  @sizes.0 == first.size and @sizes.1 == second.size and every k in 0..@comparison.lags.size {
    pairing = Pairing { first, second, lag: @comparison.lags.first + k }
    @disagreed[k] == pairing.disagreed_before(first.size)
  }
}

pub spec fn Tally.is_right_for(self, streams: [Stream]) -> Bool {
  @comparison.first < streams.size
    and @comparison.second < streams.size
    and @is_right(streams[@comparison.first], streams[@comparison.second])
}

// Each stream, with all of the words that have been added to it.
pub spec fn Correlator.streams(self) -> [Stream] { @windows.map(window => window.stream()) }

pub spec fn Correlator.comparisons(self) -> [Comparison] { @asked }

// Takes the size of each stream.
pub fn Correlator.new(
  sizes: [Size],
  comparisons: [Comparison],
  chunk_vectors: ChunkVectors = most_vectors,
) -> Correlator {
  claim result.streams().size == sizes.size
  claim every n, stream in result.streams() { stream.size == sizes[n] and stream.words.size == 0 }
  claim result.comparisons() == comparisons and result.position == 0

  // A list that grows leaves each smaller copy behind, so this is room for a chunk and some more.
  var windows = sizes.map(size => Window { size })
  for edit window in windows { window.words.reserve(chunk_vectors * vector_words * 5 / 4) }

  var rows = List.filled(sizes.size, List<Tally>()), behind = lags_at_once - 1, ahead = 0
  for at, comparison in comparisons {
    invariant behind >= lags_at_once - 1 and ahead >= 0 and rows.size == sizes.size
    invariant every earlier in comparisons[..at] { earlier.first < rows.size }
    invariant every first, row in rows {
      row.map(tally => tally.comparison) == comparisons[..at].filter(each => each.first == first)
    }

    invariant every first, row in rows {
      every tally in row {
        tally.fits(first, windows, behind, ahead) and every total in tally.disagreed { total == 0 }
      }
    }

    lags = comparison.lags
    rows[comparison.first].push(Tally {
      comparison,
      sizes: (sizes[comparison.first], sizes[comparison.second]),
      disagreed: List.filled(lags.size.round_up(lags_at_once), 0),
    })

    (behind, ahead) = (max(behind, -lags.first), max(ahead, lags.first + lags.size - 1))
  }

  prove every row in rows { are_counted(row, windows, 0) } by { zeros_are_counted(row, windows) }
  Correlator { windows, rows, behind, ahead, chunk_vectors, asked: proof_only(comparisons) }
}

// Adds the next words of a stream. Bits past its last sample are ignored.
pub fn Correlator.add(edit self, stream: Size, words: [u64]) {
  spec before = (old self).streams()
  claim @streams().size == before.size and @comparisons() == (old self).comparisons()
  claim every n, now in @streams() {
    now.size == before[n].size
      and now.words == if n == stream { before[n].words + words } else { before[n].words }
  }

  spec earlier = @windows
  @windows[stream].add(words)
  prove every first, row in @rows { are_counted(row, @windows, @position) } by {
    new_words_change_nothing(row, first, earlier, @windows, @behind, @ahead, @position)
  }
}

// Whether every sample of every stream has been counted.
pub fn Correlator.is_finished(self) -> Bool {
  claim if result {
    every stream in @streams() { stream.size <= word_bits * stream.words.size }
  }

  @windows.all(window => @position >= window.size + lags_at_once - 1)
}

// Counts every chunk that has fully arrived. The threads share the first streams, and each tally is
// only ever added to by one of them.
pub fn Correlator.count(edit self) {
  claim @streams() == (old self).streams() and @comparisons() == (old self).comparisons()

  // It can't stall: once every sample has arrived, one call counts them all.
  claim if every window in @windows { window.has_arrived(window.size) } { @is_finished() }

  spec end = (@streams().map(stream => stream.size).max() else 0) + lags_at_once
  chunk_samples = @chunk_vectors * vector_bits
  while not @is_finished()
      and @windows.all(window => window.has(@position + chunk_samples + @ahead)) {
    decreases max(end - @position, 0)

    @count_next_chunk()
  }
}

fn Correlator.count_next_chunk(edit self) {
  proved require every window in @windows {
    window.has_arrived(@position + @chunk_vectors * vector_bits + @ahead)
  }

  claim @streams() == (old self).streams() and @comparisons() == (old self).comparisons()
  claim @position == old @position + @chunk_vectors * vector_bits

  count_rows(edit @rows, @windows, @position, @chunk_vectors)
  @position += @chunk_vectors * vector_bits
  forget_all(edit @windows, @position - @behind)
}

// Where the chunk at `position` begins, at a comparison's lag number k. It ends where the next
// begins.
spec fn chunk_start(position: Int, k: Int) -> Int { position - k % lags_at_once }

// At every lag, each sample falls in exactly one chunk, and that one is counted before the
// correlator is finished.
pub proof fn each_sample_is_in_one_chunk(
  correlator: Correlator,
  stream: Size,
  sample: Size,
  k: Size,
) {
  require stream < correlator.windows.size, sample < correlator.windows[stream].size

  spec step = correlator.chunk_vectors * vector_bits
  spec own = (sample + k % lags_at_once) / step
  claim every chunk: Size {
    (chunk_start(chunk * step, k) <= sample < chunk_start((chunk + 1) * step, k)) == (chunk == own)
  }

  claim if correlator.is_finished() { own * step < correlator.position }
}

// Returns the tallies in order of their first streams, and otherwise as they were given.
pub fn Correlator.finish(take self) -> List<Tally> {
  require @is_finished()
  spec streams = (old self).streams()
  claim every wanted: Comparison {
    result.map(tally => tally.comparison).count_of(wanted)
      == (old self).comparisons().count_of(wanted)
  }

  claim every tally in result { tally.is_right_for(streams) }

  prove every first in 0..@rows.size {
    every tally in @rows[first] { tally.is_right_for(streams) }
  } by {
    finished_row_is_right(self, first)
  }

  spec asked = @asked
  var tallies = List<Tally>()
  for first, row in take @rows {
    invariant every wanted: Comparison {
      tallies.map(tally => tally.comparison).count_of(wanted)
        == if wanted.first < first { asked.count_of(wanted) } else { 0 }
    }

    tallies.append(row)
  }

  tallies
}

// The words past a stream's last sample make no difference.
pub proof fn only_samples_matter(tally: Tally, streams: [Stream], others: [Stream]) {
  require tally.is_right_for(streams), streams.size == others.size
  require every n, stream in streams { stream.has_samples_of(others[n]) }
  claim tally.is_right_for(others)

  Comparison { first, second, lags } = tally.comparison
  prove every k in 0..lags.size {
    Pairing {
      first: streams[first],
      second: streams[second],
      lag: lags.first + k,
    }.disagreed_before(tally.sizes.0)
      == Pairing {
        first: others[first],
        second: others[second],
        lag: lags.first + k,
      }.disagreed_before(tally.sizes.0)
  } by {
    same_samples_same_count(
      Pairing { first: streams[first], second: streams[second], lag: lags.first + k },
      Pairing { first: others[first], second: others[second], lag: lags.first + k },
      tally.sizes.0,
    )
  }
}

// Returns a count for each lag, in order.
pub fn Tally.counts(self) -> List<Count> {
  claim result.size == @comparison.lags.size
  claim every k, count in result { count.lag == @comparison.lags.first + k }
  claim every first: Stream {
    every second: Stream {
      if @is_right(first, second) {
        every count in result { count.is_right(first, second) }
      }
    }
  }

  lags = @comparison.lags
  List.filled_by(lags.size, k => {
    compared = overlap(@sizes.0, @sizes.1, lags.first + k).size()
    Count { lag: lags.first + k, compared, disagreed: @disagreed[k] }
  })
}

fn count_rows(edit rows: [List<Tally>], windows: [Window], position: Size, vectors: ChunkVectors) {
  spec next = position + vectors * vector_bits
  proved require every first, row in rows { is_ready(row, first, windows, position) }
  claim every n, row in rows {
    are_alike(row, (old rows)[n]) and are_counted(row, windows, next)
  }

  rows.parallel_each((first, edit row) => {
    // Each row is counted by one thread, which leaves the others alone.
    invariant every n in 0..first {
      are_alike(rows[n], (old rows)[n]) and are_counted(rows[n], windows, next)
    }

    count_chunk(edit row, first, windows, position, vectors)
  })
}

// Returns the samples of the first stream that have a partner in the second.
fn overlap(a_size: Size, b_size: Size, lag: Int) -> Span {
  require -(1 << 56) <= lag
  claim every i: Int {
    (result.from <= i < result.to) == (0 <= i < a_size and 0 <= i + lag < b_size)
  }

  from = max(0, -lag)
  Span { from, to: max(from, min(a_size, b_size - lag)) }
}

fn Span.size(self) -> Size { @to - @from }
