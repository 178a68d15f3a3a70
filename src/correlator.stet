// Counts how often pairs of streams of signs disagree, at each of many lags.
//
// At lag L, sample i of the first stream is compared with sample i + L of the second. A sample
// whose partner would be beyond either end of the second stream isn't compared.
//
// Streams are counted as they arrive, a chunk at a time, and then forgotten. Lags are taken eight
// at a time. The first stream's chunk is copied with delays of 0 to 7 samples, and the second is
// read from one byte further on for each eight, so the loop that counts never has to shift.
part proofs/correlator

import cpu/simd512
import ./signs { Shift, Stream, straddle, word_bits }

const vector_words = 8
const vector_bits = vector_words * word_bits
const lags_at_once = 8

// A chunk's eight copies take 32 KB, so they stay in the first-level cache for all of its pairs.
const most_vectors = 64

// One copy of the second stream serves this many lags.
const lags_per_copy = vector_bits
const groups_per_copy = lags_per_copy / lags_at_once

// `low_bits[n]` has its first n bits set.
const low_bits: [Vector; vector_bits + 1] = low_bits_table()

// A lag can be as long as any stream, in either direction.
pub type Lag = Int where -(1 << 56) <= it <= 1 << 56

// The consecutive lags from `first` on.
pub data Lags { first: Lag, size: Size }

pub data Count { lag: Lag, compared: Size, disagreed: Size }

// Two streams to compare, by their numbers.
pub data Comparison { first: Size, second: Size, lags: Lags }

// How many samples disagreed at each lag of a comparison, between streams of these sizes.
pub type Tally { pub readonly comparison: Comparison, sizes: (Size, Size), disagreed: List<Int> }
  claim @disagreed.size == @comparison.lags.size.ceil_div(lags_at_once) * lags_at_once

// The samples of the first stream from `from` up to `to`.
data Span { from: Size, to: Size } where from <= to

type Vector = [u64; vector_words]
type ChunkVectors = Int where 1 <= it <= most_vectors

// The part of a stream that has arrived and is still needed. The stream has `size` samples in all.
type Window {
  size: Size,
  first_word: Size = 0,
  words: List<u64> = [],
  arrived: ProofOnly<List<u64>> = proof_only([]),
}
  claim @arrived.size == @first_word + @words.size
  claim every i, word in @words { word == @arrived[@first_word + i] }

// `rows` has the tallies for each first stream, and the next chunk begins at `position`. Counting
// a sample can take others from `behind` before it to `ahead` after it.
pub type Correlator {
  windows: List<Window>,
  rows: List<List<Tally>>,
  behind: Size,
  ahead: Size,
  chunk_vectors: ChunkVectors,
  position: Size = 0,
  asked: ProofOnly<List<Comparison>>,
}
  // There's a tally for each comparison that was asked for.
  claim @rows.size == @windows.size and every comparison in @asked { comparison.first < @rows.size }
  claim every first, row in @rows {
    row.map(tally => tally.comparison) == @asked.filter(comparison => comparison.first == first)
  }
  // `behind` and `ahead` reach as far as any lag does.
  claim @behind >= lags_at_once - 1
  claim every first, row in @rows {
    every tally in row { tally.fits(first, @windows, @behind, @ahead) }
  }
  // No sample is forgotten while a chunk still needs it, or counted before it has arrived.
  claim every window in @windows { window.remembers(@position - @behind) }
  claim every window in @windows { @position == 0 or window.has_arrived(@position + @ahead) }
  // Each tally has counted each sample of the chunks so far exactly once.
  claim every row in @rows { are_counted(row, @windows, @position) }

// Two streams at one lag. Its methods say what comparing their samples singly would find.
pub spec data Pairing { first: Stream, second: Stream, lag: Int }

pub spec fn Pairing.has_partner(self, i: Int) -> Bool {
  0 <= i < @first.size and 0 <= i + @lag < @second.size
}

pub spec fn Pairing.disagrees(self, i: Int) -> Bool {
  @has_partner(i) and @first.is_negative(i) != @second.is_negative(i + @lag)
}

pub spec fn Pairing.compared_before(self, end: Int) -> Int {
  range_list(0, end).count(i => @has_partner(i))
}

pub spec fn Pairing.disagreed_before(self, end: Int) -> Int {
  opaque
  range_list(0, end).count(i => @disagrees(i))
}

// Whether this is what comparing every sample singly would find.
pub spec fn Count.is_right(self, first: Stream, second: Stream) -> Bool {
  pairing = Pairing { first, second, lag: @lag }
  @compared == pairing.compared_before(first.size)
    and @disagreed == pairing.disagreed_before(first.size)
}

// Whether `counts` gives the right count at each lag, for these streams.
pub spec fn Tally.is_right(self, first: Stream, second: Stream) -> Bool {
  @sizes.0 == first.size and @sizes.1 == second.size and every k in 0..@comparison.lags.size {
    pairing = Pairing { first, second, lag: @comparison.lags.first + k }
    @disagreed[k] == pairing.disagreed_before(first.size)
  }
}

pub spec fn Tally.is_right_for(self, streams: [Stream]) -> Bool {
  @comparison.first < streams.size
    and @comparison.second < streams.size
    and @is_right(streams[@comparison.first], streams[@comparison.second])
}

// Each stream, with all of the words that have been added to it.
pub spec fn Correlator.streams(self) -> [Stream] { @windows.map(window => window.stream()) }

pub spec fn Correlator.comparisons(self) -> [Comparison] { @asked }

// Takes the size of each stream.
pub fn Correlator.new(
  sizes: [Size],
  comparisons: [Comparison],
  chunk_vectors: ChunkVectors = most_vectors,
) -> Correlator {
  claim result.streams().size == sizes.size
  claim every n, stream in result.streams() { stream.size == sizes[n] and stream.words.size == 0 }
  claim result.comparisons() == comparisons and result.position == 0

  // A list that grows leaves each smaller copy behind, so this is room for a chunk and some more.
  var windows = sizes.map(size => Window { size })
  for edit window in windows { window.words.reserve(chunk_vectors * vector_words * 5 / 4) }

  var rows = List.filled(sizes.size, List<Tally>()), behind = lags_at_once - 1, ahead = 0
  for at, comparison in comparisons {
    invariant behind >= lags_at_once - 1 and ahead >= 0 and rows.size == sizes.size
    invariant every earlier in comparisons[..at] { earlier.first < rows.size }
    invariant every first, row in rows {
      row.map(tally => tally.comparison) == comparisons[..at].filter(each => each.first == first)
    }

    invariant every first, row in rows {
      every tally in row {
        tally.fits(first, windows, behind, ahead) and every total in tally.disagreed { total == 0 }
      }
    }

    lags = comparison.lags
    rows[comparison.first].push(Tally {
      comparison,
      sizes: (sizes[comparison.first], sizes[comparison.second]),
      disagreed: List.filled(lags.size.round_up(lags_at_once), 0),
    })

    (behind, ahead) = (max(behind, -lags.first), max(ahead, lags.first + lags.size - 1))
  }

  prove every row in rows { are_counted(row, windows, 0) } by { zeros_are_counted(row, windows) }
  Correlator { windows, rows, behind, ahead, chunk_vectors, asked: proof_only(comparisons) }
}

// Adds the next words of a stream. Bits past its last sample are ignored.
pub fn Correlator.add(edit self, stream: Size, words: [u64]) {
  spec before = (old self).streams()
  claim @streams().size == before.size and @comparisons() == (old self).comparisons()
  claim every n, now in @streams() {
    now.size == before[n].size
      and now.words == if n == stream { before[n].words + words } else { before[n].words }
  }

  spec earlier = @windows
  @windows[stream].add(words)
  prove every first, row in @rows { are_counted(row, @windows, @position) } by {
    new_words_change_nothing(row, first, earlier, @windows, @behind, @ahead, @position)
  }
}

// Whether every sample of every stream has been counted.
pub fn Correlator.is_finished(self) -> Bool {
  claim if result {
    every stream in @streams() { stream.size <= word_bits * stream.words.size }
  }

  @windows.all(window => @position >= window.size + lags_at_once - 1)
}

// Counts every chunk that has fully arrived. The threads share the first streams, and each tally is
// only ever added to by one of them.
pub fn Correlator.count(edit self) {
  claim @streams() == (old self).streams() and @comparisons() == (old self).comparisons()

  chunk_samples = @chunk_vectors * vector_bits
  while not @is_finished()
      and @windows.all(window => window.has(@position + chunk_samples + @ahead)) {
    invariant @streams() == (old self).streams() and @comparisons() == (old self).comparisons()
    invariant chunk_samples == @chunk_vectors * vector_bits

    @count_next_chunk()
  }
}

fn Correlator.count_next_chunk(edit self) {
  proved require every window in @windows {
    window.has_arrived(@position + @chunk_vectors * vector_bits + @ahead)
  }

  claim @streams() == (old self).streams() and @comparisons() == (old self).comparisons()
  claim @position == old @position + @chunk_vectors * vector_bits

  count_rows(edit @rows, @windows, @position, @chunk_vectors)
  @position += @chunk_vectors * vector_bits
  forget_all(edit @windows, @position - @behind)
}

// Where the chunk at `position` begins, at a comparison's lag number k. It ends where the next
// begins.
spec fn chunk_start(position: Int, k: Int) -> Int { position - k % lags_at_once }

// At every lag, each sample falls in exactly one chunk, and that one is counted before the
// correlator is finished.
pub proof fn each_sample_is_in_one_chunk(
  correlator: Correlator,
  stream: Size,
  sample: Size,
  k: Size,
) {
  require stream < correlator.windows.size, sample < correlator.windows[stream].size

  spec step = correlator.chunk_vectors * vector_bits
  spec own = (sample + k % lags_at_once) / step
  claim every chunk: Size {
    (chunk_start(chunk * step, k) <= sample < chunk_start((chunk + 1) * step, k)) == (chunk == own)
  }

  claim if correlator.is_finished() { own * step < correlator.position }
}

// Returns the tallies in order of their first streams, and otherwise as they were given.
pub fn Correlator.finish(take self) -> List<Tally> {
  require @is_finished()
  spec streams = (old self).streams()
  claim every wanted: Comparison {
    result.map(tally => tally.comparison).count_of(wanted)
      == (old self).comparisons().count_of(wanted)
  }

  claim every tally in result { tally.is_right_for(streams) }

  prove every first in 0..@rows.size {
    every tally in @rows[first] { tally.is_right_for(streams) }
  } by {
    finished_row_is_right(self, first)
  }

  spec asked = @asked
  var tallies = List<Tally>()
  for first, row in take @rows {
    invariant every tally in tallies { tally.is_right_for(streams) }
    invariant every wanted: Comparison {
      tallies.map(tally => tally.comparison).count_of(wanted)
        == if wanted.first < first { asked.count_of(wanted) } else { 0 }
    }

    tallies.append(row)
  }

  tallies
}

// Returns a count for each lag, in order.
pub fn Tally.counts(self) -> List<Count> {
  claim result.size == @comparison.lags.size
  claim every k, count in result { count.lag == @comparison.lags.first + k }
  claim every first: Stream {
    every second: Stream {
      if @is_right(first, second) {
        every count in result { count.is_right(first, second) }
      }
    }
  }

  lags = @comparison.lags
  List.filled_by(lags.size, k => {
    compared = overlap(@sizes.0, @sizes.1, lags.first + k).size()
    Count { lag: lags.first + k, compared, disagreed: @disagreed[k] }
  })
}

fn count_rows(edit rows: [List<Tally>], windows: [Window], position: Size, vectors: ChunkVectors) {
  spec next = position + vectors * vector_bits
  proved require every first, row in rows { is_ready(row, first, windows, position) }
  claim every n, row in rows {
    are_alike(row, (old rows)[n]) and are_counted(row, windows, next)
  }

  rows.parallel_each((first, edit row) => {
    invariant every n in first..rows.size { identical(rows[n], (old rows)[n]) }
    invariant every n in 0..first {
      are_alike(rows[n], (old rows)[n]) and are_counted(rows[n], windows, next)
    }

    count_chunk(edit row, first, windows, position, vectors)
  })
}

fn forget_all(edit windows: [Window], sample: Int) {
  claim every n, window in windows {
    identical(window.stream(), (old windows)[n].stream())
      and (window.remembers(sample) or not (old windows)[n].remembers(sample))
  }

  for edit window in windows { window.forget_before(sample) }
}

// Returns the samples of the first stream that have a partner in the second.
fn overlap(a_size: Size, b_size: Size, lag: Int) -> Span {
  require -(1 << 56) <= lag
  claim every i: Int {
    (result.from <= i < result.to) == (0 <= i < a_size and 0 <= i + lag < b_size)
  }

  from = max(0, -lag)
  Span { from, to: max(from, min(a_size, b_size - lag)) }
}

fn Span.size(self) -> Size { @to - @from }

// Returns a mask of the span's samples, among the vector's worth that begin at `first`.
inline fn Span.mask(self, first: Int) -> Vector {
  claim every k in 0..vector_words {
    every i in 0..word_bits {
      has_bit(result[k], i) == (@from <= first + word_bits * k + i < @to)
    }
  }

  (from, to) = ((@from - first).clamp(0, vector_bits), (@to - first).clamp(0, vector_bits))
  proof low_bits_are_set(from)
  proof low_bits_are_set(to)
  each_word(k => low_bits[to][k] & ~low_bits[from][k])
}

spec fn Window.stream(self) -> Stream { Stream { words: @arrived, size: @size } }

// Whether none of the stream's samples from this one on has been forgotten.
spec fn Window.remembers(self, sample: Int) -> Bool { @first_word * word_bits <= max(sample, 0) }

spec fn Window.has_arrived(self, end: Int) -> Bool { min(end, @size) <= word_bits * @arrived.size }

fn Window.add(edit self, words: [u64]) {
  claim @arrived == old @arrived + words
  claim @size == old @size and @first_word == old @first_word

  @words.extend(words)
  @arrived = proof_only(@arrived + words)
}

// Whether all of the stream's samples before this one have arrived.
fn Window.has(self, end: Int) -> Bool {
  claim result == @has_arrived(end)

  (@first_word + @words.size) * word_bits >= min(end, @size)
}

fn Window.forget_before(edit self, sample: Int) {
  claim identical(@stream(), (old self).stream())
  claim if (old self).remembers(sample) { @remembers(sample) }

  spent = (sample.floor_div(word_bits) - @first_word).clamp(0, @words.size)
  @words.remove_range(0, spent)
  @first_word += spent
}

// Fills `bytes` with the samples from `from` on. Any that aren't in the window are zeros.
simd fn Window.copy_to(self, from: Int, edit bytes: [u8]) {
  proved require bytes.size % 8 == 0
  proved require @remembers(from)
  claim bytes_spell(bytes, @stream(), from)

  simd512.enable()
  (first, shift) = (from.floor_div(word_bits) - @first_word, from.floor_mod(word_bits))
  size = bytes.size / 8
  start = (-first).clamp(0, size)
  end = (@words.size - 1 - first).clamp(start, size)
  fill_words(edit bytes[..8 * start], i => @padded_word(first + i, shift))
  if start < end {
    words = @words[first + start..first + end + 1]
    fill_words(edit bytes[8 * start..8 * end], i => straddle(words[i], words[i + 1], shift))
  }

  fill_words(edit bytes[8 * end..], i => @padded_word(first + end + i, shift))
  proof shifted_bytes_spell(self, first, shift, bytes)
}

// Returns the 64 bits that begin `shift` bits into one of the window's words, with zeros around
// them.
inline fn Window.padded_word(self, at: Int, shift: Shift) -> u64 {
  claim result == shifted(@words, at, shift)

  straddle(@words.get(at) else 0, @words.get(at + 1) else 0, shift)
}

inline fn fill_words(edit bytes: [u8], word: fn(Int) -> u64) {
  proved require bytes.size % 8 == 0
  claim every n in 0..bytes.size { bytes[n] == byte_of(word(n / 8), n % 8) }

  for i in 0..bytes.size / 8 {
    invariant every n in 0..8 * i { bytes[n] == byte_of(word(n / 8), n % 8) }

    bytes.store_le64(8 * i, word(i))
  }
}

// Adds one chunk to each tally of a first stream. The copy that's delayed by d has the samples from
// `position - d` on, so each lag's chunks begin at its own remainder, and still leave no gap.
simd fn count_chunk(
  edit row: [Tally],
  first: Size,
  windows: [Window],
  position: Size,
  most: ChunkVectors,
) {
  spec next = position + most * vector_bits
  proved require is_ready(row, first, windows, position)
  claim are_alike(row, old row) and are_counted(row, windows, next)

  simd512.enable()
  vectors = min(most, (windows[first].size + lags_at_once - 1 - position).ceil_div(vector_bits))
  if vectors <= 0 or row.is_empty() {
    prove every tally in row { tally.is_counted(windows, next) } by {
      stays_counted(tally, windows, position, next)
    }

    return
  }

  var delayed = [[[u64(0); vector_words]; lags_at_once]; most_vectors]
  var bytes = [u8(0); (most_vectors * vector_bits + lags_per_copy) / 8]
  copied = (vectors * vector_bits + lags_per_copy) / 8
  windows[first].copy_delayed(position, edit delayed[..vectors], edit bytes[..copied])
  for t, edit tally in row {
    invariant every u in t..row.size { identical(row[u], (old row)[u]) }
    invariant every u in 0..t {
      row[u].is_like((old row)[u]) and row[u].is_counted(windows, next)
    }

    tally.add_chunk(delayed[..vectors], windows, position, edit bytes[..copied])
    proof if vectors < most {
      stays_counted(tally, windows, position + vectors * vector_bits, next)
    }
  }
}

// Makes the eight delayed copies of a chunk. `bytes` is working memory.
inline fn Window.copy_delayed(
  self,
  position: Size,
  edit delayed: [[Vector; lags_at_once]],
  edit bytes: [u8],
) {
  require bytes.size == 64 * delayed.size + lags_per_copy / 8
  proved require @remembers(position - (lags_at_once - 1))
  claim copies_spell(delayed, @stream(), position)

  from = position - (lags_at_once - 1)
  @copy_to(from, edit bytes)
  for v in 0..delayed.size {
    invariant copies_spell(delayed[..v], @stream(), position)

    (low, high) = (vector_at(bytes, 64 * v), vector_at(bytes, 64 * v + 8))
    spec earlier = delayed[..v]
    for d in 0..lags_at_once {
      invariant delayed[..v] == earlier
      invariant every e in 0..d {
        vector_spells(delayed[v][e], @stream(), position + vector_bits * v - e)
      }

      delayed[v][d] = each_word(k => straddle(low[k], high[k], lags_at_once - 1 - d))
      prove every k in 0..vector_words {
        word_spells(delayed[v][d][k], @stream(), position + vector_bits * v - d + word_bits * k)
      } by {
        loaded_word_spells(bytes, @stream(), from, 64 * v + 8 * k)
        loaded_word_spells(bytes, @stream(), from, 64 * v + 8 * k + 8)
        straddle_spells(
          low[k],
          high[k],
          lags_at_once - 1 - d,
          @stream(),
          from + vector_bits * v + word_bits * k,
        )
      }
    }
  }
}

// Adds a chunk's disagreements at every lag. `bytes` is working memory.
inline fn Tally.add_chunk(
  edit self,
  delayed: [[Vector; lags_at_once]],
  windows: [Window],
  position: Size,
  edit bytes: [u8],
) {
  require bytes.size == 64 * delayed.size + lags_per_copy / 8
  spec next = position + delayed.size * vector_bits
  proved require @is_counted(windows, position)
  proved require copies_spell(delayed, windows[@comparison.first].stream(), position)
  proved require windows[@comparison.second].remembers(position + @comparison.lags.first)
  claim @is_like(old self) and @is_counted(windows, next)

  (first, second, lags) =
    (windows[@comparison.first], windows[@comparison.second], @comparison.lags)
  for group in 0..@disagreed.size / lags_at_once {
    spec copied_lag = lags.first + (group - group % groups_per_copy) * lags_at_once

    invariant @is_like(old self)
    invariant every k in 0..@disagreed.size {
      @is_counted_at(k, windows, if k < group * lags_at_once { next } else { position })
    }

    invariant group % groups_per_copy == 0
      or bytes_spell(bytes, second.stream(), position + copied_lag)

    (done, skipped) = (group * lags_at_once, group % groups_per_copy)
    if skipped == 0 { second.copy_to(position + lags.first + done, edit bytes) }
    partners = bytes[skipped..][..64 * delayed.size]
    counted = count_lags(delayed, partners, first, second, lags.first + done, position)
    for d, edit total in @disagreed[done..done + lags_at_once] { total += Int(counted[d]) }
  }
}

// Returns a chunk's disagreements at the eight lags from `lag` on. `delayed` and `partners` are
// copies from the two windows.
inline fn count_lags(
  delayed: [[Vector; lags_at_once]],
  partners: [u8],
  first: Window,
  second: Window,
  lag: Int,
  position: Size,
) -> [u32; lags_at_once] {
  require partners.size == 64 * delayed.size, delayed.size <= most_vectors
  spec chunk = Chunk { first: first.stream(), second: second.stream(), lag, position }
  proved require chunk.is_copied(delayed, partners)
  claim every d in 0..lags_at_once { result[d] == chunk.disagreed(d, 0, delayed.size) }

  (start, end) = whole_vectors((first.size, second.size), lag, position, delayed.size)
  var totals = count_whole(delayed[start..end], partners[64 * start..64 * end])
  prove every d in 0..lags_at_once { word_sum(totals[d]) == chunk.disagreed(d, start, end) } by {
    middle = Chunk { ..chunk, position: position + start * vector_bits }
    whole_vectors_count(middle, delayed[start..end], partners[64 * start..64 * end], d, end - start)
  }

  var v = if start > 0 { 0 } else { end }
  while v < delayed.size {
    invariant 0 <= v < start or end <= v <= delayed.size
    invariant every d in 0..lags_at_once {
      word_sum(totals[d]) <= vector_bits * if v < start { v + end - start } else { v }
    }

    invariant every d in 0..lags_at_once {
      word_sum(totals[d])
        == chunk.disagreed(d, 0, v) + if v < start { chunk.disagreed(d, start, end) } else { 0 }
    }

    others = vector_at(partners, 64 * v)
    spec earlier = totals
    for d in 0..lags_at_once {
      invariant every e in d..lags_at_once { totals[e] == earlier[e] }
      invariant every e in 0..d { word_sum(totals[e]) <= word_sum(earlier[e]) + vector_bits }
      invariant every e in 0..d {
        word_sum(totals[e]) == word_sum(earlier[e]) + chunk.disagreed(e, v, v + 1)
      }

      mask = overlap(first.size, second.size, lag + d).mask(position + v * vector_bits - d)
      proof masked_vector_counts(chunk, delayed, partners, d, v, mask)
      totals[d] =
        each_word(k => totals[d][k] +% u64(((delayed[v][d][k] ^ others[k]) & mask[k]).count_ones()))
    }

    v = if v + 1 == start { end } else { v + 1 }
  }

  word_sums(totals)
}

// Returns the start and end of an even number of a chunk's vectors that need no mask.
inline fn whole_vectors(
  sizes: (Size, Size),
  lag: Lag,
  position: Size,
  vectors: Size,
) -> (Size, Size) {
  claim result.0 <= result.1 <= vectors and (result.1 - result.0) % 2 == 0

  // Every sample in them has a partner, at each of the eight lags.
  claim every d in 0..lags_at_once {
    every j in result.0 * vector_bits..result.1 * vector_bits {
      0 <= position + j - d < sizes.0 and 0 <= position + j + lag < sizes.1
    }
  }

  from = max(lags_at_once - 1, -lag) - position
  to = min(sizes.0, sizes.1 - lag) - position
  start = from.ceil_div(vector_bits).clamp(0, vectors)
  (start, start + (to.floor_div(vector_bits).clamp(start, vectors) - start) / 2 * 2)
}

// This is the hot loop. Each bit of `odd` says whether that column has had an odd number of
// disagreements, and only the carries out of it are counted, once for every two vectors.
inline fn count_whole(delayed: [[Vector; lags_at_once]], second: [u8]) -> [Vector; lags_at_once] {
  require second.size == 64 * delayed.size
  proved require delayed.size % 2 == 0 and delayed.size <= most_vectors
  claim every d in 0..lags_at_once {
    every k in 0..vector_words {
      result[d][k] == unlike_bits(delayed, second, d, k, delayed.size)
    }
  }

  var odd = [[u64(0); vector_words]; lags_at_once], twos = [[u64(0); vector_words]; lags_at_once]
  for half in 0..delayed.size / 2 {
    invariant every d in 0..lags_at_once {
      every k in 0..vector_words {
        2 * twos[d][k] + odd[d][k].count_ones() == unlike_bits(delayed, second, d, k, 2 * half)
      }
    }

    v = 2 * half
    (copies, later_copies) = (delayed[v], delayed[v + 1])
    (earlier, later) = (vector_at(second, 64 * v), vector_at(second, 64 * v + 64))
    for d in 0..lags_at_once {
      invariant every e in 0..lags_at_once {
        every k in 0..vector_words {
          2 * twos[e][k] + odd[e][k].count_ones()
            == unlike_bits(delayed, second, e, k, if e < d { v + 2 } else { v })
        }
      }

      add_two(edit twos[d], edit odd[d], (copies[d], later_copies[d]), (earlier, later))
    }
  }

  for d in 0..lags_at_once {
    invariant every e in 0..lags_at_once {
      every k in 0..vector_words {
        unlike_bits(delayed, second, e, k, delayed.size)
          == if e < d { Int(twos[e][k]) } else { 2 * twos[e][k] + odd[e][k].count_ones() }
      }
    }

    twos[d] = each_word(k => (twos[d][k] <<% 1) +% u64(odd[d][k].count_ones()))
  }

  twos
}

// Adds the disagreements of two vectors with their partners.
inline fn add_two(
  edit twos: Vector,
  edit odd: Vector,
  own: (Vector, Vector),
  partners: (Vector, Vector),
) {
  proved require every k in 0..vector_words { twos[k] <= most_vectors * word_bits }
  claim every k in 0..vector_words {
    2 * twos[k] + odd[k].count_ones()
      == 2 * (old twos)[k]
        + (old odd)[k].count_ones()
        + (own.0[k] ^ partners.0[k]).count_ones()
        + (own.1[k] ^ partners.1[k]).count_ones()
  }

  before = odd
  between = each_word(k => before[k] ^ partners.0[k] ^ own.0[k])
  after = each_word(k => between[k] ^ partners.1[k] ^ own.1[k])
  prove every k in 0..vector_words { before[k] ^ between[k] == own.0[k] ^ partners.0[k] }
  prove every k in 0..vector_words { between[k] ^ after[k] == own.1[k] ^ partners.1[k] }
  twos = each_word(k => twos[k] +% u64(carries(before[k], between[k], after[k])))
  odd = after
}

// Returns how many columns went from odd to even, in either of two steps.
inline fn carries(before: u64, between: u64, after: u64) -> Int {
  claim 2 * result + after.count_ones()
    == before.count_ones() + (before ^ between).count_ones() + (between ^ after).count_ones()

  proof low_bits_carry(before, between, after, word_bits)
  ((before & ~between) | (between & ~after)).count_ones()
}

// Adds up the words of each vector.
inline fn word_sums(totals: [Vector; lags_at_once]) -> [u32; lags_at_once] {
  proved require every d in 0..lags_at_once { word_sum(totals[d]) <= u32.max_value() }
  claim every d in 0..lags_at_once { result[d] == word_sum(totals[d]) }

  sums = pair_sums(
    pair_sums(pair_sums(totals[0], totals[1]), pair_sums(totals[2], totals[3])),
    pair_sums(pair_sums(totals[4], totals[5]), pair_sums(totals[6], totals[7])),
  )
  prove every d in 0..lags_at_once { sums[d] == word_sum(totals[d]) } by { cases d }
  var counted = [u32(0); lags_at_once]
  for d in 0..lags_at_once { counted[d] = u32.wrap(sums[d]) }
  counted
}

// Adds up each two neighboring words of `a`, and then of `b`.
inline fn pair_sums(a: Vector, b: Vector) -> Vector {
  proved require word_sum(a) + word_sum(b) <= u64.max_value()
  claim every k in 0..4 {
    result[k] == a[2 * k] + a[2 * k + 1] and result[4 + k] == b[2 * k] + b[2 * k + 1]
  }

  evens = each_word(k => if k < 4 { a[2 * k % 8] } else { b[2 * k % 8] })
  odds = each_word(k => if k < 4 { a[2 * k % 8 + 1] } else { b[2 * k % 8 + 1] })
  each_word(k => evens[k] +% odds[k])
}

inline fn vector_at(bytes: [u8], at: Size) -> Vector {
  require at + 64 <= bytes.size
  claim every k in 0..vector_words { result[k] == bytes.load_le64(at + 8 * k) }

  each_word(k => bytes.load_le64(at + 8 * k))
}

inline fn each_word(word: fn(Int) -> u64) -> Vector {
  claim every k in 0..vector_words { result[k] == word(k) }

  var vector = [u64(0); vector_words]
  for k in 0..vector_words { vector[k] = word(k) }
  vector
}

fn low_bits_table() -> [Vector; vector_bits + 1] {
  var table = [[u64(0); vector_words]; vector_bits + 1]
  for n in 0..vector_bits {
    table[n + 1] = table[n]
    table[n + 1][n / word_bits] |= u64(1) << (n % word_bits)
  }

  table
}
