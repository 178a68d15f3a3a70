// The correlator's lemmas, and the words that only its helpers' claims use.
part of correlator

// A proof can't see how a constant was made, so the build checks every bit of this one.
const is_table_right: Bool = is_low_bits_table(low_bits)

fn is_low_bits_table(table: [Vector; vector_bits + 1]) -> Bool {
  every n in 0..=vector_bits {
    every k in 0..vector_words {
      every i in 0..word_bits { ((table[n][k] >> i) & 1 == 1) == (word_bits * k + i < n) }
    }
  }
}

spec fn has_low_bits(vector: Vector, n: Int) -> Bool {
  opaque
  every k in 0..vector_words {
    every i in 0..word_bits { has_bit(vector[k], i) == (word_bits * k + i < n) }
  }
}

proof fn low_bits_are_set(n: Int) {
  require 0 <= n <= vector_bits
  claim has_low_bits(low_bits[n], n)

  prove is_table_right

  row_has_low_bits(low_bits, n)
}

proof fn row_has_low_bits(table: [Vector; vector_bits + 1], n: Int) {
  require 0 <= n <= vector_bits, is_low_bits_table(table)
  claim has_low_bits(table[n], n)

  unfold has_low_bits(table[n], n)
}

// How many bits differ in word k of the first few vectors, between one delayed copy and `second`.
spec fn unlike_bits(
  delayed: [[Vector; lags_at_once]],
  second: [u8],
  d: Int,
  k: Int,
  vectors: Int,
) -> Int {
  require 0 <= vectors <= delayed.size, second.size == 64 * delayed.size
  require 0 <= d < lags_at_once, 0 <= k < vector_words
  decreases vectors
  claim 0 <= result <= word_bits * vectors

  if vectors == 0 { return 0 }
  v = vectors - 1
  unlike_bits(delayed, second, d, k, v)
    + (delayed[v][d][k] ^ second.load_le64(64 * v + 8 * k)).count_ones()
}

// Adding two bits to a column's parity gives a new parity, and at most one carry.
proof fn low_bits_carry(before: u64, between: u64, after: u64, bits: Int) {
  require 0 <= bits <= word_bits
  decreases bits
  claim count_ones(before, bits)
      + count_ones(before ^ between, bits)
      + count_ones(between ^ after, bits)
    == count_ones(after, bits) + 2 * count_ones((before & ~between) | (between & ~after), bits)

  if bits > 0 {
    low_bits_carry(before, between, after, bits - 1)
    i = bits - 1
    prove Int((before >> i) & 1)
        + Int(((before ^ between) >> i) & 1)
        + Int(((between ^ after) >> i) & 1)
      == Int((after >> i) & 1)
        + 2 * Int((((before & ~between) | (between & ~after)) >> i) & 1) by bits
  }
}

// A word, a byte or a list of bytes *spells* a stream if its bits are the samples from `from` on.
spec fn word_spells(word: u64, stream: Stream, from: Int) -> Bool {
  opaque
  every i in 0..word_bits { has_bit(word, i) == stream.is_negative(from + i) }
}

spec fn byte_spells(byte: u8, stream: Stream, from: Int) -> Bool {
  opaque
  every i in 0..8 { has_bit(byte, i) == stream.is_negative(from + i) }
}

spec fn bytes_spell(bytes: [u8], stream: Stream, from: Int) -> Bool {
  every n in 0..bytes.size { byte_spells(bytes[n], stream, from + 8 * n) }
}

proof fn word_has_byte(word: u64, stream: Stream, from: Int, n: Int) {
  require word_spells(word, stream, from), 0 <= n < 8
  claim byte_spells(byte_of(word, n), stream, from + 8 * n)

  unfold word_spells(word, stream, from)
  unfold byte_spells(byte_of(word, n), stream, from + 8 * n)
  prove every i in 0..8 { has_bit(byte_of(word, n), i) == has_bit(word, 8 * n + i) } by bits
}

proof fn straddle_spells(low: u64, high: u64, shift: Shift, stream: Stream, from: Int) {
  require word_spells(low, stream, from), word_spells(high, stream, from + word_bits)
  claim word_spells(straddle(low, high, shift), stream, from + shift)

  unfold word_spells(low, stream, from)
  unfold word_spells(high, stream, from + word_bits)
  unfold word_spells(straddle(low, high, shift), stream, from + shift)
}

spec fn word_or_zero(words: [u64], at: Int) -> u64 {
  if 0 <= at < words.size { words[at] } else { 0 }
}

spec fn shifted(words: [u64], at: Int, shift: Shift) -> u64 {
  straddle(word_or_zero(words, at), word_or_zero(words, at + 1), shift)
}

proof fn kept_word_spells(window: Window, at: Int) {
  require at >= 0 or window.first_word == 0
  claim word_spells(
    word_or_zero(window.words, at),
    window.stream(),
    word_bits * (window.first_word + at),
  )

  unfold word_spells(
    word_or_zero(window.words, at),
    window.stream(),
    word_bits * (window.first_word + at),
  )
}

proof fn shifted_bytes_spell(window: Window, first: Int, shift: Shift, bytes: [u8]) {
  require first >= 0 or window.first_word == 0
  require every n in 0..bytes.size {
    bytes[n] == byte_of(shifted(window.words, first + n / 8, shift), n % 8)
  }

  spec from = word_bits * (window.first_word + first) + shift
  claim bytes_spell(bytes, window.stream(), from)

  prove every n in 0..bytes.size { byte_spells(bytes[n], window.stream(), from + 8 * n) } by {
    at = first + n / 8
    (low, high) = (word_or_zero(window.words, at), word_or_zero(window.words, at + 1))
    kept_word_spells(window, at)
    kept_word_spells(window, at + 1)
    straddle_spells(low, high, shift, window.stream(), word_bits * (window.first_word + at))
    word_has_byte(straddle(low, high, shift), window.stream(), from + word_bits * (n / 8), n % 8)
  }
}

spec fn vector_spells(vector: Vector, stream: Stream, from: Int) -> Bool {
  every k in 0..vector_words { word_spells(vector[k], stream, from + word_bits * k) }
}

// Each copy spells the stream from `position`, less its delay.
spec fn copies_spell(delayed: [[Vector; lags_at_once]], stream: Stream, position: Int) -> Bool {
  every v in 0..delayed.size {
    every d in 0..lags_at_once {
      vector_spells(delayed[v][d], stream, position + vector_bits * v - d)
    }
  }
}

proof fn loaded_word_spells(bytes: [u8], stream: Stream, from: Int, at: Int) {
  require bytes_spell(bytes, stream, from), 0 <= at <= bytes.size - 8
  claim word_spells(bytes.load_le64(at), stream, from + 8 * at)

  word = bytes.load_le64(at)
  loaded_word_has_bytes(bytes, at)
  prove every i in 0..word_bits { has_bit(word, i) == stream.is_negative(from + 8 * at + i) } by {
    bit_is_in_byte(word, i)
    prove byte_of(word, i / 8) == bytes[at + i / 8]
    prove byte_spells(bytes[at + i / 8], stream, from + 8 * (at + i / 8))
    unfold byte_spells(bytes[at + i / 8], stream, from + 8 * (at + i / 8))
  }

  unfold word_spells(word, stream, from + 8 * at)
}

proof fn bit_is_in_byte(word: u64, i: Int) {
  require 0 <= i < word_bits
  claim has_bit(word, i) == has_bit(byte_of(word, i / 8), i % 8) by bits
}

spec fn sum_of_eight(f: fn(Int) -> Int) -> Int {
  f(0) + f(1) + f(2) + f(3) + f(4) + f(5) + f(6) + f(7)
}

spec fn word_sum(vector: Vector) -> Int { sum_of_eight(k => vector[k]) }

// A chunk of two streams, at the eight lags from `lag` on.
spec data Chunk { first: Stream, second: Stream, lag: Int, position: Int }

spec fn Chunk.pairing(self, d: Int) -> Pairing {
  Pairing { first: @first, second: @second, lag: @lag + d }
}

// The first sample of vector v, in the copy that's delayed by d.
spec fn Chunk.sample(self, d: Int, v: Int) -> Int { @position + vector_bits * v - d }

spec fn Chunk.disagreed(self, d: Int, start: Int, end: Int) -> Int {
  @pairing(d).disagreed_among(@sample(d, start), @sample(d, end))
}

spec fn Chunk.is_copied(self, delayed: [[Vector; lags_at_once]], partners: [u8]) -> Bool {
  partners.size == 64 * delayed.size
    and copies_spell(delayed, @first, @position)
    and bytes_spell(partners, @second, @position + @lag)
}

spec fn Pairing.disagreed_among(self, from: Int, to: Int) -> Int {
  @disagreed_before(to) - @disagreed_before(from)
}

proof fn one_more_sample(pairing: Pairing, i: Int) {
  claim pairing.disagreed_among(i, i + 1) == Int(pairing.disagrees(i))

  unfold pairing.disagreed_before(i + 1)
  unfold pairing.disagreed_before(i)
}

// A word that marks the samples that disagree has as many ones as there are of those.
proof fn marks_count(pairing: Pairing, from: Int, marks: u64, bits: Int) {
  require 0 <= bits <= word_bits
  require every i in 0..word_bits { has_bit(marks, i) == pairing.disagrees(from + i) }
  decreases bits
  claim count_ones(marks, bits) == pairing.disagreed_among(from, from + bits)

  if bits > 0 {
    marks_count(pairing, from, marks, bits - 1)
    one_more_sample(pairing, from + bits - 1)
    prove has_bit(marks, bits - 1) == pairing.disagrees(from + bits - 1)
  }
}

proof fn masked_word_counts(pairing: Pairing, from: Int, own: u64, other: u64, mask: u64) {
  require word_spells(own, pairing.first, from)
  require word_spells(other, pairing.second, from + pairing.lag)
  require every i in 0..word_bits { has_bit(mask, i) == pairing.has_partner(from + i) }
  claim ((own ^ other) & mask).count_ones() == pairing.disagreed_among(from, from + word_bits)

  unfold word_spells(own, pairing.first, from)
  unfold word_spells(other, pairing.second, from + pairing.lag)
  prove every i in 0..word_bits {
    has_bit((own ^ other) & mask, i) == (has_bit(mask, i) and has_bit(own, i) != has_bit(other, i))
  } by bits

  marks_count(pairing, from, (own ^ other) & mask, word_bits)
}

proof fn masked_vector_counts(
  chunk: Chunk,
  delayed: [[Vector; lags_at_once]],
  partners: [u8],
  d: Int,
  v: Int,
  mask: Vector,
) {
  require chunk.is_copied(delayed, partners), 0 <= d < lags_at_once, 0 <= v < delayed.size

  spec pairing = chunk.pairing(d)
  spec from = chunk.sample(d, v)

  require every k in 0..vector_words {
    every i in 0..word_bits {
      has_bit(mask[k], i) == pairing.has_partner(from + word_bits * k + i)
    }
  }

  claim every k in 0..vector_words {
    ((delayed[v][d][k] ^ partners.load_le64(64 * v + 8 * k)) & mask[k]).count_ones()
      == pairing.disagreed_among(from + word_bits * k, from + word_bits * (k + 1))
  } by {
    other = partners.load_le64(64 * v + 8 * k)
    loaded_word_spells(partners, chunk.second, chunk.position + chunk.lag, 64 * v + 8 * k)
    masked_word_counts(pairing, from + word_bits * k, delayed[v][d][k], other, mask[k])
  }
}

// Vectors in which every sample has a partner need no mask.
proof fn whole_vectors_count(
  chunk: Chunk,
  delayed: [[Vector; lags_at_once]],
  partners: [u8],
  d: Int,
  vectors: Int,
) {
  require chunk.is_copied(delayed, partners), 0 <= d < lags_at_once, 0 <= vectors <= delayed.size
  require every j in 0..vector_bits * vectors {
    chunk.pairing(d).has_partner(chunk.position + j - d)
  }

  decreases vectors
  claim sum_of_eight(k => unlike_bits(delayed, partners, d, k, vectors))
    == chunk.disagreed(d, 0, vectors)

  if vectors > 0 {
    whole_vectors_count(chunk, delayed, partners, d, vectors - 1)
    masked_vector_counts(chunk, delayed, partners, d, vectors - 1, [u64.max_value(); vector_words])
  }
}

// The tally's streams, at its lag number k.
spec fn Tally.pairing(self, windows: [Window], k: Int) -> Pairing {
  require @has_streams(windows)

  Pairing {
    first: windows[@comparison.first].stream(),
    second: windows[@comparison.second].stream(),
    lag: @comparison.lags.first + k,
  }
}

spec fn Tally.has_streams(self, windows: [Window]) -> Bool {
  @comparison.first < windows.size and @comparison.second < windows.size
}

spec fn Tally.is_counted_at(self, k: Int, windows: [Window], position: Int) -> Bool {
  0 <= k < @disagreed.size
    and @has_streams(windows)
    and @disagreed[k] == @pairing(windows, k).disagreed_before(chunk_start(position, k))
}

// Whether each sample before the chunk at `position` has been counted once, and no other has.
spec fn Tally.is_counted(self, windows: [Window], position: Int) -> Bool {
  @has_streams(windows) and every k in 0..@disagreed.size { @is_counted_at(k, windows, position) }
}

spec fn are_counted(row: [Tally], windows: [Window], position: Int) -> Bool {
  every tally in row { tally.is_counted(windows, position) }
}

spec fn Tally.is_like(self, other: Tally) -> Bool {
  @comparison == other.comparison and @sizes == other.sizes
}

spec fn are_alike(row: [Tally], other: [Tally]) -> Bool {
  row.size == other.size and every t, tally in row { tally.is_like(other[t]) }
}

// Whether a row is counted up to a chunk, and no sample that the chunk needs has been forgotten.
spec fn is_ready(row: [Tally], first: Int, windows: [Window], position: Int) -> Bool {
  0 <= first < windows.size
    and windows[first].remembers(position - (lags_at_once - 1))
    and every tally in row {
      tally.comparison.first == first
        and tally.is_counted(windows, position)
        and windows[tally.comparison.second].remembers(position + tally.comparison.lags.first)
    }
}

proof fn nothing_past_the_end(pairing: Pairing, end: Int) {
  require pairing.first.size <= end
  decreases end - pairing.first.size
  claim pairing.disagreed_before(end) == pairing.disagreed_before(pairing.first.size)

  if end > pairing.first.size {
    nothing_past_the_end(pairing, end - 1)
    one_more_sample(pairing, end - 1)
  }
}

proof fn stays_counted(tally: Tally, windows: [Window], position: Int, later: Int) {
  require tally.is_counted(windows, position)
  require windows[tally.comparison.first].size + lags_at_once - 1 <= position <= later
  claim every k in 0..tally.disagreed.size { tally.is_counted_at(k, windows, later) } by {
    nothing_past_the_end(tally.pairing(windows, k), chunk_start(position, k))
    nothing_past_the_end(tally.pairing(windows, k), chunk_start(later, k))
  }
}

// Whether a tally belongs in this row, and its lags are within reach.
spec fn Tally.fits(self, first: Int, windows: [Window], behind: Int, ahead: Int) -> Bool {
  lags = @comparison.lags
  @comparison.first == first
    and first < windows.size
    and @comparison.second < windows.size
    and @sizes.0 == windows[first].size
    and @sizes.1 == windows[@comparison.second].size
    and -behind <= lags.first
    and lags.first + lags.size - 1 <= ahead
}

proof fn zeros_are_counted(row: [Tally], windows: [Window]) {
  require every tally in row {
    tally.has_streams(windows) and every total in tally.disagreed { total == 0 }
  }

  claim are_counted(row, windows, 0)
}

proof fn same_samples_same_count(before: Pairing, after: Pairing, end: Int) {
  require every i in 0..end { before.disagrees(i) == after.disagrees(i) }
  claim before.disagreed_before(end) == after.disagreed_before(end)

  unfold before.disagreed_before(end)
  unfold after.disagreed_before(end)
}

spec fn Window.grows_into(self, later: Window) -> Bool {
  @size == later.size and @arrived.is_prefix_of(later.arrived)
}

proof fn arrived_sample_stays(window: Window, later: Window, i: Int) {
  require window.grows_into(later), window.has_arrived(i + 1), i < window.size
  claim window.stream().is_negative(i) == later.stream().is_negative(i)
}

// The samples that have been counted had all arrived, so later words can't change them.
proof fn new_words_change_nothing(
  row: [Tally],
  first: Int,
  windows: [Window],
  later: [Window],
  behind: Int,
  ahead: Int,
  position: Int,
) {
  require windows.size == later.size, ahead >= 0, are_counted(row, windows, position)
  require every n, window in windows {
    window.grows_into(later[n]) and (position == 0 or window.has_arrived(position + ahead))
  }

  require every tally in row { tally.fits(first, windows, behind, ahead) }
  claim every tally in row { tally.is_counted(later, position) } by {
    second = tally.comparison.second
    prove every k in 0..tally.disagreed.size { tally.is_counted_at(k, later, position) } by {
      (before, after) = (tally.pairing(windows, k), tally.pairing(later, k))
      prove every i in 0..chunk_start(position, k) {
        before.disagrees(i) == after.disagrees(i)
      } by {
        if before.has_partner(i) {
          arrived_sample_stays(windows[first], later[first], i)
          arrived_sample_stays(windows[second], later[second], i + before.lag)
        }
      }

      same_samples_same_count(before, after, chunk_start(position, k))
    }
  }
}

proof fn finished_tally_is_right(tally: Tally, windows: [Window], position: Int) {
  require tally.is_counted(windows, position)

  spec first = windows[tally.comparison.first]
  spec second = windows[tally.comparison.second]

  require tally.sizes == (first.size, second.size), first.size + lags_at_once - 1 <= position

  claim tally.is_right(first.stream(), second.stream())

  prove every k in 0..tally.disagreed.size {
    tally.disagreed[k] == tally.pairing(windows, k).disagreed_before(first.size)
  } by {
    nothing_past_the_end(tally.pairing(windows, k), chunk_start(position, k))
  }
}

proof fn finished_row_is_right(correlator: Correlator, first: Int) {
  require correlator.is_finished(), 0 <= first < correlator.rows.size
  claim every tally in correlator.rows[first] { tally.is_right_for(correlator.streams()) } by {
    finished_tally_is_right(tally, correlator.windows, correlator.position)
  }
}

proof fn partners_are_consecutive(pairing: Pairing, end: Int) {
  about pairing.compared_before(end)

  decreases max(end, 0)

  claim pairing.compared_before(end) == max(
    min(min(end, pairing.first.size), pairing.second.size - pairing.lag) - max(0, -pairing.lag),
    0,
  )

  if end > 0 { partners_are_consecutive(pairing, end - 1) }
}
