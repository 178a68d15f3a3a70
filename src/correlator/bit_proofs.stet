// Why the masks, the carries and the copies have the right bits.
part of correlator

// A proof can't see how a constant was made, so the build checks every bit of this one.
const is_table_right: Bool = is_low_bits_table(low_bits)

fn is_low_bits_table(table: [Vector; vector_bits + 1]) -> Bool {
  every n in 0..=vector_bits {
    every k in 0..vector_words {
      every i in 0..word_bits { ((table[n][k] >> i) & 1 == 1) == (word_bits * k + i < n) }
    }
  }
}

spec fn has_low_bits(vector: Vector, n: Int) -> Bool {
  opaque
  every k in 0..vector_words {
    every i in 0..word_bits { has_bit(vector[k], i) == (word_bits * k + i < n) }
  }
}

proof fn low_bits_are_set(n: Int) {
  require 0 <= n <= vector_bits
  claim has_low_bits(low_bits[n], n)

  prove is_table_right

  row_has_low_bits(low_bits, n)
}

proof fn row_has_low_bits(table: [Vector; vector_bits + 1], n: Int) {
  require 0 <= n <= vector_bits, is_low_bits_table(table)
  claim has_low_bits(table[n], n)
}

// Adding two bits to a column's parity gives a new parity, and at most one carry.
proof fn low_bits_carry(before: u64, between: u64, after: u64, bits: Int) {
  require 0 <= bits <= word_bits
  decreases bits
  claim count_ones(before, bits)
      + count_ones(before ^ between, bits)
      + count_ones(between ^ after, bits)
    == count_ones(after, bits) + 2 * count_ones((before & ~between) | (between & ~after), bits)

  if bits > 0 { low_bits_carry(before, between, after, bits - 1) }
}

// A word, a byte or a list of bytes *spells* a stream if its bits are the samples from `from` on.
spec fn word_spells(word: u64, stream: Stream, from: Int) -> Bool {
  opaque
  every i in 0..word_bits { has_bit(word, i) == stream.is_negative(from + i) }
}

spec fn byte_spells(byte: u8, stream: Stream, from: Int) -> Bool {
  opaque
  every i in 0..8 { has_bit(byte, i) == stream.is_negative(from + i) }
}

spec fn bytes_spell(bytes: [u8], stream: Stream, from: Int) -> Bool {
  every n in 0..bytes.size { byte_spells(bytes[n], stream, from + 8 * n) }
}

spec fn word_or_zero(words: [u64], at: Int) -> u64 {
  if 0 <= at < words.size { words[at] } else { 0 }
}

spec fn shifted(words: [u64], at: Int, shift: Shift) -> u64 {
  straddle(word_or_zero(words, at), word_or_zero(words, at + 1), shift)
}

proof fn shifted_bytes_spell(window: Window, first: Int, shift: Shift, bytes: [u8]) {
  require first >= 0 or window.first_word == 0
  require every n in 0..bytes.size {
    bytes[n] == byte_of(shifted(window.words, first + n / 8, shift), n % 8)
  }

  spec from = word_bits * (window.first_word + first) + shift
  claim bytes_spell(bytes, window.stream(), from)
}

spec fn vector_spells(vector: Vector, stream: Stream, from: Int) -> Bool {
  every k in 0..vector_words { word_spells(vector[k], stream, from + word_bits * k) }
}

// Each copy spells the stream from `position`, less its delay.
spec fn copies_spell(delayed: [[Vector; lags_at_once]], stream: Stream, position: Int) -> Bool {
  every v in 0..delayed.size {
    every d in 0..lags_at_once {
      vector_spells(delayed[v][d], stream, position + vector_bits * v - d)
    }
  }
}

proof fn loaded_word_spells(bytes: [u8], stream: Stream, from: Int, at: Int) {
  require bytes_spell(bytes, stream, from), 0 <= at <= bytes.size - 8
  claim word_spells(bytes.load_le64(at), stream, from + 8 * at)

  loaded_word_has_bytes(bytes, at)
}
