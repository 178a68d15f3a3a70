// The correlator's lemmas, and the words that only its helpers' claims use.
part of correlator

// A proof can't see how a constant was made, so the build checks every bit of this one.
const is_table_right: Bool = is_low_bits_table(low_bits)

fn is_low_bits_table(table: [Vector; vector_bits + 1]) -> Bool {
  every n in 0..=vector_bits {
    every k in 0..vector_words {
      every i in 0..word_bits { ((table[n][k] >> i) & 1 == 1) == (word_bits * k + i < n) }
    }
  }
}

spec fn has_low_bits(vector: Vector, n: Int) -> Bool {
  opaque
  every k in 0..vector_words {
    every i in 0..word_bits { has_bit(vector[k], i) == (word_bits * k + i < n) }
  }
}

proof fn low_bits_are_set(n: Int) {
  require 0 <= n <= vector_bits
  claim has_low_bits(low_bits[n], n)

  prove is_table_right

  row_has_low_bits(low_bits, n)
}

proof fn row_has_low_bits(table: [Vector; vector_bits + 1], n: Int) {
  require 0 <= n <= vector_bits, is_low_bits_table(table)
  claim has_low_bits(table[n], n)

  unfold has_low_bits(table[n], n)
}

// How many bits differ in word k of the first few vectors, between one delayed copy and `second`.
spec fn unlike_bits(
  delayed: [[Vector; lags_at_once]],
  second: [u8],
  d: Int,
  k: Int,
  vectors: Int,
) -> Int {
  require 0 <= vectors <= delayed.size, second.size == 64 * delayed.size
  require 0 <= d < lags_at_once, 0 <= k < vector_words
  decreases vectors
  claim 0 <= result <= word_bits * vectors

  if vectors == 0 { return 0 }
  v = vectors - 1
  unlike_bits(delayed, second, d, k, v)
    + (delayed[v][d][k] ^ second.load_le64(64 * v + 8 * k)).count_ones()
}

// Adding two bits to a column's parity gives a new parity, and at most one carry.
proof fn low_bits_carry(before: u64, between: u64, after: u64, bits: Int) {
  require 0 <= bits <= word_bits
  decreases bits
  claim count_ones(before, bits)
      + count_ones(before ^ between, bits)
      + count_ones(between ^ after, bits)
    == count_ones(after, bits) + 2 * count_ones((before & ~between) | (between & ~after), bits)

  if bits > 0 {
    low_bits_carry(before, between, after, bits - 1)
    i = bits - 1
    prove Int((before >> i) & 1)
        + Int(((before ^ between) >> i) & 1)
        + Int(((between ^ after) >> i) & 1)
      == Int((after >> i) & 1)
        + 2 * Int((((before & ~between) | (between & ~after)) >> i) & 1) by bits
  }
}
