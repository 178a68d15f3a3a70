// The correlator's lemmas, and the words that only its helpers' claims use.
part of correlator

// A proof can't see how a constant was made, so the build checks every bit of this one.
const is_table_right: Bool = is_low_bits_table(low_bits)

fn is_low_bits_table(table: [Vector; vector_bits + 1]) -> Bool {
  every n in 0..=vector_bits {
    every k in 0..vector_words {
      every i in 0..word_bits { ((table[n][k] >> i) & 1 == 1) == (word_bits * k + i < n) }
    }
  }
}

spec fn has_low_bits(vector: Vector, n: Int) -> Bool {
  opaque
  every k in 0..vector_words {
    every i in 0..word_bits { has_bit(vector[k], i) == (word_bits * k + i < n) }
  }
}

proof fn low_bits_are_set(n: Int) {
  require 0 <= n <= vector_bits
  claim has_low_bits(low_bits[n], n)

  prove is_table_right

  row_has_low_bits(low_bits, n)
}

proof fn row_has_low_bits(table: [Vector; vector_bits + 1], n: Int) {
  require 0 <= n <= vector_bits, is_low_bits_table(table)
  claim has_low_bits(table[n], n)

  unfold has_low_bits(table[n], n)
}
