// Why the ones in a chunk's words add up to the samples that disagree.
part of correlator

// How many bits differ in word k of the first few vectors, between one delayed copy and `second`.
spec fn unlike_bits(
  delayed: [[Vector; lags_at_once]],
  second: [u8],
  d: Int,
  k: Int,
  vectors: Int,
) -> Int {
  require 0 <= vectors <= delayed.size, second.size == 64 * delayed.size
  require 0 <= d < lags_at_once, 0 <= k < vector_words
  decreases vectors
  claim 0 <= result <= word_bits * vectors

  if vectors == 0 { return 0 }
  v = vectors - 1
  unlike_bits(delayed, second, d, k, v)
    + (delayed[v][d][k] ^ second.load_le64(64 * v + 8 * k)).count_ones()
}

spec fn sum_of_eight(f: fn(Int) -> Int) -> Int {
  f(0) + f(1) + f(2) + f(3) + f(4) + f(5) + f(6) + f(7)
}

spec fn word_sum(vector: Vector) -> Int { sum_of_eight(k => vector[k]) }

// A chunk of two streams, at the eight lags from `lag` on.
spec data Chunk { first: Stream, second: Stream, lag: Int, position: Int }

spec fn Chunk.pairing(self, d: Int) -> Pairing {
  Pairing { first: @first, second: @second, lag: @lag + d }
}

// The first sample of vector v, in the copy that's delayed by d.
spec fn Chunk.sample(self, d: Int, v: Int) -> Int { @position + vector_bits * v - d }

spec fn Chunk.disagreed(self, d: Int, start: Int, end: Int) -> Int {
  @pairing(d).disagreed_among(@sample(d, start), @sample(d, end))
}

spec fn Chunk.is_copied(self, delayed: [[Vector; lags_at_once]], partners: [u8]) -> Bool {
  partners.size == 64 * delayed.size
    and copies_spell(delayed, @first, @position)
    and bytes_spell(partners, @second, @position + @lag)
}

spec fn Pairing.disagreed_among(self, from: Int, to: Int) -> Int {
  @disagreed_before(to) - @disagreed_before(from)
}

proof fn one_more_sample(pairing: Pairing, i: Int) {
  claim pairing.disagreed_among(i, i + 1) == Int(pairing.disagrees(i))
}

// A word that marks the samples that disagree has as many ones as there are of those.
proof fn marks_count(pairing: Pairing, from: Int, marks: u64, bits: Int) {
  require 0 <= bits <= word_bits
  require every i in 0..word_bits { has_bit(marks, i) == pairing.disagrees(from + i) }
  decreases bits
  claim count_ones(marks, bits) == pairing.disagreed_among(from, from + bits)

  if bits > 0 {
    marks_count(pairing, from, marks, bits - 1)
    one_more_sample(pairing, from + bits - 1)
  }
}

proof fn masked_word_counts(pairing: Pairing, from: Int, own: u64, other: u64, mask: u64) {
  require word_spells(own, pairing.first, from)
  require word_spells(other, pairing.second, from + pairing.lag)
  require every i in 0..word_bits { has_bit(mask, i) == pairing.has_partner(from + i) }
  claim ((own ^ other) & mask).count_ones() == pairing.disagreed_among(from, from + word_bits)

  marks_count(pairing, from, (own ^ other) & mask, word_bits)
}

proof fn masked_vector_counts(
  chunk: Chunk,
  delayed: [[Vector; lags_at_once]],
  partners: [u8],
  d: Int,
  v: Int,
  mask: Vector,
) {
  require chunk.is_copied(delayed, partners), 0 <= d < lags_at_once, 0 <= v < delayed.size

  spec pairing = chunk.pairing(d)
  spec from = chunk.sample(d, v)

  require every k in 0..vector_words {
    every i in 0..word_bits {
      has_bit(mask[k], i) == pairing.has_partner(from + word_bits * k + i)
    }
  }

  claim every k in 0..vector_words {
    ((delayed[v][d][k] ^ partners.load_le64(64 * v + 8 * k)) & mask[k]).count_ones()
      == pairing.disagreed_among(from + word_bits * k, from + word_bits * (k + 1))
  } by {
    other = partners.load_le64(64 * v + 8 * k)
    loaded_word_spells(partners, chunk.second, chunk.position + chunk.lag, 64 * v + 8 * k)
    masked_word_counts(pairing, from + word_bits * k, delayed[v][d][k], other, mask[k])
  }
}

// Vectors in which every sample has a partner need no mask.
proof fn whole_vectors_count(
  chunk: Chunk,
  delayed: [[Vector; lags_at_once]],
  partners: [u8],
  d: Int,
  vectors: Int,
) {
  require chunk.is_copied(delayed, partners), 0 <= d < lags_at_once, 0 <= vectors <= delayed.size
  require every j in 0..vector_bits * vectors {
    chunk.pairing(d).has_partner(chunk.position + j - d)
  }

  decreases vectors
  claim sum_of_eight(k => unlike_bits(delayed, partners, d, k, vectors))
    == chunk.disagreed(d, 0, vectors)

  if vectors > 0 {
    whole_vectors_count(chunk, delayed, partners, d, vectors - 1)
    masked_vector_counts(chunk, delayed, partners, d, vectors - 1, [u64.max_value(); vector_words])
  }
}
