// Holds a stream's words from when they arrive until they've been counted.
part of correlator

// The part of a stream that has arrived and is still needed. The stream has `size` samples in all.
type Window {
  size: Size,
  first_word: Size = 0,
  words: List<u64> = [],
  arrived: ProofOnly<List<u64>> = proof_only([]),
}
  claim @arrived.size == @first_word + @words.size
  claim every i, word in @words { word == @arrived[@first_word + i] }

spec fn Window.stream(self) -> Stream { Stream { words: @arrived, size: @size } }

// Whether none of the stream's samples from this one on has been forgotten.
spec fn Window.remembers(self, sample: Int) -> Bool { @first_word * word_bits <= max(sample, 0) }

spec fn Window.has_arrived(self, end: Int) -> Bool { min(end, @size) <= word_bits * @arrived.size }

fn Window.add(edit self, words: [u64]) {
  claim @arrived == old @arrived + words
  claim @size == old @size and @first_word == old @first_word

  @words.extend(words)
  @arrived = proof_only(@arrived + words)
}

// Whether all of the stream's samples before this one have arrived.
fn Window.has(self, end: Int) -> Bool {
  claim result == @has_arrived(end)

  (@first_word + @words.size) * word_bits >= min(end, @size)
}

fn Window.forget_before(edit self, sample: Int) {
  claim identical(@stream(), (old self).stream())
  claim if (old self).remembers(sample) { @remembers(sample) }

  spent = (sample.floor_div(word_bits) - @first_word).clamp(0, @words.size)
  @words.remove_range(0, spent)
  @first_word += spent
}

fn forget_all(edit windows: [Window], sample: Int) {
  claim every n, window in windows {
    identical(window.stream(), (old windows)[n].stream())
      and (window.remembers(sample) or not (old windows)[n].remembers(sample))
  }

  for edit window in windows { window.forget_before(sample) }
}

// Fills `bytes` with the samples from `from` on. Any that aren't in the window are zeros.
simd fn Window.copy_to(self, from: Int, edit bytes: [u8]) {
  proved require bytes.size % 8 == 0
  proved require @remembers(from)
  claim bytes_spell(bytes, @stream(), from)
  claim never panics
  claim terminates

  simd512.enable()
  (first, shift) = (from.floor_div(word_bits) - @first_word, from.floor_mod(word_bits))
  size = bytes.size / 8
  start = (-first).clamp(0, size)
  end = (@words.size - 1 - first).clamp(start, size)
  fill_words(edit bytes[..8 * start], i => @padded_word(first + i, shift))
  if start < end {
    words = @words[first + start..first + end + 1]
    fill_words(edit bytes[8 * start..8 * end], i => straddle(words[i], words[i + 1], shift))
  }

  fill_words(edit bytes[8 * end..], i => @padded_word(first + end + i, shift))
  proof shifted_bytes_spell(self, first, shift, bytes)
}

// Returns the 64 bits that begin `shift` bits into one of the window's words, with zeros around
// them.
inline fn Window.padded_word(self, at: Int, shift: Shift) -> u64 {
  claim result == shifted(@words, at, shift)

  straddle(@words.get(at) else 0, @words.get(at + 1) else 0, shift)
}

inline fn fill_words(edit bytes: [u8], word: fn(Int) -> u64) {
  proved require bytes.size % 8 == 0
  claim every n in 0..bytes.size { bytes[n] == byte_of(word(n / 8), n % 8) }

  for i in 0..bytes.size / 8 { bytes.store_le64(8 * i, word(i)) }
}
