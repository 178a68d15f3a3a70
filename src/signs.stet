// A stream of one-bit samples, packed into words.
import masks

pub const word_bits = 64

// A bit's position in its word.
pub type Shift = Int where 0 <= it < word_bits

// Sample i is bit i % 64 of word i / 64, and is 1 if the voltage was negative. The bits past the
// last sample mean nothing.
pub type Signs { pub readonly words: List<u64>, pub readonly size: Size }
  where words.size == size.ceil_div(word_bits)

// What proofs know of a stream of `size` samples: the words that have arrived so far.
pub spec data Stream { words: List<u64>, size: Int }

pub spec fn Stream.is_negative(self, at: Int) -> Bool {
  0 <= at < word_bits * @words.size and has_bit(@words[at / word_bits], at % word_bits)
}

pub spec fn Stream.has_samples_of(self, other: Stream) -> Bool {
  @size == other.size and every at in 0..@size { @is_negative(at) == other.is_negative(at) }
}

pub spec fn Signs.stream(self) -> Stream { Stream { words: @words, size: @size } }

pub fn Signs.new(take words: List<u64>, size: Size) -> Signs { Signs { words, size } }

pub fn Signs.is_negative(self, at: Size) -> Bool {
  require at < @size
  claim result == @stream().is_negative(at)

  (@words[at / word_bits] >> (at % word_bits)) & 1 == 1
}

// Writes the first `count` samples as + and -.
pub fn Signs.spell(self, count: Size) -> Text {
  require count <= @size
  claim result.size == count
  claim every at in 0..count {
    result[at] == if @stream().is_negative(at) { '-' } else { '+' }
  }

  var text = ""
  for at in 0..count {
    text.push(if @is_negative(at) { '-' } else { '+' })
  }

  text
}

// Returns the 64 bits that begin `shift` bits into `low`, and run on into `high`.
pub inline fn straddle(low: u64, high: u64, shift: Shift) -> u64 {
  claim every i in 0..64 {
    has_bit(result, i)
      == if i + shift < 64 { has_bit(low, i + shift) } else { has_bit(high, i + shift - 64) }
  } by bits

  // This takes two steps because a shift by 64 isn't allowed.
  (low >> shift) | ((high <<% 1) <<% (63 - shift))
}

// Keeps only the sign of each of 16 voltages, which makes a quarter of a word.
pub inline fn pack(voltages: [F32; 16]) -> u16 {
  claim every k in 0..16 { has_bit(result, k) == (voltages[k] < 0.0) }

  masks.bitmask_x16(k => voltages[k] < 0.0)
}
