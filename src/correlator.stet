// Counts how often two streams of signs disagree, at each of many lags.
//
// At lag L, sample i of the first stream is compared with sample i + L of the second. A sample
// whose partner would be beyond either end of the second stream isn't compared.
import parallel
import ./signs { Shift, Signs, straddle, word_bits }

// A chunk of each stream is 8 KB, so both stay in the first-level cache for all of the lags.
const default_chunk_samples = 1024 * word_bits

// The chunks are dealt out in at most this many runs, however many threads there are.
const most_runs = 64

// A lag can be as long as any stream, in either direction.
pub type Lag = Int where -(1 << 56) <= it <= 1 << 56

// The consecutive lags from `first` on.
pub data Lags { first: Lag, size: Size }

pub data Count { lag: Lag, compared: Size, disagreed: Size }

// The samples of the first stream from `from` up to `to`.
data Span { from: Size, to: Size } where from <= to

type ChunkSamples = Size where it > 0

// Returns a count for each lag, in order. The threads share the first stream's chunks, and their
// totals are whole numbers, so the order in which they're added can't matter.
pub fn correlate(
  a: Signs,
  b: Signs,
  lags: Lags,
  chunk_samples: ChunkSamples = default_chunk_samples,
) -> List<Count> {
  overlaps = List.filled_by(lags.size, k => overlap(a.size, b.size, lags.first + k))
  totals = parallel.fold(
    a.size.ceil_div(chunk_samples),
    most_runs,
    List.filled(lags.size, 0),
    (edit run, chunk) => {
      for k, whole in overlaps {
        run[k] += disagreements(a, b, lags.first + k, whole.within_chunk(chunk, chunk_samples))
      }
    },
    (edit run, take later) => {
      for k, count in later { run[k] += count }
    },
  )

  List.filled_by(lags.size, k => {
    Count { lag: lags.first + k, compared: overlaps[k].size(), disagreed: totals[k] }
  })
}

// Returns the samples of the first stream that have a partner in the second.
fn overlap(a_size: Size, b_size: Size, lag: Lag) -> Span {
  claim every i: Int {
    (result.from <= i < result.to) == (0 <= i < a_size and 0 <= i + lag < b_size)
  }

  from = max(0, -lag)
  Span { from, to: max(from, min(a_size, b_size - lag)) }
}

fn Span.size(self) -> Size { @to - @from }

// Returns the part of this span that's in one chunk.
fn Span.within_chunk(self, chunk: Size, chunk_samples: ChunkSamples) -> Span {
  // Each sample of the span goes to the one chunk that its position names, and to no other.
  claim every i: Int {
    (result.from <= i < result.to) == (@from <= i < @to and i / chunk_samples == chunk)
  }

  from = max(@from, chunk * chunk_samples)
  Span { from, to: max(from, min(@to, (chunk + 1) * chunk_samples)) }
}

// Counts a ragged head, the first stream's whole words, and a ragged tail.
fn disagreements(a: Signs, b: Signs, lag: Lag, span: Span) -> Int {
  require span.size() == 0
    or (span.to <= a.size and 0 <= span.from + lag and span.to + lag <= b.size)
  tested claim result
    == range_list(span.from, span.to).count(i => { a.is_negative(i) != b.is_negative(i + lag) })

  head_end = min(span.from.round_up(word_bits), span.to)
  words = (span.to - head_end) / word_bits
  tail_start = head_end + words * word_bits
  var total = in_part_word(a, b, lag, Span { from: span.from, to: head_end })
  if words > 0 {
    total += in_words(
      a.words[head_end / word_bits..][..words],
      b.words[(head_end + lag) / word_bits..][..words + 1],
      (head_end + lag) % word_bits,
    )
  }

  total + in_part_word(a, b, lag, Span { from: tail_start, to: span.to })
}

fn in_part_word(a: Signs, b: Signs, lag: Lag, span: Span) -> Int {
  require span.size() < word_bits

  if span.size() == 0 { return 0 }
  wanted = (u64(1) << span.size()) - 1
  ((a.word_from(span.from) ^ b.word_from(span.from + lag)) & wanted).count_ones()
}

// This is the hot loop. With AVX-512 it compares 512 samples in each pass.
simd fn in_words(a: [u64], b: [u64], shift: Shift) -> Int {
  require b.size == a.size + 1

  var total = 0
  for i in 0..a.size {
    total += (a[i] ^ straddle(b[i], b[i + 1], shift)).count_ones()
  }

  total
}
