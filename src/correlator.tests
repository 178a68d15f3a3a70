import random
import ./signs { Signs }

// The plain version, which compares samples singly and knows nothing of words or chunks.
fn plain_correlate(a: [Bool], b: [Bool], lags: Lags) -> List<Count> {
  List.filled_by(lags.size, k => {
    lag = lags.first + k
    var compared = 0, disagreed = 0
    for i, sample in a {
      partner = b.get(i + lag) else continue
      compared += 1
      if sample != partner { disagreed += 1 }
    }

    Count { lag, compared, disagreed }
  })
}

fn coin_tosses(seed: Int, size: Size) -> List<Bool> {
  var rng = random.new(seed), tosses = List<Bool>()
  for _ in 0..size { tosses.push(rng.chance(0.5)) }
  tosses
}

// The bits past the end are left as `junk`, which must never be counted.
fn packed(samples: [Bool], junk: u64 = 0) -> Signs {
  var words = List.filled(samples.size.ceil_div(64), junk)
  for i, is_negative in samples {
    bit = u64(1) << (i % 64)
    if is_negative { words[i / 64] |= bit } else { words[i / 64] &= ~bit }
  }

  Signs.new(words, samples.size)
}

// Gives the correlator each stream a few words at a time, the second ahead of the first.
fn correlate_all(
  streams: [Signs],
  comparisons: [Comparison],
  chunk_vectors: ChunkVectors,
  piece: Size,
) -> List<List<Count>> {
  var correlator = Correlator.new(streams.map(stream => stream.size), comparisons, chunk_vectors)
  var given = 0
  while not correlator.is_finished() {
    for i, stream in reverse streams {
      correlator.add(i, stream.words[min(given, stream.words.size)..].first_items(piece))
      correlator.count()
    }

    given += piece
  }

  correlator.finish().map(tally => tally.counts())
}

fn correlate(
  a: Signs,
  b: Signs,
  lags: Lags,
  chunk_vectors: ChunkVectors = most_vectors,
  piece: Size = 1,
) -> List<Count> {
  correlate_all([a, b], [Comparison { first: 0, second: 1, lags }], chunk_vectors, piece)[0]
}

test "a small case, counted by hand" {
  a = packed([true, false, false, true])
  b = packed([false, true, false, false])
  expect correlate(a, b, Lags { first: -1, size: 3 }) == [
    Count { lag: -1, compared: 3, disagreed: 2 },
    Count { lag: 0, compared: 4, disagreed: 3 },
    Count { lag: 1, compared: 3, disagreed: 0 },
  ]
}

type FewVectors = Int where 0 <= it <= 3500
type NearbyLag = Int where -3600 <= it <= 3600
type Few = Int where 1 <= it <= 10

test "any lengths, lags and chunks give the plain version's counts" (
  seed: u32,
  a_size: FewVectors,
  b_size: FewVectors,
  first: NearbyLag,
  lag_count: Few,
  chunk_vectors: Few,
  piece: Few,
  junk: u64,
) {
  (a, b) = (coin_tosses(seed, a_size), coin_tosses(-1 - Int(seed), b_size))
  lags = Lags { first, size: lag_count }
  expect correlate(packed(a, junk), packed(b, ~junk), lags, chunk_vectors, piece)
    == plain_correlate(a, b, lags)
}

test "every lag is right when a stream ends beside a word's edge" {
  size = each(0, 1, 63, 64, 65, 127, 128, 129, 193)
  (a, b) = (coin_tosses(1, size), coin_tosses(2, size))
  lags = Lags { first: -size - 2, size: 2 * size + 5 }
  expect correlate(packed(a, u64.max_value()), packed(b), lags, each(1, 2))
    == plain_correlate(a, b, lags)
}

test "lags are right when a stream or an overlap ends beside a vector's edge" {
  size = each(505, 506, 511, 512, 513, 1529, 1530, 1536, 1537, 2049)
  (a, b) = (coin_tosses(1, size), coin_tosses(2, size))
  lags = Lags { first: each(-521, -9, 503), size: 19 }
  expect correlate(packed(a, u64.max_value()), packed(b), lags, each(1, 2, 3, 64))
    == plain_correlate(a, b, lags)
}

test "every lag is right when there are more than one copy serves" {
  (a, b) = (coin_tosses(1, 1700), coin_tosses(2, 1700))
  lags = Lags { first: -555, size: 2 * lags_per_copy + 3 }
  expect correlate(packed(a), packed(b), lags, 3) == plain_correlate(a, b, lags)
}

test "pairs that share streams each get their own counts" {
  streams = List.filled_by(4, seed => coin_tosses(seed, 6000))
  comparisons = [(0, 1, -500), (0, 3, 480), (1, 2, -3), (1, 3, -77), (2, 3, 130)].map(
    ((first, second, lag)) => Comparison { first, second, lags: Lags { first: lag, size: 17 } }
  )
  expect correlate_all(streams.map(stream => packed(stream)), comparisons, 4, 13)
    == comparisons.map(
      wanted => plain_correlate(streams[wanted.first], streams[wanted.second], wanted.lags)
    )
}

test "streams that always disagree lose no sample over many chunks" {
  (a, b) = (List.filled(5000, true), List.filled(5000, false))
  for count in correlate(packed(a), packed(b), Lags { first: -2, size: 5 }, each(1, 7, 64)) {
    expect count.compared == 5000 - count.lag.abs() and count.disagreed == count.compared
  }
}

// A sample that's missing from a window reads as zero, so it shows among ones. Windows hold whole
// words, so being one sample short only matters at a lag that reaches just into another word.
test "no sample is counted before it arrives, or forgotten too soon" {
  is_first_negative = each(true, false)
  (a, b) = (List.filled(1300, is_first_negative), List.filled(1300, not is_first_negative))
  lags = Lags { first: each(-65, -64, -9, -7, -1, 0, 1, 57, 64, 65), size: each(1, 9) }
  for count in correlate(packed(a), packed(b), lags, chunk_vectors: 1, piece: 1) {
    expect count.disagreed == 1300 - count.lag.abs()
  }
}

test "counts are right across chunks of the real size" {
  size = 4 * most_vectors * vector_bits + 77
  (a, b) = (coin_tosses(3, size), coin_tosses(4, size))
  lags = Lags { first: each(-501, -1, 63), size: 3 }
  expect correlate(packed(a), packed(b), lags) == plain_correlate(a, b, lags)
}

test "the longest lags compare nothing" {
  stream = packed(coin_tosses(5, 100))
  lag = each(-(1 << 56), 1 << 56)
  expect correlate(stream, stream, Lags { first: lag, size: 1 })
    == [Count { lag, compared: 0, disagreed: 0 }]
}

test "a word can be copied from any sample on" (first: u64, second: u64, third: u64) {
  stream = Signs.new([first, second, third], 150)
  var window = Window { size: stream.size }
  window.add(stream.words)
  for at in -64..stream.size {
    var bytes = [u8(0); 8]
    window.copy_to(at, edit bytes)
    for k in max(0, -at)..min(64, stream.size - at) {
      expect ((bytes.load_le64(0) >> k) & 1 == 1) == stream.is_negative(at + k)
    }
  }
}
