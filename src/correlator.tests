import random

// The plain version, which compares samples singly and knows nothing of words or chunks.
fn plain_correlate(a: [Bool], b: [Bool], lags: Lags) -> List<Count> {
  List.filled_by(lags.size, k => {
    lag = lags.first + k
    var compared = 0, disagreed = 0
    for i, sample in a {
      partner = b.get(i + lag) else continue
      compared += 1
      if sample != partner { disagreed += 1 }
    }

    Count { lag, compared, disagreed }
  })
}

fn coin_tosses(seed: Int, size: Size) -> List<Bool> {
  var rng = random.new(seed), tosses = List<Bool>()
  for _ in 0..size { tosses.push(rng.chance(0.5)) }
  tosses
}

// The bits past the end are left as `junk`, which must never be counted.
fn packed(samples: [Bool], junk: u64 = 0) -> Signs {
  var words = List.filled(samples.size.ceil_div(64), junk)
  for i, is_negative in samples {
    bit = u64(1) << (i % 64)
    if is_negative { words[i / 64] |= bit } else { words[i / 64] &= ~bit }
  }

  Signs.new(words, samples.size)
}

test "a small case, counted by hand" {
  a = packed([true, false, false, true])
  b = packed([false, true, false, false])
  expect correlate(a, b, Lags { first: -1, size: 3 }) == [
    Count { lag: -1, compared: 3, disagreed: 2 },
    Count { lag: 0, compared: 4, disagreed: 3 },
    Count { lag: 1, compared: 3, disagreed: 0 },
  ]
}

type FewWords = Int where 0 <= it <= 700
type NearbyLag = Int where -750 <= it <= 750

test "any lengths, lags and chunks give the plain version's counts" (
  seed: u32,
  a_size: FewWords,
  b_size: FewWords,
  first: NearbyLag,
  chunk_samples: FewWords,
  junk: u64,
) {
  (a, b) = (coin_tosses(seed, a_size), coin_tosses(-1 - Int(seed), b_size))
  lags = Lags { first, size: 5 }
  expect correlate(packed(a, junk), packed(b, ~junk), lags, chunk_samples + 1)
    == plain_correlate(a, b, lags)
}

test "every lag is right when a stream or a chunk ends beside a word's edge" {
  size = each(0, 1, 63, 64, 65, 127, 128, 129, 193)
  (a, b) = (coin_tosses(1, size), coin_tosses(2, size))
  lags = Lags { first: -size - 2, size: 2 * size + 5 }
  expect correlate(packed(a, u64.max_value()), packed(b), lags, each(63, 64, 65, 128))
    == plain_correlate(a, b, lags)
}

test "streams that always disagree lose no sample when there are more chunks than runs" {
  (a, b) = (List.filled(5000, true), List.filled(5000, false))
  for count in correlate(packed(a), packed(b), Lags { first: -2, size: 5 }, each(1, 7, 64)) {
    expect count.compared == 5000 - count.lag.abs() and count.disagreed == count.compared
  }
}

test "counts are right across chunks of the real size" {
  size = 2 * default_chunk_samples + 77
  (a, b) = (coin_tosses(3, size), coin_tosses(4, size))
  lags = Lags { first: each(-501, -1, 63), size: 3 }
  expect correlate(packed(a), packed(b), lags) == plain_correlate(a, b, lags)
}

test "the longest lags compare nothing" {
  stream = packed(coin_tosses(5, 100))
  lag = each(-(1 << 56), 1 << 56)
  expect correlate(stream, stream, Lags { first: lag, size: 1 })
    == [Count { lag, compared: 0, disagreed: 0 }]
}
