// Counts one chunk, in vector lanes.
part of correlator

// One copy of the second stream serves this many lags.
const lags_per_copy = vector_bits
const groups_per_copy = lags_per_copy / lags_at_once

// `low_bits[n]` has its first n bits set.
const low_bits: [Vector; vector_bits + 1] = low_bits_table()

// Adds one chunk to each tally of a first stream. The copy that's delayed by d has the samples from
// `position - d` on, so each lag's chunks begin at its own remainder, and still leave no gap.
simd fn count_chunk(
  edit row: [Tally],
  first: Size,
  windows: [Window],
  position: Size,
  most: ChunkVectors,
) {
  spec next = position + most * vector_bits
  proved require is_ready(row, first, windows, position)
  claim are_alike(row, old row) and are_counted(row, windows, next)

  simd512.enable()
  vectors = min(most, (windows[first].size + lags_at_once - 1 - position).ceil_div(vector_bits))
  if vectors <= 0 or row.is_empty() {
    prove every tally in row { tally.is_counted(windows, next) } by {
      stays_counted(tally, windows, position, next)
    }

    return
  }

  var delayed = [[[u64(0); vector_words]; lags_at_once]; most_vectors]
  var bytes = [u8(0); (most_vectors * vector_bits + lags_per_copy) / 8]
  copied = (vectors * vector_bits + lags_per_copy) / 8
  windows[first].copy_delayed(position, edit delayed[..vectors], edit bytes[..copied])
  for t, edit tally in row {
    invariant every u in 0..t {
      row[u].is_like((old row)[u]) and row[u].is_counted(windows, next)
    }

    tally.add_chunk(delayed[..vectors], windows, position, edit bytes[..copied])
    proof if vectors < most {
      stays_counted(tally, windows, position + vectors * vector_bits, next)
    }
  }
}

// Makes the eight delayed copies of a chunk. `bytes` is working memory.
inline fn Window.copy_delayed(
  self,
  position: Size,
  edit delayed: [[Vector; lags_at_once]],
  edit bytes: [u8],
) {
  require bytes.size == 64 * delayed.size + lags_per_copy / 8
  proved require @remembers(position - (lags_at_once - 1))
  claim copies_spell(delayed, @stream(), position)

  from = position - (lags_at_once - 1)
  @copy_to(from, edit bytes)
  for v in 0..delayed.size {
    invariant copies_spell(delayed[..v], @stream(), position)

    (low, high) = (vector_at(bytes, 64 * v), vector_at(bytes, 64 * v + 8))
    for d in 0..lags_at_once {
      invariant every e in 0..d {
        vector_spells(delayed[v][e], @stream(), position + vector_bits * v - e)
      }

      delayed[v][d] = each_word(k => straddle(low[k], high[k], lags_at_once - 1 - d))
      prove every k in 0..vector_words {
        word_spells(delayed[v][d][k], @stream(), position + vector_bits * v - d + word_bits * k)
      } by {
        loaded_word_spells(bytes, @stream(), from, 64 * v + 8 * k)
        loaded_word_spells(bytes, @stream(), from, 64 * v + 8 * k + 8)
      }
    }
  }
}

// Adds a chunk's disagreements at every lag. `bytes` is working memory.
inline fn Tally.add_chunk(
  edit self,
  delayed: [[Vector; lags_at_once]],
  windows: [Window],
  position: Size,
  edit bytes: [u8],
) {
  require bytes.size == 64 * delayed.size + lags_per_copy / 8
  spec next = position + delayed.size * vector_bits
  proved require @is_counted(windows, position)
  proved require copies_spell(delayed, windows[@comparison.first].stream(), position)
  proved require windows[@comparison.second].remembers(position + @comparison.lags.first)
  claim @is_like(old self) and @is_counted(windows, next)

  (first, second, lags) =
    (windows[@comparison.first], windows[@comparison.second], @comparison.lags)
  for group in 0..@disagreed.size / lags_at_once {
    spec copied_lag = lags.first + (group - group % groups_per_copy) * lags_at_once

    invariant every k in 0..@disagreed.size {
      @is_counted_at(k, windows, if k < group * lags_at_once { next } else { position })
    }

    invariant group % groups_per_copy == 0
      or bytes_spell(bytes, second.stream(), position + copied_lag)

    (done, skipped) = (group * lags_at_once, group % groups_per_copy)
    if skipped == 0 { second.copy_to(position + lags.first + done, edit bytes) }
    partners = bytes[skipped..][..64 * delayed.size]
    counted = count_lags(delayed, partners, first, second, lags.first + done, position)
    for d, edit total in @disagreed[done..done + lags_at_once] { total += Int(counted[d]) }
  }
}

// Returns a chunk's disagreements at the eight lags from `lag` on. `delayed` and `partners` are
// copies from the two windows.
inline fn count_lags(
  delayed: [[Vector; lags_at_once]],
  partners: [u8],
  first: Window,
  second: Window,
  lag: Int,
  position: Size,
) -> [u32; lags_at_once] {
  require partners.size == 64 * delayed.size, delayed.size <= most_vectors
  spec chunk = Chunk { first: first.stream(), second: second.stream(), lag, position }
  proved require chunk.is_copied(delayed, partners)
  claim every d in 0..lags_at_once { result[d] == chunk.disagreed(d, 0, delayed.size) }

  (start, end) = whole_vectors((first.size, second.size), lag, position, delayed.size)
  var totals = count_whole(delayed[start..end], partners[64 * start..64 * end])
  prove every d in 0..lags_at_once { word_sum(totals[d]) == chunk.disagreed(d, start, end) } by {
    middle = Chunk { ..chunk, position: position + start * vector_bits }
    whole_vectors_count(middle, delayed[start..end], partners[64 * start..64 * end], d, end - start)
  }

  var v = if start > 0 { 0 } else { end }
  while v < delayed.size {
    invariant 0 <= v < start or end <= v <= delayed.size
    invariant every d in 0..lags_at_once {
      word_sum(totals[d]) <= vector_bits * if v < start { v + end - start } else { v }
    }

    invariant every d in 0..lags_at_once {
      word_sum(totals[d])
        == chunk.disagreed(d, 0, v) + if v < start { chunk.disagreed(d, start, end) } else { 0 }
    }

    others = vector_at(partners, 64 * v)
    spec earlier = totals
    for d in 0..lags_at_once {
      invariant every e in d..lags_at_once { totals[e] == earlier[e] }
      invariant every e in 0..d { word_sum(totals[e]) <= word_sum(earlier[e]) + vector_bits }
      invariant every e in 0..d {
        word_sum(totals[e]) == word_sum(earlier[e]) + chunk.disagreed(e, v, v + 1)
      }

      mask = overlap(first.size, second.size, lag + d).mask(position + v * vector_bits - d)
      proof masked_vector_counts(chunk, delayed, partners, d, v, mask)
      totals[d] =
        each_word(k => totals[d][k] +% u64(((delayed[v][d][k] ^ others[k]) & mask[k]).count_ones()))
    }

    v = if v + 1 == start { end } else { v + 1 }
  }

  word_sums(totals)
}

// Returns a mask of the span's samples, among the vector's worth that begin at `first`.
inline fn Span.mask(self, first: Int) -> Vector {
  claim every k in 0..vector_words {
    every i in 0..word_bits {
      has_bit(result[k], i) == (@from <= first + word_bits * k + i < @to)
    }
  }

  (from, to) = ((@from - first).clamp(0, vector_bits), (@to - first).clamp(0, vector_bits))
  proof low_bits_are_set(from)
  proof low_bits_are_set(to)
  each_word(k => low_bits[to][k] & ~low_bits[from][k])
}

// Returns the start and end of an even number of a chunk's vectors that need no mask.
inline fn whole_vectors(
  sizes: (Size, Size),
  lag: Lag,
  position: Size,
  vectors: Size,
) -> (Size, Size) {
  claim result.0 <= result.1 <= vectors and (result.1 - result.0) % 2 == 0

  // Every sample in them has a partner, at each of the eight lags.
  claim every d in 0..lags_at_once {
    every j in result.0 * vector_bits..result.1 * vector_bits {
      0 <= position + j - d < sizes.0 and 0 <= position + j + lag < sizes.1
    }
  }

  from = max(lags_at_once - 1, -lag) - position
  to = min(sizes.0, sizes.1 - lag) - position
  start = from.ceil_div(vector_bits).clamp(0, vectors)
  (start, start + (to.floor_div(vector_bits).clamp(start, vectors) - start) / 2 * 2)
}

// This is the hot loop. Each bit of `odd` says whether that column has had an odd number of
// disagreements, and only the carries out of it are counted, once for every two vectors.
inline fn count_whole(delayed: [[Vector; lags_at_once]], second: [u8]) -> [Vector; lags_at_once] {
  require second.size == 64 * delayed.size
  proved require delayed.size % 2 == 0 and delayed.size <= most_vectors
  claim every d in 0..lags_at_once {
    every k in 0..vector_words {
      result[d][k] == unlike_bits(delayed, second, d, k, delayed.size)
    }
  }

  var odd = [[u64(0); vector_words]; lags_at_once], twos = [[u64(0); vector_words]; lags_at_once]
  for half in 0..delayed.size / 2 {
    // Each word's carries and parities add up to all of its disagreements so far.
    invariant every d in 0..lags_at_once {
      every k in 0..vector_words {
        2 * twos[d][k] + odd[d][k].count_ones() == unlike_bits(delayed, second, d, k, 2 * half)
      }
    }

    v = 2 * half
    (copies, later_copies) = (delayed[v], delayed[v + 1])
    (earlier, later) = (vector_at(second, 64 * v), vector_at(second, 64 * v + 64))
    for d in 0..lags_at_once {
      invariant every e in 0..lags_at_once {
        every k in 0..vector_words {
          2 * twos[e][k] + odd[e][k].count_ones()
            == unlike_bits(delayed, second, e, k, if e < d { v + 2 } else { v })
        }
      }

      add_two(edit twos[d], edit odd[d], (copies[d], later_copies[d]), (earlier, later))
    }
  }

  for d in 0..lags_at_once {
    invariant every e in 0..lags_at_once {
      every k in 0..vector_words {
        unlike_bits(delayed, second, e, k, delayed.size)
          == if e < d { Int(twos[e][k]) } else { 2 * twos[e][k] + odd[e][k].count_ones() }
      }
    }

    twos[d] = each_word(k => (twos[d][k] <<% 1) +% u64(odd[d][k].count_ones()))
  }

  twos
}

// Adds the disagreements of two vectors with their partners.
inline fn add_two(
  edit twos: Vector,
  edit odd: Vector,
  own: (Vector, Vector),
  partners: (Vector, Vector),
) {
  proved require every k in 0..vector_words { twos[k] <= most_vectors * word_bits }
  claim every k in 0..vector_words {
    2 * twos[k] + odd[k].count_ones()
      == 2 * (old twos)[k]
        + (old odd)[k].count_ones()
        + (own.0[k] ^ partners.0[k]).count_ones()
        + (own.1[k] ^ partners.1[k]).count_ones()
  }

  before = odd
  between = each_word(k => before[k] ^ partners.0[k] ^ own.0[k])
  after = each_word(k => between[k] ^ partners.1[k] ^ own.1[k])
  prove every k in 0..vector_words { before[k] ^ between[k] == own.0[k] ^ partners.0[k] }
  prove every k in 0..vector_words { between[k] ^ after[k] == own.1[k] ^ partners.1[k] }
  twos = each_word(k => twos[k] +% u64(carries(before[k], between[k], after[k])))
  odd = after
}

// Returns how many columns went from odd to even, in either of two steps.
inline fn carries(before: u64, between: u64, after: u64) -> Int {
  claim 2 * result + after.count_ones()
    == before.count_ones() + (before ^ between).count_ones() + (between ^ after).count_ones()

  proof low_bits_carry(before, between, after, word_bits)
  ((before & ~between) | (between & ~after)).count_ones()
}

// Adds up the words of each vector.
inline fn word_sums(totals: [Vector; lags_at_once]) -> [u32; lags_at_once] {
  proved require every d in 0..lags_at_once { word_sum(totals[d]) <= u32.max_value() }
  claim every d in 0..lags_at_once { result[d] == word_sum(totals[d]) }

  sums = pair_sums(
    pair_sums(pair_sums(totals[0], totals[1]), pair_sums(totals[2], totals[3])),
    pair_sums(pair_sums(totals[4], totals[5]), pair_sums(totals[6], totals[7])),
  )
  var counted = [u32(0); lags_at_once]
  for d in 0..lags_at_once { counted[d] = u32.wrap(sums[d]) }
  counted
}

// Adds up each two neighboring words of `a`, and then of `b`.
inline fn pair_sums(a: Vector, b: Vector) -> Vector {
  proved require word_sum(a) + word_sum(b) <= u64.max_value()
  claim every k in 0..4 {
    result[k] == a[2 * k] + a[2 * k + 1] and result[4 + k] == b[2 * k] + b[2 * k + 1]
  }

  evens = each_word(k => if k < 4 { a[2 * k % 8] } else { b[2 * k % 8] })
  odds = each_word(k => if k < 4 { a[2 * k % 8 + 1] } else { b[2 * k % 8 + 1] })
  each_word(k => evens[k] +% odds[k])
}

inline fn vector_at(bytes: [u8], at: Size) -> Vector {
  require at + 64 <= bytes.size
  claim every k in 0..vector_words { result[k] == bytes.load_le64(at + 8 * k) }

  each_word(k => bytes.load_le64(at + 8 * k))
}

inline fn each_word(word: fn(Int) -> u64) -> Vector {
  claim every k in 0..vector_words { result[k] == word(k) }

  var vector = [u64(0); vector_words]
  for k in 0..vector_words { vector[k] = word(k) }
  vector
}

fn low_bits_table() -> [Vector; vector_bits + 1] {
  var table = [[u64(0); vector_words]; vector_bits + 1]
  for n in 0..vector_bits {
    table[n + 1] = table[n]
    table[n + 1][n / word_bits] |= u64(1) << (n % word_bits)
  }

  table
}
