// Why a tally stays right as words arrive and chunks are counted.
part of correlator

// The tally's streams, at its lag number k.
spec fn Tally.pairing(self, windows: [Window], k: Int) -> Pairing {
  require @has_streams(windows)

  Pairing {
    first: windows[@comparison.first].stream(),
    second: windows[@comparison.second].stream(),
    lag: @comparison.lags.first + k,
  }
}

spec fn Tally.has_streams(self, windows: [Window]) -> Bool {
  @comparison.first < windows.size and @comparison.second < windows.size
}

spec fn Tally.is_counted_at(self, k: Int, windows: [Window], position: Int) -> Bool {
  0 <= k < @disagreed.size
    and @has_streams(windows)
    and @disagreed[k] == @pairing(windows, k).disagreed_before(chunk_start(position, k))
}

// Whether each sample before the chunk at `position` has been counted once, and no other has.
spec fn Tally.is_counted(self, windows: [Window], position: Int) -> Bool {
  @has_streams(windows) and every k in 0..@disagreed.size { @is_counted_at(k, windows, position) }
}

spec fn are_counted(row: [Tally], windows: [Window], position: Int) -> Bool {
  every tally in row { tally.is_counted(windows, position) }
}

spec fn Tally.is_like(self, other: Tally) -> Bool {
  @comparison == other.comparison and @sizes == other.sizes
}

spec fn are_alike(row: [Tally], other: [Tally]) -> Bool {
  row.size == other.size and every t, tally in row { tally.is_like(other[t]) }
}

// Whether a row is counted up to a chunk, and no sample that the chunk needs has been forgotten.
spec fn is_ready(row: [Tally], first: Int, windows: [Window], position: Int) -> Bool {
  0 <= first < windows.size
    and windows[first].remembers(position - (lags_at_once - 1))
    and every tally in row {
      tally.comparison.first == first
        and tally.is_counted(windows, position)
        and windows[tally.comparison.second].remembers(position + tally.comparison.lags.first)
    }
}

proof fn nothing_past_the_end(pairing: Pairing, end: Int) {
  require pairing.first.size <= end
  decreases end - pairing.first.size
  claim pairing.disagreed_before(end) == pairing.disagreed_before(pairing.first.size)

  if end > pairing.first.size { nothing_past_the_end(pairing, end - 1) }
}

proof fn stays_counted(tally: Tally, windows: [Window], position: Int, later: Int) {
  require tally.is_counted(windows, position)
  require windows[tally.comparison.first].size + lags_at_once - 1 <= position <= later
  claim every k in 0..tally.disagreed.size { tally.is_counted_at(k, windows, later) }
}

// Whether a tally belongs in this row, and its lags are within reach.
spec fn Tally.fits(self, first: Int, windows: [Window], behind: Int, ahead: Int) -> Bool {
  lags = @comparison.lags
  @comparison.first == first
    and first < windows.size
    and @comparison.second < windows.size
    and @sizes.0 == windows[first].size
    and @sizes.1 == windows[@comparison.second].size
    and -behind <= lags.first
    and lags.first + lags.size - 1 <= ahead
}

proof fn zeros_are_counted(row: [Tally], windows: [Window]) {
  require every tally in row {
    tally.has_streams(windows) and every total in tally.disagreed { total == 0 }
  }

  claim are_counted(row, windows, 0)
}

proof fn same_samples_same_count(before: Pairing, after: Pairing, end: Int) {
  require every i in 0..end { before.disagrees(i) == after.disagrees(i) }
  claim before.disagreed_before(end) == after.disagreed_before(end)
}

spec fn Window.grows_into(self, later: Window) -> Bool {
  @size == later.size and @arrived.is_prefix_of(later.arrived)
}

// The samples that have been counted had all arrived, so later words can't change them.
proof fn new_words_change_nothing(
  row: [Tally],
  first: Int,
  windows: [Window],
  later: [Window],
  behind: Int,
  ahead: Int,
  position: Int,
) {
  require windows.size == later.size, ahead >= 0, are_counted(row, windows, position)
  require every n, window in windows {
    window.grows_into(later[n]) and (position == 0 or window.has_arrived(position + ahead))
  }

  require every tally in row { tally.fits(first, windows, behind, ahead) }
  claim every tally in row { tally.is_counted(later, position) } by {
    prove every k in 0..tally.disagreed.size { tally.is_counted_at(k, later, position) } by {
      (before, after) = (tally.pairing(windows, k), tally.pairing(later, k))

      same_samples_same_count(before, after, chunk_start(position, k))
    }
  }
}

proof fn finished_tally_is_right(tally: Tally, windows: [Window], position: Int) {
  require tally.is_counted(windows, position)

  spec first = windows[tally.comparison.first]
  spec second = windows[tally.comparison.second]

  require tally.sizes == (first.size, second.size), first.size + lags_at_once - 1 <= position

  claim tally.is_right(first.stream(), second.stream())

  prove every k in 0..tally.disagreed.size {
    tally.disagreed[k] == tally.pairing(windows, k).disagreed_before(first.size)
  } by {
    nothing_past_the_end(tally.pairing(windows, k), chunk_start(position, k))
  }
}

proof fn finished_row_is_right(correlator: Correlator, first: Int) {
  require correlator.is_finished(), 0 <= first < correlator.rows.size
  claim every tally in correlator.rows[first] { tally.is_right_for(correlator.streams()) } by {
    finished_tally_is_right(tally, correlator.windows, correlator.position)
  }
}

proof fn partners_are_consecutive(pairing: Pairing, end: Int) {
  about pairing.compared_before(end)

  decreases max(end, 0)

  claim pairing.compared_before(end) == max(
    min(min(end, pairing.first.size), pairing.second.size - pairing.lag) - max(0, -pairing.lag),
    0,
  )

  if end > 0 { partners_are_consecutive(pairing, end - 1) }
}
