// The lemmas that carry the correlator's claims over to a snapshot.
part of snapshot

proof fn same_comparisons_same_pairs(tallies: [Tally], comparisons: [Comparison], antennas: Int) {
  require is_permutation(tallies.map(tally => tally.comparison), comparisons)
  require has_each_pair_once(comparisons.map(each => pair_of(each)), antennas)
  claim has_each_pair_once(tallies.map(tally => pair_of(tally.comparison)), antennas)

  counted = tallies.map(tally => tally.comparison)
  permutation_map(counted, comparisons, each => pair_of(each))
}

spec fn are_right(tallies: [Tally], streams: [Signs]) -> Bool {
  every tally in tallies { tally.is_right_for(streams.map(signs => signs.stream())) }
}

proof fn kept_signs_are_enough(tallies: [Tally], heard: [Stream], kept: [Signs]) {
  require every tally in tallies { tally.is_right_for(heard) }, kept.size == heard.size
  require every n, signs in kept {
    signs.size == heard[n].size and signs.words.is_prefix_of(heard[n].words)
  }

  claim are_right(tallies, kept)

  streams = kept.map(signs => signs.stream())
  prove every tally in tallies { tally.is_right_for(streams) } by {
    correlator.only_samples_matter(tally, heard, streams)
  }
}
