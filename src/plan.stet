// What an observation is asked to do, and each snapshot's share of its samples.
import ./receivers { Noise }
import ./telescope { Telescope, longest_delay }

pub type SnapshotCount = Int where it >= 1

// A source in a corner of the field is over 6 lags from the middle one, so fewer would miss it.
pub type LagCount = Int where it >= 16

// `samples` is for each antenna, over all of the snapshots. Keeping the spectra takes memory for
// each pair in each snapshot. `progress_every` is how many snapshots to add between rows of
// progress.
pub data Plan {
  telescope: Telescope,
  samples: Size,
  snapshots: SnapshotCount,
  lags: LagCount,
  noise: Noise,
  seed: u64,
  keeps_spectra: Bool = false,
  progress_every: SnapshotCount? = none,
} where is_long_enough(samples, snapshots, lags)

// Whether every pair has samples to compare at every lag, however far apart its antennas are.
pub fn is_long_enough(samples: Size, snapshots: SnapshotCount, lags: LagCount) -> Bool {
  samples / snapshots - longest_delay >= lags
}

pub fn Plan.samples_in(self, snapshot: Int) -> Int { share(@samples, @snapshots, snapshot) }

// Returns how many of the samples one snapshot takes. The earlier ones take what's left over.
fn share(samples: Size, snapshots: SnapshotCount, index: Int) -> Int {
  claim samples / snapshots <= result <= samples / snapshots + 1

  samples / snapshots + Int(index < samples % snapshots)
}

pub proof fn shares_add_up(samples: Size, snapshots: SnapshotCount) {
  claim range_list(0, snapshots).sum(index => share(samples, snapshots, index)) == samples

  first_shares(samples, snapshots, snapshots)
}

proof fn first_shares(samples: Size, snapshots: SnapshotCount, count: Int) {
  require count >= 0
  claim range_list(0, count).sum(index => share(samples, snapshots, index))
    == count * (samples / snapshots) + min(count, samples % snapshots)

  if count > 0 { first_shares(samples, snapshots, count - 1) }
}
