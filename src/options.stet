// The command line: its options, its mistakes, and what it asks for.
import cli
import random
import ./cleaning
import ./plan { LagCount, Plan, SnapshotCount, is_long_enough }
import ./receivers { Noise }
import ./sky { Source }
import ./telescope { AntennaCount, Telescope, longest_delay }
import ./threading { ThreadCount }

const default_sources = 5
const default_clean_limit = 50

// Simulates a radio telescope array that keeps one bit of each sample, and maps the sky with it.
pub data Options {
  antennas: AntennaCount = 12,    // how many antennas the array has
  samples: Size = 4_000_000,      // samples for each antenna, over all of the snapshots
  snapshots: SnapshotCount = 64,  // how many times to listen, in 12 hours of the Earth's turning
  lags: LagCount = 48,            // how many lags to count for each pair
  noise: Noise = 20.0,            // each receiver's noise, where the brightest invented source is 1
  sources: Size?,                 // how many sources to invent, in place of 5
  plant: List<Source>,            // plant your own source, at offsets from -30 to 30 arcminutes
  seed: u64 = 1,                  // chooses the sky and the noise
  progress: SnapshotCount?,       // show the map's noise and found sources after every N snapshots
  clean: Bool,                    // clean the sidelobes away, to show the faint sources
  clean_limit: cleaning.Limit?,   // with --clean, the most detections to make, in place of 50
  threads: ThreadCount?,          // use at most this many threads
  out: cli.File?,                 // save the map as a PNG picture
  data: cli.File?,                // save each snapshot's signs and counts in this folder
}

pub Options is cli.Cli {
  plant as "--plant EAST,NORTH,BRIGHTNESS", data as "--data FOLDER"
}

// Fails if the command line has a mistake, or asks for help.
pub fn Options.read() -> Options {
  options = cli.read<Options>("skymap")
  if options.mistake() is some(message) { fail cli.invalid("skymap", message) }
  options
}

// Returns the first way in which the options don't go together. Each one's type checks it alone.
fn Options.mistake(self) -> LogLine? {
  if not is_long_enough(@samples, @snapshots, @lags) {
    "--samples must give each snapshot at least {longest_delay} more samples than there are lags"
  } else if @clean_limit is not none and not @clean {
    "--clean-limit needs --clean"
  } else if @sources is not none and not @plant.is_empty() {
    "give --sources or --plant, but not both"
  } else if @sources == 0 and @noise == 0.0 {
    "with no sources and no noise, there's nothing to hear"
  } else {
    none
  }
}

pub fn Options.plan(self) -> Plan {
  Plan {
    telescope: Telescope.new(@antennas),
    samples: @samples,
    snapshots: @snapshots,
    lags: @lags,
    noise: @noise,
    seed: @seed,
    keeps_spectra: @clean,
    progress_every: @progress,
  }
}

pub fn Options.planted(self) -> List<Source> {
  if not @plant.is_empty() { return @plant }
  var rng = random.stream(@seed, 1)  // The observation has stream 0.
  sky.invent(@sources else default_sources, edit rng)
}

pub fn Options.most_detections(self) -> cleaning.Limit { @clean_limit else default_clean_limit }
