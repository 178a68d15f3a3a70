// skymap: maps an invented radio sky from the signs of noisy samples.
import cli
import cores
import io
import random
import ./cleaning
import ./data_files
import ./observation
import ./picture
import ./picture_file
import ./plan { LagCount, Plan, SnapshotCount, is_long_enough }
import ./receivers { Noise }
import ./report
import ./sky { Source }
import ./snapshot { Snapshot }
import ./telescope { AntennaCount, Telescope, longest_delay }
import ./threading { ThreadCount }

const default_sources = 5
const default_clean_limit = 50
const pixels_per_arcminute = 4

// Simulates a radio telescope array that keeps one bit of each sample, and maps the sky with it.
data Options {
  antennas: AntennaCount = 12,    // how many antennas the array has
  samples: Size = 4_000_000,      // samples for each antenna, over all of the snapshots
  snapshots: SnapshotCount = 64,  // how many times to listen, in 12 hours of the Earth's turning
  lags: LagCount = 48,            // how many lags to count for each pair
  noise: Noise = 20.0,            // each receiver's noise, where the brightest invented source is 1
  sources: Size?,                 // how many sources to invent, in place of 5
  plant: List<Source>,            // plant your own source, at offsets from -30 to 30 arcminutes
  seed: u64 = 1,                  // chooses the sky and the noise
  progress: SnapshotCount?,       // show the map's noise and found sources after every N snapshots
  clean: Bool,                    // clean the sidelobes away, to show the faint sources
  clean_limit: cleaning.Limit?,   // with --clean, the most detections to make, in place of 50
  threads: ThreadCount?,          // use at most this many threads
  out: cli.File?,                 // save the map as a PNG picture
  data: cli.File?,                // save each snapshot's signs and counts in this folder
}

Options is cli.Cli {
  plant as "--plant EAST,NORTH,BRIGHTNESS", data as "--data FOLDER"
}

fn Options.plan(self) -> Plan {
  if not is_long_enough(@samples, @snapshots, @lags) {
    fail cli.invalid(
      "skymap",
      "--samples must give each snapshot at least {longest_delay} more samples than there are lags",
    )
  }

  if @clean_limit is not none and not @clean {
    fail cli.invalid("skymap", "--clean-limit needs --clean")
  }

  Plan {
    telescope: Telescope.new(@antennas),
    samples: @samples,
    snapshots: @snapshots,
    lags: @lags,
    noise: @noise,
    seed: @seed,
    keeps_spectra: @clean,
    progress_every: @progress,
  }
}

fn Options.planted(self) -> List<Source> {
  if not @plant.is_empty() {
    if @sources is not none {
      fail cli.invalid("skymap", "give --sources or --plant, but not both")
    }

    return @plant
  }

  if @sources == 0 and @noise == 0.0 {
    fail cli.invalid("skymap", "with no sources and no noise, there's nothing to hear")
  }

  var rng = random.stream(@seed, 1)  // The observation has stream 0.
  sky.invent(@sources else default_sources, edit rng)
}

fn run(options: Options) {
  // A run that's refused doesn't observe, save a snapshot or the picture, or print the report.
  claim if data_files.Folder.reserve failed or picture_file.check failed {
    observation.observe never called
      and observation.survey never called
      and data_files.Folder.save never called
      and picture_file.save never called
      and io.save never called
      and io.write_stdout never called
  }

  claim never uses files except [
    data_files.Folder.reserve,
    data_files.Folder.save,
    picture_file.check,
    picture_file.save,
  ]

  // Once there's a map, no failure gets in the way of printing the report.
  claim after observation.observe returned _ { io.write_stdout called }
  claim after observation.survey returned _ { io.write_stdout called }

  (plan, sources) = (options.plan(), options.planted())
  if options.threads is some(most) { cores.at_most(most) }

  // The folder comes first, since the picture may go in one that it makes.
  reserved = options.data.map(folder => data_files.Folder.reserve(folder.path()))
  if options.out is some(file) { picture_file.check(file.path()) }

  var sections: List<Text> = [report.summary(plan)]
  observed = if reserved is some(folder) {
    observation.observe(plan, sources, pixels_per_arcminute, cores.count(), snapshot => {
      folder.save(snapshot)
      if snapshot.index == 0 { sections.append(glimpse(snapshot)) }
    })
  } else {
    (surveyed, first) = observation.survey(plan, sources, pixels_per_arcminute, cores.count())
    sections.append(glimpse(first))
    surveyed
  }

  image = observed.image
  resolution = plan.telescope.resolution()
  cleaned = observed.spectra.map(measured => {
    limit = options.clean_limit else default_clean_limit
    cleaning.clean(measured, pixels_per_arcminute, limit).restored(resolution)
  })

  if observed.progress is some(rows) { sections.push(report.progress(rows)) }
  sections.push(report.map(image))
  sections.push(report.findings(image, sources, resolution))
  if cleaned is some(map) {
    sections.push(report.after_cleaning(map, sources, resolution))
  }

  text = sections.join("\n")
  if options.out is some(file) {
    drawn = match cleaned {
      some(map) => picture.draw_both(image, map, sources)
      none => picture.draw(image, sources)
    }

    picture_file.save(file.path(), drawn) catch unsaved {
      io.write_stdout(text) catch unprinted { Log.line("skymap: {unprinted}") }
      fail unsaved
    }
  }

  io.write_stdout(text)
}

fn glimpse(snapshot: Snapshot) -> List<Text> {
  [report.first_signs(snapshot), report.first_counts(snapshot)]
}

fn main() -> u8 {
  run(cli.read<Options>("skymap")) catch e {
    return match e {
      cli.Error(mistake) => cli.report(mistake)
      data_files.Occupied(refusal) => io.report(1, "skymap: {refusal}")
      picture_file.Refusal(refusal) => io.report(1, "skymap: {refusal}")
      io.Error(failure) => io.report(1, "skymap: {failure}")
    }
  }

  0
}
