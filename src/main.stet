// skymap: maps an invented radio sky from the signs of noisy samples.
import cli
import cores
import io
import ./cleaning { CleanedMap }
import ./data_files
import ./imaging { Image }
import ./observation { Observation }
import ./options { Options }
import ./picture
import ./picture_file
import ./plan { Plan }
import ./report
import ./sky { Source }
import ./spectra { Spectra }

const pixels_per_arcminute = 4

fn run(options: Options) {
  // A run that's refused doesn't observe, save a snapshot or the picture, or print the report.
  claim if data_files.Folder.reserve failed or picture_file.check failed {
    observation.observe never called
      and observation.survey never called
      and data_files.Folder.save never called
      and picture_file.save never called
      and io.save never called
      and io.write_stdout never called
  }

  claim never uses files except [
    data_files.Folder.reserve,
    data_files.Folder.save,
    picture_file.check,
    picture_file.save,
  ]

  // Once there's a map, no failure gets in the way of printing the report.
  claim after observation.observe returned _ { io.write_stdout called }
  claim after observation.survey returned _ { io.write_stdout called }

  (plan, sources) = (options.plan(), options.planted())
  if options.threads is some(most) { cores.at_most(most) }
  folder = prepare_to_save(options)
  observed = observe(plan, sources, folder)
  cleaned = observed.spectra.map(measured => clean(measured, plan, options.most_detections()))
  text = report.whole(plan, sources, observed, cleaned)
  match options.out {
    some(file) => save_and_print(file.path(), draw(observed.image, cleaned, sources), text)
    none => io.write_stdout(text)
  }
}

// Fails if `--data` or `--out` is refused, and otherwise returns the folder for any `--data`.
fn prepare_to_save(options: Options) -> data_files.Folder? {
  // The folder comes first, since the picture may go in one that it makes.
  reserved = options.data.map(folder => data_files.Folder.reserve(folder.path()))
  if options.out is some(file) { picture_file.check(file.path()) }
  reserved
}

// Saving needs each whole snapshot in turn. If there's no folder to save in, a survey is faster.
fn observe(plan: Plan, sources: [Source], folder: data_files.Folder?) -> Observation {
  (scale, threads) = (pixels_per_arcminute, cores.count())
  match folder {
    some(reserved) =>
      observation.observe(plan, sources, scale, threads, taken => reserved.save(taken))
    none => observation.survey(plan, sources, scale, threads)
  }
}

fn clean(measured: Spectra, plan: Plan, limit: cleaning.Limit) -> CleanedMap {
  cleaning.clean(measured, pixels_per_arcminute, limit).restored(plan.telescope.resolution())
}

fn draw(image: Image, cleaned: CleanedMap?, sources: [Source]) -> List<u8> {
  match cleaned {
    some(map) => picture.draw_both(image, map, sources)
    none => picture.draw(image, sources)
  }
}

// Neither one's failure costs the other. If both fail, both are reported.
fn save_and_print(path: Path, drawn: [u8], text: Str) {
  picture_file.save(path, drawn) catch unsaved {
    io.write_stdout(text) catch unprinted { Log.line("skymap: {unprinted}") }
    fail unsaved
  }

  io.write_stdout(text)
}

fn main() -> u8 {
  run(Options.read()) catch e {
    return match e {
      cli.Error(mistake) => cli.report(mistake)
      data_files.Occupied(refusal) => io.report(1, "skymap: {refusal}")
      picture_file.Refusal(refusal) => io.report(1, "skymap: {refusal}")
      io.Error(failure) => io.report(1, "skymap: {failure}")
    }
  }

  0
}
