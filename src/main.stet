// skymap: maps an invented radio sky from the signs of noisy samples.
import cli
import cores
import io
import ./cleaning
import ./data_files
import ./observation
import ./options { Options }
import ./picture
import ./picture_file
import ./report

const pixels_per_arcminute = 4

fn run(options: Options) {
  // A run that's refused doesn't observe, save a snapshot or the picture, or print the report.
  claim if data_files.Folder.reserve failed or picture_file.check failed {
    observation.observe never called
      and observation.survey never called
      and data_files.Folder.save never called
      and picture_file.save never called
      and io.save never called
      and io.write_stdout never called
  }

  claim never uses files except [
    data_files.Folder.reserve,
    data_files.Folder.save,
    picture_file.check,
    picture_file.save,
  ]

  // Once there's a map, no failure gets in the way of printing the report.
  claim after observation.observe returned _ { io.write_stdout called }
  claim after observation.survey returned _ { io.write_stdout called }

  (plan, sources) = (options.plan(), options.planted())
  if options.threads is some(most) { cores.at_most(most) }

  // The folder comes first, since the picture may go in one that it makes.
  reserved = options.data.map(folder => data_files.Folder.reserve(folder.path()))
  if options.out is some(file) { picture_file.check(file.path()) }

  observed = if reserved is some(folder) {
    observation.observe(
      plan,
      sources,
      pixels_per_arcminute,
      cores.count(),
      snapshot => folder.save(snapshot),
    )
  } else {
    observation.survey(plan, sources, pixels_per_arcminute, cores.count())
  }

  image = observed.image
  resolution = plan.telescope.resolution()
  cleaned = observed.spectra.map(measured => {
    cleaning.clean(measured, pixels_per_arcminute, options.most_detections()).restored(resolution)
  })

  text = report.whole(plan, sources, observed, cleaned)
  if options.out is some(file) {
    drawn = match cleaned {
      some(map) => picture.draw_both(image, map, sources)
      none => picture.draw(image, sources)
    }

    picture_file.save(file.path(), drawn) catch unsaved {
      io.write_stdout(text) catch unprinted { Log.line("skymap: {unprinted}") }
      fail unsaved
    }
  }

  io.write_stdout(text)
}

fn main() -> u8 {
  run(Options.read()) catch e {
    return match e {
      cli.Error(mistake) => cli.report(mistake)
      data_files.Occupied(refusal) => io.report(1, "skymap: {refusal}")
      picture_file.Refusal(refusal) => io.report(1, "skymap: {refusal}")
      io.Error(failure) => io.report(1, "skymap: {failure}")
    }
  }

  0
}
