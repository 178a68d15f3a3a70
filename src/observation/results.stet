// Adds up the snapshots as they finish, and makes the map from their sum.
part of observation

// `total` is the map's own sum, and `glimpse` is of the first snapshot, once that's finished.
// `kept` has each snapshot's index and measurements, if the plan keeps the spectra, and there's
// `progress` if it asks for rows.
type Results {
  total: Total,
  glimpse: Snapshot? = none,
  kept: List<(Size, List<Measurement>)> = [],
  progress: Progress?,
}

fn Results.new(observer: Observer) -> Results {
  claim result.is_for(observer.plan)

  plan = observer.plan
  Results {
    total: observer.blank_total(),
    progress: plan.progress_every.map(batch_size => Progress.new(batch_size, plan.snapshots)),
  }
}

// Whether there's progress just if the plan asks for it, and for the plan's number of snapshots.
fn Results.is_for(self, plan: Plan) -> Bool {
  match @progress {
    some(progress) => plan.progress_every is not none and progress.snapshots == plan.snapshots
    none => plan.progress_every is none
  }
}

fn Results.add(edit self, observer: Observer, outcome: Outcome) {
  claim @is_for(observer.plan) == (old self).is_for(observer.plan)

  index = outcome.snapshot.index
  if index == 0 { @glimpse = outcome.snapshot.glimpse() }
  if outcome.measurements is some(measured) { @kept.push((index, measured)) }
  if edit @progress is some(progress) and progress.is_early(index) {
    progress.hold_back(observer, index, outcome.canvas)
    return
  }

  @total.add(outcome.canvas)
  if edit @progress is some(progress) { progress.catch_up(observer, edit @total) }
}

fn Results.is_backed_up(self, threads: ThreadCount) -> Bool {
  @progress is some(progress) and progress.is_backed_up(threads)
}

fn Results.finish(take self, observer: Observer) -> Observation {
  require @is_for(observer.plan)
  claim (result.progress is none) == (observer.plan.progress_every is none)

  // No row appears twice.
  claim if result.progress is some(rows) {
    every i in 1..rows.size { rows[i - 1].snapshots < rows[i].snapshots }
  }

  // The last row is for the very map that's returned.
  claim if result.progress is some(rows) {
    rows.last() is some(row)
      and row.snapshots == observer.plan.snapshots
      and identical(row.noise_level, result.image.noise_level)
      and row.found
        == peaks.findings_in(result.image, observer.sources, observer.plan.telescope.resolution())
          .count_found()
  }

  var image = observer.painter.image(@total), kept: Spectra? = none
  if observer.plan.keeps_spectra {
    kept = Spectra {
      frequencies: observer.spectrometer.frequencies,
      measurements: in_order(take @kept),
      noise_level: image.noise_level,
    }
  }

  image.normalize()
  rows = @progress.map(progress => progress.rows_ending_with(observer, image))
  glimpse = @glimpse else panic("there's at least one snapshot")
  Observation { image, glimpse, spectra: kept, progress: rows }
}

// Joins the snapshots' measurements in the order of their indexes, whichever finished first.
fn in_order(take kept: List<(Size, List<Measurement>)>) -> List<Measurement> {
  var all = List<Measurement>()
  kept.sort_by(((index, _)) => index)
  for (_, measured) in take kept { all.append(measured) }
  all
}
