// Runs a whole observation in either of two ways, by taking its snapshots and adding them up.
part observation/agenda, observation/progress, observation/results

import parallel
import random
import ./imaging { Image, PixelsPerArcminute }
import ./painting { Canvas, Measurement, Total }
import ./peaks
import ./plan { Plan, SnapshotCount, shares_add_up }
import ./sky { Source }
import ./snapshot { Job, Observer, Outcome, Snapshot }
import ./spectra { Spectra }
import ./threading { ThreadCount }

// The map is scaled so that its brightest pixel is 1. `glimpse` is of the first snapshot. There are
// spectra and rows of progress if the plan asks for them.
pub data Observation {
  image: Image,
  glimpse: Snapshot,
  spectra: Spectra?,
  progress: List<ProgressRow>?,
}

// The threads share one snapshot at a time, and `inspect` sees all of its signs and counts.
pub fn observe<E>(
  plan: Plan,
  sources: [Source],
  scale: PixelsPerArcminute,
  threads: ThreadCount,
  inspect: fn(Snapshot) fails E,
) -> Observation {
  // Each snapshot is taken once, in order, with the seed that a survey would give it.
  claim before Observer.take_snapshot(_, job, _) {
    job.index == Observer.take_snapshot.calls.size and job.seed == seed_of(plan.seed, job.index)
  }

  claim before Observer.new(planned, _, _) { identical(planned, plan) }
  claim if succeeds { Observer.take_snapshot.calls.size == plan.snapshots }

  observer = Observer.new(plan, sources, scale)
  var results = Results.new(observer), seeds = random.new(plan.seed)
  for index in 0..plan.snapshots {
    invariant identical(seeds, seeds_after(plan.seed, index))

    outcome = observer.take_snapshot(Job { index, seed: seeds.next(), threads }, :everything)
    results.add(observer, outcome)
    inspect(outcome.snapshot)
  }

  results.finish(observer)
}

// Returns the same as `observe`. It's faster, since each thread has a snapshot of its own, and
// smaller, since signs are forgotten once they're counted.
pub fn survey(
  plan: Plan,
  sources: [Source],
  scale: PixelsPerArcminute,
  threads: ThreadCount,
) -> Observation {
  claim before Agenda.new(planned, _) { identical(planned, plan) }
  claim before Observer.new(planned, _, _) { identical(planned, plan) }

  observer = Observer.new(plan, sources, scale)
  agenda = parallel.work_through(
    Agenda.new(plan, Results.new(observer)),
    at_once: threads,
    next: (edit agenda) => {
      claim Agenda.next.calls.size == 1 and Agenda.next returned result

      agenda.next(threads)
    },
    run: (take job) => {
      claim before Observer.take_snapshot(_, taken, _) { taken == job }

      observer.take_snapshot(job, :glimpse)
    },
    finish: (edit agenda, take outcome) => agenda.finish(observer, outcome),
  )

  // A proof can't see that `work_through` finishes each job that it takes.
  if agenda.samples_taken != plan.samples { panic("a snapshot was lost or repeated") }
  (take agenda.results).finish(observer)
}
