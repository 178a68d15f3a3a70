// Hands out a survey's snapshots to its threads, and adds up what they return.
part of observation

// How far a survey has got. `samples_taken` adds up the finished snapshots. Proofs keep each job
// that has been handed out.
type Agenda {
  snapshots: SnapshotCount,
  seeds: random.Rng,
  results: Results,
  started: Size = 0,
  samples_taken: Size = 0,
  seed: ProofOnly<u64>,
  jobs: ProofOnly<List<Job>> = proof_only([]),
}
  claim @started == @jobs.size <= @snapshots and identical(@seeds, seeds_after(@seed, @started))
  // No snapshot is skipped or repeated, and its seed doesn't depend on the threads.
  claim every index, job in @jobs { job.index == index and job.seed == seed_of(@seed, index) }
  claim every method { @snapshots == old @snapshots and @seed == old @seed }
  claim every method except [next] { @jobs == old @jobs }

// The observation's generator, once it has given this many snapshots their seeds.
spec fn seeds_after(seed: u64, count: Int) -> random.Rng {
  if count <= 0 { return random.new(seed) }
  var seeds = seeds_after(seed, count - 1)
  _ = seeds.next()
  seeds
}

spec fn seed_of(seed: u64, index: Int) -> u64 {
  var seeds = seeds_after(seed, index)
  seeds.next()
}

fn Agenda.new(plan: Plan, take results: Results) -> Agenda {
  claim result.snapshots == plan.snapshots and result.seed == plan.seed and result.jobs.size == 0

  Agenda {
    snapshots: plan.snapshots,
    seeds: random.new(plan.seed),
    results,
    seed: proof_only(plan.seed),
  }
}

// If the last round has fewer snapshots than there are threads, the threads share them. There's no
// job for now if progress is backed up behind one that's still running.
fn Agenda.next(edit self, threads: ThreadCount) -> Job? {
  claim (result is none) == (old @jobs.size == @snapshots or @results.is_backed_up(threads))
  claim @jobs == if result is some(job) { old @jobs + [job] } else { old @jobs }

  if @started >= @snapshots or @results.is_backed_up(threads) { return none }
  in_round = min(@snapshots - @started.round_down(threads), threads)
  job = Job { index: @started, seed: @seeds.next(), threads: threads.ceil_div(in_round) }
  @started += 1
  @jobs = proof_only(@jobs + [job])
  job
}

fn Agenda.finish(edit self, observer: Observer, outcome: Outcome) {
  @results.add(observer, outcome)
  @samples_taken += outcome.samples
}

// Once all of the jobs have been handed out, they have every sample that was asked for.
pub proof fn jobs_take_every_sample(plan: Plan, agenda: Agenda) {
  require agenda.jobs.size == plan.snapshots
  claim agenda.jobs.sum(job => plan.samples_in(job.index)) == plan.samples

  shares_add_up(plan.samples, plan.snapshots)
}
