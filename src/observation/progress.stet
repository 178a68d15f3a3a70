// Adds up the snapshots as they finish, and notes how the map looks along the way.
//
// A row has to be the same on any number of threads, so it's for the observation's first snapshots,
// whichever finish first. The snapshots between two rows are a *batch*.
part of observation

// What the map of the first `snapshots` shows, once its brightest pixel is scaled to 1.
pub data ProgressRow { snapshots: Size, noise_level: F64, found: Size }

// `total` has the finished snapshots that belong in the next row. Those of later batches wait in
// `ahead`, by batch. The last row is left to whoever makes the whole map.
//
// The spares are used again, since each thread would hold on to the memory of any that it freed.
type Progress {
  batch_size: SnapshotCount,
  snapshots: SnapshotCount,
  total: Total,
  ahead: Map<Size, Total> = Map(),
  rows: List<ProgressRow> = [],
  spare_image: Image? = none,
  spare_totals: List<Total> = [],
}
  claim every i, row in @rows { row.snapshots == (i + 1) * @batch_size < @snapshots }

// If the plan asks for no rows, all of the snapshots are one batch.
fn Progress.new(plan: Plan, take blank: Total) -> Progress {
  Progress {
    batch_size: plan.progress_every else plan.snapshots,
    snapshots: plan.snapshots,
    total: blank,
  }
}

fn Progress.add(edit self, observer: Observer, index: Size, canvas: Canvas) {
  batch = index / @batch_size
  if batch > @rows.size {
    @ahead
      .get_or_insert_by(batch, () => @spare_totals.pop() else observer.blank_total())
      .add(canvas)
    return
  }

  @total.add(canvas)
  while @total.canvases == (@rows.size + 1) * @batch_size and @total.canvases < @snapshots {
    var image = observer.painter.image(@total, @spare_image.take())
    image.normalize()
    @rows.push(observer.progress_row(@total.canvases, image))
    @spare_image = image

    var next = @ahead.swap_remove(@rows.size) else return
    @total.absorb(edit next)
    @spare_totals.push(next)
  }
}

// Each batch that waits takes as much memory as a map, so they mustn't pile up behind a slow
// thread.
fn Progress.is_backed_up(self, threads: ThreadCount) -> Bool { @ahead.size >= threads }

fn Observer.progress_row(self, snapshots: Size, image: Image) -> ProgressRow {
  found = peaks.count_found(image, @sources, @plan.telescope.resolution())
  ProgressRow { snapshots, noise_level: image.noise_level, found }
}
