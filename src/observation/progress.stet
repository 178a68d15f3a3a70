// Notes how the map looks as its snapshots add up, for `--progress`.
//
// A row has to be the same on any number of threads, so it's for the observation's first snapshots,
// whichever finish first. The snapshots between two rows are a *batch*, and one that finishes
// before its batch's turn is held back from the map's sum until then.
part of observation

// What the map of the first `snapshots` shows, once its brightest pixel is scaled to 1.
pub data ProgressRow { snapshots: Size, noise_level: F64, found: Size }

// `held` has the sum of each later batch's finished snapshots. `rows` leaves out the last row,
// which is for the finished map.
//
// The spares are used again, since each thread would hold on to the memory of any that it freed.
type Progress {
  batch_size: SnapshotCount,
  snapshots: SnapshotCount,
  held: Map<Size, Total> = Map(),
  rows: List<ProgressRow> = [],
  spare_image: Image? = none,
  spare_totals: List<Total> = [],
}
  claim every i, row in @rows { row.snapshots == (i + 1) * @batch_size < @snapshots }

fn Progress.new(batch_size: SnapshotCount, snapshots: SnapshotCount) -> Progress {
  Progress { batch_size, snapshots }
}

// Whether that snapshot has no place in the next row.
fn Progress.is_early(self, index: Size) -> Bool { index / @batch_size > @rows.size }

fn Progress.hold_back(edit self, observer: Observer, index: Size, canvas: Canvas) {
  @held
    .get_or_insert_by(index / @batch_size, () => @spare_totals.pop() else observer.blank_total())
    .add(canvas)
}

// For as long as the map's sum has a whole batch, makes its row and lets the next batch in.
fn Progress.catch_up(edit self, observer: Observer, edit total: Total) {
  while total.canvases == (@rows.size + 1) * @batch_size and total.canvases < @snapshots {
    var image = observer.painter.image(total, @spare_image.take())
    image.normalize()
    @rows.push(ProgressRow.new(observer, total.canvases, image))
    @spare_image = image

    var next = @held.swap_remove(@rows.size) else return
    total.absorb(edit next)
    @spare_totals.push(next)
  }
}

// Each batch that's held takes as much memory as a map, so they mustn't pile up behind a slow
// thread.
fn Progress.is_backed_up(self, threads: ThreadCount) -> Bool { @held.size >= threads }

fn Progress.rows_ending_with(self, observer: Observer, finished: Image) -> List<ProgressRow> {
  @rows + [ProgressRow.new(observer, @snapshots, finished)]
}

fn ProgressRow.new(observer: Observer, snapshots: Size, image: Image) -> ProgressRow {
  findings = peaks.findings_in(image, observer.sources, observer.plan.telescope.resolution())
  ProgressRow { snapshots, noise_level: image.noise_level, found: findings.count_found() }
}
