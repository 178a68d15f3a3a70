// Saves each snapshot's signs and counts as text, for a student to check or to map another way.
import io
import ./observation { Snapshot }

// The files aren't synced, since the same command makes them again.
pub fn save(folder: Path, snapshot: Snapshot) {
  proved require snapshot.is_right()

  number = snapshot.index.zero_pad(3)
  io.save_with("{folder}/signs-{number}.txt", durable: false, add => {
    for stream in snapshot.streams { add("{stream.spell(stream.size)}\n") }
  })

  io.save("{folder}/counts-{number}.csv", counts_table(snapshot), durable: false)
}

fn counts_table(snapshot: Snapshot) -> Text {
  var rows = "first,second,lag,compared,disagreed\n"
  for counted in snapshot.pairs {
    pair = counted.pair
    for count in counted.counts {
      rows.add("{pair.first},{pair.second},{count.lag},{count.compared},{count.disagreed}\n")
    }
  }

  rows
}
