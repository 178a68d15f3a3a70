// Saves each snapshot's signs and counts as text, for a student to check or to map another way.
import io
import ./snapshot { Snapshot }

// A folder that held no observation, and that other runs are kept out of until this is dropped.
// It's held open, so it stays the same folder whatever happens to its name.
pub type Folder { opened: io.Folder, lock: io.Lock? }

pub type Occupied { folder: Text }

pub Occupied is Shown {
  fn text(self) -> LogLine { "{@folder} already holds an observation" }
}

// Makes the folder if it's missing. If another run is saving there, this waits for it to end.
pub fn Folder.reserve(path: Path) -> Folder {
  claim if succeeds {
    any io.Folder.open_or_create(named) returned opened {
      named == path and identical(opened, result.opened)
    }
  }

  claim if succeeds {
    any io.Folder.list_names(listed, below) returned names {
      identical(listed, result.opened)
        and below == ""
        and every name in names { not is_data_name(name) }
    }
  }

  opened = io.Folder.open_or_create(path)

  // The lock comes first, or two runs could both find the folder empty. Some disks have no locks.
  lock: io.Lock? = opened.lock() catch io.Error { reason: :unsupported, .. } { none }
  if opened.list_names().any(name => is_data_name(name)) {
    fail Occupied { folder: path.display() }
  }

  Folder { opened, lock }
}

// Whether it's signs-N.txt or counts-N.csv, where N is three or more digits.
pub fn is_data_name(name: [u8]) -> Bool {
  number = name.strip_prefix("signs-")?.strip_suffix(".txt")
    else name.strip_prefix("counts-")?.strip_suffix(".csv")
  number is some(digits) and digits.size >= 3 and digits.all(digit => digit.is_digit())
}

// The files aren't synced, since the same options make them again.
pub fn Folder.save(self, snapshot: Snapshot) {
  proved require snapshot.is_right()

  // It looks up no path, which could lead to another folder by now.
  claim never uses files except [io.Folder.save, io.Folder.save_with, io.Folder.list_names]

  number = snapshot.index.zero_pad(3)
  {
    @opened.save_with("signs-{number}.txt", durable: false, add => {
      for stream in snapshot.streams { add("{stream.spell(stream.size)}\n") }
    })

    @opened.save("counts-{number}.csv", counts_table(snapshot), durable: false)
  } catch unsaved {
    // If the folder has been removed, this fails and says so, where the save may only say "busy".
    _ = @opened.list_names()
    fail unsaved
  }
}

fn counts_table(snapshot: Snapshot) -> Text {
  var rows = "first,second,lag,compared,disagreed\n"
  for counted in snapshot.pairs {
    pair = counted.pair
    for count in counted.counts {
      rows.add("{pair.first},{pair.second},{count.lag},{count.compared},{count.disagreed}\n")
    }
  }

  rows
}
