// Saves the picture, and finds out whether it can be saved before there is one.
import io
import ./data_files { is_data_name }
import ./links

// Why the names along a path rule it out. If its links can't be followed, as when they form a loop,
// there's no telling where they lead.
pub type Refusal = data_name(path: Text) | unfollowed(cause: io.Error)

pub Refusal is Shown {
  fn text(self) -> LogLine {
    match self {
      :data_name(path) => "{path}: that name is for an observation's signs or counts"
      :unfollowed(cause) => "{cause}"
    }
  }
}

type Abandoned {}

// Fails if the picture has no place at `path`. It leaves no file made or changed, since it only
// begins a save and then abandons it.
pub fn check(path: Path) {
  kind = io.stat(path)?.kind
  if kind == :folder { fail io.error(path, :is_folder) }
  check_names(path)
  is_file = save_unless_device(path, durable: false, _ => fail Abandoned {}) catch e {
    match e {
      Abandoned(_) => true
      // The failure's own path may be where a link leads, and not what the user typed.
      io.Error(failure) => fail io.error(path, failure.reason)
    }
  }

  // A device can't be tried without writing to it, but it has to be there.
  if not is_file and kind is none { fail io.error(path, :invalid) }
}

// The links at `path` may have changed since `check`, so they're checked again.
pub fn save(path: Path, picture: [u8]) {
  check_names(path)
  is_saved = save_unless_device(path, durable: true, add => {
    // The save has now chosen its file, so a link that's made after this can't redirect it.
    check_names(path)
    add(picture)
  })

  if not is_saved { io.save(path, picture) }  // Only this writes to a device.
}

// Saves as `io.save_with` does, but returns false if the path is among the devices, in /dev or
// /sys, which that refuses as `:invalid`. No Refusal is caught here, so a loop of links that `fill`
// finds isn't taken for a device.
fn save_unless_device<E>(
  path: Path,
  durable: Bool,
  fill: fn(fn([u8]) fails io.Error) fails E | io.Error,
) -> Bool {
  io.save_with(path, durable, fill) catch io.Error { reason: :invalid, .. } { return false }
  true
}

// Fails if saving at `path` could replace an observation's signs or counts, or add to them.
fn check_names(path: Path) fails Refusal {
  names = links.names_along(path) catch e { fail Refusal.unfollowed(e) }
  if names.any(name => is_data_name(name.bytes)) { fail Refusal.data_name(path.display()) }
}
