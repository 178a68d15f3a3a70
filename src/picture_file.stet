// Saves the picture, and finds out whether it can be saved before there is one.
import io
import ./data_files

type Abandoned {}

// Fails if the picture has no place at `path`. It leaves no file made or changed, since it only
// begins a save and then abandons it.
pub fn check(path: Path) {
  kind = io.stat(path)?.kind
  if kind == :folder { fail io.error(path, :is_folder) }
  data_files.refuse_data_name(path)
  io.save_with(path, durable: false, _ => fail Abandoned {}) catch e {
    match e {
      Abandoned(_) => {}
      // `io.save` writes straight to a device, which can't be tried this way.
      io.Error(failure) if failure.reason == :invalid and kind is not none => {}
      // The failure's own path may be where a link leads, and not what the user typed.
      io.Error(failure) => fail io.error(path, failure.reason)
    }
  }
}

// The links at `path` may have changed since `check`, so they're checked again.
pub fn save(path: Path, picture: [u8]) {
  data_files.refuse_data_name(path)
  io.save_with(path, add => {
    // The save has now chosen its file, so a link that's made after this can't redirect it.
    data_files.refuse_data_name(path)
    add(picture)
  }) catch io.Error { reason: :invalid, .. } {
    io.save(path, picture)  // Only this writes to a device.
  }
}
