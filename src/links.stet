// Follows symbolic links a step at a time, since the system only tells where they end.
import file_details
import io
import system { FileName }

// Returns the path's own last name, and then that of each place that its links lead through or end
// at, which needn't exist. A loop of links fails as `:invalid`, as it does in the system's own
// calls.
pub fn names_along(path: Path) -> List<FileName> {
  var steps: List<Path> = [path], seen = Set<Text>()
  loop {
    // A failure names what the user typed, and not where it led.
    next = (next_step(steps[steps.size - 1]) catch e { fail io.error(path, e.reason) }) else break
    if not seen.add(next.display()) { fail io.error(path, :invalid) }
    steps.push(next)
  }

  steps.filter_map(step => step.name())
}

// Returns where a link leads, or none if `path` isn't one.
fn next_step(path: Path) -> Path? {
  if io.stat_no_follow(path)?.kind != :link { return none }
  stored = file_details.link_target(path) catch io.Error { reason: :denied, .. } {
    // A link to an open file, such as /dev/fd/3, can't be read, and a pipe's leads to no name.
    return system.any_path(io.real_path(path) catch io.Error { reason: :missing, .. } {
      return none
    })
  }

  target = system.decode_file_name(stored)
  if target.starts_with("/") { return system.any_path(target) }
  system.any_path("{io.real_path(path.parent() else ".")}/{target}")
}
