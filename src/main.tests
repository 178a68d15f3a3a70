// Runs the real main on a simulated machine, and checks the reports that it prints. The tests of
// saving and of mistakes use these helpers too.
import io
import sim
import server/scenarios { CommandResult, main_host, run_command }

pub const small = "--antennas 4 --samples 8000 --snapshots 4 --lags 16"
pub const tiny = "--antennas 2 --samples 1100 --snapshots 2 --lags 16 --sources 1"

pub fn with_tool(scene: fn()) { scenarios.run(main, autostart: false, scene) }

pub fn all_files() -> Map<Text, List<u8>> { main_host().edit_disk((edit disk) => copy disk.files) }

// More than a tiny run takes.
pub const most_file_operations = 80

// Runs a tiny observation, and calls `meddle` just before the file operation with that number, or
// afterward if there are fewer. Returns the results of both.
pub fn run_meddled_with(
  options: Str,
  operation: Int,
  meddle: concurrent fn() -> Bool,
) -> (CommandResult, Bool) {
  (result, meddled) =
    sim.pause_at_file_operation(operation, 1m, () => run_command("{tiny} {options}"), _ => meddle())
  if operation == most_file_operations { expect meddled is none }
  (result, meddled else meddle())
}

// Returns the name and contents of each file in a folder, in order of name.
pub fn files_in(folder: Path) -> List<(Text, List<u8>)> {
  io.list_names(folder).map(name => (name, io.read("{folder}/{name}")))
}

test "it finds a source that was planted" with scenarios {
  with_tool(() => {
    result = run_command("{small} --noise 1 --plant -12,7.5,3")
    expect result.exit_code == 0 and result.stderr == ""
    expect result.stdout.contains("Each keeps 8,000 signs, in 4 snapshots")
    expect result.stdout.contains("1.00     -12.00    7.50    1.00")
    expect result.stdout.ends_with("Found 1 of 1 source to within the resolution.\n")
  })
}

test "a source too faint to see doesn't get the credit for a bright peak" with scenarios {
  with_tool(() => {
    bright = each("--plant 0,0,1", "--plant 1,0,1 --plant -1,0,1")
    output = run_command("{small} --noise 1 --plant 0,0,0.001 {bright} --clean").stdout
    expect output.contains("  (not found)                 0.00    0.00    0.00\n")
    expect output.contains("  (not found)                 0.00    0.00   0.001\n")
    expect not output.contains("Found 0 of")
  })
}

test "an empty sky shows only noise" with scenarios {
  with_tool(() => {
    output = run_command("{small} --sources 0").stdout
    expect output.ends_with(
      "(too faint to tell from noise)\n\nFound 0 of 0 sources to within the resolution.\n"
    )
  })
}

// Sixty sources cover so much of the map that some peak is sure to fall on one. The seeds are
// fixed, since noise does reach five times its level once in a long while.
test "no source is found when the antennas hear only noise" with scenarios {
  with_tool(() => {
    shape = each(
      small,
      "--antennas 2 --samples 517 --snapshots 1 --lags 16",
      "--antennas 9 --samples 1100 --snapshots 2 --lags 37",
      "--antennas 3 --samples 1501 --snapshots 1 --lags 1000",
    )
    output = run_command("{shape} --noise 1e12 --sources 60 --seed {each(1..4)}").stdout
    expect output.lines().last() == "Found 0 of 60 sources to within the resolution."
    expect output.count("(too faint to tell from noise)") > 0
    expect not output.contains("sidelobe")
  })
}

test "--clean adds to the report, and finds a source that sidelobes had buried" with scenarios {
  with_tool(() => {
    options =
      "--antennas 6 --samples 40000 --snapshots 2 --noise 1 --plant 5,-3,1 --plant -15,12,0.1"
    usual = run_command(options).stdout
    expect usual.ends_with("Found 1 of 2 sources to within the resolution.\n")
    (more, outcome, found) = each(
      ("", "2 detections, and stopped at the noise", 2),
      ("--clean-limit 9223372036854775807", "2 detections, and stopped at the noise", 2),
      ("--clean-limit 1 --data run", "1 detection, and stopped at the limit", 1),
    )
    output = run_command("{options} --clean {more}").stdout
    expect output.starts_with("{usual}\nCleaning made {outcome}.\nThe noise level is 0.0")
    expect output.ends_with("Found {found} of 2 sources after cleaning.\n")
  })
}

// A source this faint changes no sign, and with no noise the receivers' own generators don't
// matter.
test "the detections depend on the counts, and not on what was planted" with scenarios {
  with_tool(() => {
    options = "{small} --noise 0 --plant 5,-3,1 --plant -15,12,0.4 --clean"
    found = detections_in(run_command(options).stdout)
    expect found.size >= 2
    expect detections_in(run_command("{options} --plant 5.5,-3,1e-80 --plant 9,9,1e-80").stdout)
      == found
  })
}

fn detections_in(output: Str) -> List<Text> {
  rows = output.cut_text("The detections").1 else ""
  rows.lines().map(row => "{row.first_bytes(23)}").filter(row => row.count(".") == 3)
}

// Returns the rows of a report's table of progress, and the report without that section.
fn cut_progress(output: Str) -> (List<Str>, Text) {
  heading = "The map emerges as the snapshots add up.\n\n  snapshots  noise level  found\n"
  (before, some(rest)) = output.cut_text(heading) else panic("there's a table")
  map = "All of the pairs together make a map"
  (rows, some(after)) = rest.cut_text("\n\n{map}") else panic("the map comes next")
  (rows.lines(), "{before}{map}{after}")
}

test "--progress has a row for every N snapshots, and the last finds what the report does"
    with scenarios {
  with_tool(() => {
    (interval, snapshots) =
      each(("1", "1 2 3 4"), ("2", "2 4"), ("3", "3 4"), ("4", "4"), ("9223372036854775807", "4"))
    sky = each("--sources 0", "--noise 1e12 --sources 60", "--noise 1 --sources 6")
    (rows, rest) = cut_progress(run_command("{small} {sky} --progress {interval}").stdout)
    cells = rows.map(row => row.words().list())
    expect cells.map(row => row[0]).join(" ") == snapshots
    expect rest.contains("\nFound {cells[cells.size - 1][2]} of ")
  })
}

test "--progress changes nothing else in the report, the picture or the saved data" with scenarios {
  with_tool(() => {
    options = "{small} --noise 1 --sources 1 {each("", "--clean", "--data run --out run/map.png")}"
    usual = run_command(options).stdout
    saved = all_files()
    for path, _ in saved {
      main_host().edit_disk((edit disk) => { _ = disk.files.swap_remove(path) })
    }

    (rows, rest) = cut_progress(run_command("{options} --progress 3").stdout)
    expect rest == usual and all_files() == saved
    expect rows == cut_progress(run_command("{small} --noise 1 --sources 1 --progress 3").stdout).0
  })
}
