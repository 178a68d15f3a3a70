// These tests run the real main on a simulated machine.
import file_details
import io
import sim
import system
import server/scenarios {
  CommandResult, check_concurrent, main_host, read_file, read_file_bytes, run_command, write_file,
}

const small = "--antennas 4 --samples 8000 --snapshots 4 --lags 16"
const tiny = "--antennas 2 --samples 1100 --snapshots 2 --lags 16 --sources 1"

fn with_tool(scene: fn()) { scenarios.run(main, autostart: false, scene) }

fn all_files() -> Map<Text, List<u8>> { main_host().edit_disk((edit disk) => copy disk.files) }

test "it finds a source that was planted" with scenarios {
  with_tool(() => {
    result = run_command("{small} --noise 1 --plant -12,7.5,3")
    expect result.exit_code == 0 and result.stderr == ""
    expect result.stdout.contains("Each keeps 8,000 signs, in 4 snapshots")
    expect result.stdout.contains("1.00     -12.00    7.50    1.00")
    expect result.stdout.ends_with("Found 1 of 1 source to within the resolution.\n")
  })
}

test "a source too faint to see doesn't get the credit for a bright peak" with scenarios {
  with_tool(() => {
    bright = each("--plant 0,0,1", "--plant 1,0,1 --plant -1,0,1")
    output = run_command("{small} --noise 1 --plant 0,0,0.001 {bright} --clean").stdout
    expect output.contains("  (not found)                 0.00    0.00    0.00\n")
    expect output.contains("  (not found)                 0.00    0.00   0.001\n")
    expect not output.contains("Found 0 of")
  })
}

test "an empty sky shows only noise" with scenarios {
  with_tool(() => {
    output = run_command("{small} --sources 0").stdout
    expect output.ends_with(
      "(too faint to tell from noise)\n\nFound 0 of 0 sources to within the resolution.\n"
    )
  })
}

// Sixty sources cover so much of the map that some peak is sure to fall on one. The seeds are
// fixed, since noise does reach five times its level once in a long while.
test "no source is found when the antennas hear only noise" with scenarios {
  with_tool(() => {
    shape = each(
      small,
      "--antennas 2 --samples 517 --snapshots 1 --lags 16",
      "--antennas 9 --samples 1100 --snapshots 2 --lags 37",
      "--antennas 3 --samples 1501 --snapshots 1 --lags 1000",
    )
    output = run_command("{shape} --noise 1e12 --sources 60 --seed {each(1..4)}").stdout
    expect output.lines().last() == "Found 0 of 60 sources to within the resolution."
    expect output.count("(too faint to tell from noise)") > 0
    expect not output.contains("sidelobe")
  })
}

test "--clean adds to the report, and finds a source that sidelobes had buried" with scenarios {
  with_tool(() => {
    options =
      "--antennas 6 --samples 40000 --snapshots 2 --noise 1 --plant 5,-3,1 --plant -15,12,0.1"
    usual = run_command(options).stdout
    expect usual.ends_with("Found 1 of 2 sources to within the resolution.\n")
    (more, outcome, found) = each(
      ("", "2 detections, and stopped at the noise", 2),
      ("--clean-limit 9223372036854775807", "2 detections, and stopped at the noise", 2),
      ("--clean-limit 1 --data run", "1 detection, and stopped at the limit", 1),
    )
    output = run_command("{options} --clean {more}").stdout
    expect output.starts_with("{usual}\nCleaning made {outcome}.\nThe noise level is 0.0")
    expect output.ends_with("Found {found} of 2 sources after cleaning.\n")
  })
}

// A source this faint changes no sign, and with no noise the receivers' own generators don't
// matter.
test "the detections depend on the counts, and not on what was planted" with scenarios {
  with_tool(() => {
    options = "{small} --noise 0 --plant 5,-3,1 --plant -15,12,0.4 --clean"
    found = detections_in(run_command(options).stdout)
    expect found.size >= 2
    expect detections_in(run_command("{options} --plant 5.5,-3,1e-80 --plant 9,9,1e-80").stdout)
      == found
  })
}

fn detections_in(output: Str) -> List<Text> {
  rows = output.cut_text("The detections").1 else ""
  rows.lines().map(row => "{row.first_bytes(23)}").filter(row => row.count(".") == 3)
}

// Returns the rows of a report's table of progress, and the report without that section.
fn cut_progress(output: Str) -> (List<Str>, Text) {
  heading = "The map emerges as the snapshots add up.\n\n  snapshots  noise level  found\n"
  (before, some(rest)) = output.cut_text(heading) else panic("there's a table")
  map = "All of the pairs together make a map"
  (rows, some(after)) = rest.cut_text("\n\n{map}") else panic("the map comes next")
  (rows.lines(), "{before}{map}{after}")
}

test "--progress has a row for every N snapshots, and the last finds what the report does"
    with scenarios {
  with_tool(() => {
    (interval, snapshots) =
      each(("1", "1 2 3 4"), ("2", "2 4"), ("3", "3 4"), ("4", "4"), ("9223372036854775807", "4"))
    sky = each("--sources 0", "--noise 1e12 --sources 60", "--noise 1 --sources 6")
    (rows, rest) = cut_progress(run_command("{small} {sky} --progress {interval}").stdout)
    cells = rows.map(row => row.words().list())
    expect cells.map(row => row[0]).join(" ") == snapshots
    expect rest.contains("\nFound {cells[cells.size - 1][2]} of ")
  })
}

test "--progress changes nothing else in the report, the picture or the saved data" with scenarios {
  with_tool(() => {
    options = "{small} --noise 1 --sources 1 {each("", "--clean", "--data run --out run/map.png")}"
    usual = run_command(options).stdout
    saved = all_files()
    for path, _ in saved {
      main_host().edit_disk((edit disk) => { _ = disk.files.swap_remove(path) })
    }

    (rows, rest) = cut_progress(run_command("{options} --progress 3").stdout)
    expect rest == usual and all_files() == saved
    expect rows == cut_progress(run_command("{small} --noise 1 --sources 1 --progress 3").stdout).0
  })
}

test "--data saves every snapshot's signs and counts" with scenarios {
  with_tool(() => {
    expect run_command("{small} --sources 1 --data saved").exit_code == 0
    signs = read_file("saved/signs-003.txt") else ""
    expect signs.lines().map(line => line.size) == [2000; 4]
    counts = read_file("saved/counts-003.csv") else ""
    expect counts.starts_with("first,second,lag,compared,disagreed\n0,1,")
    expect counts.lines().size == 1 + 6 * 16
    expect read_file("saved/counts-004.csv") is none
  })
}

const occupied = CommandResult {
  exit_code: 1,
  stderr: "skymap: \"run\" already holds an observation\n",
}

test "a second sky isn't saved among the first one's snapshots" with scenarios {
  with_tool(() => {
    expect run_command("{small} --data run").exit_code == 0
    before = all_files()
    expect run_command("--antennas 4 --samples 8000 --snapshots 2 --seed 2 --data run") == occupied
    expect all_files() == before
  })
}

table Leftover | path: Str                           | is_observation: Bool {
  first_signs  | "signs-000.txt"                     | true
  first_counts | "counts-000.csv"                    | true
  later_signs  | "signs-063.txt"                     | true
  four_digits  | "counts-1000.csv"                   | true
  many_digits  | "signs-99999999999999999999999.txt" | true
  folder       | "counts-007.csv/notes.txt"          | true
  notes        | "notes.txt"                         | false
  no_digits    | "signs-.txt"                        | false
  two_digits   | "signs-00.txt"                      | false
  letters      | "counts-all.csv"                    | false
  signed       | "counts-+001.csv"                   | false
  other_ending | "signs-000.csv"                     | false
  backup       | "signs-000.txt.bak"                 | false
  renamed      | "old-counts-000.csv"                | false
  further_down | "old/signs-000.txt"                 | false
}

test "whatever a folder holds is left alone, and an observation isn't added to" (second: Leftover)
    with scenarios {
  with_tool(() => {
    first = each(Leftover.all)
    for leftover in [first, second] { write_file("run/{leftover.path}", "mine") }
    write_file("map.png", "an older picture")
    before = all_files()
    if first.is_observation or second.is_observation {
      expect run_command("{tiny} --data run --out map.png") == occupied
      expect all_files() == before
    } else {
      expect run_command("{tiny} --data run").exit_code == 0
      expect all_files().size == before.size + 4
      for path, contents in before { expect read_file_bytes(path) == contents }
    }
  })
}

test "of two runs that save in one folder at once, one is refused" with scenarios {
  with_tool(() => check_concurrent("{tiny} --data run", "{tiny} --seed 2 --data run"))
}

// More than a tiny run takes.
const most_file_operations = 80

// Runs a tiny observation, and calls `meddle` just before the file operation with that number, or
// afterward if there are fewer. Returns the results of both.
fn run_meddled_with(
  options: Str,
  operation: Int,
  meddle: concurrent fn() -> Bool,
) -> (CommandResult, Bool) {
  (result, meddled) =
    sim.pause_at_file_operation(operation, 1m, () => run_command("{tiny} {options}"), _ => meddle())
  if operation == most_file_operations { expect meddled is none }
  (result, meddled else meddle())
}

// Returns the name and contents of each file in a folder, in order of name.
fn files_in(folder: Path) -> List<(Text, List<u8>)> {
  io.list_names(folder).map(name => (name, io.read("{folder}/{name}")))
}

test "whenever its folder loses its name, a run saves only in the one that it found free"
    with scenarios {
  with_tool(() => {
    for name in ["signs-000.txt", "counts-001.csv"] { write_file("other/{name}", "another's") }
    others = files_in("other")
    io.make_folders("run")
    (is_removed, is_linked) = (each(false, true), each(false, true))
    (result, was_saved) = run_meddled_with("--data run", each(1..=most_file_operations), () => {
      is_saved = io.exists("run/counts-001.csv")
      if is_removed { io.remove_tree("run") } else { io.rename("run", "renamed") }
      if is_linked { file_details.make_symlink("other", "run") } else { io.rename("other", "run") }
      is_saved
    })

    expect files_in("run") == others
    if result == occupied {
      expect is_removed or files_in("renamed").is_empty()
    } else if is_removed and not was_saved {
      expect result
        == CommandResult { exit_code: 1, stderr: "skymap: \"run\": no such file or folder\n" }
    } else {
      expect result == run_command("{tiny} --data undisturbed")
      expect is_removed or files_in("renamed") == files_in("undisturbed")
    }
  })
}

test "a final /. makes no difference to --data" with scenarios {
  with_tool(() => {
    expect run_command("{tiny} --data plain").exit_code == 0
    io.make_folders("empty")
    io.make_folders("elsewhere")
    file_details.make_symlink("elsewhere", "link")
    (folder, ending) = (each("empty", "new", "new/run", "link"), each("/.", "/./", "/./."))
    expect run_command("{tiny} --data {folder}{ending}") == run_command(tiny)
    expect files_in(system.any_path(folder)) == files_in("plain")

    before = all_files()
    again = run_command("{tiny} --seed 2 --data {folder}{ending}")
    expect again.exit_code == 1 and again.stdout == "" and all_files() == before
    expect again.stderr.starts_with("skymap: \"{folder}/")
      and again.stderr.ends_with("\" already holds an observation\n")
  })
}

test "--data works on a disk that has no locks" with scenarios {
  with_tool(() => {
    main_host().edit_disk((edit disk) => { disk.has_flock = false })
    expect run_command("{tiny} --data run").exit_code == 0
    expect run_command("{tiny} --data run") == occupied
  })
}

test "data that can't be saved is reported, and exits with 1" with scenarios {
  with_tool(() => {
    write_file("taken", "")
    expect run_command("{small} --data taken")
      == CommandResult { exit_code: 1, stderr: "skymap: \"taken\": it isn't a folder\n" }
  })
}

test "a picture that can't be saved is reported, and exits with 1" with scenarios {
  with_tool(() => {
    expect run_command("{small} --sources 1 --out missing/map.png") == CommandResult {
      exit_code: 1,
      stderr: "skymap: \"missing/map.png\": no such file or folder\n",
    }
  })
}

table BadPicture     | path: Str              | reason: Str {
  missing_folder     | "nowhere/map.png"      | "no such file or folder"
  below_a_file       | "mine/map.png/map.png" | "it isn't a folder"
  read_only_folder   | "locked/new.png"       | "access is denied"
  cannot_be_replaced | "locked/map.png"       | "access is denied"
  folder             | "mine"                 | "it's a folder"
  folder_with_slash  | "mine/"                | "it's a folder"
  link_to_folder     | "link"                 | "it's a folder"
  earlier_signs      | "old/signs-000.txt"    | "that name is for an observation's signs or counts"
  link_to_signs      | "signs"                | "that name is for an observation's signs or counts"
  more_counts        | "old/counts-064.csv"   | "that name is for an observation's signs or counts"
}

// With --data, a run that had begun to observe would have saved a snapshot.
test "a picture that has no place is refused before observing, and no file changes" with scenarios {
  with_tool(() => {
    for path in ["mine/map.png", "locked/map.png", "old/signs-000.txt"] { write_file(path, "mine") }
    file_details.chmod("locked", 0o555)
    file_details.make_symlink("mine", "link")
    file_details.make_symlink("old/signs-000.txt", "signs")
    (bad, before) = (each(BadPicture.all), all_files())
    expect run_command(
      "{tiny} --out {bad.path} {each("", "--data run", "--clean", "--progress 1")}"
    ) == CommandResult { exit_code: 1, stderr: "skymap: \"{bad.path}\": {bad.reason}\n" }
    expect all_files() == before
  })
}

fn name_refusal(path: Str) -> Text {
  "skymap: \"{path}\": that name is for an observation's signs or counts\n"
}

// Each link of a chain is in a numbered folder of its own, which `way` leads to from any other.
// Below aliases/, the text of a path doesn't show where its `..` leads.
test "a picture is refused just if some name along its chain of links is an observation's"
    with scenarios {
  with_tool(() => {
    (links, way) = (each(0..=3), each("..", "/here", "../aliases"))
    data_name_at = each(0..=links + 1)
    names = List.filled_by(links + 1, i => {
      if i == data_name_at { ["signs-000.txt", "counts-1000.csv"][i % 2] } else { "map.png" }
    })

    io.make_folders("aliases")
    for i, name in names {
      io.make_folders("./{i}")
      file_details.make_symlink(system.any_path("../{i}"), "aliases/{i}")
      if i < links {
        file_details.make_symlink(system.any_path("{way}/{i + 1}/{names[i + 1]}"), "./{i}/{name}")
      }
    }

    (start, end) = ("0/{names[0]}", "{links}/{names[links]}")
    if each(false, true) { write_file(end, "mine") }
    before = all_files()
    result = run_command("{tiny} --out {start}")
    if data_name_at <= links {
      expect result == CommandResult { exit_code: 1, stderr: name_refusal(start) }
      expect all_files() == before
    } else {
      expect result.exit_code == 0 and all_files().keys() == [end]
      expect (read_file_bytes(end) else [])[1..4] == "PNG".bytes
    }
  })
}

// If a link appears at map.png just as a save is looking the name up, the save itself denies it.
fn is_denied(result: CommandResult) -> Bool {
  result.stderr.starts_with("skymap: \"map.png")
    and result.stderr.ends_with("\": access is denied\n")
}

test "whenever a link to the signs appears at --out, the picture doesn't follow it" with scenarios {
  with_tool(() => {
    undisturbed = run_command("{tiny} --data undisturbed")
    operation = each(1..=most_file_operations)
    (result, was_observed) = run_meddled_with("--data run --out map.png", operation, () => {
      io.remove("map.png")
      file_details.make_symlink("run/signs-000.txt", "map.png")
      io.exists("run/counts-001.csv")
    })

    if result.stdout == "" {
      expect not was_observed and files_in("run").is_empty()
    } else {
      expect result.stdout == undisturbed.stdout and files_in("run") == files_in("undisturbed")
    }

    is_refused = result.stderr == name_refusal("map.png") or is_denied(result)
    expect result == undisturbed or (result.exit_code == 1 and is_refused)
  })
}

test "whenever a loop of links appears at --out, the picture is saved or the run says why not"
    with scenarios {
  with_tool(() => {
    undisturbed = run_command(tiny)
    file_details.make_symlink("map.png", "back")
    (result, was_saved) = run_meddled_with("--out map.png", each(1..=most_file_operations), () => {
      is_saved = io.exists("map.png")
      io.remove("map.png")
      file_details.make_symlink("back", "map.png")
      is_saved
    })

    if was_saved or all_files().has("map.png") {
      expect result == undisturbed
    } else {
      expect result.exit_code == 1 and ["", undisturbed.stdout].has(result.stdout)
      expect is_denied(result)
        or result.stderr == "skymap: \"map.png\": the path or the operation is invalid\n"
    }
  })
}

test "a picture that doesn't fit on the disk costs neither the report nor the older one"
    with scenarios {
  with_tool(() => {
    write_file("map.png", "an older picture")
    options = "{tiny} {each("", "--noise 0 --clean", "--progress 1")}"
    (before, stdout) = (all_files(), run_command(options).stdout)
    main_host().edit_disk((edit disk) => { disk.free_bytes = 100 })
    expect run_command("{options} --out map.png")
      == CommandResult { exit_code: 1, stdout, stderr: "skymap: \"map.png\": the disk is full\n" }
    expect all_files() == before
  })
}

test "a picture replaces an older one, and nothing is left beside it" with scenarios {
  with_tool(() => {
    write_file("map.png", "an older picture")
    expect run_command("{tiny} --out map.png").exit_code == 0
    expect all_files().keys() == ["map.png"]
    expect (read_file_bytes("map.png") else [])[1..4] == "PNG".bytes
  })
}

table Mistake    | arguments: Str                          | message: Str {
  one_antenna    | "--antennas 1"                          | "--antennas must be at least 2"
  no_snapshots   | "--snapshots 0"                         | "--snapshots must be at least 1"
  few_lags       | "--lags 15"                             | "--lags must be at least 16"
  no_threads     | "--threads 0"                           | "--threads must be at least 1"
  negative_noise | "--noise -1"                            | "--noise: must be a number that's 0 or more"
  few_samples    | "--samples 516 --snapshots 1 --lags 16" | too_short
  huge_lags      | "--lags 9223372036854775807"            | too_short
  two_skies      | "--sources 1 --plant 0,0,1"             | "give --sources or --plant, but not both"
  silence        | "--sources 0 --noise 0"                 | "with no sources and no noise, there's nothing to hear"
  outside_field  | "--plant 31,0,1"                        | bad_source
  no_detections  | "--clean --clean-limit 0"               | "--clean-limit must be at least 1"
  no_progress    | "--progress 0"                          | "--progress must be at least 1"
  only_a_limit   | "--clean-limit 3"                       | "--clean-limit needs --clean"
}

const too_short = "--samples must give each snapshot at least 501 more samples than there are lags"

const bad_source =
  "--plant must be EAST,NORTH,BRIGHTNESS, with each offset from -30 to 30 and a brightness above 0"

test "a mistake on the command line is explained, and exits with 2" with scenarios {
  with_tool(() => {
    write_file("run/signs-000.txt", "")
    also_refused = each("", "--data run --out nowhere/map.png")
    for mistake in Mistake.all {
      expect run_command("{mistake.arguments} {also_refused}")
        == CommandResult { exit_code: 2, stderr: "skymap: {mistake.message} (see --help)\n" }
    }
  })
}

test "of several mistakes, the first to be checked is explained, and no file changes"
    with scenarios {
  with_tool(() => {
    write_file("run/signs-000.txt", "+-\n")
    before = all_files()
    (arguments, first) = each(
      ("--antennas 2 --snapshots 1 --samples 516 --lags 16 --clean-limit 3", Mistake.few_samples),
      ("--sources 1 --plant 0,0,1 --clean-limit 3", Mistake.only_a_limit),
      ("--sources 0 --noise 0 --clean-limit 3", Mistake.only_a_limit),
      ("--sources 0 --noise 0 --plant 0,0,1", Mistake.two_skies),
      ("--sources 1 --plant 0,0,1 --data run", Mistake.two_skies),
    )
    expect run_command(arguments)
      == CommandResult { exit_code: 2, stderr: "skymap: {first.message} (see --help)\n" }
    expect all_files() == before
  })
}

test "--threads has no upper limit" with scenarios {
  with_tool(() => {
    expect run_command("{tiny} --threads 9223372036854775807") == run_command(tiny)
  })
}
