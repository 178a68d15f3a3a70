// Tries the command line's checks, by running the real main on a simulated machine.
import server/scenarios { CommandResult, run_command, write_file }
import ./main { all_files, tiny, with_tool }

table Mistake    | arguments: Str                          | message: Str {
  one_antenna    | "--antennas 1"                          | "--antennas must be at least 2"
  no_snapshots   | "--snapshots 0"                         | "--snapshots must be at least 1"
  few_lags       | "--lags 15"                             | "--lags must be at least 16"
  no_threads     | "--threads 0"                           | "--threads must be at least 1"
  negative_noise | "--noise -1"                            | "--noise: must be a number that's 0 or more"
  few_samples    | "--samples 516 --snapshots 1 --lags 16" | too_short
  huge_lags      | "--lags 9223372036854775807"            | too_short
  two_skies      | "--sources 1 --plant 0,0,1"             | "give --sources or --plant, but not both"
  silence        | "--sources 0 --noise 0"                 | "with no sources and no noise, there's nothing to hear"
  outside_field  | "--plant 31,0,1"                        | bad_source
  no_detections  | "--clean --clean-limit 0"               | "--clean-limit must be at least 1"
  no_progress    | "--progress 0"                          | "--progress must be at least 1"
  only_a_limit   | "--clean-limit 3"                       | "--clean-limit needs --clean"
}

const too_short = "--samples must give each snapshot at least 501 more samples than there are lags"

const bad_source =
  "--plant must be EAST,NORTH,BRIGHTNESS, with each offset from -30 to 30 and a brightness above 0"

test "a mistake on the command line is explained, and exits with 2" with scenarios {
  with_tool(() => {
    write_file("run/signs-000.txt", "")
    also_refused = each("", "--data run --out nowhere/map.png")
    for mistake in Mistake.all {
      expect run_command("{mistake.arguments} {also_refused}")
        == CommandResult { exit_code: 2, stderr: "skymap: {mistake.message} (see --help)\n" }
    }
  })
}

test "of several mistakes, the first to be checked is explained, and no file changes"
    with scenarios {
  with_tool(() => {
    write_file("run/signs-000.txt", "+-\n")
    before = all_files()
    (arguments, first) = each(
      ("--antennas 2 --snapshots 1 --samples 516 --lags 16 --clean-limit 3", Mistake.few_samples),
      ("--sources 1 --plant 0,0,1 --clean-limit 3", Mistake.only_a_limit),
      ("--sources 0 --noise 0 --clean-limit 3", Mistake.only_a_limit),
      ("--sources 0 --noise 0 --plant 0,0,1", Mistake.two_skies),
      ("--sources 1 --plant 0,0,1 --data run", Mistake.two_skies),
    )
    expect run_command(arguments)
      == CommandResult { exit_code: 2, stderr: "skymap: {first.message} (see --help)\n" }
    expect all_files() == before
  })
}

test "--threads has no upper limit" with scenarios {
  with_tool(() => {
    expect run_command("{tiny} --threads 9223372036854775807") == run_command(tiny)
  })
}
