// Tries --data, by running the real main on a simulated machine.
import file_details
import system
import server/scenarios {
  CommandResult, check_concurrent, main_host, read_file, read_file_bytes, run_command, write_file,
}
import ./main {
  all_files, files_in, most_file_operations, run_meddled_with, small, tiny, with_tool,
}

test "--data saves every snapshot's signs and counts" with scenarios {
  with_tool(() => {
    expect run_command("{small} --sources 1 --data saved").exit_code == 0
    signs = read_file("saved/signs-003.txt") else ""
    expect signs.lines().map(line => line.size) == [2000; 4]
    counts = read_file("saved/counts-003.csv") else ""
    expect counts.starts_with("first,second,lag,compared,disagreed\n0,1,")
    expect counts.lines().size == 1 + 6 * 16
    expect read_file("saved/counts-004.csv") is none
  })
}

const occupied = CommandResult {
  exit_code: 1,
  stderr: "skymap: \"run\" already holds an observation\n",
}

test "a second sky isn't saved among the first one's snapshots" with scenarios {
  with_tool(() => {
    expect run_command("{small} --data run").exit_code == 0
    before = all_files()
    expect run_command("--antennas 4 --samples 8000 --snapshots 2 --seed 2 --data run") == occupied
    expect all_files() == before
  })
}

table Leftover | path: Str                           | is_observation: Bool {
  first_signs  | "signs-000.txt"                     | true
  first_counts | "counts-000.csv"                    | true
  later_signs  | "signs-063.txt"                     | true
  four_digits  | "counts-1000.csv"                   | true
  many_digits  | "signs-99999999999999999999999.txt" | true
  folder       | "counts-007.csv/notes.txt"          | true
  notes        | "notes.txt"                         | false
  no_digits    | "signs-.txt"                        | false
  two_digits   | "signs-00.txt"                      | false
  letters      | "counts-all.csv"                    | false
  signed       | "counts-+001.csv"                   | false
  other_ending | "signs-000.csv"                     | false
  backup       | "signs-000.txt.bak"                 | false
  renamed      | "old-counts-000.csv"                | false
  further_down | "old/signs-000.txt"                 | false
}

test "whatever a folder holds is left alone, and an observation isn't added to" (second: Leftover)
    with scenarios {
  with_tool(() => {
    first = each(Leftover.all)
    for leftover in [first, second] { write_file("run/{leftover.path}", "mine") }
    write_file("map.png", "an older picture")
    before = all_files()
    if first.is_observation or second.is_observation {
      expect run_command("{tiny} --data run --out map.png") == occupied
      expect all_files() == before
    } else {
      expect run_command("{tiny} --data run").exit_code == 0
      expect all_files().size == before.size + 4
      for path, contents in before { expect read_file_bytes(path) == contents }
    }
  })
}

test "of two runs that save in one folder at once, one is refused" with scenarios {
  with_tool(() => check_concurrent("{tiny} --data run", "{tiny} --seed 2 --data run"))
}

test "whenever its folder loses its name, a run saves only in the one that it found free"
    with scenarios {
  with_tool(() => {
    for name in ["signs-000.txt", "counts-001.csv"] { write_file("other/{name}", "another's") }
    others = files_in("other")
    io.make_folders("run")
    (is_removed, is_linked) = (each(false, true), each(false, true))
    (result, was_saved) = run_meddled_with("--data run", each(1..=most_file_operations), () => {
      is_saved = io.exists("run/counts-001.csv")
      if is_removed { io.remove_tree("run") } else { io.rename("run", "renamed") }
      if is_linked { file_details.make_symlink("other", "run") } else { io.rename("other", "run") }
      is_saved
    })

    expect files_in("run") == others
    if result == occupied {
      expect is_removed or files_in("renamed").is_empty()
    } else if is_removed and not was_saved {
      expect result
        == CommandResult { exit_code: 1, stderr: "skymap: \"run\": no such file or folder\n" }
    } else {
      expect result == run_command("{tiny} --data undisturbed")
      expect is_removed or files_in("renamed") == files_in("undisturbed")
    }
  })
}

test "a final /. makes no difference to --data" with scenarios {
  with_tool(() => {
    expect run_command("{tiny} --data plain").exit_code == 0
    io.make_folders("empty")
    io.make_folders("elsewhere")
    file_details.make_symlink("elsewhere", "link")
    (folder, ending) = (each("empty", "new", "new/run", "link"), each("/.", "/./", "/./."))
    expect run_command("{tiny} --data {folder}{ending}") == run_command(tiny)
    expect files_in(system.any_path(folder)) == files_in("plain")

    before = all_files()
    again = run_command("{tiny} --seed 2 --data {folder}{ending}")
    expect again.exit_code == 1 and again.stdout == "" and all_files() == before
    expect again.stderr.starts_with("skymap: \"{folder}/")
      and again.stderr.ends_with("\" already holds an observation\n")
  })
}

test "--data works on a disk that has no locks" with scenarios {
  with_tool(() => {
    main_host().edit_disk((edit disk) => { disk.has_flock = false })
    expect run_command("{tiny} --data run").exit_code == 0
    expect run_command("{tiny} --data run") == occupied
  })
}

test "data that can't be saved is reported, and exits with 1" with scenarios {
  with_tool(() => {
    write_file("taken", "")
    expect run_command("{small} --data taken")
      == CommandResult { exit_code: 1, stderr: "skymap: \"taken\": it isn't a folder\n" }
  })
}
