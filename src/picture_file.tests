// Tries --out, by running the real main on a simulated machine.
import file_details
import system
import server/scenarios { CommandResult, main_host, read_file_bytes, run_command, write_file }
import ./main {
  all_files, files_in, most_file_operations, run_meddled_with, small, tiny, with_tool,
}

test "a picture that can't be saved is reported, and exits with 1" with scenarios {
  with_tool(() => {
    expect run_command("{small} --sources 1 --out missing/map.png") == CommandResult {
      exit_code: 1,
      stderr: "skymap: \"missing/map.png\": no such file or folder\n",
    }
  })
}

table BadPicture     | path: Str              | reason: Str {
  missing_folder     | "nowhere/map.png"      | "no such file or folder"
  below_a_file       | "mine/map.png/map.png" | "it isn't a folder"
  read_only_folder   | "locked/new.png"       | "access is denied"
  cannot_be_replaced | "locked/map.png"       | "access is denied"
  folder             | "mine"                 | "it's a folder"
  folder_with_slash  | "mine/"                | "it's a folder"
  link_to_folder     | "link"                 | "it's a folder"
  earlier_signs      | "old/signs-000.txt"    | "that name is for an observation's signs or counts"
  link_to_signs      | "signs"                | "that name is for an observation's signs or counts"
  more_counts        | "old/counts-064.csv"   | "that name is for an observation's signs or counts"
}

// With --data, a run that had begun to observe would have saved a snapshot.
test "a picture that has no place is refused before observing, and no file changes" with scenarios {
  with_tool(() => {
    for path in ["mine/map.png", "locked/map.png", "old/signs-000.txt"] { write_file(path, "mine") }
    file_details.chmod("locked", 0o555)
    file_details.make_symlink("mine", "link")
    file_details.make_symlink("old/signs-000.txt", "signs")
    (bad, before) = (each(BadPicture.all), all_files())
    expect run_command(
      "{tiny} --out {bad.path} {each("", "--data run", "--clean", "--progress 1")}"
    ) == CommandResult { exit_code: 1, stderr: "skymap: \"{bad.path}\": {bad.reason}\n" }
    expect all_files() == before
  })
}

fn name_refusal(path: Str) -> Text {
  "skymap: \"{path}\": that name is for an observation's signs or counts\n"
}

// Each link of a chain is in a numbered folder of its own, which `way` leads to from any other.
// Below aliases/, the text of a path doesn't show where its `..` leads.
test "a picture is refused just if some name along its chain of links is an observation's"
    with scenarios {
  with_tool(() => {
    (links, way) = (each(0..=3), each("..", "/here", "../aliases"))
    data_name_at = each(0..=links + 1)
    names = List.filled_by(links + 1, i => {
      if i == data_name_at { ["signs-000.txt", "counts-1000.csv"][i % 2] } else { "map.png" }
    })

    io.make_folders("aliases")
    for i, name in names {
      io.make_folders("./{i}")
      file_details.make_symlink(system.any_path("../{i}"), "aliases/{i}")
      if i < links {
        file_details.make_symlink(system.any_path("{way}/{i + 1}/{names[i + 1]}"), "./{i}/{name}")
      }
    }

    (start, end) = ("0/{names[0]}", "{links}/{names[links]}")
    if each(false, true) { write_file(end, "mine") }
    before = all_files()
    result = run_command("{tiny} --out {start}")
    if data_name_at <= links {
      expect result == CommandResult { exit_code: 1, stderr: name_refusal(start) }
      expect all_files() == before
    } else {
      expect result.exit_code == 0 and all_files().keys() == [end]
      expect (read_file_bytes(end) else [])[1..4] == "PNG".bytes
    }
  })
}

// If a link appears at map.png just as a save is looking the name up, the save itself denies it.
fn is_denied(result: CommandResult) -> Bool {
  result.stderr.starts_with("skymap: \"map.png")
    and result.stderr.ends_with("\": access is denied\n")
}

test "whenever a link to the signs appears at --out, the picture doesn't follow it" with scenarios {
  with_tool(() => {
    undisturbed = run_command("{tiny} --data undisturbed")
    operation = each(1..=most_file_operations)
    (result, was_observed) = run_meddled_with("--data run --out map.png", operation, () => {
      io.remove("map.png")
      file_details.make_symlink("run/signs-000.txt", "map.png")
      io.exists("run/counts-001.csv")
    })

    if result.stdout == "" {
      expect not was_observed and files_in("run").is_empty()
    } else {
      expect result.stdout == undisturbed.stdout and files_in("run") == files_in("undisturbed")
    }

    is_refused = result.stderr == name_refusal("map.png") or is_denied(result)
    expect result == undisturbed or (result.exit_code == 1 and is_refused)
  })
}

test "whenever a loop of links appears at --out, the picture is saved or the run says why not"
    with scenarios {
  with_tool(() => {
    undisturbed = run_command(tiny)
    file_details.make_symlink("map.png", "back")
    (result, was_saved) = run_meddled_with("--out map.png", each(1..=most_file_operations), () => {
      is_saved = io.exists("map.png")
      io.remove("map.png")
      file_details.make_symlink("back", "map.png")
      is_saved
    })

    if was_saved or all_files().has("map.png") {
      expect result == undisturbed
    } else {
      expect result.exit_code == 1 and ["", undisturbed.stdout].has(result.stdout)
      expect is_denied(result)
        or result.stderr == "skymap: \"map.png\": the path or the operation is invalid\n"
    }
  })
}

test "a picture that doesn't fit on the disk costs neither the report nor the older one"
    with scenarios {
  with_tool(() => {
    write_file("map.png", "an older picture")
    options = "{tiny} {each("", "--noise 0 --clean", "--progress 1")}"
    (before, stdout) = (all_files(), run_command(options).stdout)
    main_host().edit_disk((edit disk) => { disk.free_bytes = 100 })
    expect run_command("{options} --out map.png")
      == CommandResult { exit_code: 1, stdout, stderr: "skymap: \"map.png\": the disk is full\n" }
    expect all_files() == before
  })
}

test "a picture replaces an older one, and nothing is left beside it" with scenarios {
  with_tool(() => {
    write_file("map.png", "an older picture")
    expect run_command("{tiny} --out map.png").exit_code == 0
    expect all_files().keys() == ["map.png"]
    expect (read_file_bytes("map.png") else [])[1..4] == "PNG".bytes
  })
}
