import system { FakeDisk }

with Fs, Disk, FileInfo, FileControl = FakeDisk.new()

test "links are followed through names that aren't UTF-8, to a file that's missing" {
  odd = system.decode_file_name([0xff])
  file_details.make_symlink(system.any_path(odd), "first")
  file_details.make_symlink("missing/last", system.any_path(odd))
  expect names_along("first").map(name => name.bytes)
    == [copy "first".bytes, [0xff], copy "last".bytes]
}

test "a loop of links is a failure" {
  file_details.make_symlink("second", "first")
  file_details.make_symlink("./first", "second")
  expect names_along("first") fails io.Error { path: "first", reason: :invalid, .. }
}
