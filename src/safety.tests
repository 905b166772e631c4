import system { FakeDisk }
import unix { FakeProcess }

pub fn disk_with_files() -> FakeDisk {
  var disk = FakeDisk.new()
  for name in ["in", "out", "docs/cost"] { disk.files[name] = "earlier {name}".into_bytes() }
  disk
}

with Fs, Disk, FileInfo, FileControl = disk_with_files(), Process = FakeProcess.new()

test "checking a good path changes no file" {
  _ = check_report(
    each<Path>("cost", "docs/cost", "docs/new", "/dev/null"),
    "in",
    each<Path>("new", "/dev/null"),
  )
  expect Fs.files == disk_with_files().files
}

test "a file that can't be created is named" {
  file_details.chmod("docs/cost", 0o444)
  io.make_folders("locked")
  file_details.chmod("locked", 0o555)
  (path, reason) = each<(Path, system.FsError)>(
    ("missing/cost", :missing),
    ("docs", :is_folder),
    ("docs/", :is_folder),
    ("in/cost", :not_folder),
    ("docs/cost", :denied),
    ("locked/cost", :denied),
  )

  expect check_report(path, "in", "out") fails io.Error(error) and error == io.error(path, reason)
}

test "a checkpoint is refused, under any name" {
  (checkpoint, clash) = each<(Path, Clash)>(("in", :input), ("./out", :output))
  file_details.make_symlink(checkpoint, "soft")
  file_details.make_hard_link(checkpoint, "hard")
  path = each<Path>(checkpoint, "soft", "hard")
  expect check_report(path, "in", "out") fails Clash(found) and found == clash
}

test "a copy that doesn't exist yet is refused, under any name" {
  file_details.make_symlink("new", "link")
  file_details.make_symlink("link", "chain")
  names: List<Path> = ["new", "./new", "docs/../new", "link", "chain"]
  expect check_report(each(names), "in", each(names)) fails Clash.output
}
