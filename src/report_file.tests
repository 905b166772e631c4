import system { FakeDisk }
import unix { FakeProcess }

fn disk_with_files() -> FakeDisk {
  var disk = FakeDisk.new()
  for name in ["in", "out", "docs/cost"] { disk.files[name] = "earlier {name}".into_bytes() }
  disk
}

with Fs, Disk, FileInfo, FileControl = disk_with_files(), Process = FakeProcess.new()

test "checking a good path changes no file" {
  _ = check(
    each<Path>("cost", "docs/cost", "docs/new", "/dev/null"),
    "in",
    each<Path>("new", "/dev/null"),
  )
  expect Fs.files == disk_with_files().files
}

test "a file that can't be created is named" {
  file_details.chmod("docs/cost", 0o444)
  io.make_folders("locked")
  file_details.chmod("locked", 0o555)
  (path, reason) = each<(Path, system.FsError)>(
    ("missing/cost", :missing),
    ("docs", :is_folder),
    ("docs/", :is_folder),
    ("in/cost", :not_folder),
    ("docs/cost", :denied),
    ("locked/cost", :denied),
  )

  expect check(path, "in", "out") fails io.Error(error) and error == io.error(path, reason)
}

test "a checkpoint is refused, under any name" {
  (checkpoint, clash) = each<(Path, Clash)>(("in", :input), ("./out", :output))
  file_details.make_symlink(checkpoint, "soft")
  file_details.make_hard_link(checkpoint, "hard")
  path = each<Path>(checkpoint, "soft", "hard")
  expect check(path, "in", "out") fails Clash(found) and found == clash
}

test "a copy that doesn't exist yet is refused, under any name" {
  file_details.make_symlink("new", "link")
  file_details.make_symlink("link", "chain")
  names: List<Path> = ["new", "./new", "docs/../new", "link", "chain"]
  expect check(each(names), "in", each(names)) fails Clash.output
}

test "a checkpoint that has come to be at the path since its check isn't saved over" {
  (checkpoint, clash) = each<(Path, Clash)>(("in", :input), ("out", :output))
  file = check("cost", "in", "out")
  file_details.make_hard_link(checkpoint, "cost")
  expect save(file, "out", "report") fails Clash(found) and found == clash
  expect io.is_same_file(checkpoint, "cost")
}

test "the original isn't saved over once it has no other name" {
  file = check("cost", "in", "out")
  io.rename("in", "cost")
  expect save(file, "out", "report") fails Clash.input
  expect io.read_text("cost") == "earlier in"
}

test "a link that has been made since the check isn't followed" {
  file = check("cost", "in", "out")
  file_details.make_symlink(each<Path>("in", "out", "docs/cost"), "cost")
  expect save(file, "out", "report") fails io.Error(error) and error == io.error("cost", :denied)
  expect Fs.files == disk_with_files().files
}

test "a disk that ignores case doesn't lose the copy" {
  Fs.ignores_case = true
  file = check("NEW", "in", "new")
  io.save("new", "copy")
  expect save(file, "new", "report") fails Clash.output
  expect io.read_text("new") == "copy"
}

test "a disk that ignores case doesn't lose the copy when its folder is moved" {
  Fs.ignores_case = true
  file = check("docs/NEW", "in", "docs/new")
  io.save("docs/new", "copy")
  io.rename("docs", "old")
  expect save(file, "docs/new", "report") fails Clash.output
  expect io.read_text("old/new") == "copy"
}
