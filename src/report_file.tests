import file_details
import io
import unix { FakeProcess }
import ./safety { Clash, check_report, disk_with_files }

with Fs, Disk, FileInfo, FileControl = disk_with_files(), Process = FakeProcess.new()

test "a checkpoint that has come to be at the path since its check isn't saved over" {
  (checkpoint, clash) = each<(Path, Clash)>(("in", :input), ("out", :output))
  place = check_report("cost", "in", "out")
  file_details.make_hard_link(checkpoint, "cost")
  expect save(place, "report") fails Clash(found) and found == clash
  expect io.is_same_file(checkpoint, "cost")
}

test "the original isn't saved over once it has no other name" {
  place = check_report("cost", "in", "out")
  io.rename("in", "cost")
  expect save(place, "report") fails Clash.input
  expect io.read_text("cost") == "earlier in"
}

test "a link that has been made since the check isn't followed" {
  place = check_report("cost", "in", "out")
  file_details.make_symlink(each<Path>("in", "out", "docs/cost"), "cost")
  expect save(place, "report") fails io.Error(error) and error == io.error("cost", :denied)
  expect Fs.files == disk_with_files().files
}

test "a disk that ignores case doesn't lose the copy" {
  Fs.ignores_case = true
  place = check_report("NEW", "in", "new")
  io.save("new", "copy")
  expect save(place, "report") fails Clash.output
  expect io.read_text("new") == "copy"
}

test "a disk that ignores case doesn't lose the copy when its folder is moved" {
  Fs.ignores_case = true
  place = check_report("docs/NEW", "in", "docs/new")
  io.save("docs/new", "copy")
  io.rename("docs", "old")
  expect save(place, "report") fails Clash.output
  expect io.read_text("old/new") == "copy"
}
