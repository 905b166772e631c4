import system { FakeDisk }
import unix { FakeProcess, ProcessControl }

with Fs, Disk, FileInfo, FileControl = FakeDisk.new(), Process, ProcessControl = FakeProcess.new()

// Users 1 and 2 own the folder and the file, and user 3 owns neither.
test "a sticky folder protects a file from all but its owner, the folder's owner and root" {
  (mode, user, is_new) = (each(0o2775, 0o3775), each(0..4), each(false, true))
  io.make_folders("team")
  io.save("team/cost", "earlier")
  file_details.chmod("team", mode)
  file_details.chown("team", 1, none)
  file_details.chown("team/cost", 2, none)
  Process.own_user = user

  destination = Destination.of(if is_new { "team/new" } else { "team/cost" })
  if mode == 0o3775 and user == 3 and not is_new {
    expect destination.fail_if_protected() fails io.Error { reason: :denied, .. }
  } else {
    destination.fail_if_protected()
  }

  expect io.read_text("team/cost") == "earlier"
}

test "a disk that can't sync a folder still saves" {
  Fs.can_sync_folders = false
  Destination.of("cost").save("report")
  expect io.read_text("cost") == "report" and io.list_names(".") == ["cost"]
}

test "a save keeps the file's mode, and survives a power cut" {
  io.save("cost", "earlier")
  file_details.chmod("cost", 0o640)
  Destination.of("cost").save("report")
  Disk.restart(each(0..10))
  expect io.read_text("cost") == "report"
  expect file_details.metadata("cost", follow: false)?.mode == 0o640
}
