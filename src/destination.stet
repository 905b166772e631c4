// Where a save at a path would put its file.
//
// This uses the ports, since an `io.Folder` can't be opened on a folder that may be written but not
// read, such as a drop box.
import file_details
import io
import system { Disk, FsError, OpenFile }
import unix { FileControl, FileInfo, Metadata, Process }
import ./lookup { are_one_file }

// The folder is held open, so this stays with it wherever `path` comes to lead.
pub type Destination { path: Path, folder: OpenFile, name: List<u8> }

// Follows a symbolic link as a save does.
pub fn Destination.of(given: Path) -> Destination {
  path = file_details.resolve_link(given)
  name = path.name() else fail io.error(path, :invalid)
  match FileInfo.open_parent(path, :manage) {
    :ok(folder) => Destination { path, folder, name: name.bytes }
    :failed(reason) => fail io.error(path, reason)
  }
}

// Describes what's there now. A link isn't followed, here or by `save`.
pub fn Destination.metadata(self) -> Metadata? {
  match FileInfo.stat(@folder.entry(@name), false) {
    :ok(found) => found
    :failed(:missing) => none
    :failed(reason) => fail io.error(@path, reason)
  }
}

// Whether saves at both would create or replace the same name in the same folder. Unlike
// `are_one_file`, this works for a file that doesn't exist yet.
pub fn Destination.is_same_place(self, other: Destination) -> Bool {
  @name == other.name and are_one_file(@folder_metadata(), other.folder_metadata())
}

const sticky = 0o1000
const root = 0

// In a sticky folder, only a file's owner, the folder's owner or root may replace it. A save only
// finds that out at its last step.
pub fn Destination.fail_if_protected(self) {
  file = @metadata() else return
  (folder, user) = (@folder_metadata(), Process.user())
  if folder.mode & sticky == 0 or user == file.user or user == folder.user { return }

  // Root may have given up that right, as in a container. Removing a file as if it were a folder
  // always fails, but Linux checks for the right first.
  if user != root
      or (file.kind is :file and FileControl.remove_folder_in(@folder, @name) is :failed(:denied)) {
    fail io.error(@path, :denied)
  }
}

fn Destination.folder_metadata(self) -> Metadata {
  file_details.metadata_of(@folder) catch e { fail io.error(@path, e.reason) }
}

// Does what `io.save` does: after a crash the file has its old contents or the new, never a part.
pub fn Destination.save(self, data: [u8]) {
  claim never uses files except [
    files.read,
    Disk.draft,
    OpenFile.write_at,
    Disk.sync_yielding,
    Disk.publish,
    Disk.unlink,
    FileControl.reopen,
  ]

  claim before Disk.draft(folder, name, _, _) { identical(folder, @folder) and name == @name }

  // The file only gets its name once it has the data, and that has been synced.
  claim before OpenFile.write_at(_, at, written) { at == 0 and written == data }
  claim before Disk.sync_yielding(_, _) { OpenFile.write_at returned _ }
  claim before Disk.publish(_, _, _) { Disk.sync_yielding returned :done }
  claim if succeeds { Disk.publish returned :done }

  draft = match Disk.draft(@folder, @name, :writable, none) {
    :ok(opened) => opened
    :failed(reason) => fail io.error(@path, reason)
  }

  {
    draft.write_at(0, data)
    sync(draft)
    fail_unless_done(:publish(Disk.publish(draft, even_if_canceled: false, stays_open: true)))

    // Where a folder can't be synced, syncing the file again is the most that can be done.
    sync_names(@folder) catch :invalid | :denied { sync(draft) }
  } catch reason {
    _ = Disk.unlink(draft)  // This leaves it alone once it's been published.
    close_after_failure(draft)
    fail io.error(@path, reason)
  }
}

fn sync(file: OpenFile) { fail_unless_done(:sync(Disk.sync_yielding(file, true))) }

fn sync_names(folder: OpenFile) {
  match FileControl.reopen(folder) {
    :ok(readable) => sync(readable) catch reason {
      close_after_failure(readable)
      fail reason
    }
    :failed(reason) => fail reason
  }
}

// Just dropping a file whose sync has failed would print a second message about that.
fn close_after_failure(file: OpenFile) { _ = Disk.close(file) }

// Each operation of a port answers in a type of its own, though these two have the same cases.
type Answer = sync(Disk.sync_yielding) | publish(Disk.publish)

fn fail_unless_done(answer: Answer) {
  match answer {
    :sync(:done) | :publish(:done) => {}
    :sync(:failed(reason)) | :publish(:failed(reason)) => fail reason
    :sync(:timed_out) | :publish(:timed_out) => fail FsError.busy
    :sync(:canceled) | :publish(:canceled) => fail FsError.canceled
    :sync(:malformed) | :publish(:malformed) => fail FsError.other
  }
}
