// Where a save at a path would put its file.
import file_details
import io
import system
import unix { FileInfo }

// The folder is held open, so this stays with it wherever `path` comes to lead.
pub type Destination { path: Path, folder: io.Folder, name: Text }

// Follows a symbolic link as a save does.
pub fn Destination.of(given: Path) -> Destination {
  path = file_details.resolve_link(given)
  name = path.name() else fail io.error(path, :is_folder)

  // Unlike a whole folder, this needs no more access than the file does.
  handle = match FileInfo.open_parent(path, :manage) {
    :ok(opened) => opened
    :failed(reason) => fail io.error(path, reason)
  }

  folder = file_details.folder_of(io.File.of(handle, path.display()))
  Destination { path, folder, name: system.decode_file_name(name.bytes) }
}

// Describes what's there now. A link isn't followed, here or by `save`.
pub fn Destination.stat(self) -> io.Stat? {
  @folder.stat(@name) catch e { fail io.error(@path, e.reason) }
}

pub fn Destination.save(self, data: [u8]) {
  claim never uses files except [files.read, io.Folder.save]
  claim if succeeds { io.Folder.save returned _ }
  claim before io.Folder.save(folder, name, saved, _, _) {
    identical(folder, @folder) and name == @name and saved == data
  }

  @folder.save(@name, data) catch e { fail io.error(@path, e.reason) }
}
