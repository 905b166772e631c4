// Tells whether a file has changed, which is whenever its size or either of two times has moved.
import file_details
import io
import system { FileTime }
import unix { Metadata }

// A writer can put the modification time back, but not the status change time. That also moves when
// the file gains or loses a name, and nothing shows whether it was written as well.
pub type Stamp { size: Int, modified: FileTime, status_changed: FileTime }

// Returns none if there's no such file.
pub fn of(path: Path) -> Stamp? { stamp_from(try file_details.metadata(path, follow: true)) }

pub fn fail_if_changed(file: io.File, since: Stamp?) {
  if since != stamp_from(file_details.metadata_of(file)) { fail file.error(:changed) }
}

fn stamp_from(metadata: Metadata) -> Stamp {
  Stamp { size: metadata.size, modified: metadata.modified, status_changed: metadata.changed }
}
