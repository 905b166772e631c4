// For a check that looks at a path before it's used.
import file_details
import io
import unix { Metadata }

// Describes what the path leads to, through any links. Returns none if that's missing.
pub fn file_at(path: Path) -> Metadata? { file_details.metadata(path, follow: true) }

// Whether both exist and are one file or folder, whatever their names are.
pub fn are_one_file(first: Metadata?, second: Metadata?) -> Bool {
  first is some(a) and second is some(b) and a.is_same_file(b)
}

// Returns none if the path can't be followed. Whatever then opens or saves it will say why, in its
// own words. Any other failure, as of the disk, is passed on, so that it can't skip a check.
pub fn if_reachable<T: Owned>(look: fn() -> T? fails io.Error) -> T? {
  look() catch io.Error { reason: :missing | :not_folder | :denied | :invalid, .. } { none }
}
