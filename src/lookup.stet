// For a check that looks at a path before it's used.
import io

// Returns none if the path can't be followed. Whatever then opens or saves it will say why, in its
// own words. Any other failure, as of the disk, is passed on, so that it can't skip a check.
pub fn if_reachable<T: Owned>(look: fn() -> T? fails io.Error) -> T? {
  look() catch io.Error { reason: :missing | :not_folder | :denied | :invalid, .. } { none }
}
