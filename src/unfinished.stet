// A save is written under a hidden name, and removes whatever an earlier one left under that name.
// So no file of the user's is safe there.
import file_details
import file_trees
import io
import system

// This path has the kind of name that an unfinished save gets, or is a symbolic link to one.
pub data UnsafeName { path: Text }

pub fn UnsafeName.message(self) -> Text {
  "{@path}: it has or links to the name of an unfinished save, which a run may remove, so rename it"
}

pub fn refuse_as_input(path: Path) {
  // `resolve_link` is only for a place that may be written.
  refuse(path, () => io.real_path(path) catch io.Error { reason: :missing | :not_folder, .. } {
    ""
  })
}

pub fn refuse_as_output(path: Path) {
  refuse(path, () => file_details.resolve_link(path).display())
}

// If the path is a link, `follow` returns where its chain of links ends.
fn refuse(path: Path, follow: fn() -> Text fails io.Error) {
  is_unsafe = is_unfinished(path.display())
    or io.stat_no_follow(path)?.kind is some(:link)
      and (is_unfinished(system.decode_file_name(file_details.link_target(path)))
        or is_unfinished(follow()))
  if is_unsafe { fail UnsafeName { path: path.display() } }
}

// The library also counts the names of unfinished folders, which have no ~. No run removes those.
fn is_unfinished(path: Str) -> Bool {
  name = path.cut_last('/').1 else path
  file_trees.is_unfinished(name) and name.ends_with("~")
}
