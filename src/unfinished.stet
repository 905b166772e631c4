// A save is written under a hidden name, and removes whatever an earlier one left under that name.
// So no file of the user's is safe there.
import file_details
import file_trees
import io
import system
import ./lookup { if_reachable }

// This path has the kind of name that an unfinished save gets, or is a symbolic link to one.
pub data UnsafeName { path: Text }

pub fn UnsafeName.message(self) -> Text {
  "{@path}: it has or links to the name of an unfinished save, which a run may remove, so rename it"
}

// `resolve_link` is only for a place that may be written.
pub fn refuse_as_input(path: Path) { refuse(path, () => io.real_path(path)) }

pub fn refuse_as_output(path: Path) {
  refuse(path, () => file_details.resolve_link(path).display())
}

// If the path is a link, `follow` returns where its chain of links ends. That may not find a
// missing file, so the first link is read as well.
fn refuse(path: Path, follow: fn() -> Text fails io.Error) {
  var spellings: List<Text?> = [path.display()]
  if if_reachable(() => io.stat_no_follow(path))?.kind is some(:link) {
    spellings.push(
      if_reachable(() => some(system.decode_file_name(file_details.link_target(path))))
    )
    spellings.push(if_reachable(() => some(follow())))
  }

  if spellings.any(spelling => spelling is some(text) and is_unfinished(text)) {
    fail UnsafeName { path: path.display() }
  }
}

// The library also counts the names of unfinished folders, which have no ~. No run removes those.
fn is_unfinished(path: Str) -> Bool {
  name = path.cut_last('/').1 else path
  file_trees.is_unfinished(name) and name.ends_with("~")
}
