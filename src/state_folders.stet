// Chooses a run's state folder, and explains why a hosts file can't be kept in one.
import io
import settings

// Where a state folder may come from, in order of preference. package.stet lists the same three.
type Origin = option | xdg | home

// `given` is the folder that --state names.
fn Origin.folder(self, given: Path?) -> Path? {
  match self {
    :option => given
    :xdg => settings.path("XDG_STATE_HOME/collect-passes")
    :home => settings.path("HOME/.local/state/collect-passes")
  }
}

pub fn choose(given: Path?) -> Path {
  for origin in Origin.all {
    if origin.folder(given) is some(folder) { return folder }
  }

  fail settings.invalid("HOME", "it isn't set, so give a state folder with --state")
}

// The limits in package.stet let the program edit all three state folders, whichever a run uses. So
// they refuse a hosts file in any of them, but its failure only says that access is denied. If
// that's the `cause` of this file's failure, this returns a message that says what to do.
pub fn explain_denial(hosts_file: Path, given: Path?, cause: LogLine) -> LogLine? {
  // Warning: this depends on the last words of a message of std's, since a `settings.Invalid` has
  // nothing but its message. If they change, the advice is lost, and test/hosts_file.py fails. The
  // check is needed, since a search after any other failure can make the runtime print a line.
  if not "{cause}".ends_with("access is denied") { return none }

  folders = Origin.all.filter_map(origin => origin.folder(given) catch _ { none })
  folder = try folders.first_where(each => is_kept_in(hosts_file, each))
  advice: LogLine = "so move {hosts_file.display()} out of {folder.display()}"
  "the hosts file can't be kept in a state folder, {advice}"
}

fn is_kept_in(file: Path, folder: Path) -> Bool {
  // The limits won't follow a link that leads out of the folder, so then it goes by the names.
  io.is_within(file, folder) catch _ {
    spelled(file).starts_with("{spelled(folder).trim_suffix("/")}/")
  }
}

// Starts a relative path with a dot, so that it can be compared with ".".
fn spelled(path: Path) -> Text {
  name = path.display()
  if name.cut('/').0 is "" | "." | ".." { name } else { "./{name}" }
}
