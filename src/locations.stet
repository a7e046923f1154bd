// Finds the file that an entry's path finally leads to, through any symbolic links.
import io
import unix { FileInfo }

pub data Location {
  path: Path,       // as it was typed
  real_path: Text,  // A pipe has none, so `path` stands in for it.
  is_pipe: Bool = false,
}

// Real paths can't be found on this machine, so no entry can be saved safely.
pub data NoProc {}

// The entry has just been read, so if it has no real path, it's taken for a pipe.
pub fn locate(path: Path) -> Location {
  claim if succeeds { result.path == path and is_located(result) }

  real_path = io.real_path(path) catch io.Error { reason: :missing, .. } {
    if is_hidden_by_missing_proc(path) { fail NoProc {} }
    return Location { path, real_path: path.display(), is_pipe: true }
  }

  Location { path, real_path }
}

pub spec fn is_located(location: Location) -> Bool {
  location.is_pipe or any io.real_path(path) returned real_path {
    path == location.path and real_path == location.real_path
  }
}

// Without /proc, `real_path` calls every file missing. Asking about an open one tells why.
fn is_hidden_by_missing_proc(path: Path) -> Bool {
  if io.stat(path)?.kind is not some(:file) { return false }
  file = io.open(path)
  FileInfo.real_path_of(file.handle) is :failed(:unsupported)
}

// The name that the entry's backups go by, whichever links lead to it. A pipe has none.
pub fn Location.file_name(self) -> Text {
  claim if succeeds { not @is_pipe and result == file_name_in(@real_path) }

  if @is_pipe { fail io.error(@path, :missing) }
  file_name_in(@real_path)
}

pub fn file_name_in(path: Str) -> Text { Text(path.cut_last('/').1 else path) }
