// The private folder where the daemon and its clients meet.
import error
import file_details
import io
import settings
import unix

pub fn find() -> Path {
  settings.path("THROTTLE_DIR")
    else settings.path("XDG_RUNTIME_DIR/throttle")
    else settings.path("HOME/.local/state/throttle")
    else fail error.other("set THROTTLE_DIR, XDG_RUNTIME_DIR or HOME")
}

// The folder may be there already. Whoever else could write in it could replace the socket.
pub fn make_private(folder: Path) {
  io.make_private_folders(folder)
  details = file_details.metadata(folder, follow: true) else fail io.error(folder, :missing)
  if details.user != Process.user() or (details.mode & 0o077) != 0 {
    fail error.other("{folder.display()} has to belong to you, and be closed to others (chmod 700)")
  }
}

// A daemon's right to its folder, which lasts for as long as the file that it has locked is there.
// A logout may remove the folder, and another daemon may then make one at the same path.
pub type Tenancy { pub readonly folder: Path, lock: unix.Metadata }

pub data FolderLost { folder: Text }

pub FolderLost is Shown {
  fn text(self) -> LogLine {
    "{@folder} has been removed or replaced, so this daemon has thawed its jobs and left them"
  }
}

// The caller has to keep that file open, or another could get its inode's number.
pub fn Tenancy.of(folder: Path, lock: io.Lock) -> Tenancy {
  Tenancy { folder, lock: file_details.metadata_of(lock.file) }
}

// Fails if the folder is lost. What's done through the result can't reach one that replaces it.
pub fn Tenancy.open(self) -> io.Folder {
  lost = FolderLost { folder: @folder.display() }
  folder = io.Folder.open_to_edit(@folder) catch io.Error { reason: :missing | :not_folder, .. } {
    fail lost
  }

  if not (file_details.metadata_in(folder, "lock") is some(found) and found.is_same_file(@lock)) {
    fail lost
  }

  folder
}

// One that merely can't be opened just now isn't lost.
pub fn Tenancy.is_lost(self) -> Bool {
  _ = @open() catch e { return e is FolderLost(_) }
  false
}
