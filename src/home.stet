// The private folder where the daemon and its clients meet.
import error
import file_details
import io
import settings
import unix

pub fn find() -> Path {
  settings.path("THROTTLE_DIR")
    else settings.path("XDG_RUNTIME_DIR/throttle")
    else settings.path("HOME/.local/state/throttle")
    else fail error.other("set THROTTLE_DIR, XDG_RUNTIME_DIR or HOME")
}

// The folder may be there already. Whoever else could write in it could replace the socket.
pub fn make_private(folder: Path) {
  io.make_private_folders(folder)
  details = file_details.metadata(folder, follow: true) else fail io.error(folder, :missing)
  if details.user != Process.user() or (details.mode & 0o077) != 0 {
    fail error.other("{folder.display()} has to belong to you, and be closed to others (chmod 700)")
  }
}
