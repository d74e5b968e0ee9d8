// The files that a job says it needs.
import json { Json }

pub type FileName = Text where it.size > 0, "can't be empty"

// If it `is_shared`, only exclusive locks are in its way.
pub data Need { path: FileName, is_shared: Bool }

pub Need is Json

// The path isn't tidied, since `..` after a symbolic link doesn't lead back to where it came from.
pub fn Need.in_folder(self, folder: Str) -> Need {
  if @path.starts_with("/") { return self }
  Need { ..self, path: "{folder.trim_suffix("/")}/{@path}" }
}
