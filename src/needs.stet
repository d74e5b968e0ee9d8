// The files that a job says it needs.
import json { Json }
import ./jobs { Job, JobId }
import ./locks { FileId }

pub type FileName = Text where it.size > 0, "can't be empty"

// If it `is_shared`, only exclusive locks are in its way.
pub data Need { path: FileName, is_shared: Bool }

pub Need is Json

// The path isn't tidied, since `..` after a symbolic link doesn't lead back to where it came from.
pub fn Need.in_folder(self, folder: Str) -> Need {
  if @path.starts_with("/") { return self }
  Need { ..self, path: "{folder.trim_suffix("/")}/{@path}" }
}

// A need, with the file that its path leads to at this look.
data Target { job: JobId, need: Need, file: FileId }

// If a job needs one file both ways, every lock is in its way.
fn targets_of(job: Job, files: Map<Text, FileId>) -> List<Target> {
  found = job.needs.filter_map(need => Target { job: job.id, need, file: try files.get(need.path) })
  unshared = Set.of(found.filter(target => not target.need.is_shared).map(target => target.file))
  found.filter(target => not (target.need.is_shared and unshared.has(target.file)))
}
