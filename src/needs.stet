// The files that a job says it needs, and the locks that are in its way.
import json { Json }
import ./jobs { Job, JobId }
import ./locks { FileId, Kind, Listing, Lock }
import ./lookups { Finder }
import ./sightings
import ./waits { Actor, Party, Wait }

pub type FileName = Text where it.size > 0, "can't be empty"

// If it `is_shared`, only exclusive locks are in its way.
pub data Need { path: FileName, is_shared: Bool }

pub Need is Json

// The path isn't tidied, since `..` after a symbolic link doesn't lead back to where it came from.
pub fn Need.in_folder(self, folder: Str) -> Need {
  if @path.starts_with("/") { return self }
  Need { ..self, path: "{folder.trim_suffix("/")}/{@path}" }
}

// A need, with the file that its path leads to at this look.
data Target { job: JobId, need: Need, file: FileId }

// If a job needs one file both ways, every lock is in its way.
fn targets_of(job: Job, files: Map<Text, FileId>) -> List<Target> {
  // No need is lost or made weaker.
  claim every need in job.needs {
    if files.get(need.path) is some(file) {
      any target in result {
        target.job == job.id
          and target.file == file
          and (need.is_shared or not target.need.is_shared)
      }
    }
  }

  found = job.needs.filter_map(need => Target { job: job.id, need, file: try files.get(need.path) })
  unshared = unshared_files(found)
  found.filter(target => not (target.need.is_shared and unshared.has(target.file)))
}

fn unshared_files(targets: [Target]) -> Set<FileId> {
  Set.of(targets.filter(target => not target.need.is_shared).map(target => target.file))
}

pub type Watch {
  finder: Finder = Finder.new(),
  targets: List<Target> = [],
  // The needed locks at the last look. One whose holder wasn't found has the time since when.
  held: Map<Lock, MonotonicTime?> = Map(),
  // The leases, on any file, that were for reading when their kind was last shown.
  read_leases: Set<Lock> = Set(),
}

// A needed lock and one of its holders, or none if they can't be found.
data Holding { lock: Lock, is_exclusive: Bool, holder: Actor?, has_lasted: Bool = true }

pub fn Watch.new() -> Watch { Watch {} }

// Begins a look. Returns the locks that are in a need's way unless they turn out to be its own
// job's, with how many alike are listed. The listing may skip a line, so the last look's are there
// too.
pub fn Watch.find_locks(
  edit self,
  jobs: [Job],
  listing: Listing,
  now: MonotonicTime,
) -> Map<Lock, Int> {
  paths = Set.of(jobs.flat_map(job => job.needs.map(need => Text(need.path))))
  files = @finder.files_at(paths, now)
  @targets = jobs.flat_map(job => targets_of(job, files))
  @note_read_leases(listing)

  wanted = Set.of(@targets.map(target => target.file))
  unshared = unshared_files(@targets)
  var needed = Map<Lock, Int>()
  for lock in listing.held {
    if wanted.has(lock.file) { needed.increment(lock) }
  }

  @held.retain((lock, _) => wanted.has(lock.file))
  for lock, _ in @held { _ = needed.get_or_insert(lock, 1) }
  needed.retain((lock, _) => @is_exclusive(lock) or unshared.has(lock.file))
  needed
}

fn Watch.note_read_leases(edit self, listing: Listing) {
  leases = listing.held.filter(lock => lock.kind == :lease) + @held.keys()
  @read_leases = Set.of(leases.filter(lease => {
    listing.leases.get(lease).map(kind => kind == :for_reading) else @read_leases.has(lease)
  }))
}

fn Watch.is_exclusive(self, lock: Lock) -> Bool { lock.is_exclusive and not @read_leases.has(lock) }

pub fn Watch.knows_holder_of(self, lock: Lock) -> Bool { @held.get(lock) is some(none) }

// Ends the look, given who holds each of those locks.
pub fn Watch.find_waits(
  edit self,
  holders: Map<Lock, List<Actor>>,
  listed: Set<Lock>,
  now: MonotonicTime,
) -> List<Wait> {
  var held = Map<Lock, MonotonicTime?>()
  var holdings = List<Holding>()
  for lock, actors in holders {
    is_exclusive = @is_exclusive(lock)
    if not actors.is_empty() {
      held[lock] = none
      for holder in actors { holdings.push(Holding { lock, is_exclusive, holder }) }
    } else if listed.has(lock) {
      since = (@held.get(lock) else none) else now
      held[lock] = since
      has_lasted = now - since >= sightings.memory_span
      holdings.push(Holding { lock, is_exclusive, holder: none, has_lasted })
    }
  }

  @held = held

  // A party may have thousands of a file's records, or one lock in hundreds of processes.
  var seen = Set<(Party?, FileId, Kind, Bool, Bool)>()
  waits_between(@targets, holdings.filter(each => {
    seen.add(
      (each.holder?.party, each.lock.file, each.lock.kind, each.is_exclusive, each.has_lasted)
    )
  }))
}

spec fn is_in_way(holding: Holding, target: Target) -> Bool {
  holding.lock.file == target.file
    and (holding.is_exclusive or not target.need.is_shared)
    and if holding.holder is some(holder) { holder.party != :job(target.job) }
}

spec fn is_link(wait: Wait, target: Target, holding: Holding) -> Bool {
  wait.waiter == :need(target.job, target.need.path)
    and wait.holder == holding.holder
    and wait.lock == holding.lock
}

fn waits_between(targets: [Target], holdings: [Holding]) -> List<Wait> {
  // A job counts as waiting for everyone who is in its way, and for nobody else.
  claim every target in targets {
    every holding in holdings {
      if is_in_way(holding, target) {
        any wait in result { is_link(wait, target, holding) }
      }
    }
  }

  claim every wait in result {
    any target in targets {
      any holding in holdings {
        is_in_way(holding, target) and is_link(wait, target, holding)
      }
    }
  }

  var found = List<Wait>()
  for target in targets {
    for holding in holdings {
      Holding { lock, is_exclusive, holder, has_lasted } = holding
      if lock.file != target.file or holder?.party == :job(target.job) { continue }
      if target.need.is_shared and not is_exclusive { continue }
      found.push(Wait { waiter: :need(target.job, target.need.path), holder, lock, has_lasted })
    }
  }

  found
}
