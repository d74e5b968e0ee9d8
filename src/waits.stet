// Traces locks to processes and jobs, to find who is waiting for whom.
import ./jobs { Job, JobId }
import ./locks { Descriptor, Listing, Lock }
import ./processes { Details, ProcessId }

// A job waits and holds as a whole, since its holder is often just waiting for a child to finish.
pub type Party = job(JobId) | outsider(pid: Int)

pub data Actor { party: Party, process: Details }

// `lock` is the one that's held, and `holder` is none if its owner can't be found. A lock that
// several parties share has a Wait for each of them.
pub data Wait { waiter: Actor, holder: Actor?, lock: Lock }

// A stopped process drops out of the kernel's queue, and joins it again once it has been continued.
// So a wait is remembered for as long as its process is stopped, and for this long afterward.
const memory_span = 200ms

pub type Tracer { last_seen: Map<(ProcessId, Lock), MonotonicTime> = Map() }

pub fn Tracer.new() -> Tracer { Tracer {} }

pub fn Tracer.trace(edit self, everyone: [Details], jobs: [Job], now: MonotonicTime) -> List<Wait> {
  actors = actors_by_pid(everyone, jobs)
  listing = if jobs.is_empty() { Listing {} } else { locks.read_listing() }
  @forget_ended_waits(actors, now)
  if @last_seen.is_empty() and not listing.requests.any(each => may_be_a_jobs(each, actors)) {
    return []
  }

  conflicts = find_conflicts(listing)
  var contested = Set.of(conflicts.map(conflict => conflict.held))
  for (_, lock), _ in @last_seen { contested.add(lock) }
  listed = Set.of(listing.held)
  descriptors = inspect(actors, contested, listed, listing.requests)

  for request, blockers in conflicts.group_by(conflict => conflict.request) {
    for pid in requesters(request, descriptors) {
      waiter = actors.get(pid) else continue
      for conflict in blockers { @last_seen[(waiter.process.id, conflict.held)] = now }
    }
  }

  var holders = holders_by_lock(contested, listed, descriptors, actors)

  // The listing skips lines if other locks are released while it's read. So a lock only counts as
  // released if no descriptor has it either.
  @last_seen.retain(((_, lock), _) => listed.has(lock) or not holders[lock].is_empty())

  waiters = Set.of(@last_seen.keys().map(((id, _)) => id))
  for lock in contested { holders[lock] = representatives(holders[lock], waiters) }
  @last_seen.keys().flat_map(((id, lock)) => waits_of(actors[id.pid], lock, holders[lock]))
}

fn actors_by_pid(everyone: [Details], jobs: [Job]) -> Map<Int, Actor> {
  var actors = Map<Int, Actor>()
  for process in everyone {
    pid = process.id.pid
    if process.state != :exited { actors[pid] = Actor { party: :outsider(pid), process } }
  }

  for job in jobs {
    for process in job.members {
      actors[process.id.pid] = Actor { party: :job(job.id), process }
    }
  }

  actors
}

fn Tracer.forget_ended_waits(edit self, actors: Map<Int, Actor>, now: MonotonicTime) {
  var kept = Map<(ProcessId, Lock), MonotonicTime>()
  for (id, lock), seen in @last_seen {
    waiter = actors.get(id.pid) else continue
    if waiter.process.id != id { continue }
    if waiter.process.state == :stopped {
      kept[(id, lock)] = now
    } else if now - seen < memory_span {
      kept[(id, lock)] = seen
    }
  }

  @last_seen = kept
}

fn may_be_a_jobs(request: Lock, actors: Map<Int, Actor>) -> Bool {
  request.kind == :ofd or actors.get(request.pid)?.party is some(:job(_))
}

data Conflict { request: Lock, held: Lock }

fn find_conflicts(listing: Listing) -> List<Conflict> {
  held_by_file = listing.held.group_by(lock => lock.file)
  var conflicts = List<Conflict>()
  for request in Set.of(listing.requests) {
    for held in held_by_file.get(request.file) else continue {
      if held.blocks(request) { conflicts.push(Conflict { request, held }) }
    }
  }

  conflicts
}

// Reads the descriptors on contested files, of every job's processes and of the outsiders that the
// listing names. POSIX locks that are listed name their owners exactly, so they don't need this.
fn inspect(
  actors: Map<Int, Actor>,
  contested: Set<Lock>,
  listed: Set<Lock>,
  requests: [Lock],
) -> Map<Int, List<Descriptor>> {
  var found = Map<Int, List<Descriptor>>()
  involved = contested.keys() + requests
  if involved.all(lock => lock.kind == :posix) and listed.has_all(contested) { return found }

  named = Set.of(involved.map(lock => lock.pid))
  inodes = Set.of(contested.map(lock => lock.file.inode))
  for pid, actor in actors {
    if actor.party is :job(_) or named.has(pid) { found[pid] = locks.read_descriptors(pid, inodes) }
  }

  found
}

fn requesters(request: Lock, descriptors: Map<Int, List<Descriptor>>) -> List<Int> {
  if request.kind != :ofd { return [request.pid] }

  var pids = List<Int>()
  for pid, open in descriptors {
    for descriptor in open {
      if descriptor.inode == request.file.inode
          and locks.may_await_ofd_lock(pid, descriptor.number) {
        pids.push(pid)
      }
    }
  }

  pids
}

// Descriptors are believed over the listing. After a script's `exec 9> file; flock 9`, the listing
// names a process that has exited, and the shell has the lock.
fn holders_by_lock(
  contested: Set<Lock>,
  listed: Set<Lock>,
  descriptors: Map<Int, List<Descriptor>>,
  actors: Map<Int, Actor>,
) -> Map<Lock, List<Actor>> {
  var holders = Map.of(contested.keys(), lock => (lock, List<Actor>()))
  for pid, open in descriptors {
    for lock in Set.of(open.flat_map(descriptor => descriptor.locks)) {
      if edit holders.get(lock) is some(found) { found.push(actors[pid]) }
    }
  }

  for lock in contested {
    if holders[lock].is_empty() and listed.has(lock) and actors.get(lock.pid) is some(named) {
      holders[lock].push(named)
    }
  }

  holders
}

// Hundreds of a job's processes may have inherited a lock. The first stands for them all, apart
// from those that are waiting too, which may be in a deadlock.
fn representatives(holders: [Actor], waiters: Set<ProcessId>) -> List<Actor> {
  var parties = Set<Party>()
  var kept = List<Actor>()
  for holder in holders {
    if parties.add(holder.party) or waiters.has(holder.process.id) { kept.push(holder) }
  }

  kept
}

fn waits_of(waiter: Actor, lock: Lock, holders: [Actor]) -> List<Wait> {
  if holders.is_empty() { return [Wait { waiter, holder: none, lock }] }

  // It isn't known which OFD request is whose, so a holder seems to have made its rivals' too.
  holders
    .filter(holder => lock.kind != :ofd or holder.process.id != waiter.process.id)
    .map(holder => Wait { waiter, holder, lock })
}
