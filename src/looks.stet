// What a look knows about locks before it has read any descriptors, and whose they turn out to be.
import ./jobs { Job }
import ./locks { Descriptor, Listing, Lock }
import ./processes { Details }
import ./waits { Actor }

pub data Look {
  // Every live process, by its pid.
  actors: Map<Int, Actor>,
  listed: Set<Lock>,
  requests: List<Lock>,
  // The locks that are in each request's way.
  conflicts: Map<Lock, List<Lock>>,
  // Those that are in the way of a request, or of a wait that's remembered.
  contested: Set<Lock>,
  // Those that may be in the way of a need, with how many alike are listed.
  needed: Map<Lock, Int>,
}

pub fn Look.of(
  listing: Listing,
  take actors: Map<Int, Actor>,
  remembered: Set<Lock>,
  take needed: Map<Lock, Int>,
) -> Look {
  conflicts = find_conflicts(listing)
  contested = blockers_in(conflicts).union(remembered)
  Look {
    actors,
    listed: Set.of(listing.held),
    requests: listing.requests,
    conflicts,
    contested,
    needed,
  }
}

fn find_conflicts(listing: Listing) -> Map<Lock, List<Lock>> {
  held_by_file = listing.held.group_by(lock => lock.file)
  var conflicts = Map<Lock, List<Lock>>()
  for request in Set.of(listing.requests) {
    same_file = held_by_file.get(request.file) else continue
    conflicts[request] = same_file.filter(held => held.blocks(request))
  }

  conflicts
}

pub fn blockers_in(conflicts: Map<Lock, List<Lock>>) -> Set<Lock> {
  Set.of(conflicts.values().join([]))
}

pub fn actors_by_pid(everyone: [Details], jobs: [Job]) -> Map<Int, Actor> {
  var actors = Map<Int, Actor>()
  for process in everyone {
    pid = process.id.pid
    if process.state != :exited { actors[pid] = Actor { party: :outsider(pid), process } }
  }

  for job in jobs {
    for process in job.members {
      actors[process.id.pid] = Actor { party: :job(job.id), process }
    }
  }

  actors
}

// Descriptors are believed over the listing. After a script's `exec 9> file; flock 9`, the listing
// names a process that has exited, and the shell has the lock.
pub fn Look.holders_of(
  self,
  sought: [Lock],
  descriptors: Map<Int, List<Descriptor>>,
) -> Map<Lock, List<Actor>> {
  var holders = Map.of(sought, lock => (lock, List<Actor>()))
  for pid, open in descriptors {
    for lock in Set.of(open.flat_map(descriptor => descriptor.locks)) {
      if edit holders.get(lock) is some(found) { found.push(@actors[pid]) }
    }
  }

  for lock, edit found in holders {
    if found.is_empty() and @listed.has(lock) and @actors.get(lock.pid) is some(named) {
      found.push(named)
    }
  }

  holders
}
