// Finds the waits at each look, and reads no more descriptors for that than it has to.
import ./jobs { Job }
import ./locks { Descriptor, FileId, Listing, Lock }
import ./looks { Look }
import ./needs
import ./processes { Details, ProcessId }
import ./relief
import ./sightings { Memory }
import ./survey { Focus, Survey }
import ./waits { Actor, Party, Wait }

pub type Detector {
  memory: Memory = Memory.new(),
  last_outline: Outline = Outline {},
  survey: Survey = Survey.new(),
  watch: needs.Watch = needs.Watch.new(),
}

// What a look comes to, given the descriptors that it has read.
type Findings { waits: List<Wait>, memory: Memory, outline: Outline }

// Of the urgent waits: who waits on which file, for which locks, and whose descriptors
// have those. The needed locks are counted, since two readers' OFD locks may look alike.
data Outline {
  waiters: Set<(ProcessId, FileId)> = Set(),
  awaited: Set<Lock> = Set(),
  needed: Map<Lock, Int> = Map(),
  owners: Set<(Party, Lock)> = Set(),
}

pub fn Detector.new() -> Detector { Detector {} }

pub fn Detector.find_waits(
  edit self,
  everyone: [Details],
  jobs: [Job],
  now: MonotonicTime,
) -> List<Wait> {
  actors = looks.actors_by_pid(everyone, jobs)
  listing = if jobs.is_empty() { Listing {} } else { locks.read_listing() }
  @memory.age(actors, now)
  remembered = @memory.awaited_locks()
  needed = @watch.find_locks(jobs, listing, now)
  if jobs.all(job => job.needs.is_empty())
      and remembered.is_empty()
      and not listing.requests.any(each => may_be_a_jobs(each, actors)) {
    @survey = Survey.new()  // It isn't kept up to date while nobody waits.
    return []
  }

  look = Look.of(listing, actors, remembered, needed)
  focus = @focus_of(look)
  glanced = @survey.glance(focus, now)
  var findings = @examine(look, glanced, jobs, now)

  // A glance will do while things stay as they are. If not, every descriptor is read.
  if not @survey.is_complete() and findings.outline.calls_for_search(@last_outline) {
    searched = @survey.complete(focus, now)
    findings = @examine(look, searched, jobs, now)
  }

  Findings { waits: found, memory, outline } = take findings
  @memory = memory
  @last_outline = outline
  found
}

// Only the watch is changed, by what it learns of the needed locks' holders. The rest is returned,
// so that a search can take a glance's place.
fn Detector.examine(
  edit self,
  look: Look,
  descriptors: Map<Int, List<Descriptor>>,
  jobs: [Job],
  now: MonotonicTime,
) -> Findings {
  memory = @memory.updated(look, descriptors)
  holders_of_needed = look.holders_of(look.needed.keys(), descriptors)
  found = memory.waits(look) + @watch.find_waits(holders_of_needed, look.listed, now)
  outline = Outline.of(relief.urgent_waits(jobs, found), descriptors, look)
  Findings { waits: found, memory, outline }
}

fn Outline.of(waits: [Wait], descriptors: Map<Int, List<Descriptor>>, look: Look) -> Outline {
  var waiters = Set<(ProcessId, FileId)>(), awaited = Set<Lock>()
  for wait in waits {
    if wait.waiter is :process(waiter) { waiters.add((waiter.process.id, wait.lock.file)) }
    if wait.waiter is not :need(_, _) { awaited.add(wait.lock) }
  }

  // A database's POSIX locks change all the time, and they name their owners without any search.
  var needed = copy look.needed
  needed.retain((lock, _) => lock.kind != :posix)

  var owners = Set<(Party, Lock)>()
  for pid, open in descriptors {
    for lock in open.flat_map(descriptor => descriptor.locks) {
      if awaited.has(lock) or needed.has(lock) { owners.add((look.actors[pid].party, lock)) }
    }
  }

  Outline { waiters, awaited, needed, owners }
}

// There's a new waiter, other locks are awaited, another is needed, or one has left an owner, who
// may have passed it to anyone.
fn Outline.calls_for_search(self, before: Outline) -> Bool {
  not (before.waiters.has_all(@waiters)
    and before.awaited == @awaited
    and @needed.all((lock, count) => count <= (before.needed.get(lock) else 0))
    and @owners.has_all(before.owners))
}

fn may_be_a_jobs(request: Lock, actors: Map<Int, Actor>) -> Bool {
  request.kind == :ofd or actors.get(request.pid)?.party is some(:job(_))
}

// The descriptors that matter are those on the files of contested and needed locks, of every job's
// processes and of the outsiders that the listing names. POSIX locks that are listed name their
// owners exactly, so they don't need any.
fn Detector.focus_of(self, look: Look) -> Focus {
  Look { actors, listed, requests, conflicts, contested, needed } = look
  sought = contested.union(Set.of(needed.keys()))
  involved = sought.keys() + requests
  if involved.all(lock => lock.kind == :posix) and listed.has_all(sought) { return Focus {} }

  named = Set.of(involved.map(lock => lock.pid))
  suspects =
    actors.values().filter(actor => actor.party is :job(_) or named.has(actor.process.id.pid))
  attributed =
    Set.of(needed.keys().filter(lock => listed.has(lock) and @watch.knows_holder_of(lock)))
  Focus {
    suspects,
    inodes: Set.of(contested.union(sought.difference(attributed)).map(lock => lock.file.inode)),
    attributed,
    has_ofd_request: requests.any(request => request.kind == :ofd),
    has_new_ofd_request: conflicts.any((request, blockers) => {
      request.kind == :ofd and not blockers.all(lock => @memory.was_contested(lock))
    }),
  }
}
