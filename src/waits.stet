// Traces locks to processes and jobs, to find who is waiting for whom.
import ./jobs { Job, JobId }
import ./locks { Descriptor, FileId, Listing, Lock }
import ./needs
import ./ofd
import ./processes { Details, ProcessId }
import ./relief
import ./survey { Focus, Survey }

// A job waits and holds as a whole, since its holder is often just waiting for a child to finish.
pub type Party = job(JobId) | outsider(pid: Int)

pub data Actor { party: Party, process: Details }

// A process has really asked for the lock. A job that needs the file only counts as waiting. A
// request is `unknown` if whoever made it can't be found, as with an outsider's for an OFD lock.
pub type Waiter = process(Actor) | need(job: JobId, path: Text) | unknown

pub fn Waiter.party(self) -> Party? {
  claim if self is :process(actor) { result == actor.party }
  claim if self is :need(job, _) { result == :job(job) }
  claim if self is :unknown { result is none }

  match self {
    :process(actor) => actor.party
    :need(job, _) => :job(job)
    :unknown => none
  }
}

// `lock` is the one that's held, and `holder` is none if its owner can't be found. A lock that
// several parties share has a Wait for each of them. One that isn't certain is a guess at which OFD
// request is whose.
pub data Wait {
  waiter: Waiter,
  holder: Actor?,
  lock: Lock,
  is_certain: Bool = true,
  // Whether it has gone on for as long as a wait is remembered. Two such waits really did overlap,
  // where a newer one may have begun after the other had ended.
  has_lasted: Bool = true,
}

// No group has an unknown waiter in it, so no chain leads on through one.
pub fn Wait.is_from(self, group: Set<Party>) -> Bool {
  @waiter.party() is some(party) and group.has(party)
}

// A lock that changes hands during a look seems to have no holder, so that only counts if it lasts.
pub fn Wait.has_outside_holder(self) -> Bool {
  if @holder is some(holder) { holder.party is :outsider(_) } else { @has_lasted }
}

// A stopped process drops out of the kernel's queue, and joins it again once it has been continued.
// So a wait is remembered until its process has run for this long without being seen to wait.
pub const memory_span = 200ms

// `age` is the time since the wait was last seen, and `length` since it was first seen. Both leave
// out the time for which the waiter has been stopped. `may_be_own` is whether it's in its own way,
// if it turns out to be among the holders.
data Sighting { age: Duration, length: Duration, is_certain: Bool, may_be_own: Bool }

pub type Tracer {
  last_seen: Map<(ProcessId, Lock), Sighting> = Map(),
  last_holders: Map<Lock, List<Actor>> = Map(),
  last_look: MonotonicTime? = none,
  last_outline: Outline = Outline {},
  survey: Survey = Survey.new(),
  watch: needs.Watch = needs.Watch.new(),
}

// What a look knows before it has read any descriptors. A lock is `contested` if it's in the way of
// a request, or of a wait that's remembered, and `needed` if it may be in the way of a need.
data Look {
  actors: Map<Int, Actor>,
  listed: Set<Lock>,
  requests: List<Lock>,
  conflicts: Map<Lock, List<Lock>>,
  contested: Set<Lock>,
  needed: Map<Lock, Int>,
}

// Of the urgent waits: who waits on which file, for which locks, and whose descriptors
// have those. The needed locks are counted, since two readers' OFD locks may look alike.
data Outline {
  waiters: Set<(ProcessId, FileId)> = Set(),
  awaited: Set<Lock> = Set(),
  needed: Map<Lock, Int> = Map(),
  owners: Set<(Party, Lock)> = Set(),
}

pub fn Tracer.new() -> Tracer { Tracer {} }

pub fn Tracer.trace(edit self, everyone: [Details], jobs: [Job], now: MonotonicTime) -> List<Wait> {
  actors = actors_by_pid(everyone, jobs)
  listing = if jobs.is_empty() { Listing {} } else { locks.read_listing() }
  @age_waits(actors, now)
  needed = @watch.find_locks(jobs, listing, now)
  if jobs.all(job => job.needs.is_empty())
      and @last_seen.is_empty()
      and not listing.requests.any(each => may_be_a_jobs(each, actors)) {
    @survey = Survey.new()  // It isn't kept up to date while nobody waits.
    return []
  }

  conflicts = find_conflicts(listing)
  var contested = Set.of(conflicts.values().join([]))
  for (_, lock), _ in @last_seen { contested.add(lock) }
  look = Look {
    actors,
    listed: Set.of(listing.held),
    requests: listing.requests,
    conflicts,
    contested,
    needed,
  }

  focus = @focus_of(look)
  seen_before = copy @last_seen
  holders_before = copy @last_holders
  var descriptors = @survey.glance(focus, now)
  var found = @find_waits(look, descriptors, now)
  var outline = Outline.of(relief.urgent_waits(jobs, found), descriptors, look)

  // A glance will do while things stay as they are. If not, the look is made again, in full.
  if not @survey.is_complete() and outline.calls_for_search(@last_outline) {
    @last_seen = seen_before
    @last_holders = holders_before
    descriptors = @survey.complete(focus, now)
    found = @find_waits(look, descriptors, now)
    outline = Outline.of(relief.urgent_waits(jobs, found), descriptors, look)
  }

  @last_outline = outline
  found
}

fn Outline.of(waits: [Wait], descriptors: Map<Int, List<Descriptor>>, look: Look) -> Outline {
  var waiters = Set<(ProcessId, FileId)>(), awaited = Set<Lock>()
  for wait in waits {
    if wait.waiter is :process(waiter) { waiters.add((waiter.process.id, wait.lock.file)) }
    if wait.waiter is not :need(_, _) { awaited.add(wait.lock) }
  }

  // A database's POSIX locks change all the time, and they name their owners without any search.
  var needed = copy look.needed
  needed.retain((lock, _) => lock.kind != :posix)

  var owners = Set<(Party, Lock)>()
  for pid, open in descriptors {
    for lock in open.flat_map(descriptor => descriptor.locks) {
      if awaited.has(lock) or needed.has(lock) { owners.add((look.actors[pid].party, lock)) }
    }
  }

  Outline { waiters, awaited, needed, owners }
}

// There's a new waiter, other locks are awaited, another is needed, or one has left an owner, who
// may have passed it to anyone.
fn Outline.calls_for_search(self, before: Outline) -> Bool {
  not (before.waiters.has_all(@waiters)
    and before.awaited == @awaited
    and @needed.all((lock, count) => count <= (before.needed.get(lock) else 0))
    and @owners.has_all(before.owners))
}

fn Tracer.find_waits(
  edit self,
  look: Look,
  descriptors: Map<Int, List<Descriptor>>,
  now: MonotonicTime,
) -> List<Wait> {
  Look { actors, listed, requests, conflicts, contested, needed } = look
  var holders = holders_by_lock(contested, listed, descriptors, actors)
  @forget_released_locks(listed, holders)

  @note_ofd_waits(requests, conflicts, descriptors, actors)
  for request, blockers in conflicts {
    if request.kind == :ofd { continue }
    waiter = actors.get(request.pid) else continue
    for held in blockers {
      may_be_own = may_wait_for_own(held, descriptors.get(request.pid) else [])
      @note(waiter.process.id, held, is_certain: true, may_be_own: may_be_own)
    }
  }

  @last_seen.retain((_, seen) => seen.age < memory_span)

  waiters = Set.of(@last_seen.keys().map(((id, _)) => id))
  for lock in contested { holders[lock] = representatives(holders[lock], waiters) }
  var found = List<Wait>()
  for (id, lock), seen in @last_seen {
    found.append(waits_of(actors[id.pid], lock, holders[lock], seen))
  }

  explained = Set.of(@last_seen.keys().map(((_, lock)) => lock))
  for lock in Set.of(conflicts.values().join([])).difference(explained) {
    if holders[lock].is_empty() { found.push(Wait { waiter: :unknown, holder: none, lock }) }
    for holder in holders[lock] { found.push(Wait { waiter: :unknown, holder, lock }) }
  }

  holders_of_needed = holders_by_lock(Set.of(needed.keys()), listed, descriptors, actors)
  found + @watch.find_waits(holders_of_needed, listed, now)
}

fn actors_by_pid(everyone: [Details], jobs: [Job]) -> Map<Int, Actor> {
  var actors = Map<Int, Actor>()
  for process in everyone {
    pid = process.id.pid
    if process.state != :exited { actors[pid] = Actor { party: :outsider(pid), process } }
  }

  for job in jobs {
    for process in job.members {
      actors[process.id.pid] = Actor { party: :job(job.id), process }
    }
  }

  actors
}

// Forgets the waits of processes that have ended, and counts the time that the others have run.
fn Tracer.age_waits(edit self, actors: Map<Int, Actor>, now: MonotonicTime) {
  elapsed = now - (@last_look else now)
  @last_look = now
  var kept = Map<(ProcessId, Lock), Sighting>()
  for (id, lock), seen in @last_seen {
    waiter = actors.get(id.pid) else continue
    if waiter.process.id != id { continue }
    ran = if waiter.process.state == :stopped { 0s } else { elapsed }
    kept[(id, lock)] = Sighting { ..seen, age: seen.age + ran, length: seen.length + ran }
  }

  @last_seen = kept
}

fn Tracer.forget_released_locks(edit self, listed: Set<Lock>, holders: Map<Lock, List<Actor>>) {
  var released = Set<Lock>()
  for lock, before in @last_holders {
    now = holders.get(lock) else continue

    // The listing skips lines if other locks are released while it's read. So a lock only counts as
    // gone if no descriptor has it either. An OFD lock looks the same whoever has it.
    is_gone = not listed.has(lock) and now.is_empty()
    if is_gone or (lock.kind == :ofd and has_changed_hands(before, now)) { released.add(lock) }
  }

  @last_seen.retain(((_, lock), _) => not released.has(lock))
  @last_holders = holders
}

fn has_changed_hands(before: [Actor], now: [Actor]) -> Bool {
  if before.is_empty() { return not now.is_empty() }

  earlier = Set.of(before.map(actor => actor.process.id))
  not now.any(actor => earlier.has(actor.process.id))
}

fn Tracer.note(edit self, waiter: ProcessId, lock: Lock, is_certain: Bool, may_be_own: Bool) {
  length = @last_seen.get((waiter, lock))?.length else 0s
  @last_seen[(waiter, lock)] = Sighting { age: 0s, length, is_certain, may_be_own }
}

fn may_be_a_jobs(request: Lock, actors: Map<Int, Actor>) -> Bool {
  request.kind == :ofd or actors.get(request.pid)?.party is some(:job(_))
}

// The locks that are in each request's way.
fn find_conflicts(listing: Listing) -> Map<Lock, List<Lock>> {
  held_by_file = listing.held.group_by(lock => lock.file)
  var conflicts = Map<Lock, List<Lock>>()
  for request in Set.of(listing.requests) {
    same_file = held_by_file.get(request.file) else continue
    conflicts[request] = same_file.filter(held => held.blocks(request))
  }

  conflicts
}

// The descriptors that matter are those on the files of contested and needed locks, of every job's
// processes and of the outsiders that the listing names. POSIX locks that are listed name their
// owners exactly, so they don't need any.
fn Tracer.focus_of(self, look: Look) -> Focus {
  Look { actors, listed, requests, conflicts, contested, needed } = look
  sought = contested.union(Set.of(needed.keys()))
  involved = sought.keys() + requests
  if involved.all(lock => lock.kind == :posix) and listed.has_all(sought) { return Focus {} }

  named = Set.of(involved.map(lock => lock.pid))
  suspects =
    actors.values().filter(actor => actor.party is :job(_) or named.has(actor.process.id.pid))
  traced = Set.of(needed.keys().filter(lock => listed.has(lock) and @watch.knows_holder_of(lock)))
  Focus {
    suspects,
    inodes: Set.of(contested.union(sought.difference(traced)).map(lock => lock.file.inode)),
    traced,
    has_ofd_request: requests.any(request => request.kind == :ofd),
    has_new_ofd_request: conflicts.any((request, blockers) => {
      request.kind == :ofd and not blockers.all(lock => @last_holders.has(lock))
    }),
  }
}

fn Tracer.note_ofd_waits(
  edit self,
  requests: [Lock],
  conflicts: Map<Lock, List<Lock>>,
  descriptors: Map<Int, List<Descriptor>>,
  actors: Map<Int, Actor>,
) {
  if not requests.any(request => request.kind == :ofd) { return }

  // A stopped process still seems to be in its call, though its request has left the queue.
  var running = copy descriptors
  running.retain((pid, _) => actors[pid].process.state == :running)
  callers = ofd.find_callers(requests, running)

  // A clear look replaces the earlier guesses, so that they don't earn relief for any longer.
  clear =
    Set.of(callers.filter(each => each.is_clear).map(each => (each.pid, each.descriptor.inode)))
  for (id, lock), edit seen in @last_seen {
    if not seen.is_certain and clear.has((id.pid, lock.file.inode)) { seen.age = memory_span }
  }

  for caller in callers {
    for (held, is_certain) in caller.blockers(conflicts) {
      may_be_own = not caller.asks_through(held) and may_wait_for_own(held, descriptors[caller.pid])
      @note(actors[caller.pid].process.id, held, is_certain, may_be_own)
    }
  }
}

// An OFD lock that a waiter is given looks like the one that it waited for. So it's only in its own
// way if it has that lock already.
fn may_wait_for_own(held: Lock, open: [Descriptor]) -> Bool {
  held.kind != :ofd or open.any(descriptor => descriptor.locks.has(held))
}

// Descriptors are believed over the listing. After a script's `exec 9> file; flock 9`, the listing
// names a process that has exited, and the shell has the lock.
fn holders_by_lock(
  contested: Set<Lock>,
  listed: Set<Lock>,
  descriptors: Map<Int, List<Descriptor>>,
  actors: Map<Int, Actor>,
) -> Map<Lock, List<Actor>> {
  var holders = Map.of(contested.keys(), lock => (lock, List<Actor>()))
  for pid, open in descriptors {
    for lock in Set.of(open.flat_map(descriptor => descriptor.locks)) {
      if edit holders.get(lock) is some(found) { found.push(actors[pid]) }
    }
  }

  for lock in contested {
    if holders[lock].is_empty() and listed.has(lock) and actors.get(lock.pid) is some(named) {
      holders[lock].push(named)
    }
  }

  holders
}

// Hundreds of a job's processes may have inherited a lock. The first stands for them all, apart
// from those that are waiting too, which may be in a deadlock.
fn representatives(holders: [Actor], waiters: Set<ProcessId>) -> List<Actor> {
  var parties = Set<Party>()
  var kept = List<Actor>()
  for holder in holders {
    if parties.add(holder.party) or waiters.has(holder.process.id) { kept.push(holder) }
  }

  kept
}

fn waits_of(waiter: Actor, lock: Lock, holders: [Actor], seen: Sighting) -> List<Wait> {
  is_certain = seen.is_certain
  has_lasted = seen.length >= memory_span
  if holders.is_empty() {
    return [Wait { waiter: :process(waiter), holder: none, lock, is_certain, has_lasted }]
  }

  holders
    .filter(holder => seen.may_be_own or holder.process.id != waiter.process.id)
    .map(holder => Wait { waiter: :process(waiter), holder, lock, is_certain, has_lasted })
}
