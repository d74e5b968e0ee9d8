// Remembers which process has been seen to wait for which lock, from one look to the next.
import ./locks { Descriptor, Lock }
import ./looks { Look }
import ./ofd
import ./processes { ProcessId }
import ./waits { Actor, Party, Wait }

// A stopped process drops out of the kernel's queue, and joins it again once it has been continued.
// So a wait is remembered until its process has run for this long without being seen to wait.
pub const memory_span = 200ms

// `age` is the time since the wait was last seen, and `length` since it was first seen. Both leave
// out the time for which the waiter has been stopped. `may_be_own` is whether it's in its own way,
// if it turns out to be among the holders.
data Sighting { age: Duration, length: Duration, is_certain: Bool, may_be_own: Bool }

pub type Memory {
  sightings: Map<(ProcessId, Lock), Sighting> = Map(),
  // Who had each lock that was contested at the latest look.
  holders: Map<Lock, List<Actor>> = Map(),
  last_look: MonotonicTime? = none,
}

pub fn Memory.new() -> Memory { Memory {} }

pub fn Memory.awaited_locks(self) -> Set<Lock> { Set.of(@sightings.map(((_, lock), _) => lock)) }

pub fn Memory.was_contested(self, lock: Lock) -> Bool { @holders.has(lock) }

// Forgets the waits of processes that have ended, and counts the time that the others have run.
pub fn Memory.age(edit self, actors: Map<Int, Actor>, now: MonotonicTime) {
  elapsed = now - (@last_look else now)
  @last_look = now
  var kept = Map<(ProcessId, Lock), Sighting>()
  for (id, lock), seen in @sightings {
    waiter = actors.get(id.pid) else continue
    if waiter.process.id != id { continue }
    ran = if waiter.process.state == :stopped { 0s } else { elapsed }
    kept[(id, lock)] = Sighting { ..seen, age: seen.age + ran, length: seen.length + ran }
  }

  @sightings = kept
}

// What there is to remember after this look, if these are the descriptors that matter.
pub fn Memory.updated(self, look: Look, descriptors: Map<Int, List<Descriptor>>) -> Memory {
  holders = look.holders_of(look.contested.keys(), descriptors)
  var next = Memory { sightings: @sightings, holders, last_look: @last_look }
  next.forget_released_locks(@holders, look.listed)
  next.note_ofd_requests(look, descriptors)
  next.note_other_requests(look, descriptors)
  next.sightings.retain((_, seen) => seen.age < memory_span)
  next
}

fn Memory.forget_released_locks(
  edit self,
  earlier_holders: Map<Lock, List<Actor>>,
  listed: Set<Lock>,
) {
  var released = Set<Lock>()
  for lock, before in earlier_holders {
    now = @holders.get(lock) else continue

    // The listing skips lines if other locks are released while it's read. So a lock only counts as
    // gone if no descriptor has it either. An OFD lock looks the same whoever has it.
    is_gone = not listed.has(lock) and now.is_empty()
    if is_gone or (lock.kind == :ofd and has_changed_hands(before, now)) { released.add(lock) }
  }

  @sightings.retain(((_, lock), _) => not released.has(lock))
}

fn has_changed_hands(before: [Actor], now: [Actor]) -> Bool {
  if before.is_empty() { return not now.is_empty() }

  earlier = Set.of(before.map(actor => actor.process.id))
  not now.any(actor => earlier.has(actor.process.id))
}

fn Memory.note_ofd_requests(edit self, look: Look, descriptors: Map<Int, List<Descriptor>>) {
  Look { actors, requests, conflicts, .. } = look
  if not requests.any(request => request.kind == :ofd) { return }

  // A stopped process still seems to be in its call, though its request has left the queue.
  var running = copy descriptors
  running.retain((pid, _) => actors[pid].process.state == :running)
  callers = ofd.find_callers(requests, running)

  // A clear look replaces the earlier guesses, so that they don't earn relief for any longer.
  clear =
    Set.of(callers.filter(each => each.is_clear).map(each => (each.pid, each.descriptor.inode)))
  for (id, lock), edit seen in @sightings {
    if not seen.is_certain and clear.has((id.pid, lock.file.inode)) { seen.age = memory_span }
  }

  for caller in callers {
    for (held, is_certain) in caller.blockers(conflicts) {
      may_be_own = not caller.asks_through(held) and may_wait_for_own(held, descriptors[caller.pid])
      @note(actors[caller.pid].process.id, held, is_certain, may_be_own)
    }
  }
}

// The listing says who made each of these.
fn Memory.note_other_requests(edit self, look: Look, descriptors: Map<Int, List<Descriptor>>) {
  for request, blockers in look.conflicts {
    if request.kind == :ofd { continue }
    waiter = look.actors.get(request.pid) else continue
    for held in blockers {
      may_be_own = may_wait_for_own(held, descriptors.get(request.pid) else [])
      @note(waiter.process.id, held, is_certain: true, may_be_own: may_be_own)
    }
  }
}

fn Memory.note(edit self, waiter: ProcessId, lock: Lock, is_certain: Bool, may_be_own: Bool) {
  length = @sightings.get((waiter, lock))?.length else 0s
  @sightings[(waiter, lock)] = Sighting { age: 0s, length, is_certain, may_be_own }
}

// An OFD lock that a waiter is given looks like the one that it waited for. So it's only in its own
// way if it has that lock already.
fn may_wait_for_own(held: Lock, open: [Descriptor]) -> Bool {
  held.kind != :ofd or open.any(descriptor => descriptor.locks.has(held))
}

// The waits that requests have led to, as of the look that this memory was updated with.
pub fn Memory.waits(self, look: Look) -> List<Wait> {
  waiters = Set.of(@sightings.map(((id, _), _) => id))
  holders = Map.of_pairs(@holders.map((lock, all) => (lock, representatives(all, waiters))))
  var found = List<Wait>()
  for (id, lock), seen in @sightings {
    found.append(waits_of(look.actors[id.pid], lock, holders[lock], seen))
  }

  for lock in looks.blockers_in(look.conflicts).difference(@awaited_locks()) {
    found.append(waits_of_unknown(lock, holders[lock]))
  }

  found
}

// Hundreds of a job's processes may have inherited a lock. The first stands for them all, apart
// from those that are waiting too, which may be in a deadlock.
fn representatives(holders: [Actor], waiters: Set<ProcessId>) -> List<Actor> {
  var parties = Set<Party>()
  var kept = List<Actor>()
  for holder in holders {
    if parties.add(holder.party) or waiters.has(holder.process.id) { kept.push(holder) }
  }

  kept
}

fn waits_of(waiter: Actor, lock: Lock, holders: [Actor], seen: Sighting) -> List<Wait> {
  is_certain = seen.is_certain
  has_lasted = seen.length >= memory_span
  if holders.is_empty() {
    return [Wait { waiter: :process(waiter), holder: none, lock, is_certain, has_lasted }]
  }

  holders
    .filter(holder => seen.may_be_own or holder.process.id != waiter.process.id)
    .map(holder => Wait { waiter: :process(waiter), holder, lock, is_certain, has_lasted })
}

// The lock is in a request's way, but nobody has been seen to wait for it.
fn waits_of_unknown(lock: Lock, holders: [Actor]) -> List<Wait> {
  if holders.is_empty() { return [Wait { waiter: :unknown, holder: none, lock }] }
  holders.map(holder => Wait { waiter: :unknown, holder, lock })
}
