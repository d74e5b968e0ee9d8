// Works out who waits for what, among OFD requests. /proc shows a file's requests, and which
// processes are in such a call on it, but not which request is whose.
import ./locks { Descriptor, Lock }

// A process that's waiting on one of its descriptors, or may be. It `is_clear` if it was seen in
// the call, and the listing has a request for everyone who was.
pub data Caller { pid: Int, descriptor: Descriptor, is_clear: Bool }

// A process whose calls are hidden is taken to be waiting, since needless relief does less harm
// than none.
pub fn find_callers(requests: [Lock], descriptors: Map<Int, List<Descriptor>>) -> List<Caller> {
  var unclaimed = Map<u64, Int>()
  for request in requests {
    if request.kind == :ofd { unclaimed.increment(request.file.inode) }
  }

  var found = List<Caller>()
  for pid, open in descriptors {
    if not open.any(descriptor => unclaimed.has(descriptor.inode)) { continue }

    calls = locks.read_ofd_waits(pid)
    for descriptor in open {
      edit left = unclaimed.get(descriptor.inode) else continue
      count = calls.map(numbers => numbers.count(number => number == descriptor.number))
      left -= count else 0
      if count != 0 {
        found.push(Caller { pid, descriptor, is_clear: count is not none })
      }
    }
  }

  for edit caller in found {
    if unclaimed[caller.descriptor.inode] < 0 { caller.is_clear = false }
  }

  found
}

// The locks that may be in the caller's way, given those in the way of each request. With each is
// whether that's so whichever request it made.
pub fn Caller.blockers(self, conflicts: Map<Lock, List<Lock>>) -> List<(Lock, Bool)> {
  var candidates = 0
  var counts = Map<Lock, Int>()
  for request, held in conflicts {
    if request.kind != :ofd or request.file.inode != @descriptor.inode { continue }

    // Two readers' locks on the same bytes look alike, so one like its own may be in its way.
    others = held.filter(lock => not @asks_through(lock) or held.count(each => each == lock) > 1)
    if not others.is_empty() { candidates += 1 }
    for lock in Set.of(others) { counts.increment(lock) }
  }

  counts.map((lock, count) => (lock, @is_clear and count == candidates))
}

// An open file's OFD locks are never in the way of a request that's made through it.
pub fn Caller.asks_through(self, lock: Lock) -> Bool {
  lock.kind == :ofd and @descriptor.locks.has(lock)
}
