// Reads file locks from /proc, and says which of them are in each other's way.
import io
import ./processes { Details }

pub table Kind | title: Str {
  flock        | "flock"
  posix        | "POSIX lock"
  ofd          | "OFD lock"
  lease        | "lease"
}

pub data FileId { device: Text, inode: u64 }

// A lock that's held, or a request for one. It covers the bytes from `first` to `last`.
//
// `pid` is the process that asked for it. An OFD lock has -1 there, and a flock may have passed to
// others since, because both belong to an open file and not to a process.
pub data Lock { kind: Kind, is_exclusive: Bool, pid: Int, file: FileId, first: Int, last: Int }

// A lease's Lock is always exclusive, so that it stays the same while it's being broken. `leases`
// says which kind each really is, unless a writer is breaking it, which may hide that.
pub data Listing {
  held: List<Lock> = [],
  requests: List<Lock> = [],
  leases: Map<Lock, LeaseKind> = Map(),
}

pub type LeaseKind = for_reading | for_writing

// One of a process's open files, with the locks that are held through it.
pub data Descriptor { number: Int, inode: u64, locks: List<Lock> }

// The kernel lists a request under just one lock, though several readers may be in its way.
pub fn Lock.blocks(self, request: Lock) -> Bool {
  @file == request.file
    and (@is_exclusive or request.is_exclusive)
    and @first <= request.last
    and request.first <= @last
    and can_clash(@kind, request.kind)
    and not (@kind == :posix and request.kind == :posix and @pid == request.pid)
}

table can_clash(held: Kind, wanted: Kind) -> Bool {
  :flock         | :flock         => true
  :lease         | :lease         => true
  :posix or :ofd | :posix or :ofd => true
  _              | _              => false
}

pub fn read_listing() -> Listing { parse_listing(io.read_text("/proc/locks")) }

// A held lock is `1: FLOCK  ADVISORY  WRITE 2096 fe:00:9977916 0 EOF`, and the requests that wait
// for it follow, with `->` after the number. Kinds of lock that aren't known here are left out.
fn parse_listing(text: Str) -> Listing {
  var held = List<Lock>()
  var queued = List<(Lock, Lock?)>()
  var leases = Map<Lock, LeaseKind>()
  var above: Lock? = none
  for line in text.lines() {
    words = line.words().list()
    if words is [_, "->", ..] {
      if parse_lock(words[2..], above?.file) is some(request) { queued.push((request, above)) }
    } else if not words.is_empty() {
      above = parse_lock(words[1..], none)
      lock = above else continue
      held.push(lock)
      if lock.kind == :lease and lease_kind(words[2], words[3]) is some(kind) {
        leases[lock] = kind
      }
    }
  }

  // A write lease is always its file's only one.
  all_leases = Set.of(held.filter(lock => lock.kind == :lease)).keys()
  for _, same_file in all_leases.group_by(lease => lease.file) {
    if same_file.size == 1 { continue }
    for lease in same_file { leases[lease] = :for_reading }
  }

  // The kernel writes a page at a time, so a request that's granted meanwhile can be listed both as
  // waiting and as held. It mustn't be taken to wait for itself. OFD locks have no pid to tell by,
  // and whoever breaks a lease doesn't get one.
  granted = Set.of(held.filter(lock => lock.kind is :flock | :posix))
  queued.retain(((request, blocker)) => blocker == request or not granted.has(request))
  Listing { held, requests: queued.map(((request, _)) => request), leases }
}

table lease_kind(state: Str, access: Str) -> LeaseKind? {
  "ACTIVE" | "READ"  => :for_reading
  _        | "UNLCK" => none
  _        | _       => :for_writing
}

// A request to break a lease names no file, so it takes the file of the lock that it's listed
// under.
fn parse_lock(fields: [Str], above: FileId?) -> Lock? {
  [class, _, access, pid, file, first, last] = fields else return none
  kind: Kind = match class {
    "FLOCK" => :flock
    "POSIX" => :posix
    "OFDLCK" => :ofd
    "LEASE" | "DELEG" => :lease
    else => return none
  }

  Lock {
    kind,
    // A lease that's being broken shows what it has to become, and not what it is.
    is_exclusive: access == "WRITE" or kind == :lease,
    pid: try pid.to_int(),
    file: try (parse_file(file) else above),
    first: try first.to_int(),
    last: if last == "EOF" { Int.max_value() } else { try last.to_int() },
  }
}

fn parse_file(text: Str) -> FileId? {
  (device, inode) = text.cut_last(':')
  if device == "<none>" { return none }
  FileId { device, inode: try (try inode).to_u64() }
}

// The descriptors that a process has open. A hidden process seems to have none.
pub fn read_descriptors(process: Details) -> List<Descriptor> {
  list_descriptors(process).filter_map(number => read_descriptor(process, number))
}

pub fn list_descriptors(process: Details) -> List<Int> {
  processes.list_numbers("/proc/{process.live_thread()}/fdinfo")
}

// Returns none if it has been closed.
pub fn read_descriptor(process: Details, number: Int) -> Descriptor? {
  info = try processes.read_if_visible("/proc/{process.live_thread()}/fdinfo/{number}")
  parse_descriptor(number, info.utf8_lossy())
}

fn parse_descriptor(number: Int, info: Str) -> Descriptor? {
  var inode: u64? = none
  var locks = List<Lock>()
  for line in info.lines() {
    words = line.words().list()
    match words {
      ["ino:", digits] => inode = digits.to_u64()
      ["lock:", _, ..] => if parse_lock(words[2..], none) is some(lock) { locks.push(lock) }
      else => {}
    }
  }

  Descriptor { number, inode: try inode, locks }
}

// The descriptor of each of this process's threads that's waiting for an OFD lock. The listing
// doesn't say who is. Returns none if the system hides what the threads are doing.
pub fn read_ofd_waits(pid: Int) -> List<Int>? {
  var numbers = List<Int>()
  for thread in processes.list_numbers("/proc/{pid}/task") {
    call = io.read_text("/proc/{pid}/task/{thread}/syscall") catch e {
      if e.reason is :denied { return none }
      continue
    }

    if parse_ofd_wait(call) is some(number) { numbers.push(number) }
  }

  numbers
}

// The call is fcntl(descriptor, F_OFD_SETLKW), whose number is 72 on x86-64, 25 on other 64-bit
// systems and 221 on 32-bit ones.
fn parse_ofd_wait(call: Str) -> Int? {
  words = call.words().list()
  ["72" | "25" | "221", target, "0x26", ..] = words[..] else return none
  (try target.strip_prefix("0x")).parse_digits(16)
}
