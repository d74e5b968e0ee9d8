// Remembers what processes have open, so that a look needn't read all of their descriptors again.
import ./locks { Descriptor, Lock }
import ./processes { Details, ProcessId }
import ./waits { Actor, Party }

// Linux takes about 10 µs to show a descriptor, and 1 µs to list one. Each of these keeps its work
// to a twentieth of a core, however many descriptors there are.
const reads_per_glance = 200
const listing_interval_per_descriptor = 20us

// The processes and the files that a look is about.
pub data Focus {
  suspects: List<Actor> = [],
  inodes: Set<u64> = Set(),
  // Needed locks whose holders are known. One descriptor shows that a party still has one.
  attributed: Set<Lock> = Set(),
  has_ofd_request: Bool = false,
  // Whether such a request is for a lock that nobody was waiting for at the last look.
  has_new_ofd_request: Bool = false,
}

// `confirmed` are the locks that the descriptor's party has been found to have at this look.
fn Focus.covers(self, descriptor: Descriptor, confirmed: Set<Lock>) -> Bool {
  @inodes.has(descriptor.inode)
    or descriptor.locks.any(lock => not confirmed.has(lock) and @attributed.has(lock))
}

pub type Survey { tables: Map<ProcessId, Table> = Map() }

// One process's descriptors by number, each as it was when it was last read.
type Table {
  open: Map<Int, Descriptor>,
  listed: MonotonicTime,
  // Whether all of them were read at this look.
  is_current: Bool = true,
  // The numbers whose turn to be read again hasn't come yet.
  queue: List<Int> = [],
}

pub fn Survey.new() -> Survey { Survey {} }

// Each suspect's descriptors that are in focus, by pid. All that it returns has just been read, but
// unless `is_complete`, it may miss one that a process has opened or been given lately.
pub fn Survey.glance(edit self, focus: Focus, now: MonotonicTime) -> Map<Int, List<Descriptor>> {
  // The tables are kept, since a stopped waiter's request will be back with its next turn.
  if focus.suspects.is_empty() { return Map() }

  ids = Set.of(focus.suspects.map(suspect => suspect.process.id))
  @tables.retain((id, _) => ids.has(id))
  sizes = @tables.map((_, table) => table.open.size)
  listing_interval = listing_interval_per_descriptor * sizes.sum()

  // Confirming the attributed locks takes up to half of the reads.
  share = fair_share(sizes, max(reads_per_glance - focus.attributed.size, reads_per_glance / 2))

  var found = Map<Int, List<Descriptor>>()
  var locks_by_party = Map<Party, Set<Lock>>()
  for Actor { party, process } in focus.suspects {
    pid = process.id.pid
    edit confirmed = locks_by_party.get_or_insert(party, Set())
    if edit @tables.get(process.id) is some(table) and table.open.size > share {
      // An OFD request doesn't say who made it, so a waiter is only known by its descriptor.
      calls = if focus.has_ofd_request { locks.read_ofd_waits(pid) } else { some([]) }
      if calls is not none or not focus.has_new_ofd_request {
        if now - table.listed >= listing_interval { table.list_again(process, now) }
        table.read_next(process, share)
        found[pid] = table.sample(process, calls else [], each => focus.covers(each, confirmed))
        for each in found[pid] { confirmed.extend(each.locks) }
        continue
      }
    }

    @tables[process.id] = Table.read(process, now)
    found[pid] = @tables[process.id].filter(each => focus.covers(each, confirmed))
  }

  found
}

// Whether the latest glance read every descriptor.
pub fn Survey.is_complete(self) -> Bool { @tables.all((_, table) => table.is_current) }

// Follows a glance that had the same focus, and misses nothing.
pub fn Survey.complete(edit self, focus: Focus, now: MonotonicTime) -> Map<Int, List<Descriptor>> {
  var found = Map<Int, List<Descriptor>>()
  for Actor { process, .. } in focus.suspects {
    edit table = @tables[process.id]
    if not table.is_current { table = Table.read(process, now) }
    found[process.id.pid] = table.filter(each => focus.covers(each, Set()))
  }

  found
}

// How many descriptors to read of each process. What the small ones leave over goes to the others.
fn fair_share(sizes: [Int], reads: Int) -> Int {
  var left = reads
  for at, size in sizes.sorted() {
    share = left / (sizes.size - at)
    if size > share { return max(share, 1) }
    left -= size
  }

  reads
}

fn Table.read(process: Details, now: MonotonicTime) -> Table {
  Table { open: Map.of(locks.read_descriptors(process), each => (each.number, each)), listed: now }
}

fn Table.filter(self, matters: fn(Descriptor) -> Bool) -> List<Descriptor> {
  @open.filter_map((_, each) => if matters(each) { some(each) } else { none })
}

// This finds new descriptors, apart from one that has taken the number of another.
fn Table.list_again(edit self, process: Details, now: MonotonicTime) {
  numbers = Set.of(locks.list_descriptors(process))
  @open.retain((number, _) => numbers.has(number))
  _ = @read_again(process, numbers.keys().filter(number => not @open.has(number)))
  @listed = now
}

fn Table.read_next(edit self, process: Details, count: Int) {
  if @queue.is_empty() { @queue = @open.keys() }
  next = @queue.split_off(max(@queue.size - count, 0))
  _ = @read_again(process, next)
  @is_current = false
}

// The descriptors that matter. Of those that are alike, one stands for all, along with any that
// an OFD request is being made through.
fn Table.sample(
  edit self,
  process: Details,
  calls: [Int],
  matters: fn(Descriptor) -> Bool,
) -> List<Descriptor> {
  _ = @read_again(process, calls)
  known = @filter(matters)
  sample = one_of_each_kind(known, calls)
  if not @read_again(process, sample.map(each => each.number)) { return sample }

  _ = @read_again(process, known.map(each => each.number))
  @filter(matters)
}

fn one_of_each_kind(open: [Descriptor], calls: [Int]) -> List<Descriptor> {
  var kinds = Set<(u64, List<Lock>)>()
  open.filter(each => kinds.add((each.inode, each.locks)) or calls.has(each.number))
}

// Returns whether any of them had changed.
fn Table.read_again(edit self, process: Details, numbers: [Int]) -> Bool {
  var has_changed = false
  for number in numbers {
    latest = locks.read_descriptor(process, number)
    if latest == @open.get(number) { continue }

    has_changed = true
    if latest is some(each) { @open[number] = each } else { _ = @open.swap_remove(number) }
  }

  has_changed
}
