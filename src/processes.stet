// Reads processes from /proc.
import io
import json { Json }

// A pid may be reused, but with its start time it names one process until the machine restarts.
pub data ProcessId { pid: Int, start_time: Int }

pub ProcessId is Json

// A process is `running` even while it sleeps, and `exited` until its parent has reaped it.
pub type State = running | stopped | exited

pub data Details {
  id: ProcessId,
  name: Text,
  state: State,
  parent: Int,
  group: Int,
  session: Int,
  thread_count: Int,
  // If its first thread has ended before the others, this is one of those.
  stand_in: Int? = none,
  // Threads take their numbers from among the pids, and /proc has them too, though unlisted.
  is_later_thread: Bool = false,
}

// The number under which /proc shows its open files. A thread that has ended has none.
pub fn Details.live_thread(self) -> Int { @stand_in else @id.pid }

// A workstation has hundreds of processes, and reading them all at each look would slow the
// foreground down. So those that have exited or are in other sessions are only read again after
// this long.
const refresh_interval = 1s

pub type Scanner { known: Map<Int, Details> = Map(), refreshed: MonotonicTime? = none }

pub fn Scanner.new() -> Scanner { Scanner {} }

// Every process that this user may see, but for those that init has yet to reap. Live ones in the
// `watched` sessions are always up to date.
pub fn Scanner.scan(edit self, watched: Set<Int>, now: MonotonicTime) -> List<Details> {
  if not (@refreshed is some(time) and now - time < refresh_interval) {
    @known.clear()
    @refreshed = now
  }

  newest = newest_pid()
  var found = Map<Int, Details>()
  for pid in list_pids() {
    if @known.get(pid) is some(process)
        and (process.state == :exited or not watched.has(process.session)) {
      found[pid] = process
    } else if find(pid) is some(process) {
      found[pid] = process
    }
  }

  @known = found
  for process in born_after(newest).found { @known[process.id.pid] = process }

  // An init that's slow to reap may have thousands, which would make the rest out of date.
  @known.filter_map((_, each) => {
    if each.state == :exited and each.parent == 1 { none } else { some(each) }
  })
}

// Those of these sessions that are sure to have no live process, and so never will again.
//
// A listing can miss every one of a line of processes that each start the next and exit. But once a
// process has been found dead, all its children have their pids. So none is missed if each pid is
// read after its parent's, until there are no more. The second listing is for a child that had been
// given its pid at the start, but wasn't in /proc yet.
pub fn find_empty(sessions: Set<Int>) -> Set<Int> {
  if sessions.is_empty() { return Set() }

  newest = newest_pid()
  listed = Set.of(list_pids())
  first = listed.keys().filter_map(find)
  second = list_pids().filter(pid => not listed.has(pid)).filter_map(find)
  births = born_after(newest)
  if not births.is_complete { return Set() }

  live = (first + second + births.found).filter(process => process.state != :exited)
  sessions.difference(Set.of(live.map(process => process.session)))
}

data Births { found: List<Details>, is_complete: Bool }

// So that no storm of new processes holds a look up, it only tries to catch up for so long.
const max_tries_to_catch_up = 16
const max_births_to_read = 4000

// Linux gives pids out in order, until it starts again from the lowest.
fn born_after(pid: Int) -> Births {
  var found = List<Details>()
  var last_read = pid
  for _ in 0..max_tries_to_catch_up {
    newest = newest_pid()
    if newest == last_read { return Births { found, is_complete: true } }
    if newest < last_read or newest - pid > max_births_to_read { break }

    for next in last_read + 1..=newest {
      if find(next) is some(process) and not process.is_later_thread { found.push(process) }
    }

    last_read = newest
  }

  Births { found, is_complete: false }
}

fn newest_pid() -> Int {
  path: Path = "/proc/loadavg"
  io.read_text(path).words().last()?.to_int() else fail io.error(path, :invalid)
}

fn list_pids() -> List<Int> { io.list_names("/proc").filter_map(name => name.to_int()) }

fn find(pid: Int) -> Details? {
  process = try read_stat("/proc/{pid}/stat")
  if process.state != :exited or process.thread_count <= 1 { return process }

  // Only the first thread has ended. Others that keep replacing each other may all be missed.
  threads = threads_of(pid)
  live = threads.first_where(thread => thread.state != :exited)
  Details {
    ..process,
    state: live?.state else :running,
    thread_count: process.thread_count - 1,
    stand_in: live?.id.pid,
  }
}

// Whether every thread has stopped or ended by now. A signal takes effect some time after it's
// sent.
pub fn is_at_rest(pid: Int) -> Bool { threads_of(pid).all(thread => thread.state != :running) }

// Whether it's at rest, and will stay as it is. One that has exited has left its children to
// someone else, and one that's traced may only be waiting for its tracer.
pub fn has_stopped(process: Details) -> Bool {
  live = threads_of(process.id.pid).filter(thread => thread.state != :exited)
  not live.is_empty() and live.all(thread => thread.state == :stopped) and not is_traced(process)
}

// Whether a debugger or another tracer is attached to any of its threads.
pub fn is_traced(process: Details) -> Bool {
  folder: Path = "/proc/{process.id.pid}/task"
  threads = if process.thread_count == 1 { [process.live_thread()] } else { list_numbers(folder) }
  threads.any(thread => {
    read_if_visible("{folder}/{thread}/status") is some(status)
      and not status.contains("\nTracerPid:\t0\n")
  })
}

fn threads_of(pid: Int) -> List<Details> {
  list_numbers("/proc/{pid}/task").filter_map(id => read_stat("/proc/{pid}/task/{id}/stat"))
}

fn read_stat(path: Path) -> Details? {
  stat = try read_if_visible(path)
  parse_stat(stat) else fail io.error(path, :invalid)
}

// Reads a file in a process's folder. Returns none if it's hidden from this user, or has gone.
pub fn read_if_visible(path: Path) -> List<u8>? {
  io.read(path) catch e {
    if is_out_of_sight(e, path) { return none }
    fail e
  }
}

// Lists a process's descriptors or threads. There are none if it's hidden, or has gone.
pub fn list_numbers(folder: Path) -> List<Int> {
  names = io.list_names(folder) catch e {
    if is_out_of_sight(e, folder) { return [] }
    fail e
  }

  names.filter_map(name => name.to_int())
}

// A process that exits in the middle of a read causes other errors than `missing`.
fn is_out_of_sight(failure: io.Error, path: Path) -> Bool {
  failure.reason is :missing | :denied or not io.exists(path)
}

// The line is `PID (NAME) STATE …`. A process chooses its own name, which may have any bytes in it.
fn parse_stat(stat: [u8]) -> Details? {
  (pid, after_pid) = stat.cut_bytes(" (")
  (name, after_name) = (try after_pid).cut_last(')')
  fields = (try after_name).words().list()
  if fields.size < 20 { return none }

  state: State = match fields[0][0] {
    'T' | 't' => :stopped
    'Z' | 'X' => :exited
    else => :running
  }

  Details {
    id: ProcessId { pid: try pid.to_int(), start_time: try fields[19].to_int() },
    name: name.utf8_lossy(),
    state,
    parent: try fields[1].to_int(),
    group: try fields[2].to_int(),
    session: try fields[3].to_int(),
    thread_count: try fields[17].to_int(),
    // It has no signal to send its parent when it ends.
    is_later_thread: fields.get(35) == "-1",
  }
}
