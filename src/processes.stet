// Reads processes from /proc.
import io
import json { Json }

// A pid may be reused, but with its start time it names one process until the machine restarts.
pub data ProcessId { pid: Int, start_time: Int }

pub ProcessId is Json

// A process is `running` even while it sleeps, and `exited` until its parent has reaped it.
pub type State = running | stopped | exited

pub data Details {
  id: ProcessId,
  name: Text,
  state: State,
  parent: Int,
  group: Int,
  session: Int,
  thread_count: Int,
  // If its first thread has ended before the others, this is one of those.
  stand_in: Int? = none,
}

// The number under which /proc shows its open files. A thread that has ended has none.
pub fn Details.live_thread(self) -> Int { @stand_in else @id.pid }

// A workstation has hundreds of processes, and reading them all at each look would slow the
// foreground down. So those in other sessions are only read again after this long.
const refresh_interval = 1s

pub type Scanner { known: Map<Int, Details> = Map(), refreshed: MonotonicTime? = none }

pub fn Scanner.new() -> Scanner { Scanner {} }

// Every process that this user may see. Those in the `watched` sessions are always up to date.
pub fn Scanner.scan(edit self, watched: Set<Int>, now: MonotonicTime) -> List<Details> {
  if not (@refreshed is some(time) and now - time < refresh_interval) {
    @known.clear()
    @refreshed = now
  }

  var found = List<Details>()
  for name in io.list_names("/proc") {
    pid = name.to_int() else continue
    if @known.get(pid) is some(process) and not watched.has(process.session) {
      found.push(process)
    } else if find(pid) is some(process) {
      found.push(process)
    }
  }

  @known = Map.of(found, process => (process.id.pid, process))
  found
}

fn find(pid: Int) -> Details? {
  process = try read_stat("/proc/{pid}/stat")
  if process.state != :exited or process.thread_count <= 1 { return process }

  // Only the first thread has ended. Others that keep replacing each other may all be missed.
  threads = threads_of(pid)
  live = threads.first_where(thread => thread.state != :exited)
  Details {
    ..process,
    state: live?.state else :running,
    thread_count: process.thread_count - 1,
    stand_in: live?.id.pid,
  }
}

// Whether every thread has stopped or ended by now. A signal takes effect some time after it's
// sent.
pub fn is_at_rest(pid: Int) -> Bool { threads_of(pid).all(thread => thread.state != :running) }

// Whether it's at rest and still there. One that has exited has left its children to someone else.
pub fn has_stopped(process: Details) -> Bool {
  live = threads_of(process.id.pid).filter(thread => thread.state != :exited)
  not live.is_empty() and live.all(thread => thread.state == :stopped)
}

fn threads_of(pid: Int) -> List<Details> {
  list_numbers("/proc/{pid}/task").filter_map(id => read_stat("/proc/{pid}/task/{id}/stat"))
}

fn read_stat(path: Path) -> Details? {
  stat = try read_if_visible(path)
  parse_stat(stat) else fail io.error(path, :invalid)
}

// Reads a file in a process's folder. Returns none if it's hidden from this user, or has gone.
pub fn read_if_visible(path: Path) -> List<u8>? {
  io.read(path) catch e {
    if is_out_of_sight(e, path) { return none }
    fail e
  }
}

// Lists a process's descriptors or threads. There are none if it's hidden, or has gone.
pub fn list_numbers(folder: Path) -> List<Int> {
  names = io.list_names(folder) catch e {
    if is_out_of_sight(e, folder) { return [] }
    fail e
  }

  names.filter_map(name => name.to_int())
}

// A process that exits in the middle of a read causes other errors than `missing`.
fn is_out_of_sight(failure: io.Error, path: Path) -> Bool {
  failure.reason is :missing | :denied or not io.exists(path)
}

// The line is `PID (NAME) STATE …`. A process chooses its own name, which may have any bytes in it.
fn parse_stat(stat: [u8]) -> Details? {
  (pid, after_pid) = stat.cut_bytes(" (")
  (name, after_name) = (try after_pid).cut_last(')')
  fields = (try after_name).words().list()
  if fields.size < 20 { return none }

  state: State = match fields[0][0] {
    'T' | 't' => :stopped
    'Z' | 'X' => :exited
    else => :running
  }

  Details {
    id: ProcessId { pid: try pid.to_int(), start_time: try fields[19].to_int() },
    name: name.utf8_lossy(),
    state,
    parent: try fields[1].to_int(),
    group: try fields[2].to_int(),
    session: try fields[3].to_int(),
    thread_count: try fields[17].to_int(),
  }
}
