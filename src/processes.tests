import system { FakeDisk }
import unix
import ./samples { stat_line }

fn disk() -> FakeDisk {
  var fake = FakeDisk.new()
  fake.files["/proc/loadavg"] = copy "0.00 0.00 0.00 1/9 43\n".bytes
  fake
}

with Fs, Disk, FileInfo, FileControl = disk()

fn stat_of_42(name: [u8], state: Str, thread_count: Int) -> List<u8> {
  rest = "7 41 40 0 -1 4194304 101 0 0 0 0 0 0 0 20 0 {thread_count} 0 6284 3133440 417\n"
  concat(["42 (", name, ") {state} {rest}"])
}

test "a line of stat is read" {
  expect parse_stat(stat_of_42("cat", "R", 1)) == Details {
    id: ProcessId { pid: 42, start_time: 6284 },
    name: "cat",
    state: :running,
    parent: 7,
    group: 41,
    session: 40,
    thread_count: 1,
  }

  expect parse_stat(stat_of_42("cat", each("T", "t"), 1))?.state == :stopped
  expect parse_stat(stat_of_42("cat", "Z", 1))?.state == :exited
  expect parse_stat("42 (cat) R 7") is none
}

test "a process whose first thread has ended goes by another" {
  Fs.files["/proc/42/stat"] = stat_of_42("cat", "Z", 2)
  Fs.files["/proc/42/task/42/stat"] = stat_of_42("cat", "Z", 2)
  expect find(42)?.state == :running

  (letter, state) = each(("S", State.running), ("T", State.stopped))
  Fs.files["/proc/42/task/43/stat"] = stat_of_42("cat", letter, 2).replace("42 (", "43 (")
  expect find(42) is some(process) and process.state == state and process.live_thread() == 43
  expect find(42)?.thread_count == 1
}

test "no name lets a process pose as a member of another session" (name: List<u8>) {
  posing = concat([name, ") S 1 9 9 (\n", name])
  expect parse_stat(stat_of_42(posing, "S", 1))?.session == 40
}

test "a process that has gone is left out, but a line that can't be read is a failure" {
  Fs.files["/proc/42/stat"] = stat_of_42("cat", "S", 1)
  Fs.files["/proc/43/status"] = []
  Fs.files["/proc/locks"] = []
  var scanner = Scanner.new()
  expect scanner.scan(Set(), Clock.monotonic()).map(process => process.id.pid) == [42]

  Fs.files["/proc/43/stat"] = copy "43 (".bytes
  expect scanner.scan(Set(), Clock.monotonic()) fails io.Error { reason: :invalid, .. }
}

test "only the watched sessions are read at every scan" {
  var scanner = Scanner.new()
  start = Clock.monotonic()
  Fs.files["/proc/42/stat"] = stat_of_42("cat", "S", 1)
  _ = scanner.scan(Set(), start)

  Fs.files["/proc/42/stat"] = stat_of_42("cat", "T", 1)
  expect scanner.scan(Set(), start + 999ms)[0].state == :running
  expect scanner.scan(Set.of([40]), start + 999ms)[0].state == :stopped

  Fs.files["/proc/42/stat"] = stat_of_42("cat", "Z", 1)
  expect scanner.scan(Set(), start + 1s)[0].state == :exited
}

// Session 40 has a line of processes that each start the next and exit. Linux gives a child its pid
// some time before it shows it, and an outsider's threads take pids too.
type Event = takes_pid | shows_child | exits | outsider_takes_pid
type Burst = Int where 0 <= it <= 12

// Before each call it plays a burst of events, and during a listing another.
type Relay {
  bursts: List<Burst>,
  has_outsider: Bool,
  newest: Int,
  shown: Set<Int>,
  threads: Set<Int> = Set(),
  parent: Int,
  child: Int = 0,
  event_count: Int = 0,
}

const highest_pid = 999

fn Relay.take_pid(edit self) -> Int {
  @newest = if @newest == highest_pid { 300 } else { @newest + 1 }
  @newest
}

fn Relay.play_burst(edit self) {
  for _ in 0..(@bursts.pop() else 0) {
    match Event.all[@event_count % Event.all.size] {
      :takes_pid => @child = @take_pid()
      :shows_child => { _ = @shown.add(@child) }
      :exits => { _ = @shown.swap_remove(replace(edit @parent, @child)) }
      :outsider_takes_pid => if @has_outsider { @threads.add(@take_pid()) }
    }

    @event_count += 1
  }
}

Relay is Fs {
  forward begin, write, list_with_stat, stat_path, prefetch, mkdir, mkdir_above, rename, remove

  fn list(edit self, _at: system.At) -> Fs.list {
    before = copy @shown
    @play_burst()
    :ok(before.intersection(@shown).keys().map(pid => "{pid}"))
  }

  fn read(edit self, at: system.At, _max_bytes: Int) -> Fs.read {
    @play_burst()
    :path(path) = at else panic("it's read by its path")
    pid = path.display().split('/').get(2)?.to_int()
      else return :ok(concat(["0 0 0 1/9 {@newest}"]))
    if not @shown.has(pid) and not @threads.has(pid) { return :failed(:missing) }

    (session, exit_signal) = if @shown.has(pid) { (40, 17) } else { (50, -1) }
    :ok(stat_line(pid, "R", session, exit_signal: exit_signal).into_bytes())
  }
}

type Bursts = List<Burst> where it.size <= 40

test "a session is never taken for empty while it has a process, however those come and go" (
  bursts: Bursts,
  has_outsider: Bool,
) {
  first = each(500, highest_pid - 3)
  with Fs = Relay { bursts, has_outsider, newest: first, shown: Set.of([first]), parent: first } {
    expect not find_empty(Set.of([40, 60])).has(40)
    expect Scanner.new().scan(Set(), Clock.monotonic()).all(process => process.session == 40)

    // One that is empty is known to be, once things have settled.
    while not Fs.bursts.is_empty() { _ = newest_pid() }
    expect find_empty(Set.of([40, 60])) == Set.of([60])
  }
}
