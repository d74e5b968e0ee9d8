import file_details
import sim
import system { FakeDisk }
import tasks
import unix
import ./lookups
import ./needs { Need }
import ./samples { process }

with Fs, Disk, FileInfo, FileControl = FakeDisk.new()

fn list_locks(lines: [Str]) {
  Fs.files["/proc/locks"] = lines.map(line => "1: {line}\n").join("").into_bytes()
}

fn set_descriptor(pid: Int, number: Int, inode: Int, lock: Str? = none) {
  held = if lock is some(line) { "lock:\t1: {line}\n" } else { "" }
  Fs.files["/proc/{pid}/fdinfo/{number}"] = concat(["ino:\t{inode}\n", held])
}

// Any needs are job 1's.
fn Tracer.look(edit self, everyone: [Details], job_count: Int = 2, declared: [Need] = []) -> Text {
  var all = List.filled_by(job_count, at => {
    Job.new(JobId(at + 1), :background, ["sh"], (at + 1) * 10, if at == 0 { declared } else { [] })
  })

  for edit job in all { _ = job.update(everyone) }
  found = @trace(everyone, all, Clock.monotonic())
  found
    .map(wait => {
      arrow = if wait.is_certain { ">" } else { "?>" }
      waiter = match wait.waiter {
        :process(actor) => describe(actor)
        :need(job, path) => "{Int(job)} {path}"
        :unknown => "unknown"
      }

      "{waiter} {arrow} {wait.holder.map(describe) else "unknown"}"
    })
    .join(", ")
}

fn describe(actor: Actor) -> Text {
  "{actor.process.id.pid}{if actor.party is :job(_) { "" } else { " outside" }}"
}

fn look_once(pids: [Int]) -> Text {
  var tracer = Tracer.new()
  tracer.look(pids.map(pid => process(pid)))
}

test "a writer waits for every reader that's in its way" {
  list_locks([
    "POSIX ADVISORY READ 20 fe:00:5 0 9",
    "-> POSIX ADVISORY WRITE 10 fe:00:5 5 14",
    "POSIX ADVISORY READ 30 fe:00:5 10 19",
    "POSIX ADVISORY READ 21 fe:00:5 15 19",
  ])
  expect look_once([10, 20, 21, 30]) == "10 > 20, 10 > 30 outside"
}

test "a flock is traced to whoever has its descriptor, and not to the pid in the listing" {
  held = "FLOCK ADVISORY WRITE 30 fe:00:5 0 EOF"
  list_locks([held, "-> FLOCK ADVISORY WRITE 10 fe:00:5 0 EOF"])
  set_descriptor(21, 3, inode: 5)
  expect look_once([10, 21]) == "10 > unknown"
  expect look_once([10, 21, 30]) == "10 > 30 outside"

  set_descriptor(20, 3, inode: 5, lock: held)
  expect look_once([10, 20, 21, 30]) == "10 > 20"
}

test "an OFD request is traced to the process that's in the call" {
  held = "OFDLCK ADVISORY WRITE -1 fe:00:5 0 EOF"
  list_locks([held, "-> {held}"])
  set_descriptor(20, 3, inode: 5, lock: held)
  for pid in [10, 11] { set_descriptor(pid, 3, inode: 5) }
  Fs.files["/proc/10/task/10/syscall"] = copy "running\n".bytes
  Fs.files["/proc/11/task/12/syscall"] = copy "72 0x3 0x26 0x7ffe15b1171c\n".bytes
  expect look_once([10, 11, 20]) == "11 > 20"
}

test "a request whose maker can't be found is still a wait" {
  list_locks([
    near,
    each("-> {near}", "-> POSIX ADVISORY WRITE 77 fe:00:5 0 9"),
    far,
    "-> POSIX ADVISORY WRITE 10 fe:00:5 10 10",
  ])
  set_descriptor(20, 3, inode: 5, lock: near)
  expect look_once([10, 20]) == "10 > unknown, unknown > 20"
}

test "a process whose calls are hidden is taken to be waiting, if it has the file open" {
  held = "OFDLCK ADVISORY WRITE -1 fe:00:5 0 EOF"
  list_locks([held, "-> {held}"])
  set_descriptor(20, 3, inode: 5, lock: held)
  set_descriptor(10, 3, inode: 5)
  for pid in [10, 11, 20] {
    Fs.files["/proc/{pid}/task/{pid}/syscall"] = []
    file_details.chmod("/proc/{pid}/task/{pid}/syscall", 0)
  }

  expect look_once([10, 11, 20]) == "10 ?> 20"
}

test "a wait is remembered while its process is stopped, until it or the lock is gone" {
  var tracer = Tracer.new()
  held = "POSIX ADVISORY WRITE 20 fe:00:5 0 EOF"
  list_locks([held, "-> POSIX ADVISORY WRITE 10 fe:00:5 0 EOF"])
  expect tracer.look([process(10), process(20)]) == "10 > 20"

  list_locks([held])
  _ = tasks.sleep(1h)
  expect tracer.look([process(10, :stopped), process(20)]) == "10 > 20"
  expect tracer.look([process(10), process(20)]) == "10 > 20"

  var waiter = process(10, :stopped)
  match each("gave up", "released", "pid reused") {
    "gave up" => {
      waiter.state = :running
      _ = tasks.sleep(200ms)
    }
    "released" => list_locks([])
    else => waiter.id.start_time = 2
  }

  expect tracer.look([waiter, process(20)]) == ""
}

test "one process stands for a job's holders, unless another is waiting too" {
  held = "FLOCK ADVISORY WRITE 20 fe:00:5 0 EOF"
  list_locks([held, "-> FLOCK ADVISORY WRITE 22 fe:00:5 0 EOF"])
  for pid in [10, 20, 21, 22] { set_descriptor(pid, 3, inode: 5, lock: held) }
  expect look_once([10, 20, 21, 22]) == "22 > 10, 22 > 20, 22 > 22"
}

test "a lock that the listing skips is still held if a descriptor has it" {
  var tracer = Tracer.new()
  kind = each("POSIX", "FLOCK")
  held = "{kind} ADVISORY WRITE 20 fe:00:5 0 EOF"
  list_locks([held, "-> {kind} ADVISORY WRITE 10 fe:00:5 0 EOF"])
  set_descriptor(20, 3, inode: 5, lock: held)
  expect tracer.look([process(10), process(20)]) == "10 > 20"

  list_locks([])
  expect tracer.look([process(10, :stopped), process(20)]) == "10 > 20"
  set_descriptor(20, 3, inode: 5)
  expect tracer.look([process(10, :stopped), process(20)]) == ""
}

fn await_ofd_lock(pid: Int) {
  Fs.files["/proc/{pid}/task/{pid}/syscall"] = copy "72 0x3 0x26 0x7ffe15b1171c\n".bytes
}

const near = "OFDLCK ADVISORY WRITE -1 fe:00:5 0 9"
const far = "OFDLCK ADVISORY WRITE -1 fe:00:5 10 19"

test "a file's OFD waiters are guessed at, until one of them has been stopped" {
  var tracer = Tracer.new()
  list_locks([near, "-> {near}", far, "-> {far}"])
  set_descriptor(20, 3, inode: 5, lock: near)
  set_descriptor(21, 3, inode: 5, lock: far)
  for pid in [10, 11] {
    set_descriptor(pid, 3, inode: 5)
    await_ofd_lock(pid)
  }

  guesses = "10 ?> 20, 10 ?> 21, 11 ?> 20, 11 ?> 21"
  everyone = [10, 11, 20, 21].map(pid => process(pid))
  expect tracer.look(everyone) == guesses

  // Two are in the call and one request is listed, so nothing can be concluded yet.
  list_locks([near, "-> {near}", far])
  expect tracer.look(everyone) == guesses
  expect tracer.look([process(10), process(11, :stopped), process(20), process(21)])
    == "10 > 20, 11 ?> 20, 11 ?> 21"
}

test "a request that only a process's own open file is in the way of is someone else's" {
  list_locks([near, "-> {near}", far, "-> {far}"])
  set_descriptor(10, 3, inode: 5, lock: near)
  set_descriptor(20, 3, inode: 5, lock: far)
  for pid in [10, 20] { await_ofd_lock(pid) }
  expect look_once([10, 20]) == "10 > 20, 20 > 10"
}

test "a process may wait for its own OFD lock, but not for one that it has just been given" {
  list_locks([near, "-> POSIX ADVISORY WRITE 10 fe:00:5 0 EOF"])
  set_descriptor(10, 3, inode: 5, lock: near)
  expect look_once([10]) == "10 > 10"

  var tracer = Tracer.new()
  list_locks([near, "-> {near}"])
  set_descriptor(10, 3, inode: 5)
  set_descriptor(20, 3, inode: 5, lock: near)
  await_ofd_lock(10)
  expect tracer.look([process(10), process(20)]) == "10 > 20"

  list_locks([near])
  set_descriptor(10, 3, inode: 5, lock: near)
  set_descriptor(20, 3, inode: 5)
  expect tracer.look([process(10), process(20)]) == ""
}

test "a reader that asks to write waits for another reader, whose lock looks like its own" {
  shared = "OFDLCK ADVISORY READ -1 fe:00:5 0 9"
  list_locks([shared, shared, "-> {near}"])
  for pid in [10, 20] { set_descriptor(pid, 3, inode: 5, lock: shared) }
  await_ofd_lock(10)
  expect look_once([10, 20]) == "10 > 20"
}

test "a wait that has been given up is forgotten, however short the job's turns are" {
  var tracer = Tracer.new()
  held = "POSIX ADVISORY WRITE 20 fe:00:5 0 EOF"
  list_locks([held, "-> POSIX ADVISORY WRITE 10 fe:00:5 0 EOF"])
  expect tracer.look([process(10), process(20)]) == "10 > 20"

  list_locks([held])
  for turn in 1..=4 {
    _ = tasks.sleep(400ms)
    expect tracer.look([process(10, :stopped), process(20)]) == "10 > 20"
    _ = tasks.sleep(50ms)
    expect tracer.look([process(10), process(20)]) == if turn < 4 { "10 > 20" } else { "" }
  }
}

test "a wait ends when its OFD lock is released, though the next holder's looks the same" {
  var tracer = Tracer.new()
  everyone = [10, 20, 21].map(pid => process(pid))
  list_locks([near, "-> {near}"])
  set_descriptor(10, 3, inode: 5)
  set_descriptor(20, 3, inode: 5, lock: near)
  await_ofd_lock(10)
  expect tracer.look(everyone) == "10 > 20"

  // Process 10 has had its turn since.
  list_locks([near])
  set_descriptor(20, 3, inode: 5)
  set_descriptor(21, 3, inode: 5, lock: near)
  expect tracer.look(everyone) == ""
}

test "a wait has lasted once its process has run for 200 ms, however the looks are spaced" {
  var tracer = Tracer.new()
  held = "POSIX ADVISORY WRITE 20 fe:00:5 0 EOF"
  list_locks([held, "-> POSIX ADVISORY WRITE 10 fe:00:5 0 EOF"])
  var job = Job.new(JobId(1), :background, ["sh"], 10)
  _ = job.update([process(10)])
  start = Clock.monotonic()
  gap = each(50ms, 200ms, 1s)
  for look in 0..6 {
    found = tracer.trace([process(10), process(20)], [job], start + gap * look)
    expect found.map(wait => wait.has_lasted) == [gap * look >= 200ms]
  }
}

table Hoard | size: Int {
  few       | 3
  more      | 190
  many      | 1200
}

// A lock's descriptor reaches a job, under a new number or one that another file had. Whoever had
// the lock either shares it now or has let go, and the waiter may be a new one.
data Handover { to: Receiver, reuses_number: Bool, is_shared: Bool, has_new_waiter: Bool }
type Receiver = Int where 2 <= it <= 4
type Handovers = List<Handover> where it.size <= 4

// `holders` has the number of the lock's descriptor in each process that has it.
fn hand_over(edit holders: Map<Int, Int>, handover: Handover, step: Int, inode: Int, held: Str) {
  if not handover.is_shared {
    for pid, number in holders { set_descriptor(pid, number, inode + 1) }
    holders.clear()
  }

  pid = handover.to * 10
  number = holders.get(pid) else if handover.reuses_number { 2 } else { 5000 + step }
  holders[pid] = number
  set_descriptor(pid, number, inode, held)
}

// Reading a descriptor takes Linux about 10 microseconds.
fn time_spent_reading() -> Duration { 10us * Fs.read.calls.size }

test "however many files are open, a lock is followed promptly, and a quiet look costs little" (
  hoards: [Hoard; 3],
  handovers: Handovers,
) {
  sim.set_max_delay(0ms)

  // The listing names the first holder, one that has exited, or nobody.
  (kind, taker, asker) =
    each(("FLOCK", 20, 10), ("FLOCK", 99, 10), ("LEASE", 20, 10), ("OFDLCK", -1, -1))
  held = "{kind} ADVISORY WRITE {taker} fe:00:5 0 EOF"
  list_locks([held, "-> {kind} ADVISORY WRITE {asker} fe:00:5 0 EOF"])
  set_descriptor(10, 3, inode: 5)
  await_ofd_lock(10)
  for at, hoard in hoards {
    for number in 0..hoard.size { set_descriptor((at + 2) * 10, number, inode: 100 + number) }
  }

  var tracer = Tracer.new()
  var everyone = [10, 20, 30, 40].map(pid => process(pid))
  var holders = Map<Int, Int>()
  first = Handover { to: 2, reuses_number: true, is_shared: false, has_new_waiter: true }
  for step, handover in [first] + handovers {
    hand_over(edit holders, handover, step, 5, held)
    if handover.has_new_waiter { everyone[0].id.start_time += 1 }

    // Linux gives no sign of a descriptor that's just shared, and none at all if its number is old.
    is_silent = handover.is_shared and not handover.has_new_waiter
    allowed = if not is_silent { 0s } else if handover.reuses_number { 2s } else { 400ms }
    expected = holders.keys().sorted().map(holder => "10 > {holder}").join(", ")
    start = Clock.monotonic()
    while tracer.look(everyone, job_count: 4) != expected {
      expect Clock.monotonic() - start < allowed
      _ = tasks.sleep(50ms)
    }

    for _ in 0..3 {
      _ = tasks.sleep(50ms)
      before = time_spent_reading()
      expect tracer.look(everyone, job_count: 4) == expected
      expect time_spent_reading() - before < 50ms / 10
    }
  }
}

// Job 1 waits for job 2's flock on another file, and both have many open. So what the tracer knows
// of their descriptor 3 is out of date once that's opened anew.
fn tracer_that_has_read_hoards(everyone: [Details]) -> Tracer {
  sim.set_max_delay(0ms)
  for number in 0..Hoard.many.size {
    for pid in [10, 20] { set_descriptor(pid, number, inode: 100 + number) }
  }

  var tracer = Tracer.new()
  list_locks([other_file, "-> FLOCK ADVISORY WRITE 11 fe:00:7 0 EOF"])
  expect tracer.look(everyone) == "11 > 21"
  tracer
}

const other_file = "FLOCK ADVISORY WRITE 21 fe:00:7 0 EOF"

test "a new OFD wait is traced at once, though both ends have reused a descriptor's number" {
  everyone = [10, 11, 20, 21].map(pid => process(pid))
  var tracer = tracer_that_has_read_hoards(everyone)
  list_locks([other_file, near, "-> {near}"])
  set_descriptor(10, 3, inode: 5)
  set_descriptor(20, 3, inode: 5, lock: near)
  await_ofd_lock(10)
  is_hidden = each(false, true)
  if is_hidden { file_details.chmod("/proc/10/task/10/syscall", 0) }
  expect tracer.look(everyone) == "11 > 21, 10 {if is_hidden { "?>" } else { ">" }} 20"
}

test "behind an outsider, a held job's awaited lock is traced at once under a reused number" {
  everyone = [10, 11, 20, 21, 30].map(pid => process(pid))
  var all = [Job.new(JobId(1), :foreground, ["sh"], 10), Job.new(JobId(2), :background, ["sh"], 20)]
  for edit job in all { _ = job.update(everyone) }
  all[1].set_hold(true)
  var tracer = tracer_that_has_read_hoards(everyone)
  outer = ["FLOCK ADVISORY WRITE 30 fe:00:7 0 EOF", "-> FLOCK ADVISORY WRITE 11 fe:00:7 0 EOF"]
  list_locks(outer)
  expect relief.held(all, tracer.trace(everyone, all, Clock.monotonic())).size == 1

  set_descriptor(20, 3, inode: 5, lock: near)
  list_locks(outer + [near, each("-> {near}", "-> POSIX ADVISORY WRITE 30 fe:00:5 0 9")])
  expect relief.held(all, tracer.trace(everyone, all, Clock.monotonic())).is_empty()
}

test "a skipped lock is still found under a number that was reused" {
  var tracer = tracer_that_has_read_hoards([10, 11, 20, 21].map(pid => process(pid)))
  held = "POSIX ADVISORY WRITE 20 fe:00:5 0 EOF"
  list_locks([held, "-> POSIX ADVISORY WRITE 10 fe:00:5 0 EOF"])
  set_descriptor(20, 3, inode: 5, lock: held)
  expect tracer.look([process(10), process(20)]) == "10 > 20"

  list_locks([])
  expect tracer.look([process(10, :stopped), process(20)]) == "10 > 20"
}

type Closed = List<u8> where it.size <= 3

test "a lock that's shared under any unused number is found by the next listing" (
  numbers_passed_over: u16,
  closed: Closed,
  quiet_looks: u8,
) {
  everyone = [10, 11, 20, 21].map(pid => process(pid))
  var tracer = tracer_that_has_read_hoards(everyone)
  for _ in 0..quiet_looks % 12 {
    _ = tasks.sleep(50ms)
    expect tracer.look(everyone) == "11 > 21"
  }

  set_descriptor(20, Hoard.many.size + numbers_passed_over, 7, other_file)
  for number in closed { _ = Fs.files.swap_remove("/proc/20/fdinfo/{number}") }

  // These 2,400 descriptors are due every 48 ms, as 15,000 are every 300 ms.
  _ = tasks.sleep(50ms)
  expect tracer.look(everyone) == "11 > 20"
}

test "a throttled waiter's turns don't make the descriptors be read again" {
  var tracer = tracer_that_has_read_hoards([10, 11, 20, 21].map(pid => process(pid)))
  held = each(near, "POSIX ADVISORY WRITE 20 fe:00:5 0 9")
  set_descriptor(10, 3, inode: 5)
  set_descriptor(20, 3, inode: 5, lock: held)
  await_ofd_lock(10)
  for turn in 0..6 {
    is_paused = turn % 2 == 1
    list_locks(if is_paused { [held] } else { [held, "-> {near}"] })
    before = time_spent_reading()
    waiter = process(10, if is_paused { :stopped } else { :running })
    expect tracer.look([waiter, process(20)]) == "10 > 20"
    expect turn == 0 or time_spent_reading() - before < 50ms / 10
  }
}

test "a job that has a lock through many descriptors holds it until the last is closed" {
  var tracer = Tracer.new()
  held = "FLOCK ADVISORY WRITE 99 fe:00:5 0 EOF"
  list_locks([held, "-> FLOCK ADVISORY WRITE 10 fe:00:5 0 EOF"])
  for number in 0..Hoard.many.size { set_descriptor(20, number, inode: 5, lock: held) }
  expect tracer.look([process(10), process(20)]) == "10 > 20"

  last = each(0, 600)
  for number in 0..Hoard.many.size {
    if number != last { set_descriptor(20, number, inode: 6) }
  }

  expect tracer.look([process(10), process(20)]) == "10 > 20"
  set_descriptor(20, last, inode: 6)
  expect tracer.look([process(10), process(20)]) == "10 > unknown"
}

const needs_a: List<Need> = [Need { path: "/a", is_shared: false }]
const shares_a: List<Need> = [Need { path: "/a", is_shared: true }]

fn lock_on_a(start: Str) -> (Int, Text) { lock_on("/a", start) }

// Makes the file, and returns its inode and a lock on it as /proc shows that.
fn lock_on(path: Text, start: Str) -> (Int, Text) {
  Fs.files[path] = []
  var finder = lookups.Finder.new()
  file = finder.files_at(Set.of([path]), Clock.monotonic())[path]
  (Int(file.inode), "{start} {file.device}:{file.inode} 10 19")
}

test "every kind of lock is in a need's way, unless both are shared or it's the job's own" {
  (kind, access, pid) = (each("FLOCK", "POSIX", "OFDLCK"), each("READ", "WRITE"), each(11, 20))
  (inode, held) = lock_on_a("{kind} ADVISORY {access} {if kind == "OFDLCK" { -1 } else { pid }}")
  list_locks([held, "FLOCK ADVISORY WRITE 21 ab:cd:{inode} 0 EOF"])
  set_descriptor(pid, 3, inode, held)
  set_descriptor(21, 3, inode)

  var tracer = Tracer.new()
  everyone = [10, 11, 21, 20].map(each => process(each))
  wait = if pid == 20 { "1 /a > 20" } else { "" }
  expect tracer.look(everyone, declared: needs_a) == wait
  expect tracer.look(everyone, declared: shares_a) == if access == "WRITE" { wait } else { "" }
}

test "a needed lock that the listing skips is held for as long as a descriptor has it" {
  var tracer = Tracer.new()
  (pid, wait) = each((20, "1 /a > 20"), (30, "1 /a > 30 outside"))
  everyone = [process(10), process(pid)]
  (inode, held) = lock_on_a("{each("POSIX", "FLOCK")} ADVISORY WRITE {pid}")
  list_locks([held])
  set_descriptor(pid, 3, inode, held)
  for _ in 0..3 {
    expect tracer.look(everyone, declared: needs_a) == wait
    list_locks([])
  }

  set_descriptor(pid, 3, inode)
  expect tracer.look(everyone, declared: needs_a) == ""
}

test "a need outlasts a listing that misses its job's processes, and leads on through an outsider" {
  var tracer = Tracer.new()
  (_, held) = lock_on_a("FLOCK ADVISORY WRITE 30")
  list_locks([held, other_file, "-> FLOCK ADVISORY WRITE 30 fe:00:7 0 EOF"])
  expect tracer.look([process(21), process(30)], declared: needs_a)
    == "30 outside > 21, 1 /a > 30 outside"
}

test "a need's unknown holder has lasted once it has been unknown for 200 ms" {
  var tracer = Tracer.new()
  (inode, held) = lock_on_a("OFDLCK ADVISORY WRITE -1")
  list_locks([held])
  set_descriptor(10, 3, inode, held)
  var job = Job.new(JobId(1), :background, ["sh"], 10, needs_a)
  _ = job.update([process(10)])
  start = Clock.monotonic()
  expect tracer.trace([process(10)], [job], start).is_empty()

  set_descriptor(10, 3, inode)
  for look in 0..6 {
    found = tracer.trace([process(10)], [job], start + 1s + 50ms * look)
    expect found.map(wait => (wait.holder is none, wait.has_lasted)) == [(true, look >= 4)]
  }
}

test "a needed lock is traced at once under a reused number, even if it looks like another" {
  everyone = [10, 11, 20, 21].map(pid => process(pid))
  var tracer = tracer_that_has_read_hoards(everyone)
  (inode, own) = lock_on_a("OFDLCK ADVISORY READ -1")
  list_locks([own])
  set_descriptor(11, 3, inode, own)
  for _ in 0..2 { expect tracer.look(everyone, declared: needs_a) == "" }

  held = each(own, lock_on_a("FLOCK ADVISORY WRITE 99").1)
  list_locks([own, held])
  set_descriptor(20, 3, inode, held)
  for look in 0..3 {
    before = time_spent_reading()
    expect tracer.look(everyone, declared: needs_a) == "1 /a > 20"
    expect look == 0 or time_spent_reading() - before < 50ms / 10
  }
}

test "a needed database's transactions don't make the descriptors be read again" {
  everyone = [10, 11, 20, 21].map(pid => process(pid))
  var tracer = tracer_that_has_read_hoards(everyone)
  (_, held) = lock_on_a("POSIX ADVISORY WRITE 20")
  for look in 0..9 {
    is_locked = look % 3 == 0
    list_locks(if is_locked { [held] } else { [] })
    before = time_spent_reading()
    expect tracer.look(everyone, declared: needs_a) == if is_locked { "1 /a > 20" } else { "" }
    expect look == 0 or time_spent_reading() - before < 50ms / 10
  }
}

test "a read lease is shared, even while it's being broken, if it was seen before that" {
  var tracer = Tracer.new()
  everyone = [process(10), process(20)]
  for (state, is_exclusive) in [
    ("BREAKING UNLCK", true),
    ("ACTIVE READ", false),
    ("BREAKING UNLCK", false),
    ("ACTIVE WRITE", true),
    ("BREAKING UNLCK", true),
    ("ACTIVE READ", false),
    ("BREAKING READ", true),
  ] {
    list_locks([lock_on_a("LEASE {state} 20").1])
    expect tracer.look(everyone, declared: shares_a) == if is_exclusive { "1 /a > 20" } else { "" }
    expect tracer.look(everyone, declared: needs_a) == "1 /a > 20"
  }
}

test "needed files that many processes have open cost little, and the last holder is still found" {
  sim.set_max_delay(0ms)
  var lines = List<Text>(), declared = List<Need>()
  for number in 0..50 {
    (inode, held) = lock_on("/{number}", "FLOCK ADVISORY WRITE 99")
    lines.push(held)
    declared.push(Need { path: "/{number}", is_shared: false })
    for pid in 10..20 { set_descriptor(pid, number, inode) }
    for pid in 20..30 { set_descriptor(pid, number, inode, held) }
  }

  list_locks(lines.map(line => line[..]))
  var tracer = Tracer.new()
  everyone = List.filled_by(20, at => process(10 + at))
  for look in 0..3 {
    before = time_spent_reading()
    expect tracer.look(everyone, declared: declared).count("> 20") == 50
    expect look == 0 or time_spent_reading() - before < 50ms / 10
  }

  for pid in 20..29 { set_descriptor(pid, 0, inode: 9999) }
  expect tracer.look(everyone, declared: declared).starts_with("1 /0 > 29, 1 /1 > 20")
  set_descriptor(29, 0, inode: 9999)
  expect tracer.look(everyone, declared: declared).starts_with("1 /0 > unknown, 1 /1 > 20")
}

test "a needed lock is followed through any handovers" (hoards: [Hoard; 3], handovers: Handovers) {
  sim.set_max_delay(0ms)
  (inode, held) = lock_on_a(each("FLOCK ADVISORY WRITE 20", "OFDLCK ADVISORY WRITE -1"))
  list_locks([held])
  for at, hoard in hoards {
    for number in 0..hoard.size { set_descriptor((at + 2) * 10, number, inode: 100 + number) }
  }

  var tracer = Tracer.new()
  everyone = [10, 20, 30, 40].map(pid => process(pid))
  var holders = Map<Int, Int>()
  for step, handover in handovers {
    hand_over(edit holders, handover, step, inode, held)
    allowed = if not handover.is_shared { 0s } else if handover.reuses_number { 2s } else { 400ms }
    expected = holders.keys().sorted().map(holder => "1 /a > {holder}").join(", ")
    start = Clock.monotonic()
    while tracer.look(everyone, job_count: 4, declared: needs_a) != expected {
      expect Clock.monotonic() - start < allowed
      _ = tasks.sleep(50ms)
    }
  }
}
