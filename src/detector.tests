import file_details
import system { FakeDisk }
import tasks
import unix
import ./fake_locks { await_ofd_lock, far, list_locks, look_with, near, set_descriptor }
import ./jobs { JobId }
import ./samples { process }

with Fs, Disk, FileInfo, FileControl = FakeDisk.new()

fn look_once(pids: [Int]) -> Text {
  var detector = Detector.new()
  look_with(edit detector, pids.map(pid => process(pid)))
}

test "a writer waits for every reader that's in its way" {
  list_locks([
    "POSIX ADVISORY READ 20 fe:00:5 0 9",
    "-> POSIX ADVISORY WRITE 10 fe:00:5 5 14",
    "POSIX ADVISORY READ 30 fe:00:5 10 19",
    "POSIX ADVISORY READ 21 fe:00:5 15 19",
  ])
  expect look_once([10, 20, 21, 30]) == "10 > 20, 10 > 30 outside"
}

test "a flock is attributed to whoever has its descriptor, and not to the pid in the listing" {
  held = "FLOCK ADVISORY WRITE 30 fe:00:5 0 EOF"
  list_locks([held, "-> FLOCK ADVISORY WRITE 10 fe:00:5 0 EOF"])
  set_descriptor(21, 3, inode: 5)
  expect look_once([10, 21]) == "10 > unknown"
  expect look_once([10, 21, 30]) == "10 > 30 outside"

  set_descriptor(20, 3, inode: 5, lock: held)
  expect look_once([10, 20, 21, 30]) == "10 > 20"
}

test "an OFD request is attributed to the process that's in the call" {
  held = "OFDLCK ADVISORY WRITE -1 fe:00:5 0 EOF"
  list_locks([held, "-> {held}"])
  set_descriptor(20, 3, inode: 5, lock: held)
  for pid in [10, 11] { set_descriptor(pid, 3, inode: 5) }
  Fs.files["/proc/10/task/10/syscall"] = copy "running\n".bytes
  Fs.files["/proc/11/task/12/syscall"] = copy "72 0x3 0x26 0x7ffe15b1171c\n".bytes
  expect look_once([10, 11, 20]) == "11 > 20"
}

test "a request whose maker can't be found is still a wait" {
  list_locks([
    near,
    each("-> {near}", "-> POSIX ADVISORY WRITE 77 fe:00:5 0 9"),
    far,
    "-> POSIX ADVISORY WRITE 10 fe:00:5 10 10",
  ])
  set_descriptor(20, 3, inode: 5, lock: near)
  expect look_once([10, 20]) == "10 > unknown, unknown > 20"
}

test "a process whose calls are hidden is taken to be waiting, if it has the file open" {
  held = "OFDLCK ADVISORY WRITE -1 fe:00:5 0 EOF"
  list_locks([held, "-> {held}"])
  set_descriptor(20, 3, inode: 5, lock: held)
  set_descriptor(10, 3, inode: 5)
  for pid in [10, 11, 20] {
    Fs.files["/proc/{pid}/task/{pid}/syscall"] = []
    file_details.chmod("/proc/{pid}/task/{pid}/syscall", 0)
  }

  expect look_once([10, 11, 20]) == "10 ?> 20"
}

test "a wait is remembered while its process is stopped, until it or the lock is gone" {
  var detector = Detector.new()
  held = "POSIX ADVISORY WRITE 20 fe:00:5 0 EOF"
  list_locks([held, "-> POSIX ADVISORY WRITE 10 fe:00:5 0 EOF"])
  expect look_with(edit detector, [process(10), process(20)]) == "10 > 20"

  list_locks([held])
  _ = tasks.sleep(1h)
  expect look_with(edit detector, [process(10, :stopped), process(20)]) == "10 > 20"
  expect look_with(edit detector, [process(10), process(20)]) == "10 > 20"

  var waiter = process(10, :stopped)
  match each("gave up", "released", "pid reused") {
    "gave up" => {
      waiter.state = :running
      _ = tasks.sleep(200ms)
    }
    "released" => list_locks([])
    else => waiter.id.start_time = 2
  }

  expect look_with(edit detector, [waiter, process(20)]) == ""
}

test "one process stands for a job's holders, unless another is waiting too" {
  held = "FLOCK ADVISORY WRITE 20 fe:00:5 0 EOF"
  list_locks([held, "-> FLOCK ADVISORY WRITE 22 fe:00:5 0 EOF"])
  for pid in [10, 20, 21, 22] { set_descriptor(pid, 3, inode: 5, lock: held) }
  expect look_once([10, 20, 21, 22]) == "22 > 10, 22 > 20, 22 > 22"
}

test "a lock that the listing skips is still held if a descriptor has it" {
  var detector = Detector.new()
  kind = each("POSIX", "FLOCK")
  held = "{kind} ADVISORY WRITE 20 fe:00:5 0 EOF"
  list_locks([held, "-> {kind} ADVISORY WRITE 10 fe:00:5 0 EOF"])
  set_descriptor(20, 3, inode: 5, lock: held)
  expect look_with(edit detector, [process(10), process(20)]) == "10 > 20"

  list_locks([])
  expect look_with(edit detector, [process(10, :stopped), process(20)]) == "10 > 20"
  set_descriptor(20, 3, inode: 5)
  expect look_with(edit detector, [process(10, :stopped), process(20)]) == ""
}

test "a file's OFD waiters are guessed at, until one of them has been stopped" {
  var detector = Detector.new()
  list_locks([near, "-> {near}", far, "-> {far}"])
  set_descriptor(20, 3, inode: 5, lock: near)
  set_descriptor(21, 3, inode: 5, lock: far)
  for pid in [10, 11] {
    set_descriptor(pid, 3, inode: 5)
    await_ofd_lock(pid)
  }

  guesses = "10 ?> 20, 10 ?> 21, 11 ?> 20, 11 ?> 21"
  everyone = [10, 11, 20, 21].map(pid => process(pid))
  expect look_with(edit detector, everyone) == guesses

  // Two are in the call and one request is listed, so nothing can be concluded yet.
  list_locks([near, "-> {near}", far])
  expect look_with(edit detector, everyone) == guesses
  expect look_with(edit detector, [process(10), process(11, :stopped), process(20), process(21)])
    == "10 > 20, 11 ?> 20, 11 ?> 21"
}

test "a request that only a process's own open file is in the way of is someone else's" {
  list_locks([near, "-> {near}", far, "-> {far}"])
  set_descriptor(10, 3, inode: 5, lock: near)
  set_descriptor(20, 3, inode: 5, lock: far)
  for pid in [10, 20] { await_ofd_lock(pid) }
  expect look_once([10, 20]) == "10 > 20, 20 > 10"
}

test "a process may wait for its own OFD lock, but not for one that it has just been given" {
  list_locks([near, "-> POSIX ADVISORY WRITE 10 fe:00:5 0 EOF"])
  set_descriptor(10, 3, inode: 5, lock: near)
  expect look_once([10]) == "10 > 10"

  var detector = Detector.new()
  list_locks([near, "-> {near}"])
  set_descriptor(10, 3, inode: 5)
  set_descriptor(20, 3, inode: 5, lock: near)
  await_ofd_lock(10)
  expect look_with(edit detector, [process(10), process(20)]) == "10 > 20"

  list_locks([near])
  set_descriptor(10, 3, inode: 5, lock: near)
  set_descriptor(20, 3, inode: 5)
  expect look_with(edit detector, [process(10), process(20)]) == ""
}

test "a reader that asks to write waits for another reader, whose lock looks like its own" {
  shared = "OFDLCK ADVISORY READ -1 fe:00:5 0 9"
  list_locks([shared, shared, "-> {near}"])
  for pid in [10, 20] { set_descriptor(pid, 3, inode: 5, lock: shared) }
  await_ofd_lock(10)
  expect look_once([10, 20]) == "10 > 20"
}

test "a wait that has been given up is forgotten, however short the job's turns are" {
  var detector = Detector.new()
  held = "POSIX ADVISORY WRITE 20 fe:00:5 0 EOF"
  list_locks([held, "-> POSIX ADVISORY WRITE 10 fe:00:5 0 EOF"])
  expect look_with(edit detector, [process(10), process(20)]) == "10 > 20"

  list_locks([held])
  for turn in 1..=4 {
    _ = tasks.sleep(400ms)
    expect look_with(edit detector, [process(10, :stopped), process(20)]) == "10 > 20"
    _ = tasks.sleep(50ms)
    expect look_with(edit detector, [process(10), process(20)])
      == if turn < 4 { "10 > 20" } else { "" }
  }
}

test "a wait ends when its OFD lock is released, though the next holder's looks the same" {
  var detector = Detector.new()
  everyone = [10, 20, 21].map(pid => process(pid))
  list_locks([near, "-> {near}"])
  set_descriptor(10, 3, inode: 5)
  set_descriptor(20, 3, inode: 5, lock: near)
  await_ofd_lock(10)
  expect look_with(edit detector, everyone) == "10 > 20"

  // Process 10 has had its turn since.
  list_locks([near])
  set_descriptor(20, 3, inode: 5)
  set_descriptor(21, 3, inode: 5, lock: near)
  expect look_with(edit detector, everyone) == ""
}

test "a wait has lasted once its process has run for 200 ms, however the looks are spaced" {
  var detector = Detector.new()
  held = "POSIX ADVISORY WRITE 20 fe:00:5 0 EOF"
  list_locks([held, "-> POSIX ADVISORY WRITE 10 fe:00:5 0 EOF"])
  var job = Job.new(JobId(1), :background, ["sh"], 10)
  job.update([process(10)])
  start = Clock.monotonic()
  gap = each(50ms, 200ms, 1s)
  for look in 0..6 {
    found = detector.find_waits([process(10), process(20)], [job], start + gap * look)
    expect found.map(wait => wait.has_lasted) == [gap * look >= 200ms]
  }
}
