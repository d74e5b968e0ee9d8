import file_details
import sim
import system { FakeDisk }
import tasks
import unix
import ./detector { Detector }
import ./fake_locks {
  Handover, Handovers, Hoard, await_ofd_lock, hand_over, list_locks, look_with, near, other_file,
  set_descriptor, time_spent_reading, detector_that_has_read_hoards,
}
import ./jobs { Job, JobId }
import ./relief
import ./samples { process }

with Fs, Disk, FileInfo, FileControl = FakeDisk.new()

test "however many files are open, a lock is followed promptly, and a quiet look costs little" (
  hoards: [Hoard; 3],
  handovers: Handovers,
) {
  sim.set_max_delay(0ms)

  // The listing names the first holder, one that has exited, or nobody.
  (kind, taker, asker) =
    each(("FLOCK", 20, 10), ("FLOCK", 99, 10), ("LEASE", 20, 10), ("OFDLCK", -1, -1))
  held = "{kind} ADVISORY WRITE {taker} fe:00:5 0 EOF"
  list_locks([held, "-> {kind} ADVISORY WRITE {asker} fe:00:5 0 EOF"])
  set_descriptor(10, 3, inode: 5)
  await_ofd_lock(10)
  for at, hoard in hoards {
    for number in 0..hoard.size { set_descriptor((at + 2) * 10, number, inode: 100 + number) }
  }

  var detector = Detector.new()
  var everyone = [10, 20, 30, 40].map(pid => process(pid))
  var holders = Map<Int, Int>()
  first = Handover { to: 2, reuses_number: true, is_shared: false, has_new_waiter: true }
  for step, handover in [first] + handovers {
    hand_over(edit holders, handover, step, 5, held)
    if handover.has_new_waiter { everyone[0].id.start_time += 1 }

    // Linux gives no sign of a descriptor that's just shared, and none at all if its number is old.
    is_silent = handover.is_shared and not handover.has_new_waiter
    allowed = if not is_silent { 0s } else if handover.reuses_number { 2s } else { 400ms }
    expected = holders.keys().sorted().map(holder => "10 > {holder}").join(", ")
    start = Clock.monotonic()
    while look_with(edit detector, everyone, job_count: 4) != expected {
      expect Clock.monotonic() - start < allowed
      _ = tasks.sleep(50ms)
    }

    for _ in 0..3 {
      _ = tasks.sleep(50ms)
      before = time_spent_reading()
      expect look_with(edit detector, everyone, job_count: 4) == expected
      expect time_spent_reading() - before < 50ms / 10
    }
  }
}

test "a new OFD wait is attributed at once, though both ends have reused a descriptor's number" {
  everyone = [10, 11, 20, 21].map(pid => process(pid))
  var detector = detector_that_has_read_hoards(everyone)
  list_locks([other_file, near, "-> {near}"])
  set_descriptor(10, 3, inode: 5)
  set_descriptor(20, 3, inode: 5, lock: near)
  await_ofd_lock(10)
  is_hidden = each(false, true)
  if is_hidden { file_details.chmod("/proc/10/task/10/syscall", 0) }
  expect look_with(edit detector, everyone) == "11 > 21, 10 {if is_hidden { "?>" } else { ">" }} 20"
}

test "behind an outsider, a held job's awaited lock is attributed at once under a reused number" {
  everyone = [10, 11, 20, 21, 30].map(pid => process(pid))
  var all = [Job.new(JobId(1), :foreground, ["sh"], 10), Job.new(JobId(2), :background, ["sh"], 20)]
  for edit job in all { job.update(everyone) }
  all[1].set_hold(true)
  var detector = detector_that_has_read_hoards(everyone)
  outer = ["FLOCK ADVISORY WRITE 30 fe:00:7 0 EOF", "-> FLOCK ADVISORY WRITE 11 fe:00:7 0 EOF"]
  list_locks(outer)
  expect relief.allowances(all, detector.find_waits(everyone, all, Clock.monotonic()))[1]
    == :throttled(:no_turns)

  set_descriptor(20, 3, inode: 5, lock: near)
  (request, expected) = each(
    ("-> {near}", relief.Allowance.throttled(:turns)),
    ("-> POSIX ADVISORY WRITE 30 fe:00:5 0 9", relief.Allowance.favored),
  )

  list_locks(outer + [near, request])
  expect relief.allowances(all, detector.find_waits(everyone, all, Clock.monotonic()))[1]
    == expected
}

test "a skipped lock is still found under a number that was reused" {
  var detector = detector_that_has_read_hoards([10, 11, 20, 21].map(pid => process(pid)))
  held = "POSIX ADVISORY WRITE 20 fe:00:5 0 EOF"
  list_locks([held, "-> POSIX ADVISORY WRITE 10 fe:00:5 0 EOF"])
  set_descriptor(20, 3, inode: 5, lock: held)
  expect look_with(edit detector, [process(10), process(20)]) == "10 > 20"

  list_locks([])
  expect look_with(edit detector, [process(10, :stopped), process(20)]) == "10 > 20"
}

type Closed = List<u8> where it.size <= 3

test "a lock that's shared under any unused number is found by the next listing" (
  numbers_passed_over: u16,
  closed: Closed,
  quiet_looks: u8,
) {
  everyone = [10, 11, 20, 21].map(pid => process(pid))
  var detector = detector_that_has_read_hoards(everyone)
  for _ in 0..quiet_looks % 12 {
    _ = tasks.sleep(50ms)
    expect look_with(edit detector, everyone) == "11 > 21"
  }

  set_descriptor(20, Hoard.many.size + numbers_passed_over, 7, other_file)
  for number in closed { _ = Fs.files.swap_remove("/proc/20/fdinfo/{number}") }

  // These 2,400 descriptors are due every 48 ms, as 15,000 are every 300 ms.
  _ = tasks.sleep(50ms)
  expect look_with(edit detector, everyone) == "11 > 20"
}

test "a throttled waiter's turns don't make the descriptors be read again" {
  var detector = detector_that_has_read_hoards([10, 11, 20, 21].map(pid => process(pid)))
  held = each(near, "POSIX ADVISORY WRITE 20 fe:00:5 0 9")
  set_descriptor(10, 3, inode: 5)
  set_descriptor(20, 3, inode: 5, lock: held)
  await_ofd_lock(10)
  for turn in 0..6 {
    is_paused = turn % 2 == 1
    list_locks(if is_paused { [held] } else { [held, "-> {near}"] })
    before = time_spent_reading()
    waiter = process(10, if is_paused { :stopped } else { :running })
    expect look_with(edit detector, [waiter, process(20)]) == "10 > 20"
    expect turn == 0 or time_spent_reading() - before < 50ms / 10
  }
}

test "a job that has a lock through many descriptors holds it until the last is closed" {
  var detector = Detector.new()
  held = "FLOCK ADVISORY WRITE 99 fe:00:5 0 EOF"
  list_locks([held, "-> FLOCK ADVISORY WRITE 10 fe:00:5 0 EOF"])
  for number in 0..Hoard.many.size { set_descriptor(20, number, inode: 5, lock: held) }
  expect look_with(edit detector, [process(10), process(20)]) == "10 > 20"

  last = each(0, 600)
  for number in 0..Hoard.many.size {
    if number != last { set_descriptor(20, number, inode: 6) }
  }

  expect look_with(edit detector, [process(10), process(20)]) == "10 > 20"
  set_descriptor(20, last, inode: 6)
  expect look_with(edit detector, [process(10), process(20)]) == "10 > unknown"
}
