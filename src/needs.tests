import sim
import system { FakeDisk }
import tasks
import unix
import ./detector { Detector }
import ./fake_locks {
  Handovers, Hoard, hand_over, list_locks, look_with, other_file, set_descriptor,
  time_spent_reading, detector_that_has_read_hoards,
}
import ./samples { process }

with Fs, Disk, FileInfo, FileControl = FakeDisk.new()

fn full_path(path: FileName, folder: Str) -> Text {
  Need { path, is_shared: false }.in_folder(folder).path
}

test "a path is as it was given, after the working folder if it's relative" {
  expect full_path("./a/../b/", "/w") == "/w/./a/../b/"
  expect full_path("a", "/") == "/a"
  expect full_path("/data//a", "/w") == "/data//a"
}

test "--needs wins over --needs-shared for the same file, under any name" {
  (one, other) = (FileId { device: "fe:00", inode: 1 }, FileId { device: "fe:01", inode: 1 })
  files = Map<Text, FileId>.of_pairs([("a", one), ("link", one), ("b", other)])
  declared = [
    Need { path: each("a", "link"), is_shared: true },
    Need { path: "a", is_shared: false },
    Need { path: "b", is_shared: true },
    Need { path: "missing", is_shared: false },
  ]

  job = Job.new(JobId(1), :foreground, ["sh"], 10, declared)
  expect targets_of(job, files).map(target => target.need) == declared[1..3]
}

const needs_a: List<Need> = [Need { path: "/a", is_shared: false }]
const shares_a: List<Need> = [Need { path: "/a", is_shared: true }]

fn lock_on_a(start: Str) -> (Int, Text) { lock_on("/a", start) }

// Makes the file, and returns its inode and a lock on it as /proc shows that.
fn lock_on(path: Text, start: Str) -> (Int, Text) {
  Fs.files[path] = []
  var finder = lookups.Finder.new()
  file = finder.files_at(Set.of([path]), Clock.monotonic())[path]
  (Int(file.inode), "{start} {file.device}:{file.inode} 10 19")
}

test "every kind of lock is in a need's way, unless both are shared or it's the job's own" {
  (kind, access, pid) = (each("FLOCK", "POSIX", "OFDLCK"), each("READ", "WRITE"), each(11, 20))
  (inode, held) = lock_on_a("{kind} ADVISORY {access} {if kind == "OFDLCK" { -1 } else { pid }}")
  list_locks([held, "FLOCK ADVISORY WRITE 21 ab:cd:{inode} 0 EOF"])
  set_descriptor(pid, 3, inode, held)
  set_descriptor(21, 3, inode)

  var detector = Detector.new()
  everyone = [10, 11, 21, 20].map(each => process(each))
  wait = if pid == 20 { "1 /a > 20" } else { "" }
  expect look_with(edit detector, everyone, declared: needs_a) == wait
  expect look_with(edit detector, everyone, declared: shares_a)
    == if access == "WRITE" { wait } else { "" }
}

test "a needed lock that the listing skips is held for as long as a descriptor has it" {
  var detector = Detector.new()
  (pid, wait) = each((20, "1 /a > 20"), (30, "1 /a > 30 outside"))
  everyone = [process(10), process(pid)]
  (inode, held) = lock_on_a("{each("POSIX", "FLOCK")} ADVISORY WRITE {pid}")
  list_locks([held])
  set_descriptor(pid, 3, inode, held)
  for _ in 0..3 {
    expect look_with(edit detector, everyone, declared: needs_a) == wait
    list_locks([])
  }

  set_descriptor(pid, 3, inode)
  expect look_with(edit detector, everyone, declared: needs_a) == ""
}

test "a need outlasts a listing that misses its job's processes, and leads on through an outsider" {
  var detector = Detector.new()
  (_, held) = lock_on_a("FLOCK ADVISORY WRITE 30")
  list_locks([held, other_file, "-> FLOCK ADVISORY WRITE 30 fe:00:7 0 EOF"])
  expect look_with(edit detector, [process(21), process(30)], declared: needs_a)
    == "30 outside > 21, 1 /a > 30 outside"
}

test "a need's unknown holder has lasted once it has been unknown for 200 ms" {
  var detector = Detector.new()
  (inode, held) = lock_on_a("OFDLCK ADVISORY WRITE -1")
  list_locks([held])
  set_descriptor(10, 3, inode, held)
  var job = Job.new(JobId(1), :background, ["sh"], 10, needs_a)
  job.update([process(10)])
  start = Clock.monotonic()
  expect detector.find_waits([process(10)], [job], start).is_empty()

  set_descriptor(10, 3, inode)
  for look in 0..6 {
    found = detector.find_waits([process(10)], [job], start + 1s + 50ms * look)
    expect found.map(wait => (wait.holder is none, wait.has_lasted)) == [(true, look >= 4)]
  }
}

test "a needed lock is attributed at once under a reused number, even if it looks like another" {
  everyone = [10, 11, 20, 21].map(pid => process(pid))
  var detector = detector_that_has_read_hoards(everyone)
  (inode, own) = lock_on_a("OFDLCK ADVISORY READ -1")
  list_locks([own])
  set_descriptor(11, 3, inode, own)
  for _ in 0..2 {
    expect look_with(edit detector, everyone, declared: needs_a) == ""
  }

  held = each(own, lock_on_a("FLOCK ADVISORY WRITE 99").1)
  list_locks([own, held])
  set_descriptor(20, 3, inode, held)
  for look in 0..3 {
    before = time_spent_reading()
    expect look_with(edit detector, everyone, declared: needs_a) == "1 /a > 20"
    expect look == 0 or time_spent_reading() - before < 50ms / 10
  }
}

test "a needed database's transactions don't make the descriptors be read again" {
  everyone = [10, 11, 20, 21].map(pid => process(pid))
  var detector = detector_that_has_read_hoards(everyone)
  (_, held) = lock_on_a("POSIX ADVISORY WRITE 20")
  for look in 0..9 {
    is_locked = look % 3 == 0
    list_locks(if is_locked { [held] } else { [] })
    before = time_spent_reading()
    expect look_with(edit detector, everyone, declared: needs_a)
      == if is_locked { "1 /a > 20" } else { "" }
    expect look == 0 or time_spent_reading() - before < 50ms / 10
  }
}

test "a read lease is shared, even while it's being broken, if it was seen before that" {
  var detector = Detector.new()
  everyone = [process(10), process(20)]
  for (state, is_exclusive) in [
    ("BREAKING UNLCK", true),
    ("ACTIVE READ", false),
    ("BREAKING UNLCK", false),
    ("ACTIVE WRITE", true),
    ("BREAKING UNLCK", true),
    ("ACTIVE READ", false),
    ("BREAKING READ", true),
  ] {
    list_locks([lock_on_a("LEASE {state} 20").1])
    expect look_with(edit detector, everyone, declared: shares_a)
      == if is_exclusive { "1 /a > 20" } else { "" }
    expect look_with(edit detector, everyone, declared: needs_a) == "1 /a > 20"
  }
}

test "needed files that many processes have open cost little, and the last holder is still found" {
  sim.set_max_delay(0ms)
  var lines = List<Text>(), declared = List<Need>()
  for number in 0..50 {
    (inode, held) = lock_on("/{number}", "FLOCK ADVISORY WRITE 99")
    lines.push(held)
    declared.push(Need { path: "/{number}", is_shared: false })
    for pid in 10..20 { set_descriptor(pid, number, inode) }
    for pid in 20..30 { set_descriptor(pid, number, inode, held) }
  }

  list_locks(lines.map(line => line[..]))
  var detector = Detector.new()
  everyone = List.filled_by(20, at => process(10 + at))
  for look in 0..3 {
    before = time_spent_reading()
    expect look_with(edit detector, everyone, declared: declared).count("> 20") == 50
    expect look == 0 or time_spent_reading() - before < 50ms / 10
  }

  for pid in 20..29 { set_descriptor(pid, 0, inode: 9999) }
  expect look_with(edit detector, everyone, declared: declared).starts_with("1 /0 > 29, 1 /1 > 20")
  set_descriptor(29, 0, inode: 9999)
  expect look_with(edit detector, everyone, declared: declared)
    .starts_with("1 /0 > unknown, 1 /1 > 20")
}

test "a needed lock is followed through any handovers" (hoards: [Hoard; 3], handovers: Handovers) {
  sim.set_max_delay(0ms)
  (inode, held) = lock_on_a(each("FLOCK ADVISORY WRITE 20", "OFDLCK ADVISORY WRITE -1"))
  list_locks([held])
  for at, hoard in hoards {
    for number in 0..hoard.size { set_descriptor((at + 2) * 10, number, inode: 100 + number) }
  }

  var detector = Detector.new()
  everyone = [10, 20, 30, 40].map(pid => process(pid))
  var holders = Map<Int, Int>()
  for step, handover in handovers {
    hand_over(edit holders, handover, step, inode, held)
    allowed = if not handover.is_shared { 0s } else if handover.reuses_number { 2s } else { 400ms }
    expected = holders.keys().sorted().map(holder => "1 /a > {holder}").join(", ")
    start = Clock.monotonic()
    while look_with(edit detector, everyone, job_count: 4, declared: needs_a) != expected {
      expect Clock.monotonic() - start < allowed
      _ = tasks.sleep(50ms)
    }
  }
}
