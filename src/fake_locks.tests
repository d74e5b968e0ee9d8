// Puts locks and descriptors in a fake /proc, and words the waits that a look finds there.
import sim
import system { FakeDisk }
import unix
import ./detector { Detector }
import ./jobs { Job, JobId }
import ./needs { Need }
import ./processes { Details }
import ./waits { Actor }

with Fs, Disk, FileInfo, FileControl = FakeDisk.new()

pub fn list_locks(lines: [Str]) {
  Fs.files["/proc/locks"] = lines.map(line => "1: {line}\n").join("").into_bytes()
}

pub fn set_descriptor(pid: Int, number: Int, inode: Int, lock: Str? = none) {
  held = if lock is some(line) { "lock:\t1: {line}\n" } else { "" }
  Fs.files["/proc/{pid}/fdinfo/{number}"] = concat(["ino:\t{inode}\n", held])
}

// Any needs are job 1's.
pub fn look_with(
  edit detector: Detector,
  everyone: [Details],
  job_count: Int = 2,
  declared: [Need] = [],
) -> Text {
  var all = List.filled_by(job_count, at => {
    Job.new(JobId(at + 1), :background, ["sh"], (at + 1) * 10, if at == 0 { declared } else { [] })
  })

  for edit job in all { job.update(everyone) }
  found = detector.find_waits(everyone, all, Clock.monotonic())
  found
    .map(wait => {
      arrow = if wait.is_certain { ">" } else { "?>" }
      waiter = match wait.waiter {
        :process(actor) => describe(actor)
        :need(job, path) => "{Int(job)} {path}"
        :unknown => "unknown"
      }

      "{waiter} {arrow} {wait.holder.map(describe) else "unknown"}"
    })
    .join(", ")
}

fn describe(actor: Actor) -> Text {
  "{actor.process.id.pid}{if actor.party is :job(_) { "" } else { " outside" }}"
}

pub fn await_ofd_lock(pid: Int) {
  Fs.files["/proc/{pid}/task/{pid}/syscall"] = copy "72 0x3 0x26 0x7ffe15b1171c\n".bytes
}

pub const near = "OFDLCK ADVISORY WRITE -1 fe:00:5 0 9"
pub const far = "OFDLCK ADVISORY WRITE -1 fe:00:5 10 19"

pub table Hoard | size: Int {
  few           | 3
  more          | 190
  many          | 1200
}

// A lock's descriptor reaches a job, under a new number or one that another file had. Whoever had
// the lock either shares it now or has let go, and the waiter may be a new one.
pub data Handover { to: Receiver, reuses_number: Bool, is_shared: Bool, has_new_waiter: Bool }
pub type Receiver = Int where 2 <= it <= 4
pub type Handovers = List<Handover> where it.size <= 4

// `holders` has the number of the lock's descriptor in each process that has it.
pub fn hand_over(
  edit holders: Map<Int, Int>,
  handover: Handover,
  step: Int,
  inode: Int,
  held: Str,
) {
  if not handover.is_shared {
    for pid, number in holders { set_descriptor(pid, number, inode + 1) }
    holders.clear()
  }

  pid = handover.to * 10
  number = holders.get(pid) else if handover.reuses_number { 2 } else { 5000 + step }
  holders[pid] = number
  set_descriptor(pid, number, inode, held)
}

// Reading a descriptor takes Linux about 10 microseconds.
pub fn time_spent_reading() -> Duration { 10us * Fs.read.calls.size }

// Job 1 waits for job 2's flock on another file, and both have many open. So what the detector
// knows of their descriptor 3 is out of date once that's opened anew.
pub fn detector_that_has_read_hoards(everyone: [Details]) -> Detector {
  sim.set_max_delay(0ms)
  for number in 0..Hoard.many.size {
    for pid in [10, 20] { set_descriptor(pid, number, inode: 100 + number) }
  }

  var detector = Detector.new()
  list_locks([other_file, "-> FLOCK ADVISORY WRITE 11 fe:00:7 0 EOF"])
  expect look_with(edit detector, everyone) == "11 > 21"
  detector
}

pub const other_file = "FLOCK ADVISORY WRITE 21 fe:00:7 0 EOF"
