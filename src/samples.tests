// Processes, jobs and waits. Job N has the pids from 10 × N, and pids from 100 up are outsiders'.
import io
import unix { FakeProcess }
import ./home { Tenancy }
import ./jobs { Job, JobId, Priority }
import ./locks { FileId, Lock }
import ./processes { Details, ProcessId, State }
import ./waits { Actor, Wait }

with Process, ProcessControl = FakeProcess {}

// Jobs with these priorities, numbered from 1.
pub fn jobs_of(priorities: [Priority]) -> List<Job> {
  List.filled_by(priorities.size, at => {
    Job.new(JobId(at + 1), priorities[at], ["sh", "-c", "a b"], session: (at + 1) * 10)
  })
}

// Its start time is the one that FakeProcess gives that pid.
pub fn process(pid: Int, state: State = :running) -> Details {
  id = ProcessId { pid, start_time: pid }
  Details { id, name: "sh", state, parent: 1, group: pid, session: pid / 10 * 10, thread_count: 1 }
}

pub fn actor(pid: Int) -> Actor {
  Actor {
    party: if pid < 100 { :job(JobId(pid / 10)) } else { :outsider(pid) },
    process: process(pid),
  }
}

// Each holder has one lock, on the inode that has its own number.
pub fn wait(waiter: Int, holder: Int?) -> Wait {
  file = FileId { device: "fe:00", inode: u64(holder else 0) }
  Wait {
    waiter: :process(actor(waiter)),
    holder: holder.map(pid => actor(pid)),
    lock: Lock { kind: :flock, is_exclusive: true, pid: 0, file, first: 0, last: Int.max_value() },
  }
}

// The same, where the job that has the first pid only needs the file.
pub fn need(pid: Int, holder: Int?) -> Wait {
  Wait { ..wait(pid, holder), waiter: :need(JobId(pid / 10), "/w/{holder else 0}") }
}

pub fn threaded_actor(pid: Int) -> Actor {
  var found = actor(pid)
  found.process.thread_count = 2
  found
}

// Takes the folder `home`, as a daemon does when it starts.
pub fn tenancy() -> Tenancy {
  io.make_folders("home")
  Tenancy.of("home", io.lock("home/lock"))
}

// What /proc/PID/stat has for an orphan in its session's first group. An exit signal of -1 marks a
// thread that isn't its process's first.
pub fn stat_line(
  pid: Int,
  state: Str,
  session: Int,
  thread_count: Int = 1,
  exit_signal: Int = 17,
) -> Text {
  start = "{pid} (sh) {state} 1 {session} {session}"
  "{start}{" 0".repeat(13)} {thread_count} 0 7{" 0".repeat(15)} {exit_signal}\n"
}

// Whether the last signal that FakeProcess sent it was a stop.
pub fn is_frozen(pid: Int) -> Bool {
  Process.sent_signals.last_where(sent => sent.pid == pid)?.what == :stop
}
