// Jobs and waits for tests. Job N has the pids from 10 × N, and pids from 100 up are outsiders'.
import io
import ./home { Tenancy }
import ./jobs { Job, JobId, Priority }
import ./locks { FileId, Lock }
import ./processes { Details, ProcessId }
import ./waits { Actor, Wait }

// Jobs with these priorities, numbered from 1.
pub fn jobs_of(priorities: [Priority]) -> List<Job> {
  List.filled_by(priorities.size, at => {
    Job.new(JobId(at + 1), priorities[at], ["sh", "-c", "a b"], session: (at + 1) * 10)
  })
}

pub fn actor(pid: Int) -> Actor {
  id = ProcessId { pid, start_time: 1 }
  Actor {
    party: if pid < 100 { :job(JobId(pid / 10)) } else { :outsider(pid) },
    process: Details {
      id,
      name: "sh",
      state: :running,
      parent: 1,
      group: pid,
      session: pid / 10 * 10,
      thread_count: 1,
    },
  }
}

// Each holder has one lock, on the inode that has its own number.
pub fn wait(waiter: Int, holder: Int?) -> Wait {
  file = FileId { device: "fe:00", inode: u64(holder else 0) }
  Wait {
    waiter: :process(actor(waiter)),
    holder: holder.map(pid => actor(pid)),
    lock: Lock { kind: :flock, is_exclusive: true, pid: 0, file, first: 0, last: Int.max_value() },
  }
}

// The same, where the job that has the first pid only needs the file.
pub fn need(pid: Int, holder: Int?) -> Wait {
  Wait { ..wait(pid, holder), waiter: :need(JobId(pid / 10), "/w/{holder else 0}") }
}

pub fn threaded_actor(pid: Int) -> Actor {
  var found = actor(pid)
  found.process.thread_count = 2
  found
}

// Takes the folder `home`, as a daemon does when it starts.
pub fn tenancy() -> Tenancy {
  io.make_folders("home")
  Tenancy.of("home", io.lock("home/lock"))
}
