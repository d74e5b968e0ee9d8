// Starting a program holds the daemon up until any lease on it is given up. This finds the jobs
// that have to be thawed first, since the daemon can't relieve them meanwhile.
import ./jobs { Job }
import ./locks
import ./lookups
import ./processes { ProcessId }

// What any of a job's processes has. `leased` is a path to each file that it has a lease on.
data Holder { job: Job, has_lock: Bool = false, leased: List<Text> = [] }

pub fn jobs_to_thaw(jobs: [Job], stopped: Set<ProcessId>) -> List<Job> {
  // One stopped process stalls its whole job, since another may be stuck behind it, as a traced one
  // is behind its tracer.
  stalled = jobs.filter(job => has_member_in(job, stopped))
  running = jobs.filter(job => not has_member_in(job, stopped))

  // A daemon that can't see the locks mustn't hold anything back.
  {
    holders = stalled.map(read_holder)
    unheld_jobs_to_thaw(holders) + held_jobs_to_thaw(holders, running)
  } catch _ {
    stalled
  }
}

// They're all thawed if a stalled job has any lease.
fn unheld_jobs_to_thaw(stalled: [Holder]) -> List<Job> {
  if stalled.all(holder => holder.leased.is_empty()) { return [] }
  stalled.filter(holder => not holder.job.is_held).map(holder => holder.job)
}

// One that has a lock is thawed if any job has a lease on a program. That includes a running job,
// which may be waiting for that lock.
fn held_jobs_to_thaw(stalled: [Holder], running: [Job]) -> List<Job> {
  held = stalled.filter(holder => holder.job.is_held)
  if held.is_empty() { return [] }

  // Linux checks that a program or its interpreter is executable before it waits for a lease on it.
  leased = (stalled + running.map(read_holder)).flat_map(holder => holder.leased)
  if not lookups.may_include_an_executable(leased) { return [] }
  held.filter(holder => holder.has_lock).map(holder => holder.job)
}

fn has_member_in(job: Job, ids: Set<ProcessId>) -> Bool {
  job.members.any(member => ids.has(member.id))
}

// This goes by the descriptors, since /proc/locks may skip a line.
fn read_holder(job: Job) -> Holder {
  var holder = Holder { job }
  for member in job.members {
    for descriptor in locks.read_descriptors(member) {
      if not descriptor.locks.is_empty() { holder.has_lock = true }
      if descriptor.locks.any(lock => lock.kind == :lease) {
        holder.leased.push("/proc/{member.live_thread()}/fd/{descriptor.number}")
      }
    }
  }

  holder
}
