// Starting a program holds the daemon up until any lease on it is given up. This finds the jobs
// that have to be thawed first, since the daemon can't relieve them meanwhile.
import ./jobs { Job }
import ./locks
import ./lookups
import ./processes { Details, ProcessId }

// The processes that have any lock, those whose lock is a lease, and the files that are leased.
type Holders {
  of_locks: Set<ProcessId> = Set(),
  of_leases: Set<ProcessId> = Set(),
  leased: List<Text> = [],
}

pub fn jobs_to_thaw(jobs: [Job], stopped: Set<ProcessId>) -> List<Job> {
  // A held job is stopped while the others run, so a lease's running holder may be waiting for it.
  has_held = jobs.any(job => job.is_held and has_member_in(job, stopped))
  members = jobs.flat_map(job => job.members)

  // A process that was left running may still be stuck, as a traced one is behind its tracer.
  paused = Set.of(
    jobs
      .filter(job => has_member_in(job, stopped))
      .flat_map(job => job.members)
      .map(member => member.id)
  )

  // A daemon that can't see the locks mustn't hold anything back.
  holders = find_holders(members.filter(member => has_held or paused.has(member.id))) catch _ {
    return copy jobs
  }

  has_stopped_lease = holders.of_leases.has_any(paused)

  // Linux checks that a program or its interpreter is executable before it waits for a lease on it.
  has_leased_program = has_held and lookups.may_include_an_executable(holders.leased)
  jobs.filter(job => {
    if job.is_held {
      has_leased_program and has_member_in(job, holders.of_locks)
    } else {
      has_stopped_lease
    }
  })
}

fn has_member_in(job: Job, ids: Set<ProcessId>) -> Bool {
  job.members.any(member => ids.has(member.id))
}

// This goes by their descriptors, since /proc/locks may skip a line.
fn find_holders(members: [Details]) -> Holders {
  var holders = Holders {}
  for member in members {
    for descriptor in locks.read_descriptors(member) {
      if not descriptor.locks.is_empty() { holders.of_locks.add(member.id) }
      if descriptor.locks.any(lock => lock.kind == :lease) {
        holders.of_leases.add(member.id)
        holders.leased.push("/proc/{member.live_thread()}/fd/{descriptor.number}")
      }
    }
  }

  holders
}
