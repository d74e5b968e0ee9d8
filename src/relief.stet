// Decides which jobs are throttled, given who is waiting for whom.
import graph
import ./jobs { Job }
import ./waits { Party, Wait }

// The background jobs that no foreground job is waiting for, however indirectly. There are none
// unless there's foreground work.
pub fn throttled(jobs: [Job], waits: [Wait]) -> List<Job> {
  foreground = jobs.filter(job => job.priority == :foreground).map(job => Party.job(job.id))
  if foreground.is_empty() { return [] }

  needed = follow(foreground, waits)
  jobs.filter(job => not needed.has(:job(job.id)))
}

// These parties, and everyone at any link of a chain of waits that begins with one of them. A chain
// goes on through an outsider, who may be waiting for a job in turn.
pub fn follow(starts: [Party], waits: [Wait]) -> Set<Party> {
  graph.reachable(starts, party => awaited_by(party, waits))
}

fn awaited_by(party: Party, waits: [Wait]) -> List<Party> {
  waits.filter(wait => wait.waiter.party == party).filter_map(wait => wait.holder?.party)
}
