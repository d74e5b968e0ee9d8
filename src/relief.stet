// Decides which jobs are throttled, given who is waiting for whom. A need that has a lock in its
// way is a wait like any other here.
import graph
import ./jobs { Job, JobId }
import ./waits { Party, Wait }

// The background jobs that no foreground job is waiting for, however indirectly. There are none
// unless there's foreground work.
pub fn throttled(jobs: [Job], waits: [Wait]) -> List<Job> {
  claim every job in result { jobs.has(job) and job.priority == :background }
  claim if jobs.all(job => job.priority == :background) { result.is_empty() }

  // The foreground never waits for a throttled job, through any chain of waits.
  claim every chain: [Party] {
    if is_foreground_chain(chain, jobs, waits) {
      every job in result { not chain.has(:job(job.id)) }
    }
  }

  // Nobody else is let off. Take any group that has the foreground in it, and waits for nobody
  // outside itself. While there's foreground work, each job that's outside the group is throttled.
  claim every group: Set<Party> {
    if jobs.any(job => job.priority == :foreground)
        and has_all_foreground(group, jobs)
        and is_closed(group, waits) {
      every job in jobs { group.has(:job(job.id)) or result.has(job) }
    }
  }

  foreground = foreground_of(jobs)
  if foreground.is_empty() { return [] }

  needed = follow(foreground, waits)
  prove has_all_foreground(needed, jobs)

  jobs.filter(job => not needed.has(:job(job.id)))
}

// The throttled jobs that get no turns. An outsider may depend on any wait, in ways that can't be
// seen. So while the foreground is waiting for one, a held job that anyone is waiting for has
// turns.
pub fn held(jobs: [Job], waits: [Wait]) -> List<Job> {
  claim every job in result { job.is_held and throttled(jobs, waits).has(job) }

  // If a chain leads from the foreground out of sight, no wait is for a job that has no turns.
  claim every chain: [Party] {
    if is_foreground_chain(chain, jobs, waits) and leads_outside(chain.last(), waits) {
      every job in result { not is_awaited(job, waits) }
    }
  }

  // A hold is only set aside for that. It never is if the foreground keeps to a closed group in
  // which nobody waits for an outside or unknown holder.
  claim every job in throttled(jobs, waits) {
    if job.is_held and not is_awaited(job, waits) { result.has(job) }
  }

  claim every group: Set<Party> {
    if has_all_foreground(group, jobs)
        and is_closed(group, waits)
        and (every party in group { not leads_outside(party, waits) }) {
      every job in throttled(jobs, waits) { not job.is_held or result.has(job) }
    }
  }

  on_hold = throttled(jobs, waits).filter(job => job.is_held)
  if on_hold.is_empty() or not is_foreground_behind_outsider(jobs, waits) { return on_hold }
  on_hold.filter(job => not waits.any(wait => wait.holder?.party == :job(job.id)))
}

fn is_foreground_behind_outsider(jobs: [Job], waits: [Wait]) -> Bool {
  claim every group: Set<Party> {
    if result and has_all_foreground(group, jobs) and is_closed(group, waits) {
      any party in group { leads_outside(party, waits) }
    }
  }

  delaying = follow(foreground_of(jobs), waits)
  waits.any(wait => delaying.has(wait.waiter.party()) and wait.has_outside_holder())
}

fn foreground_of(jobs: [Job]) -> List<Party> {
  jobs.filter(job => job.priority == :foreground).map(job => Party.job(job.id))
}

// For each job, the foreground jobs that are waiting for it, however indirectly. A foreground job
// is on its own list.
pub fn delayed_by_each(jobs: [Job], waits: [Wait]) -> List<List<JobId>> {
  claim result.size == jobs.size

  // No foreground job that has a chain of waits to the job is left out.
  claim every at, job in jobs {
    every urgent in jobs {
      every chain: [Party] {
        if urgent.priority == :foreground
            and chain.first() == :job(urgent.id)
            and is_chain(chain, waits)
            and chain.has(:job(job.id)) {
          result[at].has(urgent.id)
        }
      }
    }
  }

  // Nobody else is named. A group that has a named job in it, and waits for nobody outside itself,
  // always has this job in it too.
  claim every at, job in jobs {
    every id in result[at] {
      (any urgent in jobs { urgent.id == id and urgent.priority == :foreground })
        and every group: Set<Party> {
          if group.has(:job(id)) and is_closed(group, waits) { group.has(:job(job.id)) }
        }
    }
  }

  var delayed = List.filled(jobs.size, List<JobId>())
  for urgent in jobs {
    if urgent.priority != :foreground { continue }
    awaited = follow([Party.job(urgent.id)], waits)
    for at, job in jobs {
      if awaited.has(:job(job.id)) { delayed[at].push(urgent.id) }
    }
  }

  delayed
}

// The waits that hold some job up. Those that are just among outsiders are none of our business.
pub fn waits_behind(jobs: [Job], waits: [Wait]) -> List<Wait> {
  involved = follow(jobs.map(job => Party.job(job.id)), waits)
  waits.filter(wait => involved.has(wait.waiter.party()))
}

// The waits whose holders have to be known promptly: those that hold some job up, and any that may
// earn a held job its turns.
pub fn urgent_waits(jobs: [Job], waits: [Wait]) -> List<Wait> {
  behind = waits_behind(jobs, waits)
  if not (jobs.any(job => job.is_held) and is_foreground_behind_outsider(jobs, waits)) {
    return behind
  }

  behind + waits.filter(wait => wait.holder?.party is not some(:outsider(_)))
}

// These parties, and everyone at any link of a chain of waits that begins with one of them. A chain
// goes on through an outsider, who may be waiting for a job in turn.
pub fn follow(starts: [Party], waits: [Wait]) -> Set<Party> {
  claim every start in starts { result.has(start) }
  claim is_closed(result, waits)
  claim every chain: [Party] {
    if chain.size > 0 and starts.has(chain[0]) and is_chain(chain, waits) {
      every party in chain { result.has(party) }
    }
  } by {
    chain_stays_inside(chain, result, waits)
  }

  claim every group: Set<Party> {
    if starts.all(start => group.has(start)) and is_closed(group, waits) {
      every party in result { group.has(party) }
    }
  }

  found = graph.reachable(starts, party => awaited_by(party, waits))
  spec order = found.keys()
  prove is_each_awaited(order, starts, waits)

  // Each party was found by way of an earlier one, so the search never leaves a closed group.
  prove every group: Set<Party> {
    if starts.all(start => group.has(start)) and is_closed(group, waits) {
      every party in order { group.has(party) }
    }
  } by {
    // This is by induction on the order in which they were found.
    search_stays_inside(order, starts, group, waits)
  }

  found
}

fn awaited_by(party: Party, waits: [Wait]) -> List<Party> {
  waits.filter(wait => wait.waiter.party() == party).filter_map(wait => wait.holder?.party)
}

spec fn waits_for(waiter: Party, holder: Party, waits: [Wait]) -> Bool {
  any wait in waits {
    wait.waiter.party() == waiter and wait.holder is some(actor) and actor.party == holder
  }
}

spec fn is_awaited(job: Job, waits: [Wait]) -> Bool {
  any wait in waits { wait.holder is some(actor) and actor.party == :job(job.id) }
}

// It's waiting for an outsider, or has been for a while for a holder that's unknown.
spec fn leads_outside(waiter: Party?, waits: [Wait]) -> Bool {
  any wait in waits {
    waiter == wait.waiter.party()
      and if wait.holder is some(actor) { actor.party is :outsider(_) } else { wait.has_lasted }
  }
}

spec fn is_chain(chain: [Party], waits: [Wait]) -> Bool {
  every at in 1..chain.size { waits_for(chain[at - 1], chain[at], waits) }
}

spec fn is_foreground_chain(chain: [Party], jobs: [Job], waits: [Wait]) -> Bool {
  chain.size > 0
    and (any job in jobs { job.priority == :foreground and chain[0] == :job(job.id) })
    and is_chain(chain, waits)
}

spec fn has_all_foreground(group: Set<Party>, jobs: [Job]) -> Bool {
  every job in jobs {
    if job.priority == :foreground { group.has(:job(job.id)) }
  }
}

// Nobody in the group waits for anyone outside it.
spec fn is_closed(group: Set<Party>, waits: [Wait]) -> Bool {
  every wait in waits {
    if group.has(wait.waiter.party()) and wait.holder is some(holder) { group.has(holder.party) }
  }
}

proof fn chain_stays_inside(chain: [Party], group: Set<Party>, waits: [Wait]) {
  require chain.size > 0 and group.has(chain[0]), is_chain(chain, waits), is_closed(group, waits)
  claim every party in chain { group.has(party) }

  if chain.size > 1 { chain_stays_inside(chain[..chain.size - 1], group, waits) }
}

spec fn is_each_awaited(order: [Party], starts: [Party], waits: [Wait]) -> Bool {
  every at, party in order {
    starts.has(party) or any earlier in 0..at { waits_for(order[earlier], party, waits) }
  }
}

proof fn search_stays_inside(order: [Party], starts: [Party], group: Set<Party>, waits: [Wait]) {
  require is_each_awaited(order, starts, waits), is_closed(group, waits)
  require starts.all(start => group.has(start))
  claim every party in order { group.has(party) }

  if order.size > 0 {
    search_stays_inside(order[..order.size - 1], starts, group, waits)
  }
}
