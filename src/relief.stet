// Decides what each job may do, given who is waiting for whom. A need that has a lock in its way is
// a wait like any other here.
import graph
import ./jobs { Job, JobId }
import ./rhythm { Phase }
import ./waits { Party, Wait }

// What a job may do right now. Both the signals and the status go by this.
pub type Allowance =
  | free     // It's in the foreground, or there's no foreground work.
  | favored  // The foreground is waiting for it, however indirectly.
  | throttled(Share)
  | tangled(Share)  // It would be throttled, but it runs, since no order of stopping it is safe.

pub type Share = turns | no_turns

pub table stops_job(allowance: Allowance, phase: Phase) -> Bool {
  :throttled(:no_turns)            | _      => true
  :throttled(:turns)               | :pause => true
  :throttled(:turns)               | :run   => false
  :free or :favored or :tangled(_) | _      => false
}

// Each job's allowance, in the same order.
pub fn allowances(jobs: [Job], waits: [Wait]) -> List<Allowance> {
  claim result.size == jobs.size

  // Only background jobs are held back, and only for foreground work.
  claim every at, job in jobs {
    (result[at] == :free)
      == (job.priority == :foreground or jobs.all(each => each.priority == :background))
  }

  // The foreground never waits for a job that's held back, through any chain of waits.
  claim every chain: [Party] {
    if is_foreground_chain(chain, jobs, waits) {
      every at, job in jobs { not chain.has(:job(job.id)) or share_in(result[at]) is none }
    }
  }

  // Nobody else is let off. Take any group that has the foreground in it, and waits for nobody
  // outside itself. No job that's outside the group is favored.
  claim every group: Set<Party> {
    if has_all_foreground(group, jobs) and is_closed(group, waits) {
      every at, job in jobs { group.has(:job(job.id)) or result[at] != :favored }
    }
  }

  // Of those that are held back, just the tangled ones run. Only a hold takes their turns away, and
  // it does so whenever nobody is waiting for the job.
  claim every at, job in jobs {
    if share_in(result[at]) is some(share) {
      (result[at] is :tangled(_)) == job.is_tangled()
        and (job.is_held or share == :turns)
        and (not job.is_held or is_awaited(job, waits) or share == :no_turns)
    }
  }

  // If a chain leads from the foreground out of sight, no wait is for a job that has no turns.
  claim every chain: [Party] {
    if is_foreground_chain(chain, jobs, waits) and leads_outside(chain.last(), waits) {
      every at, job in jobs {
        not is_awaited(job, waits) or share_in(result[at]) != :no_turns
      }
    }
  }

  // A hold is only set aside for that. It never is if the foreground keeps to a closed group in
  // which nobody waits for an outside or unknown holder.
  claim every group: Set<Party> {
    if has_all_foreground(group, jobs)
        and is_closed(group, waits)
        and (every party in group { not leads_outside(party, waits) }) {
      every at, job in jobs { not job.is_held or share_in(result[at]) != :turns }
    }
  }

  foreground = foreground_of(jobs)
  delaying = follow(foreground, waits)
  is_behind_outsider = jobs.any(job => job.is_held) and waits_for_outsider(delaying, waits)
  jobs.map(job => {
    if foreground.is_empty() or job.priority == :foreground { return :free }
    if delaying.has(:job(job.id)) { return :favored }

    share = share_of(job, is_behind_outsider, waits)
    if job.is_tangled() { :tangled(share) } else { :throttled(share) }
  })
}

// An outsider may depend on any wait, in ways that can't be seen. So while the foreground is
// waiting for one, a held job that anyone is waiting for has turns.
fn share_of(job: Job, is_behind_outsider: Bool, waits: [Wait]) -> Share {
  if not job.is_held { return :turns }

  may_be_needed = is_behind_outsider and waits.any(wait => wait.holder?.party == :job(job.id))
  if may_be_needed { :turns } else { :no_turns }
}

fn waits_for_outsider(group: Set<Party>, waits: [Wait]) -> Bool {
  claim if result {
    any party in group { leads_outside(party, waits) }
  }

  waits.any(wait => wait.is_from(group) and wait.has_outside_holder())
}

fn foreground_of(jobs: [Job]) -> List<Party> {
  jobs.filter(job => job.priority == :foreground).map(job => Party.job(job.id))
}

// For each job, the foreground jobs that are waiting for it, however indirectly. A foreground job
// is on its own list.
pub fn delayed_by_each(jobs: [Job], waits: [Wait]) -> List<List<JobId>> {
  claim result.size == jobs.size

  // No foreground job that has a chain of waits to the job is left out.
  claim every at, job in jobs {
    every urgent in jobs {
      every chain: [Party] {
        if urgent.priority == :foreground
            and chain.first() == :job(urgent.id)
            and is_chain(chain, waits)
            and chain.has(:job(job.id)) {
          result[at].has(urgent.id)
        }
      }
    }
  }

  // Nobody else is named. A group that has a named job in it, and waits for nobody outside itself,
  // always has this job in it too.
  claim every at, job in jobs {
    every id in result[at] {
      (any urgent in jobs { urgent.id == id and urgent.priority == :foreground })
        and every group: Set<Party> {
          if group.has(:job(id)) and is_closed(group, waits) { group.has(:job(job.id)) }
        }
    }
  }

  var delayed = List.filled(jobs.size, List<JobId>())
  for urgent in jobs {
    if urgent.priority != :foreground { continue }
    awaited = follow([Party.job(urgent.id)], waits)
    for at, job in jobs {
      if awaited.has(:job(job.id)) { delayed[at].push(urgent.id) }
    }
  }

  delayed
}

// The waits that hold some job up. Those that are just among outsiders are none of our business.
pub fn waits_behind(jobs: [Job], waits: [Wait]) -> List<Wait> {
  involved = follow(jobs.map(job => Party.job(job.id)), waits)
  waits.filter(wait => wait.is_from(involved))
}

// The waits whose holders have to be known promptly: those that hold some job up, and any that may
// earn a held job its turns.
pub fn urgent_waits(jobs: [Job], waits: [Wait]) -> List<Wait> {
  behind = waits_behind(jobs, waits)
  if not (jobs.any(job => job.is_held)
      and waits_for_outsider(follow(foreground_of(jobs), waits), waits)) {
    return behind
  }

  behind + waits.filter(wait => wait.holder?.party is not some(:outsider(_)))
}

// These parties, and everyone at any link of a chain of waits that begins with one of them. A chain
// goes on through an outsider, who may be waiting for a job in turn.
pub fn follow(starts: [Party], waits: [Wait]) -> Set<Party> {
  claim every start in starts { result.has(start) }
  claim is_closed(result, waits)
  claim every chain: [Party] {
    if chain.size > 0 and starts.has(chain[0]) and is_chain(chain, waits) {
      every party in chain { result.has(party) }
    }
  } by {
    chain_stays_inside(chain, result, waits)
  }

  claim every group: Set<Party> {
    if starts.all(start => group.has(start)) and is_closed(group, waits) {
      every party in result { group.has(party) }
    }
  }

  found = graph.reachable(starts, party => awaited_by(party, waits))
  spec order = found.keys()
  prove is_each_awaited(order, starts, waits)

  // Each party was found by way of an earlier one, so the search never leaves a closed group.
  prove every group: Set<Party> {
    if starts.all(start => group.has(start)) and is_closed(group, waits) {
      every party in order { group.has(party) }
    }
  } by {
    // This is by induction on the order in which they were found.
    search_stays_inside(order, starts, group, waits)
  }

  found
}

fn awaited_by(party: Party, waits: [Wait]) -> List<Party> {
  waits.filter(wait => wait.waiter.party() == party).filter_map(wait => wait.holder?.party)
}

// This is none unless the job is held back.
spec fn share_in(allowance: Allowance) -> Share? {
  match allowance {
    :free | :favored => none
    :throttled(share) | :tangled(share) => share
  }
}

spec fn waits_for(waiter: Party, holder: Party, waits: [Wait]) -> Bool {
  any wait in waits {
    wait.waiter.party() == waiter and wait.holder is some(actor) and actor.party == holder
  }
}

spec fn is_awaited(job: Job, waits: [Wait]) -> Bool {
  any wait in waits { wait.holder is some(actor) and actor.party == :job(job.id) }
}

// It's waiting for an outsider, or has been for a while for a holder that's unknown.
spec fn leads_outside(waiter: Party?, waits: [Wait]) -> Bool {
  any wait in waits {
    waiter == wait.waiter.party()
      and if wait.holder is some(actor) { actor.party is :outsider(_) } else { wait.has_lasted }
  }
}

spec fn is_chain(chain: [Party], waits: [Wait]) -> Bool {
  every at in 1..chain.size { waits_for(chain[at - 1], chain[at], waits) }
}

spec fn is_foreground_chain(chain: [Party], jobs: [Job], waits: [Wait]) -> Bool {
  chain.size > 0
    and (any job in jobs { job.priority == :foreground and chain[0] == :job(job.id) })
    and is_chain(chain, waits)
}

spec fn has_all_foreground(group: Set<Party>, jobs: [Job]) -> Bool {
  every job in jobs {
    if job.priority == :foreground { group.has(:job(job.id)) }
  }
}

// Nobody in the group waits for anyone outside it.
spec fn is_closed(group: Set<Party>, waits: [Wait]) -> Bool {
  every wait in waits {
    if wait.waiter.party() is some(waiter) and group.has(waiter) and wait.holder is some(holder) {
      group.has(holder.party)
    }
  }
}

proof fn chain_stays_inside(chain: [Party], group: Set<Party>, waits: [Wait]) {
  require chain.size > 0 and group.has(chain[0]), is_chain(chain, waits), is_closed(group, waits)
  claim every party in chain { group.has(party) }

  if chain.size > 1 { chain_stays_inside(chain[..chain.size - 1], group, waits) }
}

spec fn is_each_awaited(order: [Party], starts: [Party], waits: [Wait]) -> Bool {
  every at, party in order {
    starts.has(party) or any earlier in 0..at { waits_for(order[earlier], party, waits) }
  }
}

proof fn search_stays_inside(order: [Party], starts: [Party], group: Set<Party>, waits: [Wait]) {
  require is_each_awaited(order, starts, waits), is_closed(group, waits)
  require starts.all(start => group.has(start))
  claim every party in order { group.has(party) }

  if order.size > 0 {
    search_stays_inside(order[..order.size - 1], starts, group, waits)
  }
}
