// Who is waiting for whom, and for which lock.
import ./jobs { JobId }
import ./locks { Lock }
import ./processes { Details }

// A job waits and holds as a whole, since its holder is often just waiting for a child to finish.
pub type Party = job(JobId) | outsider(pid: Int)

pub data Actor { party: Party, process: Details }

// A process has really asked for the lock. A job that needs the file only counts as waiting. A
// request is `unknown` if whoever made it can't be found, as with an outsider's for an OFD lock.
pub type Waiter = process(Actor) | need(job: JobId, path: Text) | unknown

pub fn Waiter.party(self) -> Party? {
  claim if self is :process(actor) { result == actor.party }
  claim if self is :need(job, _) { result == :job(job) }
  claim if self is :unknown { result is none }

  match self {
    :process(actor) => actor.party
    :need(job, _) => :job(job)
    :unknown => none
  }
}

// `lock` is the one that's held, and `holder` is none if its owner can't be found. A lock that
// several parties share has a Wait for each of them. One that isn't certain is a guess at which OFD
// request is whose.
pub data Wait {
  waiter: Waiter,
  holder: Actor?,
  lock: Lock,
  is_certain: Bool = true,
  // Whether it has gone on for as long as a wait is remembered. Two such waits really did overlap,
  // where a newer one may have begun after the other had ended.
  has_lasted: Bool = true,
}

// No group has an unknown waiter in it, so no chain leads on through one.
pub fn Wait.is_from(self, group: Set<Party>) -> Bool {
  @waiter.party() is some(party) and group.has(party)
}

// A lock that changes hands during a look seems to have no holder, so that only counts if it lasts.
pub fn Wait.has_outside_holder(self) -> Bool {
  if @holder is some(holder) { holder.party is :outsider(_) } else { @has_lasted }
}
