// Keeps the jobs, decides at each look which of them to stop, and has the freezer do it.
import unix
import ./detector { Detector }
import ./freezer {
  Freezer, forgets_none, is_thawed_except, is_time_stopping, was_put_off, was_sent,
}
import ./jobs { Job, JobId }
import ./leases
import ./processes { Details, ProcessId }
import ./relief { Allowance }
import ./rhythm { Phase, Rhythm, Turn }
import ./waits { Wait }

// How long the daemon may wait between two looks at /proc, with and without foreground work.
const busy_interval = 50ms
const idle_interval = 1s

pub type Throttler {
  rhythm: Rhythm,
  pub readonly freezer: Freezer,
  detector: Detector,
  pub readonly jobs: List<Job> = [],
  pub readonly waits: List<Wait> = [],
  // This is none while there's no foreground work.
  turn: Turn? = none,
  // The jobs that have had a process that this user may not stop, such as one under sudo.
  pub readonly unstoppable: Set<JobId> = Set(),
}

pub type HoldRefused = no_job(JobId) | in_foreground(JobId)

pub HoldRefused is Shown {
  fn text(self) -> LogLine {
    match self {
      :no_job(id) => "there's no job {Int(id)}"
      :in_foreground(id) => "job {Int(id)} is in the foreground"
    }
  }
}

pub fn Throttler.new(rhythm: Rhythm, take freezer: Freezer) -> Throttler {
  Throttler { rhythm, freezer, detector: Detector.new() }
}

pub fn Throttler.add(edit self, take job: Job) { @jobs.push(job) }

pub fn Throttler.remove(edit self, id: JobId) {
  @jobs.retain(job => job.id != id)
  _ = @unstoppable.swap_remove(id)
}

// Holds or releases a background job. The next look acts on it.
pub fn Throttler.set_hold(edit self, id: JobId, is_held: Bool) {
  claim if fails { identical(self, old self) }
  claim if not (old @jobs).any(job => job.id == id and job.priority == :background) { fails }
  claim if fails {
    (old @jobs).all(job => job.id != id)
      or (old @jobs).any(job => job.id == id and job.priority == :foreground)
  }

  // That job's hold is as asked. No other's changes, and the rhythm goes on.
  claim if succeeds { @jobs.any(job => job.id == id and job.is_held == is_held) }
  claim @turn == old @turn and @jobs.size == (old @jobs).size
  claim every at, job in old @jobs { job.id == id or identical(@jobs[at], job) }

  at = @jobs.find_where(job => job.id == id) else fail HoldRefused.no_job(id)
  if @jobs[at].priority == :foreground { fail HoldRefused.in_foreground(id) }
  @jobs[at].set_hold(is_held)
}

// Finds each job's processes.
pub fn Throttler.update_jobs(edit self, everyone: [Details]) {
  claim @jobs.size == (old @jobs).size
  claim every at, job in @jobs { job.is_update_of((old @jobs)[at], everyone) }

  for edit job in @jobs { job.update(everyone) }
}

pub fn Throttler.throttle(edit self, everyone: [Details], now: MonotonicTime) {
  spec planned = (old @rhythm).turn_at(now, old @turn)

  // What it goes by: the jobs as they are, and this look's waits. The freezer only hears of
  // processes that are due, and of all that have exited, since one may still be a group's tie.
  claim identical(@jobs, old @jobs)
  claim if succeeds {
    last Detector.find_waits(_, seen, listed, _) returned found
      and seen == everyone
      and listed == @jobs
      and found == @waits
  }

  claim before Freezer.freeze_only(_, live, exited) {
    (every process in everyone { process.state != :exited or exited.has(process) })
      and (every process in exited { process.state == :exited and everyone.has(process) })
      and last Detector.find_waits(_, _, _, _) returned found
      and every process in live {
        is_due(process.id, old @jobs, relief.allowances(old @jobs, found), planned.phase)
      }
  }

  // Which signals may go: a stop to a process that's due for one, and a continue to any other that
  // it had stopped.
  claim before ProcessControl.signal_exact(pid, start_time, signal) {
    id = ProcessId { pid, start_time }
    last Detector.find_waits(_, _, _, _) returned found
      and if is_due(id, old @jobs, relief.allowances(old @jobs, found), planned.phase) {
        signal == :stop
      } else {
        signal == :cont and (old @freezer.stopped).has(id)
      }
  }

  // Which signals must go: each running process that's due is stopped, unless it has to wait. No
  // other stays on the list of stopped ones, and none leaves that without being continued.
  claim if succeeds and @jobs.any(job => job.priority == :foreground) {
    every at, job in @jobs {
      every member in job.members {
        if is_kept_still(relief.allowances(@jobs, @waits)[at], planned.phase)
            and member.state == :running {
          was_sent(member.id, :stop)
            or any Freezer.freeze_only(_, live, exited) returned _ {
              was_put_off(member, live, exited)
            }
        }
      }
    }
  }

  claim if succeeds {
    every id in @freezer.stopped {
      is_due(id, @jobs, relief.allowances(@jobs, @waits), planned.phase)
    }
  }

  claim forgets_none(old @freezer.stopped, @freezer.stopped)
  claim is_thawed_except(@freezer.stopped)

  // The harm that those rule out, whatever the allowances say: foreground work is never stopped,
  // and nothing is stopped without any.
  claim before ProcessControl.signal_exact(pid, start_time, signal) {
    if signal == :stop {
      (old @jobs).any(job => job.priority == :foreground) and any job in old @jobs {
        job.priority == :background
          and job.members.any(member => member.id == ProcessId { pid, start_time })
      }
    }
  }

  claim if succeeds and @turn is none { @freezer.stopped.is_empty() }

  // The rhythm: there are turns for just as long as there's foreground work. One ends as planned,
  // or at most twice this look's time spent stopping later.
  claim if succeeds {
    if @jobs.any(job => job.priority == :foreground) {
      @turn == @rhythm.make_up_for(@freezer.time_taken, planned)
    } else {
      @turn is none
    }
  }

  claim if succeeds and @turn is some(turn) {
    turn.ends == planned.ends
      or (turn.phase == :pause
        and is_time_stopping(@freezer.time_taken)
        and planned.ends <= turn.ends <= planned.ends + @freezer.time_taken * 2)
  }

  @waits = @detector.find_waits(everyone, @jobs, now)
  @turn = if jobs.has_foreground(@jobs) { @rhythm.turn_at(now, @turn) } else { none }
  turn = @turn else return @freezer.thaw_all()

  allowances = relief.allowances(@jobs, @waits)
  due = jobs_to_stop(@jobs, allowances, turn.phase)
  wanted = due.flat_map(job => job.members)
  prove every job in due {
    every member in job.members { wanted.has(member) }
  }

  prove every member in wanted { is_due(member.id, @jobs, allowances, turn.phase) }
  prove every at, job in @jobs {
    if is_kept_still(allowances[at], turn.phase) {
      job.priority == :background and every member in job.members { wanted.has(member) }
    }
  }

  exited = everyone.filter(process => process.state == :exited)
  for denied in @freezer.freeze_only(wanted, exited) {
    for job in due {
      if job.members.any(member => member.id == denied) { @unstoppable.add(job.id) }
    }
  }

  @turn = @rhythm.make_up_for(@freezer.time_taken, turn)
}

// A job with no turns is stopped throughout, and one with turns during a pause.
spec fn is_kept_still(allowance: Allowance, phase: Phase) -> Bool {
  allowance is :throttled(share) and (share == :no_turns or phase == :pause)
}

// The process is in a job that has to be stopped in this phase.
spec fn is_due(id: ProcessId, all: [Job], allowances: [Allowance], phase: Phase) -> Bool {
  any at, job in all {
    allowances.get(at) is some(allowance)
      and is_kept_still(allowance, phase)
      and any member in job.members { member.id == id }
  }
}

fn jobs_to_stop(all: [Job], allowances: [Allowance], phase: Phase) -> List<Job> {
  require allowances.size == all.size
  claim every at, job in all { not is_kept_still(allowances[at], phase) or result.has(job) }
  claim every job in result {
    any at, each in all { each == job and is_kept_still(allowances[at], phase) }
  }

  var due = List<Job>()
  for at, job in all {
    if relief.stops_job(allowances[at], phase) { due.push(job) }
  }

  due
}

// Whether a job that's meant to be stopped may have started a process that the last look missed.
pub fn Throttler.may_be_outrun(self) -> Bool {
  @turn is some(turn)
    and @jobs.any(job => job.is_in_flux)
    and jobs_to_stop(@jobs, relief.allowances(@jobs, @waits), turn.phase).any(job => job.is_in_flux)
}

pub fn Throttler.thaw_all(edit self) {
  claim every id in old @freezer.stopped { was_sent(id, :cont) }

  @freezer.thaw_all()
}

// Continues the jobs that starting a program may have to wait for. The next look stops them again.
pub fn Throttler.thaw_for_launch(edit self) {
  thawed = leases.jobs_to_thaw(@jobs, Set.of(@freezer.stopped))
  @freezer.thaw(Set.of(thawed.flat_map(job => job.members).map(member => member.id)))
}

pub fn Throttler.time_to_next_look(self, now: MonotonicTime) -> Duration {
  // The daemon doesn't sleep through the end of a turn, or for long while anything is stopped.
  claim if @turn is some(turn) and not @jobs.is_empty() {
    result <= 50ms and (now >= turn.ends or result <= turn.ends - now)
  }

  claim if not @jobs.is_empty() or not @freezer.stopped.is_empty() { result <= 1s }

  if @jobs.is_empty() and @freezer.stopped.is_empty() { return forever }
  if @turn is some(turn) and now < turn.ends { return min(busy_interval, turn.ends - now) }

  // An empty job is probably over, and a caller may be waiting to hear that.
  is_busy = @turn is not none or @jobs.any(job => job.members.is_empty())
  if is_busy { busy_interval } else { idle_interval }
}
