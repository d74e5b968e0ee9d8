// Keeps the jobs, decides at each look which of them to pause, and has the freezer do it.
import unix
import ./freezer {
  Freezer, forgets_none, is_thawed_except, is_time_stopping, was_put_off, was_sent,
}
import ./jobs { Job, JobId }
import ./leases
import ./processes { Details, ProcessId }
import ./relief
import ./rhythm { Rhythm, Turn }
import ./waits { Tracer, Wait }

// How long the daemon may wait between two looks at /proc, with and without foreground work.
const busy_interval = 50ms
const idle_interval = 1s

pub type Throttler {
  rhythm: Rhythm,
  pub readonly freezer: Freezer,
  tracer: Tracer,
  pub readonly jobs: List<Job> = [],
  pub readonly waits: List<Wait> = [],
  // This is none while there's no foreground work.
  turn: Turn? = none,
  // The jobs that have had a process that this user may not stop, such as one under sudo.
  pub readonly unstoppable: Set<JobId> = Set(),
}

pub type HoldRefused = no_job(JobId) | in_foreground(JobId)

pub HoldRefused is Shown {
  fn text(self) -> LogLine {
    match self {
      :no_job(id) => "there's no job {Int(id)}"
      :in_foreground(id) => "job {Int(id)} is in the foreground"
    }
  }
}

pub fn Throttler.new(rhythm: Rhythm, take freezer: Freezer) -> Throttler {
  Throttler { rhythm, freezer, tracer: Tracer.new() }
}

pub fn Throttler.add(edit self, take job: Job) { @jobs.push(job) }

pub fn Throttler.remove(edit self, id: JobId) {
  @jobs.retain(job => job.id != id)
  _ = @unstoppable.swap_remove(id)
}

// Holds or releases a background job. The next look acts on it.
pub fn Throttler.set_hold(edit self, id: JobId, is_held: Bool) {
  claim if fails { identical(self, old self) }
  claim if not (old @jobs).any(job => job.id == id and job.priority == :background) { fails }
  claim if fails {
    (old @jobs).all(job => job.id != id)
      or (old @jobs).any(job => job.id == id and job.priority == :foreground)
  }

  // That job's hold is as asked. No other's changes, and the rhythm goes on.
  claim if succeeds { @jobs.any(job => job.id == id and job.is_held == is_held) }
  claim @turn == old @turn and @jobs.size == (old @jobs).size
  claim every at, job in old @jobs { job.id == id or identical(@jobs[at], job) }

  at = @jobs.find_where(job => job.id == id) else fail HoldRefused.no_job(id)
  if @jobs[at].priority == :foreground { fail HoldRefused.in_foreground(id) }
  @jobs[at].set_hold(is_held)
}

// Finds each job's processes, and returns the jobs that seem over.
pub fn Throttler.update_jobs(edit self, everyone: [Details]) -> List<Job> {
  claim @jobs.size == (old @jobs).size
  claim every at, job in @jobs { job.is_update_of((old @jobs)[at], everyone) }

  var over = List<Job>()
  for edit job in @jobs {
    if job.update(everyone) { over.push(job) }
  }

  over
}

pub fn Throttler.throttle(edit self, everyone: [Details], now: MonotonicTime) {
  // Only the processes of throttled background jobs are stopped, and only for foreground work.
  claim before ProcessControl.signal_exact(pid, start_time, signal) {
    if signal == :stop {
      last Tracer.trace(_, _, _, _) returned found
        and (old @jobs).any(job => job.priority == :foreground)
        and any job in relief.throttled(old @jobs, found) {
          (old @jobs).has(job)
            and job.priority == :background
            and job.members.any(member => member.id == ProcessId { pid, start_time })
        }
    } else {
      signal == :cont and (old @freezer.stopped).has(ProcessId { pid, start_time })
    }
  }

  // The freezer is told of every process that has exited, since one may still be a group's tie.
  claim before Freezer.freeze_only(_, _, given) {
    every process in everyone { process.state != :exited or given.has(process) }
  }

  // It goes by this look's waits, and there are turns for just as long as there's foreground work.
  claim identical(@jobs, old @jobs)
  claim if succeeds {
    last Tracer.trace(_, seen, traced, _) returned found
      and seen == everyone
      and traced == @jobs
      and found == @waits
  }

  claim if succeeds {
    if @jobs.any(job => job.priority == :foreground) {
      @turn == @rhythm.make_up_for(@freezer.time_taken, @rhythm.turn_at(now, old @turn))
    } else {
      @turn is none
    }
  }

  // A turn ends when the rhythm says, or at most twice this look's time spent stopping later.
  claim if succeeds and @turn is some(turn) {
    planned = @rhythm.turn_at(now, old @turn)
    turn.ends == planned.ends
      or (turn.phase == :pause
        and is_time_stopping(@freezer.time_taken)
        and planned.ends <= turn.ends <= planned.ends + @freezer.time_taken * 2)
  }

  // In a pause, every running process of every throttled job is stopped, unless another has to
  // stop first. None is continued. A job that's tangled is let off.
  claim if succeeds and @turn?.phase == :pause {
    every job in relief.throttled(@jobs, @waits) {
      every member in job.members {
        if member.state == :running and not job.is_tangled() {
          was_sent(member.id, :stop) or was_put_off(member)
        }
      }
    }
  }

  claim before ProcessControl.signal_exact(pid, start_time, signal) {
    if signal == :cont and Rhythm.turn_at returned Turn { phase: :pause, .. } {
      last Tracer.trace(_, _, _, _) returned found
        and not is_in(ProcessId { pid, start_time }, relief.throttled(old @jobs, found))
    }
  }

  // The same goes for a held job that gets no turns, whatever the turn.
  claim if succeeds {
    every job in relief.held(@jobs, @waits) {
      every member in job.members {
        if member.state == :running and not job.is_tangled() {
          was_sent(member.id, :stop) or was_put_off(member)
        }
      }
    }
  }

  claim before ProcessControl.signal_exact(pid, start_time, signal) {
    if signal == :cont {
      last Tracer.trace(_, _, _, _) returned found
        and not is_in(ProcessId { pid, start_time }, relief.held(old @jobs, found))
    }
  }

  // Anything else that was stopped is continued at this look. So that happens as soon as its job is
  // favored, its turn has come and it isn't held, or the foreground work is over.
  claim if succeeds {
    every id in old @freezer.stopped {
      was_sent(id, :cont)
        or (@turn?.phase == :pause and is_in(id, relief.throttled(@jobs, @waits)))
        or is_in(id, relief.held(@jobs, @waits))
    }
  }

  // Outside a pause, only held jobs are left stopped, and with no foreground work, nothing is.
  claim if succeeds and @turn?.phase != :pause {
    every id in @freezer.stopped { is_in(id, relief.held(@jobs, @waits)) }
  }

  claim if succeeds and @turn is none { @freezer.stopped.is_empty() }

  claim is_thawed_except(@freezer.stopped)
  claim forgets_none(old @freezer.stopped, @freezer.stopped)

  @waits = @tracer.trace(everyone, @jobs, now)
  @turn = if jobs.has_foreground(@jobs) { @rhythm.turn_at(now, @turn) } else { none }
  if @turn is none { return @freezer.thaw_all() }

  paused = @paused_jobs()
  wanted = paused.flat_map(job => job.members)
  prove every job in paused {
    every member in job.members { wanted.has(member) }
  }

  prove if @turn?.phase != :pause {
    every member in wanted { is_in(member.id, relief.held(@jobs, @waits)) }
  }

  exited = everyone.filter(process => process.state == :exited)
  for denied in @freezer.freeze_only(wanted, exited) {
    for job in paused {
      if job.members.any(member => member.id == denied) { @unstoppable.add(job.id) }
    }
  }

  @turn = @turn.map(turn => @rhythm.make_up_for(@freezer.time_taken, turn))
}

// A job may have become tangled just as it was being stopped, and is then continued at once.
fn Throttler.paused_jobs(self) -> List<Job> {
  due = if @turn?.phase == :pause {
    relief.throttled(@jobs, @waits)
  } else {
    relief.held(@jobs, @waits)
  }

  due.filter(job => not job.is_tangled())
}

// Whether a job that's meant to be stopped may have started a process that the last look missed.
pub fn Throttler.may_be_outrun(self) -> Bool {
  @jobs.any(job => job.is_in_flux) and @paused_jobs().any(job => job.is_in_flux)
}

// It's in one of these jobs, and that can be stopped safely.
spec fn is_in(id: ProcessId, group: [Job]) -> Bool {
  any job in group {
    not job.is_tangled() and any member in job.members { member.id == id }
  }
}

pub fn Throttler.thaw_all(edit self) {
  claim every id in old @freezer.stopped { was_sent(id, :cont) }

  @freezer.thaw_all()
}

// Continues the jobs that starting a program may have to wait for. The next look stops them again.
pub fn Throttler.thaw_for_launch(edit self) {
  thawed = leases.jobs_to_thaw(@jobs, Set.of(@freezer.stopped))
  @freezer.thaw(Set.of(thawed.flat_map(job => job.members).map(member => member.id)))
}

pub fn Throttler.time_to_next_look(self, now: MonotonicTime) -> Duration {
  // The daemon doesn't sleep through the end of a turn, or for long while anything is stopped.
  claim if @turn is some(turn) and not @jobs.is_empty() {
    result <= 50ms and (now >= turn.ends or result <= turn.ends - now)
  }

  claim if not @jobs.is_empty() or not @freezer.stopped.is_empty() { result <= 1s }

  if @jobs.is_empty() and @freezer.stopped.is_empty() { return forever }
  if @turn is some(turn) and now < turn.ends { return min(busy_interval, turn.ends - now) }

  // An empty job is probably over, and a caller may be waiting to hear that.
  is_busy = @turn is not none or @jobs.any(job => job.members.is_empty())
  if is_busy { busy_interval } else { idle_interval }
}
