// Keeps the jobs, decides at each look which of them to pause, and has the freezer do it.
import unix
import ./freezer { Freezer }
import ./jobs { Job, JobId }
import ./processes { Details, ProcessId }
import ./relief
import ./rhythm { Rhythm, Turn }
import ./waits { Tracer, Wait }

// How long the daemon may wait between two looks at /proc, with and without foreground work.
const busy_interval = 50ms
const idle_interval = 1s

pub type Throttler {
  rhythm: Rhythm,
  freezer: Freezer,
  tracer: Tracer,
  pub readonly jobs: List<Job> = [],
  pub readonly waits: List<Wait> = [],
  // This is none while there's no foreground work.
  turn: Turn? = none,
  // The jobs that have had a process that this user may not stop, such as one under sudo.
  pub readonly unstoppable: Set<JobId> = Set(),
}

pub fn Throttler.new(rhythm: Rhythm, take freezer: Freezer) -> Throttler {
  Throttler { rhythm, freezer, tracer: Tracer.new() }
}

pub fn Throttler.add(edit self, take job: Job) { @jobs.push(job) }

pub fn Throttler.remove(edit self, id: JobId) {
  @jobs.retain(job => job.id != id)
  _ = @unstoppable.swap_remove(id)
}

// Finds each job's processes, and returns the jobs that are over.
pub fn Throttler.update_jobs(edit self, everyone: [Details]) -> List<JobId> {
  var over = List<JobId>()
  for edit job in @jobs {
    if job.update(everyone) { over.push(job.id) }
  }

  over
}

pub fn Throttler.throttle(edit self, everyone: [Details], now: MonotonicTime) {
  // Only the processes of throttled background jobs are stopped, and only for foreground work.
  claim before ProcessControl.signal_exact(pid, start_time, signal) {
    if signal == :stop {
      last relief.throttled(_, _) returned chosen
        and (old @jobs).any(job => job.priority == :foreground)
        and any job in chosen {
          (old @jobs).has(job)
            and job.priority == :background
            and job.members.any(member => member.id == ProcessId { pid, start_time })
        }
    } else {
      signal == :cont and (old @freezer.stopped).has(ProcessId { pid, start_time })
    }
  }

  @waits = @tracer.trace(everyone, @jobs, now)
  @turn = if jobs.has_foreground(@jobs) { @rhythm.turn_at(now, @turn) } else { none }
  if @turn?.phase != :pause { return @freezer.thaw_all() }

  throttled = relief.throttled(@jobs, @waits)
  for denied in @freezer.freeze_only(throttled.flat_map(job => job.members)) {
    for job in throttled {
      if job.members.any(member => member.id == denied) { @unstoppable.add(job.id) }
    }
  }
}

pub fn Throttler.thaw_all(edit self) { @freezer.thaw_all() }

pub fn Throttler.time_to_next_look(self, now: MonotonicTime) -> Duration {
  if @jobs.is_empty() and @freezer.stopped.is_empty() { return forever }
  if @turn is some(turn) and now < turn.ends { return min(busy_interval, turn.ends - now) }

  // An empty job is probably over, and a caller may be waiting to hear that.
  is_busy = @turn is not none or @jobs.any(job => job.members.is_empty())
  if is_busy { busy_interval } else { idle_interval }
}
