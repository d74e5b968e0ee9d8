import exec { FakeChildren, FakeExec, Scripts }
import sim
import system { Disks, FakeDisk }
import unix { Children, FakeProcess }
import ./jobs { Priority }
import ./samples { is_frozen, jobs_of, process, tenancy }

fn disk() -> FakeDisk {
  var fake = FakeDisk.new()
  for name in ["locks", "sys/kernel/random/boot_id"] { fake.files["/proc/{name}"] = [] }
  fake
}

with Fs, Disk, Disks, FileInfo, FileControl = disk(),
  Exec, Scripts = FakeExec.new(),
  Children = FakeChildren.new(),
  Process, ProcessControl = FakeProcess {}

fn throttler_of(priorities: [Priority]) -> Throttler {
  var throttler = Throttler.new(Rhythm { pause: 400ms, run: 200ms }, Freezer.open(tenancy()))
  for job in jobs_of(priorities) {
    Process.live_pids.push(job.session)
    throttler.add(job)
  }

  throttler
}

fn Throttler.frozen_jobs(self) -> List<Int> {
  @jobs.filter(job => is_frozen(job.session)).map(job => Int(job.id))
}

fn Throttler.look(edit self, now: MonotonicTime) {
  everyone =
    @jobs.map(job => process(job.session, if is_frozen(job.session) { :stopped } else { :running }))
  @update_jobs(everyone)
  @throttle(everyone, now)
}

test "a held job runs for just as long as the foreground waits for it, even through a chain" {
  var throttler = throttler_of([:background, :background, :background, :foreground])
  for id in 1..=3 { throttler.set_hold(JobId(id), true) }
  chain = """
    1: POSIX ADVISORY WRITE 10 fe:00:1 0 EOF
    1: -> POSIX ADVISORY WRITE 40 fe:00:1 0 EOF
    2: POSIX ADVISORY WRITE 20 fe:00:2 0 EOF
    2: -> POSIX ADVISORY WRITE 10 fe:00:2 0 EOF
    """

  var now = Clock.monotonic()
  for is_waiting in [false, true, false] {
    Fs.files["/proc/locks"] = if is_waiting { copy chain.bytes } else { [] }
    for _ in 0..10 {
      now += 100ms
      throttler.look(now)
      expect throttler.frozen_jobs() == [1, 2, 3].filter(id => id == 3 or not is_waiting)
    }
  }
}

test "behind an unknown holder, an awaited held job takes the same turns as one that isn't held" {
  sim.set_max_delay(0ms)
  var throttler = throttler_of([:background, :background, :background, :foreground])
  for id in 1..=2 { throttler.set_hold(JobId(id), true) }
  Fs.files["/proc/locks"] = copy """
    1: POSIX ADVISORY WRITE 99 fe:00:1 0 EOF
    1: -> POSIX ADVISORY WRITE 40 fe:00:1 0 EOF
    2: POSIX ADVISORY WRITE 10 fe:00:2 0 EOF
    2: -> POSIX ADVISORY WRITE 98 fe:00:2 0 EOF
    """.bytes

  start = Clock.monotonic()
  for look in 0..12 {
    throttler.look(start + 100ms * look)
    expect throttler.frozen_jobs() == [1, 2, 3].filter(id => id == 2 or look % 6 < 4)
  }
}

test "a job that becomes tangled is continued at once, and is left alone for 20 looks" {
  var throttler = throttler_of([:background, :foreground])
  throttler.set_hold(JobId(1), true)
  throttler.look(Clock.monotonic())
  expect throttler.frozen_jobs() == [1]

  // Its child has left the group, and a grandchild hasn't.
  everyone = [
    process(10, :stopped),
    Details { ..process(11), parent: 10 },
    Details { ..process(12), parent: 11, group: 10, state: each(:running, :exited) },
  ]

  throttler.update_jobs(everyone)
  throttler.throttle(everyone, Clock.monotonic())
  for _ in 0..20 {
    expect throttler.freezer.stopped.is_empty() and not is_frozen(10)
    throttler.look(Clock.monotonic())
  }

  expect throttler.frozen_jobs() == [1]
}

// Jobs 1 and 2 are in the background, job 3 is in the foreground or else gone, and there's no
// job 4.
type Number = Int where 1 <= it <= 4
type Step = set_hold(Number, Bool) | toggle_foreground | pass_200ms

test "the jobs that are stopped are those that a simple model says" (steps: List<Step>) {
  sim.set_max_delay(0ms)
  var throttler = throttler_of([:background, :background, :foreground])
  urgent = throttler.jobs[2]
  var now = Clock.monotonic()
  throttler.look(now)

  var held = [false; 5], has_foreground = true, busy_ms = 0
  for step in steps {
    match step {
      :set_hold(number, is_held) if number <= 2 => {
        throttler.set_hold(JobId(number), is_held)
        held[number] = is_held
      }
      :set_hold(3, is_held) if has_foreground => {
        expect throttler.set_hold(JobId(3), is_held) fails :in_foreground(_)
      }
      :set_hold(number, is_held) => {
        expect throttler.set_hold(JobId(number), is_held) fails :no_job(_)
      }
      :toggle_foreground => {
        if has_foreground { throttler.remove(urgent.id) } else { throttler.add(urgent) }
        has_foreground = not has_foreground
        busy_ms = 0
      }
      :pass_200ms => {
        now += 200ms
        busy_ms += 200
      }
    }

    throttler.look(now)
    expect throttler.frozen_jobs()
      == [1, 2].filter(id => has_foreground and (held[id] or busy_ms % 600 < 400))
  }
}
