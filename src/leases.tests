import file_details
import system { FakeDisk }
import ./samples { jobs_of, process }

with Fs, Disk, FileInfo, FileControl = FakeDisk.new()

type Holding = no_lock | flock | leased_data | leased_program

fn give(pid: Int, holding: Holding) {
  if holding == :no_lock { return }

  kind = if holding == :flock { "FLOCK" } else { "LEASE" }
  info = "ino:\t{pid}\nlock:\t1: {kind} ACTIVE WRITE {pid} fe:00:{pid} 0 EOF\n"
  Fs.files["/proc/{pid}/fdinfo/3"] = info.into_bytes()
  Fs.files["/proc/{pid}/fd/3"] = []
  file_details.chmod("/proc/{pid}/fd/3", if holding == :leased_data { 0o644 } else { 0o700 })
}

// Job 1 is held and stopped, and job 2 is throttled.
fn thawed(held: Holding, other: Holding, is_pause: Bool) -> List<Int> {
  give(10, held)
  give(20, other)
  everyone = [process(10), process(20)]
  var all = jobs_of([:background, :background])
  for edit job in all { job.update(everyone) }
  all[0].set_hold(true)

  stopped = everyone.map(each => each.id).filter(id => is_pause or id.pid == 10)
  jobs_to_thaw(all, Set.of(stopped)).map(job => Int(job.id))
}

test "a held job is thawed just if it has a lock, and some job has a lease on a program" {
  (held, other) = (each(Holding.all), each(Holding.all))
  expect thawed(held, other, is_pause: each(false, true)).has(1)
    == (held == :leased_program or (held != :no_lock and other == :leased_program))
}

test "any other job is thawed just if a stopped process has any lease" {
  (held, other) = (each(Holding.all), each(Holding.all))
  expect thawed(held, other, is_pause: true).has(2)
    == [held, other].any(holding => holding is :leased_data | :leased_program)
}

test "a lease counts even if its holder was left running, as a traced one is" {
  give(11, :leased_program)
  var all = jobs_of([:background])
  all[0].update([process(10), process(11)])
  expect jobs_to_thaw(all, Set.of([process(10).id])).size == 1
}

// Of a job's two processes, the second has the lock, and `stopped` is how many have been stopped.
data Sample { holding: Holding, is_held: Bool, stopped: Count }
type Count = Int where 0 <= it <= 2

test "the jobs that are thawed are those that a simple model says" (samples: [Sample; 3]) {
  var all = jobs_of([:background, :background, :background])
  var stopped = Set<ProcessId>()
  for at, edit job in all {
    members = [process(job.session), process(job.session + 1)]
    job.update(members)
    job.set_hold(samples[at].is_held)
    give(job.session + 1, samples[at].holding)
    for member in members[..samples[at].stopped] { stopped.add(member.id) }
  }

  has_program = samples.any(each => each.holding == :leased_program)
  has_stopped_lease =
    samples.any(each => each.stopped > 0 and each.holding is :leased_data | :leased_program)
  found = jobs_to_thaw(all, stopped).map(job => Int(job.id))
  for at, Sample { holding, is_held, stopped: count } in samples {
    expect found.has(at + 1)
      == (count > 0
        and if is_held { has_program and holding != :no_lock } else { has_stopped_lease })
  }
}
