// Words the status: what each job is allowed to do, on whose behalf, and which waits explain that.
import printf
import shlex
import unicode
import ./deadlocks
import ./jobs { Job, JobId }
import ./locks { FileId, Kind, Lock }
import ./relief { Allowance }
import ./waits { Actor, Party, Wait }

pub fn text(jobs: [Job], waits: [Wait], unstoppable: Set<JobId>) -> Text {
  if jobs.is_empty() { return "No jobs are running.\n" }

  among_jobs = waits_to_show(jobs, waits).filter(wait => is_held_by_job(wait))
  notes = among_jobs.map(wait => describe_wait(wait)) + warnings(jobs, waits, unstoppable)
  table_text = job_table(jobs, waits)
  if notes.is_empty() { table_text } else { "{table_text}\n{notes.join("\n")}\n" }
}

// What the daemon can't put right by itself. These lines go in its log too.
pub fn warnings(jobs: [Job], waits: [Wait], unstoppable: Set<JobId>) -> List<Text> {
  var lines = List<Text>()
  for wait in waits_to_show(jobs, waits) {
    if wait.has_outside_holder() { lines.push("outside holder: {describe_wait(wait)}") }
  }

  lines.append(describe_deadlocks(relief.waits_behind(jobs, waits).filter(wait => wait.has_lasted)))
  for id in unstoppable {
    lines.push("job {Int(id)} has had a process that the daemon isn't allowed to stop")
  }

  lines
}

fn is_held_by_job(wait: Wait) -> Bool { wait.holder?.party is some(:job(_)) }

fn job_table(jobs: [Job], waits: [Wait]) -> Text {
  allowances = relief.allowances(jobs, waits)
  delayed_by_each = relief.delayed_by_each(jobs, waits)

  var rows: List<List<Text>> = [["JOB", "PID", "CLASS", "STATE", "COMMAND"]]
  for at, job in jobs {
    state = describe_state(allowances[at], job.is_held, delayed_by_each[at])
    command = job.command.map(word => shlex.quote(word)).join(" ")
    rows.push(["{Int(job.id)}", "{job.session}", "{job.priority.name}", state, command])
  }

  unicode.format_table(rows, [])
}

// The status doesn't say that a job is tangled.
fn describe_state(allowance: Allowance, is_held: Bool, delayed: [JobId]) -> Text {
  mark = if is_held { " (held)" } else { "" }
  match allowance {
    :free => "running{mark}"
    :favored => "favored for {delayed.map(id => name_of(:job(id))).join(", ")}"
    :throttled(:turns) | :tangled(:turns) => "throttled{mark}"
    :throttled(:no_turns) | :tangled(:no_turns) => "held"
  }
}

// The waits that hold some job up, with only one for each pair of parties and each kind of lock on
// a file. A guess doesn't stand in for a certainty, and each need has lines of its own.
fn waits_to_show(jobs: [Job], waits: [Wait]) -> List<Wait> {
  var seen = Set<(Party?, Party?, Kind, FileId, Bool, Text?)>()
  var shown = List<Wait>()
  for wait in relief.waits_behind(jobs, waits) {
    Wait { waiter, holder, lock, is_certain, .. } = wait
    path: Text? = if waiter is :need(_, needed) { needed } else { none }
    key = (waiter.party(), holder?.party, lock.kind, lock.file, is_certain, path)
    if seen.add(key) { shown.push(wait) }
  }

  shown
}

// A circle that may not be a deadlock says so, since the operator may kill a job because of it.
fn describe_deadlocks(waits: [Wait]) -> List<Text> {
  certain = deadlocks.find_certain(waits)
  var lines = certain.map(circle => describe_deadlock(circle, is_certain: true))
  for circle in deadlocks.find(waits) {
    if not certain.any(known => Set.of(known) == Set.of(circle)) {
      lines.push(describe_deadlock(circle, is_certain: false))
    }
  }

  lines
}

fn describe_deadlock(circle: [Party], is_certain: Bool) -> Text {
  names = circle.map(party => name_of(party)).sorted()
  verb = if not is_certain { "may be" } else if names.size == 1 { "is" } else { "are" }
  whom = if names.size == 1 { "itself" } else { "each other" }
  "deadlock: {names.join(", ")} {verb} waiting for {whom}"
}

fn name_of(party: Party) -> Text {
  match party {
    :job(id) => "job {Int(id)}"
    :outsider(pid) => "outside process {pid}"
  }
}

fn describe_wait(wait: Wait) -> Text {
  holder = wait.holder.map(actor => describe_actor(actor)) else "an unknown process"
  Lock { kind, file, .. } = wait.lock
  verb = if wait.is_certain { "waits" } else { "may be waiting" }
  request = "{verb} for {holder}: {kind.title} on inode {file.inode} of device {file.device}"
  match wait.waiter {
    :process(actor) => "{describe_actor(actor)} {request}"
    :unknown => "an unknown process {request}"
    :need(job, path) =>
      "job {Int(job)} needs {printf.replace_control_chars(path)}, held by {holder}: {kind.title}"
  }
}

fn describe_actor(actor: Actor) -> Text {
  name = printf.replace_control_chars(actor.process.name)
  match actor.party {
    :job(id) => "job {Int(id)} (pid {actor.process.id.pid}, {name})"
    :outsider(pid) => "an outside process (pid {pid}, {name})"
  }
}
