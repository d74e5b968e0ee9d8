// Words the status: what each job is allowed to do, on whose behalf, and which waits explain that.
import printf
import shlex
import unicode
import ./jobs { Job, JobId }
import ./locks { Lock }
import ./relief
import ./waits { Actor, Party, Wait }

pub fn text(jobs: [Job], waits: [Wait], unstoppable: Set<JobId>) -> Text {
  if jobs.is_empty() { return "No jobs are running.\n" }

  var notes = waits_to_show(jobs, waits).map(wait => describe_wait(wait))
  for id in unstoppable {
    notes.push("job {Int(id)} has had a process that the daemon isn't allowed to stop")
  }

  table_text = job_table(jobs, waits)
  if notes.is_empty() { table_text } else { "{table_text}\n{notes.join("\n")}\n" }
}

fn job_table(jobs: [Job], waits: [Wait]) -> Text {
  throttled = Set.of(relief.throttled(jobs, waits).map(job => job.id))
  chains = jobs
    .filter(job => job.priority == :foreground)
    .map(job => (job.id, relief.follow([Party.job(job.id)], waits)))

  var rows: List<List<Text>> = [["JOB", "PID", "CLASS", "STATE", "COMMAND"]]
  for job in jobs {
    delayed =
      chains.filter(((_, chain)) => chain.has(:job(job.id))).map(((id, _)) => "job {Int(id)}")
    state: Text = if throttled.has(job.id) {
      "throttled"
    } else if job.priority == :background and not delayed.is_empty() {
      "favored for {delayed.join(", ")}"
    } else {
      "running"
    }

    command = job.command.map(word => shlex.quote(word)).join(" ")
    rows.push(["{Int(job.id)}", "{job.session}", "{job.priority.name}", state, command])
  }

  unicode.format_table(rows, [])
}

// The waits that hold a job up, with one for each pair of parties and each lock.
fn waits_to_show(jobs: [Job], waits: [Wait]) -> List<Wait> {
  involved = relief.follow(jobs.map(job => Party.job(job.id)), waits)
  var seen = Set<(Party, Party?, Lock)>()
  var shown = List<Wait>()
  for wait in waits {
    if involved.has(wait.waiter.party)
        and seen.add((wait.waiter.party, wait.holder?.party, wait.lock)) {
      shown.push(wait)
    }
  }

  shown
}

fn describe_wait(wait: Wait) -> Text {
  holder = wait.holder.map(actor => describe_actor(actor)) else "an unknown process"
  Lock { kind, file, .. } = wait.lock
  "{describe_actor(wait.waiter)} waits for {holder}: {kind.title} on inode {file.inode} of device {file.device}"
}

fn describe_actor(actor: Actor) -> Text {
  name = printf.replace_control_chars(actor.process.name)
  match actor.party {
    :job(id) => "job {Int(id)} (pid {actor.process.id.pid}, {name})"
    :outsider(pid) => "an outside process (pid {pid}, {name})"
  }
}
