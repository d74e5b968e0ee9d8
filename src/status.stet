// Words the status.
import shlex
import unicode
import ./jobs { Job, JobId, has_foreground }

pub fn text(all: [Job], unstoppable: Set<JobId>) -> Text {
  if all.is_empty() { return "No jobs are running.\n" }

  var rows: List<List<Text>> = [["JOB", "PID", "CLASS", "STATE", "COMMAND"]]
  for job in all {
    state = if job.priority == :background and has_foreground(all) {
      "throttled"
    } else {
      "running"
    }

    command = job.command.map(word => shlex.quote(word)).join(" ")
    rows.push(["{Int(job.id)}", "{job.session}", "{job.priority.name}", state, command])
  }

  var output = unicode.format_table(rows, [])
  for id in unstoppable {
    output.add("job {Int(id)} has had a process that the daemon isn't allowed to stop\n")
  }

  output
}
