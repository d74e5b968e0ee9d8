// Words the status.
import shlex
import unicode
import ./jobs { Job }

pub fn text(jobs: [Job]) -> Text {
  if jobs.is_empty() { return "No jobs are running.\n" }

  var rows: List<List<Text>> = [["JOB", "PID", "CLASS", "COMMAND"]]
  for job in jobs {
    command = job.command.map(word => shlex.quote(word)).join(" ")
    rows.push(["{Int(job.id)}", "{job.session}", "{job.priority.name}", command])
  }

  unicode.format_table(rows, [])
}
