// The commands that call the daemon.
import error
import io
import json
import net
import streams
import system
import ./inheritance { Inheritance }
import ./jobs { JobId, Priority }
import ./needs { Need }
import ./protocol { CommandLine, Hold, Launch, Reply, Request }

// It's kept as text, since a number that's too large for an Int is still no usage error.
pub type JobNumber = Text
  where it.size > 0 and it.bytes.all(byte => byte.is_digit()), "has to be a whole number"

// Has the command run as it would here: in this folder, with these variables, this umask and
// these limits.
pub fn launch(
  folder: Path,
  priority: Priority,
  command: CommandLine,
  needs: List<Need>,
  waits: Bool,
) -> u8 {
  :ok(here) = Disk.real_path(".") else fail error.other("the working folder can't be found")
  var variables = Map<Text, Text>()
  for name in Env.names() {
    if Env.get_any(name) is some(value) { variables[name] = "{value}" }
  }

  inheritance = Inheritance.own()
  job = Launch { priority, command, needs, folder: here, variables, inheritance, waits }
  call(folder, :launch(job))
}

pub fn set_hold(folder: Path, job: JobNumber, is_held: Bool) -> u8 {
  number = job.to_int() else fail error.other(system.unquoted_line("there's no job {job}"))
  call(folder, :set_hold(Hold { id: JobId(number), is_held }))
}

// Sends the request, prints the replies, and returns the exit code.
pub fn call(folder: Path, request: Request) -> u8 {
  // A request has the caller's variables in it, so another user's daemon mustn't get it.
  claim before net.Conn.add(peer, _) { protocol.has_passed_check(peer) }
  claim never uses network except [
    net.connect_at,
    protocol.is_own_user,
    net.Conn.add,
    net.Conn.next_line,
  ]

  daemon = net.connect_at("{folder}/socket") catch e {
    fail error.other("can't reach the daemon, which `throttle serve` starts: {e}")
  }

  if not protocol.is_own_user(daemon) { fail error.other("the daemon belongs to another user") }

  daemon.add("{json.encode(request)}\n")
  var lines = streams.LineReader.new(system.no_limit)
  while daemon.next_line(edit lines) {
    match json.decode<Reply>(lines.line()) {
      :started(id, pid, log) => {
        io.write_stdout("job {Int(id)} has pid {pid}, and writes to {log}\n")
        if request is :launch(Launch { waits: false, .. }) { return 0 }
      }
      :ended(exit_code) => return exit_code
      :hold_set(Hold { id, is_held }) => {
        io.write_stdout("job {Int(id)} is {if is_held { "held" } else { "released" }}\n")
        return 0
      }
      :status(text) => {
        io.write_stdout(text)
        return 0
      }
      :refused(reason) => fail error.other(system.unquoted_line(reason))
    }
  }

  fail error.other("the daemon hung up")
}
