// The commands that call the daemon.
import error
import io
import json
import net
import streams
import system
import ./protocol { Reply, Request }

// Sends the request, prints the replies, and returns the exit code.
pub fn call(folder: Path, request: Request) -> u8 {
  daemon = net.connect_at("{folder}/socket") catch e {
    fail error.other("can't reach the daemon, which `throttle serve` starts: {e}")
  }

  if not protocol.is_own_user(daemon) { fail error.other("the daemon belongs to another user") }

  daemon.add("{json.encode(request)}\n")
  var lines = streams.LineReader.new(system.no_limit)
  while daemon.next_line(edit lines) {
    match json.decode<Reply>(lines.line()) {
      :status(text) => {
        io.write_stdout(text)
        return 0
      }
      :refused(reason) => fail error.other(system.unquoted_line(reason))
    }
  }

  fail error.other("the daemon hung up")
}
