// What a client and the daemon say to each other. A client sends one request as a line of JSON, and
// then reads replies, a line each, until the daemon hangs up.
import json { Json }
import net
import sockets
import unix
import ./inheritance { Inheritance }
import ./jobs { JobId, Priority }
import ./needs { Need }

// Linux allows a command 6 MB of arguments and variables, and JSON may take six bytes for each.
pub const max_request_bytes = 40 << 20

pub type Request = launch(Launch) | set_hold(Hold) | status
pub type CommandLine = List<Text> where it.size > 0

// With `waits`, the daemon stays on the line until the job has ended.
pub data Launch {
  priority: Priority,
  command: CommandLine,
  needs: List<Need> = [],
  folder: Text,
  variables: Map<Text, Text>,
  inheritance: Inheritance,
  waits: Bool,
}

// Without `is_held`, it's a release.
pub data Hold { id: JobId, is_held: Bool }

pub type Reply =
  | started(id: JobId, pid: Int, log: Text)
  | ended(exit_code: u8)
  | hold_set(Hold)
  | status(Text)
  | refused(Text)

pub Request is Json
pub Reply is Json

// Asks the kernel who is at the other end. Both ends check, since a client has to trust the daemon
// with its command.
pub fn is_own_user(connection: net.Conn) -> Bool {
  claim any Sockets.peer_credentials(asked) returned answer {
    asked.id() == connection.id()
      and result == (answer is :known(peer) and Process.user returned peer.user)
  }

  Sockets.peer_credentials(connection) is :known(peer) and peer.user == Process.user()
}

pub spec fn has_passed_check(connection: net.Conn) -> Bool {
  last is_own_user(checked) returned true and checked.id() == connection.id()
}
