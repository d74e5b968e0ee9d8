// The daemon's end of the socket. It turns connections into requests, and never waits for a caller.
import conns { Conns }
import json
import net
import ./protocol { Reply, Request }

pub type CallerId = distinct Int

pub type Callers {
  listener: net.Conn,
  connections: Conns<CallerId>,
  // What has come so far from each caller whose request isn't complete.
  unfinished: Map<CallerId, List<u8>> = Map(),
  count: Int = 0,
}
  // Only a caller in `unfinished` can make a request, and the only way in is through the check.
  claim every method {
    every caller, _ in @unfinished { (old @unfinished).has(caller) or was_admitted(caller) }
  }

spec fn was_admitted(caller: CallerId) -> Bool {
  any Conns<CallerId>.add(_, key, _) returned true { key == caller }
}

pub fn Callers.listen(socket: Path) -> Callers {
  claim if succeeds { result.unfinished.is_empty() }

  // There's no idle timeout, since a caller may wait for a job, or be a throttled job itself.
  limits = conns.Limits {
    max_unsent_bytes: 1 << 20,
    max_connections: 4096,
    idle_timeout: forever,
    write_timeout: 1m,
  }

  Callers { listener: net.listen_at(socket), connections: Conns<CallerId>.new(limits) }
}

// Moves bytes until there's something for `next_request`, or the task is canceled.
pub fn Callers.wait(edit self) { @connections.wait_and_accept([@listener.id()]) }

pub fn Callers.next_request(edit self) -> (CallerId, Request)? {
  claim if result is some((caller, _)) { (old @unfinished).has(caller) or was_admitted(caller) }

  while @connections.next() is some(event) {
    match take event {
      :accepted(connection, _) => @admit(take connection)
      :data(caller, bytes) => if @receive(caller, bytes) is some(request) {
        return (caller, request)
      }
      :read_closed(caller) => @connections.close(caller)
      :closed(caller, _) => { _ = @unfinished.swap_remove(caller) }
      :writable(_) => {}
    }
  }

  none
}

// A caller that has gone just misses the reply.
pub fn Callers.send(edit self, caller: CallerId, reply: Reply) {
  _ = @connections.send(caller, "{json.encode(reply)}\n")
}

// Sends the last reply, and hangs up.
pub fn Callers.finish(edit self, caller: CallerId, reply: Reply) {
  _ = @unfinished.swap_remove(caller)
  @send(caller, reply)
  @connections.close(caller)
}

// Anyone else is dropped before a byte is read, so that they can't use up the connections either.
fn Callers.admit(edit self, take connection: net.Conn) {
  claim before Conns<CallerId>.add(_, _, added) { protocol.has_passed_check(added) }
  claim not protocol.is_own_user returned true or Conns<CallerId>.add called

  if not protocol.is_own_user(connection) { return Log.line("refused a call from another user") }

  @count += 1
  caller = CallerId(@count)
  if @connections.add(caller, take connection) { @unfinished[caller] = [] }
}

// Returns the caller's request once its line is complete.
fn Callers.receive(edit self, caller: CallerId, bytes: [u8]) -> Request? {
  edit line = try @unfinished.get(caller)
  (part, after_line) = bytes.cut('\n')
  line.extend(part)
  if line.size > protocol.max_request_bytes {
    @finish(caller, :refused("the request is too long"))
    return none
  }

  if after_line is none { return none }

  whole = try @unfinished.swap_remove(caller)
  json.decode<Request>(whole) catch e {
    @finish(caller, :refused("the request is malformed: {e}"))
    return none
  }
}
