import net
import sockets { Credentials }
import tasks
import unix
import server/scenarios { main_host }

// Sends a request from a caller whom the kernel describes in this way.
fn is_served(identity: Sockets.peer_credentials) -> Bool {
  main_host().run_function(() => {
    var callers = Callers.listen("socket") catch e { panic("{e}") }
    Sockets.peer_credentials.answer_next(identity)
    caller = net.connect_at("socket") catch e { panic("{e}") }
    _ = Net.write(caller, "\"status\"\n")
    for _ in 0..3 {
      tasks.limit_waits(1s, () => callers.wait())
      if callers.next_request() is not none { return true }
    }

    false
  })
}

test "only the daemon's own user is served" with scenarios {
  scenarios.run(() => 0, autostart: false, () => {
    own_user = main_host().run_function(() => Process.user())
    expect is_served(:known(Credentials { process: 7, user: own_user, group: 5 }))
    expect not is_served(:known(Credentials { process: 7, user: own_user + 1, group: 0 }))
    expect not is_served(:unknown)
  })
}
