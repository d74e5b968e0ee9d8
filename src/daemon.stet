// The daemon's life: it takes the folder, serves from one loop, and ends at a signal.
import error
import io
import serving
import sockets
import tasks
import unix { SignalKind }
import ./callers { CallerId, Callers }
import ./home
import ./protocol { Request }

type Daemon { callers: Callers }

pub fn serve(folder: Path) {
  home.make_private(folder)

  // The system releases the lock however this process ends, so it's never left stale.
  _lock = io.lock("{folder}/lock", 0s) catch io.Error { reason: :busy, .. } {
    fail error.other("another daemon is using {folder.display()}")
  }

  sockets.receive_signals(SignalKind.all.filter(signal => signal.can_be_received), signals => {
    // With this, a log that nobody reads can't hold the loop up.
    _serving = serving.begin()
    var daemon = Daemon { callers: Callers.listen("{folder}/socket") }
    Log.line("listening in {folder.display()}")
    daemon.run(signals)
  })
}

// Every signal that can be caught is, so that none ends the daemon before it has cleaned up.
// Ctrl-Z is ignored, since a suspended daemon would leave its jobs frozen.
table ends_daemon(signal: SignalKind) -> Bool {
  :chld or :cont or :tstp or :winch => false
  else                              => true
}

fn Daemon.run(edit self, signals: sockets.SignalQueue) {
  while not tasks.is_canceled() {
    (_, signal) = tasks.race(() => @callers.wait(), () => signals.next())
    if signal is some(kind) and ends_daemon(kind) { return }
    while @callers.next_request() is some((caller, request)) { @handle(caller, request) }
  }
}

fn Daemon.handle(edit self, caller: CallerId, request: Request) {
  match request {
    :status => @callers.finish(caller, :status("No jobs are running.\n"))
  }
}
