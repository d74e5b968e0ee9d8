// The daemon's life: it takes the folder, serves from one loop, and ends at a signal.
import error
import io
import serving
import sockets
import tasks
import unix { SignalKind }
import ./callers { CallerId, Callers }
import ./home
import ./jobs { Job, JobId }
import ./launcher { Launcher }
import ./processes
import ./protocol { Launch, Reply }
import ./status

// The time between two looks at /proc.
const look_interval = 50ms

type Daemon {
  callers: Callers,
  launcher: Launcher,
  jobs: List<Job> = [],
  // The callers that are waiting for a job to end.
  waiting: Map<JobId, CallerId> = Map(),
}

pub fn serve(folder: Path) {
  home.make_private(folder)

  // The system releases the lock however this process ends, so it's never left stale.
  _lock = io.lock("{folder}/lock", 0s) catch io.Error { reason: :busy, .. } {
    fail error.other("another daemon is using {folder.display()}")
  }

  sockets.receive_signals(SignalKind.all.filter(signal => signal.can_be_received), signals => {
    // With this, a log that nobody reads can't hold the loop up.
    _serving = serving.begin()
    var daemon = Daemon {
      launcher: Launcher.new("{folder}/logs"),
      callers: Callers.listen("{folder}/socket"),
    }

    Log.line("listening in {folder.display()}")
    daemon.run(signals)
  })
}

// Every signal that can be caught is, so that none ends the daemon before it has cleaned up.
// Ctrl-Z is ignored, since a suspended daemon would leave its jobs frozen.
table ends_daemon(signal: SignalKind) -> Bool {
  :chld or :cont or :tstp or :winch => false
  else                              => true
}

fn Daemon.run(edit self, signals: sockets.SignalQueue) {
  while not tasks.is_canceled() {
    nap = if @jobs.is_empty() { forever } else { look_interval }
    (_, signal) = tasks.race(() => @callers.wait(), () => signals.next(wait: nap))
    if signal is some(kind) and ends_daemon(kind) { return }

    var askers = List<CallerId>()
    while @callers.next_request() is some((caller, request)) {
      match request {
        :launch(launch) => @launch(caller, launch)
        :status => askers.push(caller)
      }
    }

    @update_jobs()
    for caller in askers { @callers.finish(caller, :status(status.text(@jobs))) }
  }
}

fn Daemon.launch(edit self, caller: CallerId, launch: Launch) {
  job = @launcher.start(launch) catch e { return @callers.finish(caller, :refused("{e}")) }
  Log.line("job {Int(job.id)} started in the {job.priority.name}, with pid {job.session}")
  started = Reply.started(job.id, job.session, @launcher.log_of(job.id).display())
  if launch.waits {
    @callers.send(caller, started)
    @waiting[job.id] = caller
  } else {
    @callers.finish(caller, started)
  }

  @jobs.push(job)
}

// Finds each job's processes, and drops the jobs that are over.
fn Daemon.update_jobs(edit self) {
  everyone = processes.all()
  var over = List<JobId>()
  for edit job in @jobs {
    if job.update(everyone) { over.push(job.id) }
  }

  for id in over {
    exit_code = @launcher.reap(id) else continue
    @jobs.retain(job => job.id != id)
    Log.line("job {Int(id)} ended with exit code {exit_code}")
    if @waiting.swap_remove(id) is some(caller) { @callers.finish(caller, :ended(exit_code)) }
  }
}
