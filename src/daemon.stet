// The daemon's life: it takes the folder, serves from one loop, and thaws its jobs at the end.
import error
import io
import serving
import sockets
import system
import tasks
import unix { SignalKind }
import ./callers { CallerId, Callers }
import ./freezer { Freezer, forgets_none, is_thawed_except, sends_no_stop, was_sent }
import ./home { Tenancy }
import ./jobs { Job, JobId }
import ./launcher { Launcher }
import ./processes { ProcessId, Scanner }
import ./protocol { Hold, Launch, Reply }
import ./rhythm { Rhythm }
import ./status
import ./throttler { Throttler }
import ./warnings { Warnings }

// By the time that a stop is sent, the process may have started another or changed its group. So a
// look is repeated at once while that may have happened, within both of these limits.
const max_repeated_looks = 20
const max_time_repeating = 10ms

type Daemon {
  throttler: Throttler,
  scanner: Scanner,
  launcher: Launcher,
  callers: Callers,
  warnings: Warnings,
  // The callers that are waiting for a job to end.
  waiting: Map<JobId, CallerId> = Map(),
}

// The requests that are answered after a round's look, which may find that a job has ended.
data Deferred { holds: List<(CallerId, Hold)> = [], askers: List<CallerId> = [] }

pub fn serve(folder: Path, rhythm: Rhythm) {
  home.make_private(folder)

  // The system releases the lock however this process ends, so it's never left stale.
  lock = io.lock("{folder}/lock", 0s) catch io.Error { reason: :busy, .. } {
    fail error.other("another daemon is using {folder.display()}")
  }

  tenancy = Tenancy.of(folder, lock)
  sockets.receive_signals(SignalKind.all.filter(signal => signal.can_be_received), signals => {
    // With this, a log that nobody reads can't hold the loop up while jobs are stopped.
    _serving = serving.begin()
    run_or_recover(tenancy, rhythm, signals)
  })
}

// A panic loses what the loop knew, so its jobs are thawed from the record. That also gives a last
// thaw that failed a second try.
fn run_or_recover(tenancy: Tenancy, rhythm: Rhythm, signals: sockets.SignalQueue) {
  claim if succeeds { run returned _ } else { thaw_recorded(tenancy) called }

  tasks.isolated(() => run(tenancy, rhythm, signals)) catch e {
    _ = thaw_recorded(tenancy)
    fail e
  }
}

// Thaws whatever the record says is stopped, and returns a freezer that holds nothing.
fn thaw_recorded(tenancy: Tenancy) -> Freezer {
  claim sends_no_stop()
  claim if succeeds { Freezer.open returned _ }
  claim after Freezer.open(_) returned recorded {
    every id in recorded.stopped { was_sent(id, :cont) }
  }

  var recovered = Freezer.open(tenancy)
  count = recovered.stopped.size
  recovered.thaw_all()
  if count > 0 {
    Log.line("thawed the processes that had been left stopped: {count}")
  }

  recovered
}

fn run(tenancy: Tenancy, rhythm: Rhythm, signals: sockets.SignalQueue) {
  // Whether it returns or fails, each process that it stopped has been sent a continue since.
  claim is_thawed_except([])

  // Should it never get that far, the record has each process from before it's stopped.
  claim before ProcessControl.signal_exact(pid, start_time, signal) {
    if signal == :stop {
      last freezer.save_record(_, _, saved) returned _ and saved.has(ProcessId { pid, start_time })
    }
  }

  // An earlier daemon's jobs are thawed first, so that no later failure can leave them frozen.
  claim thaw_recorded(tenancy) called
  claim before Callers.listen(_) { thaw_recorded(tenancy) returned _ }

  folder = tenancy.folder
  var daemon = Daemon {
    throttler: Throttler.new(rhythm, thaw_recorded(tenancy)),
    scanner: Scanner.new(),
    launcher: Launcher.new("{folder}/logs"),
    callers: Callers.listen("{folder}/socket"),
    warnings: Warnings.new(),
  }

  Log.line("listening in {folder.display()}")
  while daemon.wait(signals) {
    invariant is_thawed_except(daemon.throttler.freezer.stopped)

    // Nobody can call it any more, and a restart couldn't thaw what it stops.
    if tenancy.is_lost() {
      daemon.throttler.thaw_all()
      fail home.FolderLost { folder: folder.display() }
    }

    daemon.do_round()
  }

  daemon.throttler.thaw_all()
}

// Every signal that can be caught is, so that none ends the daemon before it has thawed its jobs.
// Ctrl-Z is ignored, since a suspended daemon would leave them frozen.
table ends_daemon(signal: SignalKind) -> Bool {
  :chld or :cont or :tstp or :winch => false
  else                              => true
}

// Waits for a caller, a signal or the time of the next look. Returns false if it's time to exit.
fn Daemon.wait(edit self, signals: sockets.SignalQueue) -> Bool {
  nap = @throttler.time_to_next_look(Clock.monotonic())
  (_, signal) = tasks.race(() => @callers.wait(), () => signals.next(wait: nap))
  not (tasks.is_canceled() or (signal is some(kind) and ends_daemon(kind)))
}

fn Daemon.do_round(edit self) {
  claim is_thawed_except(@throttler.freezer.stopped)
  claim forgets_none(old @throttler.freezer.stopped, @throttler.freezer.stopped)

  // Every round either throttles by what it sees, or else thaws everything.
  claim Throttler.throttle returned _ or Throttler.thaw_all called
  claim after Daemon.look(_) failed _ { Throttler.thaw_all called }
  claim after Freezer.check_record(_) failed _ { Throttler.thaw_all called }

  // Nothing is launched unless a caller asked for just that, and a status only goes to one who
  // asked.
  claim before Launcher.start(_, launch) {
    last Callers.next_request(_) returned some((_, :launch(asked))) and asked == launch
  }

  claim before Callers.send(_, caller, reply) {
    reply is not :status(_) or Callers.next_request(_) returned some((caller, :status))
  }

  // Nor is a job held or released unless a caller asked for that.
  claim before Daemon.set_hold(_, caller, hold) {
    Callers.next_request(_) returned some((caller, :set_hold(hold)))
  }

  deferred = @take_requests()
  suspension = @throttle_or_suspend()
  for (caller, hold) in deferred.holds { @set_hold(caller, hold) }
  if suspension is some(trouble) {
    @report_suspension(trouble, deferred.askers)
  } else {
    @report_status(deferred.askers)
  }
}

// A launch is carried out at once, so that the look includes its job.
fn Daemon.take_requests(edit self) -> Deferred {
  var deferred = Deferred {}
  while @callers.next_request() is some((caller, request)) {
    // This is why a status only goes to a caller who asked for one.
    invariant every asker in deferred.askers {
      Callers.next_request(_) returned some((asker, :status))
    }

    match request {
      :launch(launch) => @launch(caller, launch)
      :set_hold(hold) => deferred.holds.push((caller, hold))
      :status => deferred.askers.push(caller)
    }
  }

  deferred
}

// A daemon that can't see the locks, or can't keep its record, mustn't hold anything back. It then
// thaws everything, and returns the reason.
fn Daemon.throttle_or_suspend(edit self) -> Text? {
  {
    @throttler.freezer.check_record()
    @look_until_caught_up()
  } catch e {
    @thaw_all()
    return "throttling is suspended: {e}"
  }

  none
}

fn Daemon.report_suspension(edit self, trouble: Text, askers: [CallerId]) {
  @warn([trouble])
  for caller in askers { @callers.finish(caller, :refused(trouble)) }
}

fn Daemon.report_status(edit self, askers: [CallerId]) {
  Throttler { jobs: all, waits, unstoppable, .. } = @throttler
  warnings = status.warnings(all, waits, unstoppable)
  if not askers.is_empty() {
    reply = Reply.status(status.text(all, waits, unstoppable))
    for caller in askers { @callers.finish(caller, reply) }
  }

  @warn(warnings)
}

fn Daemon.launch(edit self, caller: CallerId, launch: Launch) {
  claim is_thawed_except(@throttler.freezer.stopped)
  claim forgets_none(old @throttler.freezer.stopped, @throttler.freezer.stopped)

  @throttler.thaw_for_launch() catch e { Log.line("can't thaw: {e}") }

  job = @launcher.start(launch) catch e { return @callers.finish(caller, :refused("{e}")) }
  Log.line("job {Int(job.id)} started in the {job.priority.name}, with pid {job.session}")
  started = Reply.started(job.id, job.session, @launcher.log_of(job.id).display())
  if launch.waits {
    @callers.send(caller, started)
    @waiting[job.id] = caller
  } else {
    @callers.finish(caller, started)
  }

  @throttler.add(job)
}

fn Daemon.set_hold(edit self, caller: CallerId, hold: Hold) {
  claim before Throttler.set_hold(_, id, is_held) { hold == Hold { id, is_held } }

  @throttler.set_hold(hold.id, hold.is_held) catch e {
    return @callers.finish(caller, :refused("{e}"))
  }

  @callers.finish(caller, :hold_set(hold))
}

fn Daemon.thaw_all(edit self) {
  @throttler.thaw_all() catch e { Log.line("can't thaw: {e}") }
}

fn Daemon.look_until_caught_up(edit self) {
  var stopped_count = @throttler.freezer.stopped.size
  @look()
  start = Clock.monotonic()
  for _ in 0..max_repeated_looks {
    has_stopped_more = @throttler.freezer.stopped.size > stopped_count
    if not (has_stopped_more or @throttler.may_be_outrun()) { break }
    if Clock.monotonic() - start >= max_time_repeating { break }

    stopped_count = @throttler.freezer.stopped.size
    @look()
  }
}

fn Daemon.look(edit self) {
  claim is_thawed_except(@throttler.freezer.stopped)
  claim forgets_none(old @throttler.freezer.stopped, @throttler.freezer.stopped)

  // The jobs' members come from the same listing of processes that the throttler is given.
  claim before Throttler.throttle(_, given, _) {
    last Scanner.scan(_, _, _) returned listed
      and given == listed
      and last Throttler.update_jobs(_, used) returned _
      and used == listed
  }

  everyone = @scanner.scan(Set.of(@throttler.jobs.map(job => job.session)), Clock.monotonic())
  @throttler.update_jobs(everyone)

  // This comes first, so that nothing stays stopped for foreground work that's over.
  @drop_ended_jobs()
  @throttler.throttle(everyone, Clock.monotonic())
}

fn Daemon.drop_ended_jobs(edit self) {
  // A job is only dropped, and its end reported, once a search has found its session empty.
  claim before Launcher.reap(_, id) {
    last processes.find_empty(_) returned found
      and (old @throttler.jobs).any(job => job.id == id and found.has(job.session))
  }

  claim before Throttler.remove(_, id) { Launcher.reap(_, id) returned some(_) }

  for Job { id, .. } in jobs.find_ended(@throttler.jobs) {
    exit_code = @launcher.reap(id) else continue
    @throttler.remove(id)
    Log.line("job {Int(id)} ended with exit code {exit_code}")
    if @waiting.swap_remove(id) is some(caller) { @callers.finish(caller, :ended(exit_code)) }
  }
}

fn Daemon.warn(edit self, seen: [Text]) {
  for warning in @warnings.confirm(seen, Clock.monotonic()) {
    Log.line(system.unquoted_line(warning))
  }
}
