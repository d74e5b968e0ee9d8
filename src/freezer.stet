// Stops and continues processes, and keeps a record from which a later daemon can thaw them. This
// is the only module that sends a signal.
import io
import json { Json }
import tasks
import unix { SignalKind }
import ./home { Tenancy }
import ./kin { Junior }
import ./processes { Details, ProcessId }

// A job is stopped a generation at a time, for as long as that gets anywhere. Any that are left
// over wait for the next look, so that no job holds up relief, however deep it is.
const max_wait_for_a_generation = 30ms
const max_time_stopping = 200ms
const least_nap = 100us

const record_name = "stopped.json"

pub type Freezer {
  tenancy: Tenancy,
  boot_id: Text,
  // What has been stopped and not yet continued, in the order that it was stopped.
  pub readonly stopped: List<ProcessId>,
  // How long the latest `freeze_only` took to get to the last process that it stopped.
  pub readonly time_taken: Duration = 0s,
}

// Pids and start times begin again at each boot, so a record only holds for the boot that wrote it.
data Record { boot_id: Text, stopped: List<ProcessId> } where stopped.all(id => id.pid > 1)

Record is Json { is_saved = true }

pub data SignalFailed { pid: Int, cause: Text }

pub SignalFailed is Shown {
  fn text(self) -> LogLine { "can't signal process {@pid}: {@cause}" }
}

pub spec fn was_sent(id: ProcessId, signal: SignalKind) -> Bool {
  ProcessControl.signal_exact(id.pid, id.start_time, signal) called
}

pub spec fn sends_no_stop() -> Bool {
  every ProcessControl.signal_exact(_, _, signal) returned _ { signal == :cont }
}

// Every process that was sent a stop has since been sent a continue, or else is one of `stopped`.
pub spec fn is_thawed_except(stopped: [ProcessId]) -> Bool {
  after ProcessControl.signal_exact(pid, start_time, signal) returned _ {
    signal != :stop
      or stopped.has(ProcessId { pid, start_time })
      or ProcessControl.signal_exact(pid, start_time, SignalKind.cont) called
  }
}

// Nothing has left the list of stopped processes without being sent a continue.
pub spec fn forgets_none(before: [ProcessId], now: [ProcessId]) -> Bool {
  every id in before { now.has(id) or was_sent(id, :cont) }
}

// It's one of `live`, and was found to be untraced, and each that it has to wait for to have
// stopped.
spec fn is_safe_to_stop(id: ProcessId, live: [Details], exited: [Details]) -> Bool {
  any process in live {
    process.id == id and processes.is_traced(process) returned false and every pid: Int {
      if kin.has_to_wait_for(process, pid, live, exited) {
        any processes.has_stopped(elder) returned true { elder.id.pid == pid }
      }
    }
  }
}

// It wasn't stopped at this look, because it's traced, or one that it has to wait for hadn't
// stopped yet.
pub spec fn was_put_off(process: Details, live: [Details], exited: [Details]) -> Bool {
  processes.is_traced(process) returned true or any processes.has_stopped(elder) returned false {
    kin.has_to_wait_for(process, elder.id.pid, live, exited)
  }
}

// It's the time between two readings of the clock in this call, or zero if nothing was stopped.
pub spec fn is_time_stopping(taken: Duration) -> Bool {
  taken == 0s
    or (not sends_no_stop()
      and any Clock.monotonic() returned start {
        any Clock.monotonic() returned end { taken == end - start }
      })
}

// Takes over whatever an earlier daemon left stopped.
pub fn Freezer.open(tenancy: Tenancy) -> Freezer {
  claim if succeeds {
    result.tenancy == tenancy
      and (io.Folder.read(_, record_name, _) returned _
        or io.Folder.read(_, record_name, _) failed io.Error { reason: :missing, .. })
  }

  // It takes over just what the record lists, and only if that was written since the last boot.
  claim if succeeds {
    every io.Folder.read(_, _, _) returned saved {
      every record: Record {
        if json.spells(saved, record) {
          if record.boot_id == result.boot_id {
            result.stopped == record.stopped
          } else {
            result.stopped.is_empty()
          }
        }
      }
    }
  }

  boot_id = Text(io.read_text("/proc/sys/kernel/random/boot_id").trim())
  var freezer = Freezer { tenancy, boot_id, stopped: [] }
  folder = tenancy.open()
  saved = folder.read(record_name) catch io.Error { reason: :missing, .. } { return freezer }

  // A kill can't damage the record. A power cut can, but it leaves nothing to thaw.
  record = json.decode<Record>(saved) catch e {
    Log.line("ignoring {folder.name_of(record_name)}, which is damaged: {e}")
    return freezer
  }

  if record.boot_id == boot_id { freezer.stopped = record.stopped }
  freezer
}

// Stops these processes, and continues any others that it had stopped. Returns those that this user
// may not stop. `exited` has any children of theirs that are waiting to be reaped.
pub fn Freezer.freeze_only(
  edit self,
  wanted: [Details],
  exited: [Details] = [],
) -> List<ProcessId> {
  claim before ProcessControl.signal_exact(pid, start_time, signal) {
    if signal == :stop {
      wanted.any(process => process.id == ProcessId { pid, start_time })
    } else {
      signal == :cont
        and (old @stopped).has(ProcessId { pid, start_time })
        and not wanted.any(process => process.id == ProcessId { pid, start_time })
    }
  }

  claim if succeeds {
    every process in wanted {
      if process.state == :running {
        was_sent(process.id, :stop) or was_put_off(process, wanted, exited)
      }
    }
  }

  // No process is stopped while its parent or a tracer could see that happen, or an exit could get
  // it killed.
  claim before ProcessControl.signal_exact(pid, start_time, signal) {
    if signal == :stop {
      is_safe_to_stop(ProcessId { pid, start_time }, wanted, exited)
    }
  }

  // Whatever isn't wanted any more is continued, and nothing is forgotten until it has been.
  claim every id in old @stopped {
    wanted.any(process => process.id == id) or was_sent(id, :cont)
  }

  claim every id in old @stopped { @stopped.has(id) or send(id, :cont) returned _ }
  claim every id in @stopped {
    (fails and (old @stopped).has(id)) or wanted.any(process => process.id == id)
  }

  claim is_thawed_except(@stopped)
  claim forgets_none(old @stopped, @stopped)
  claim if succeeds { is_time_stopping(@time_taken) }

  @thaw_except(Set.of(wanted.map(process => process.id)))

  @stop_in_order(wanted, exited)
}

// One that someone else has stopped is left out, so it isn't continued later either.
fn Freezer.stop_in_order(edit self, wanted: [Details], exited: [Details]) -> List<ProcessId> {
  claim before ProcessControl.signal_exact(pid, start_time, signal) {
    signal == :stop and is_safe_to_stop(ProcessId { pid, start_time }, wanted, exited)
  }

  claim if succeeds {
    every process in wanted {
      if process.state == :running {
        was_sent(process.id, :stop) or was_put_off(process, wanted, exited)
      }
    }
  }

  claim is_thawed_except(@stopped)
  claim every id in old @stopped { @stopped.has(id) }
  claim every id in @stopped {
    (old @stopped).has(id) or wanted.any(process => process.id == id)
  }

  claim if succeeds { is_time_stopping(@time_taken) }

  var pending = kin.juniors_in(wanted, exited)
  var denied = List<ProcessId>()
  var unsent = Set<Int>()
  var on_their_way = List<ProcessId>()
  start = Clock.monotonic()
  var last_stop = start
  while not pending.is_empty() {
    invariant every junior in pending {
      wanted.has(junior.process)
        and kin.has_only_elders(junior, wanted, exited)
        and kin.has_every_elder(junior, wanted, exited)
    }

    invariant unsent.is_empty() or every junior in pending { was_found_unready(junior) }
    invariant every process in wanted {
      if process.state == :running {
        was_sent(process.id, :stop) or pending.any(junior => junior.process == process)
      }
    }

    invariant is_thawed_except(@stopped)
    invariant every id in old @stopped { @stopped.has(id) }
    invariant every id in @stopped {
      (old @stopped).has(id) or wanted.any(process => process.id == id)
    }

    invariant Clock.monotonic() returned start and Clock.monotonic() returned last_stop
    invariant last_stop == start or not sends_no_stop()

    (ready, later) = split_ready(pending, unsent)
    if not ready.is_empty() {
      ids = ready.map(junior => junior.process.id)
      prove every id in ids { is_safe_to_stop(id, wanted, exited) }
      denied.append(@stop(ids))
      prove was_sent(ids[0], :stop)
      last_stop = Clock.monotonic()
      on_their_way.extend(ids)
    }

    pending = later
    unsent = Set.of(pending.map(junior => junior.process.id.pid))
    now = Clock.monotonic()
    if now - last_stop >= max_wait_for_a_generation or now - start >= max_time_stopping { break }
    if not ready.is_empty() { continue }

    // The rest may be traced, or be waiting for one that has exited, or for each other.
    if on_their_way.is_empty() { break }
    on_their_way = wait_for_rest(on_their_way, max(least_nap, (now - last_stop) / 4))
  }

  @time_taken = last_stop - start
  denied
}

// Returns those that weren't at rest yet, after a nap if there are any.
fn wait_for_rest(sent: [ProcessId], nap: Duration) -> List<ProcessId> {
  left = sent.filter(id => not processes.is_at_rest(id.pid))
  if not left.is_empty() { _ = tasks.sleep(nap) }
  left
}

// Returns the processes that can be stopped now without harm, and then the others. `unsent` are
// the pids that an earlier pass put off, which it's no use asking about.
fn split_ready(pending: [Junior], unsent: Set<Int>) -> (List<Junior>, List<Junior>) {
  claim if succeeds {
    (every junior in pending { result.0.has(junior) or result.1.has(junior) })
      and (every junior in result.1 {
        pending.has(junior) and (was_found_unready(junior) or not unsent.is_empty())
      })
      and every junior in result.0 { pending.has(junior) and was_found_ready(junior) }
  }

  var answers = Map<Details, Bool>()
  var ready = List<Junior>(), later = List<Junior>()
  for junior in pending {
    invariant every elder, answer in answers { processes.has_stopped(elder) returned answer }

    var is_next = true
    for place, elder in junior.elders {
      invariant every each, answer in answers { processes.has_stopped(each) returned answer }
      invariant is_next
        and every each in junior.elders[..place] { processes.has_stopped(each) returned true }

      is_next = not unsent.has(elder.id.pid)
        and answers.get_or_insert_by(elder, () => processes.has_stopped(elder))
      if not is_next { break }
    }

    if is_next and not processes.is_traced(junior.process) {
      ready.push(junior)
    } else {
      later.push(junior)
    }
  }

  (ready, later)
}

spec fn was_found_ready(junior: Junior) -> Bool {
  processes.is_traced(junior.process) returned false
    and every elder in junior.elders { processes.has_stopped(elder) returned true }
}

spec fn was_found_unready(junior: Junior) -> Bool {
  processes.is_traced(junior.process) returned true
    or any elder in junior.elders { processes.has_stopped(elder) returned false }
}

// Fails if something is stopped that a restart wouldn't find.
pub fn Freezer.check_record(self) {
  if @stopped.is_empty() { return }

  folder = @tenancy.open()
  if not folder.exists(record_name) { fail folder.error(record_name, :missing) }
}

pub fn Freezer.thaw_all(edit self) {
  claim before send(id, signal) { signal == :cont and (old @stopped).has(id) }
  claim every id in old @stopped { was_sent(id, :cont) }
  claim if succeeds { @stopped.is_empty() }
  claim sends_no_stop()

  @thaw_except(Set())
}

// Continues whichever of these it had stopped.
pub fn Freezer.thaw(edit self, ids: Set<ProcessId>) {
  @thaw_except(Set.of(@stopped.filter(id => not ids.has(id))))
}

fn Freezer.stop(edit self, ids: [ProcessId]) -> List<ProcessId> {
  // A process is on record before it's stopped, along with all that are stopped already.
  claim before send(id, _) {
    last save_record(tenancy, boot_id, saved) returned _
      and tenancy == old @tenancy
      and boot_id == old @boot_id
      and saved.has(id)
      and (old @stopped).all(each => saved.has(each))
  }

  claim if succeeds {
    every id in ids { was_sent(id, :stop) }
  }

  claim every send(id, _) returned _ { @stopped.has(id) }
  claim is_thawed_except(@stopped)
  claim every id in old @stopped { @stopped.has(id) }
  claim every id in @stopped { (old @stopped).has(id) or ids.has(id) }

  known = Set.of(@stopped)
  stopped = @stopped + ids.filter(id => not known.has(id))
  save_record(@tenancy, @boot_id, stopped)
  @stopped = stopped

  var denied = List<ProcessId>()
  for id in ids {
    if send(id, :stop) == :denied { denied.push(id) }
  }

  denied
}

// Children go first, since they were stopped last. A process that can't be continued doesn't hold
// up the others, and is tried again next time.
fn Freezer.thaw_except(edit self, kept: Set<ProcessId>) {
  claim every id in old @stopped { @stopped.has(id) or send(id, :cont) returned _ }
  claim every id in @stopped { (old @stopped).has(id) and (fails or kept.has(id)) }
  claim forgets_none(old @stopped, @stopped)
  claim sends_no_stop()

  // A process stays on record until it has been continued.
  claim before save_record(tenancy, boot_id, saved) {
    tenancy == old @tenancy
      and boot_id == old @boot_id
      and every id in old @stopped { saved.has(id) or send(id, :cont) returned _ }
  }

  if @stopped.all(id => kept.has(id)) { return }

  var thawed = Set<ProcessId>()
  var failure: SignalFailed? = none
  for at, id in reverse @stopped {
    invariant every each in thawed { send(each, :cont) returned _ }
    invariant every each in thawed { was_sent(each, :cont) }
    invariant every i in at..@stopped.size {
      kept.has(@stopped[i]) or thawed.has(@stopped[i]) or failure is not none
    }

    if kept.has(id) { continue }
    _ = send(id, :cont) catch e {
      failure = e
      continue
    }

    thawed.add(id)
  }

  @stopped.retain(id => not thawed.has(id))
  if failure is some(latest) { fail latest }
  save_record(@tenancy, @boot_id, @stopped)
}

// Nothing is synced, since the record only has to outlast the daemon and not the machine.
fn save_record(tenancy: Tenancy, boot_id: Str, stopped: [ProcessId]) {
  claim before io.Folder.remove(_, _, _) { stopped.is_empty() }
  claim before io.Folder.save(_, _, saved, _, _) {
    any record: Record {
      json.spells(saved, record) and record.boot_id == boot_id and record.stopped == stopped
    }
  }

  claim if succeeds and not stopped.is_empty() {
    io.Folder.save(_, record_name, _, _, _) returned _
  }

  // A daemon that has lost its folder leaves the record to whichever has it now.
  claim before io.Folder.save(_, _, _, _, _) { Tenancy.open(tenancy) returned _ }
  claim before io.Folder.remove(_, _, _) { Tenancy.open(tenancy) returned _ }
  claim never uses files except [Tenancy.open, io.Folder.save, io.Folder.remove]

  if stopped.is_empty() {
    folder = tenancy.open() catch home.FolderLost(_) { return }
    return folder.remove(record_name, durable: false)
  }

  record = Record { boot_id, stopped: copy stopped }
  tenancy.open().save(record_name, json.encode(record), durable: false)
}

type Delivery = sent | gone | denied

// The start time is checked too, so a process that has inherited the pid is never reached.
fn send(id: ProcessId, signal: SignalKind) -> Delivery {
  proved require signal is :stop | :cont
  claim before ProcessControl.signal_exact(pid, start_time, kind) {
    pid == id.pid and start_time == id.start_time and kind == signal
  }

  claim was_sent(id, signal)

  match ProcessControl.signal_exact(id.pid, id.start_time, signal) {
    :done => :sent
    :failed(:missing) => :gone
    :failed(:denied) => :denied
    :failed(cause) => fail SignalFailed { pid: id.pid, cause: "{cause}" }
  }
}
