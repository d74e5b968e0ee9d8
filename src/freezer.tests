import exec { FakeChildren, FakeExec, Scripts }
import sim
import system { Disks, FakeDisk, FakeLog }
import unix { Children, FakeProcess }
import ./samples { is_frozen, process, stat_line, tenancy }

const boot_file = "/proc/sys/kernel/random/boot_id"

fn disk() -> FakeDisk {
  var fake = FakeDisk.new()
  fake.files[boot_file] = copy "first\n".bytes
  fake
}

with Fs, Disk, Disks, FileInfo, FileControl = disk(),
  Exec, Scripts = FakeExec.new(),
  Children = FakeChildren.new(),
  Process, ProcessControl = FakeProcess { live_pids: [10, 11, 12] },
  Log = FakeLog.new()

fn child_of(parent: Int, pid: Int) -> Details { Details { ..process(pid), parent, session: 10 } }

fn signals() -> Text {
  Process.sent_signals.map(sent => "{sent.what.name} {sent.pid}").join(", ")
}

fn frozen(pids: [Int]) -> Freezer {
  var freezer = Freezer.open(tenancy())
  _ = freezer.freeze_only(pids.map(pid => process(pid)))
  freezer
}

fn restart() {
  var next = Freezer.open(tenancy())
  next.thaw_all()
}

test "what was stopped first is continued last" {
  var freezer = frozen([10, 11, 12])
  _ = freezer.freeze_only([process(11, :stopped)])
  expect signals() == "stop 10, stop 11, stop 12, cont 12, cont 10"

  freezer.thaw_all()
  expect signals().ends_with("cont 10, cont 11") and not Fs.files.has("home/stopped.json")
}

fn show_thread(pid: Int, thread: Int, state: Str) {
  stat = stat_line(thread, state, session: 10, thread_count: 2)
  Fs.files["/proc/{pid}/task/{thread}/stat"] = stat.into_bytes()
}

test "a process waits for every thread of its parent to stop, or else of its group's tie" {
  var freezer = frozen([])
  younger = each(child_of(11, 10), Details { ..process(10), group: 11 })
  elder = child_of(12, 11)
  show_thread(12, 12, "T")
  show_thread(11, 11, "T")
  show_thread(11, 20, each("R", "S", "D"))
  _ = freezer.freeze_only([younger, elder, process(12)])
  expect signals() == "stop 11, stop 12"

  show_thread(11, 20, "T")
  _ = freezer.freeze_only([younger, Details { ..elder, state: :stopped }, process(12, :stopped)])
  freezer.thaw_all()
  expect signals() == "stop 11, stop 12, stop 10, cont 10, cont 12, cont 11"
}

test "a process isn't put off for one in its job that's neither its parent nor its group's tie" {
  var freezer = frozen([])
  for pid in [10, 11] { show_thread(pid, pid, "D") }
  bystander = Details { ..process(12), group: each(10, 12) }
  _ = freezer.freeze_only([process(10), child_of(10, 11), bystander])
  expect signals() == "stop 10, stop 12"
}

// Plays Linux, where a stop takes effect some time after it's sent.
fn apply_stops(lag: Duration) {
  var done = 0
  while tasks.sleep(lag) is :woke {
    for sent in copy Process.sent_signals[done..] { show_thread(sent.pid, sent.pid, "T") }
    done = Process.sent_signals.size
  }
}

type Depth = Int where 1 <= it <= 100

test "one look stops all of a job that's up to 100 deep, parents first" (
  depth: Depth,
  branches: List<u8>,
  is_listed_backwards: Bool,
) {
  set_time_limit(120s)
  sim.set_max_delay(0ms)
  var tree = List.filled_by(depth, at => child_of(99 + at, 100 + at))
  for at, pick in branches { tree.push(child_of(99 + Int(pick) % depth, 1000 + at)) }

  for member in tree {
    show_thread(member.id.pid, member.id.pid, "S")
    Process.live_pids.push(member.id.pid)
  }

  var freezer = frozen([])
  wanted = if is_listed_backwards { tree.reversed() } else { tree }
  lag = each(100us, 1ms)
  _ = tasks.race(() => freezer.freeze_only(wanted), () => apply_stops(lag))

  order = Process.sent_signals.map(sent => sent.pid)
  expect order.size == tree.size
  for member in tree {
    expect order.find(member.id.pid) is some(at)
      and (member.parent == 99 or order[..at].has(member.parent))
  }
}

test "a parent that doesn't stop, or a job of any depth, only holds a look up for so long" {
  sim.set_max_delay(0ms)
  chain = List.filled_by(300, at => child_of(99 + at, 100 + at))
  for member in chain { show_thread(member.id.pid, member.id.pid, "S") }
  Process.live_pids = chain.map(member => member.id.pid)

  var freezer = frozen([])
  (lag, allowed) = each((1h, 40ms), (5ms, 210ms))
  start = Clock.monotonic()
  _ = tasks.race(() => freezer.freeze_only(chain), () => apply_stops(lag))
  expect Clock.monotonic() - start < allowed
}

test "the time that stopping took is this look's alone, and ends with its last stop" {
  sim.set_max_delay(0ms)
  show_thread(10, 10, "S")
  var freezer = frozen([])
  child = child_of(10, 11)
  _ = tasks.race(() => freezer.freeze_only([process(10), child]), () => apply_stops(8ms))
  expect 8ms <= freezer.time_taken <= 11ms

  _ = freezer.freeze_only([process(10, :stopped), process(11, :stopped)])
  expect freezer.time_taken == 0s
}

// `parent` picks an earlier process or none. One that has exited hasn't been reaped.
data Relative { parent: u8, group: Group, exited: Exit? }
type Exit = before_listing | after_listing
type Group = Int where 0 <= it < 4
type Relatives = List<Relative> where it.size <= 10

fn family_of(relatives: Relatives) -> List<Details> {
  List.filled_by(relatives.size, at => Details {
    ..process(100 + at),
    parent: 99 + Int(relatives[at].parent) % (at + 1),
    group: 100 + relatives[at].group,
    state: if relatives[at].exited is none { :running } else { :exited },
  })
}

fn live_in(family: [Details]) -> List<Details> { family.filter(each => each.state != :exited) }

// Linux hangs up on a group that has a stopped process when a member or its parent in another of
// the session's groups exits, unless it still has such a pair alive. Any that isn't `stopped` may.
fn may_be_hung_up_on(process: Details, family: [Details], stopped: [Int]) -> Bool {
  tied = family.filter(each => {
    each.group == process.group
      and live_in(family).any(parent => parent.id.pid == each.parent and parent.group != each.group)
  })

  not tied.any(each => stopped.has(each.id.pid) and stopped.has(each.parent))
    and tied.any(each => each.state != :exited or not stopped.has(each.parent))
}

// Like `apply_stops`, and checks that any of those that are on their way may safely come first.
fn apply_safe_stops(family: [Details]) {
  var stopped = List<Int>()
  while tasks.sleep(1ms) is :woke {
    sent = live_in(family).filter(each => is_frozen(each.id.pid))
    for each in sent {
      expect not may_be_hung_up_on(each, family, stopped + [each.id.pid])
    }

    stopped = sent.map(each => each.id.pid)
    for pid in stopped { show_thread(pid, pid, "T") }
  }
}

test "at no moment of a pause or a thaw could an exit get a process hung up on" (
  relatives: Relatives,
  is_listed_backwards: Bool,
) {
  sim.set_max_delay(0ms)
  family = family_of(relatives)
  live = live_in(family)
  Process.live_pids = live.map(each => each.id.pid)
  for each in family {
    show_thread(each.id.pid, each.id.pid, if live.has(each) { "S" } else { "Z" })
  }

  var freezer = frozen([])
  _ = tasks.race(
    () => {
      for is_first_look in [true, false] {
        var listed = copy family
        for at, edit each in listed {
          if is_first_look and relatives[at].exited == :after_listing { each.state = :running }
          if is_frozen(each.id.pid) { each.state = :stopped }
        }

        if is_listed_backwards { listed.reverse() }
        _ = freezer.freeze_only(live_in(listed), listed.filter(each => each.state == :exited))
        _ = tasks.sleep(2ms)
      }
    },
    () => apply_safe_stops(family),
  )

  // Unless a line of descent leads back to a group that it had left, all of them can be stopped.
  var stopped = live.map(each => each.id.pid).filter(is_frozen)
  if family.all(
    child => live.all(each => each.id.pid != child.parent or each.group <= child.group)
  ) {
    expect stopped.size == live.size
  }

  freezer.thaw_all()
  for sent in Process.sent_signals.filter(each => each.what == :cont) {
    stopped.retain(pid => pid != sent.pid)
    expect not live.any(
      each => stopped.has(each.id.pid) and may_be_hung_up_on(each, family, stopped)
    )
  }
}

test "a process that someone else stopped is left alone" {
  var freezer = frozen([])
  _ = freezer.freeze_only([process(10, :stopped)])
  freezer.thaw_all()
  expect signals() == ""
}

test "a process that someone else continued is stopped again" {
  var freezer = frozen([10])
  _ = freezer.freeze_only([process(10)])
  freezer.thaw_all()
  expect signals() == "stop 10, stop 10, cont 10"
}

test "a restart thaws what was still stopped, and only once" {
  var freezer = frozen([10, 11])
  _ = freezer.freeze_only([process(11, :stopped)])
  restart()
  restart()
  expect signals() == "stop 10, stop 11, cont 10, cont 11"
}

test "a restart signals nobody who has only inherited a pid" (has_rebooted: Bool) {
  _ = frozen([10])
  if has_rebooted {
    Fs.files[boot_file] = copy "second\n".bytes
  } else {
    Process.start_times[10] = 99
  }

  restart()
  expect signals() == "stop 10"
}

test "a damaged record is reported, and nobody is signaled for it" {
  init = `{"boot_id":"first","stopped":[{"pid":1,"start_time":1}]}`
  Fs.files["home/stopped.json"] = copy each("", `{"boot_id":"fir`, init).bytes
  restart()
  expect signals() == "" and Log.lines.any(line => line.contains("damaged"))
}

test "nothing is stopped unless it could be recorded" {
  var freezer = frozen([])
  io.make_folders("home/stopped.json")
  expect freezer.freeze_only([process(10)]) fails io.Error { .. }
  expect signals() == "" and freezer.stopped.is_empty()
}

test "a daemon that has lost its folder can only thaw, and leaves its successor's record alone" {
  var first = frozen([10])
  _held = io.open("home/lock")
  if each(false, true) { io.remove_tree("home") } else { io.remove("home/lock") }
  expect first.check_record() fails home.FolderLost { .. }

  var second = Freezer.open(tenancy())
  second.thaw_all()
  _ = second.freeze_only([process(11)])
  expect first.freeze_only([process(10), process(12)]) fails home.FolderLost { .. }
  expect Freezer.open(first.tenancy) fails home.FolderLost { .. }
  first.thaw_all()
  expect [10, 11, 12].filter(is_frozen) == [11]

  restart()
  expect not is_frozen(11)
}

test "a failed signal doesn't keep the others frozen, and is tried again" {
  var freezer = frozen([10, 11])
  ProcessControl.signal_exact.answer_next(:failed(:other))
  expect freezer.thaw_all() fails SignalFailed { pid: 11, .. }
  restart()
  expect signals().starts_with("stop 10, stop 11, cont 10, cont 11")
}

test "a process that may not be stopped is returned" {
  var freezer = frozen([])
  ProcessControl.signal_exact.answer_next(:failed(:denied))
  expect freezer.freeze_only([process(10), process(11)]) == [process(10).id]
  expect signals() == "stop 11"
}

test "whatever the disk does, and wherever the daemon is killed, a restart thaws everything" {
  looks: List<List<Int>> = [[10], [10, 11], [11, 12], [], [12, 10]]
  own = tenancy()
  simulate(() => sim.with_crashes(() => {
    var freezer = Freezer.open(own) catch _ { return }
    freezer.thaw_all() catch _ { return }
    for pids in looks {
      wanted = pids.map(pid => process(pid, if is_frozen(pid) { :stopped } else { :running }))
      _ = freezer.freeze_only(wanted) catch _ { [] }
    }
  }))

  restart()
  expect not [10, 11, 12].any(pid => is_frozen(pid))
}
