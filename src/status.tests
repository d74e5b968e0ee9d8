import ./jobs { Priority }
import ./samples { actor, jobs_of, need, threaded_actor, wait }

test "the status says who is favored, for whom and why" {
  all = jobs_of([:background, :background, :background, :foreground, :foreground])
  found = [wait(40, 10), wait(11, 20), wait(12, 20), wait(50, 20), wait(100, 30)]
  expect text(all, found, Set.of([JobId(3)])).lines().join("\n") == """
    JOB  PID  CLASS       STATE                     COMMAND
    1    10   background  favored for job 4         sh -c 'a b'
    2    20   background  favored for job 4, job 5  sh -c 'a b'
    3    30   background  throttled                 sh -c 'a b'
    4    40   foreground  running                   sh -c 'a b'
    5    50   foreground  running                   sh -c 'a b'

    job 4 (pid 40, sh) waits for job 1 (pid 10, sh): flock on inode 10 of device fe:00
    job 1 (pid 11, sh) waits for job 2 (pid 20, sh): flock on inode 20 of device fe:00
    job 5 (pid 50, sh) waits for job 2 (pid 20, sh): flock on inode 20 of device fe:00
    job 3 has had a process that the daemon isn't allowed to stop
    """
}

test "a need has a line for each party in its way and each kind of lock, and a wait keeps its own" {
  var posix = need(30, 10)
  posix.lock.kind = :posix
  sibling = Wait { ..posix, holder: actor(11) }
  found = [wait(30, 10), need(30, 10), posix, sibling, need(30, 100), need(20, none)]
  expect text(jobs_of([:background, :background, :foreground]), found, Set()).lines().join("\n")
    == """
      JOB  PID  CLASS       STATE              COMMAND
      1    10   background  favored for job 3  sh -c 'a b'
      2    20   background  throttled          sh -c 'a b'
      3    30   foreground  running            sh -c 'a b'

      job 3 (pid 30, sh) waits for job 1 (pid 10, sh): flock on inode 10 of device fe:00
      job 3 needs /w/10, held by job 1 (pid 10, sh): flock
      job 3 needs /w/10, held by job 1 (pid 10, sh): POSIX lock
      outside holder: job 3 needs /w/100, held by an outside process (pid 100, sh): flock
      outside holder: job 2 needs /w/0, held by an unknown process: flock
      """
}

test "a wait whose waiter is unknown isn't shown, and favors nobody" {
  all = jobs_of([:foreground, :background])
  unexplained = Wait { ..wait(101, each(20, 101)), waiter: :unknown }
  expect text(all, [wait(10, 100), unexplained], Set()) == text(all, [wait(10, 100)], Set())
}

test "with no foreground work, nobody is throttled or favored" {
  shown = text(jobs_of([:background, :background]), [wait(10, 20)], Set())
  expect shown.count("running") == 2
}

test "a process's name or a needed path can't control the terminal" {
  var named = actor(10)
  named.process.name = "\u{1b}[2J\nx"
  var hostile = wait(10, 100)
  hostile.waiter = each(:process(named), :need(JobId(1), named.process.name))
  expect describe_wait(hostile).chars.all(c => not c.is_unsafe_to_print())
}

test "outside holders and deadlocks are reported, if they hold a job up" {
  all = jobs_of([:foreground, :background, :background, :background])
  circles: List<Wait> = [wait(20, 30), wait(30, 20), wait(40, 40), wait(200, 201), wait(201, 200)]
  found = [wait(10, 100), wait(100, none)] + circles
  expected: List<Text> = [
    "outside holder: job 1 (pid 10, sh) waits for an outside process (pid 100, sh): flock on inode 100 of device fe:00",
    "outside holder: an outside process (pid 100, sh) waits for an unknown process: flock on inode 0 of device fe:00",
    "deadlock: job 2, job 3 are waiting for each other",
    "deadlock: job 4 is waiting for itself",
  ]

  expect warnings(all, found, Set()) == expected
  expect text(all, found, Set()).ends_with("{expected.join("\n")}\n")
}

test "a guess is worded as one, and so is a deadlock that rests on it" {
  all = jobs_of([:background, :background, :background])
  guess = Wait { ..wait(20, 30), is_certain: false }
  expect describe_wait(guess).starts_with("job 2 (pid 20, sh) may be waiting for job 3 ")

  circle: List<Wait> = [wait(10, 20), wait(20, 10)]
  certain: List<Text> = ["deadlock: job 1, job 2 are waiting for each other"]
  expect warnings(all, circle + [guess], Set()) == certain
  expect warnings(all, circle + [guess, wait(30, 10)], Set())
    == certain + ["deadlock: job 1, job 2, job 3 may be waiting for each other"]
}

// Whether there's a chain of one or more of these steps.
fn leads_to(from: Int, to: Int, steps: [(Int, Int)]) -> Bool {
  var reached = Set<Int>()
  for _ in steps {
    for (waiter, holder) in steps {
      if waiter == from or reached.has(waiter) { reached.add(holder) }
    }
  }

  reached.has(to)
}

// Jobs 1 to 4 have the pids from 10 to 41, and the others are outsiders.
type Pick = Int where 0 <= it < 9
const pids = [10, 11, 12, 20, 21, 30, 40, 100, 101]
const parties = [1, 2, 3, 4, 100, 101]

fn party_of(pid: Int) -> Int {
  if pid < 100 { pid / 10 } else { pid }
}

fn model_name(party: Int) -> Text {
  if party < 100 { "job {party}" } else { "outside process {party}" }
}

fn model_line(circle: [Int], verb: Str) -> Text {
  "deadlock: {circle.map(model_name).join(", ")} {verb} waiting for each other"
}

// The deadlocks as NOTES.md defines them, where each pair of pids is a waiter and a holder.
fn model_deadlocks(pairs: [(Int, Int)]) -> List<Text> {
  steps = pairs.map(((waiter, holder)) => (party_of(waiter), party_of(holder)))
  involved =
    parties.filter(party => party < 100 or [1, 2, 3, 4].any(job => leads_to(job, party, steps)))

  var certain = List<List<Int>>()
  for pid in pids {
    ring = pids.filter(other => leads_to(pid, other, pairs) and leads_to(other, pid, pairs))
    names = involved.filter(party => ring.any(each => party_of(each) == party))
    if names.size > 1 { certain.push_unique(names) }
  }

  var lines = certain.map(circle => model_line(circle, "are"))
  for party in involved {
    circle =
      parties.filter(other => leads_to(party, other, steps) and leads_to(other, party, steps))
    if circle.size > 1 and not certain.has(circle) {
      lines.push_unique(model_line(circle, "may be"))
    }

    own = pairs.filter(
      ((waiter, holder)) => party_of(waiter) == party and party_of(holder) == party
    )
    if pids.any(pid => leads_to(pid, pid, own)) {
      lines.push("deadlock: {model_name(party)} is waiting for itself")
    }
  }

  lines.sorted()
}

fn reported_deadlocks(pairs: [(Int, Int)]) -> List<Text> {
  all = jobs_of([:background, :background, :background, :background])
  warnings(all, pairs.map(((waiter, holder)) => wait(waiter, holder)), Set())
    .filter(line => line.starts_with("deadlock"))
    .sorted()
}

type Picks = List<(Pick, Pick)> where it.size <= 14

test "every circle is reported, and nothing else is" (picks: Picks) {
  pairs = picks.map(((waiter, holder)) => (pids[waiter], pids[holder]))
  expect reported_deadlocks(pairs) == model_deadlocks(pairs)
}

test "that holds for all the ways in which four processes can wait for each other" {
  few = each([10, 20, 30, 100], [10, 11, 12, 20], [10, 11, 100, 101])
  possible = few.flat_map(a => few.filter(b => b != a).map(b => (a, b)))
  for bits in 0..1 << possible.size {
    var pairs = List<(Int, Int)>()
    for at, pair in possible {
      if ((bits >> at) & 1) == 1 { pairs.push(pair) }
    }

    expect reported_deadlocks(pairs) == model_deadlocks(pairs)
  }
}

// Lets each process that can go on finish, and returns those that never could.
fn stuck_for_good(pairs: [(Int, Int)], threaded: [Int]) -> Set<Int> {
  var stuck = Set.of(pids.filter(pid => not threaded.has(pid)))
  for _ in pids {
    for pid in pids {
      if not pairs.any(((waiter, holder)) => waiter == pid and stuck.has(holder)) {
        _ = stuck.swap_remove(pid)
      }
    }
  }

  stuck
}

type FewPicks = List<Pick> where it.size <= 2

test "a deadlock is only certain if it can't clear by itself" (picks: Picks, few: FewPicks) {
  pairs = picks.map(((waiter, holder)) => (pids[waiter], pids[holder]))
  threaded = few.map(pick => pids[pick])
  var found = pairs.map(((waiter, holder)) => wait(waiter, holder))
  for at, (waiter, holder) in pairs {
    if threaded.has(waiter) { found[at].waiter = :process(threaded_actor(waiter)) }
    if threaded.has(holder) { found[at].holder = threaded_actor(holder) }
  }

  all = jobs_of([:background, :background, :background, :background])
  certain = warnings(all, found, Set())
    .filter(line => line.starts_with("deadlock") and not line.contains("may be"))
  stuck = stuck_for_good(pairs, threaded)
  for party in parties {
    if certain.any(line => line.contains(model_name(party))) {
      expect stuck.any(pid => party_of(pid) == party)
    }
  }

  if stuck.any(pid => pid < 100) { expect not certain.is_empty() }
}

// Only a job can have a need.
fn mixed_links(picks: Picks, is_need: [Bool; 14]) -> List<Wait> {
  List.filled_by(picks.size, at => {
    (waiter, holder) = (pids[picks[at].0], pids[picks[at].1])
    if is_need[at] and waiter < 100 { need(waiter, holder) } else { wait(waiter, holder) }
  })
}

test "needs neither make nor hide a job's deadlock" (picks: Picks, is_need: [Bool; 14]) {
  all = jobs_of([:background, :background, :background, :background])
  mixed = mixed_links(picks, is_need)
  [with_needs, without] = [mixed, mixed.filter(link => link.waiter is :process(_))].map(links => {
    warnings(all, links, Set()).filter(line => line.starts_with("deadlock: job")).sorted()
  }) else panic("there are two")

  expect with_needs == without
}

test "each job's state is as a simple model says" (
  priorities: [Priority; 4],
  is_held: [Bool; 4],
  picks: Picks,
  is_need: [Bool; 14],
  with_unknown_holders: FewPicks,
) {
  found = mixed_links(picks, if each(false, true) { is_need } else { [false; 14] })
    + with_unknown_holders.map(pick => wait(pids[pick], none))
  steps = picks.map(((waiter, holder)) => (party_of(pids[waiter]), party_of(pids[holder])))
  var all = jobs_of(priorities)
  for at, edit job in all {
    if job.priority == :background { job.set_hold(is_held[at]) }
  }

  shown = text(all, found, Set())
  urgent = [1, 2, 3, 4].filter(job => priorities[job - 1] == :foreground)
  beyond_sight = [100, 101] + with_unknown_holders.map(pick => party_of(pids[pick]))
  is_in_doubt =
    urgent.any(job => beyond_sight.any(party => job == party or leads_to(job, party, steps)))
  for job in 1..=4 {
    delayed = urgent.filter(each => leads_to(each, job, steps))
    state: Text = if urgent.has(job) {
      "running"
    } else if urgent.is_empty() {
      if is_held[job - 1] { "running (held)" } else { "running" }
    } else if delayed.is_empty() and not is_held[job - 1] {
      "throttled"
    } else if delayed.is_empty() {
      if is_in_doubt and steps.any(step => step.1 == job) { "throttled (held)" } else { "held" }
    } else {
      "favored for {delayed.map(model_name).join(", ")}"
    }

    expect shown.lines()[job].words().list().join(" ")
      == "{job} {job * 10} {priorities[job - 1].name} {state} sh -c 'a b'"
  }
}

test "a circle or an unknown holder is only reported once its waits have lasted" {
  all = jobs_of([:background, :background])
  fresh = [wait(20, 10), wait(20, none)].map(each => Wait { ..each, has_lasted: false })
  expect warnings(all, fresh + [wait(10, 20)], Set()).is_empty()
  expect warnings(all, [Wait { ..wait(10, 100), has_lasted: false }], Set()).size == 1
}

fn wait_for_record(waiter: Int, holder: Int, record: Int) -> Wait {
  var found = wait(waiter, holder)
  found.lock = Lock { ..found.lock, kind: :posix, first: record, last: record }
  found
}

test "a wait for many records of one file takes one line" {
  found = List.filled_by(5000, record => wait_for_record(10, 20, record))
  expect text(jobs_of([:foreground, :background]), found, Set()).count("waits for") == 1
}

test "the status never says the same thing twice" (picks: Picks) {
  found = List.filled_by(picks.size * 2, at => {
    (waiter, holder) = picks[at / 2]
    wait_for_record(pids[waiter], pids[holder], record: at)
  })

  lines = text(jobs_of([:foreground, :background, :background, :background]), found, Set()).lines()
  expect Set.of(lines).size == lines.size
}
