// Says which of a job's processes have to be stopped before which, for it to come to no harm.
//
// A parent such as a shell or su would take its child's stop for Ctrl-Z. And Linux hangs up on a
// process group that has a stopped member if an exit cuts its last *tie*, which is a member whose
// parent is in another of the session's groups. A member that has exited counts too, until it's
// reaped or its parent exits.
import graph
import ./processes { Details }

// A process, and those that have to stop before it does.
pub data Junior { process: Details, elders: List<Details> }

// It can't be cut while its `keeper` is stopped.
data Tie { member: Details, keeper: Details }

// A parent that has stopped is enough: either its child is a tie that can't be cut once it's
// stopped, or the group has a stopped member already. Any other process waits for each of its
// group's ties, or for the parent of one that has exited.
pub spec fn has_to_wait_for(
  process: Details,
  pid: Int,
  live: [Details],
  exited: [Details],
) -> Bool {
  if live.any(each => each.id.pid == process.parent) {
    pid == process.parent
  } else {
    (any member in live {
      member.id.pid == pid and is_in_group_of(process, member) and is_tie(member, live)
    })
      or any member in exited {
        member.parent == pid and is_in_group_of(process, member) and is_tie(member, live)
      }
  }
}

spec fn is_in_group_of(process: Details, member: Details) -> Bool {
  member.session == process.session and member.group == process.group
}

spec fn is_tie(member: Details, live: [Details]) -> Bool {
  with_pid(member.parent, live) is some(parent)
    and parent.session == member.session
    and parent.group != member.group
}

// A listing has each pid once. Should one come twice, the later counts.
spec fn with_pid(pid: Int, live: [Details]) -> Details? {
  live.last_where(process => process.id.pid == pid)
}

// Each live process that's running, with its elders. An elder that descends from the process waits
// for it in turn, and neither is ever stopped, since no order would be safe.
pub fn juniors_in(live: [Details], exited: [Details]) -> List<Junior> {
  claim every process in live {
    if process.state == :running { result.any(junior => junior.process == process) }
  }

  claim every junior in result {
    live.has(junior.process) and has_only_elders(junior, live, exited)
  }

  claim every junior in result { has_every_elder(junior, live, exited) }

  by_pid = index_by_pid(live)
  ties = ties_in(live, exited, by_pid)
  var juniors = List<Junior>()
  for at, process in live {
    invariant every each in live[..at] {
      if each.state == :running { juniors.any(junior => junior.process == each) }
    }

    invariant every junior in juniors {
      live.has(junior.process) and has_only_elders(junior, live, exited)
    }

    invariant every junior in juniors { has_every_elder(junior, live, exited) }

    if process.state != :running { continue }
    junior = junior_of(process, by_pid, ties)
    prove has_every_elder(junior, live, exited) by { cases by_pid.has(process.parent) }
    prove has_only_elders(junior, live, exited) by { cases by_pid.has(process.parent) }
    juniors.push(junior)
  }

  juniors
}

// Whether some of these processes would have to wait for each other.
pub fn is_tangled(live: [Details], exited: [Details]) -> Bool {
  if Set.of(live.map(process => process.group)).size <= 1 and exited.is_empty() { return false }

  by_pid = index_by_pid(live)
  ties = ties_in(live, exited, by_pid)
  edges = live.flat_map(
    process => junior_of(process, by_pid, ties).elders.map(elder => (process.id.pid, elder.id.pid))
  )
  graph.strongly_connected_components(by_pid.keys(), edges).any(circle => circle.size > 1)
}

spec fn is_index(by_pid: Map<Int, Details>, live: [Details]) -> Bool {
  every pid: Int { by_pid.get(pid) == with_pid(pid, live) }
}

fn index_by_pid(live: [Details]) -> Map<Int, Details> {
  claim is_index(result, live)

  Map.of(live, process => (process.id.pid, process))
}

pub spec fn has_only_elders(junior: Junior, live: [Details], exited: [Details]) -> Bool {
  every elder in junior.elders { has_to_wait_for(junior.process, elder.id.pid, live, exited) }
}

pub spec fn has_every_elder(junior: Junior, live: [Details], exited: [Details]) -> Bool {
  every pid: Int {
    if has_to_wait_for(junior.process, pid, live, exited) {
      any elder in junior.elders { elder.id.pid == pid }
    }
  }
}

spec fn is_kept_tie(tie: Tie, live: [Details], exited: [Details]) -> Bool {
  is_tie(tie.member, live)
    and tie.keeper.session == tie.member.session
    and ((live.has(tie.member) and tie.keeper == tie.member)
      or (exited.has(tie.member) and tie.keeper.id.pid == tie.member.parent))
}

fn ties_in(live: [Details], exited: [Details], by_pid: Map<Int, Details>) -> List<Tie> {
  proved require is_index(by_pid, live)
  claim every member in live {
    if is_tie(member, live) { result.has(Tie { member, keeper: member }) }
  }

  claim every member in exited {
    if is_tie(member, live) {
      any tie in result {
        tie.member == member
          and tie.keeper.id.pid == member.parent
          and tie.keeper.session == member.session
      }
    }
  }

  claim every tie in result { is_kept_tie(tie, live, exited) }

  live
      .filter(member => tied_parent(member, by_pid) is not none)
      .map(member => Tie { member, keeper: member })
    + exited.filter_map(member => Tie { member, keeper: try tied_parent(member, by_pid) })
}

fn tied_parent(child: Details, by_pid: Map<Int, Details>) -> Details? {
  parent = try by_pid.get(child.parent)
  if parent.session == child.session and parent.group != child.group { parent } else { none }
}

fn junior_of(process: Details, by_pid: Map<Int, Details>, ties: [Tie]) -> Junior {
  claim result.process == process
  claim if not by_pid.has(process.parent) {
    every tie in ties {
      if tie.member.group == process.group and tie.keeper.session == process.session {
        result.elders.has(tie.keeper)
      }
    }
  }

  if by_pid.get(process.parent) is some(parent) { return Junior { process, elders: [parent] } }

  own = ties.filter(
    tie => tie.member.group == process.group and tie.keeper.session == process.session
  )
  Junior { process, elders: own.map(tie => tie.keeper) }
}
