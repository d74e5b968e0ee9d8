// Says which of a job's processes have to be stopped before which, for it to come to no harm.
//
// A parent such as a shell or su would take its child's stop for Ctrl-Z. And Linux hangs up on a
// process group that has a stopped member if an exit cuts its last *tie*, which is a member whose
// parent is in another of the session's groups. A member that has exited counts too, until it's
// reaped or its parent exits.
import ./processes { Details }

pub type Kin { by_pid: Map<Int, Details>, ties: List<Tie> }

// It can't be cut while its `keeper` is stopped.
data Tie { member: Details, keeper: Details }

pub fn Kin.of(live: [Details], exited: [Details]) -> Kin {
  by_pid = Map.of(live, process => (process.id.pid, process))
  of_live = live.filter(member => tied_parent(member, by_pid) is not none)
  ties = of_live.map(member => Tie { member, keeper: member })
    + exited.filter_map(member => Tie { member, keeper: try tied_parent(member, by_pid) })
  Kin { by_pid, ties }
}

fn tied_parent(child: Details, by_pid: Map<Int, Details>) -> Details? {
  parent = try by_pid.get(child.parent)
  if parent.session == child.session and parent.group != child.group { parent } else { none }
}

// A parent that has stopped is enough: either this is a tie that can't be cut once it's stopped, or
// the group has a stopped member already. A keeper that descends from the process waits for it in
// turn, and neither is ever stopped, since no order would be safe.
pub fn Kin.elders_of(self, process: Details) -> List<Details> {
  if @by_pid.get(process.parent) is some(parent) { return [parent] }

  @ties
    .filter(tie => tie.member.group == process.group and tie.keeper.session == process.session)
    .map(tie => tie.keeper)
}
