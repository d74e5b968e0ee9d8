// Finds circles of waits. The kernel only refuses some of those that POSIX locks make. A need is
// never a link in one, since its job may not be waiting at all.
import graph
import ./waits { Actor, Party, Wait }

// Returns the parties in each circle. One that has a single party is among its own processes. Some
// may clear by themselves, since a job's holder needn't be waiting for the rest of that job.
pub fn find(waits: [Wait]) -> List<List<Party>> {
  var between = List<(Party, Party)>()
  var within = List<(Actor, Actor)>()
  for wait in waits {
    (waiter, holder) = processes_in(wait) else continue
    if holder.party != waiter.party {
      between.push((waiter.party, holder.party))
    } else if holder != waiter or holder.process.thread_count == 1 {
      // A process that waits for itself isn't stuck if another of its threads can let go.
      within.push((waiter, holder))
    }
  }

  var found = circles(between)
  for circle in circles(within) { found.push_unique([circle[0].party]) }
  found
}

// The same for circles that can't clear, because each holder in them is waiting too, and has no
// other thread that could let go.
pub fn find_certain(waits: [Wait]) -> List<List<Party>> {
  certain = waits.filter(wait => wait.is_certain).filter_map(processes_in)
  edges = certain.filter(((waiter, _)) => waiter.process.thread_count == 1)
  within = edges.filter(((waiter, holder)) => waiter.party == holder.party)
  var found = List<List<Party>>()
  for circle in circles(edges) + circles(within) {
    parties = Set.of(circle.map(actor => actor.party))
    if not found.any(known => Set.of(known) == parties) { found.push(parties.keys()) }
  }

  found
}

fn processes_in(wait: Wait) -> (Actor, Actor)? {
  :process(waiter) = wait.waiter else return none
  (waiter, try wait.holder)
}

fn circles<T: Key + Copy + Owned>(edges: [(T, T)]) -> List<List<T>> {
  nodes = Set.of(edges.map(edge => edge.0) + edges.map(edge => edge.1)).keys()
  own_waiters = Set.of(edges.filter(edge => edge.0 == edge.1).map(edge => edge.0))
  graph.strongly_connected_components(nodes, edges)
    .filter(group => group.size > 1 or own_waiters.has(group[0]))
}
