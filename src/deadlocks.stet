// Finds circles of waits. The kernel only refuses some of those that POSIX locks make.
import graph
import ./waits { Actor, Party, Wait }

// Returns the parties in each deadlock. One that has a single party is among its own processes.
pub fn find(waits: [Wait]) -> List<List<Party>> {
  var between = List<(Party, Party)>()
  var within = List<(Actor, Actor)>()
  for wait in waits {
    holder = wait.holder else continue
    if holder.party != wait.waiter.party {
      between.push((wait.waiter.party, holder.party))
    } else if holder != wait.waiter or holder.process.thread_count == 1 {
      // A process that waits for itself isn't stuck if another of its threads can let go.
      within.push((wait.waiter, holder))
    }
  }

  var found = circles(between)
  for circle in circles(within) { found.push_unique([circle[0].party]) }
  found
}

fn circles<T: Key + Copy + Owned>(edges: [(T, T)]) -> List<List<T>> {
  nodes = Set.of(edges.map(edge => edge.0) + edges.map(edge => edge.1)).keys()
  own_waiters = Set.of(edges.filter(edge => edge.0 == edge.1).map(edge => edge.0))
  graph.strongly_connected_components(nodes, edges)
    .filter(group => group.size > 1 or own_waiters.has(group[0]))
}
