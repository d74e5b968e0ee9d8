import ./jobs { Priority }
import ./samples { jobs_of, wait }

fn throttled_ids(priorities: [Priority], waits: [Wait]) -> List<Int> {
  var ids = List<Int>()
  for at, allowance in allowances(jobs_of(priorities), waits) {
    if allowance is :throttled(_) { ids.push(at + 1) }
  }

  ids
}

const one_urgent: List<Priority> = [:foreground, :background, :background, :background]

test "relief follows the whole chain, in any order, and through any process of a job" {
  expect throttled_ids(one_urgent, []) == [2, 3, 4]
  expect throttled_ids(one_urgent, [wait(10, 20)]) == [3, 4]
  expect throttled_ids(one_urgent, [wait(21, 30), wait(10, 20)]) == [4]
  expect throttled_ids(one_urgent, [wait(10, 100), wait(100, 30)]) == [2, 4]
}

test "other waits earn no relief" {
  others = [wait(20, 10), wait(30, 40), wait(100, 20), wait(10, none)]
  expect throttled_ids(one_urgent, others) == [2, 3, 4]
}

test "a deadlock is only relieved if the foreground is caught up in it" {
  circle = [wait(20, 30), wait(30, 20)]
  expect throttled_ids(one_urgent, circle) == [2, 3, 4]
  expect throttled_ids(one_urgent, circle + [wait(10, 30)]) == [4]
}

type Number = Int where 1 <= it <= 6

// Numbers 1 to 5 are jobs, and 6 is an outsider.
test "matches a simple model" (priorities: [Priority; 5], pairs: List<(Number, Number)>) {
  var is_needed = [false] + priorities.map(priority => priority == :foreground) + [false]
  for _ in 0..6 {
    for (from, to) in pairs {
      if is_needed[from] { is_needed[to] = true }
    }
  }

  pids = [0, 10, 20, 30, 40, 50, 100]
  expected = [1, 2, 3, 4, 5].filter(id => priorities.has(:foreground) and not is_needed[id])
  expect throttled_ids(priorities, pairs.map(((from, to)) => wait(pids[from], pids[to])))
    == expected
}
