import ./jobs { JobId }
import ./samples { need, threaded_actor, wait }

fn job(number: Int) -> Party { :job(JobId(number)) }

test "a circle is found, without those who only wait for it" {
  [circle] =
    find([wait(10, 20), wait(21, 100), wait(100, 11), wait(30, 10)]) else panic("one circle")
  expect Set.of(circle) == Set.of([job(1), job(2), :outsider(100)])
  expect find([wait(10, 20), wait(20, 10), wait(30, 40), wait(40, 30)]).size == 2
}

test "chains, diamonds and unknown holders aren't deadlocks" {
  expect find([wait(10, 20), wait(10, 30), wait(20, 40), wait(30, 40), wait(40, none)]).is_empty()
}

test "a job's processes may take turns, but may also be stuck" {
  expect find([wait(11, 10), wait(12, 10)]).is_empty()
  expect find([wait(11, 10), wait(10, 11), wait(12, 12)]) == [[job(1)]]
}

test "a process that waits for itself is only stuck if it has one thread" {
  var own = wait(10, 10)
  expect find([own]) == [[job(1)]]
  own.waiter = :process(threaded_actor(10))
  own.holder = threaded_actor(10)
  expect find([own]).is_empty()
}

test "a need doesn't close a circle" {
  circle = [need(10, 20), each(need(20, 10), wait(20, 10))]
  expect find(circle).is_empty() and find_certain(circle).is_empty()
}
