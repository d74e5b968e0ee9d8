import ./processes { ProcessId, State }

fn process(pid: Int, session: Int, state: State = :running) -> Details {
  id = ProcessId { pid, start_time: 1 }
  Details { id, name: "sh", state, parent: 1, group: pid, session, thread_count: 1 }
}

test "a job outlasts its command, and a listing that misses its last process" {
  var job = Job.new(JobId(1), :background, ["sh"], 10)
  command = process(10, 10, :exited)
  expect not job.update([command, process(11, 11)])
  expect not job.update([command, process(11, 11), process(12, 10)])
  expect job.members == [process(12, 10)]

  expect not job.update([command])
  expect job.update([command])
}
