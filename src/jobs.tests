import ./samples { process }

test "a job outlasts its command, and a listing that misses its last process" {
  var job = Job.new(JobId(1), :background, ["sh"], 10)
  command = process(10, :exited)
  expect not job.update([command, process(20)])
  expect not job.update([command, process(20), process(12)])
  expect job.members == [process(12)]

  expect not job.update([command])
  expect job.update([command])
}
