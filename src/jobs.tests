import system { FakeDisk }
import unix
import ./samples { process, stat_line }

with Fs, Disk, FileInfo, FileControl = FakeDisk.new()

fn Job.has_ended_after(edit self, everyone: [Details]) -> Bool {
  Fs.files["/proc/loadavg"] = copy "0.00 0.00 0.00 1/9 20\n".bytes
  @update(everyone)
  not find_ended([self]).is_empty()
}

test "a job outlasts its command, and a listing that misses its last process" {
  var job = Job.new(JobId(1), :background, ["sh"], 10)
  command = process(10, :exited)
  expect not job.has_ended_after([command, process(20)])
  expect not job.has_ended_after([command, process(20), process(12)])
  expect job.members == [process(12)]

  expect not job.has_ended_after([command])
  expect job.has_ended_after([command])
}

test "a job outlasts any number of such listings, while a search finds a process" {
  var job = Job.new(JobId(1), :background, ["sh"], 10)
  Fs.files["/proc/12/stat"] = stat_line(12, "R", session: 10).into_bytes()
  for _ in 0..5 { expect not job.has_ended_after([]) }

  Fs.files["/proc/12/stat"] = stat_line(12, "Z", session: 10).into_bytes()
  expect job.has_ended_after([])
}
