import system { FakeDisk }
import unix

with Fs, Disk, FileInfo, FileControl = FakeDisk.new()

fn stat_line(name: [u8], state: Str, thread_count: Int) -> List<u8> {
  rest = "7 41 40 0 -1 4194304 101 0 0 0 0 0 0 0 20 0 {thread_count} 0 6284 3133440 417\n"
  concat(["42 (", name, ") {state} {rest}"])
}

test "a line of stat is read" {
  expect parse_stat(stat_line("cat", "R", 1)) == Details {
    id: ProcessId { pid: 42, start_time: 6284 },
    name: "cat",
    state: :running,
    parent: 7,
    group: 41,
    session: 40,
    thread_count: 1,
  }

  expect parse_stat(stat_line("cat", each("T", "t"), 1))?.state == :stopped
  expect parse_stat(stat_line("cat", "Z", 1))?.state == :exited
  expect parse_stat("42 (cat) R 7") is none
}

test "a process whose first thread has ended goes by another" {
  Fs.files["/proc/42/stat"] = stat_line("cat", "Z", 2)
  Fs.files["/proc/42/task/42/stat"] = stat_line("cat", "Z", 2)
  expect find(42)?.state == :running

  (letter, state) = each(("S", State.running), ("T", State.stopped))
  Fs.files["/proc/42/task/43/stat"] = stat_line("cat", letter, 2).replace("42 (", "43 (")
  expect find(42) is some(process) and process.state == state and process.live_thread() == 43
  expect find(42)?.thread_count == 1
}

test "no name lets a process pose as a member of another session" (name: List<u8>) {
  posing = concat([name, ") S 1 9 9 (\n", name])
  expect parse_stat(stat_line(posing, "S", 1))?.session == 40
}

test "a process that has gone is left out, but a line that can't be read is a failure" {
  Fs.files["/proc/42/stat"] = stat_line("cat", "S", 1)
  Fs.files["/proc/43/status"] = []
  Fs.files["/proc/locks"] = []
  var scanner = Scanner.new()
  expect scanner.scan(Set(), Clock.monotonic()).map(process => process.id.pid) == [42]

  Fs.files["/proc/43/stat"] = copy "43 (".bytes
  expect scanner.scan(Set(), Clock.monotonic()) fails io.Error { reason: :invalid, .. }
}

test "only the watched sessions are read at every scan" {
  var scanner = Scanner.new()
  start = Clock.monotonic()
  Fs.files["/proc/42/stat"] = stat_line("cat", "S", 1)
  _ = scanner.scan(Set(), start)

  Fs.files["/proc/42/stat"] = stat_line("cat", "T", 1)
  expect scanner.scan(Set(), start + 999ms)[0].state == :running
  expect scanner.scan(Set.of([40]), start + 999ms)[0].state == :stopped

  Fs.files["/proc/42/stat"] = stat_line("cat", "Z", 1)
  expect scanner.scan(Set(), start + 1s)[0].state == :exited
}
