import file_details
import sim
import system { FakeDisk }
import unix

with Fs, Disk, FileInfo, FileControl = FakeDisk.new()

fn files_at(paths: [Text]) -> Map<Text, FileId> {
  var finder = Finder.new()
  finder.files_at(Set.of(paths), Clock.monotonic())
}

test "a path means whichever file is there now, under any name" {
  for name in ["x", "y"] { Fs.files["/w/{name}"] = [] }
  paths: List<Text> = ["/w", "/w/x", "/w/y", "/w/n"]
  first = files_at(paths)
  expect Set.of(first.values()).size == 3 and not first.has("/w/n")

  file_details.make_hard_link("/w/x", "/w/n")
  expect files_at(paths)["/w/n"] == first["/w/x"]

  io.remove("/w/n")
  file_details.make_symlink("y", "/w/n")
  expect files_at(paths)["/w/n"] == first["/w/y"]
}

test "a path that can't be looked up matches nothing, and the others still do" {
  for name in ["x", "closed/x"] { Fs.files["/w/{name}"] = [] }
  file_details.chmod("/w/closed", 0)
  file_details.make_symlink("loop", "/w/loop")
  bad: Text = each("/w/loop", "/w/closed/x", "/w/x/y", "/w/\u{0}", "/w/{"x".repeat(5000)}")
  expect files_at([bad, "/w/x"]).keys() == ["/w/x"]
}

test "a file that's created or removed is noticed within 150 ms" {
  var finder = Finder.new()
  paths = Set.of([Text("/a")])
  start = Clock.monotonic()
  expect finder.files_at(paths, start).is_empty()
  Fs.files["/a"] = []
  expect finder.files_at(paths, start + 150ms).has("/a")
  io.remove("/a")
  expect finder.files_at(paths, start + 300ms).is_empty()
}

test "every path gets its turn, however many there are" {
  var finder = Finder.new()
  Fs.files["/4999"] = []
  paths = Set.of(List.filled_by(5000, at => "/{at}"))
  start = Clock.monotonic()
  for look in 0..2 { _ = finder.files_at(paths, start + 1s * look) }
  expect finder.files_at(paths, start + 2s).keys() == ["/4999"]
}

// The fake disk's stalls don't hold up a stat, so this plays a dead mount at /mnt.
fn look_up_with_dead_mount(paths: [Text]) -> List<FileId?>? {
  if not paths.any(path => path.starts_with("/mnt/")) { return look_up_in_time(paths) }
  _ = tasks.sleep(time_for_a_batch)
  none
}

test "paths on a dead mount match nothing until it's back, and seldom delay the others" {
  sim.set_max_delay(0ms)
  paths = Set.of(List.filled_by(99, at => "/mnt/{at}") + [Text("/a")])
  for path in paths { Fs.files[path] = [] }
  var finder = Finder.new(), slow_looks = 0
  start = Clock.monotonic()
  while Clock.monotonic() - start < 10s {
    now = Clock.monotonic()
    expect finder.files_by(paths, now, batch => look_up_with_dead_mount(batch)).keys() == ["/a"]
    expect Clock.monotonic() - now <= 200ms
    if Clock.monotonic() > now { slow_looks += 1 }
    _ = tasks.sleep(50ms)
  }

  expect slow_looks <= 8
  expect finder.files_at(paths, start + 20s).size == 100
}
