// Finds which file a needed path leads to, under the name that /proc/locks has for it, and whether
// a leased file could be run.
import cores
import file_details
import io
import system
import tasks
import ./devices
import ./locks { FileId }

// A mount that has stopped answering mustn't hold the daemon up while jobs are stopped. So other
// threads do the lookups, a batch at a time.
const time_for_a_batch = 100ms
const batch_size = 100

// That takes about 30 µs a path, so an answer serves for a few looks, and no look asks for so many
// that it holds up relief.
const refresh_interval = 150ms
const lookups_per_look = 2000

pub type Finder { answers: Map<Text, Answer> = Map() }

data Answer { file: FileId? = none, expires: MonotonicTime, stalled_since: MonotonicTime? = none }

pub fn Finder.new() -> Finder { Finder {} }

// A path that can't be looked up, for whatever reason, is left out.
pub fn Finder.files_at(edit self, paths: Set<Text>, now: MonotonicTime) -> Map<Text, FileId> {
  @files_by(paths, now, batch => look_up_in_time(batch))
}

fn Finder.files_by(
  edit self,
  paths: Set<Text>,
  now: MonotonicTime,
  look_up: concurrent fn([Text]) -> List<FileId?>?,
) -> Map<Text, FileId> {
  @answers.retain((path, _) => paths.has(path))
  for path in paths { _ = @answers.get_or_insert(path, Answer { expires: now }) }
  due = paths.keys()
    .filter(path => now >= @answers[path].expires)
    .sorted_by(path => @answers[path].expires)

  var doubtful = List<Text>()
  for batch in due.first_items(lookups_per_look).chunks(batch_size) {
    doubtful.append(batch.filter(path => @answers[path].stalled_since is not none))
    others = batch.filter(path => @answers[path].stalled_since is none)
    if look_up(others) is some(files) {
      @note_files(others, files, now)
    } else {
      doubtful.append(others)
    }
  }

  // These are asked for one by one, and side by side, so that none has to wait for another.
  for at, answer in tasks.map(doubtful, max_tasks: batch_size, path => look_up([path])) {
    if answer is some(files) {
      @note_files([doubtful[at]], files, now)
    } else {
      @note_stall(doubtful[at], now)
    }
  }

  Map.of_pairs(@answers.filter_map((path, answer) => (path, try answer.file)))
}

fn Finder.note_files(edit self, paths: [Text], files: [FileId?], now: MonotonicTime) {
  for at, path in paths {
    @answers[path] = Answer { file: files[at], expires: now + refresh_interval }
  }
}

// A lookup that's given up keeps its thread until the mount answers, so the delays keep doubling.
fn Finder.note_stall(edit self, path: Str, now: MonotonicTime) {
  since = @answers[path].stalled_since else now
  @answers[path] = Answer { expires: now + (now - since), stalled_since: since }
}

fn look_up_in_time(paths: [Text]) -> List<FileId?>? {
  tasks.limit_waits(
    time_for_a_batch,
    () => cores.without_blocking(() => identify(paths)),
  ) catch cores.Interrupted(_) {
    return none
  }
}

fn identify(names: [Text]) -> List<FileId?> {
  // Opening a file could break a lease on it, or wait for a pipe's other end.
  claim never uses files except [io.stat, io.real_path, devices.read_mounts]

  var listed = Map<Int, Text>()
  names.map(name => {
    path = system.any_path(name)
    stat = try (io.stat(path) catch _ { none })
    device = listed.get_or_insert_by(stat.device, () => devices.listed_name(path, stat.device))
    FileId { device, inode: u64.wrap(stat.inode) }
  })
}

// A path that can't be looked up in time is taken for one.
pub fn may_include_an_executable(paths: [Text]) -> Bool {
  claim never uses files except [file_details.metadata]

  if paths.is_empty() { return false }
  tasks.limit_waits(
    time_for_a_batch,
    () => cores.without_blocking(() => paths.any(path => may_be_executable(path))),
  ) catch cores.Interrupted(_) {
    true
  }
}

fn may_be_executable(path: Str) -> Bool {
  found = file_details.metadata(system.any_path(path), follow: true) catch _ { return true }
  found is some(file) and (file.mode & 0o111) != 0
}
