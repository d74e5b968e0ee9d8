fn full_path(path: FileName, folder: Str) -> Text {
  Need { path, is_shared: false }.in_folder(folder).path
}

test "a path is as it was given, after the working folder if it's relative" {
  expect full_path("./a/../b/", "/w") == "/w/./a/../b/"
  expect full_path("a", "/") == "/a"
  expect full_path("/data//a", "/w") == "/data//a"
}

test "--needs wins over --needs-shared for the same file, under any name" {
  (one, other) = (FileId { device: "fe:00", inode: 1 }, FileId { device: "fe:01", inode: 1 })
  files = Map<Text, FileId>.of_pairs([("a", one), ("link", one), ("b", other)])
  declared = [
    Need { path: each("a", "link"), is_shared: true },
    Need { path: "a", is_shared: false },
    Need { path: "b", is_shared: true },
    Need { path: "missing", is_shared: false },
  ]

  job = Job.new(JobId(1), :foreground, ["sh"], 10, declared)
  expect targets_of(job, files).map(target => target.need) == declared[1..3]
}
