fn full_path(path: FileName, folder: Str) -> Text {
  Need { path, is_shared: false }.in_folder(folder).path
}

test "a path is as it was given, after the working folder if it's relative" {
  expect full_path("./a/../b/", "/w") == "/w/./a/../b/"
  expect full_path("a", "/") == "/a"
  expect full_path("/data//a", "/w") == "/data//a"
}
