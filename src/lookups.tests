import file_details
import system { FakeDisk }
import unix

with Fs, Disk, FileInfo, FileControl = FakeDisk.new()

expect device_name(0xfe00) == "fe:00"
expect device_name(0x1b) == "00:1b"
expect device_name(0x12310345) == "103:12345"

test "a path means whichever file is there now, under any name" {
  for name in ["x", "y"] { Fs.files["/w/{name}"] = [] }
  paths: List<Text> = ["/w", "/w/x", "/w/y", "/w/n"]
  first = files_at(paths)
  expect Set.of(first.values()).size == 3 and not first.has("/w/n")

  file_details.make_hard_link("/w/x", "/w/n")
  expect files_at(paths)["/w/n"] == first["/w/x"]

  io.remove("/w/n")
  file_details.make_symlink("y", "/w/n")
  expect files_at(paths)["/w/n"] == first["/w/y"]
}

test "a path that can't be looked up matches nothing, and the others still do" {
  for name in ["x", "closed/x"] { Fs.files["/w/{name}"] = [] }
  file_details.chmod("/w/closed", 0)
  file_details.make_symlink("loop", "/w/loop")
  bad: Text = each("/w/loop", "/w/closed/x", "/w/x/y", "/w/\u{0}", "/w/{"x".repeat(5000)}")
  expect files_at([bad, "/w/x"]).keys() == ["/w/x"]
}
