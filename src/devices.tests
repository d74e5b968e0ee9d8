import file_details
import system { FakeDisk }
import unix

with Fs, Disk, FileInfo, FileControl = FakeDisk.new()

test "a device is named by its major and minor numbers" {
  expect listed_name("/a", 0xfe00) == "fe:00"
  expect listed_name("/a", 0x1b) == "00:1b"
  expect listed_name("/a", 0x12310345) == "103:12345"
}

test "a subvolume's file is on the device of the mount that it's really under" {
  Fs.files["/proc/self/mountinfo"] = concat([
    "40 32 0:33 /home /my\\040home rw - btrfs /dev/sdb rw\n",
    "32 1 0:30 /root / rw - btrfs /dev/sda rw\n",
  ])

  for name in ["/my home/a", "/my homework"] { Fs.files[name] = [] }
  file_details.make_symlink("/my home/a", "/link")
  expect listed_name("/link", 0x50) == "00:21"
  expect listed_name("/my home", 0x50) == "00:21"
  expect listed_name("/my homework", 0x51) == "00:1e"
  expect listed_name("/my homework", 0x21) == "00:21"
}
