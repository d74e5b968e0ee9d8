// Names a file's device as /proc/locks does.
import io
import system

// `folder` ends with a slash.
pub data Mount { device: Text, folder: Text }

// `number` is from `stat`, which puts the major number's 12 bits after the first 8 of the minor's.
pub fn listed_name(file: Path, number: Int) -> Text {
  major = (number >> 8) & 0xfff
  own = name_of(major, (number & 0xff) | ((number >> 12) & 0xfff00))
  if major != 0 { return own }

  // For a Btrfs subvolume or an overlay's layer, `stat` makes up a number, and locks have the
  // mount's.
  mounts = read_mounts() catch _ { return own }
  if mounts.any(mount => mount.device == own) { return own }

  real = io.real_path(file) catch _ { return own }
  above = mounts.filter(mount => "{real}/".starts_with(mount.folder))
  above.sorted_by(mount => mount.folder.size).last()?.device else own
}

fn name_of(major: Int, minor: Int) -> Text { "{major.hex(2)}:{minor.hex(2)}" }

pub fn read_mounts() -> List<Mount> {
  system.decode_file_name(io.read("/proc/self/mountinfo")).lines().filter_map(parse_mount)
}

// The line is `36 32 0:33 /home /home rw …`, with octal escapes in the second folder.
fn parse_mount(line: Str) -> Mount? {
  words = line.split(' ').list()
  [_, _, numbers, _, escaped, ..] = words[..] else return none
  (major, minor) = numbers.cut(':')
  folder =
    escaped.replace(`\040`, " ").replace(`\011`, "\t").replace(`\012`, "\n").replace(`\134`, "\\")
  Mount {
    device: name_of(try major.to_int(), try (try minor).to_int()),
    folder: "{folder.trim_suffix("/")}/",
  }
}
