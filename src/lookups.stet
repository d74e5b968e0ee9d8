// Finds which file a needed path leads to, under the name that /proc/locks has for it.
import io
import system
import ./locks { FileId }

// A path that can't be looked up, for whatever reason, is left out.
pub fn files_at(paths: [Text]) -> Map<Text, FileId> {
  Map.of_pairs(paths.filter_map(path => (path, try file_at(path))))
}

fn file_at(path: Str) -> FileId? {
  // Opening the file could break a lease on it, or wait for a pipe's other end.
  claim never uses files except [io.stat]

  stat = try (io.stat(system.any_path(path)) catch _ { none })
  FileId { device: device_name(u64.wrap(stat.device)), inode: u64.wrap(stat.inode) }
}

// `stat` puts the major number's 12 bits after the first 8 of the minor's 20.
fn device_name(number: u64) -> Text {
  major = (number >> 8) & 0xfff
  minor = (number & 0xff) | ((number >> 12) & 0xfff00)
  "{major.hex(2)}:{minor.hex(2)}"
}
