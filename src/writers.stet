// Tells whether a program has a file open for writing, by looking through /proc. A lease would tell
// too, but while it's held, the herd program's own open has to wait or fails.
import file_details
import io
import unix { FileInfo, Process }

// Returns none if there's no telling. Programs that /proc hides even from root aren't counted.
pub fn has_writer(path: Path) -> Bool? {
  file = io.open(path)
  details = file_details.metadata_of(file)
  if not can_see_writers() { return none }

  // Our own descriptor shows how /proc names the file's disk, which may not be as stat does.
  var own = descriptors("/proc/self", details.inode).map(descriptor => descriptor.mount)

  // Another of ours may have the same inode number on another disk, as /dev/null often does.
  if FileInfo.id_of(file.handle) is :ok(identity) { own.retain(id => id == identity.mount) }
  disks = mounts("/proc/self").filter(mount => own.has(mount.id))
  if disks.is_empty() or not disks.all(disk => local_kinds.has(disk.kind)) { return none }

  processes = io.list_names("/proc").filter(name => name.to_u64() is not none)
  processes.any(process => is_writer("/proc/{process}", details.inode, disks))
}

// A program can outlive its first thread. Its own folder then shows no mappings and no files, and
// only those of its other threads do.
fn is_writer(process: Path, inode: Int, disks: [Mount]) -> Bool {
  unless_ended(process, () => {
    if has_open(process, inode, disks) { return true }
    maps = text_of("{process}/maps")
    if not maps.is_empty() { return has_mapped(maps, inode, disks) }
    names_in("{process}/task").any(id => {
      thread: Path = "{process}/task/{id}"
      unless_ended(thread, () => {
        has_open(thread, inode, disks) or has_mapped(text_of("{thread}/maps"), inode, disks)
      })
    })
  })
}

// A process or a thread that ends while it's being read gives all sorts of errors.
fn unless_ended(process: Path, search: fn() -> Bool fails io.Error) -> Bool {
  search() catch e {
    if io.exists(process) { fail e }
    false
  }
}

// Root's programs can write any file, whatever its owner and mode, and only root sees them. It
// needs CAP_SYS_PTRACE for that, and without it can't even see most of its own.
fn can_see_writers() -> Bool {
  if Process.user() != 0 or is_root_in_name_only() { return false }
  capabilities = value_in(text_of("/proc/self/status"), "CapEff:", 16) else return false
  (capabilities & cap_sys_ptrace) != 0
}

const cap_sys_ptrace = 1 << 19

// Anyone can be root in a user namespace. That's enough in a container, where it sees every program
// down to the first, but not among the real root's programs.
fn is_root_in_name_only() -> Bool {
  [_, _, user_count, ..] = text_of("/proc/self/uid_map").words().list() else return false
  user_count != "4294967295" and text_of("/proc/1/maps").is_empty()
}

// Other kinds of file system may be written from another machine.
const local_kinds: List<Text> = [
  "bcachefs", "btrfs", "exfat", "ext2", "ext3", "ext4", "f2fs", "fuseblk", "jfs", "msdos", "ntfs3",
  "overlay", "tmpfs", "vfat", "xfs", "zfs",
]

// A sandboxed program has mounts of its own, on the same devices.
fn has_open(process: Path, inode: Int, disks: [Mount]) -> Bool {
  descriptors(process, inode).any(
    descriptor => descriptor.can_write and disks.any(disk => {
      descriptor.mount == disk.id
        or mounts(process)
          .any(mount => mount.id == descriptor.mount and mount.device == disk.device)
    })
  )
}

// A mapping outlives its descriptor. Each line is like "7f00-7f10 rw-s 0000 fe:00 1234 /HERD.DAT".
fn has_mapped(maps: Str, inode: Int, disks: [Mount]) -> Bool {
  maps.split('\n').any(line => {
    [_, "rw-s" | "-w-s" | "rwxs" | "-wxs", _, device, number, ..] =
      line.words().list() else return false
    number.to_int() == inode and disks.any(disk => device_in(device, 16) == disk.device)
  })
}

data Descriptor { mount: Int, can_write: Bool }

// Returns the process's descriptors for files with this inode number, on any disk.
fn descriptors(process: Path, inode: Int) -> List<Descriptor> {
  names_in("{process}/fdinfo").filter_map(number => {
    info = text_of("{process}/fdinfo/{number}")
    if value_in(info, "ino:", 10) != inode { return none }
    flags = try value_in(info, "flags:", 8)
    Descriptor { mount: try value_in(info, "mnt_id:", 10), can_write: (flags & 3) != 0 }
  })
}

fn value_in(info: Str, label: Str, radix: Int) -> Int? {
  require 2 <= radix <= 36

  line = try info.split('\n').first_where(line => line.starts_with(label))
  line.trim_prefix(label).trim().parse_digits(radix)
}

data Device { major: Int, minor: Int }
data Mount { id: Int, device: Device, kind: Text }

// Each line is like "32 1 254:0 / /home rw shared:1 - ext4 /dev/vda rw".
fn mounts(process: Path) -> List<Mount> {
  text_of("{process}/mountinfo").split('\n').filter_map(line => {
    [id, _, device, ..] = line.words().list() else return none
    kind = try (try line.cut_text(" - ").1).words().first()
    Mount { id: try id.to_int(), device: try device_in(device, 10), kind }
  })
}

fn device_in(text: Str, radix: Int) -> Device? {
  require 2 <= radix <= 36

  (major, minor) = text.cut(':')
  Device { major: try major.parse_digits(radix), minor: try (try minor).parse_digits(radix) }
}

fn names_in(folder: Path) -> List<Text> {
  io.list_names(folder) catch e {
    if not is_gone_or_hidden(e) { fail e }
    []
  }
}

fn text_of(path: Path) -> Text {
  bytes = io.read(path) catch e {
    if not is_gone_or_hidden(e) { fail e }
    return ""
  }

  bytes.utf8_lossy()
}

fn is_gone_or_hidden(error: io.Error) -> Bool { error.reason is :missing | :denied }
