import system { FakeDisk }
import unix { FakeProcess, FileIdentity }

with Fs, Disk, FileInfo, FileControl = FakeDisk.new(), Process = FakeProcess {}

const mount_table = """
  32 1 254:16 / / rw,relatime shared:1 - ext4 /dev/vdb rw
  40 32 0:30 / /run rw - tmpfs tmpfs rw
  24 32 0:6 / /dev rw - devtmpfs devtmpfs rw
  41 32 0:52 / /mnt/office rw - nfs4 office:/herd rw
  90 1 254:16 /home /sandbox rw - ext4 /dev/vdb rw
  """

const read_only = "02100000"
const write_only = "0100001"
const read_write = "0100002"

fn show_descriptor(process: Str, flags: Str, mount: Int, inode: Int, number: Int = 3) {
  info = "pos:\t0\nflags:\t{flags}\nmnt_id:\t{mount}\nino:\t{inode}\n"
  Fs.write_file("/proc/{process}/fdinfo/{number}", info)
  Fs.write_file("/proc/{process}/mountinfo", mount_table)
}

// Makes a herd file that we have open through this mount, and returns its inode number.
fn herd_on(mount: Int) -> Int {
  io.save("HERD.DAT", "")
  inode = file_details.metadata_of(io.open("HERD.DAT")).inode
  show_descriptor("self", read_only, mount, inode)
  Fs.write_file("/proc/self/status", "CapEff:\t000001ffffffffff\n")
  inode
}

test "a descriptor counts if it can write to that inode on that disk" {
  inode = herd_on(32)
  (flags, mount, number, expected) = each(
    (write_only, 32, inode, true),
    (read_write, 32, inode, true),
    (read_write, 90, inode, true),
    (read_only, 32, inode, false),
    (read_write, 32, inode + 1, false),
    (read_write, 40, inode, false),
    (read_write, 9, inode, false),  // A socket's mount isn't listed.
  )

  show_descriptor("70", flags, mount, number)
  expect has_writer("HERD.DAT") == expected
}

test "a mapping counts if it can write to that inode on that disk" {
  inode = herd_on(32)
  (access, device, number, expected) = each(
    ("rw-s", "fe:10", inode, true),
    ("rw-p", "fe:10", inode, false),
    ("r--s", "fe:10", inode, false),
    ("rw-s", "fe:0a", inode, false),
    ("rw-s", "fe:10", inode + 1, false),
  )

  Fs.write_file("/proc/70/maps", "7f00-7f10 {access} 00000000 {device} {number}   /My Herd\n")
  expect has_writer("HERD.DAT") == expected
}

// Linux tells which mount an open file is on, but the fake disk doesn't.
fn tell_mount(mount: Int) {
  FileInfo.id_of.answer_next(:ok(FileIdentity { mount, created: none }))
}

test "it doesn't matter if our standard input has the herd file's inode number" {
  tell_mount(40)
  show_descriptor("self", read_only, 24, herd_on(40), number: 0)
  expect has_writer("HERD.DAT") == false
}

test "there's no telling on a network disk, or on one that isn't listed" {
  _ = herd_on(each(41, 9))
  expect has_writer("HERD.DAT") is none
}

test "there's no telling on a kernel that doesn't show inodes" {
  _ = herd_on(32)
  Fs.write_file("/proc/self/fdinfo/3", "pos:\t0\nflags:\t{read_only}\nmnt_id:\t32\n")
  expect has_writer("HERD.DAT") is none
}

test "there's no telling unless we're root, whoever may write the file" {
  _ = herd_on(32)
  (user, owner, mode, expected) = each(
    (0, 7, 0o666, some(false)),
    (7, 7, 0o644, none),
    (7, 7, 0o664, none),
    (7, 7, 0o646, none),
    (8, 7, 0o644, none),
  )

  file_details.chmod("HERD.DAT", mode)
  file_details.chown("HERD.DAT", owner, none)
  Process.user.answer_next(user)
  expect has_writer("HERD.DAT") == expected
}

test "a hidden process is passed over, but one that can't be read for another reason isn't" {
  show_descriptor("70", read_write, 32, herd_on(32))
  Fs.denied.push("/proc/70/fdinfo")
  expect has_writer("HERD.DAT") == false

  io.make_folders("/proc/71/maps")
  expect has_writer("HERD.DAT") fails io.Error { reason: :is_folder, .. }
}

test "the file's owner can't rule out a writer of root's" {
  show_descriptor("70", read_write, 32, herd_on(32))
  Fs.denied.push("/proc/70/fdinfo")
  file_details.chmod("HERD.DAT", 0o644)
  file_details.chown("HERD.DAT", owner_id, none)
  run_as(:owner)
  expect has_writer("HERD.DAT") is none
}

// The last two kinds of root are only root in a user namespace. A container shows just its own
// programs, but the owner as root, as after `unshare -r`, is still among the machine's.
type Account = root | confined_root | container_root | owner_as_root | owner | stranger
type Hold = nothing | reading | writing | mapping
data Program { is_roots: Bool, hold: Hold, has_lost_first_thread: Bool }
type Programs = List<Program> where it.size <= 4

const owner_id = 7

fn run_as(account: Account) {
  (user, capabilities) = match account {
    :root | :container_root | :owner_as_root => (0, "000001ffffffffff")
    :confined_root => (0, "00000000a80425fb")  // These are Docker's.
    :owner => (owner_id, "0000000000000000")
    :stranger => (owner_id + 1, "0000000000000000")
  }

  Process.user.answer_next(user)
  Fs.write_file("/proc/self/status", "CapEff:\t{capabilities}\nCapBnd:\t000001ffffffffff\n")
  Fs.write_file("/proc/self/uid_map", match account {
    :container_root => "         0     100000      65536\n"
    :owner_as_root => "         0          7          1\n"
    else => "         0          0 4294967295\n"
  })
}

// Shows a program with two threads as Linux would. One that has ended has no files or mappings.
fn show_program(program: Program, id: Int, inode: Int, is_hidden: Bool) {
  for index, thread in ["{id}/task/{id + 1}", "{id}/task/{id}", "{id}"] {
    Fs.write_file("/proc/{thread}/maps", "")
    if is_hidden {
      Fs.denied.append(["/proc/{thread}/fdinfo", "/proc/{thread}/maps"])
    }

    if index > 0 and program.has_lost_first_thread { continue }

    var maps = "7e00-7e10 rw-p 00000000 00:00 0   [stack]\n"
    match program.hold {
      :nothing => {}
      :reading => show_descriptor(thread, read_only, 32, inode)
      :writing => show_descriptor(thread, read_write, 32, inode)
      :mapping => maps.add("7f00-7f10 rw-s 00000000 fe:10 {inode}   /HERD.DAT\n")
    }

    Fs.write_file("/proc/{thread}/maps", maps)
  }
}

test "a writer is found or there's no telling, whoever runs it and whoever runs the watcher" (
  account: Account,
  programs: Programs,
) {
  inode = herd_on(32)
  file_details.chmod("HERD.DAT", 0o644)
  file_details.chown("HERD.DAT", owner_id, none)
  init = Program { is_roots: true, hold: :nothing, has_lost_first_thread: false }
  for at, program in [init] + programs {
    is_visible = account is :root | :container_root
      or (account is :owner | :owner_as_root and not program.is_roots)
    show_program(program, 1 + 2 * at, inode, not is_visible)
  }

  run_as(account)
  writing = programs.filter(program => program.hold is :writing | :mapping)
  expected: Bool? = match account {
    :root | :container_root => not writing.is_empty()
    :confined_root | :owner_as_root | :owner | :stranger => none
  }

  expect has_writer("HERD.DAT") == expected
}

type OtherDisk = tmpfs | dev | network | unlisted
data Namesake { disk: OtherDisk, is_ours: Bool, can_write: Bool }
type Namesakes = List<Namesake> where it.size <= 4

test "files on other disks make no difference, whoever has them open" (
  namesakes: Namesakes,
  is_being_written: Bool,
) {
  inode = herd_on(32)
  tell_mount(32)
  if is_being_written { show_descriptor("70", read_write, 32, inode) }
  for at, namesake in namesakes {
    flags = if namesake.can_write { read_write } else { read_only }
    mount = match namesake.disk {
      :tmpfs => 40
      :dev => 24
      :network => 41
      :unlisted => 9
    }

    // Linux shows the watcher under its number as well.
    processes: List<Text> = if namesake.is_ours { ["self", "60"] } else { ["70"] }
    for process in processes {
      show_descriptor(process, flags, mount, inode, number: 4 + at)
    }
  }

  expect has_writer("HERD.DAT") == is_being_written
}
