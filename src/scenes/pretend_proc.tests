// The simulated machine has no /proc, so this writes what Linux would show there.
import file_details
import io
import server/scenarios { main_host, remove_file, write_file }

// How the herd program has the herd file open.
pub type Access = closed | reading | writing

// A descriptor's flags, in octal: O_LARGEFILE with O_RDONLY or O_RDWR.
const read_only = "0100000"
const read_write = "0100002"

const every_capability = "000001ffffffffff"
const herd_program = "70"

// Shows the watcher as root, and the herd program with this access. They're shown with the file's
// inode, so call it again once the file has been replaced.
pub fn show_proc(access: Access) {
  write_file("/proc/self/status", "CapEff:\t{every_capability}\n")
  show_descriptor("self", read_only)
  match access {
    :closed => remove_file("/proc/{herd_program}/fdinfo/3")
    :reading => show_descriptor(herd_program, read_only)
    :writing => show_descriptor(herd_program, read_write)
  }
}

fn show_descriptor(process: Str, flags: Str) {
  inode = main_host().run_function(() => {
    // If the file is just dropped, the simulated inotify doesn't report a removal that follows.
    file = io.open("HERD.DAT")
    found = file_details.metadata_of(file).inode
    file.close()
    found
  })

  write_file("/proc/{process}/fdinfo/3", "flags:\t{flags}\nmnt_id:\t32\nino:\t{inode}\n")
  write_file("/proc/{process}/mountinfo", "32 1 254:0 / / rw - ext4 /dev/vda rw\n")
}
