// What `status` prints. models.tests also asks it about drawn files.
import io
import server/scenarios { main_host, remove_file, run_command, start_command, wait, write_file }
import ../main { with_herd }
import ../samples { calf, daisy, deleted, fern, tagged }
import ./helpers { failure, save, save_and_scan, scan_command, status_command, status_line }

test "status sorts tags as text, and numbers slots from 1" with scenarios {
  with_herd([], () => {
    save_and_scan([tagged(daisy, "9"), tagged(fern, "8")])
    cows = ["70", "6", "", "100", "70", "100", "10", "9"].map(tag => tagged(fern, tag))
    save([deleted(calf)] + cows)
    expect run_command(status_command) == status_line(
      3,
      `{"number":2,"behind":["10","6","8","9"],"shared":{"100":[5,7],"70":[2,6]},"untagged":[4]}`,
    )
  })
}

test "status prints nothing if the herd file or the feed can't be read" with scenarios {
  with_herd([daisy], () => {
    expect run_command(status_command) == failure(1, `"feed": no such file or folder`)
    expect not main_host().run_function(() => io.exists("feed"))
    write_file("feed/notes.txt", "")
    expect run_command(status_command)
      == status_line(3, `{"number":0,"behind":["UK101"],"shared":{},"untagged":[]}`)
    write_file("feed/000000000001.jsonl", "?")
    expect run_command(status_command)
      == failure(1, "the feed is damaged at line 1 of 000000000001.jsonl")
    remove_file("HERD.DAT")
    expect run_command(status_command) == failure(1, `"HERD.DAT": no such file or folder`)
  })
}

test "status doesn't wait for a watcher, or spoil its wait" with scenarios {
  with_herd([daisy, fern], () => {
    expect run_command(scan_command).exit_code == 0
    save([daisy])
    process = start_command(scan_command)
    for _ in 0..4 {
      wait(1s)
      expect run_command(status_command)
        == status_line(3, `{"number":2,"behind":["UK102"],"shared":{},"untagged":[]}`)
    }

    expect process.wait_for_exit(1100ms) == 0
    expect run_command(status_command).exit_code == 0
  })
}
