// What becomes of the feed after kills, power cuts, disk faults and commands that run at once.
import server/scenarios {
  check_all_or_nothing, check_concurrent, main_host, power_loss, run_command, set_disk_fault,
  start_command, wait,
}
import ../main { with_herd }
import ../samples { daisy, fern, file_of, maud, table_of }
import ./helpers {
  as_of, failure, feed_command, replayed, save, save_and_scan, scan_command, status_command,
  table_command, watch_command,
}

test "whatever fails, a reading's entries are all there or all missing" with scenarios {
  set_time_limit(120s)
  with_herd([daisy, fern], () => {
    expect run_command(scan_command).exit_code == 0
    save([daisy, maud])
    check_all_or_nothing(scan_command, reads: [table_command], ignored_files: [
      "feed/000000000003.jsonl",
    ])
  })
}

test "whatever fails, an entry that a tool was given stays as it was" with scenarios {
  set_time_limit(120s)
  with_herd([], () => {
    save_and_scan([daisy])
    save([daisy, fern])
    simulate(() => { _ = run_command(scan_command) })
    given = run_command(feed_command).stdout
    power_loss()
    save_and_scan([maud])
    expect given.size > 0 and run_command(feed_command).stdout.starts_with(given)
    expect replayed().animals == table_of([maud])
  })
}

test "whatever fails, an entry that a follower was given stays as it was" with scenarios {
  set_time_limit(120s)
  with_herd([], () => {
    save_and_scan([daisy])
    follower = start_command("{feed_command} --follow")
    save([daisy, fern])
    simulate(() => { _ = run_command(scan_command) })
    wait(1s)
    given = follower.stdout()
    power_loss()
    save_and_scan([maud])
    expect run_command(feed_command).stdout.starts_with(given)
  })
}

test "a watcher that can't save stops, and the next one catches up" with scenarios {
  with_herd([daisy], () => {
    process = start_command(watch_command)
    wait(5s)
    expect run_command(watch_command) == failure(1, "another watcher is using this feed")
    set_disk_fault(:full)
    main_host().edit_disk(disk => disk.files["HERD.DAT"] = file_of([daisy, fern]))
    expect process.wait_for_exit(1m) == 1
    set_disk_fault(:ok)
    _ = start_command(watch_command)
    wait(2s)
    expect replayed() == as_of(2, [daisy, fern])
  })
}

test "two commands at once act as if one ran after the other" with scenarios {
  with_herd([daisy, fern], () => {
    expect run_command(scan_command).exit_code == 0
    save([daisy, maud])
    (first, second) = each(
      (scan_command, scan_command),
      (scan_command, table_command),
      (table_command, scan_command),
      (scan_command, status_command),
      (status_command, scan_command),
    )
    check_concurrent(first, second, reads: [table_command], busy: ["another watcher"])
  })
}
