// How long a reading with fewer live records waits before it replaces the copy.
import file_details
import io
import server/scenarios {
  CommandResult, main_host, run_command, set_disk_fault, start_command, wait, write_file,
}
import ../main { with_herd }
import ../samples {
  Cow, Few, calf, daisy, deleted, fern, file_of, herd_of, maud, table_of, tagged, weighing,
  with_own_tags,
}
import ./helpers {
  as_of, copying_scan_command, entries_after, lenient_copying_command, replayed, save, scan_command,
  stat_of_copy, status_line, the_copy,
}
import ./text_samples { text_layout }

test "a repack that stalls for 2.5 s leaves the copy whole, though the feed has no wait for it"
    with scenarios {
  (cows, stalls_at, has_new_feed) = each<(List<Cow>, Int, Bool)>(
    ([daisy, daisy] + herd_of(198), 5, false),
    (herd_of(180) + List.filled(20, calf), 180, false),
    (herd_of(200), 0, true),
  )

  with_herd(cows, () => {
    expect run_command("{copying_scan_command} --set-aside --bulk-removal-settle 1s").exit_code == 0
    if has_new_feed {
      main_host().run_function(() => io.remove_tree("feed"))
      save(cows[..stalls_at])
    }

    _ = start_command(lenient_copying_command)
    if not has_new_feed {
      wait(6m)
      save(cows[..stalls_at])
    }

    wait(2500ms)
    expect the_copy() == file_of(cows)
    save(cows.reversed())
    wait(1100ms)
    expect the_copy() == file_of(cows.reversed())
  })
}

test "a scan waits to copy fewer live records, whatever their tags and the deleted slots"
    with scenarios {
  scan =
    "{copying_scan_command} --set-aside --settle 10ms --bulk-removal-settle 1h --removal-settle"
  status = "status --layout layout.json --herd copies/HERD.DAT --feed feed"
  with_herd([], () => {
    write_file("layout.json", text_layout)
    write_file("copies/HERD.DAT", "04 04\n 01600\n 02480\n   040\n   038\n")
    write_file("HERD.DAT", "03 03\n 01600\n 02480\n   040\n")
    process = start_command("{scan} 300ms")
    expect process.wait_for_exit(290ms) is none
    expect entries_after(0) == ["1 added 01", "2 added 02"]
    expect process.wait_for_exit(100ms) == 0
    expect run_command(status)
      == status_line(0, `{"number":2,"behind":[],"shared":{},"untagged":[3]}`)

    write_file("copies/HERD.DAT", "05 03\n*08650\n 01600\n*09700\n 02480\n   040\n")
    write_file("HERD.DAT", "03 03\n 01615\n 02480\n 03040\n")
    again = start_command("{scan} 1h")
    expect again.wait_for_exit(100ms) == 0
    expect again.stderr() == "0 removed, 1 edited, 1 added; the feed ends at 4\n"
    expect run_command(status)
      == status_line(0, `{"number":4,"behind":[],"shared":{},"untagged":[]}`)
  })
}

test "a scan lets go of the feed while its copy waits, and a write spoils just the copy"
    with scenarios {
  with_herd([daisy], () => {
    write_file("copies/HERD.DAT", file_of(herd_of(11)))
    process = start_command(copying_scan_command)
    wait(1m)
    expect run_command(scan_command) == CommandResult {}
    save([daisy])
    expect process.wait_for_exit(1100ms) == 1
    expect process.stderr().lines() == [
      "0 removed, 0 edited, 1 added; the feed ends at 1",
      "the copy has 11 live records, and the herd file 1; waiting 300s in case of a repack",
      "herdwatch: the copy can't be made: the herd file is still being written",
    ]

    expect the_copy() == file_of(herd_of(11)) and replayed() == as_of(1, [daisy])
  })
}

test "a scan goes by the copy that's there at the end of its wait" with scenarios {
  with_herd([daisy], () => {
    write_file("copies/HERD.DAT", file_of(herd_of(2)))
    process = start_command(copying_scan_command)
    wait(3s)
    write_file("copies/HERD.DAT", file_of(herd_of(11)))
    expect process.wait_for_exit(296s) is none and the_copy() == file_of(herd_of(11))
    expect process.wait_for_exit(2s) == 0 and the_copy() == file_of([daisy])
  })
}

test "the copy's wait runs on through a milking, holds up no entry, and is logged once"
    with scenarios {
  cows = [daisy] + List.filled(10, calf)
  with_herd(cows, () => {
    process = start_command(lenient_copying_command)
    wait(5s)
    for weight in 1..=99 {
      save([weighing(daisy, weight)])
      wait(1100ms)
      expect entries_after(weight) == ["{weight + 1} edited UK101"]
      wait(1800ms)
    }

    expect the_copy() == file_of(cows)
    wait(31s)
    expect the_copy() == file_of([weighing(daisy, 99)])
    expect process.stderr().lines().filter(line => line.contains("copy"))
      == ["the copy has 11 live records, and the herd file 1; waiting 300s in case of a repack"]
  })
}

test "a copy that hangs and then has to wait counts as failing until one is written"
    with scenarios {
  cows = [daisy] + List.filled(10, calf)
  with_herd(cows, () => {
    process = start_command(lenient_copying_command)
    wait(5s)
    before = stat_of_copy()
    set_disk_fault(:stalled("copies"))
    save([daisy])
    wait(2m)
    set_disk_fault(:ok)
    wait(1m)
    save([])
    wait(2s)
    save([daisy])
    wait(1m)
    expect stat_of_copy() == before

    // These are the bytes that were last copied.
    save(cows)
    wait(2s)
    expect stat_of_copy() != before and the_copy() == file_of(cows)
    notice = "the copy has 11 live records, and the herd file 1; waiting 300s in case of a repack"
    expect process.stderr().lines().filter(line => line.contains("copy")) == [
      "the copy can't be made: the disk hasn't answered for 60s",
      notice,
      notice,
      "copying works again",
    ]
  })
}

type LiveRecords = Int where 0 <= it <= 13
type OldCopy = sound | is_linked | is_cut_short | has_no_own_tag | is_missing

// After the first, each live record is untagged, has a shared tag or has one of its own.
fn mixed_herd(live: LiveRecords, deleted_slots: Few, shares: Bool) -> List<Cow> {
  List.filled(deleted_slots, deleted(maud)) + List.filled_by(live, at => match at % 3 {
    0 => tagged(daisy, "UK{at}")
    1 if shares => fern
    else => calf
  })
}

test "the copy loses records only when their wait has run out, and no entry waits with it" (
  had: (LiveRecords, Few, Bool),
  has: (LiveRecords, Few),
  old_copy: OldCopy,
  is_once: Bool,
  is_bulk_wait_longer: Bool,
) with scenarios {
  set_time_limit(120s)
  cows = mixed_herd(has.0, has.1, shares: false)
  sound = file_of(mixed_herd(had.0, had.1, shares: had.2))
  with_herd(cows, () => {
    match old_copy {
      :sound => write_file("copies/HERD.DAT", sound)
      :is_linked => {
        write_file("copies/MONDAY.DAT", sound)
        main_host().run_function(() => file_details.make_symlink("MONDAY.DAT", "copies/HERD.DAT"))
      }
      :is_cut_short => write_file("copies/HERD.DAT", sound[..sound.size - 1])
      :has_no_own_tag => write_file("copies/HERD.DAT", file_of(List.filled(had.0, calf)))
      :is_missing => {}
    }

    bulk_wait = if is_bulk_wait_longer { 20s } else { 4s }
    time = if old_copy is not :sound | :is_linked or has.0 >= had.0 {
      1s
    } else if had.0 - has.0 >= 10 or has.0 == 0 {
      max(8s, bulk_wait)
    } else {
      8s
    }

    before = stat_of_copy()
    options = "--removal-settle 8s --bulk-removal-settle {bulk_wait} --recheck 2s"
    process =
      start_command("{lenient_copying_command} {options}{if is_once { " --once" } else { "" }}")
    wait(1100ms)
    expect replayed().animals == table_of(with_own_tags(cows.filter(cow => not cow.is_deleted)))
    if time > 1s {
      wait(time - 1300ms)
      expect stat_of_copy() == before and process.exit_code() is none
      wait(if is_once { 300ms } else { 3300ms })
    }

    expect stat_of_copy() != before and the_copy() == file_of(cows)
    expect process.exit_code() == if is_once { some(0) } else { none }
  })
}
