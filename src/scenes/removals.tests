// How long an animal has to be gone before she's removed.
import server/scenarios { start_command, wait }
import ../main { with_herd }
import ../samples { Cow, Few, daisy, deleted, fern, herd_of, maud, table_of }
import ./helpers {
  as_of, entries_after, replayed, save, save_and_scan, scan_command, watch_command,
}

test "a reading is accepted after just the wait that it needs" with scenarios {
  (options, cows, time) = each<(Str, List<Cow>, Duration)>(
    ("--settle 2s --removal-settle 7s", [daisy, maud], 7s),
    ("--settle 2s --removal-settle 1s", [daisy, maud], 2s),
    ("--settle 2s --removal-settle 7s", [fern, daisy], 2s),
    ("--settle 2s --bulk-removal-settle 9s", [maud], 9s),
    ("--removal-settle 7s --bulk-removal-settle 3s", [], 7s),
    ("--settle 8s --bulk-removal-settle 3s", [maud], 8s),
  )

  with_herd([], () => {
    save_and_scan([daisy, fern])
    save(cows)
    process = start_command("{scan_command} {options}")
    wait(time - 100ms)
    expect process.exit_code() is none
    expect process.wait_for_exit(200ms) == 0
    expect replayed().animals == table_of(cows)
  })
}

test "a scan has the bulk wait for ten cows or more, and says so" with scenarios {
  (gone, bulk_wait, notice) = each(
    (9, "1h", ""),
    (10, "200ms", "10 gone from a herd of 12; waiting 200ms in case of a repack\n"),
    (12, "200ms", "12 gone from a herd of 12; waiting 200ms in case of a repack\n"),
  )

  with_herd([], () => {
    save_and_scan(herd_of(12))
    save(herd_of(12 - gone))
    waits = "--settle 10ms --removal-settle 20ms --bulk-removal-settle {bulk_wait}"
    process = start_command("{scan_command} {waits}")
    expect process.wait_for_exit(1s) == 0
    expect process.stderr()
      == "{notice}{gone} removed, 0 edited, 0 added; the feed ends at {12 + gone}\n"
  })
}

test "a write spoils a scan's wait, even if the same cows are still missing" with scenarios {
  with_herd([], () => {
    save_and_scan([daisy, fern])
    cows = each<List<Cow>>([daisy], [])
    save(cows)
    process = start_command(scan_command)
    wait(3500ms)
    save(cows)
    expect process.wait_for_exit(1s) == 1
    expect process.stderr().ends_with("herdwatch: the herd file is still being written\n")
    expect replayed() == as_of(2, [daisy, fern])
  })
}

test "a repack that pauses with cows left out makes no entries, but a lasting removal does"
    with scenarios {
  with_herd([daisy, deleted(fern), maud], () => {
    _ = start_command(watch_command)
    wait(5s)
    for so_far in 0..=2 {
      save([maud, daisy][..so_far])
      wait(4500ms)
    }

    expect entries_after(2).is_empty()
    save([maud])
    wait(5500ms)
    expect entries_after(2) == ["3 removed UK101"]
  })
}

test "a repack that stalls for 8 s on an empty file makes no entries" with scenarios {
  with_herd(herd_of(300), () => {
    _ = start_command(watch_command)
    wait(5s)
    save([])
    wait(8s)
    save(herd_of(300))
    wait(10m)
    expect entries_after(300).size == 0
  })
}

test "a repack that puts a cow back every 3 s makes no entries, however long it takes"
    with scenarios {
  with_herd(herd_of(120), () => {
    _ = start_command(watch_command)
    wait(5s)
    for so_far in 0..=120 {
      save(herd_of(so_far))
      wait(3s)
    }

    wait(10m)
    expect entries_after(120).size == 0
  })
}

test "a sale and an edit reach the feed in 10 s, though a yield is written every 3 s"
    with scenarios {
  with_herd([daisy, fern, maud], () => {
    _ = start_command(watch_command)
    wait(5s)
    save([daisy, deleted(fern), maud])
    wait(100ms)
    withheld = Cow { ..maud, name: "Maud 12 Jan" }
    save([daisy, deleted(fern), withheld])
    for weight in 1..=3 {
      wait(3s)
      save([Cow { ..daisy, weight: u16(weight) }, deleted(fern), withheld])
    }

    wait(800ms)
    expect entries_after(3).first_items(3)
      == ["4 removed UK102", "5 edited UK101", "6 edited UK103"]
  })
}

test "a bulk wait runs on through a milking, and is logged once" with scenarios {
  with_herd(herd_of(10) + [daisy], () => {
    process = start_command(watch_command)
    wait(5s)
    for weight in 1..=99 {
      save([Cow { ..daisy, weight: u16(weight) }])
      wait(3s)
    }

    expect entries_after(11).is_empty()
    save([daisy, fern])
    wait(4500ms)
    expect process.stderr().lines()[2..] == [
      "10 gone from a herd of 11; waiting 300s in case of a repack",
      "10 removed, 0 edited, 1 added; the feed ends at 22",
      "the herd file is accepted again",
    ]
  })
}

test "the log has the start and the end of each bulk wait" with scenarios {
  with_herd(herd_of(300), () => {
    process = start_command(watch_command)
    for stayers in [300, 0, 300, 290, 291] {
      save(herd_of(stayers))
      wait(2m)
    }

    expect process.stderr().lines()[2..] == [
      "300 gone from a herd of 300; waiting 300s in case of a repack",
      "the herd file is accepted again",
      "10 gone from a herd of 300; waiting 300s in case of a repack",
      "9 removed, 0 edited, 0 added; the feed ends at 309",
      "the herd file is accepted again",
    ]
  })
}

type Leavers = Int where 1 <= it <= 12

test "cows that are missing leave the feed after their whole wait, and not if they come back" (
  leavers: Leavers,
  stayers: Few,
  newcomers: Few,
  do_return: Bool,
) with scenarios {
  set_time_limit(120s)
  cows = herd_of(leavers + stayers)
  with_herd(cows, () => {
    _ = start_command(watch_command)
    wait(5s)
    meanwhile = cows[leavers..] + [daisy, fern][..newcomers]
    save(meanwhile)
    wait(if leavers >= 10 or stayers == 0 { 299s } else { 4s })
    expect entries_after(cows.size).size == 0
    if do_return { save(cows + [maud]) }
    wait(2500ms)
    expect replayed()
      == if do_return {
        as_of(cows.size + 1, cows + [maud])
      } else {
        as_of(cows.size + leavers + newcomers, meanwhile)
      }
  })
}
