// What the watcher does about blank and shared tags, with --set-aside.
import json
import server/scenarios { CommandResult, run_command, start_command, wait, write_file }
import ../main { with_herd }
import ../samples { Cow, calf, daisy, fern, herd_of, maud, tagged, weighing }
import ./helpers {
  as_of, check_command, entries_after, failure, lenient_watch_command, replayed, save, scan_command,
  status_command, status_line,
}
import ./text_samples { text_layout }

test "an untagged calf holds nothing back, and is added when she gets her tag" with scenarios {
  with_herd(herd_of(100) + [daisy], () => {
    _ = start_command(lenient_watch_command)
    wait(5s)
    save(herd_of(100) + [weighing(daisy, 615), calf])
    wait(1100ms)
    expect entries_after(101) == ["102 edited UK101"]
    save(herd_of(100) + [weighing(daisy, 615), tagged(calf, "NEW")])
    wait(1100ms)
    expect entries_after(102) == ["103 added NEW"]
  })
}

test "a cow whose tag is wiped is removed after the usual wait" with scenarios {
  with_herd([daisy, fern], () => {
    _ = start_command(lenient_watch_command)
    wait(5s)
    save([daisy, tagged(fern, "")])
    wait(4900ms)
    expect entries_after(2).is_empty()
    wait(200ms)
    expect entries_after(2) == ["3 removed UK102"]
  })
}

test "a mistyped tag holds the feed for one bulk wait, and its mend makes no entries"
    with scenarios {
  with_herd([daisy, fern, maud], () => {
    _ = start_command(lenient_watch_command)
    wait(5s)
    for weight in 1..=99 {
      save([weighing(daisy, weight), fern, tagged(maud, fern.tag)])
      wait(3s)
    }

    expect entries_after(3).is_empty()
    wait(3100ms)
    expect replayed() == as_of(4, [weighing(daisy, 99), fern, maud])
    save([daisy, tagged(maud, fern.tag), fern])
    wait(1100ms)
    expect replayed() == as_of(5, [daisy, fern, maud])
    save([daisy, maud, fern])
    wait(10m)
    expect entries_after(5).is_empty()
  })
}

test "a sale's wait begins once no tag is shared, though the slot's new cow is added before"
    with scenarios {
  with_herd([daisy, fern], () => {
    _ = start_command(lenient_watch_command)
    wait(5s)
    twin = tagged(calf, "TWIN")
    save([daisy, maud, twin, twin])
    wait(1h)
    expect entries_after(2) == ["3 added UK103"]
    save([daisy, maud, twin, calf])
    wait(4900ms)
    expect entries_after(3).is_empty()
    wait(200ms)
    expect entries_after(3) == ["4 removed UK102", "5 added TWIN"]
  })
}

test "each shared tag has a wait of its own" with scenarios {
  with_herd([daisy, fern, maud], () => {
    _ = start_command(lenient_watch_command)
    wait(5s)
    heavier = weighing(daisy, 615)
    save([heavier, fern, fern, maud])
    wait(4m)
    save([heavier, fern, fern, maud, maud])
    wait(2m)
    expect entries_after(3).is_empty()
    save([heavier, fern, fern, maud])
    wait(2100ms)
    expect entries_after(3) == ["4 edited UK101"]
  })
}

test "a scan has a shared tag's whole wait, and a write spoils it" with scenarios {
  with_herd([daisy, fern, fern], () => {
    process = start_command("{scan_command} --set-aside --removal-settle 1h")
    wait(299s)
    expect process.exit_code() is none
    is_spoiled = each(false, true)
    if is_spoiled { save([daisy, fern, fern]) }
    expect process.wait_for_exit(1100ms) == if is_spoiled { 1 } else { 0 }
    expect replayed() == if is_spoiled { as_of(0, []) } else { as_of(1, [daisy]) }
  })
}

test "what's set aside is logged when it changes, and so is each wait for a shared tag"
    with scenarios {
  saves: List<List<Cow>> = [
    [daisy, fern, calf],
    [daisy, fern, weighing(calf, 41)],
    [calf, daisy, fern],
    [calf, daisy, fern, fern],
    [calf, daisy, fern, weighing(fern, 1)],
    [daisy, fern],
  ]

  with_herd([daisy, fern], () => {
    process = start_command(lenient_watch_command)
    for cows in saves {
      wait(3m)
      save(cows)
    }

    wait(3m)
    expect process.stderr().lines()[2..] == [
      "set aside: no tag in slot 3",
      "set aside: no tag in slot 1",
      "set aside: tag UK102 in slots 3, 4; no tag in slot 1",
      "a tag is newly shared; waiting 300s in case of a repack",
      "the herd file is accepted again",
      "nothing is set aside",
    ]
  })
}

test "bad tags are set aside and then mended, and status follows along" with scenarios {
  scan = "{scan_command} --settle 10ms --removal-settle 20ms --bulk-removal-settle"
  with_herd([], () => {
    write_file("layout.json", text_layout)
    write_file("HERD.DAT", "03 03\n 01600\n 02480\n 03500\n")
    expect run_command(scan_command).exit_code == 0

    write_file(
      "HERD.DAT",
      "08 07\n 01615\n 02485\n 02500\n*09700\n   040\n 04350\n 05300\n 05300\n",
    )
    expect run_command(status_command) == status_line(
      3,
      `{"number":3,"behind":["01","03","04"],"shared":{"02":[2,3],"05":[7,8]},"untagged":[5]}`,
    )
    expect run_command("{check_command} --set-aside").stdout
      == json.pretty(`{"01":{"kg":"615"},"04":{"kg":"350"}}`) + "\n"
    expect run_command("{scan} 200ms --set-aside") == CommandResult {
      stderr: "set aside: tag 02 in slots 2, 3; tag 05 in slots 7, 8; no tag in slot 5\n"
        + "a tag is newly shared; waiting 200ms in case of a repack\n"
        + "0 removed, 1 edited, 1 added; the feed ends at 5\n",
    }

    write_file(
      "HERD.DAT",
      "08 06\n 01615\n 02485\n 03500\n*09700\n   040\n 04350\n 05300\n*05300\n",
    )
    expect run_command(status_command)
      == status_line(3, `{"number":5,"behind":["02","05"],"shared":{},"untagged":[5]}`)

    write_file(
      "HERD.DAT",
      "08 06\n 01615\n 02485\n   038\n*09700\n 06040\n 04350\n 05300\n*05300\n",
    )
    process = start_command("{scan} 1h --set-aside")
    expect process.wait_for_exit(1s) == 0
    expect process.stderr()
      == "set aside: no tag in slot 3\n1 removed, 1 edited, 2 added; the feed ends at 9\n"
    expect run_command(status_command)
      == status_line(0, `{"number":9,"behind":[],"shared":{},"untagged":[3]}`)
    expect run_command("{scan} 200ms") == failure(1, "the herd file was refused: slot 3 has no tag")

    write_file("HERD.DAT", "03 03\n   600\n 02480\n 02500\n")
    expect run_command(status_command)
      == failure(1, "no live record has a tag of its own, so the layout may be wrong")
  })
}
