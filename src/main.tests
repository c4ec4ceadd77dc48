// These tests run the real main on a simulated machine.
import file_details
import system
import unix
import server/scenarios {
  CommandResult, main_host, power_loss, remove_file, run_command, set_disk_fault, start_command,
  wait, write_file,
}
import ./samples {
  Cow, Few, calf, daisy, deleted, example_layout, fern, file_of, herd_of, maud, table_of, tagged,
  weighing, with_own_tags,
}
import ./scenes/helpers {
  as_of, copying_scan_command, copying_watch_command, entries_after, failure,
  lenient_copying_command, lenient_watch_command, replayed, save, save_and_scan, scan_command,
  show_descriptor, stat_of_copy, status_command, status_line, swap_feed, the_copy, watch_command,
}
import ./scenes/text_samples { text_layout }

// Runs a scene on a machine whose herd file starts with these slots.
pub fn with_herd(cows: [Cow], scene: fn()) {
  file = file_of(cows)
  scenarios.run(
    main,
    autostart: false,
    files: [("layout.json", example_layout), ("HERD.DAT", file[..])],
    scene,
  )
}

test "a wait of no time is refused" with scenarios {
  with_herd([daisy], () => {
    option = each("--settle", "--removal-settle", "--bulk-removal-settle")
    result = run_command("{scan_command} {option} 0s")
    expect result.exit_code == 2 and result.stderr.contains("must be longer than 0s")
  })
}

test "the herd file is left alone even if it's given as the feed" with scenarios {
  with_herd([daisy], () => {
    expect run_command("watch --layout layout.json --herd HERD.DAT --feed HERD.DAT").exit_code == 1
    expect scenarios.read_file_bytes("HERD.DAT") == file_of([daisy])
  })
}

test "with --wait-for-close, nothing is accepted if there's no telling" with scenarios {
  with_herd([daisy], () => {
    result = run_command("{scan_command} --wait-for-close")
    expect result.exit_code == 1 and result.stderr.contains("--wait-for-close needs")
    expect replayed() == as_of(0, [])
  })
}

test "the help says where --wait-for-close's limits are" with scenarios {
  with_herd([], () => {
    help = run_command("watch --help").stdout.words().list().join(" ")
    expect help.contains("README.md lists the writers that it can't see")
  })
}

test "with --wait-for-close, a repack may pause for as long as it likes" with scenarios {
  with_herd([daisy, deleted(fern), maud], () => {
    show_descriptor("self", "0100000")
    write_file("/proc/self/status", "CapEff:\t000001ffffffffff\n")
    process = start_command("{watch_command} --wait-for-close")
    wait(5s)
    show_descriptor("70", "0100002")
    main_host().run_function(() => {
      file = io.open_to_write("HERD.DAT")
      file.resize(0)
      file.write_at(0, file_of([]))
      wait(6m)
      file.write_at(0, file_of([daisy, maud, fern]))
      wait(10s)
      file.close()
    })

    remove_file("/proc/70/fdinfo/3")
    wait(2s)
    expect entries_after(2) == ["3 added UK102"]
    expect process.stderr().contains("the herd file is still open for writing")
  })
}

// Which of three cows the file has, or what else is going on.
type State = holds([Bool; 3]) | is_held_open([Bool; 3]) | is_refused | is_missing
type Beats = Int where 1 <= it <= 4

// The file is written at each beat. If it flickers, it has every cow for a moment before that.
data Spell { state: State, beats: Beats, flickers: Bool, has_new_watcher: Bool }
type Spells = List<Spell> where it.size <= 6

// The rule for the waits, in beats of 4 s. A removal needs two of them, and a bulk removal four.
data Model { accepted: List<Cow>, gone: List<Text> = [], beats: Int = 0 }

fn Model.beat(edit self, state: State, cows: [Cow]) {
  gone = @accepted.map(cow => cow.tag).filter(tag => not cows.any(cow => cow.tag == tag))
  if state is not :holds(_) | :is_held_open(_) or gone != @gone { @beats = 0 }
  @gone = gone
  if state is :holds(_) or @beats > 0 { @beats += 1 }
  needed = if gone.is_empty() { 1 } else if gone.size == @accepted.size { 4 } else { 2 }
  if state is :holds(_) and @beats >= needed { @accepted = cows }
}

fn cows_in(state: State, weight: u16) -> List<Cow> {
  match state {
    :holds(has) | :is_held_open(has) =>
      [0, 1, 2].filter(at => has[at]).map(at => Cow { ..[daisy, fern, maud][at], weight })
    :is_refused | :is_missing => [daisy, daisy]
  }
}

test "a removal comes when its wait has run out and no sooner, whatever is written meanwhile" (
  spells: Spells,
) with scenarios {
  set_time_limit(120s)
  with_herd([daisy, fern, maud], () => {
    var command = "{watch_command} --removal-settle 6s --bulk-removal-settle 14s"
    if spells.any(spell => spell.state is :is_held_open(_)) { command.add(" --wait-for-close") }
    write_file("/proc/self/status", "CapEff:\t000001ffffffffff\n")
    show_descriptor("self", "0100000")
    var process = start_command(command), model = Model { accepted: [daisy, fern, maud] }
    wait(2s)
    for index, spell in spells {
      for beat in 0..spell.beats {
        save([daisy, fern, maud])
        show_descriptor("self", "0100000")
        show_descriptor("70", if spell.state is :is_held_open(_) { "0100002" } else { "0100000" })
        if spell.flickers { wait(300ms) }
        cows = cows_in(spell.state, u16(4 * index + beat))
        if spell.state is :is_missing { remove_file("HERD.DAT") } else { save(cows) }
        if spell.has_new_watcher and beat == 0 {
          process.signal(:kill)
          expect process.wait_for_exit(1s) == 137
          process = start_command(command)
          model.beats = 0
        }

        wait(if spell.flickers { 3700ms } else { 4s })
        model.beat(spell.state, cows)
        expect replayed().animals == table_of(model.accepted)
      }
    }
  })
}

test "a shared tag's wait starts again after a still mend, a refusal or a lost file, and nothing else"
    with scenarios {
  (meanwhile, starts_again) = each(
    ("a glimpse of a mend", false),
    ("other slots", false),
    ("an open file", false),
    ("a mend", true),
    ("a mend in an open file", true),
    ("a refusal", true),
    ("a refusal of an open file", true),
    ("no file", true),
  )

  with_herd([daisy, fern, fern], () => {
    write_file("/proc/self/status", "CapEff:\t000001ffffffffff\n")
    show_descriptor("self", "0100000")
    _ = start_command("{lenient_watch_command} --wait-for-close --bulk-removal-settle 20s")
    wait(each(10s, 1m))  // The wait may have run out already.
    if meanwhile.contains("open") { show_descriptor("70", "0100002") }
    if meanwhile == "no file" {
      remove_file("HERD.DAT")
    } else if meanwhile.contains("mend") {
      save([daisy, fern])
    } else {
      save(if meanwhile.contains("refusal") { [fern, fern] } else { [fern, fern, daisy, fern] })
    }

    wait(if meanwhile.contains("glimpse") { 300ms } else { 3s })
    save([daisy, fern, fern, maud])
    show_descriptor("self", "0100000")
    show_descriptor("70", "0100000")
    wait(12s)
    expect replayed().animals.has(maud.tag) == not starts_again
    wait(10s)
    expect replayed().animals.has(maud.tag)
  })
}

test "a tag that's shared for a moment starts a removal's wait again, even in an open file"
    with scenarios {
  with_herd([daisy, fern, maud], () => {
    write_file("/proc/self/status", "CapEff:\t000001ffffffffff\n")
    show_descriptor("self", "0100000")
    _ = start_command("{lenient_watch_command} --wait-for-close --removal-settle 20s")
    wait(5s)
    save([daisy, fern])
    wait(10s)
    show_descriptor("70", each("0100000", "0100002"))
    twin = tagged(calf, "TWIN")
    save([daisy, fern, twin, twin])
    wait(3s)
    show_descriptor("70", "0100000")
    save([daisy, fern])
    wait(19s)
    expect entries_after(3).is_empty()
    wait(3s)
    expect entries_after(3) == ["4 removed UK103"]
  })
}

// How many records have each of three tags, and how many have none.
type Copies = [Few; 4]
type Tagging = closed(Copies) | held_open(Copies) | cut_short | no_file
data Phase { tagging: Tagging, beats: Beats, flickers: Bool, has_new_watcher: Bool }
type Phases = List<Phase> where it.size <= 6

const drawn_tags: List<Text> = ["UK101", "UK102", "UK103", ""]

// No two records have the same weight, so a value that leaks from any of them shows.
fn records_with(copies: Copies, first_weight: Int) -> List<Cow> {
  var cows = List<Cow>()
  for round in 0..2 {
    for at, tag in drawn_tags {
      if round < copies[at] {
        cows.push(weighing(tagged(daisy, tag), first_weight + cows.size))
      }
    }
  }

  cows
}

// The rules for --set-aside, in the same beats as Model. A shared tag needs four of them.
data LenientModel {
  accepted: List<Cow>,
  gone: List<Text> = [],
  gone_beats: Int = 0,
  shared_beats: [Int; 3] = [0; 3],
  copied: List<Cow>,  // all the slots of the copy
  live: Int = 0,
  live_beats: Int = 0,
}

// A copy may come at any time between the end of its wait and the next reading.
fn LenientModel.offer_copy(edit self, cows: [Cow]) {
  needed = if cows.size >= @copied.size { 0 } else if cows.is_empty() { 4 } else { 2 }
  if @live_beats > needed or (@live_beats == needed and the_copy() == file_of(cows)) {
    @copied = cows
  }
}

fn LenientModel.restart(edit self) { self = LenientModel { accepted: @accepted, copied: @copied } }

fn LenientModel.beat(edit self, tagging: Tagging, cows: [Cow]) {
  (:closed(copies) | :held_open(copies)) = tagging else return @restart()
  own = with_own_tags(cows)
  if own.is_empty() and not cows.is_empty() { return @restart() }
  is_closed = tagging is :closed(_)
  if cows.size != @live { @live_beats = 0 }
  @live = cows.size
  if is_closed or @live_beats > 0 { @live_beats += 1 }
  for at in 0..3 {
    runs = copies[at] > 1 and (is_closed or @shared_beats[at] > 0)
    @shared_beats[at] = if runs { @shared_beats[at] + 1 } else { 0 }
  }

  lacking = @accepted.filter(cow => not own.any(other => other.tag == cow.tag))
  if copies[..3].has(2) {
    @gone_beats = 0
    if is_closed and @shared_beats.all(beats => beats == 0 or beats >= 4) {
      @accepted = own + lacking
      @offer_copy(cows)
    }

    return
  }

  gone = lacking.map(cow => cow.tag)
  if gone != @gone { @gone_beats = 0 }
  @gone = gone
  if is_closed or @gone_beats > 0 { @gone_beats += 1 }
  needed = if gone.is_empty() { 1 } else if gone.size == @accepted.size { 4 } else { 2 }
  if is_closed and @gone_beats >= needed {
    @accepted = own
    @offer_copy(cows)
  }
}

fn expect_status(accepted: [Cow], cows: [Cow]) {
  result = run_command(status_command)
  own = with_own_tags(cows)
  if own.is_empty() and not cows.is_empty() {
    expect (result.exit_code, result.stdout) == (1, "")
    return
  }

  numbers = Map.of(drawn_tags, tag => {
    (
      copy tag,
      List.filled_by(cows.size, at => at + 1).filter(number => cows[number - 1].tag == tag),
    )
  })

  shared = numbers.filter((tag, slots) => tag != "" and slots.size > 1)
  behind = drawn_tags.filter(tag => {
    not shared.has(tag) and table_of(accepted).get(tag) != table_of(own).get(tag)
  })

  expect result.exit_code == if behind.is_empty() and shared.is_empty() { 0 } else { 3 }
  expect json.decode<comparison.Comparison>(result.stdout)
    == comparison.Comparison { number: replayed().number, behind, shared, untagged: numbers[""] }
}

test "with --set-aside, the feed and the copy have what the rules say and when, whatever is done to the tags" (
  phases: Phases,
  keeps_copy: Bool,
) with scenarios {
  set_time_limit(120s)
  with_herd([daisy, fern], () => {
    var command = "{lenient_watch_command} --removal-settle 6s --bulk-removal-settle 14s"
    if keeps_copy { command.add(" --copy-to copies") }
    if phases.any(phase => phase.tagging is :held_open(_)) { command.add(" --wait-for-close") }
    write_file("/proc/self/status", "CapEff:\t000001ffffffffff\n")
    show_descriptor("self", "0100000")
    var process = start_command(command)
    var model = LenientModel { accepted: [daisy, fern], copied: [daisy, fern] }
    wait(2s)
    for index, phase in phases {
      for beat in 0..phase.beats {
        save([daisy, fern, maud])
        show_descriptor("self", "0100000")
        show_descriptor("70", if phase.tagging is :held_open(_) { "0100002" } else { "0100000" })
        if phase.flickers { wait(300ms) }
        var cows = List<Cow>()
        match phase.tagging {
          :closed(copies) | :held_open(copies) => {
            cows = records_with(copies, 8 * (4 * index + beat))
            save(cows)
          }
          :cut_short => write_file("HERD.DAT", file_of([daisy])[..20])
          :no_file => remove_file("HERD.DAT")
        }

        if phase.has_new_watcher and beat == 0 {
          process.signal(:kill)
          expect process.wait_for_exit(1s) == 137
          process = start_command(command)
          model.restart()
        }

        wait(if phase.flickers { 3700ms } else { 4s })
        model.beat(phase.tagging, cows)
        expect replayed().animals == table_of(model.accepted)
        expect the_copy() == if keeps_copy { some(file_of(model.copied)) } else { none }
        if phase.tagging is :closed(_) | :held_open(_) { expect_status(model.accepted, cows) }
      }
    }
  })
}

test "a scan copies each reading that it accepts, and its entries stay if it can't" with scenarios {
  scan = "watch --once --set-aside --layout layout.json --herd pc/HERD.DAT --feed feed"
    + " --settle 10ms --removal-settle 20ms --bulk-removal-settle 200ms --copy-to"
  status = "status --layout layout.json --herd copies/HERD.DAT --feed feed"
  with_herd([], () => {
    write_file("layout.json", text_layout)
    write_file("pc/HERD.DAT", "04 03\n 01600\n*09700\n 02480\n   040\n")
    expect run_command("{scan} copies") == CommandResult {
      stderr: "set aside: no tag in slot 4\n0 removed, 0 edited, 2 added; the feed ends at 2\n",
    }

    expect the_copy() == "04 03\n 01600\n*09700\n 02480\n   040\n".bytes
    expect run_command(status)
      == status_line(0, `{"number":2,"behind":[],"shared":{},"untagged":[4]}`)

    write_file("pc/HERD.DAT", "03 03\n 01600\n 02480\n   040\n")
    expect run_command("{scan} copies") == CommandResult { stderr: "set aside: no tag in slot 3\n" }
    write_file("pc/HERD.DAT", "03 03\n 01615\n 02480\n")
    expect run_command("{scan} copies") == failure(
      1,
      "the herd file was refused: the header's count of slots is 3, but the file has 2",
    )
    expect run_command(status)
      == status_line(0, `{"number":2,"behind":[],"shared":{},"untagged":[3]}`)

    write_file("plain", "not a folder\n")
    write_file("pc/HERD.DAT", "03 03\n 01615\n 02480\n   040\n")
    expect run_command("{scan} plain") == CommandResult {
      exit_code: 1,
      stderr: "set aside: no tag in slot 3\n0 removed, 1 edited, 0 added; the feed ends at 3\n"
        + "herdwatch: the copy can't be made: \"plain\": it isn't a folder\n",
    }

    write_file("copies/HERD.DAT", "left by something else\n")
    write_file("copies/notes.txt", "mine\n")
    expect run_command("{scan} copies") == CommandResult { stderr: "set aside: no tag in slot 3\n" }
    expect run_command(status)
      == status_line(0, `{"number":3,"behind":[],"shared":{},"untagged":[3]}`)
    expect scenarios.read_file("copies/notes.txt") == "mine\n"
  })
}

test "the copy never takes the herd file's place" with scenarios {
  (herd, folder) = each(
    ("HERD.DAT", "."),
    ("pc/HERD.DAT", "pc"),
    ("pc/HERD.DAT", "links/../pc/"),
    ("pc/HERD.DAT", "pc_link"),
    ("links/HERD.DAT", "pc"),
    ("alias/HERD.DAT", "alias"),
  )

  with_herd([daisy], () => {
    write_file("pc/HERD.DAT", file_of([daisy]))
    write_file("alias/REAL.DAT", file_of([daisy]))
    before = main_host().run_function(() => {
      io.make_folders("links")
      file_details.make_symlink("pc", "pc_link")
      file_details.make_symlink("../pc/HERD.DAT", "links/HERD.DAT")
      file_details.make_symlink("REAL.DAT", "alias/HERD.DAT")
      io.stat(system.any_path(herd))
    })

    command = "watch --once --layout layout.json --herd {herd} --feed feed --copy-to {folder}"
    expect run_command(command) == CommandResult {
      exit_code: 1,
      stderr: "0 removed, 0 edited, 1 added; the feed ends at 1\n"
        + "herdwatch: the copy can't be made: it would replace the herd file\n",
    }

    expect main_host().run_function(() => io.stat(system.any_path(herd))) == before
  })
}

test "the copy may be in the feed's folder, but never in a batch's place" with scenarios {
  with_herd([daisy], () => {
    expect run_command("{scan_command} --copy-to feed").exit_code == 0
    expect scenarios.read_file_bytes("feed/HERD.DAT") == file_of([daisy])

    write_file("000000000001.jsonl", file_of([daisy]))
    expect run_command(
      "watch --once --layout layout.json --herd 000000000001.jsonl --feed feed --copy-to feed"
    ) == failure(1, "the copy can't be made: it would replace a batch of the feed")
    expect replayed() == as_of(1, [daisy])
  })
}

test "whatever fails, the copy is a whole reading, and is never ahead of the feed" with scenarios {
  set_time_limit(120s)
  with_herd([daisy, deleted(maud)], () => {
    had_copy = each(true, false)
    expect run_command(if had_copy { copying_scan_command } else { scan_command }).exit_code == 0
    before = the_copy()
    save([daisy, fern])
    var exit_code = 1
    simulate(() => { exit_code = run_command(copying_scan_command).exit_code })
    power_loss()
    if exit_code == 0 or the_copy() != before {
      expect the_copy() == file_of([daisy, fern])
      expect replayed() == as_of(2, [daisy, fern])
    }

    save([daisy, fern])
    expect run_command(copying_scan_command).exit_code == 0
    expect the_copy() == file_of([daisy, fern])
    expect main_host().run_function(() => io.list_names("copies")) == ["HERD.DAT"]
  })
}

test "a watcher copies a repack, but not the same bytes again until it's restarted" with scenarios {
  with_herd([daisy, deleted(fern), maud], () => {
    process = start_command(copying_watch_command)
    wait(5s)
    expect the_copy() == file_of([daisy, deleted(fern), maud])
    save([maud, daisy])
    wait(1100ms)
    expect the_copy() == file_of([maud, daisy]) and entries_after(2).is_empty()

    before = stat_of_copy()
    save([maud, daisy])
    wait(5m)
    expect stat_of_copy() == before

    process.signal(:kill)
    expect process.wait_for_exit(1s) == 137
    _ = start_command(copying_watch_command)
    wait(1100ms)
    expect stat_of_copy() != before and the_copy() == file_of([maud, daisy])
  })
}

test "a copy that fails is logged once, and tried again at each accepted reading" with scenarios {
  with_herd([daisy], () => {
    write_file("copies", "not a folder\n")
    process = start_command(copying_watch_command)
    wait(2m)
    remove_file("copies")
    write_file("copies/HERD.DAT/notes.txt", "in the way\n")
    save([daisy, fern])
    wait(2m)
    main_host().run_function(() => io.remove_tree("copies"))
    wait(32s)
    expect the_copy() == file_of([daisy, fern])

    main_host().run_function(() => io.remove_tree("copies"))
    write_file("copies", "not a folder\n")
    save([fern, daisy])
    wait(2s)

    // These are the bytes that were last copied.
    remove_file("copies")
    save([daisy, fern])
    wait(2s)
    expect the_copy() == file_of([daisy, fern])
    expect process.stderr().lines()[1..] == [
      "0 removed, 0 edited, 1 added; the feed ends at 1",
      `the copy can't be made: "copies": it isn't a folder`,
      "0 removed, 0 edited, 1 added; the feed ends at 2",
      "copying works again",
      `the copy can't be made: "copies": it isn't a folder`,
      "copying works again",
    ]
  })
}

test "a copy that hangs holds up no entry, and then skips to the newest reading" with scenarios {
  with_herd([daisy], () => {
    process = start_command(copying_watch_command)
    wait(5s)
    set_disk_fault(:stalled("copies"))
    for weight in 1..=4 {
      save([weighing(daisy, weight)])
      wait(1100ms)
      expect entries_after(weight) == ["{weight + 1} edited UK101"]
    }

    (time, notices) = each<(Duration, List<Str>)>(
      (50s, []),
      (1h, ["the copy can't be made: the disk hasn't answered for 60s", "copying works again"]),
    )

    wait(time)
    set_disk_fault(:ok)
    wait(1s)
    expect the_copy() == file_of([weighing(daisy, 4)])
    expect process.stderr().lines()[6..] == notices
  })
}

test "a scan whose copy hangs doesn't keep the next one from the feed" with scenarios {
  with_herd([daisy], () => {
    expect run_command(copying_scan_command).exit_code == 0
    set_disk_fault(:stalled("copies"))
    process = start_command(copying_scan_command)
    wait(5s)
    save_and_scan([daisy, fern])
    expect process.exit_code() is none
    set_disk_fault(:ok)
    expect process.wait_for_exit(1s) == 0
  })
}

test "a watcher that can't write the feed stops, and doesn't copy that reading" with scenarios {
  with_herd([daisy], () => {
    process = start_command(copying_watch_command)
    wait(5s)
    swap_feed("old")
    save([daisy, fern])
    expect process.wait_for_exit(1m) == 1
    expect the_copy() == file_of([daisy])
  })
}

test "a write that comes right after a reading is accepted doesn't reach the copy" with scenarios {
  with_herd([daisy], () => {
    _ = start_command(copying_watch_command)
    wait(5s)
    set_disk_fault(:stalled("copies"))
    save([daisy, fern])
    wait(1100ms)
    write_file("HERD.DAT", "torn")
    set_disk_fault(:ok)
    wait(1m)
    expect the_copy() == file_of([daisy, fern])
  })
}

test "the copy doesn't take the place of a herd file that a repack has just removed"
    with scenarios {
  with_herd([], () => {
    write_file("pc/HERD.DAT", file_of([daisy]))
    main_host().run_function(() => {
      io.make_folders("links")
      file_details.make_symlink("../pc/HERD.DAT", "links/HERD.DAT")
    })

    // The feed's syncs leave time between the reading and its copy.
    herd = each("pc/HERD.DAT", "links/HERD.DAT")
    process =
      start_command("watch --once --layout layout.json --herd {herd} --feed feed --copy-to pc")
    wait(500ms)
    set_disk_fault(:slow(1s))
    wait(1s)
    main_host().edit_disk(disk => { _ = disk.files.swap_remove("pc/HERD.DAT") })
    expect process.wait_for_exit(1m) == 1
    expect process.stderr()
      == "0 removed, 0 edited, 1 added; the feed ends at 1\n"
        + "herdwatch: the copy can't be made: \"{herd}\": no such file or folder\n"
    expect scenarios.read_file_bytes("pc/HERD.DAT") is none
  })
}

test "whatever fails, a running watcher's copy is whole, and catches up" with scenarios {
  set_time_limit(120s)
  with_herd([daisy], () => {
    process = start_command(copying_watch_command)
    wait(5s)
    save([fern, daisy])
    simulate(() => wait(3s))
    if each(false, true) { power_loss() }
    if the_copy() != file_of([daisy]) {
      expect the_copy() == file_of([fern, daisy]) and replayed() == as_of(2, [daisy, fern])
    }

    save([daisy])
    if process.exit_code() is not none { _ = start_command(copying_watch_command) }
    wait(1m)
    expect the_copy() == file_of([daisy])
  })
}

test "a repack that stalls for 2.5 s leaves the copy whole, though the feed has no wait for it"
    with scenarios {
  (cows, stalls_at, has_new_feed) = each<(List<Cow>, Int, Bool)>(
    ([daisy, daisy] + herd_of(198), 5, false),
    (herd_of(180) + List.filled(20, calf), 180, false),
    (herd_of(200), 0, true),
  )

  with_herd(cows, () => {
    expect run_command("{copying_scan_command} --set-aside --bulk-removal-settle 1s").exit_code == 0
    if has_new_feed {
      main_host().run_function(() => io.remove_tree("feed"))
      save(cows[..stalls_at])
    }

    _ = start_command(lenient_copying_command)
    if not has_new_feed {
      wait(6m)
      save(cows[..stalls_at])
    }

    wait(2500ms)
    expect the_copy() == file_of(cows)
    save(cows.reversed())
    wait(1100ms)
    expect the_copy() == file_of(cows.reversed())
  })
}

test "a scan waits to copy fewer live records, whatever their tags and the deleted slots"
    with scenarios {
  scan =
    "{copying_scan_command} --set-aside --settle 10ms --bulk-removal-settle 1h --removal-settle"
  status = "status --layout layout.json --herd copies/HERD.DAT --feed feed"
  with_herd([], () => {
    write_file("layout.json", text_layout)
    write_file("copies/HERD.DAT", "04 04\n 01600\n 02480\n   040\n   038\n")
    write_file("HERD.DAT", "03 03\n 01600\n 02480\n   040\n")
    process = start_command("{scan} 300ms")
    expect process.wait_for_exit(290ms) is none
    expect entries_after(0) == ["1 added 01", "2 added 02"]
    expect process.wait_for_exit(100ms) == 0
    expect run_command(status)
      == status_line(0, `{"number":2,"behind":[],"shared":{},"untagged":[3]}`)

    write_file("copies/HERD.DAT", "05 03\n*08650\n 01600\n*09700\n 02480\n   040\n")
    write_file("HERD.DAT", "03 03\n 01615\n 02480\n 03040\n")
    again = start_command("{scan} 1h")
    expect again.wait_for_exit(100ms) == 0
    expect again.stderr() == "0 removed, 1 edited, 1 added; the feed ends at 4\n"
    expect run_command(status)
      == status_line(0, `{"number":4,"behind":[],"shared":{},"untagged":[]}`)
  })
}

type LiveRecords = Int where 0 <= it <= 13
type OldCopy = sound | is_linked | is_cut_short | has_no_own_tag | is_missing

// After the first, each live record is untagged, has a shared tag or has one of its own.
fn mixed_herd(live: LiveRecords, deleted_slots: Few, shares: Bool) -> List<Cow> {
  List.filled(deleted_slots, deleted(maud)) + List.filled_by(live, at => match at % 3 {
    0 => tagged(daisy, "UK{at}")
    1 if shares => fern
    else => calf
  })
}

test "the copy loses records only when their wait has run out, and no entry waits with it" (
  had: (LiveRecords, Few, Bool),
  has: (LiveRecords, Few),
  old_copy: OldCopy,
  is_once: Bool,
  is_bulk_wait_longer: Bool,
) with scenarios {
  set_time_limit(120s)
  cows = mixed_herd(has.0, has.1, shares: false)
  sound = file_of(mixed_herd(had.0, had.1, shares: had.2))
  with_herd(cows, () => {
    match old_copy {
      :sound => write_file("copies/HERD.DAT", sound)
      :is_linked => {
        write_file("copies/MONDAY.DAT", sound)
        main_host().run_function(() => file_details.make_symlink("MONDAY.DAT", "copies/HERD.DAT"))
      }
      :is_cut_short => write_file("copies/HERD.DAT", sound[..sound.size - 1])
      :has_no_own_tag => write_file("copies/HERD.DAT", file_of(List.filled(had.0, calf)))
      :is_missing => {}
    }

    bulk_wait = if is_bulk_wait_longer { 20s } else { 4s }
    time = if old_copy is not :sound | :is_linked or has.0 >= had.0 {
      1s
    } else if had.0 - has.0 >= 10 or has.0 == 0 {
      max(8s, bulk_wait)
    } else {
      8s
    }

    before = stat_of_copy()
    options = "--removal-settle 8s --bulk-removal-settle {bulk_wait} --recheck 2s"
    process =
      start_command("{lenient_copying_command} {options}{if is_once { " --once" } else { "" }}")
    wait(1100ms)
    expect replayed().animals == table_of(with_own_tags(cows.filter(cow => not cow.is_deleted)))
    if time > 1s {
      wait(time - 1300ms)
      expect stat_of_copy() == before and process.exit_code() is none
      wait(if is_once { 300ms } else { 3300ms })
    }

    expect stat_of_copy() != before and the_copy() == file_of(cows)
    expect process.exit_code() == if is_once { some(0) } else { none }
  })
}

test "a scan lets go of the feed while its copy waits, and a write spoils just the copy"
    with scenarios {
  with_herd([daisy], () => {
    write_file("copies/HERD.DAT", file_of(herd_of(11)))
    process = start_command(copying_scan_command)
    wait(1m)
    expect run_command(scan_command) == CommandResult {}
    save([daisy])
    expect process.wait_for_exit(1100ms) == 1
    expect process.stderr().lines() == [
      "0 removed, 0 edited, 1 added; the feed ends at 1",
      "the copy has 11 live records, and the herd file 1; waiting 300s in case of a repack",
      "herdwatch: the copy can't be made: the herd file is still being written",
    ]

    expect the_copy() == file_of(herd_of(11)) and replayed() == as_of(1, [daisy])
  })
}

test "a scan goes by the copy that's there at the end of its wait" with scenarios {
  with_herd([daisy], () => {
    write_file("copies/HERD.DAT", file_of(herd_of(2)))
    process = start_command(copying_scan_command)
    wait(3s)
    write_file("copies/HERD.DAT", file_of(herd_of(11)))
    expect process.wait_for_exit(296s) is none and the_copy() == file_of(herd_of(11))
    expect process.wait_for_exit(2s) == 0 and the_copy() == file_of([daisy])
  })
}

test "the copy's wait runs on through a milking, holds up no entry, and is logged once"
    with scenarios {
  cows = [daisy] + List.filled(10, calf)
  with_herd(cows, () => {
    process = start_command(lenient_copying_command)
    wait(5s)
    for weight in 1..=99 {
      save([weighing(daisy, weight)])
      wait(1100ms)
      expect entries_after(weight) == ["{weight + 1} edited UK101"]
      wait(1800ms)
    }

    expect the_copy() == file_of(cows)
    wait(31s)
    expect the_copy() == file_of([weighing(daisy, 99)])
    expect process.stderr().lines().filter(line => line.contains("copy"))
      == ["the copy has 11 live records, and the herd file 1; waiting 300s in case of a repack"]
  })
}

test "the copy's wait starts again after another count, a refusal, a lost file or a restart"
    with scenarios {
  (meanwhile, starts_again) = each(
    ("a glimpse of another count", false),
    ("other records", false),
    ("other records in an open file", false),
    ("another count", true),
    ("another count in an open file", true),
    ("a refusal", true),
    ("a refusal of an open file", true),
    ("no file", true),
    ("a restart", true),
  )

  command = "{lenient_copying_command} --wait-for-close --removal-settle 20s --recheck 1s"
  with_herd([daisy, calf], () => {
    write_file("copies/HERD.DAT", file_of(herd_of(4)))
    write_file("/proc/self/status", "CapEff:\t000001ffffffffff\n")
    show_descriptor("self", "0100000")
    process = start_command(command)
    wait(10s)
    if meanwhile.contains("open") { show_descriptor("70", "0100002") }
    if meanwhile == "no file" {
      remove_file("HERD.DAT")
    } else if meanwhile == "a restart" {
      process.signal(:kill)
    } else if meanwhile.contains("count") {
      save([daisy, calf, calf])
    } else {
      save(if meanwhile.contains("refusal") { [calf, calf] } else { [fern, deleted(maud), daisy] })
    }

    wait(if meanwhile.contains("glimpse") { 300ms } else { 3s })
    save([daisy, fern])
    show_descriptor("self", "0100000")
    show_descriptor("70", "0100000")
    if meanwhile == "a restart" { _ = start_command(command) }
    wait(15s)
    expect the_copy() == file_of(if starts_again { herd_of(4) } else { [daisy, fern] })
    wait(9s)
    expect the_copy() == file_of([daisy, fern])
  })
}

test "a watcher that's told to stop ends by that signal, quietly, and frees the feed"
    with scenarios {
  (signal, exit_code) = each<(unix.SignalKind, Int)>((:term, 143), (:int, 130), (:hup, 129))
  with_herd([daisy], () => {
    process = start_command("{copying_watch_command} --recheck 1h")
    wait(5m)
    if each(false, true) { set_disk_fault(:stalled("copies")) }
    save([daisy, fern])
    wait(1100ms)
    save([daisy, fern, maud])
    wait(each(0s, 500ms))
    process.signal(signal)
    expect process.wait_for_exit(100ms) == exit_code
    expect process.stderr().lines()[2..] == ["0 removed, 0 edited, 1 added; the feed ends at 2"]
    expect run_command(scan_command)
      == CommandResult { stderr: "0 removed, 0 edited, 1 added; the feed ends at 3\n" }
  })
}
