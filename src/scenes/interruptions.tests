// What starts a wait again, and what lets it run on.
import server/scenarios { remove_file, start_command, wait, write_file }
import ../main { with_herd }
import ../samples { calf, daisy, deleted, fern, file_of, herd_of, maud, tagged }
import ./helpers {
  entries_after, lenient_copying_command, lenient_watch_command, replayed, save, the_copy,
}
import ./pretend_proc { Access, show_proc }

test "a shared tag's wait starts again after a still mend, a refusal or a lost file, and nothing else"
    with scenarios {
  (meanwhile, starts_again) = each(
    ("a glimpse of a mend", false),
    ("other slots", false),
    ("an open file", false),
    ("a mend", true),
    ("a mend in an open file", true),
    ("a refusal", true),
    ("a refusal of an open file", true),
    ("no file", true),
  )

  with_herd([daisy, fern, fern], () => {
    show_proc(:closed)
    _ = start_command("{lenient_watch_command} --wait-for-close --bulk-removal-settle 20s")
    wait(each(10s, 1m))  // The wait may have run out already.
    if meanwhile.contains("open") { show_proc(:writing) }
    if meanwhile == "no file" {
      remove_file("HERD.DAT")
    } else if meanwhile.contains("mend") {
      save([daisy, fern])
    } else {
      save(if meanwhile.contains("refusal") { [fern, fern] } else { [fern, fern, daisy, fern] })
    }

    wait(if meanwhile.contains("glimpse") { 300ms } else { 3s })
    save([daisy, fern, fern, maud])
    show_proc(:reading)
    wait(12s)
    expect replayed().animals.has(maud.tag) == not starts_again
    wait(10s)
    expect replayed().animals.has(maud.tag)
  })
}

test "a tag that's shared for a moment starts a removal's wait again, even in an open file"
    with scenarios {
  with_herd([daisy, fern, maud], () => {
    show_proc(:closed)
    _ = start_command("{lenient_watch_command} --wait-for-close --removal-settle 20s")
    wait(5s)
    save([daisy, fern])
    wait(10s)
    show_proc(each<Access>(:reading, :writing))
    twin = tagged(calf, "TWIN")
    save([daisy, fern, twin, twin])
    wait(3s)
    show_proc(:reading)
    save([daisy, fern])
    wait(19s)
    expect entries_after(3).is_empty()
    wait(3s)
    expect entries_after(3) == ["4 removed UK103"]
  })
}

test "the copy's wait starts again after another count, a refusal, a lost file or a restart"
    with scenarios {
  (meanwhile, starts_again) = each(
    ("a glimpse of another count", false),
    ("other records", false),
    ("other records in an open file", false),
    ("another count", true),
    ("another count in an open file", true),
    ("a refusal", true),
    ("a refusal of an open file", true),
    ("no file", true),
    ("a restart", true),
  )

  command = "{lenient_copying_command} --wait-for-close --removal-settle 20s --recheck 1s"
  with_herd([daisy, calf], () => {
    write_file("copies/HERD.DAT", file_of(herd_of(4)))
    show_proc(:closed)
    process = start_command(command)
    wait(10s)
    if meanwhile.contains("open") { show_proc(:writing) }
    if meanwhile == "no file" {
      remove_file("HERD.DAT")
    } else if meanwhile == "a restart" {
      process.signal(:kill)
    } else if meanwhile.contains("count") {
      save([daisy, calf, calf])
    } else {
      save(if meanwhile.contains("refusal") { [calf, calf] } else { [fern, deleted(maud), daisy] })
    }

    wait(if meanwhile.contains("glimpse") { 300ms } else { 3s })
    save([daisy, fern])
    show_proc(:reading)
    if meanwhile == "a restart" { _ = start_command(command) }
    wait(15s)
    expect the_copy() == file_of(if starts_again { herd_of(4) } else { [daisy, fern] })
    wait(9s)
    expect the_copy() == file_of([daisy, fern])
  })
}
