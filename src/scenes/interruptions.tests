// What starts a wait again, and what lets it run on.
import server/scenarios { remove_file, wait, write_file }
import ../main { with_herd }
import ../samples { Cow, calf, daisy, deleted, fern, file_of, herd_of, maud, tagged }
import ./helpers {
  Watcher, entries_after, lenient_copying_command, lenient_watch_command, replayed, save, the_copy,
}
import ./pretend_proc { show_proc }

// What the herd file has, or what else goes on, for 3 s. A glimpse is too short to hold still.
type Interruption =
  | glimpse(List<Cow>)
  | closed(List<Cow>)
  | held_open(List<Cow>)
  | no_file
  | no_watcher

// At the end the file has the cows of `then`, and is closed.
fn interrupt(edit watcher: Watcher, interruption: Interruption, then: [Cow]) {
  show_proc(if interruption is :held_open(_) { :writing } else { :reading })
  match interruption {
    :glimpse(cows) | :closed(cows) | :held_open(cows) => save(cows)
    :no_file => remove_file("HERD.DAT")
    :no_watcher => watcher.kill()
  }

  wait(if interruption is :glimpse(_) { 300ms } else { 3s })
  save(then)
  show_proc(:reading)
  if interruption is :no_watcher { watcher = Watcher.start(watcher.command) }
}

test "a shared tag's wait starts again after a still mend, a refusal or a lost file, and nothing else"
    with scenarios {
  mended: List<Cow> = [daisy, fern]
  other_slots: List<Cow> = [fern, fern, daisy, fern]
  refused: List<Cow> = [fern, fern]
  (interruption, starts_again) = each<(Interruption, Bool)>(
    (:glimpse(mended), false),
    (:closed(other_slots), false),
    (:held_open(other_slots), false),
    (:closed(mended), true),
    (:held_open(mended), true),
    (:closed(refused), true),
    (:held_open(refused), true),
    (:no_file, true),
  )

  with_herd([daisy, fern, fern], () => {
    show_proc(:closed)
    var watcher =
      Watcher.start("{lenient_watch_command} --wait-for-close --bulk-removal-settle 20s")
    wait(each(10s, 1m))  // The wait may have run out already.
    interrupt(edit watcher, interruption, then: [daisy, fern, fern, maud])
    wait(12s)
    expect replayed().animals.has(maud.tag) == not starts_again
    wait(10s)
    expect replayed().animals.has(maud.tag)
  })
}

test "a tag that's shared for a moment starts a removal's wait again, even in an open file"
    with scenarios {
  twin = tagged(calf, "TWIN")
  shared: List<Cow> = [daisy, fern, twin, twin]
  interruption = each<Interruption>(:closed(shared), :held_open(shared))
  with_herd([daisy, fern, maud], () => {
    show_proc(:closed)
    var watcher = Watcher.start("{lenient_watch_command} --wait-for-close --removal-settle 20s")
    wait(5s)
    save([daisy, fern])
    wait(10s)
    interrupt(edit watcher, interruption, then: [daisy, fern])
    wait(19s)
    expect entries_after(3).is_empty()
    wait(3s)
    expect entries_after(3) == ["4 removed UK103"]
  })
}

test "the copy's wait starts again after another count, a refusal, a lost file or a restart"
    with scenarios {
  other_count: List<Cow> = [daisy, calf, calf]
  other_records: List<Cow> = [fern, deleted(maud), daisy]
  refused: List<Cow> = [calf, calf]
  (interruption, starts_again) = each<(Interruption, Bool)>(
    (:glimpse(other_count), false),
    (:closed(other_records), false),
    (:held_open(other_records), false),
    (:closed(other_count), true),
    (:held_open(other_count), true),
    (:closed(refused), true),
    (:held_open(refused), true),
    (:no_file, true),
    (:no_watcher, true),
  )

  with_herd([daisy, calf], () => {
    write_file("copies/HERD.DAT", file_of(herd_of(4)))
    show_proc(:closed)
    var watcher =
      Watcher.start("{lenient_copying_command} --wait-for-close --removal-settle 20s --recheck 1s")
    wait(10s)
    interrupt(edit watcher, interruption, then: [daisy, fern])
    wait(15s)
    expect the_copy() == file_of(if starts_again { herd_of(4) } else { [daisy, fern] })
    wait(9s)
    expect the_copy() == file_of([daisy, fern])
  })
}
