// Compares a running watcher with slow models of its waits, on drawn histories.
import json
import server/scenarios { remove_file, run_command, wait, write_file }
import ../comparison
import ../main { with_herd }
import ../samples {
  Cow, Few, daisy, fern, file_of, maud, table_of, tagged, weighing, with_own_tags,
}
import ./helpers {
  Watcher, lenient_copying_command, lenient_watch_command, replayed, save, status_command, the_copy,
  watch_command,
}
import ./pretend_proc { show_proc }

// What the herd file has, as each model describes that, or what else is going on.
type State<T> = closed(T) | held_open(T) | refused | missing
type Beats = Int where 1 <= it <= 4

// The file is written at each beat of 4 s. If it flickers, it has three cows for a moment first.
data Spell<T> { state: State<T>, beats: Beats, flickers: Bool, has_new_watcher: Bool }

// What a beat left in the file, and whether the watcher was restarted at its beginning.
data Beat<T> { state: State<T>, cows: List<Cow>, has_new_watcher: Bool }

// Plays the spells to a watcher, and calls `check` at the end of each beat. `cows_in` is given a
// new number each time, from which to make new weights.
fn play_spells<T: Copy>(
  command: Str,
  spells: [Spell<T>],
  refused_file: [u8],
  cows_in: fn(T, Int) -> List<Cow>,
  check: fn(Beat<T>),
) {
  var options = "--removal-settle 6s --bulk-removal-settle 14s"
  if spells.any(spell => spell.state is :held_open(_)) { options.add(" --wait-for-close") }
  show_proc(:closed)
  var watcher = Watcher.start("{command} {options}")
  wait(2s)
  for index, spell in spells {
    for beat in 0..spell.beats {
      save([daisy, fern, maud])
      show_proc(if spell.state is :held_open(_) { :writing } else { :reading })
      if spell.flickers { wait(300ms) }
      var cows = List<Cow>()
      match spell.state {
        :closed(contents) | :held_open(contents) => {
          cows = cows_in(contents, 4 * index + beat)
          save(cows)
        }
        :refused => write_file("HERD.DAT", refused_file)
        :missing => remove_file("HERD.DAT")
      }

      has_new_watcher = spell.has_new_watcher and beat == 0
      if has_new_watcher { watcher.restart() }
      wait(if spell.flickers { 3700ms } else { 4s })
      check(Beat { state: spell.state, cows, has_new_watcher })
    }
  }
}

// Which of three cows the file has.
type Present = [Bool; 3]
type Spells = List<Spell<Present>> where it.size <= 6

fn present_cows(present: Present, weight: Int) -> List<Cow> {
  [0, 1, 2].filter(at => present[at]).map(at => weighing([daisy, fern, maud][at], weight))
}

// The rule for the waits, in beats. A removal needs two of them, and a bulk removal four.
data Model { accepted: List<Cow>, gone: List<Text> = [], beats: Int = 0 }

fn Model.beat(edit self, state: State<Present>, cows: [Cow]) {
  gone = @accepted.map(cow => cow.tag).filter(tag => not cows.any(cow => cow.tag == tag))
  if state is not :closed(_) | :held_open(_) or gone != @gone { @beats = 0 }
  @gone = gone
  if state is :closed(_) or @beats > 0 { @beats += 1 }
  needed = if gone.is_empty() { 1 } else if gone.size == @accepted.size { 4 } else { 2 }
  if state is :closed(_) and @beats >= needed { @accepted = cows }
}

test "a removal comes when its wait has run out and no sooner, whatever is written meanwhile" (
  spells: Spells,
) with scenarios {
  set_time_limit(120s)
  with_herd([daisy, fern, maud], () => {
    var model = Model { accepted: [daisy, fern, maud] }
    play_spells(watch_command, spells, file_of([daisy, daisy]), present_cows, beat => {
      if beat.has_new_watcher { model.beats = 0 }
      model.beat(beat.state, beat.cows)
      expect replayed().animals == table_of(model.accepted)
    })
  })
}

// How many records have each of three tags, and how many have none.
type Copies = [Few; 4]
type LenientSpells = List<Spell<Copies>> where it.size <= 6

const drawn_tags: List<Text> = ["UK101", "UK102", "UK103", ""]

// No two records have the same weight, so a value that leaks from any of them shows.
fn records_with(copies: Copies, beat: Int) -> List<Cow> {
  var cows = List<Cow>()
  for round in 0..2 {
    for at, tag in drawn_tags {
      if round < copies[at] {
        cows.push(weighing(tagged(daisy, tag), 8 * beat + cows.size))
      }
    }
  }

  cows
}

// The rules for --set-aside, in the same beats as Model. A shared tag needs four of them.
data LenientModel {
  accepted: List<Cow>,
  gone: List<Text> = [],
  gone_beats: Int = 0,
  shared_beats: [Int; 3] = [0; 3],
  copied: List<Cow>,  // all the slots of the copy
  live: Int = 0,
  live_beats: Int = 0,
}

// A copy may come at any time between the end of its wait and the next reading.
fn LenientModel.offer_copy(edit self, cows: [Cow]) {
  needed = if cows.size >= @copied.size { 0 } else if cows.is_empty() { 4 } else { 2 }
  if @live_beats > needed or (@live_beats == needed and the_copy() == file_of(cows)) {
    @copied = cows
  }
}

fn LenientModel.restart(edit self) { self = LenientModel { accepted: @accepted, copied: @copied } }

fn LenientModel.beat(edit self, state: State<Copies>, cows: [Cow]) {
  (:closed(copies) | :held_open(copies)) = state else return @restart()
  own = with_own_tags(cows)
  if own.is_empty() and not cows.is_empty() { return @restart() }
  is_closed = state is :closed(_)
  if cows.size != @live { @live_beats = 0 }
  @live = cows.size
  if is_closed or @live_beats > 0 { @live_beats += 1 }
  for at in 0..3 {
    runs = copies[at] > 1 and (is_closed or @shared_beats[at] > 0)
    @shared_beats[at] = if runs { @shared_beats[at] + 1 } else { 0 }
  }

  lacking = @accepted.filter(cow => not own.any(other => other.tag == cow.tag))
  if copies[..3].has(2) {
    @gone_beats = 0
    if is_closed and @shared_beats.all(beats => beats == 0 or beats >= 4) {
      @accepted = own + lacking
      @offer_copy(cows)
    }

    return
  }

  gone = lacking.map(cow => cow.tag)
  if gone != @gone { @gone_beats = 0 }
  @gone = gone
  if is_closed or @gone_beats > 0 { @gone_beats += 1 }
  needed = if gone.is_empty() { 1 } else if gone.size == @accepted.size { 4 } else { 2 }
  if is_closed and @gone_beats >= needed {
    @accepted = own
    @offer_copy(cows)
  }
}

fn expect_status(accepted: [Cow], cows: [Cow]) {
  result = run_command(status_command)
  own = with_own_tags(cows)
  if own.is_empty() and not cows.is_empty() {
    expect (result.exit_code, result.stdout) == (1, "")
    return
  }

  numbers = Map.of(drawn_tags, tag => {
    (
      copy tag,
      List.filled_by(cows.size, at => at + 1).filter(number => cows[number - 1].tag == tag),
    )
  })

  shared = numbers.filter((tag, slots) => tag != "" and slots.size > 1)
  behind = drawn_tags.filter(tag => {
    not shared.has(tag) and table_of(accepted).get(tag) != table_of(own).get(tag)
  })

  expect result.exit_code == if behind.is_empty() and shared.is_empty() { 0 } else { 3 }
  expect json.decode<comparison.Comparison>(result.stdout)
    == comparison.Comparison { number: replayed().number, behind, shared, untagged: numbers[""] }
}

test "with --set-aside, the feed and the copy have what the rules say and when, whatever is done to the tags" (
  spells: LenientSpells,
  keeps_copy: Bool,
) with scenarios {
  set_time_limit(120s)
  command = if keeps_copy { lenient_copying_command } else { lenient_watch_command }
  cut_short = file_of([daisy]).first_items(20)
  with_herd([daisy, fern], () => {
    var model = LenientModel { accepted: [daisy, fern], copied: [daisy, fern] }
    play_spells(command, spells, cut_short, records_with, beat => {
      if beat.has_new_watcher { model.restart() }
      model.beat(beat.state, beat.cows)
      expect replayed().animals == table_of(model.accepted)
      expect the_copy() == if keeps_copy { some(file_of(model.copied)) } else { none }
      if beat.state is :closed(_) | :held_open(_) { expect_status(model.accepted, beat.cows) }
    })
  })
}
