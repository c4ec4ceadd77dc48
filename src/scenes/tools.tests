// What `feed` and `table` give to a tool.
import json
import server/scenarios { CommandResult, run_command, start_command, wait, write_file }
import ../main { with_herd }
import ../samples { daisy, fern, maud }
import ./helpers {
  entries_after, failure, feed_command, save, save_and_scan, summary, table_command, watch_command,
}
import ./text_samples { batch_of_three, first_at, first_batch, second_at, second_batch }

fn with_two_batches(scene: fn()) {
  with_herd([], () => {
    write_file("feed/000000000001.jsonl", first_batch)
    write_file("feed/000000000003.jsonl", second_batch)
    scene()
  })
}

test "table prints its last entry's time, or null if there's none" with scenarios {
  with_two_batches(() => {
    animals = `{"01":{"kg":"615"},"02":{"kg":"480"},"03":{"kg":"500"}}`
    expected = json.pretty("\{\"number\":4,\"at\":\"{second_at}\",\"animals\":{animals}}")
    expect run_command(table_command) == CommandResult { stdout: "{expected}\n" }

    write_file("empty/note.txt", "not a batch\n")
    expect run_command("table --feed empty")
      == CommandResult { stdout: "\{\n  \"number\": 0,\n  \"at\": null,\n  \"animals\": \{}\n}\n" }
  })
}

test "table names the entry at which the feed has a gap" with scenarios {
  with_herd([], () => {
    write_file("feed/000000000001.jsonl", batch_of_three)
    write_file(
      "feed/000000000005.jsonl",
      `{"number":5,"batch_end":5,"at":"2027-01-04T06:00:00.123456Z","change":"edited","tag":"01","from":{"kg":"600"},"to":{"kg":"615"}}`
        + "\n",
    )

    expect run_command(table_command)
      == failure(1, "the feed has lost the file that begins with entry 4")
  })
}

test "a tool can carry on from any entry, but not from one that isn't there" with scenarios {
  with_herd([], () => {
    save_and_scan([fern, daisy])
    save_and_scan([fern, maud])
    all: List<Text> = ["1 added UK101", "2 added UK102", "3 removed UK101", "4 added UK103"]
    for number in 0..=4 { expect entries_after(number) == all[number..] }
    expect run_command("{feed_command} --after 5")
      == failure(1, "there's no entry 5, since the feed ends at 4")
  })
}

test "--at has to be the time of entry --after, to the microsecond" with scenarios {
  with_two_batches(() => {
    expect run_command("{feed_command} --after 2 --at {first_at}")
      == CommandResult { stdout: second_batch }
    expect run_command("{feed_command} --after 4 --at {second_at}") == CommandResult {}

    (after, at) = each(
      (3, "2027-01-05T09:15:00.111111Z"),
      (1, "2027-01-04T06:00:00.123457Z"),
      (2, second_at),
      (3, first_at),
      (4, first_at),
    )

    expect run_command("{feed_command} --after {after} --at {at} {each("", "--follow")}")
      == failure(
        1,
        "entry {after} has changed, so the feed was restored or replaced; start again from `table`",
      )
  })
}

test "--at needs a time, and an --after above 0" with scenarios {
  (options, complaint) = each<(Text, Str)>(
    ("--at {first_at}", "--at needs an --after above 0"),
    ("--after 0 --at {first_at}", "--at needs an --after above 0"),
    ("--after 2 --at yesterday", "--at has to be a time"),
    ("--after 2 --at null", "--at has to be a time"),
  )

  with_two_batches(() => {
    result = run_command("{feed_command} {options}")
    expect result.exit_code == 2 and result.stdout == "" and result.stderr.contains(complaint)
  })
}

test "followers get each entry once, across a restart of the watcher" with scenarios {
  with_herd([daisy, fern], () => {
    first = start_command(watch_command)
    wait(2s)
    from_start = start_command("{feed_command} --follow")
    from_middle = start_command("{feed_command} --follow --after 1")
    save([daisy, fern, maud])
    wait(2s)
    expect summary(from_middle.stdout()) == ["2 added UK102", "3 added UK103"]

    first.signal(:term)
    save([fern, maud])
    wait(1s)
    _ = start_command(watch_command)
    wait(6s)
    expect summary(from_middle.stdout()) == ["2 added UK102", "3 added UK103", "4 removed UK101"]
    expect from_start.stdout() == run_command(feed_command).stdout
  })
}
