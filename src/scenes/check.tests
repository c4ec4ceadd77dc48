// What `check` prints, and what it refuses.
import json
import server/scenarios { CommandResult, run_command, write_file }
import ../main { with_herd }
import ../samples { Cow, calf, daisy, deleted, example_layout, fern, maud, table_of }
import ./helpers { check_command, failure, status_command }
import ./text_samples { text_layout }

test "check prints the animals by tag" with scenarios {
  with_herd([maud, deleted(fern), daisy], () => {
    expected = json.pretty(json.encode(table_of([daisy, maud])))
    expect run_command(check_command) == CommandResult { stdout: "{expected}\n" }
  })
}

test "check reads numbers, counted text and hex, up to an end mark with old bytes after it"
    with scenarios {
  layout = `{"header": {"size": 4, "constants": [{"offset": 0, "hex": "48"}],`
    + ` "slot_count": {"offset": 1, "size": 1, "type": "text"},`
    + ` "deleted_count": {"offset": 2, "size": 1, "type": "text"}},`
    + ` "record": {"size": 12, "deleted": {"offset": 0, "hex": "2a"},`
    + ` "tag": {"offset": 1, "size": 2, "type": "unsigned", "byte_order": "big"},`
    + ` "fields": {"name": {"offset": 3, "size": 5, "type": "pascal_text"},`
    + ` "gain": {"offset": 8, "size": 2, "type": "signed"},`
    + ` "pen": {"offset": 10, "size": 1, "type": "hex"}}},`
    + ` "end_mark": "1a", "ignore_excess": true}`

  with_herd([], () => {
    write_file("layout.json", layout)
    write_file(
      "HERD.DAT",
      "H31\n+AB\u{3}Ivyy\u{10}\u{1}J\n*AB\t???????\n 00\u{4}Fern\u{5}\u{0}K\n\u{1a}old bytes",
    )

    animals = `{"12336":{"name":"Fern","gain":"5","pen":"4b"},`
      + `"16706":{"name":"Ivy","gain":"272","pen":"4a"}}`
    expect run_command(check_command) == CommandResult { stdout: "{json.pretty(animals)}\n" }
  })
}

test "check --set-aside prints the animals with a tag of their own, and logs the rest"
    with scenarios {
  (cows, stderr) = each<(List<Cow>, Text)>(
    ([daisy], ""),
    ([calf, daisy], "set aside: no tag in slot 1\n"),
    (
      [fern, maud, calf, daisy, deleted(daisy), maud, fern, calf],
      "set aside: tag UK102 in slots 1, 7; tag UK103 in slots 2, 6; no tag in slots 3, 8\n",
    ),
  )

  with_herd(cows, () => {
    expected = json.pretty(json.encode(table_of([daisy])))
    expect run_command("{check_command} --set-aside")
      == CommandResult { stdout: "{expected}\n", stderr }
  })
}

test "check says what's wrong with the file or the layout" with scenarios {
  with_herd([daisy, daisy], () => {
    expect run_command(check_command) == failure(1, "tag UK101 is in more than one slot")
    expect run_command("check --layout layout.json --herd x")
      == failure(1, `"x": no such file or folder`)
    expect run_command("check --layout x --herd HERD.DAT")
      == failure(2, `"x": no such file or folder`)

    write_file("layout.json", example_layout.replace(`"offset": 21`, `"offset": 23`))
    expect run_command(check_command)
      == failure(2, `layout.json: "record": a field runs past the record's end`)
  })
}

test "check names a misspelled count in the layout" with scenarios {
  with_herd([], () => {
    write_file("layout.json", text_layout.replace("live_count", "life_count"))
    write_file("HERD.DAT", "01 01\n 01600\n")
    result = run_command(check_command)
    expect result.exit_code == 2 and result.stdout == "" and result.stderr.contains("life_count")
  })
}

test "a tag whose length is too big is called unreadable" with scenarios {
  with_herd([], () => {
    write_file(
      "layout.json",
      text_layout.replace(`1, "size": 2, "type": "text"`, `1, "size": 2, "type": "pascal_text"`),
    )
    write_file("HERD.DAT", "02 02\n \u{1}A600\n \u{2}B480\n")
    command = each<Text>(check_command, "{check_command} --set-aside", status_command)
    expect run_command(command) == failure(1, "slot 2 has an unreadable tag")
  })
}
