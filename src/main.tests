// These tests run the real main on a simulated machine.
import server/scenarios { CommandResult, run_command, write_file }
import ./samples { Cow, daisy, deleted, example_layout, fern, file_of, maud, table_of }

const check_command = "check --layout layout.json --herd HERD.DAT"

// Runs a scene on a machine whose herd file starts with these slots.
fn with_herd(cows: [Cow], scene: fn()) {
  file = file_of(cows)
  scenarios.run(
    main,
    autostart: false,
    files: [("layout.json", example_layout), ("HERD.DAT", file[..])],
    scene,
  )
}

fn failure(exit_code: Int, message: Str) -> CommandResult {
  CommandResult { exit_code, stderr: "herdwatch: {message}\n" }
}

test "check prints the animals by tag" with scenarios {
  with_herd([maud, deleted(fern), daisy], () => {
    expected = json.pretty(json.encode(table_of([daisy, maud])))
    expect run_command(check_command) == CommandResult { stdout: "{expected}\n" }
  })
}

test "check says what's wrong with the file or the layout" with scenarios {
  with_herd([daisy, daisy], () => {
    expect run_command(check_command) == failure(1, "tag UK101 is in more than one slot")
    expect run_command("check --layout layout.json --herd x")
      == failure(1, `"x": no such file or folder`)
    expect run_command("check --layout x --herd HERD.DAT")
      == failure(2, `"x": no such file or folder`)

    write_file("layout.json", example_layout.replace(`"offset": 21`, `"offset": 23`))
    expect run_command(check_command)
      == failure(2, `layout.json: "record": a field runs past the record's end`)
  })
}
