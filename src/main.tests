// A scene runs the real main on a simulated machine. Those here try its options, and scenes/ has a
// file for each other subject.
import server/scenarios { run_command }
import ./samples { Cow, daisy, example_layout, file_of }
import ./scenes/helpers { scan_command }

// Runs a scene on a machine whose herd file starts with these slots.
pub fn with_herd(cows: [Cow], scene: fn()) {
  file = file_of(cows)
  scenarios.run(
    main,
    autostart: false,
    files: [("layout.json", example_layout), ("HERD.DAT", file[..])],
    scene,
  )
}

test "a wait of no time is refused" with scenarios {
  with_herd([daisy], () => {
    option = each("--settle", "--removal-settle", "--bulk-removal-settle")
    result = run_command("{scan_command} {option} 0s")
    expect result.exit_code == 2 and result.stderr.contains("must be longer than 0s")
  })
}

test "the herd file is left alone even if it's given as the feed" with scenarios {
  with_herd([daisy], () => {
    expect run_command("watch --layout layout.json --herd HERD.DAT --feed HERD.DAT").exit_code == 1
    expect scenarios.read_file_bytes("HERD.DAT") == file_of([daisy])
  })
}

test "the help says where --wait-for-close's limits are" with scenarios {
  with_herd([], () => {
    help = run_command("watch --help").stdout.words().list().join(" ")
    expect help.contains("README.md lists the writers that it can't see")
  })
}
