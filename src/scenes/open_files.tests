// What --wait-for-close does. src/writers.tests tries the search for writers itself.
import io
import server/scenarios { main_host, run_command, start_command, wait }
import ../main { with_herd }
import ../samples { daisy, deleted, fern, file_of, maud }
import ./helpers { as_of, entries_after, replayed, scan_command, watch_command }
import ./pretend_proc { show_proc }

test "with --wait-for-close, a repack may pause for as long as it likes" with scenarios {
  with_herd([daisy, deleted(fern), maud], () => {
    show_proc(:closed)
    process = start_command("{watch_command} --wait-for-close")
    wait(5s)
    show_proc(:writing)
    main_host().run_function(() => {
      file = io.open_to_write("HERD.DAT")
      file.resize(0)
      file.write_at(0, file_of([]))
      wait(6m)
      file.write_at(0, file_of([daisy, maud, fern]))
      wait(10s)
      file.close()
    })

    show_proc(:closed)
    wait(2s)
    expect entries_after(2) == ["3 added UK102"]
    expect process.stderr().contains("the herd file is still open for writing")
  })
}

test "with --wait-for-close, nothing is accepted if there's no telling" with scenarios {
  with_herd([daisy], () => {
    result = run_command("{scan_command} --wait-for-close")
    expect result.exit_code == 1 and result.stderr.contains("--wait-for-close needs")
    expect replayed() == as_of(0, [])
  })
}
