// Checks that a run is refused if its places clash. test/same_file.py and test/streams.py try links
// and redirections, on the built program.
import server/scenarios {
  CommandResult, main_host, read_file, read_file_bytes, run_command, write_file,
}

test "the output never replaces an input" with scenarios {
  with_tool(() => {
    refused = failure(2, "the output would replace a file that's being read")
    expect run_command("compress layouts in -o ./in") == refused
    expect run_command("compress layouts in -o layouts") == refused
    expect run_command("expand in -o in") == refused
    expect read_file("in") == input and read_file("layouts") == layouts_text
  })
}

test "the report never replaces an input" with scenarios {
  with_tool(() => {
    expect run_command("compress layouts in -o out --report {each("./in", "layouts", "./layouts")}")
      == failure(2, "the output would replace a file that's being read")
    expect read_file("in") == input and read_file("layouts") == layouts_text
    expect read_file_bytes("out") is none
  })
}

fn refused_to_share() -> CommandResult {
  failure(2, "the report and the archive can't go to the same file")
}

test "the report never replaces the archive, even one that isn't there yet" with scenarios {
  with_tool(() => {
    if each(true, false) { write_file("out", "yesterday") }
    before = read_file_bytes("out")
    expect run_command("compress layouts in -o out --report {each("out", "./out")}")
      == refused_to_share()
    expect read_file_bytes("out") == before
  })
}

test "the report never replaces the archive on a disk that ignores case" with scenarios {
  with_tool(() => {
    main_host().edit_disk(disk => { disk.ignores_case = true })
    expect run_command("compress layouts in -o out --report OUT") == refused_to_share()
    expect run_command("expand out") == CommandResult { stdout: input }
  })
}
