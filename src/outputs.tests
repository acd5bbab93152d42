// Checks what's left of the output and the report when something fails.
import server/scenarios {
  CommandResult, check_all_or_nothing, main_host, read_file, read_file_bytes, remove_file,
  run_command, write_file,
}
import system { FakeDisk }
import unix { FileIdentity }

test "a damaged archive leaves the output as it was" with scenarios {
  with_tool(() => {
    archive = archive_of_input()
    write_file("short", archive[..archive.size - 1])
    write_file("out", "yesterday")
    expect run_command("expand short -o out") == failure(1, "the archive is cut short")
    expect read_file("out") == "yesterday"
  })
}

test "whatever fails, the output is the old file or the whole new one" with scenarios {
  set_time_limit(120s)
  with_tool(() => {
    _ = archive_of_input()
    if each(true, false) { write_file("out", "yesterday") }
    check_all_or_nothing(each("compress layouts in -o out", "expand archive -o out"))
  })
}

test "a report that can't be written is named, before any archive is written" with scenarios {
  command = "compress layouts in {each("-o out", "")} --report"
  with_tool(() => {
    write_file("out", "yesterday")
    write_file("logs/old", "")
    expect run_command("{command} nowhere/night")
      == failure(3, `"nowhere/night": no such file or folder`)
    expect run_command("{command} logs") == failure(3, `"logs": it's a folder`)
    expect read_file("out") == "yesterday"
  })
}

test "a run that fails leaves the report as it was, and its message goes to standard error"
    with scenarios {
  (command, exit_code) =
    each(("in in -o out", 2), ("layouts x -o out", 3), ("layouts in -o nowhere/out", 3))
  with_tool(() => {
    if each(true, false) { write_file("night", "yesterday") }
    before = read_file("night")
    result = run_command("compress {command} --report night")
    expect result.exit_code == exit_code and result == run_command("compress {command}")
    expect read_file("night") == before
  })
}

test "a report that's mounted by itself is refused before any work is done"
    with Fs, Disk, FileInfo, FileControl = FakeDisk.new() {
  Fs.files["night"] = []
  for mount in [1, 2, 2, 2] {
    FileInfo.id_of.answer_next(:ok(FileIdentity { mount, created: none }))
  }

  input_file = Input { is_named: false, file: none, at_opening: none }
  expect with_report_file(
    "night",
    input_file,
    _ => panic("the archive would be replaced"),
  ) fails io.Error { reason: :busy, .. }

  // Now it's on the same mount as its folder.
  with_report_file("night", input_file, keep => keep("tonight"))
  expect io.read_text("night") == "tonight"
}

type Age = before | after

// Runs compress on a disk that `spoil` has changed. Returns its result, and then whether the
// archive and the report are from before it or after it. A part of either fails the test.
fn run_with_report(had_files: Bool, spoil: fn()) -> (CommandResult, Age, Age) {
  write_file("logs/other", "")
  for name in ["out", "logs/night"] {
    if had_files { write_file(name, "yesterday") } else { remove_file(name) }
  }

  before = read_file_bytes("out")
  printed = run_command("compress layouts in -o archive").stderr
  spoil()
  result = run_command("compress layouts in -o out --report logs/night")
  age_of = [("out", read_file_bytes("archive")), ("logs/night", copy printed.bytes)].map(
    ((name, whole)) => {
      if read_file_bytes(name) == before { return Age.before }
      expect read_file_bytes(name) == whole
      Age.after
    }
  )

  (result, age_of[0], age_of[1])
}

test "a disk that fills up at any point leaves both the archive and the report as they were"
    with scenarios {
  had_files = each(true, false)
  with_tool(() => {
    var blamed = Set<Text>()
    for room in 0..100_000 by 50 {
      main_host().edit_disk(disk => { disk.free_bytes = 1_000_000 })
      (result, archive, report) = run_with_report(had_files, () => {
        main_host().edit_disk(disk => { disk.free_bytes = room })
      })

      if result.exit_code == 0 { break }
      expect (result.exit_code, archive, report) == (3, :before, :before)
      blamed.add(result.stderr)
    }

    expect blamed == Set.of(
      ["out", "logs/night"].map(name => failure(3, "\"{name}\": the disk is full").stderr)
    )
  })
}

test "a failed sync of either file leaves both as they were" with scenarios {
  (had_files, good_syncs) = (each(true, false), each(0, 1))
  with_tool(() => {
    (result, archive, report) = run_with_report(had_files, () => {
      main_host().edit_disk(disk => { disk.syncs_before_failure = good_syncs })
    })

    expect (result.exit_code, archive, report) == (3, :before, :before)
    expect result.stderr.contains(if good_syncs == 0 { `"logs/night"` } else { `"out"` })
  })
}

test "whichever call fails, a report is whole, and is only new if its archive is" with scenarios {
  set_time_limit(120s)
  had_files = each(true, false)
  with_tool(() => {
    var outcomes = List<(Age, Age)>(), is_past_the_last_call = false, call = 0
    while not is_past_the_last_call {
      (result, archive, report) = run_with_report(had_files, () => {
        main_host().edit_disk(disk => { disk.failing_calls = [call] })
      })

      main_host().edit_disk(disk => {
        is_past_the_last_call = not replace(edit disk.failing_calls, []).is_empty()
      })

      if result.exit_code == 0 {
        expect (result, archive, report) == (CommandResult {}, :after, :after)
      } else {
        expect result.exit_code == 3
        outcomes.push((archive, report))
      }

      call += 1
    }

    // The last two are failures of the calls that follow each rename.
    outcomes.dedup()
    expect outcomes == [(:before, :before), (:after, :before), (:after, :after)]
  })
}

test "whichever call fails for a new report, the message names a file" with scenarios {
  with_tool(() => {
    var named = Set<Text>()
    for call in 0..150 {
      remove_file("night")
      main_host().edit_disk(disk => { disk.failing_calls = [call] })
      if run_command("compress layouts --report night").stderr.split('"').get(1) is some(name) {
        named.add(name)
      }

      main_host().edit_disk(disk => { disk.failing_calls = [] })
    }

    expect named == Set.of<Text>(["layouts", "night", "/dev/stdin", "/dev/stdout", "/dev/stderr"])
  })
}
