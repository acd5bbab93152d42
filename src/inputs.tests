// Checks that changing records are refused, and that new files take their input's permissions.
import file_details
import sim
import server/scenarios {
  main_host, read_file, remove_file, run_command, wait, write_file, CommandResult,
}

// Changes the records just before one of a run's file operations, and returns the records in its
// archive, or else why it failed. It's none if the run has fewer operations.
fn outcome_of_change(changed: Str, operation: Int) -> Text? {
  write_file("in", input)
  write_file("out", "yesterday")
  (result, change) = sim.pause_at_file_operation(
    operation,
    1m,
    () => run_command("compress layouts in -o out -q"),
    _ => {
      wait(1s)
      write_file("in", changed)
    },
  )

  if change is none { return none }
  if result.exit_code == 0 { return run_command("expand out").stdout }
  expect result.exit_code == 3 and read_file("out") == "yesterday"
  result.stderr
}

test "records that change between their opening and their end are refused" with scenarios {
  changed: Text = each("{input}more", input.replace("C", "N"), "C0", "")
  with_tool(() => {
    var outcomes = List<Text>()
    while outcome_of_change(changed, outcomes.size + 1) is some(outcome) { outcomes.push(outcome) }
    outcomes.dedup()
    expect outcomes == [changed, "overlaid: the file of records changed while being read\n", input]
  })
}

type Permissions = Int where 0 <= it <= 0o777

// Makes the records and their archive belong to a colleague and this group, with these permissions.
fn share_inputs(mode: Permissions, group: Int) {
  _ = archive_of_input()
  main_host().run_function(() => {
    file_details.set_metadata(io.Folder.open_to_edit("."), "in", mode: mode, user: 9, group: group)
    file_details.set_metadata(
      io.Folder.open_to_edit("."),
      "archive",
      mode: mode,
      user: 9,
      group: group,
    )
  })
}

// Returns the mode and group of "out", and of any file that's being written to take that name.
fn access_to_output() -> List<(Int, Int)> {
  main_host().run_function(() => {
    io.list_names(".")
      .filter(name => name == "out" or name.starts_with(".out"))
      .filter_map(name => {
        file_details.metadata("./{name}", follow: false).map(found => (found.mode, found.group))
      })
  })
}

// Each of these makes the file "out".
fn each_maker() -> Str {
  each("compress layouts in -o out", "expand archive -o out", "compress layouts in --report out")
}

test "a new output is never more open than its input, even while it's written" with scenarios {
  (command, mode) = (each_maker(), each(0o600, 0o640, 0o666, 0o755))
  with_tool(() => {
    share_inputs(mode, 7)
    for operation in 1..1000 {
      (result, seen) = sim.pause_at_file_operation(
        operation,
        1m,
        () => run_command(command),
        _ => access_to_output(),
      )

      expect result.exit_code == 0 and access_to_output() == [(mode & 0o666, 7)]
      meanwhile = seen else return
      expect meanwhile.all(access => access.0 == 0o600 or access == (mode & 0o666, 7))
      remove_file("out")
    }
  })
}

test "a new output is private if it can't take its input's group" with scenarios {
  (command, mode) = (each_maker(), each(0o644, 0o664, 0o604, 0o444))
  with_tool(() => {
    share_inputs(mode, 7)
    main_host().edit_disk(disk => { (disk.user, disk.group) = (5, 5) })
    expect run_command(command).exit_code == 0
    expect access_to_output() == [(0o600, 5)]
  })
}

test "read-only records don't stop the job on its second night" with scenarios {
  with_tool(() => {
    share_inputs(0o444, 5)
    main_host().edit_disk(disk => { (disk.user, disk.group) = (5, 5) })
    for day in ["mon", "tue", "mon"] {
      expect run_command("compress layouts in -o {day} --report night.txt") == CommandResult {}
    }
  })
}

test "whoever makes a file can read it and save to it again, and others gain nothing" (
  mode: Permissions,
) with scenarios {
  set_time_limit(120s)
  command = each_maker()
  with_tool(() => {
    share_inputs(mode, 5)
    main_host().edit_disk(disk => { (disk.user, disk.group) = (5, 5) })
    for _ in 0..2 {
      expect run_command(command).exit_code == 0
      expect access_to_output() == [(0o600 | (mode & 0o066), 5)]
    }
  })
}

test "a disk that ignores modes only gets a file that's no more open than its input"
    with scenarios {
  command = each_maker()
  (mode, disk_mode, is_allowed) = each(
    (0o600, 0o700, true),
    (0o644, 0o755, true),
    (0o666, 0o644, true),
    (0o640, 0o755, false),
    (0o604, 0o755, false),
    (0o644, 0o777, false),
  )

  with_tool(() => {
    share_inputs(mode, 0)
    main_host().edit_disk(disk => { disk.fixed_mode = disk_mode })
    result = run_command(command)
    name = if command.contains("--report") { "out" } else { "the output" }
    refused = failure(3, "this disk can't keep {name} as private as the input")
    expect if is_allowed { result.exit_code == 0 } else { result == refused }
    expect access_to_output().size == Int(is_allowed)
  })
}
