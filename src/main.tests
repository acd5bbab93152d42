// These tests run the real main on a simulated machine.
import codec
import file_details
import server/scenarios {
  CommandResult, check_all_or_nothing, main_host, read_file, read_file_bytes, remove_file,
  run_command, wait, write_file,
}
import sim
import system { FakeDisk }
import unix { FileIdentity }

const layouts_text = """
  record 8 ascii
  kind text 1
  layout count
    number zoned 5
  layout note
    words text 7
  """

// The fourth record fits no layout, and the last is cut short.
const input = "C00042  NHello  C00043xyC000\t3  NHi"

fn with_tool(scene: fn()) {
  scenarios.run(main, autostart: false, files: [("layouts", layouts_text), ("in", input)], scene)
}

fn archive_of_input() -> List<u8> {
  expect run_command("compress layouts in -o archive").exit_code == 0
  read_file_bytes("archive") else panic("the archive wasn't saved")
}

fn failure(exit_code: Int, message: Str) -> CommandResult {
  CommandResult { exit_code, stderr: "overlaid: {message}\n" }
}

test "records come back from a file, and from standard input" with scenarios {
  with_tool(() => {
    archive = archive_of_input()
    expect run_command("expand archive -o out") == CommandResult {}
    expect read_file("out") == input
    expect run_command("expand", input: archive) == CommandResult { stdout: input }

    expect run_command("compress layouts -o piped", input: input).exit_code == 0
    expect read_file_bytes("piped") == archive
  })
}

test "the report goes to standard error, unless it's turned off" with scenarios {
  with_tool(() => {
    result = run_command("compress layouts in -o archive")
    rows = result.stderr.lines().map(line => line.words().list().join(" "))
    expect result.stdout == ""
    expect rows.any(row => row.starts_with("layout note 1 "))
    expect rows.has("plain bytes 1 88 88.00")
    expect rows.has("35 bytes became {archive_of_input().size} bytes.")
    expect run_command("compress layouts in -o archive -q") == CommandResult {}
  })
}

test "an empty file has a report too, and comes back" with scenarios {
  with_tool(() => {
    expect run_command("compress layouts -o archive").stderr.contains("\n0 bytes became ")
    expect run_command("expand archive") == CommandResult {}
  })
}

test "ASCII numbers may end in a letter or a brace for their sign" with scenarios {
  pay = "record 6 ascii\ntype text 1\nlayout pay\namount zoned 5\n"
  (described, records, expected_rows) = each(
    (
      pay,
      `P0012{P0012AP0012BP0012CP0012DP0012EP0012FP0012GP0012HP0012I`
        + `P0012}P0012JP0012KP0012LP0012MP0012NP0012OP0012PP0012QP0012R`,
      ("layout pay 20 ", "plain bytes 0 "),
    ),
    (
      "record 20 ascii\nlayout wide\nbalance zoned 19\nunits zoned 1\n",
      `123456789012345678R{000000000000000000}I999999999999999999IJ`,
      ("layout wide 3 ", "plain bytes 0 "),
    ),
    (
      pay,
      `P00000P0000{P0000}P0000pP00421P0042AP0042JP0042qP0042SP0042|P00A21P  421P00`,
      ("layout pay 8 ", "plain bytes 4 "),
    ),
  )

  with_tool(() => {
    write_file("layouts", described)
    write_file("in", records)
    result = run_command(
      each("compress layouts in -o archive", "compress layouts -o archive"),
      input: records,
    )
    rows = result.stderr.lines().map(line => line.words().list().join(" "))
    expect result.exit_code == 0 and result.stdout == ""
    expect rows.any(row => row.starts_with(expected_rows.0))
    expect rows.any(row => row.starts_with(expected_rows.1))
    expect run_command("expand archive") == CommandResult { stdout: records }
  })
}

const pay_layouts =
  "record 10 ascii\ntype text 1\nbranch zoned 2\nlayout pay\namount zoned 5\nfee zoned 2\n"

const pay_records = "P010012005P01  12005P?10012005P0100X20NAP01     05P0100?2005P?100X20NAP01"

// Checks that the records come back, and returns their report's lines.
fn report_on(described: Str, records: Str, options: Str) -> List<Text> {
  write_file("layouts", described)
  write_file("in", records)
  result =
    run_command("compress {options} {each("layouts in", "layouts")} -o archive", input: records)

  expect result.exit_code == 0 and result.stdout == ""
  expect run_command("expand archive") == CommandResult { stdout: records }
  result.stderr.lines().map(line => line.words().list().join(" "))
}

test "--flaws lets flawed records take a layout, and they come back" with scenarios {
  (options, laid_out) =
    each(("", 2), ("--flaws 0", 2), ("--flaws 1", 5), ("--flaws 2", 6), ("--flaws 32760", 7))

  with_tool(() => {
    rows = report_on(pay_layouts, pay_records, options)
    expect rows.any(row => row.starts_with("layout pay {laid_out} "))
    expect rows[0].ends_with(if laid_out == 2 { " rubbish" } else { " rubbish flawed" })
  })
}

test "the report says which fields were flawed, and where" with scenarios {
  (described, records, options, lines) = each(
    (
      pay_layouts,
      pay_records,
      "--flaws 1",
      """
        Flawed field amount of layout pay (bytes 4-8): 2 records, first in record 2.
        Flawed shared field branch (bytes 2-3): 1 record, first in record 3.
        """,
    ),
    (
      "record 8 ascii\nlayout pay\nbranch zoned 2\namount zoned 6\n"
        + "layout note\nbranch zoned 2\nwords text 6\n",
      "01000120?100\t12001  0120?1HELLO 0100012J?1HELLO ",
      "--flaws 1",
      "Flawed shared field branch (bytes 1-2): 2 records, first in record 4.",
    ),
    (
      "record 27 ascii\nlayout wide\nbalance zoned 19\nposted zoned 8 YYYYMMDD\n",
      "123456789012345678R202701081*3456789012345678R2027-1-8"
        + "123456789012345678S20270109123456789012345679R20270109",
      "--flaws 2",
      """
        Flawed field balance of layout wide (bytes 1-19): 2 records, first in record 2.
        Flawed field posted of layout wide (bytes 20-27): 1 record, first in record 2.
        """,
    ),
  )

  with_tool(() => {
    rows = report_on(described, records, options)
    expect rows.filter(row => row.starts_with("Flawed ")).join("\n") == lines
    expect report_on(described, records, "{options} -q").is_empty()
  })
}

test "the report ends with the plain records, and the --flaws that would leave none"
    with scenarios {
  (options, last_line) = each(
    ("", "Plain: 5 records, first in record 2. With --flaws 3 there would be none."),
    ("--flaws 1", "Plain: 2 records, first in record 4. With --flaws 3 there would be none."),
    ("--flaws 2", "Plain: 1 record, first in record 7. With --flaws 3 there would be none."),
    ("--flaws 3", "Flawed field fee of layout pay (bytes 9-10): 2 records, first in record 4."),
  )

  with_tool(() => {
    expect report_on(pay_layouts, pay_records, options).last() == last_line
  })
}

test "the report says which other layouts the records could be" with scenarios {
  (described, records, options, line) = each(
    (
      "record 6 ascii\nlayout pay\namount zoned 4\nfee zoned 2\nlayout note\nwords text 6\n",
      "HELLO 001205001305BYE   ",
      "",
      "Could be layout note: 2 records, first in record 2.",
    ),
    (
      "record 6 ascii\nlayout pay\namount zoned 2\nfee zoned 2\ntax zoned 2\n"
        + "layout note\nwords text 6\n",
      "HELLO HELLO 1205\t0\t20510\t2\t510",
      "--flaws 3",
      "Could be layout pay: 2 records, first in record 3, with flaws in amount, tax.",
    ),
  )

  with_tool(() => { expect report_on(described, records, options).has(line) })
}

test "the layouts that records could be come between the flawed fields and the plain records"
    with scenarios {
  report = """
    field             bytes  records   bits    each   form  padding  sign  date  digits   text  rubbish  flawed
    shared                         5     62   12.41
      branch              2              62   12.41   6.30     0.56  0.80          0.66                    4.08
    layout customer                2     97   48.55
      name                4               8    4.00   4.00
      born                4              89   44.54  15.00                                                29.54
    layout memo                    3    175   58.23
      words               8             175   58.23   2.28     3.37                      52.58
    choice of layout               6     24    4.08
    plain bytes                    1     80   80.00
    framing                           1,234
    total                          6  1,672  278.67

    60 bytes became 209 bytes.
    No field was a clearly better clue to a record's layout than the layout before it.
    Flawed field born of layout customer (bytes 7-10): 2 records, first in record 3.
    Flawed shared field branch (bytes 1-2): 1 record, first in record 5.
    Could be layout customer: 1 record, first in record 5.
    Could be layout memo: 2 records, first in record 3, with flaws in words.
    Plain: 1 record, first in record 6. With --flaws 2 there would be none.
    """

  records = "01CALL ANN01CALL BOB01CALL\t98001CALL\t975?1BOB 1975?1\tOB 19X5"
  with_tool(() => {
    write_file(
      "layouts",
      "record 10 ascii\nbranch zoned 2\nlayout customer\nname text 4\nborn zoned 4\n"
        + "layout memo\nwords text 8\n",
    )
    write_file("in", records)
    expect run_command("compress --flaws 1 layouts in -o archive --report night")
      == CommandResult {}
    expect read_file("night") == "{report}\n"
    expect run_command("expand archive") == CommandResult { stdout: records }
  })
}

const pay_or_note = "layout pay\namount zoned 4\nlayout note\nwords text 3\nflag packed 1\n"

// Returns a run of payments and then one of notes, which start with these shared fields.
fn two_runs(length: Int, in_payment: Str, in_note: Str) -> Text {
  "{in_payment}0012".repeat(length) + "{in_note}ABC\u{1c}".repeat(length)
}

test "a field that never changes, or only once, isn't named as the clue" with scenarios {
  (length, pairs, later_bank) = each((10, 40, "XX"), (100, 500, "XX"), (100, 500, "YY"))
  records = two_runs(length, "XX", "XX").repeat(pairs / 2)
    + two_runs(length, later_bank, later_bank).repeat(pairs / 2)

  with_tool(() => {
    expect report_on("record 6 ascii\nbank text 2\n{pay_or_note}", records, "")
      .has("No field was a clearly better clue to a record's layout than the layout before it.")
    expect read_file_bytes("archive") is some(archive) and archive.size < 2000
  })
}

test "a type code is found beside a field that never changes" with scenarios {
  sorted = List.filled_by(5, at => two_runs(1000, "XXP{at}", "XXN{at}")).join("")
  records = each(two_runs(10, "XXPY", "XXNO").repeat(40), sorted)
  with_tool(() => {
    expect report_on("record 8 ascii\nbank text 2\ntype text 2\n{pay_or_note}", records, "")
      .has("The best clue to a record's layout is its field type.")
  })
}

test "--flaws takes only a whole number from 0 to 32760" with scenarios {
  with_tool(() => {
    for number in [
      "32761", "-1", "1.5", "1e1", "0x1", "1_0", "1,000", "one", "", "18446744073709551617",
    ] {
      result = run_command("compress layouts in -o out --flaws={number}")
      expect result.exit_code == 2 and result.stdout == "" and result.stderr.contains("--flaws")
      expect read_file_bytes("out") is none
    }
  })
}

test "a damaged archive leaves the output as it was" with scenarios {
  with_tool(() => {
    archive = archive_of_input()
    write_file("short", archive[..archive.size - 1])
    write_file("out", "yesterday")
    expect run_command("expand short -o out") == failure(1, "the archive is cut short")
    expect read_file("out") == "yesterday"
  })
}

test "the output never replaces an input" with scenarios {
  with_tool(() => {
    refused = failure(2, "the output would replace a file that's being read")
    expect run_command("compress layouts in -o ./in") == refused
    expect run_command("compress layouts in -o layouts") == refused
    expect run_command("expand in -o in") == refused
    expect read_file("in") == input and read_file("layouts") == layouts_text
  })
}

// Changes the records just before one of a run's file operations, and returns the records in its
// archive, or else why it failed. It's none if the run has fewer operations.
fn outcome_of_change(changed: Str, operation: Int) -> Text? {
  write_file("in", input)
  write_file("out", "yesterday")
  (result, change) = sim.pause_at_file_operation(
    operation,
    1m,
    () => run_command("compress layouts in -o out -q"),
    _ => {
      wait(1s)
      write_file("in", changed)
    },
  )

  if change is none { return none }
  if result.exit_code == 0 { return run_command("expand out").stdout }
  expect result.exit_code == 3 and read_file("out") == "yesterday"
  result.stderr
}

test "records that change between their opening and their end are refused" with scenarios {
  changed: Text = each("{input}more", input.replace("C", "N"), "C0", "")
  with_tool(() => {
    var outcomes = List<Text>()
    while outcome_of_change(changed, outcomes.size + 1) is some(outcome) { outcomes.push(outcome) }
    outcomes.dedup()
    expect outcomes == [changed, "overlaid: the file of records changed while being read\n", input]
  })
}

type Permissions = Int where 0 <= it <= 0o777

// Makes the records and their archive belong to a colleague and this group, with these permissions.
fn share_inputs(mode: Permissions, group: Int) {
  _ = archive_of_input()
  main_host().run_function(() => {
    file_details.set_metadata(io.Folder.open_to_edit("."), "in", mode: mode, user: 9, group: group)
    file_details.set_metadata(
      io.Folder.open_to_edit("."),
      "archive",
      mode: mode,
      user: 9,
      group: group,
    )
  })
}

// Returns the mode and group of "out", and of any file that's being written to take that name.
fn access_to_output() -> List<(Int, Int)> {
  main_host().run_function(() => {
    io.list_names(".")
      .filter(name => name == "out" or name.starts_with(".out"))
      .filter_map(name => {
        file_details.metadata("./{name}", follow: false).map(found => (found.mode, found.group))
      })
  })
}

fn each_command() -> Str { each("compress layouts in -o out", "expand archive -o out") }

// Each of these makes the file "out".
fn each_maker() -> Str {
  each("compress layouts in -o out", "expand archive -o out", "compress layouts in --report out")
}

test "a new output is never more open than its input, even while it's written" with scenarios {
  (command, mode) = (each_maker(), each(0o600, 0o640, 0o666, 0o755))
  with_tool(() => {
    share_inputs(mode, 7)
    for operation in 1..1000 {
      (result, seen) = sim.pause_at_file_operation(
        operation,
        1m,
        () => run_command(command),
        _ => access_to_output(),
      )

      expect result.exit_code == 0 and access_to_output() == [(mode & 0o666, 7)]
      meanwhile = seen else return
      expect meanwhile.all(access => access.0 == 0o600 or access == (mode & 0o666, 7))
      remove_file("out")
    }
  })
}

test "a new output is private if it can't take its input's group" with scenarios {
  (command, mode) = (each_maker(), each(0o644, 0o664, 0o604, 0o444))
  with_tool(() => {
    share_inputs(mode, 7)
    main_host().edit_disk(disk => { (disk.user, disk.group) = (5, 5) })
    expect run_command(command).exit_code == 0
    expect access_to_output() == [(0o600, 5)]
  })
}

test "read-only records don't stop the job on its second night" with scenarios {
  with_tool(() => {
    share_inputs(0o444, 5)
    main_host().edit_disk(disk => { (disk.user, disk.group) = (5, 5) })
    for day in ["mon", "tue", "mon"] {
      expect run_command("compress layouts in -o {day} --report night.txt") == CommandResult {}
    }
  })
}

test "whoever makes a file can read it and save to it again, and others gain nothing" (
  mode: Permissions,
) with scenarios {
  set_time_limit(120s)
  command = each_maker()
  with_tool(() => {
    share_inputs(mode, 5)
    main_host().edit_disk(disk => { (disk.user, disk.group) = (5, 5) })
    for _ in 0..2 {
      expect run_command(command).exit_code == 0
      expect access_to_output() == [(0o600 | (mode & 0o066), 5)]
    }
  })
}

test "a disk that ignores modes only gets a file that's no more open than its input"
    with scenarios {
  command = each_maker()
  (mode, disk_mode, is_allowed) = each(
    (0o600, 0o700, true),
    (0o644, 0o755, true),
    (0o666, 0o644, true),
    (0o640, 0o755, false),
    (0o604, 0o755, false),
    (0o644, 0o777, false),
  )

  with_tool(() => {
    share_inputs(mode, 0)
    main_host().edit_disk(disk => { disk.fixed_mode = disk_mode })
    result = run_command(command)
    name = if command.contains("--report") { "out" } else { "the output" }
    refused = failure(3, "this disk can't keep {name} as private as the input")
    expect if is_allowed { result.exit_code == 0 } else { result == refused }
    expect access_to_output().size == Int(is_allowed)
  })
}

test "other mistakes, and their exit codes" with scenarios {
  with_tool(() => {
    write_file("bad", "record 8\nkind text 9")
    expect run_command("compress bad in -o out")
      == failure(2, "in the layouts, line 2: this field runs past the end of the record")
    expect run_command("compress layouts x -o out") == failure(3, "\"x\": no such file or folder")
    expect run_command(each("expand in -o out", "expand in"))
      == failure(1, "this isn't an archive, or it's from another version")
    expect read_file("out") is none
    expect run_command("compress layouts in", has_terminal: true).exit_code == 2
    expect run_command("--help").stdout.contains("usage")
  })
}

test "whatever fails, the output is the old file or the whole new one" with scenarios {
  set_time_limit(120s)
  with_tool(() => {
    _ = archive_of_input()
    if each(true, false) { write_file("out", "yesterday") }
    check_all_or_nothing(each_command())
  })
}

test "--report keeps the report in a file, which can be read back through an archive"
    with scenarios {
  records = "P0012005P00120NAP0?120NAP00130NAP0013005"
  report = """
    field             bytes  records   bits    each   form  padding  sign  date  digits  text  rubbish  flawed
    shared                         4     28    6.94
      type                1              28    6.94   3.54     1.40                      2.00
    layout pay                     4    126   31.39
      amount              5              50   12.57   4.47     1.44  2.00          4.66
      fee                 2              75   18.82  10.18     0.70  1.00          0.83                   6.10
    choice of layout               5     14    2.87
    plain bytes                    1     64   64.00
    framing                             992
    total                          5  1,224  244.80

    40 bytes became 153 bytes.
    Flawed field fee of layout pay (bytes 7-8): 2 records, first in record 2.
    Plain: 1 record, first in record 3. With --flaws 2 there would be none.
    """

  with_tool(() => {
    write_file("layouts", "record 8 ascii\ntype text 1\nlayout pay\namount zoned 5\nfee zoned 2\n")
    write_file("in", records)
    expect run_command("compress --flaws 1 --report night.txt layouts in -o archive")
      == CommandResult {}
    expect run_command("expand archive") == CommandResult { stdout: records }
    expect run_command("compress -q layouts night.txt -o copy") == CommandResult {}
    expect run_command("expand copy") == CommandResult { stdout: "{report}\n" }
  })
}

test "a report replaces all of a longer one, even with -q" with scenarios {
  report = """
    field             bytes  records  bits    each  form  padding  sign  date  digits  text  rubbish
    shared                         2     0
    layout count                   2    30   14.93
      items               4             30   14.93  4.70     2.70  4.00          3.53
    choice of layout               3    11    3.58
    plain bytes                    1    48   48.00
    framing                            791
    total                          3   880  293.33

    14 bytes became 110 bytes.
    The input ends with 2 bytes of a record. Is the record size right?
    Plain: 1 record, first in record 3. With --flaws 1 there would be none.
    """

  with_tool(() => {
    write_file("layouts", "record 4 ascii\nlayout count\nitems zoned 4\n")
    write_file(
      "logs/night.txt",
      "Last night's report, which was longer than tonight's.\n".repeat(20),
    )
    command = "compress layouts -q -o archive --report logs/night.txt"
    expect run_command(command, input: "0001000200?300") == CommandResult {}
    expect read_file("logs/night.txt") == "{report}\n"
  })
}

// Checks that --report moves standard error's text to its file, and changes nothing else.
fn check_report_moves(command: Str, records: Str) {
  without = run_command(command, input: records)
  archive = read_file_bytes("archive")
  write_file("archive", "yesterday")
  expect without.exit_code == 0
  expect run_command("{command} --report night", input: records)
    == CommandResult { ..without, stderr: "" }
  expect read_file("night") == without.stderr
  expect read_file_bytes("archive") == (archive else copy "yesterday".bytes)
}

test "a report's file gets what standard error would, and the archive is the same" with scenarios {
  records: Str = each(pay_records, "")
  command = "compress --flaws {each(0, 1, 32760)} layouts {each("in", "")} {each("-o archive", "")}"
  with_tool(() => {
    write_file("layouts", pay_layouts)
    write_file("in", records)
    check_report_moves(command, records)
  })
}

test "a report's file shows control characters in a name as standard error does" with scenarios {
  name = each("a\u{1}\u{7f}b", "\u{85}é\u{202e}", "\u{1b}[1;31mred\u{1b}[m", "\u{1b}[2J\u{1b}[3")
  with_tool(() => {
    write_file("layouts", "record 1 ascii\nlayout {name}\n{name} zoned 1")
    check_report_moves("compress --flaws 1 layouts -o archive", "?")
  })
}

test "--report needs a name, is only for compress, and is in its help" with scenarios {
  with_tool(() => {
    _ = archive_of_input()
    for command in ["compress layouts in -o out --report", "expand --report out archive"] {
      result = run_command(command)
      expect result.exit_code == 2 and result.stdout == "" and result.stderr.contains("--report")
      expect read_file_bytes("out") is none
    }

    expect run_command("compress --help").stdout.contains("--report FILE")
  })
}

test "a report that can't be written is named, before any archive is written" with scenarios {
  command = "compress layouts in {each("-o out", "")} --report"
  with_tool(() => {
    write_file("out", "yesterday")
    write_file("logs/old", "")
    expect run_command("{command} nowhere/night")
      == failure(3, `"nowhere/night": no such file or folder`)
    expect run_command("{command} logs") == failure(3, `"logs": it's a folder`)
    expect read_file("out") == "yesterday"
  })
}

test "a run that fails leaves the report as it was, and its message goes to standard error"
    with scenarios {
  (command, exit_code) =
    each(("in in -o out", 2), ("layouts x -o out", 3), ("layouts in -o nowhere/out", 3))
  with_tool(() => {
    if each(true, false) { write_file("night", "yesterday") }
    before = read_file("night")
    result = run_command("compress {command} --report night")
    expect result.exit_code == exit_code and result == run_command("compress {command}")
    expect read_file("night") == before
  })
}

test "the report never replaces an input" with scenarios {
  with_tool(() => {
    expect run_command("compress layouts in -o out --report {each("./in", "layouts", "./layouts")}")
      == failure(2, "the output would replace a file that's being read")
    expect read_file("in") == input and read_file("layouts") == layouts_text
    expect read_file_bytes("out") is none
  })
}

fn refused_to_share() -> CommandResult {
  failure(2, "the report and the archive can't go to the same file")
}

test "the report never replaces the archive, even one that isn't there yet" with scenarios {
  with_tool(() => {
    if each(true, false) { write_file("out", "yesterday") }
    before = read_file_bytes("out")
    expect run_command("compress layouts in -o out --report {each("out", "./out")}")
      == refused_to_share()
    expect read_file_bytes("out") == before
  })
}

test "the report never replaces the archive on a disk that ignores case" with scenarios {
  with_tool(() => {
    main_host().edit_disk(disk => { disk.ignores_case = true })
    expect run_command("compress layouts in -o out --report OUT") == refused_to_share()
    expect run_command("expand out") == CommandResult { stdout: input }
  })
}

type Age = before | after

// Runs compress on a disk that `spoil` has changed. Returns its result, and then whether the
// archive and the report are from before it or after it. A part of either fails the test.
fn run_with_report(had_files: Bool, spoil: fn()) -> (CommandResult, Age, Age) {
  write_file("logs/other", "")
  for name in ["out", "logs/night"] {
    if had_files { write_file(name, "yesterday") } else { remove_file(name) }
  }

  before = read_file_bytes("out")
  printed = run_command("compress layouts in -o archive").stderr
  spoil()
  result = run_command("compress layouts in -o out --report logs/night")
  age_of = [("out", read_file_bytes("archive")), ("logs/night", copy printed.bytes)].map(
    ((name, whole)) => {
      if read_file_bytes(name) == before { return Age.before }
      expect read_file_bytes(name) == whole
      Age.after
    }
  )

  (result, age_of[0], age_of[1])
}

test "a disk that fills up at any point leaves both the archive and the report as they were"
    with scenarios {
  had_files = each(true, false)
  with_tool(() => {
    var blamed = Set<Text>()
    for room in 0..100_000 by 50 {
      main_host().edit_disk(disk => { disk.free_bytes = 1_000_000 })
      (result, archive, report) = run_with_report(had_files, () => {
        main_host().edit_disk(disk => { disk.free_bytes = room })
      })

      if result.exit_code == 0 { break }
      expect (result.exit_code, archive, report) == (3, :before, :before)
      blamed.add(result.stderr)
    }

    expect blamed == Set.of(
      ["out", "logs/night"].map(name => failure(3, "\"{name}\": the disk is full").stderr)
    )
  })
}

test "a failed sync of either file leaves both as they were" with scenarios {
  (had_files, good_syncs) = (each(true, false), each(0, 1))
  with_tool(() => {
    (result, archive, report) = run_with_report(had_files, () => {
      main_host().edit_disk(disk => { disk.syncs_before_failure = good_syncs })
    })

    expect (result.exit_code, archive, report) == (3, :before, :before)
    expect result.stderr.contains(if good_syncs == 0 { `"logs/night"` } else { `"out"` })
  })
}

test "a report that's mounted by itself is refused before any work is done"
    with Fs, Disk, FileInfo, FileControl = FakeDisk.new() {
  Fs.files["night"] = []
  for mount in [1, 2, 2, 2] {
    FileInfo.id_of.answer_next(:ok(FileIdentity { mount, created: none }))
  }

  input_file = Input { is_named: false, file: none, at_opening: none }
  expect with_report_file(
    "night",
    input_file,
    _ => panic("the archive would be replaced"),
  ) fails io.Error { reason: :busy, .. }

  // Now it's on the same mount as its folder.
  with_report_file("night", input_file, keep => keep("tonight"))
  expect io.read_text("night") == "tonight"
}

test "whichever call fails, a report is whole, and is only new if its archive is" with scenarios {
  set_time_limit(120s)
  had_files = each(true, false)
  with_tool(() => {
    var outcomes = List<(Age, Age)>(), is_past_the_last_call = false, call = 0
    while not is_past_the_last_call {
      (result, archive, report) = run_with_report(had_files, () => {
        main_host().edit_disk(disk => { disk.failing_calls = [call] })
      })

      main_host().edit_disk(disk => {
        is_past_the_last_call = not replace(edit disk.failing_calls, []).is_empty()
      })

      if result.exit_code == 0 {
        expect (result, archive, report) == (CommandResult {}, :after, :after)
      } else {
        expect result.exit_code == 3
        outcomes.push((archive, report))
      }

      call += 1
    }

    // The last two are failures of the calls that follow each rename.
    outcomes.dedup()
    expect outcomes == [(:before, :before), (:after, :before), (:after, :after)]
  })
}

test "whichever call fails for a new report, the message names a file" with scenarios {
  with_tool(() => {
    var named = Set<Text>()
    for call in 0..150 {
      remove_file("night")
      main_host().edit_disk(disk => { disk.failing_calls = [call] })
      if run_command("compress layouts --report night").stderr.split('"').get(1) is some(name) {
        named.add(name)
      }

      main_host().edit_disk(disk => { disk.failing_calls = [] })
    }

    expect named == Set.of<Text>(["layouts", "night", "/dev/stdin", "/dev/stdout", "/dev/stderr"])
  })
}

test "the report splits packed, binary and unused bytes by model" with scenarios {
  described = """
    # Both layouts begin with the same field, so it's shared.
    record 12 ascii

    layout pay
      posted packed 4 YYMMDD
      amount packed 3  # with its sign
      till binary 2
    layout note
      posted packed 4 YYMMDD
      words text 6
      spare filler 2
    layout count
      posted packed 4 YYMMDD
      items zoned 8
    """

  report = """
    field             bytes  records   bits    each  form  padding  sign  date  digits   text  rubbish
    shared                         5     91   18.13
      posted              4              91   18.13  4.56           2.40  6.45    4.73
    layout pay                     4    248   62.04
      amount              3              85   21.35  3.24     2.58  4.10         11.43
      till                2              72   17.95  3.24     2.27  1.93         10.51
      (unused)            3              91   22.74  1.93     3.87                               16.94
    layout note                    1     57   56.92
      words               6              34   33.59  4.00     5.59                      24.00
      spare               2              23   23.34  4.00     5.59                               13.75
    layout count                   0      0
    choice of layout               6     20    3.38
    plain bytes                    1     96   96.00
    framing                           1,992
    total                          6  2,504  417.33

    72 bytes became 313 bytes.
    No field was a clearly better clue to a record's layout than the layout before it.
    Could be layout note: 1 record, first in record 3.
    Plain: 1 record, first in record 6. With --flaws 1 there would be none.
    """

  dump = [
    "0270112c01234c0102202020",
    "0270112c01235d01036f6c64",
    "0270113f48454c4c4f200107",
    "0270113f01236a01044f2001",
    "0271341c4259452020207a7a",
    "0270113c011a4c0105202020",
  ]

  records = codec.from_hex(dump.join("")) else panic("it's hex")
  with_tool(() => {
    write_file("layouts", described)
    write_file("in", records)
    expect run_command("compress layouts in -o archive --report night") == CommandResult {}
    expect read_file("night") == "{report}\n"
    expect run_command("expand archive") == CommandResult { stdout: records.utf8_lossy() }
  })
}

test "a mistake's line number counts comments and blank lines" with scenarios {
  with_tool(() => {
    write_file(
      "layouts",
      "record 8 ascii\n# The fee is a byte too long.\ntype text 1\n\n"
        + "layout pay\namount zoned 5\nfee zoned 3\n",
    )
    expect run_command("compress layouts -o archive", input: "P0012005")
      == failure(2, "in the layouts, line 7: this field runs past the end of the record")
  })
}

test "an empty file comes back with --flaws too" with scenarios {
  with_tool(() => {
    write_file("layouts", "record 4 ascii\nlayout count\nitems zoned 4\n")
    write_file("empty", "")
    result = run_command("compress --flaws 1 layouts empty -o archive")
    expect result.exit_code == 0 and result.stdout == ""
    expect result.stderr.contains("\n0 bytes became 78 bytes.")
    expect run_command("expand archive") == CommandResult {}
  })
}
