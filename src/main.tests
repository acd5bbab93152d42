// These tests run the real main on a simulated machine. So do those of its parts, which use the
// helpers here, and main_report.tests.
import server/scenarios { CommandResult, read_file, read_file_bytes, run_command, write_file }

const layouts_text = """
  record 8 ascii
  kind text 1
  layout count
    number zoned 5
  layout note
    words text 7
  """

// The fourth record fits no layout, and the last is cut short.
const input = "C00042  NHello  C00043xyC000\t3  NHi"

pub const pay_layouts =
  "record 10 ascii\ntype text 1\nbranch zoned 2\nlayout pay\namount zoned 5\nfee zoned 2\n"

pub const pay_records = "P010012005P01  12005P?10012005P0100X20NAP01     05P0100?2005P?100X20NAP01"

pub fn with_tool(scene: fn()) {
  scenarios.run(main, autostart: false, files: [("layouts", layouts_text), ("in", input)], scene)
}

pub fn archive_of_input() -> List<u8> {
  expect run_command("compress layouts in -o archive").exit_code == 0
  read_file_bytes("archive") else panic("the archive wasn't saved")
}

fn failure(exit_code: Int, message: Str) -> CommandResult {
  CommandResult { exit_code, stderr: "overlaid: {message}\n" }
}

// Returns a report's lines, with one space between their words.
pub fn rows_of(report: Str) -> List<Text> {
  report.lines().map(line => line.words().list().join(" "))
}

// Checks that the records come back, and returns their report's lines.
pub fn report_on(described: Str, records: Str, options: Str) -> List<Text> {
  write_file("layouts", described)
  write_file("in", records)
  result =
    run_command("compress {options} {each("layouts in", "layouts")} -o archive", input: records)

  expect result.exit_code == 0 and result.stdout == ""
  expect run_command("expand archive") == CommandResult { stdout: records }
  rows_of(result.stderr)
}

test "records come back from a file, and from standard input" with scenarios {
  with_tool(() => {
    archive = archive_of_input()
    expect run_command("expand archive -o out") == CommandResult {}
    expect read_file("out") == input
    expect run_command("expand", input: archive) == CommandResult { stdout: input }

    expect run_command("compress layouts -o piped", input: input).exit_code == 0
    expect read_file_bytes("piped") == archive
  })
}

test "an empty file has a report too, and comes back" with scenarios {
  with_tool(() => {
    expect run_command("compress layouts -o archive").stderr.contains("\n0 bytes became ")
    expect run_command("expand archive") == CommandResult {}
  })
}

test "an empty file comes back with --flaws too" with scenarios {
  with_tool(() => {
    write_file("layouts", "record 4 ascii\nlayout count\nitems zoned 4\n")
    write_file("empty", "")
    result = run_command("compress --flaws 1 layouts empty -o archive")
    expect result.exit_code == 0 and result.stdout == ""
    expect result.stderr.contains("\n0 bytes became 78 bytes.")
    expect run_command("expand archive") == CommandResult {}
  })
}

test "ASCII numbers may end in a letter or a brace for their sign" with scenarios {
  pay = "record 6 ascii\ntype text 1\nlayout pay\namount zoned 5\n"
  (described, records, expected_rows) = each(
    (
      pay,
      `P0012{P0012AP0012BP0012CP0012DP0012EP0012FP0012GP0012HP0012I`
        + `P0012}P0012JP0012KP0012LP0012MP0012NP0012OP0012PP0012QP0012R`,
      ("layout pay 20 ", "plain bytes 0 "),
    ),
    (
      "record 20 ascii\nlayout wide\nbalance zoned 19\nunits zoned 1\n",
      `123456789012345678R{000000000000000000}I999999999999999999IJ`,
      ("layout wide 3 ", "plain bytes 0 "),
    ),
    (
      pay,
      `P00000P0000{P0000}P0000pP00421P0042AP0042JP0042qP0042SP0042|P00A21P  421P00`,
      ("layout pay 8 ", "plain bytes 4 "),
    ),
  )

  with_tool(() => {
    write_file("layouts", described)
    write_file("in", records)
    result = run_command(
      each("compress layouts in -o archive", "compress layouts -o archive"),
      input: records,
    )
    rows = rows_of(result.stderr)
    expect result.exit_code == 0 and result.stdout == ""
    expect rows.any(row => row.starts_with(expected_rows.0))
    expect rows.any(row => row.starts_with(expected_rows.1))
    expect run_command("expand archive") == CommandResult { stdout: records }
  })
}

test "--flaws lets flawed records take a layout, and they come back" with scenarios {
  (options, laid_out) =
    each(("", 2), ("--flaws 0", 2), ("--flaws 1", 5), ("--flaws 2", 6), ("--flaws 32760", 7))

  with_tool(() => {
    rows = report_on(pay_layouts, pay_records, options)
    expect rows.any(row => row.starts_with("layout pay {laid_out} "))
    expect rows[0].ends_with(if laid_out == 2 { " rubbish" } else { " rubbish flawed" })
  })
}

test "--flaws takes only a whole number from 0 to 32760" with scenarios {
  with_tool(() => {
    for number in [
      "32761", "-1", "1.5", "1e1", "0x1", "1_0", "1,000", "one", "", "18446744073709551617",
    ] {
      result = run_command("compress layouts in -o out --flaws={number}")
      expect result.exit_code == 2 and result.stdout == "" and result.stderr.contains("--flaws")
      expect read_file_bytes("out") is none
    }
  })
}

test "--report needs a name, is only for compress, and is in its help" with scenarios {
  with_tool(() => {
    _ = archive_of_input()
    for command in ["compress layouts in -o out --report", "expand --report out archive"] {
      result = run_command(command)
      expect result.exit_code == 2 and result.stdout == "" and result.stderr.contains("--report")
      expect read_file_bytes("out") is none
    }

    expect run_command("compress --help").stdout.contains("--report FILE")
  })
}

test "a mistake's line number counts comments and blank lines" with scenarios {
  with_tool(() => {
    write_file(
      "layouts",
      "record 8 ascii\n# The fee is a byte too long.\ntype text 1\n\n"
        + "layout pay\namount zoned 5\nfee zoned 3\n",
    )
    expect run_command("compress layouts -o archive", input: "P0012005")
      == failure(2, "in the layouts, line 7: this field runs past the end of the record")
  })
}

test "other mistakes, and their exit codes" with scenarios {
  with_tool(() => {
    write_file("bad", "record 8\nkind text 9")
    expect run_command("compress bad in -o out")
      == failure(2, "in the layouts, line 2: this field runs past the end of the record")
    expect run_command("compress layouts x -o out") == failure(3, "\"x\": no such file or folder")
    expect run_command(each("expand in -o out", "expand in"))
      == failure(1, "this isn't an archive, or it's from another version")
    expect read_file("out") is none
    expect run_command("compress layouts in", has_terminal: true).exit_code == 2
    expect run_command("--help").stdout.contains("usage")
  })
}
