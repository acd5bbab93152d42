// Checks what the command's report says, on the simulated machine of main.tests.
import codec
import server/scenarios { CommandResult, read_file, read_file_bytes, run_command, write_file }
import ./main { archive_of_input, pay_layouts, pay_records, report_on, rows_of, with_tool }

test "the report goes to standard error, unless it's turned off" with scenarios {
  with_tool(() => {
    result = run_command("compress layouts in -o archive")
    rows = rows_of(result.stderr)
    expect result.stdout == ""
    expect rows.any(row => row.starts_with("layout note 1 "))
    expect rows.has("plain bytes 1 88 88.00")
    expect rows.has("35 bytes became {archive_of_input().size} bytes.")
    expect run_command("compress layouts in -o archive -q") == CommandResult {}
  })
}

test "the report splits packed, binary and unused bytes by model" with scenarios {
  described = """
    # Both layouts begin with the same field, so it's shared.
    record 12 ascii

    layout pay
      posted packed 4 YYMMDD
      amount packed 3  # with its sign
      till binary 2
    layout note
      posted packed 4 YYMMDD
      words text 6
      spare filler 2
    layout count
      posted packed 4 YYMMDD
      items zoned 8
    """

  report = """
    field             bytes  records   bits    each  form  padding  sign  date  digits   text  rubbish
    shared                         5     91   18.13
      posted              4              91   18.13  4.56           2.40  6.45    4.73
    layout pay                     4    248   62.04
      amount              3              85   21.35  3.24     2.58  4.10         11.43
      till                2              72   17.95  3.24     2.27  1.93         10.51
      (unused)            3              91   22.74  1.93     3.87                               16.94
    layout note                    1     57   56.92
      words               6              34   33.59  4.00     5.59                      24.00
      spare               2              23   23.34  4.00     5.59                               13.75
    layout count                   0      0
    choice of layout               6     20    3.38
    plain bytes                    1     96   96.00
    framing                           1,992
    total                          6  2,504  417.33

    72 bytes became 313 bytes.
    No field was a clearly better clue to a record's layout than the layout before it.
    Could be layout note: 1 record, first in record 3.
    Plain: 1 record, first in record 6. With --flaws 1 there would be none.
    """

  dump = [
    "0270112c01234c0102202020",
    "0270112c01235d01036f6c64",
    "0270113f48454c4c4f200107",
    "0270113f01236a01044f2001",
    "0271341c4259452020207a7a",
    "0270113c011a4c0105202020",
  ]

  records = codec.from_hex(dump.join("")) else panic("it's hex")
  with_tool(() => {
    write_file("layouts", described)
    write_file("in", records)
    expect run_command("compress layouts in -o archive --report night") == CommandResult {}
    expect read_file("night") == "{report}\n"
    expect run_command("expand archive") == CommandResult { stdout: records.utf8_lossy() }
  })
}

test "the report says which fields were flawed, and where" with scenarios {
  (described, records, options, lines) = each(
    (
      pay_layouts,
      pay_records,
      "--flaws 1",
      """
        Flawed field amount of layout pay (bytes 4-8): 2 records, first in record 2.
        Flawed shared field branch (bytes 2-3): 1 record, first in record 3.
        """,
    ),
    (
      "record 8 ascii\nlayout pay\nbranch zoned 2\namount zoned 6\n"
        + "layout note\nbranch zoned 2\nwords text 6\n",
      "01000120?100\t12001  0120?1HELLO 0100012J?1HELLO ",
      "--flaws 1",
      "Flawed shared field branch (bytes 1-2): 2 records, first in record 4.",
    ),
    (
      "record 27 ascii\nlayout wide\nbalance zoned 19\nposted zoned 8 YYYYMMDD\n",
      "123456789012345678R202701081*3456789012345678R2027-1-8"
        + "123456789012345678S20270109123456789012345679R20270109",
      "--flaws 2",
      """
        Flawed field balance of layout wide (bytes 1-19): 2 records, first in record 2.
        Flawed field posted of layout wide (bytes 20-27): 1 record, first in record 2.
        """,
    ),
  )

  with_tool(() => {
    rows = report_on(described, records, options)
    expect rows.filter(row => row.starts_with("Flawed ")).join("\n") == lines
    expect report_on(described, records, "{options} -q").is_empty()
  })
}

test "the report ends with the plain records, and the --flaws that would leave none"
    with scenarios {
  (options, last_line) = each(
    ("", "Plain: 5 records, first in record 2. With --flaws 3 there would be none."),
    ("--flaws 1", "Plain: 2 records, first in record 4. With --flaws 3 there would be none."),
    ("--flaws 2", "Plain: 1 record, first in record 7. With --flaws 3 there would be none."),
    ("--flaws 3", "Flawed field fee of layout pay (bytes 9-10): 2 records, first in record 4."),
  )

  with_tool(() => {
    expect report_on(pay_layouts, pay_records, options).last() == last_line
  })
}

test "the report says which other layouts the records could be" with scenarios {
  (described, records, options, line) = each(
    (
      "record 6 ascii\nlayout pay\namount zoned 4\nfee zoned 2\nlayout note\nwords text 6\n",
      "HELLO 001205001305BYE   ",
      "",
      "Could be layout note: 2 records, first in record 2.",
    ),
    (
      "record 6 ascii\nlayout pay\namount zoned 2\nfee zoned 2\ntax zoned 2\n"
        + "layout note\nwords text 6\n",
      "HELLO HELLO 1205\t0\t20510\t2\t510",
      "--flaws 3",
      "Could be layout pay: 2 records, first in record 3, with flaws in amount, tax.",
    ),
  )

  with_tool(() => { expect report_on(described, records, options).has(line) })
}

test "the layouts that records could be come between the flawed fields and the plain records"
    with scenarios {
  report = """
    field             bytes  records   bits    each   form  padding  sign  date  digits   text  rubbish  flawed
    shared                         5     62   12.41
      branch              2              62   12.41   6.30     0.56  0.80          0.66                    4.08
    layout customer                2     97   48.55
      name                4               8    4.00   4.00
      born                4              89   44.54  15.00                                                29.54
    layout memo                    3    175   58.23
      words               8             175   58.23   2.28     3.37                      52.58
    choice of layout               6     24    4.08
    plain bytes                    1     80   80.00
    framing                           1,234
    total                          6  1,672  278.67

    60 bytes became 209 bytes.
    No field was a clearly better clue to a record's layout than the layout before it.
    Flawed field born of layout customer (bytes 7-10): 2 records, first in record 3.
    Flawed shared field branch (bytes 1-2): 1 record, first in record 5.
    Could be layout customer: 1 record, first in record 5.
    Could be layout memo: 2 records, first in record 3, with flaws in words.
    Plain: 1 record, first in record 6. With --flaws 2 there would be none.
    """

  records = "01CALL ANN01CALL BOB01CALL\t98001CALL\t975?1BOB 1975?1\tOB 19X5"
  with_tool(() => {
    write_file(
      "layouts",
      "record 10 ascii\nbranch zoned 2\nlayout customer\nname text 4\nborn zoned 4\n"
        + "layout memo\nwords text 8\n",
    )
    write_file("in", records)
    expect run_command("compress --flaws 1 layouts in -o archive --report night")
      == CommandResult {}
    expect read_file("night") == "{report}\n"
    expect run_command("expand archive") == CommandResult { stdout: records }
  })
}

const pay_or_note = "layout pay\namount zoned 4\nlayout note\nwords text 3\nflag packed 1\n"

// Returns a run of payments and then one of notes, which start with these shared fields.
fn two_runs(length: Int, in_payment: Str, in_note: Str) -> Text {
  "{in_payment}0012".repeat(length) + "{in_note}ABC\u{1c}".repeat(length)
}

test "a field that never changes, or only once, isn't named as the clue" with scenarios {
  (length, pairs, later_bank) = each((10, 40, "XX"), (100, 500, "XX"), (100, 500, "YY"))
  records = two_runs(length, "XX", "XX").repeat(pairs / 2)
    + two_runs(length, later_bank, later_bank).repeat(pairs / 2)

  with_tool(() => {
    expect report_on("record 6 ascii\nbank text 2\n{pay_or_note}", records, "")
      .has("No field was a clearly better clue to a record's layout than the layout before it.")
    expect read_file_bytes("archive") is some(archive) and archive.size < 2000
  })
}

test "a type code is found beside a field that never changes" with scenarios {
  sorted = List.filled_by(5, at => two_runs(1000, "XXP{at}", "XXN{at}")).join("")
  records = each(two_runs(10, "XXPY", "XXNO").repeat(40), sorted)
  with_tool(() => {
    expect report_on("record 8 ascii\nbank text 2\ntype text 2\n{pay_or_note}", records, "")
      .has("The best clue to a record's layout is its field type.")
  })
}

test "--report keeps the report in a file, which can be read back through an archive"
    with scenarios {
  records = "P0012005P00120NAP0?120NAP00130NAP0013005"
  report = """
    field             bytes  records   bits    each   form  padding  sign  date  digits  text  rubbish  flawed
    shared                         4     28    6.94
      type                1              28    6.94   3.54     1.40                      2.00
    layout pay                     4    126   31.39
      amount              5              50   12.57   4.47     1.44  2.00          4.66
      fee                 2              75   18.82  10.18     0.70  1.00          0.83                   6.10
    choice of layout               5     14    2.87
    plain bytes                    1     64   64.00
    framing                             992
    total                          5  1,224  244.80

    40 bytes became 153 bytes.
    Flawed field fee of layout pay (bytes 7-8): 2 records, first in record 2.
    Plain: 1 record, first in record 3. With --flaws 2 there would be none.
    """

  with_tool(() => {
    write_file("layouts", "record 8 ascii\ntype text 1\nlayout pay\namount zoned 5\nfee zoned 2\n")
    write_file("in", records)
    expect run_command("compress --flaws 1 --report night.txt layouts in -o archive")
      == CommandResult {}
    expect run_command("expand archive") == CommandResult { stdout: records }
    expect run_command("compress -q layouts night.txt -o copy") == CommandResult {}
    expect run_command("expand copy") == CommandResult { stdout: "{report}\n" }
  })
}

test "a report replaces all of a longer one, even with -q" with scenarios {
  report = """
    field             bytes  records  bits    each  form  padding  sign  date  digits  text  rubbish
    shared                         2     0
    layout count                   2    30   14.93
      items               4             30   14.93  4.70     2.70  4.00          3.53
    choice of layout               3    11    3.58
    plain bytes                    1    48   48.00
    framing                            791
    total                          3   880  293.33

    14 bytes became 110 bytes.
    The input ends with 2 bytes of a record. Is the record size right?
    Plain: 1 record, first in record 3. With --flaws 1 there would be none.
    """

  with_tool(() => {
    write_file("layouts", "record 4 ascii\nlayout count\nitems zoned 4\n")
    write_file(
      "logs/night.txt",
      "Last night's report, which was longer than tonight's.\n".repeat(20),
    )
    command = "compress layouts -q -o archive --report logs/night.txt"
    expect run_command(command, input: "0001000200?300") == CommandResult {}
    expect read_file("logs/night.txt") == "{report}\n"
  })
}

// Checks that --report moves standard error's text to its file, and changes nothing else.
fn check_report_moves(command: Str, records: Str) {
  without = run_command(command, input: records)
  archive = read_file_bytes("archive")
  write_file("archive", "yesterday")
  expect without.exit_code == 0
  expect run_command("{command} --report night", input: records)
    == CommandResult { ..without, stderr: "" }
  expect read_file("night") == without.stderr
  expect read_file_bytes("archive") == (archive else copy "yesterday".bytes)
}

test "a report's file gets what standard error would, and the archive is the same" with scenarios {
  records: Str = each(pay_records, "")
  command = "compress --flaws {each(0, 1, 32760)} layouts {each("in", "")} {each("-o archive", "")}"
  with_tool(() => {
    write_file("layouts", pay_layouts)
    write_file("in", records)
    check_report_moves(command, records)
  })
}

test "a report's file shows control characters in a name as standard error does" with scenarios {
  name = each("a\u{1}\u{7f}b", "\u{85}é\u{202e}", "\u{1b}[1;31mred\u{1b}[m", "\u{1b}[2J\u{1b}[3")
  with_tool(() => {
    write_file("layouts", "record 1 ascii\nlayout {name}\n{name} zoned 1")
    check_report_moves("compress --flaws 1 layouts -o archive", "?")
  })
}
