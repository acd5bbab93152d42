fn cost(name: Str, size: Size, parts: [(Part, F64)]) -> FieldCost {
  var bits = Bits()
  for (part, spent) in parts { bits.add(part, spent) }
  FieldCost { name, start: 0, size, bits }
}

test "a report, worked by hand" {
  report = Report {
    input_size: 1003,
    archive_size: 150,
    record_size: 10,
    shared: Section { name: "shared", records: 98, fields: [cost("type", 1, [(:form, 49.0)])] },
    layouts: [
      Section {
        name: "layout pay",
        records: 98,
        fields: [cost("amount", 9, [(:padding, 98.0), (:sign, 49.0), (:digits, 490.0)])],
      },
      Section { name: "layout note", records: 0, fields: [cost("words", 9, [])] },
    ],
    clue: "type",
    choice_bits: 25.0,
    plain: Tally { records: 2, first: 7 },
    flaws_needed: 1,
  }

  expect report.text() == """
    field             bytes  records   bits   each  form  padding  sign  date  digits  text  rubbish
    shared                        98     49   0.50
      type                1              49   0.50  0.50
    layout pay                    98    637   6.50
      amount              9             637   6.50           1.00  0.50          5.00
    layout note                    0      0
    choice of layout             100     25   0.25
    plain bytes                    2    184  92.00
    framing                             305
    total                        100  1,200  12.00

    1,003 bytes became 150 bytes.
    The best clue to a record's layout is its field type.
    The input ends with 3 bytes of a record. Is the record size right?
    Plain: 2 records, first in record 7. With --flaws 1 there would be none.
    """
}

test "the last column is for flawed values, if they're allowed" {
  amount = cost("amount", 10, [(:digits, 400.0), (:flawed, 150.0)])
  report = Report {
    input_size: 1000,
    archive_size: 100,
    record_size: 10,
    shared: Section { name: "shared", records: 100, fields: [amount] },
    layouts: [],
    clue: none,
    choice_bits: 0.0,
    allows_flaws: true,
  }

  expect report.text().lines()[..3].join("\n") == """
    field             bytes  records  bits  each  form  padding  sign  date  digits  text  rubbish  flawed
    shared                       100   550  5.50
      amount             10            550  5.50                               4.00                   1.50
    """
}

fn flawed(name: Str, start: Size, size: Size, records: Int, first: Int) -> FieldCost {
  FieldCost { name, start, size, bits: Bits(), flawed: Tally { records, first } }
}

test "flawed fields come after the closing lines, the commonest first, and ties in order" {
  shared_fields = [flawed("type", 0, 1, 1, 9), flawed("branch", 1, 2, 0, 0)]
  pay = [flawed("fee", 3, 1200, 1, 3), flawed("amount", 1203, 5, 1250, 1002)]
  report = Report {
    input_size: 5001 * 2000 + 1,
    archive_size: 100,
    record_size: 2000,
    shared: Section { name: "shared", records: 5000, fields: shared_fields[..] },
    layouts: [
      Section { name: "layout pay", records: 4000, fields: pay[..] },
      Section { name: "layout note", records: 1000, fields: [flawed("body", 3, 9, 1, 1)] },
    ],
    clue: "type",
    choice_bits: 0.0,
    plain: Tally { records: 1, first: 4321 },
    flaws_needed: 1100,
    allows_flaws: true,
  }

  expect report.text().lines().last_items(6).join("\n") == """
    The input ends with 1 byte of a record. Is the record size right?
    Flawed field amount of layout pay (bytes 1204-1208): 1,250 records, first in record 1,002.
    Flawed shared field type (bytes 1-1): 1 record, first in record 9.
    Flawed field fee of layout pay (bytes 4-1203): 1 record, first in record 3.
    Flawed field body of layout note (bytes 4-12): 1 record, first in record 1.
    Plain: 1 record, first in record 4,321. With --flaws 1100 there would be none.
    """
}
