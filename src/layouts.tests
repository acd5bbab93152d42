const sample = """
  # A comment, and then a blank line.

  record 12 ascii
  type   text   1  # Every record has this.

  layout payment
    amount  packed 5
    count   binary 2
  layout note
    number  zoned  3
    spare   filler 8
  """

test "layouts start after the shared fields, and unused space becomes filler" {
  expect parse(sample) == Schema {
    record_size: 12,
    charset: :ascii,
    shared_fields: [Field { name: "type", kind: :text, start: 0, size: 1 }],
    layouts: [
      Layout {
        name: "payment",
        fields: [
          Field { name: "amount", kind: :number(:packed), start: 1, size: 5 },
          Field { name: "count", kind: :number(:binary), start: 6, size: 2 },
          Field { name: "(unused)", kind: :filler, start: 8, size: 4 },
        ],
      },
      Layout {
        name: "note",
        fields: [
          Field { name: "number", kind: :number(:zoned), start: 1, size: 3 },
          Field { name: "spare", kind: :filler, start: 4, size: 8 },
        ],
      },
    ],
  }
}

expect parse("record 1\nlayout a").charset == :ebcdic
expect parse("record 4\nlayout a\nd packed 4 YYYYDDD").layouts[0].fields[0].date == :year_day
expect parse(squeezed(sample)) == parse(sample)
expect squeezed("record  4 # size\r\n\n\tlayout a\n") == "record 4\nlayout a"

test "fields that begin every layout are shared" {
  expect parse("record 9\nlayout a\nt text 1\nx text 2\nlayout b\nt text 1\nx zoned 2")
    == parse("record 9\nt text 1\nlayout a\nx text 2\nlayout b\nx zoned 2")
}

type Small = Int where 1 <= it <= 3

test "the shared fields and any layout cover each byte once" (
  shared_sizes: List<Small>,
  layout_sizes: List<List<Small>>,
) {
  var source = "record 30\n"
  for size in shared_sizes.first_items(5) { source.add("s text {size}\n") }
  for index, sizes in layout_sizes + [[1]] {
    source.add("layout l{index}\n")
    for size in sizes.first_items(5) { source.add("f packed {size}\n") }
  }

  schema = parse(source)
  for layout in schema.layouts {
    var covered = 0
    for field in schema.shared_fields + layout.fields {
      expect field.start == covered
      covered += field.size
    }

    expect covered == 30
  }
}

test "a mistake is reported with its line" {
  expect parse("") fails Mistake { line: 1, problem: :no_record_size }
  expect parse("\nlayout a") fails Mistake { line: 2, problem: :no_record_size }
  expect parse("record 0") fails Mistake { line: 1, problem: :bad_size }
  expect parse("record 32761") fails Mistake { line: 1, problem: :bad_size }
  expect parse("record 4 utf8") fails Mistake { line: 1, problem: :bad_charset }
  expect parse("record 4\na text") fails Mistake { line: 2, problem: :bad_line }
  expect parse("record 4\na float 4") fails Mistake { line: 2, problem: :bad_kind }
  expect parse("record 8\na text 8 YYYYMMDD") fails Mistake { line: 2, problem: :bad_date }
  expect parse("record 8\na zoned 8 YYYY") fails Mistake { line: 2, problem: :bad_date }
  expect parse("record 4\na text -1") fails Mistake { line: 2, problem: :bad_size }
  expect parse("record 4\na text 2\nlayout b\nc text 3") fails Mistake {
    line: 4,
    problem: :too_long,
  }

  expect parse("record 4\nlayout a\nlayout a") fails Mistake { line: 3, problem: :repeated_layout }
  expect parse("record 4\na text 4") fails Mistake { line: 2, problem: :no_layout }
}
