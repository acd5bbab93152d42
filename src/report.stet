// Says where an archive's bits went.
import unicode

// The kinds of model that a field's bits are spent in. `form` is for saying how a value is given,
// and which one it repeats. `flawed` is for all that gives a flawed value.
pub type Part = form | padding | sign | date | digits | text | rubbish | flawed

pub type Bits { by_part: [F64; 8] }

pub fn Bits.new() -> Bits { Bits { by_part: [0.0; 8] } }
pub fn Bits.add(edit self, part: Part, bits: F64) { @by_part[Int(part)] += bits }
pub fn Bits.of(self, part: Part) -> F64 { @by_part[Int(part)] }
pub fn Bits.total(self) -> F64 { @by_part.sum() }

// How many records something happened in, and the number of the first, counting from 1.
pub data Tally { records: Int = 0, first: Int = 0 }

pub fn Tally.and_one_more(self, record_number: Int) -> Tally {
  Tally { records: @records + 1, first: if @records == 0 { record_number } else { @first } }
}

fn Tally.text(self) -> Text {
  "{counted(@records, "record")}, first in record {@first.with_commas()}"
}

pub data FieldCost { name: Text, start: Size, size: Size, bits: Bits, flawed: Tally = Tally {} }

// The shared fields, or a layout's.
pub data Section { name: Text, records: Int, fields: List<FieldCost> }

pub fn Section.bits(self) -> F64 { @fields.sum(field => field.bits.total()) }

// The records that took another layout but could be this one, and its fields that are flawed in any
// of them.
pub data CouldBe { layout: Text, tally: Tally, flawed_fields: List<Text> }

pub data Report {
  input_size: Int,
  archive_size: Int,
  record_size: Size,
  shared: Section,
  layouts: List<Section>,
  could_be: List<CouldBe> = [],
  // The field that gives the layout away, if one does.
  clue: Text?,
  choice_bits: F64,
  // The whole records that were stored as plain bytes, and the lowest --flaws that leaves none.
  plain: Tally = Tally {},
  flaws_needed: Size = 0,
  allows_flaws: Bool = false,
  has_large_layouts: Bool = false,
}

pub fn Report.records(self) -> Int { @input_size / @record_size }
fn Report.sections(self) -> List<Section> { [@shared] + @layouts }

// The bytes after the last whole record.
fn Report.left_over(self) -> Int { @input_size % @record_size }

pub fn Report.plain_bits(self) -> F64 { 8.0 * F64(@plain.records * @record_size + @left_over()) }

// The archive's copy of the layouts, its checksums and the ends of its blocks.
pub fn Report.framing_bits(self) -> F64 {
  8.0 * F64(@archive_size)
    - @sections().sum(section => section.bits())
    - @choice_bits
    - @plain_bits()
}

pub fn Report.text(self) -> Text {
  var rows: List<List<Text>> = [["field", "bytes", "records", "bits", "each"]]
  parts = Part.all.filter(part => @allows_flaws or part is not :flawed)
  rows[0].append(parts.map(part => "{part.name}"))
  for section in @sections() {
    if section.fields.is_empty() and section.records == 0 { continue }
    rows.push(summary_row(section.name, section.records, section.bits()))
    if section.records == 0 { continue }
    for field in section.fields { rows.push(field_row(field, section.records, parts)) }
  }

  rows.push(summary_row("choice of layout", @records(), @choice_bits))
  rows.push(summary_row("plain bytes", @plain.records, @plain_bits()))
  rows.push(["framing", "", "", whole(@framing_bits())])
  rows.push(summary_row("total", @records(), 8.0 * F64(@archive_size)))

  alignments = List.filled_by(rows[0].size, at => {
    if at == 0 { unicode.Align.left } else { :right }
  })

  "{unicode.format_table(rows, alignments)}\n{@closing_lines().join("\n")}"
}

fn Report.closing_lines(self) -> List<Text> {
  var lines: List<Text> = ["{bytes(@input_size)} became {bytes(@archive_size)}."]
  if @clue is some(name) {
    lines.push("The best clue to a record's layout is its field {name}.")
  } else if @layouts.size > 1 and @shared.records > 0 {
    lines.push("No field was a clearly better clue to a record's layout than the layout before it.")
  }

  if @left_over() > 0 {
    lines.push("The input ends with {bytes(@left_over())} of a record. Is the record size right?")
  }

  if @has_large_layouts {
    lines.push("The layouts are large, so expand will need --large-layouts.")
  }

  lines.append(@flaw_lines())
  lines.append(@could_be.filter_map(could_be => could_be.line()))
  if @plain.records > 0 {
    lines.push("Plain: {@plain.text()}. With --flaws {@flaws_needed} there would be none.")
  }

  lines
}

// The field with the most records comes first, and ties stay in the table's order.
fn Report.flaw_lines(self) -> List<Text> {
  var lines = @shared.fields.filter_map(field => field.flaw_line("shared field {field.name}"))
  for layout in @layouts {
    lines.append(
      layout.fields.filter_map(field => field.flaw_line("field {field.name} of {layout.name}"))
    )
  }

  lines.sorted_by(line => -line.records).map(line => line.text)
}

data FlawLine { records: Int, text: Text }

fn FieldCost.flaw_line(self, title: Str) -> FlawLine? {
  if @flawed.records == 0 { return none }
  place = "bytes {@start + 1}-{@start + @size}"
  FlawLine { records: @flawed.records, text: "Flawed {title} ({place}): {@flawed.text()}." }
}

fn CouldBe.line(self) -> Text? {
  if @tally.records == 0 { return none }
  ending = if @flawed_fields.is_empty() {
    ""
  } else {
    ", with flaws in {@flawed_fields.join(", ")}"
  }

  "Could be layout {@layout}: {@tally.text()}{ending}."
}

fn summary_row(name: Str, records: Int, bits: F64) -> List<Text> {
  [name, "", records.with_commas(), whole(bits), average(bits, records)]
}

fn field_row(field: FieldCost, records: Int, parts: [Part]) -> List<Text> {
  total = field.bits.total()
  start: List<Text> = ["  {field.name}", "{field.size}", "", whole(total), average(total, records)]
  start + parts.map(part => average(field.bits.of(part), records))
}

fn average(bits: F64, records: Int) -> Text {
  if bits == 0.0 or records == 0 { "" } else { (bits / F64(records)).to_fixed(2) }
}

fn whole(bits: F64) -> Text { bits.to_fixed(0).with_commas() }

fn bytes(count: Int) -> Text { counted(count, "byte") }

fn counted(count: Int, noun: Str) -> Text {
  if count == 1 { "1 {noun}" } else { "{count.with_commas()} {noun}s" }
}
