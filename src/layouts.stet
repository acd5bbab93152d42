// The possible layouts of a record, and the text that describes them. README.md has the syntax.
part proofs/layouts

import ./dates { DateFormat }

// This is the longest fixed-length record that z/OS allows.
pub const max_record_size = 32_760

pub type RecordSize = Int where 1 <= it <= max_record_size

// A zoned digit has `digit_zone` in its top nibble.
pub table Charset | space: u8 | digit_zone: u8 {
  ebcdic          | 0x40      | 0xF
  ascii           | 0x20      | 0x3
}

// How a number is laid out in bytes.
pub type Storage = packed | zoned | binary

pub type Kind = text | filler | number(Storage)

pub data Field { name: Text, kind: Kind, start: Size, size: RecordSize, date: DateFormat? = none }

pub inline fn Field.bytes_in(self, record: [u8]) -> [u8] { record[@start..@start + @size] }

// A layout's fields cover the record from the end of the shared fields.
pub data Layout { name: Text, fields: List<Field> }

pub data Schema {
  record_size: RecordSize,
  charset: Charset,
  shared_fields: List<Field>,
  layouts: List<Layout>,
}

pub fn Schema.field_count(self) -> Size {
  @shared_fields.size + @layouts.sum(layout => layout.fields.size)
}

pub fn Schema.field_bytes(self) -> Int {
  @shared_fields.sum(field => field.size)
    + @layouts.sum(layout => layout.fields.sum(field => field.size))
}

pub table Problem | message: Str {
  no_record_size  | "the first line must be `record SIZE`"
  bad_size        | "a size must be from 1 to 32760 bytes"
  bad_charset     | "the charset must be ebcdic or ascii"
  bad_line        | "expected `layout NAME` or `NAME KIND SIZE`"
  bad_kind        | "the kind must be text, filler, packed, zoned or binary"
  bad_date        | "a date must be a number, with a format such as YYYYMMDD, YYDDD or DDMMYY"
  too_long        | "this field runs past the end of the record"
  repeated_layout | "there's already a layout with this name"
  no_layout       | "there must be at least one `layout NAME`"
}

pub data Mistake { line: Int, problem: Problem }

Mistake is Shown {
  fn text(self) -> Text { "line {@line}: {@problem.message}" }
}

// A line's number and words, without its comment.
data Line { number: Int, words: List<Str> }

fn lines_of(source: Str) -> List<Line> {
  var lines = List<Line>()
  for index, text in source.lines() {
    words = text.cut('#').0.words().list()
    if not words.is_empty() { lines.push(Line { number: index + 1, words }) }
  }

  lines
}

// Returns text that describes the same schema, with no comments or spare spaces.
pub fn squeezed(source: Str) -> Text {
  lines_of(source).map(line => line.words.join(" ")).join("\n")
}

pub fn parse(source: Str) -> Schema fails Mistake {
  // In each layout, every byte of the record is in just one field, so none can be left out.
  claim if succeeds {
    result.layouts.size >= 1 and result.is_in_order() and result.is_full()
  }

  claim never panics

  lines = lines_of(source)
  first = lines.first() else fail Mistake { line: 1, problem: :no_record_size }
  var schema = Schema.start(first.words) catch problem {
    fail Mistake { line: first.number, problem }
  }

  for line in lines[1..] {
    invariant schema.is_in_order()

    schema.add(line.words) catch problem { fail Mistake { line: line.number, problem } }
  }

  if schema.layouts.is_empty() {
    fail Mistake { line: lines[lines.size - 1].number, problem: :no_layout }
  }

  schema.share_common_fields()
  schema.fill_unused_space()
  schema
}

fn Schema.start(words: [Str]) -> Schema fails Problem {
  (size, charset_name) = match words {
    ["record", size] => (size, "ebcdic"[..])
    ["record", size, name] => (size, name)
    else => fail :no_record_size
  }

  charset = Charset.from_name(charset_name) else fail :bad_charset
  Schema { record_size: parse_size(size), charset, shared_fields: [], layouts: [] }
}

fn Schema.add(edit self, words: [Str]) fails Problem {
  claim if (old self).is_in_order() { @is_in_order() }

  match words {
    ["layout", name] => {
      if @layouts.any(layout => layout.name == name) { fail :repeated_layout }
      @layouts.push(Layout { name, fields: [] })
    }
    [name, kind, size] => @add_field(name, parse_kind(kind), parse_size(size), none)
    [name, kind, size, date] => {
      format = dates.format_named(date) else fail :bad_date
      @add_field(name, parse_kind(kind), parse_size(size), format)
    }
    else => fail :bad_line
  }
}

fn Schema.add_field(edit self, name: Str, kind: Kind, size: RecordSize, date: DateFormat?)
    fails Problem {
  claim if (old self).is_in_order() { @is_in_order() }

  if date is not none and kind is not :number(_) { fail :bad_date }
  shared_end = end_of(@shared_fields, 0)
  edit fields = if @layouts.is_empty() {
    @shared_fields
  } else {
    @layouts[@layouts.size - 1].fields
  }

  start = end_of(fields, shared_end)
  if start + size > @record_size { fail :too_long }
  fields.push(Field { name, kind, start, size, date })
}

// Returns where fields that begin at `start` end.
fn end_of(fields: [Field], start: Size) -> Size {
  if fields.last() is some(last) { last.start + last.size } else { start }
}

fn parse_size(word: Str) -> RecordSize fails Problem {
  RecordSize.of(word.parse_digits(10) else fail :bad_size) else fail :bad_size
}

fn parse_kind(word: Str) -> Kind fails Problem {
  match word {
    "text" => :text
    "filler" => :filler
    else => :number(Storage.from_name(word) else fail :bad_kind)
  }
}

// Fields that begin every layout alike are shared, even if they were written out in each.
fn Schema.share_common_fields(edit self) {
  proved require @is_in_order()
  claim never panics
  claim @is_in_order() and @layouts.size == old @layouts.size

  if @layouts.size < 2 { return }
  while @layouts[0].fields.first() is some(field)
      and @layouts.all(layout => layout.fields.first() == field) {
    @shared_fields.push(field)
    for edit layout in @layouts { _ = layout.fields.remove(0) }
  }
}

// A layout that's shorter than the record gets a filler field for the rest.
fn Schema.fill_unused_space(edit self) {
  proved require @is_in_order()
  claim never panics
  claim @is_in_order() and @is_full() and @layouts.size == old @layouts.size

  for edit layout in @layouts {
    start = end_of(layout.fields, end_of(@shared_fields, 0))
    if start < @record_size {
      size = @record_size - start
      layout.fields.push(Field { name: "(unused)", kind: :filler, start, size })
    }
  }
}
