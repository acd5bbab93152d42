import random
import ./layouts { Kind }
import ./made_up

fn field_of(kind: Kind, size: Int) -> Field { Field { name: "f", kind, start: 0, size } }

test "text is printable characters, and then any one kind of padding" {
  text = field_of(:text, 3)
  expect fits(text, :ebcdic, [0xC1, 0x40, 0x40]) and fits(text, :ebcdic, [0xC1, 0x40, 0x00])
  expect fits(text, :ebcdic, [0xC1, 0xFF, 0xFF]) and fits(text, :ascii, "aé")
  expect not fits(text, :ebcdic, [0xC1, 0x00, 0x40]) and not fits(text, :ebcdic, [0xFF, 0xC1, 0xC1])
  expect not fits(text, :ebcdic, [0xC1, 0x3F, 0xC1]) and not fits(text, :ascii, "a\tb")
}

test "filler and binary numbers can hold anything" (bytes: [u8; 4], charset: Charset) {
  expect fits(field_of(:filler, 4), charset, bytes)
  expect fits(field_of(:number(:binary), 4), charset, bytes)
}

test "every pair of bytes fits just the kinds that it looks like" {
  kind = each(Kind.text, :number(:packed), :number(:zoned))
  (field, charset) = (field_of(kind, 2), each(Charset.all))
  for pair in 0..=0xFFFF {
    bytes = u16(pair).be_bytes()
    expect fits(field, charset, bytes) == made_up.looks_fitting(field, charset, bytes)
  }
}

// Few enough bytes that values often fit, repeat and match the record above.
table Byte | value: u8 {
  low      | 0x00
  digits   | 0x12
  signed   | 0x3C
  space    | 0x40
  letter   | 0xC1
  zoned    | 0xF7
  high     | 0xFF
}

// Checks that the values come back, and returns their forms. Each has the record above it.
fn forms_of(field: Field, rows: [(List<u8>, List<u8>)], slots: Size = 4096) -> List<Form> {
  var model = Model()
  pool = model.add_pool(4)
  schema = Schema { record_size: field.size, charset: :ebcdic, shared_fields: [field], layouts: [] }
  fresh = FieldModel(edit model, field, schema, pool, slots)
  var writer = Writer(model), writing = copy fresh, forms = List<Form>()
  for (record, above) in rows {
    form = writing.write(edit writer, record, above, :repeat)
    writing.remember(record, form)
    forms.push(form)
  }

  var reader = Reader(model), reading = copy fresh, bytes = List.filled(field.size, u8(1))
  reader.start_block(writer.finish_block())
  for (record, above) in rows {
    reading.remember(record, reading.read(edit reader, edit bytes, above, :repeat))
    expect bytes == record
  }

  forms
}

test "any values that fit come back" (kind: Kind, pairs: List<([Byte; 2], [Byte; 2])>) {
  field = field_of(kind, 2)
  rows = pairs.map(((a, b)) => (a.map(byte => byte.value), b.map(byte => byte.value)))
  _ = forms_of(field, rows.filter(row => fits(field, :ebcdic, row.0)))
}

test "a value is spelled out only if it isn't the last one or the one above" {
  rows: List<(List<u8>, List<u8>)> = [([1], [9]), ([1], [1]), ([2], [2]), ([2], [2]), ([2], [9])]
  expect forms_of(field_of(:filler, 1), rows) == [:spelled, :repeat, :above, :above, :repeat]
}

test "an earlier value is named by its slot, however many there are" {
  rows = List.filled_by(600, at => (copy u16(at % 300 + 1).be_bytes()[..], List.filled(2, u8(0))))
  forms = forms_of(field_of(:filler, 2), rows)
  expect forms[..300].all(form => form is :spelled)
  expect forms[300..] == List.filled_by(300, slot => Form.recent(slot))
}

test "when the slots run out, values are replaced, and the new ones are named by the same slots" {
  slots = each(2, 12, 13, 17)
  var rng = random.new(1)

  // The values come from a window that slides on, so each is used for a while and then never again.
  rows = List.filled_by(2000, at => {
    (copy u16(1 + at / 8 + rng.below(slots)).be_bytes()[..], List.filled(2, u8(0)))
  })

  late_forms = forms_of(field_of(:filler, 2), rows, slots)[1000..]
  for slot in 0..slots { expect late_forms.has(:recent(slot)) }
}

test "a few scattered numbers are looked up, and numbers that fill a range are spelled out" {
  (count, spacing) = each((200, 9973), (5000, 1))
  var rng = random.new(1)
  rows = List.filled_by(3000, _ => {
    (copy u32(1 + spacing * rng.below(count)).be_bytes()[..], List.filled(4, u8(0)))
  })

  looked_up =
    forms_of(field_of(:number(:binary), 4), rows)[2000..].count(form => form is :recent(_))
  expect if spacing == 1 { looked_up < 20 } else { looked_up > 980 }
}
