// Makes up schemas and records for the tests, without any help from the code that codes them.
import random
import ./layouts { Charset, Field, Schema }

const kinds: List<Text> = ["text", "filler", "packed", "zoned", "binary"]
const date_formats: List<Text> = ["YYYYMMDD", "YYDDD", "MMDDYY"]

fn field_lines(edit rng: random.Rng, size: Int) -> Text {
  var lines = "", left = size
  while left > 0 and rng.below(6) > 0 {
    field_size = rng.between(1, min(left, if rng.below(4) == 0 { 20 } else { 5 }))
    kind = rng.below(kinds.size)
    date = if kind >= 2 and rng.below(3) == 0 { date_formats[rng.below(3)] } else { "" }
    lines.add("f {kinds[kind]} {field_size} {date}\n")
    left -= field_size
  }

  lines
}

pub fn schema(edit rng: random.Rng) -> Schema {
  (shared_size, rest) = (rng.below(5), rng.between(1, 24))
  var text = "record {shared_size + rest} {Charset.all[rng.below(2)].name}\n"
  text.add(field_lines(edit rng, shared_size))
  for index in 0..rng.between(1, 4) { text.add("layout l{index}\n{field_lines(edit rng, rest)}") }
  layouts.parse(text)
}

// Returns something that the field can hold.
fn value(edit rng: random.Rng, field: Field, charset: Charset) -> List<u8> {
  pad = [charset.space, 0x00, 0xFF][rng.below(3)]
  if rng.below(10) == 0 { return List.filled(field.size, pad) }

  (used, last, zone) = (rng.below(field.size + 1), field.size - 1, Int(charset.digit_zone))
  List.filled_by(field.size, at => {
    (a, b) = if at < used { (0, 0) } else { (rng.below(10), rng.below(10)) }
    sign = if charset is :ebcdic { rng.between(0xA, 0xF) } else { 3 + 4 * rng.below(2) }
    u8(match field.kind {
      :text => if at < used { 16 * zone + rng.below(10) } else { pad }
      :filler => if at < used { rng.below(256) } else { pad }
      :number(:packed) => 16 * a + if at == last { rng.between(0xA, 0xF) } else { b }
      :number(:zoned) => 16 * (if at == last { sign } else { zone }) + b
      :number(:binary) => 28 * a
    })
  })
}

// Returns a record that fits the layout.
pub fn record(edit rng: random.Rng, of: Schema, layout: Int) -> List<u8> {
  (of.shared_fields + of.layouts[layout].fields).flat_map(
    field => value(edit rng, field, of.charset)
  )
}

// Returns records of all layouts. Some repeat an earlier one, and some have a byte spoiled.
pub fn records(edit rng: random.Rng, of: Schema, count: Int) -> List<List<u8>> {
  var made = List<List<u8>>()
  for _ in 0..count {
    var next = record(edit rng, of, rng.below(of.layouts.size))
    if rng.below(3) == 0 and rng.choice(made) is some(earlier) { next = earlier }
    if rng.below(6) == 0 { next[rng.below(next.size)] = u8(rng.below(256)) }
    made.push(next)
  }

  made
}
