// Makes up schemas and records for the tests, and says which fit, without any help from the code
// that codes them.
import codec
import random
import ./layouts { Charset, Field, Schema }

const kinds: List<Text> = ["text", "filler", "packed", "zoned", "binary"]

const date_formats: List<Text> = [
  "YYYYMMDD", "CYYMMDD", "YYMMDD", "YYYYDDD", "CYYDDD", "YYDDD", "MMDDYYYY", "MMDDYY", "DDMMYYYY",
  "DDMMYY",
]

// The last byte of a zoned number in ASCII, for +0 to +9 and then -0 to -9.
pub const signed_digits = `{ABCDEFGHI}JKLMNOPQR`

fn field_lines(edit rng: random.Rng, size: Int) -> Text {
  var lines = "", left = size
  while left > 0 and rng.below(6) > 0 {
    field_size = if left > 256 and rng.chance(0.5) {
      rng.between(256, left)  // Its padding takes three nibbles to count.
    } else {
      rng.between(1, min(left, if rng.below(4) == 0 { 40 } else { 8 }))
    }

    kind = rng.below(kinds.size)
    has_date = kind >= 2 and rng.below(3) == 0
    date = if has_date { date_formats[rng.below(date_formats.size)] } else { "" }
    lines.add("f {kinds[kind]} {field_size} {date}\n")
    left -= field_size
  }

  lines
}

// Now and then the record is wide, or there are more layouts than one nibble can number.
pub fn layouts_text(edit rng: random.Rng) -> Text {
  (rest, layout_count) = match rng.below(20) {
    0 => (rng.between(257, 300), rng.between(1, 2))
    1 => (rng.between(1, 6), rng.between(17, 20))
    else => (rng.between(1, 40), rng.between(1, 4))
  }

  shared_size = rng.below(10)
  var text = "record {shared_size + rest} {Charset.all[rng.below(2)].name}\n"
  text.add(field_lines(edit rng, shared_size))
  for index in 0..layout_count { text.add("layout l{index}\n{field_lines(edit rng, rest)}") }
  text
}

pub fn schema(edit rng: random.Rng) -> Schema { layouts.parse(layouts_text(edit rng)) }

// Returns a number that drifts as `time` goes on. It's a date if the field is one.
fn number_at(field: Field, time: Int) -> Int {
  (year, month, day) = (1990 + time / 336, time / 28 % 12 + 1, time % 28 + 1)
  match field.date {
    none => time
    some(:year_month_day) => 10_000 * year + 100 * month + day
    some(:year_day) => 1000 * year + time % 336 + 1
    some(:month_day_year(size)) => (100 * month + day) * size.scale + year % size.scale
    some(:day_month_year(size)) => (100 * day + month) * size.scale + year % size.scale
  }
}

// Returns the last `count` digits of the number, or if there's none, random ones after some zeros.
fn digits(edit rng: random.Rng, number: Int?, base: Int, count: Int) -> List<Int> {
  zeros = rng.below(count + 1)
  var made = List.filled(count, 0), left = number else 0
  for at in reverse 0..count {
    made[at] = if number is none and at >= zeros { rng.below(base) } else { left % base }
    left /= base
  }

  made
}

// Returns something that the field can hold.
fn value(edit rng: random.Rng, field: Field, charset: Charset, time: Int?) -> List<u8> {
  (space, zone, sign) = match charset {
    :ebcdic => (0x40, 0xF, rng.between(0xA, 0xF))
    :ascii => (0x20, 0x3, 3 + 4 * rng.below(2))
  }

  (size, pad) = (field.size, [space, 0x00, 0xFF][rng.below(3)])
  if rng.below(10) == 0 { return List.filled(size, u8(pad)) }

  (used, number) = (rng.below(size + 1), time.map(now => number_at(field, now)))
  bytes: List<Int> = match field.kind {
    :text => List.filled_by(size, at => if at < used {
      if rng.chance(0.2) { rng.between(0x80, 0xFE) } else { 16 * zone + rng.below(10) }
    } else {
      pad
    })
    :filler => List.filled_by(size, at => if at < used { rng.below(256) } else { pad })
    :number(:packed) => {
      nibbles = digits(edit rng, number, 10, 2 * size - 1) + [rng.between(0xA, 0xF)]
      List.filled_by(size, at => 16 * nibbles[2 * at] + nibbles[2 * at + 1])
    }
    :number(:zoned) => {
      made = digits(edit rng, number, 10, size)
      last = if charset is :ascii and rng.chance(0.5) {
        Int(signed_digits[10 * rng.below(2) + made[size - 1]])
      } else {
        16 * sign + made[size - 1]
      }

      made[..size - 1].map(digit => 16 * zone + digit) + [last]
    }
    :number(:binary) => {
      is_negative = rng.chance(0.2)
      digits(edit rng, number, 256, size).map(byte => if is_negative { 255 - byte } else { byte })
    }
  }

  bytes.map(byte => u8(byte))
}

// Returns a record that fits the layout. Its numbers are random, unless it's given a time.
pub fn record(edit rng: random.Rng, of: Schema, layout: Int, time: Int? = none) -> List<u8> {
  (of.shared_fields + of.layouts[layout].fields).flat_map(
    field => value(edit rng, field, of.charset, time)
  )
}

// Returns records of all layouts. Some repeat all or part of a late one, and some have a few
// bytes spoiled. Their numbers go through spells of being random, rising and falling.
pub fn records(edit rng: random.Rng, of: Schema, count: Int) -> List<List<u8>> {
  var made = List<List<u8>>(), time = 10 * count, pace = rng.between(-1, 1)
  for _ in 0..count {
    if rng.below(100) == 0 { pace = rng.between(-1, 1) }
    time += pace * rng.below(10)
    layout = rng.below(of.layouts.size)
    var next = record(edit rng, of, layout, if pace == 0 { none } else { time })
    if rng.below(3) == 0 and rng.choice(made.last_items(30)) is some(earlier) {
      size = if rng.chance(0.7) { next.size } else { rng.below(next.size) }
      next[..size].copy_from(earlier[..size])
    }

    if rng.below(6) == 0 {
      for _ in 0..[1, 1, 2, 6][rng.below(4)] { next[rng.below(next.size)] = u8(rng.below(256)) }
    }

    made.push(next)
  }

  made
}

// Judges the field as a person would from a dump.
pub fn looks_fitting(field: Field, charset: Charset, record: [u8]) -> Bool {
  var pairs = record[field.start..field.start + field.size].map(byte => codec.hex([byte]))
  dump = pairs.join("")
  (space, delete, zone, signs) = match charset {
    :ebcdic => ("40", "ff", "f", "abcdef")
    :ascii => ("20", "7f", "3", "37")
  }

  last = pairs[field.size - 1]
  if last == space or last == "00" or last == "ff" {
    while pairs.last() == last { _ = pairs.pop() }
    if pairs.is_empty() { return true }
  }

  match field.kind {
    :filler | :number(:binary) => true
    :text => pairs.all(pair => pair >= space and pair != delete)
    :number(:packed) =>
      dump.bytes[..dump.size - 1].all(c => c.is_digit()) and not last[1].is_digit()
    :number(:zoned) => {
      is_signed_digit =
        charset is :ascii and signed_digits.bytes.has(record[field.start + field.size - 1])
      dump.bytes[..dump.size - 2].chunks(2).all(pair => pair[0] == zone[0] and pair[1].is_digit())
        and (is_signed_digit or (signs.bytes.has(last[0]) and last[1].is_digit()))
    }
  }
}

// Half of these allow no flaws, as is usual.
pub fn max_flaws(edit rng: random.Rng) -> Int {
  if rng.chance(0.5) { 0 } else { [1, 1, 2, 3, 32_760][rng.below(5)] }
}

// Returns how many flaws the record has in each layout.
pub fn flaw_counts(of: Schema, record: [u8]) -> List<Int> {
  of.layouts.map(layout => {
    (of.shared_fields + layout.fields).count(f => not looks_fitting(f, of.charset, record))
  })
}

// Returns the layouts that the record may take.
pub fn layouts_it_may_take(of: Schema, record: [u8], max_flaws: Int = 0) -> List<Int> {
  counts = flaw_counts(of, record)
  allowed = if counts.has(0) { 0 } else { max_flaws }
  List.filled_by(counts.size, layout => layout).filter(layout => counts[layout] <= allowed)
}

// Returns bytes to forge a block with. Runs of zeros and ones lead to the symbols at the two ends,
// however unlikely they are.
pub fn noise(edit rng: random.Rng, size: Size) -> List<u8> {
  (run_byte, odds) = ([u8(0x00), 0xFF][rng.below(2)], rng.float())
  rng.bytes(size).map(byte => if rng.chance(odds) { run_byte } else { byte })
}
