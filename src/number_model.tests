import random

test "digits are counted rightly on both sides of each power of ten and of two" {
  for edge in powers_of_ten + List.filled_by(50, bit => 1 << bit) {
    for value in edge - 1..=min(edge + 1, numbers.value_limit - 1) {
      expect digit_count(value) == if value == 0 { 0 } else { "{value}".size }
    }
  }
}

// Checks that the fields come back, and returns the average of the bits that they took.
fn bits_each(storage: Storage, fields: [List<u8>], date: DateFormat? = none) -> F64 {
  size = fields[0].size
  var model = Model()
  fresh = NumberModel(edit model, storage, :ebcdic, size, date)
  var writer = Writer(model), writing = copy fresh, previous = List.filled(size, u8(0))
  for field in fields {
    expect can_hold(storage, :ebcdic, field)
    writing.write(edit writer, field, previous)
    writing.remember(field)
    previous = field
  }

  coded = writer.finish_block()
  var reader = Reader(model), reading = copy fresh, bytes = List.filled(size, u8(0))
  reader.start_block(coded)
  for field in fields {
    reading.read(edit reader, edit bytes, copy bytes)
    reading.remember(bytes)
    expect bytes == field
  }

  F64(8 * coded.size) / F64(fields.size)
}

fn printed(storage: Storage, size: Size, value: Value, sign: Nibble = 0xC) -> List<u8> {
  var bytes = List.filled(size, u8(0))
  expect numbers.print(storage, :ebcdic, Number { value, sign }, edit bytes)
  bytes
}

// Returns valid bytes with any digits and any sign, or now and then a blank.
fn any_field(edit rng: random.Rng, storage: Storage, size: Size) -> List<u8> {
  if rng.below(8) == 0 { return List.filled(size, [u8(0), 0x40, 0xFF][rng.below(3)]) }
  (zeros, sign) = (rng.below(size + 1), rng.between(0xA, 0xF))
  List.filled_by(size, at => {
    (a, b) = if at < zeros { (0, 0) } else { (rng.below(10), rng.below(10)) }
    u8(match storage {
      :packed => 16 * a + if at == size - 1 { sign } else { b }
      :zoned => 16 * (if at == size - 1 { sign } else { 0xF }) + b
      :binary => if at < zeros { 0xFF * (sign % 2) } else { rng.below(256) }
    })
  })
}

test "numbers of every size come back, shuffled or sorted" {
  (storage, size) = (each(Storage.all), each(1..=18))
  var rng = random.new(u64(size))
  fields = List.filled_by(100, _ => any_field(edit rng, storage, size))
  _ = bits_each(storage, fields + fields.sorted() + fields.sorted().reversed())
}

test "random numbers cost little more than their digits, however they're stored" {
  storage = each(Storage.all)
  var rng = random.new(1)
  fields = List.filled_by(3000, _ => printed(storage, 6, rng.below(10_000), 0xC))
  expect 13.2 < bits_each(storage, fields) < 14.0  // Four digits are 13.3 bits.
}

test "numbers that count up or down cost almost nothing, even across a carry" {
  step = each(1, -7)
  fields = List.filled_by(3000, i => printed(:packed, 6, 99_999_000 + step * i))
  expect bits_each(:packed, fields) < 0.5
}

test "dates and odd dates come back, in a field of any size" (
  format: DateFormat,
  storage: Storage,
  seed: u64,
) {
  var rng = random.new(seed)
  size = rng.between(1, 10)
  fields = List.filled_by(60, _ => any_field(edit rng, storage, size))
  _ = bits_each(storage, fields + fields.sorted(), format)
}

test "dates that advance are cheaper as dates than as digits" {
  var rng = random.new(1), day = 0, fields = List<List<u8>>()
  for _ in 0..3000 {
    day += rng.between(1, 8)
    digits = (day % 31 + 1) * 1_000_000 + (day / 31 % 12 + 1) * 10_000 + 1990 + day / 372
    fields.push(printed(:packed, 5, digits))
  }

  expect bits_each(:packed, fields, :day_month_year(:four_digits)) < 3.5  // A step is 3 bits.
  expect bits_each(:packed, fields) > 4.5
}

test "a field can't hold an invalid digit, or a part that's blank" {
  expect not can_hold(:packed, :ebcdic, [0x1A, 0x2C])
  expect not can_hold(:packed, :ebcdic, [0x12, 0x40])
  expect not can_hold(:zoned, :ebcdic, [0x40, 0xF1])
}

test "a number that no writer codes is refused" {
  // Each is a style, a count of digits, and one digit for all of the places.
  (style, count, digit) = each((5, 1, 1), (0, 4, 1), (0, 1, 10), (0, 2, 1), (2, 1, 1), (4, 1, 1))
  var model = Model()
  number = NumberModel(edit model, :packed, :ebcdic, 1, none)
  var writer = Writer(model), reader = Reader(model), bytes = [u8(0)], context = 0
  writer.put(number.styles, 0, style)
  magnitudes = if style == Int(Style.step_down) { number.steps } else { number.wholes }
  writer.put(magnitudes.counts, 0, count)
  for place in reverse 0..min(count, 3) {
    writer.put(magnitudes.digits, place * contexts_per_place + context, digit)
    context = context_after(digit, context == 0)
  }

  writer.put(number.signs, 0, 0xC)
  reader.start_block(writer.finish_block())
  expect number.read(edit reader, edit bytes, [0]) fails Corrupt {}
}
