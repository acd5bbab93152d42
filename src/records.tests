import codec
import random
import ./made_up

// With so little room, a few hundred records fill the models and push old things out of them.
fn small_room(edit rng: random.Rng) -> Room {
  Room { text_pool_bits: rng.between(1, 8), slots: rng.between(1, 20) }
}

fn small_compressor(edit rng: random.Rng, schema: Schema) -> Compressor {
  room = small_room(edit rng)
  Compressor(schema, made_up.max_flaws(edit rng), room)
}

fn small_pair(edit rng: random.Rng, schema: Schema) -> (Compressor, Expander) {
  room = small_room(edit rng)
  compressor = Compressor(schema, made_up.max_flaws(edit rng), room)
  expander = Expander(schema, compressor.version, room)
  (compressor, expander)
}

test "every record comes back, whatever the layouts" (seed: u64) {
  var rng = random.new(seed)
  schema = made_up.schema(edit rng)
  var (compressor, expander) = small_pair(edit rng, schema)
  file = made_up.records(edit rng, schema, 600).join([]) + rng.bytes(rng.below(schema.record_size))
  for block in file.chunks(schema.record_size * rng.between(1, 200)) {
    expect expander.expand(compressor.compress(block), block.size) == block
  }
}

const payment_or_note = "record 4\nkind text 1\nlayout pay\nn packed 3\nlayout note\nt text 3"

test "unusual signs and blanks fit, and an invalid digit doesn't" {
  var compressor = Compressor(layouts.parse(payment_or_note))
  for sign in 0xA..=0xF {
    expect compressor.write([0xC1, 0x00, 0x12, u8(0x30 + sign)]) == 0
  }

  expect compressor.write([0xC1, 0x00, 0x00, 0x00]) is not none
  expect compressor.write([0xC1, 0xC8, 0xC9, 0x40]) == 1
  expect compressor.write([0xC1, 0x00, 0x1A, 0x3C]) is none
  expect compressor.write([0x01, 0x00, 0x12, 0x3C]) is none
}

test "a record that was made for a layout is never stored as plain bytes" (seed: u64) {
  var rng = random.new(seed)
  schema = made_up.schema(edit rng)
  var compressor = small_compressor(edit rng, schema)
  for layout in 0..schema.layouts.size {
    expect compressor.write(made_up.record(edit rng, schema, layout)) is not none
  }
}

// Returns the bits that the record takes in this layout, and those of them that name the layout. It
// really writes the record, with a copy.
fn true_price(compressor: Compressor, record: [u8], layout: Size) -> (F64, F64) {
  var copied = copy compressor
  copied.write_shared(record)
  (before, choice_before) =
    (copied.writer.all_bits_spent(), copied.state.choice.bits_spent(copied.writer))
  copied.write_layout(record, layout)
  (
    copied.writer.all_bits_spent() - before,
    copied.state.choice.bits_spent(copied.writer) - choice_before,
  )
}

test "each record takes the cheapest layout that it may take, or the likelier of two" (seed: u64) {
  var rng = random.new(seed)
  schema = made_up.schema(edit rng)
  var compressor = small_compressor(edit rng, schema)
  for record in made_up.records(edit rng, schema, 200) {
    var prices = Map<Int, (F64, F64)>()
    for layout in made_up.layouts_it_may_take(schema, record, compressor.max_flaws) {
      prices[layout] = true_price(compressor, record, layout)
    }

    chosen = compressor.write(record)
    expect (chosen is none) == prices.is_empty()
    if chosen is some(layout) { expect prices.all((_, price) => prices[layout] <= price) }
  }
}

test "a record takes a layout in which it has flaws only if it must, however cheap that is" {
  schema = layouts.parse("record 4 ascii\nlayout pay\nn zoned 2\nf filler 2\nlayout note\nt text 4")
  var compressor = Compressor(schema, max_flaws: each(1, 32_760))
  for _ in 0..50 { _ = compressor.write("12\t!") }
  for _ in 0..50 { expect compressor.write("NA\t!") == 0 }
  expect true_price(compressor, "NA!!", 0) < true_price(compressor, "NA!!", 1)
  expect compressor.write("NA!!") == 1
}

test "flaws in shared fields count toward the limit, and a field counts once" {
  schema = layouts.parse("record 6 ascii\nbranch zoned 2\nlayout pay\nn zoned 2\nfee zoned 2")
  (record, flaw_count) =
    each(("011205", 0), ("??1205", 1), ("01??05", 1), ("?112??", 2), ("??????", 3))
  max_flaws = each(0..4)
  var compressor = Compressor(schema, max_flaws)
  expect (compressor.write(record) is none) == (flaw_count > max_flaws)
}

// Has the field learn from these forms, numbered as repeat, above and spelled, and keep its value.
fn teach(edit writer: Writer, field: FieldCoder, held: u8, forms: [Int]) {
  for form in forms {
    (value, above) = [(held, u8(7)), (7, 7), (7, 8)][form]
    _ = field.write(edit writer, [value], [above], Coding {})
  }
}

test "if two layouts cost the same, the likelier is taken, even where a third is likeliest" {
  (likelier, has_third) = (each(0, 1), each(false, true))
  third = if has_third { "layout c\nc filler 1" } else { "" }
  var compressor =
    Compressor(layouts.parse("record 1\nlayout a\na filler 1\nlayout b\nb filler 1\n{third}"))

  // The choice and the fields' forms learn the same odds. A zero is the form 1 in layout 0, and the
  // form 0 in layout 1, so what either saves on the choice it loses on its field.
  lesson = [likelier] + List.filled(if has_third { 2 } else { 0 }, 2)
  edit state = compressor.state
  state.layouts[0][0].remember([9], Coding {})
  for layout in lesson { state.choice.write(edit compressor.writer, [0], layout) }
  teach(edit compressor.writer, state.layouts[0][0], 9, lesson)
  teach(edit compressor.writer, state.layouts[1][0], 0, lesson)
  if has_third {
    teach(edit compressor.writer, state.layouts[2][0], 0, List.filled(50, 2))
  }

  expect true_price(compressor, [0], 0).0 == true_price(compressor, [0], 1).0
  expect compressor.write([0]) == likelier
}

test "where both fit, digits take the numeric layout and words take the text one" {
  schema = layouts.parse("record 8 ascii\nlayout words\nw text 8\nlayout digits\nd zoned 8")
  var rng = random.new(1), compressor = Compressor(schema)
  for _ in 0..200 {
    is_number = rng.chance(0.5)
    record = if is_number { rng.below(100_000_000).zero_pad(8) } else { "ITEM {rng.below(9)}  " }
    expect compressor.write(record) == Int(is_number)
  }
}

test "once a type code is known to give the layout away, the layout costs almost nothing" {
  // Each layout has its number in a byte of its own, and blanks in the rest. There are more
  // layouts than one nibble can number.
  var text = "record 22 ascii\nnoise text 1\ncode text 1\n"
  for index in 0..20 {
    text.add("layout l{index}\n{"blank zoned 1\n".repeat(index)}mark text 1\n")
    text.add("blank zoned 1\n".repeat(19 - index))
  }

  var rng = random.new(1), block = List<u8>()
  for _ in 0..2000 {
    layout = rng.below(20)
    block.extend([u8('a') + u8(rng.below(2)), u8('A') + u8(layout)])
    block.extend("{" ".repeat(layout)}*{" ".repeat(19 - layout)}")
  }

  schema = layouts.parse(text)
  var compressor = Compressor(schema), expander = Expander(schema, compressor.version)
  expect expander.expand(compressor.compress(block), block.size) == block
  expect compressor.state.choice.clue == :shared_field(1)
  expect compressor.state.choice.bits_spent(compressor.writer) < 2000.0 * 0.75  // It would be 4.3.
}

const coded_payment_or_note = "record 5\ncode text 2\nlayout pay\nn packed 3\nlayout note\nt text 3"

// Returns payments and notes in no order. Each starts with its type code.
fn payments_and_notes(payment_code: [u8; 2], note_code: [u8; 2]) -> List<u8> {
  var rng = random.new(1)
  records = List.filled_by(2000, _ => if rng.chance(0.5) {
    concat([payment_code, [0x00, 0x12, 0x3C]])
  } else {
    concat([note_code, [0xC8, 0xC9, 0x40]])
  })

  records.join([])
}

test "a type code is found even if its values have similar hashes" {
  // In EBCDIC these are 01 and 15, and CU and TR.
  block = each(
    payments_and_notes([0xF0, 0xF1], [0xF1, 0xF5]),
    payments_and_notes([0xC3, 0xE4], [0xE3, 0xD9]),
  )

  var compressor = Compressor(layouts.parse(coded_payment_or_note))
  report = compressor.report(compressor.compress(block).size)
  expect report.clue == "code" and report.choice_bits < 200.0
}

test "a type code that has been found is learned, even if its values have similar hashes" {
  block = payments_and_notes([0xF0, 0xF7], [0xC2, 0xE8])  // In EBCDIC these are 07 and BY.
  var compressor = Compressor(layouts.parse(coded_payment_or_note))
  report = compressor.report(compressor.compress(block).size)
  expect report.clue == "code" and report.choice_bits < 200.0
}

test "ASCII numbers shrink alike, however their signs are written" (seed: u64) {
  var rng = random.new(seed)
  size = rng.between(1, 20)
  schema = layouts.parse("record {size} ascii\nlayout a\nn zoned {size}")
  limit = 10.pow(rng.between(1, min(size, 18)))
  (step, minus_odds) = (rng.below(3), rng.float())
  numbers = List.filled_by(2000, at => {
    ((if step == 0 { rng.below(limit) } else { step * at % limit }), rng.chance(minus_odds))
  })

  bits = ["0123456789pqrstuvwxy"[..], made_up.signed_digits].map(last_bytes => {
    block = numbers.flat_map(((number, is_minus)) => {
      last = last_bytes[10 * Int(is_minus) + number % 10]
      concat([number.zero_pad(size).bytes[..size - 1], [last]])
    })

    var compressor = Compressor(schema), expander = Expander(schema, compressor.version)
    coded = compressor.compress(block)
    expect expander.expand(coded, block.size) == block

    // The coder rounds a block up to 4 bytes, which is more than 2% of the smallest of these.
    8.0 * F64(coded.size) - compressor.report(coded.size).framing_bits()
  })

  expect bits[1] <= 1.02 * bits[0]
}

test "records that fit nothing take hardly more room than they did" {
  var rng = random.new(1), compressor = Compressor(layouts.parse(payment_or_note))
  block = List.filled_by(4000, at => if at % 4 == 0 { u8(1) } else { u8(rng.below(256)) })
  expect 4000 <= compressor.compress(block).size <= 4016
}

// An archive's checksums come after this, so the expander meets damaged bytes as they are.
test "a damaged block is refused, and doesn't crash the expander" (seed: u64) {
  var rng = random.new(seed)
  schema = made_up.schema(edit rng)
  block = made_up.records(edit rng, schema, 20).join([])
  var (compressor, expander) = small_pair(edit rng, schema)
  var coded = compressor.compress(block)
  coded[rng.below(coded.size)] ^= u8(rng.between(1, 255))
  expect expander.expand(coded, block.size) fails Corrupt {}
}

test "noise doesn't crash the expander, whatever it has learned" (seed: u64) {
  var rng = random.new(seed)
  schema = made_up.schema(edit rng)
  var (compressor, expander) = small_pair(edit rng, schema)
  block = made_up.records(edit rng, schema, rng.below(200)).join([])
  _ = expander.expand(compressor.compress(block), block.size)

  // A block that's refused has still taught it something, as a forged one with a good checksum
  // would.
  for _ in 0..200 {
    // This is too long for 20 records, so the expander can't run out, and has to refuse it.
    noise =
      made_up.noise(edit rng, 200) + List.filled(max_coded_size(20 * schema.record_size), u8(0))
    expect expander.expand(noise, 20 * schema.record_size) fails Corrupt {}
  }
}

test "the report accounts for all of a block but the coder's last 32 to 64 bits" (seed: u64) {
  var rng = random.new(seed)
  schema = made_up.schema(edit rng)
  var compressor = small_compressor(edit rng, schema)
  coded = compressor.compress(made_up.records(edit rng, schema, 30).join([]) + [7])
  expect 31.9 < compressor.report(coded.size).framing_bits() < 64.1
}

test "the report has each flaw of each record in the layout that it took, and no others" (
  seed: u64,
) {
  var rng = random.new(seed)
  schema = made_up.schema(edit rng)
  var compressor = small_compressor(edit rng, schema)
  records = made_up.records(edit rng, schema, 200)
  taken = records.map(record => compressor.write(record))
  made = compressor.report(0)
  for index, section in [made.shared] + made.layouts {
    run = if index == 0 { schema.shared_fields[..] } else { schema.layouts[index - 1].fields[..] }
    for at, field in run {
      numbers = List.filled_by(records.size, k => k + 1).filter(number => {
        taken[number - 1] is some(layout)
          and (index == 0 or layout == index - 1)
          and not made_up.looks_fitting(field, schema.charset, records[number - 1])
      })

      cost = section.fields[at]
      expect cost.start == field.start and cost.size == field.size
      expect cost.flawed.records == numbers.size and cost.flawed.first == (numbers.first() else 0)
      expect (cost.bits.of(:flawed) == 0.0) == numbers.is_empty()
    }
  }
}

test "the report names each other layout in which a record has no more flaws, and no others" (
  seed: u64,
) {
  var rng = random.new(seed), schema = made_up.schema(edit rng)
  for edit layout in schema.layouts {
    for edit field in layout.fields { field.name = "at{field.start}" }
  }

  var compressor = small_compressor(edit rng, schema), expected = List<Text>()
  records = made_up.records(edit rng, schema, rng.below(200))
  taken = records.map(record => compressor.write(record))
  flaw_counts = records.map(record => made_up.flaw_counts(schema, record))
  for index, layout in schema.layouts {
    doubtful = List.filled_by(records.size, at => at).filter(at => {
      taken[at] is some(own) and own != index and flaw_counts[at][index] <= flaw_counts[at][own]
    })

    first = doubtful.first() else continue
    names = layout.fields
      .filter(field => {
        doubtful.any(at => not made_up.looks_fitting(field, schema.charset, records[at]))
      })
      .map(field => field.name)

    count = doubtful.size.with_noun("record", "records")
    ending = if names.is_empty() { "" } else { ", with flaws in {names.join(", ")}" }
    expected.push("Could be layout {layout.name}: {count}, first in record {first + 1}{ending}.")
  }

  text = compressor.report(0).text()
  expect text.lines().filter(line => line.starts_with("Could ")).join("\n") == expected.join("\n")
}

// A part of a record that's made at random, and the bits that it holds.
table Noise | field: Size | part: report.Part | bits: F64 {
  sign      | 0           | :sign             | 2.0
  digits    | 0           | :digits           | 13.3
  date      | 1           | :date             | 8.4
  letters   | 2           | :text             | 16.0
  rubbish   | 3           | :rubbish          | 24.0
}

test "bits are charged to the field and the model that spent them" {
  noise = each(Noise.all)
  schema =
    layouts.parse("record 21 ascii\nlayout a\nn packed 6\nd zoned 8 YYYYMMDD\nt text 4\nf filler 3")
  var rng = random.new(1), block = List<u8>()
  for serial in 0..3000 {
    sign = if noise is :sign { "abcd".char_list()[rng.below(4)] } else { 'c' }
    number = if noise is :digits { 10_000 + rng.below(10_000) } else { serial }
    block.extend(codec.from_hex("{number.zero_pad(11)}{sign}") else panic("it's hex"))
    day = if noise is :date { 100 * rng.between(1, 12) + rng.between(1, 28) } else { 101 }
    block.extend("{20_000_000 + 10_000 * serial + day}")
    block.extend(rng.bytes(4).map(byte => if noise is :letters { 0x40 + byte % 16 } else { 'x' }))
    block.extend(if noise is :rubbish { rng.bytes(3) } else { [0, 0, 0] })
  }

  var compressor = Compressor(schema)
  coded = compressor.compress(block)
  for index, field in compressor.report(coded.size).layouts[0].fields {
    for part in report.Part.all {
      bits = field.bits.of(part) / 3000.0
      if index == noise.field and part == noise.part {
        expect 0.9 * noise.bits < bits < 1.25 * noise.bits
      } else {
        expect bits < 1.0
      }
    }
  }
}
