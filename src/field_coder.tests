import random
import ./layouts { Kind }
import ./made_up

// Checks that the values of a record's only field come back, and returns what they cost.
fn cost_of(kind: Kind, values: [List<u8>], slots: Size = 4096) -> FieldCost {
  field = Field { name: "f", kind, start: 0, size: values[0].size }
  schema = Schema { record_size: field.size, charset: :ascii, shared_fields: [field], layouts: [] }
  var model = Model()
  pool = model.add_pool(10)
  fresh = FieldCoder(edit model, field, schema, pool, slots, allows_flaws: true)
  above = List.filled(field.size, u8('?'))
  var writer = Writer(model), writing = copy fresh
  for value in values {
    coding = writing.write(edit writer, value, above, Coding {})
    expect coding.is_flawed == not made_up.looks_fitting(field, :ascii, value)
    writing.remember(value, coding)
  }

  var reader = Reader(model), reading = copy fresh, bytes = List.filled(field.size, u8(1))
  reader.start_block(writer.finish_block())
  for value in values {
    reading.remember(value, reading.read(edit reader, edit bytes, above, Coding {}))
    expect bytes == value
  }

  cost = writing.cost(writer)
  expect cost.bits.total() == writer.all_bits_spent()
  cost
}

test "any values come back, flawed or not" (kind: Kind, seed: u64) {
  var rng = random.new(seed)
  (size, few) = (rng.between(1, 20), [u8(0x00), 0x1C, ' ', '1', '2', '?', 'J', 0xFF])
  usual = List.filled_by(30, _ => rng.bytes(size).map(byte => few[byte % 8]))
  values = List.filled_by(300, _ => match rng.below(4) {
    0 => rng.bytes(size)
    1 => copy rng.below(10.pow(min(size, 18))).zero_pad(size).bytes
    else => usual[rng.below(usual.size)]
  })

  _ = cost_of(kind, values, rng.between(1, 20))
}

test "a flawed value that recurs costs almost nothing, and the sound ones cost what they did" {
  (kind, style) = (each(Kind.text, :number(:zoned)), each(0..4))
  var rng = random.new(1), sound = List<List<u8>>(), mixed = List<List<u8>>()
  for at in 0..4000 {
    number = [at, at / 5 * 17, rng.below(3000), rng.below(1_000_000_000)][style]
    sound.push(copy number.zero_pad(9).bytes)
    mixed.push(sound[at])
    if rng.chance(0.5) { mixed.push(copy "N/A\t     ".bytes) }
  }

  (without, with_flaws) = (cost_of(kind, sound).bits, cost_of(kind, mixed).bits)
  expect without.of(:flawed) == 0.0 and 0.0 < with_flaws.of(:flawed) < 150.0
  for part in report.Part.all {
    if part is not :form | :flawed { expect with_flaws.of(part) == without.of(part) }
  }

  // It takes a bit to say whether a flaw follows each sound value.
  expect with_flaws.of(:form) - without.of(:form) < 4000.0 * 1.05
}

test "each of many flawed values is spelled just once" {
  var rng = random.new(1)
  usual = List.filled_by(256, _ => concat(["?", rng.bytes(19)]))
  values = List.filled_by(8000, _ => usual[rng.below(256)])

  // Spelling one takes 152 bits, and picking one takes 8.
  bits = cost_of(:number(:zoned), values).bits.of(:flawed)
  expect bits < 1.1 * (256.0 * 152.0 + 8000.0 * 8.0)
}
