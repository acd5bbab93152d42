import random

// Returns the bits that the record's layout took.
fn ChoiceModel.charge(edit self, edit writer: Writer, record: [u8], layout: Size) -> F64 {
  before = @bits_spent(writer)
  @write(edit writer, record, layout)
  @remember(layout)
  @bits_spent(writer) - before
}

test "a type code's layout gets cheaper each time it comes, whatever the codes are" (seed: u64) {
  var rng = random.new(seed)
  layout_count = rng.between(2, 40)
  layout_lines = List.filled_by(layout_count, at => "layout {at}").join("\n")
  codes = List.filled_by(200, at => (rng.bytes(3) + [u8(at)], rng.below(layout_count)))

  var model = Model()
  schema = layouts.parse("record 4\ncode filler 4\n{layout_lines}")
  var choice = ChoiceModel(edit model, schema, has_buckets: true)
  var writer = Writer(model)
  choice.write_clue(edit writer, :shared_field(0))

  // If there's no room left when the codes begin, they may take a while to settle in.
  if rng.chance(0.5) {
    for _ in 0..3 << pool_bits { _ = choice.charge(edit writer, rng.bytes(4), 0) }
    for _ in 0..50 {
      for (code, layout) in codes { _ = choice.charge(edit writer, code, layout) }
    }
  }

  var last_bits = List.filled(codes.size, F64.infinity())
  for _ in 0..4000 {
    at = rng.below(codes.size)
    (code, layout) = codes[at]
    bits = choice.charge(edit writer, code, layout)

    // A nibble can't cost less than 0.00066 bits, and a layout here has two at most.
    expect bits < last_bits[at] or bits < 0.0014
    last_bits[at] = bits
  }
}
