// Codes blocks of records. Only the last block may end with part of a record.
//
// A record is its opening, and then either its plain bytes, or its shared fields, the number of
// its layout and that layout's fields. That number is coded by what the current clue says.
part proofs/records

import ./choice { ChoiceModel }
import ./clues { ClueFinder }
import ./counts { Counts, SectionCounts }
import ./field_coder { Coding, FieldCoder }
import ./flaws { MaxFlaws, Shortlist }
import ./layout_rules { can_represent, could_be, is_within, may_take }
import ./layouts { Schema }
import ./model { Model, Reader, Table, Writer }
import ./range_coder { Corrupt }
import ./recents
import ./report { CouldBe, FieldCost, Report, Section }
import ./versions { Version }

// What the models have room for. These sizes are part of the format, and only tests ask for less.
pub data Room {
  // All text fields share 2^16 contexts, which take 2.6 MB.
  text_pool_bits: Int = 16,
  // The most recent values that a field keeps.
  slots: Size = recents.max_slots,
}

// `new_clue` is followed by the clue's number, and then goes on like `laid_out`.
type Opening = laid_out | plain | new_clue

// What a Compressor and an Expander both keep, and keep alike.
type RecordModel {
  openings: Table,
  shared_fields: List<FieldCoder>,
  choice: ChoiceModel,
  layouts: List<List<FieldCoder>>,
  // The record before this one.
  above: List<u8>,
}

fn RecordModel.new(edit model: Model, schema: Schema, version: Version, room: Room) -> RecordModel {
  pool = model.add_pool(room.text_pool_bits)
  RecordModel {
    openings: model.add_table(1, Opening.all.size),
    shared_fields: schema.shared_fields.map(
      field => FieldCoder(edit model, field, schema, pool, room.slots, version.allows_flaws)
    ),
    choice: ChoiceModel(edit model, schema, version.has_buckets),
    layouts: schema.layouts.map(layout => {
      layout.fields.map(
        field => FieldCoder(edit model, field, schema, pool, room.slots, version.allows_flaws)
      )
    }),
    above: List.filled(schema.record_size, u8(0)),
  }
}

// What a record would cost in a layout. `choice_bits` is the part that names the layout, so it's
// less for a likelier one.
data Quote { layout: Size, bits: F64, choice_bits: F64 }

fn Quote.beats(self, other: Quote) -> Bool {
  @bits < other.bits or (@bits == other.bits and @choice_bits < other.choice_bits)
}

// Prices all that depends on the record's layout, but stops once that's more than `max_bits`.
simd fn RecordModel.quote(
  self,
  edit writer: Writer,
  layout: Size,
  record: [u8],
  max_bits: F64,
) -> Quote {
  // It leaves no trace, or the expander would learn something else.
  claim if (old writer).is_at_rest() { identical(writer, old writer) }
  claim result.layout == layout
  claim if (old writer).is_at_rest() and @full_quote(old writer, layout, record) is some(full) {
    result.choice_bits == full.choice_bits and is_bits_or_past(result.bits, full.bits, max_bits)
  }

  writer.start_trial()
  @choice.write(edit writer, record, layout)
  choice_bits = writer.trial_bits
  try_fields(@layouts[layout], edit writer, record, @above, max_bits)
  Quote { layout, bits: writer.end_trial(), choice_bits }
}

inline fn try_fields(
  run: [FieldCoder],
  edit trial: Writer,
  record: [u8],
  above: [u8],
  max_bits: F64,
) {
  claim trial.carries_on_from(old trial)
  claim if (old trial).is_trying()
      and bits_after(run, old trial, record, above, Coding {}) is some(bits) {
    is_bits_or_past(trial.trial_bits, bits, max_bits)
  }

  spec whole = bits_after(run, trial, record, above, Coding {})
  var coding = Coding {}
  for at, field in run {
    invariant if whole is not none {
      identical(whole, bits_after(run[at..], trial, record, above, coding))
    }

    if trial.trial_bits > max_bits { return }
    coding = field.write(edit trial, record, above, coding)
  }
}

// Returns the cheapest of the layouts that the record may take, which it may reorder.
simd fn RecordModel.cheapest(self, edit writer: Writer, edit among: [Size], record: [u8]) -> Size {
  claim (old among).has(result) and is_permutation(among, old among)
  claim if (old writer).is_at_rest() {
    identical(writer, old writer) and @is_cheapest(result, old among, old writer, record)
  }

  if among.size == 1 { return among[0] }

  // The likeliest layout is priced first, so that the trials of the others can stop early.
  likeliest = among.find_min_by(layout => @choice_bits(edit writer, layout, record))
  among.swap(0, likeliest else panic("there are several to choose from"))
  var best = @quote(edit writer, among[0], record, F64.infinity())
  for at in 1..among.size {
    invariant if (old writer).is_at_rest() { identical(writer, old writer) }
    invariant if (old writer).is_at_rest() and @can_quote(among, old writer, record) {
      @full_quote(old writer, best.layout, record) is some(full)
        and full.bits == best.bits
        and full.choice_bits == best.choice_bits
        and every k in 0..at { is_no_worse(best, @full_quote(old writer, among[k], record)) }
    }

    quote = @quote(edit writer, among[at], record, best.bits)
    if quote.beats(best) { best = quote }
  }

  best.layout
}

inline fn RecordModel.choice_bits(self, edit writer: Writer, layout: Size, record: [u8]) -> F64 {
  claim if (old writer).is_at_rest() { identical(writer, old writer) }

  writer.start_trial()
  @choice.write(edit writer, record, layout)
  writer.end_trial()
}

simd fn write_fields(
  edit run: [FieldCoder],
  edit writer: Writer,
  record: [u8],
  above: [u8],
  edit counted: SectionCounts,
  record_number: Int,
) {
  require counted.flawed.size == run.size

  claim writer.carries_on_from(old writer)
  claim has_counted_flaws(counted, old counted, old run, record)

  counted.records += 1
  var coding = Coding {}
  for at, edit field in run {
    coding = field.write(edit writer, record, above, coding)
    field.remember(record, coding)
    if coding.is_flawed {
      counted.flawed[at] = counted.flawed[at].and_one_more(record_number)
    }
  }
}

simd fn read_fields(edit run: [FieldCoder], edit reader: Reader, edit record: [u8], above: [u8]) {
  var coding = Coding {}
  for edit field in run {
    coding = field.read(edit reader, edit record, above, coding)
    field.remember(record, coding)
  }
}

pub type Compressor {
  pub readonly schema: Schema,
  pub readonly version: Version,
  max_flaws: MaxFlaws,
  state: RecordModel,
  writer: Writer,
  finder: ClueFinder,
  counts: Counts,
  // The layouts that the record that's being written may take.
  shortlist: Shortlist = Shortlist {},
}
  claim @writer.is_at_rest()

pub fn Compressor.new(
  take schema: Schema,
  max_flaws: MaxFlaws = 0,
  room: Room = Room {},
) -> Compressor {
  version = Version.written_for(max_flaws)
  var model = Model()
  state = RecordModel(edit model, schema, version, room)
  Compressor {
    counts: Counts(schema),
    finder: ClueFinder(schema.shared_fields),
    schema,
    version,
    max_flaws,
    state,
    writer: Writer(model),
  }
}

// A symbol takes 15 bits at most. A record has up to 13 for its opening, clue and layout, and up to
// 8 for each of its bytes. The coder ends with 8 bytes.
pub fn max_coded_size(block_size: Size) -> Int { 40 * block_size + 8 }

pub fn Compressor.compress(edit self, block: [u8]) -> List<u8> {
  whole_size = block.size - block.size % @schema.record_size
  for record in block[..whole_size].chunks(@schema.record_size) { _ = @write(record) }

  @writer.put_plain(block[whole_size..])
  @counts.input_size += block.size
  coded = @writer.finish_block()
  if coded.size > max_coded_size(block.size) {
    panic("the expander would refuse a block this long")
  }

  coded
}

// Returns the layout that the record took, or none if it has too many flaws in each.
simd fn Compressor.write(edit self, record: [u8]) -> Size? {
  // A record is stored as plain bytes exactly when it has too many flaws in every layout.
  claim Compressor.write_plain.calls.size == Int(result is none)
  claim if result is some(layout) { is_within(old @schema, layout, record, old @max_flaws) }
  claim if result is none {
    every layout in 0..@schema.layouts.size { not is_within(@schema, layout, record, @max_flaws) }
  }

  // It has no flaws in its layout if there's any in which it has none.
  claim every other in 0..@schema.layouts.size {
    if can_represent(@schema, other, record) {
      result is some(layout) and can_represent(@schema, layout, record)
    }
  }

  // It's written in the cheapest layout that it may take, or the likelier of two.
  claim before Compressor.write_layout(compressor, written, layout) {
    written == record and compressor.should_take(layout, record)
  }

  // It's counted once for each other layout that it could be, and for no others.
  claim every other, before in old @counts.could_be {
    @counts.could_be[other].tally.records
      == before.tally.records
        + Int(result is some(layout) and could_be(@schema, other, layout, record))
  }

  @counts.record_number += 1
  @shortlist.refill(@schema, record, @max_flaws)
  if @shortlist.layouts.is_empty() {
    @write_plain(record)
    return none
  }

  // The shared fields go first, as what's learned from them can change a layout's price.
  @write_shared(record)
  layout = @state.cheapest(edit @writer, edit @shortlist.layouts, record)
  @write_layout(record, layout)
  @counts.add_could_be(@schema, record, layout, @shortlist)
  layout
}

fn Compressor.write_plain(edit self, record: [u8]) {
  @writer.put(@state.openings, 0, Int(Opening.plain))
  @writer.put_plain(record)
  @state.above.copy_from(record)
  @counts.add_plain(@schema, record)
}

simd fn Compressor.write_shared(edit self, record: [u8]) {
  claim has_counted_flaws(@counts.shared, old @counts.shared, old @state.shared_fields, record)

  if @finder.best == @state.choice.clue {
    @writer.put(@state.openings, 0, Int(Opening.laid_out))
  } else {
    @writer.put(@state.openings, 0, Int(Opening.new_clue))
    @state.choice.write_clue(edit @writer, @finder.best)
  }

  write_fields(
    edit @state.shared_fields,
    edit @writer,
    record,
    @state.above,
    edit @counts.shared,
    @counts.record_number,
  )
}

simd fn Compressor.write_layout(edit self, record: [u8], layout: Size) {
  claim has_counted_flaws(
    @counts.layouts[layout],
    (old @counts).layouts[layout],
    (old @state).layouts[layout],
    record,
  )

  @state.choice.write(edit @writer, record, layout)
  write_fields(
    edit @state.layouts[layout],
    edit @writer,
    record,
    @state.above,
    edit @counts.layouts[layout],
    @counts.record_number,
  )
  @state.above.copy_from(record)
  @finder.learn(@schema.shared_fields, record, @state.choice.last_layout, layout)
  @state.choice.remember(layout)
}

pub fn Compressor.report(self, archive_size: Int) -> Report {
  var sections = List<Section>(), others = List<CouldBe>()
  for at, layout in @schema.layouts {
    sections.push(@section("layout {layout.name}", @state.layouts[at], @counts.layouts[at]))
    others.push(@counts.could_be[at].named(layout))
  }

  clue: Text? = match @state.choice.clue {
    :last_layout => none
    :shared_field(index) => @schema.shared_fields[index].name
  }

  Report {
    input_size: @counts.input_size,
    archive_size,
    record_size: @schema.record_size,
    shared: @section("shared", @state.shared_fields, @counts.shared),
    layouts: sections,
    could_be: others,
    clue,
    choice_bits: @writer.bits_spent(@state.openings) + @state.choice.bits_spent(@writer),
    plain: @counts.plain,
    flaws_needed: @counts.flaws_needed,
    allows_flaws: @version.allows_flaws,
  }
}

fn Compressor.section(self, name: Str, run: [FieldCoder], counted: SectionCounts) -> Section {
  fields = List.filled_by(run.size, at => {
    FieldCost { ..run[at].cost(@writer), flawed: counted.flawed[at] }
  })

  Section { name, records: counted.records, fields }
}

pub type Expander { record_size: Size, state: RecordModel, reader: Reader }

pub fn Expander.new(schema: Schema, version: Version, room: Room = Room {}) -> Expander {
  var model = Model()
  state = RecordModel(edit model, schema, version, room)
  Expander { record_size: schema.record_size, state, reader: Reader(model) }
}

pub fn Expander.expand(edit self, take coded: List<u8>, size: Size) -> List<u8> fails Corrupt {
  var block = List.filled(size, u8(0))
  whole_size = size - size % @record_size
  @reader.start_block(coded)
  for start in 0..whole_size by @record_size { @read(edit block[start..start + @record_size]) }
  @reader.get_plain(edit block[whole_size..])
  @reader.finish_block()
  block
}

simd fn Expander.read(edit self, edit record: [u8]) {
  opening = Opening.all.get(@reader.get(@state.openings, 0)) else fail Corrupt {}
  if opening is :new_clue { @state.choice.read_clue(edit @reader) }
  if opening is :plain {
    @reader.get_plain(edit record)
  } else {
    read_fields(edit @state.shared_fields, edit @reader, edit record, @state.above)
    layout = @state.choice.read(edit @reader, record)
    read_fields(edit @state.layouts[layout], edit @reader, edit record, @state.above)
    @state.choice.remember(layout)
  }

  @state.above.copy_from(record)
}
