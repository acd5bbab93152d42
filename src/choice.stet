// Codes which layout a record has, given what the current clue says of it.
import ./clues { Clue }
import ./layouts { Field, Schema }
import ./model { BucketPool, Model, Reader, Tree, Writer }

const pool_bits = 13

pub type ChoiceModel {
  shared_fields: List<Field>,
  clues: List<Clue>,
  clue_numbers: Tree,
  layout_numbers: Tree,
  pool: BucketPool,
  pub readonly clue: Clue = :last_layout,
  pub readonly last_layout: Size = 0,
}

pub fn ChoiceModel.new(edit model: Model, schema: Schema, has_buckets: Bool) -> ChoiceModel {
  all_clues = clues.all_clues(schema.shared_fields)
  ChoiceModel {
    shared_fields: schema.shared_fields,
    clue_numbers: model.add_tree(all_clues.size),
    clues: all_clues,
    layout_numbers: model.add_tree(schema.layouts.size),
    pool: model.add_bucket_pool(pool_bits, has_buckets),
  }
}

inline fn ChoiceModel.reading(self, record: [u8]) -> u64 {
  @clue.reading(@shared_fields, record, @last_layout)
}

pub inline fn ChoiceModel.write(self, edit writer: Writer, record: [u8], layout: Size) {
  @layout_numbers.write_keyed(edit writer, @pool, @reading(record), layout)
}

// Only the record's shared fields have to be filled in.
pub inline fn ChoiceModel.read(self, edit reader: Reader, record: [u8]) -> Size {
  @layout_numbers.read_keyed(edit reader, @pool, @reading(record))
}

pub fn ChoiceModel.remember(edit self, layout: Size) {
  @last_layout = layout
  @pool.next_turn()
}

pub fn ChoiceModel.write_clue(edit self, edit writer: Writer, clue: Clue) {
  @clue_numbers.write(edit writer, clue.number())
  @clue = clue
}

pub fn ChoiceModel.read_clue(edit self, edit reader: Reader) {
  @clue = @clues[@clue_numbers.read(edit reader)]
}

pub fn ChoiceModel.bits_spent(self, writer: Writer) -> F64 {
  writer.bits_spent(@clue_numbers.table) + writer.bits_spent(@layout_numbers.table)
}
