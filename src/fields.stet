// Codes one field of each record. A value that has been seen is referred to, and any other is
// spelled out by the models for the field's kind.
import ./byte_models { EchoModel, TextModel }
import ./kinds
import ./layouts { Charset, Field, Schema }
import ./model { Model, Pool, Reader, Table, Tree, Writer }
import ./number_model { NumberModel }
import ./padding { PaddingModel, padding_of }
import ./range_coder { Corrupt }
import ./odds { Symbol }
import ./recents { Recents }
import ./report { Bits, FieldCost }

// Whether the field can represent what the record has there.
pub inline fn fits(field: Field, charset: Charset, record: [u8]) -> Bool {
  claim result == kinds.field_holds(field, charset, record)

  bytes = field.bytes_in(record)
  match field.kind {
    :text => is_text(bytes[..padding_of(bytes, charset).used], charset)
    :filler => true
    :number(storage) => number_model.can_hold(storage, charset, bytes)
  }
}

// Text has no control characters. Bytes above 127 pass in ASCII, as they may be Latin-1 or UTF-8.
inline fn is_text(bytes: [u8], charset: Charset) -> Bool {
  delete = match charset {
    :ebcdic => u8(0xFF)
    :ascii => 0x7F
  }

  bytes.all(byte => byte >= charset.space and byte != delete)
}

// How a value is given.
pub type Form =
  | repeat  // it's what this field held last
  | above   // it's what the record before had in these bytes, whatever that one's layout was
  | spelled
  | recent(Size)  // it's in this slot of the field's recent values

// The first slots have a symbol each, so a field with a few values takes one step to code. Any
// other slot's number follows the symbol 3.
const first_slot_symbol = 4
const quick_slots = 16 - first_slot_symbol

inline fn Form.symbol(self) -> Symbol {
  match self {
    :repeat => 0
    :above => 1
    :spelled => 2
    :recent(slot) => if slot >= quick_slots { 3 } else { first_slot_symbol + slot }
  }
}

type Speller =
  | text(PaddingModel, TextModel)
  | filler(PaddingModel, EchoModel)
  | number(NumberModel)
  // This leaves padding in. Counting it would take a wide field 175 KB more.
  | any_bytes(EchoModel)

pub type FieldModel {
  pub readonly field: Field,
  forms: Table,
  slots: Tree,
  speller: Speller,
  recents: Recents,
  previous: List<u8>,
  // The form of the last value that wasn't a repeat, and whether it has been repeated since.
  last_change: Form = :spelled,
  has_repeated: Bool = false,
}

pub fn FieldModel.new(
  edit model: Model,
  field: Field,
  schema: Schema,
  pool: Pool,
  slot_limit: Size,
  is_for_flaws: Bool = false,
) -> FieldModel {
  charset = schema.charset
  recents = Recents(field.size, schema.field_count(), slot_limit)
  (forms, slots) = (model.add_table(64), model.add_tree(recents.capacity))
  speller: Speller = match field.kind {
    _ if is_for_flaws => :any_bytes(EchoModel(edit model))
    :text => :text(PaddingModel(edit model, charset, field.size), TextModel(edit model, pool))
    :filler => :filler(PaddingModel(edit model, charset, field.size), EchoModel(edit model))
    :number(storage) => :number(NumberModel(edit model, storage, charset, field.size, field.date))
  }

  FieldModel { field, forms, slots, speller, recents, previous: List.filled(field.size, u8(0)) }
}

// Fields often change together, so `neighbor` is the form of the field before this one.
inline fn FieldModel.form_context(self, neighbor: Form) -> Int {
  4 * @last_change.symbol() + 2 * Int(@has_repeated) + Int(neighbor is :repeat)
}

inline fn FieldModel.form_for(self, bytes: [u8], above: [u8]) -> Form {
  // Where two forms would do, keeping to one makes it cheaper.
  if @last_change is :above and not @has_repeated and bytes == above { return :above }
  if bytes == @previous { return :repeat }
  if @uses_recents() and @recents.find(bytes) is some(slot) { return :recent(slot) }
  if bytes == above { :above } else { :spelled }
}

// Numbers that drift, or fill most of a range, are cheaper to spell out than to look up.
inline fn FieldModel.uses_recents(self) -> Bool {
  if @speller is :number(number) { @recents.pays_off(number.typical_bits()) } else { true }
}

// The field has to fit the record, unless this model is for its flaws. Pass the result to
// `remember`, unless this is only a trial.
pub simd fn FieldModel.write(
  self,
  edit writer: Writer,
  record: [u8],
  record_above: [u8],
  neighbor: Form,
) -> Form {
  claim writer.carries_on_from(old writer)

  (bytes, above) = (@field.bytes_in(record), @field.bytes_in(record_above))
  form = @form_for(bytes, above)
  writer.put(@forms, @form_context(neighbor), form.symbol())
  if form is :recent(slot) and slot >= quick_slots { @slots.write(edit writer, slot) }
  if form is :spelled {
    match @speller {
      :text(padding, text) => text.write(edit writer, bytes[..padding.write(edit writer, bytes)])
      :filler(padding, echo) => {
        echo.write(edit writer, bytes[..padding.write(edit writer, bytes)], above)
      }
      :number(number) => number.write(edit writer, bytes, @previous)
      :any_bytes(echo) => echo.write(edit writer, bytes, @previous)
    }
  }

  form
}

// Fills in the field's part of the record. Pass the result to `remember`.
pub simd fn FieldModel.read(
  self,
  edit reader: Reader,
  edit record: [u8],
  record_above: [u8],
  neighbor: Form,
) -> Form {
  edit bytes = record[@field.start..@field.start + @field.size]
  above = @field.bytes_in(record_above)
  form: Form = match reader.get(@forms, @form_context(neighbor)) {
    0 => :repeat
    1 => :above
    2 => :spelled
    3 => :recent(@slots.read(edit reader))
    symbol => :recent(symbol - first_slot_symbol)
  }

  match form {
    :repeat => bytes.copy_from(@previous)
    :above => bytes.copy_from(above)
    :recent(slot) => bytes.copy_from(@recents.get(slot) else fail Corrupt {})
    :spelled => match @speller {
      :text(padding, text) => {
        used = padding.read(edit reader, edit bytes)
        text.read(edit reader, edit bytes[..used])
      }
      :filler(padding, echo) => {
        used = padding.read(edit reader, edit bytes)
        echo.read(edit reader, edit bytes[..used], above)
      }
      :number(number) => number.read(edit reader, edit bytes, @previous)
      :any_bytes(echo) => echo.read(edit reader, edit bytes, @previous)
    }
  }

  form
}

pub inline fn FieldModel.remember(edit self, record: [u8], form: Form) {
  @has_repeated = form is :repeat
  if form is :repeat { return }

  bytes = @field.bytes_in(record)
  @last_change = form
  @previous.copy_from(bytes)
  if form is :recent(slot) { @recents.mark_used(slot) }
  if form is :spelled and @uses_recents() { @recents.add(bytes) }
  if edit @speller is :number(number) { number.remember(bytes) }
}

pub fn FieldModel.cost(self, writer: Writer) -> FieldCost {
  var bits = Bits()
  bits.add(:form, writer.bits_spent(@forms) + writer.bits_spent(@slots.table))
  match @speller {
    :text(padding, text) => {
      bits.add(:padding, padding.bits_spent(writer))
      bits.add(:text, text.bits_spent(writer))
    }
    :filler(padding, echo) => {
      bits.add(:padding, padding.bits_spent(writer))
      bits.add(:rubbish, echo.bits_spent(writer))
    }
    :number(number) => number.add_bits_spent(writer, edit bits)
    :any_bytes(echo) => bits.add(:rubbish, echo.bits_spent(writer))
  }

  FieldCost { name: @field.name, start: @field.start, size: @field.size, bits }
}
