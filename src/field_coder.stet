// Codes a field that may be flawed. Its flawed values have a model of their own, so one that recurs
// is only referred to, and the model of its sound values never sees them.
import ./fields { FieldModel, Form }
import ./kinds { field_holds }
import ./layouts { Charset, Field, Schema }
import ./model { Model, Pool, Reader, Table, Writer }
import ./report { FieldCost }

// How a value was coded. The default stands for the field before the first.
pub data Coding { form: Form = :spelled, is_flawed: Bool = false }

// Each value starts with a mark, which is 1 if it's flawed.
type FlawModel { charset: Charset, marks: Table, values: FieldModel }

// The recent flawed values of a field, and of all fields together, take about this much at most.
// With no limit on the total, the largest layouts that `expand` accepts would take 300 MB more.
const max_flawed_bytes = 1 << 15
const max_total_flawed_bytes = 1 << 23

pub type FieldCoder { sound: FieldModel, flaws: FlawModel? = none, was_flawed: Bool = false }

pub fn FieldCoder.new(
  edit model: Model,
  field: Field,
  schema: Schema,
  pool: Pool,
  slot_limit: Size,
  allows_flaws: Bool,
) -> FieldCoder {
  sound = FieldModel(edit model, field, schema, pool, slot_limit)
  if not allows_flaws or field.kind is :filler | :number(:binary) { return FieldCoder { sound } }

  flawed_bytes = min(max_flawed_bytes, max_total_flawed_bytes / schema.field_count())
  flawed_slots = min(slot_limit, flawed_bytes / field.size)
  flaws = FlawModel {
    charset: schema.charset,
    // These start by expecting no flaws, so a sound field pays almost nothing for them.
    marks: model.add_table(4, 1),
    values: FieldModel(edit model, field, schema, pool, flawed_slots, is_for_flaws: true),
  }

  FieldCoder { sound, flaws }
}

// Flaws often come in runs, and in fields that are next to each other.
inline fn FieldCoder.mark_context(self, neighbor: Coding) -> Int {
  2 * Int(@was_flawed) + Int(neighbor.is_flawed)
}

pub spec fn FieldCoder.finds_flaw_in(self, record: [u8]) -> Bool {
  @flaws is some(flaws) and not field_holds(@sound.field, flaws.charset, record)
}

// The field has to fit the record, unless flaws are allowed. Pass the result to `remember`, unless
// this is only a trial.
pub inline fn FieldCoder.write(
  self,
  edit writer: Writer,
  record: [u8],
  above: [u8],
  neighbor: Coding,
) -> Coding {
  claim writer.carries_on_from(old writer)
  claim result.is_flawed == @finds_flaw_in(record)

  if @flaws is some(flaws) {
    is_flawed = not fields.fits(@sound.field, flaws.charset, record)
    writer.put(flaws.marks, @mark_context(neighbor), Int(is_flawed))
    if is_flawed {
      return Coding {
        form: flaws.values.write(edit writer, record, above, neighbor.form),
        is_flawed,
      }
    }
  }

  Coding { form: @sound.write(edit writer, record, above, neighbor.form) }
}

// Fills in the field's part of the record. Pass the result to `remember`.
pub inline fn FieldCoder.read(
  self,
  edit reader: Reader,
  edit record: [u8],
  above: [u8],
  neighbor: Coding,
) -> Coding {
  if @flaws is some(flaws) and reader.get(flaws.marks, @mark_context(neighbor)) == 1 {
    form = flaws.values.read(edit reader, edit record, above, neighbor.form)
    return Coding { form, is_flawed: true }
  }

  Coding { form: @sound.read(edit reader, edit record, above, neighbor.form) }
}

pub inline fn FieldCoder.remember(edit self, record: [u8], coding: Coding) {
  @was_flawed = coding.is_flawed
  if coding.is_flawed and edit @flaws is some(flaws) {
    flaws.values.remember(record, coding.form)
  } else {
    @sound.remember(record, coding.form)
  }
}

pub fn FieldCoder.cost(self, writer: Writer) -> FieldCost {
  var cost = @sound.cost(writer)
  if @flaws is some(flaws) {
    cost.bits.add(:form, writer.bits_spent(flaws.marks))
    cost.bits.add(:flawed, flaws.values.cost(writer).bits.total())
  }

  cost
}
