// Counts the records that could be another layout than the one that they took. That's only for the
// report, and has no say in the choice.
import ./fields
import ./flaws
import ./layouts { Layout, Schema }
import ./report { Tally }

// The records that could be some layout, and whether each of its own fields is flawed in any.
pub type Doubt { pub readonly tally: Tally = Tally {}, is_flawed: List<Bool> }

pub fn Doubt.new(layout: Layout) -> Doubt {
  Doubt { is_flawed: List.filled(layout.fields.size, false) }
}

pub fn Doubt.flawed_names(self, layout: Layout) -> List<Text> {
  var names = List<Text>()
  for at, field in layout.fields {
    if @is_flawed[at] { names.push(field.name) }
  }

  names
}

// Counts the record for each other layout in which it has no more flaws than in `taken`. All of
// those are among `fitting`, in each of which it has at most `limit`.
pub fn count(
  edit doubts: [Doubt],
  schema: Schema,
  record: [u8],
  record_number: Int,
  taken: Size,
  fitting: [Size],
  limit: Size,
) {
  if fitting.size == 1 { return }

  // The shared fields have the same flaws in every layout, so they're left out.
  in_taken = own_flaws(schema, taken, record, limit)
  for layout in fitting {
    if layout == taken { continue }
    in_other = own_flaws(schema, layout, record, limit)
    if in_other > in_taken { continue }
    edit doubt = doubts[layout]
    doubt.tally = doubt.tally.and_one_more(record_number)
    if in_other == 0 { continue }
    for at, field in schema.layouts[layout].fields {
      if not fields.fits(field, schema.charset, record) { doubt.is_flawed[at] = true }
    }
  }
}

// Most records are already known to have none, and their fields aren't checked again.
inline fn own_flaws(schema: Schema, layout: Size, record: [u8], limit: Size) -> Size {
  if limit == 0 { return 0 }
  flaws.count_all_flaws(schema.layouts[layout].fields, schema.charset, record)
}
