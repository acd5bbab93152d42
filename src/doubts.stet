// Counts the records that could be another layout than the one that they took. That's only for the
// report, and has no say in the choice.
import ./fields
import ./flaws { Shortlist }
import ./layout_rules { could_be }
import ./layouts { Layout, Schema }
import ./report { Tally }

// The records that could be some layout, and whether each of its own fields is flawed in any.
pub type Doubt { pub readonly tally: Tally = Tally {}, is_flawed: List<Bool> }

pub fn Doubt.new(layout: Layout) -> Doubt {
  Doubt { is_flawed: List.filled(layout.fields.size, false) }
}

pub fn Doubt.flawed_names(self, layout: Layout) -> List<Text> {
  var names = List<Text>()
  for at, field in layout.fields {
    if @is_flawed[at] { names.push(field.name) }
  }

  names
}

// Counts the record for each other layout in which it has no more flaws than in `taken`. All of
// those are on its shortlist.
pub fn count(
  edit doubts: [Doubt],
  schema: Schema,
  record: [u8],
  record_number: Int,
  taken: Size,
  shortlist: Shortlist,
) {
  proved require shortlist.is_for(schema, record) and shortlist.layouts.has(taken)

  claim every layout, before in old doubts {
    doubts[layout].tally.records
      == before.tally.records + Int(could_be(schema, layout, taken, record))
  }

  if shortlist.layouts.size == 1 { return }

  // The shared fields have the same flaws in every layout, so they're left out.
  in_taken = own_flaws(schema, taken, record, shortlist)
  for done, layout in shortlist.layouts {
    invariant every other, before in old doubts {
      doubts[other].tally.records
        == before.tally.records
          + if could_be(schema, other, taken, record) {
            shortlist.layouts[..done].count_of(other)
          } else {
            0
          }
    }

    if layout == taken { continue }
    in_other = own_flaws(schema, layout, record, shortlist)
    if in_other > in_taken { continue }
    edit doubt = doubts[layout]
    doubt.tally = doubt.tally.and_one_more(record_number)
    if in_other == 0 { continue }
    for at, field in schema.layouts[layout].fields {
      if not fields.fits(field, schema.charset, record) { doubt.is_flawed[at] = true }
    }
  }
}

// Most records are already known to have none, and their fields aren't checked again.
inline fn own_flaws(schema: Schema, layout: Size, record: [u8], shortlist: Shortlist) -> Size {
  if shortlist.most_flaws == 0 { return 0 }
  flaws.count_all_flaws(schema.layouts[layout].fields, schema.charset, record)
}
