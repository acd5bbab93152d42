// Counts the records for the report. Only the compressor does this, and it has no say in how any
// record is coded.
import ./fields
import ./flaws { Shortlist }
import ./layout_rules { could_be }
import ./layouts { Field, Layout, Schema }
import ./report { CouldBe, Tally }

pub data Counts {
  input_size: Int = 0,
  // The number of the record that's being written, counting from 1.
  record_number: Int = 0,
  shared: SectionCounts,
  layouts: List<SectionCounts>,
  // There's one of these for each layout too.
  could_be: List<CouldBeCounts>,
  // The records that took no layout, and the lowest --flaws that would have let them all.
  plain: Tally = Tally {},
  flaws_needed: Size = 0,
}

pub fn Counts.new(schema: Schema) -> Counts {
  Counts {
    shared: SectionCounts(schema.shared_fields),
    layouts: schema.layouts.map(layout => SectionCounts(layout.fields)),
    could_be: schema.layouts.map(layout => CouldBeCounts(layout)),
  }
}

// The records that were written with the shared fields, or with a layout's. `flawed` has a tally
// for each of those fields.
pub data SectionCounts { records: Int = 0, flawed: List<Tally> }

fn SectionCounts.new(run: [Field]) -> SectionCounts {
  SectionCounts { flawed: List.filled(run.size, Tally {}) }
}

// The records that could be some layout, and whether each of its own fields is flawed in any.
pub type CouldBeCounts { pub readonly tally: Tally = Tally {}, is_flawed: List<Bool> }

fn CouldBeCounts.new(layout: Layout) -> CouldBeCounts {
  CouldBeCounts { is_flawed: List.filled(layout.fields.size, false) }
}

pub fn CouldBeCounts.named(self, layout: Layout) -> CouldBe {
  var flawed_fields = List<Text>()
  for at, field in layout.fields {
    if @is_flawed[at] { flawed_fields.push(field.name) }
  }

  CouldBe { layout: layout.name, tally: @tally, flawed_fields }
}

pub fn Counts.add_plain(edit self, schema: Schema, record: [u8]) {
  @plain = @plain.and_one_more(@record_number)
  @flaws_needed = flaws.flaws_needed(schema, record, @flaws_needed)
}

// Counts the record for each other layout in which it has no more flaws than in `taken`. All of
// those are on its shortlist.
pub fn Counts.add_could_be(
  edit self,
  schema: Schema,
  record: [u8],
  taken: Size,
  shortlist: Shortlist,
) {
  proved require shortlist.is_for(schema, record) and shortlist.layouts.has(taken)

  claim every layout, before in old @could_be {
    @could_be[layout].tally.records
      == before.tally.records + Int(could_be(schema, layout, taken, record))
  }

  if shortlist.layouts.size == 1 { return }

  // The shared fields have the same flaws in every layout, so they're left out.
  in_taken = own_flaws(schema, taken, record, shortlist)
  for done, layout in shortlist.layouts {
    invariant every other, before in old @could_be {
      @could_be[other].tally.records
        == before.tally.records
          + if could_be(schema, other, taken, record) {
            shortlist.layouts[..done].count_of(other)
          } else {
            0
          }
    }

    if layout == taken { continue }
    in_other = own_flaws(schema, layout, record, shortlist)
    if in_other > in_taken { continue }
    edit counted = @could_be[layout]
    counted.tally = counted.tally.and_one_more(@record_number)
    if in_other == 0 { continue }
    for at, field in schema.layouts[layout].fields {
      if not fields.fits(field, schema.charset, record) { counted.is_flawed[at] = true }
    }
  }
}

// Most records are already known to have none, and their fields aren't checked again.
inline fn own_flaws(schema: Schema, layout: Size, record: [u8], shortlist: Shortlist) -> Size {
  if shortlist.most_flaws == 0 { return 0 }
  flaws.count_all_flaws(schema.layouts[layout].fields, schema.charset, record)
}
