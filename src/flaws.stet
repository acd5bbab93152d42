// Finds a record's flaws, and so the layouts that it may take. A flaw is a field that holds what
// its kind doesn't allow, and a record only fits a layout if it has none there.
import ./fields
import ./layout_rules { can_represent, flaws_among, has_layout_within, is_within, may_take }
import ./layouts { Charset, Field, Schema, max_record_size }

// A record has no more fields than bytes.
pub type MaxFlaws = Int where 0 <= it <= max_record_size

// Returns how many of the fields are flawed, or none as soon as that's past `limit`.
inline fn count_flaws(run: [Field], charset: Charset, record: [u8], limit: Size) -> Size? {
  claim if result is some(count) {
    count == flaws_among(run, charset, record) and count <= limit
  } else {
    flaws_among(run, charset, record) > limit
  }

  var count: Size = 0
  for field in run {
    if fields.fits(field, charset, record) { continue }
    if count == limit { return none }
    count += 1
  }

  count
}

// The layouts that a record may take, which are those in which it has at most `most_flaws`. That's
// 0 if it fits some layout, so most records are known to have no flaws without another look.
pub data Shortlist { layouts: List<Size> = [], most_flaws: Size = 0 }

// Whether the list has each layout in which the record is within `most_flaws` once, and no others.
pub spec fn Shortlist.is_for(self, schema: Schema, record: [u8]) -> Bool {
  (every layout in @layouts { is_within(schema, layout, record, @most_flaws) })
    and every layout in 0..schema.layouts.size {
      if is_within(schema, layout, record, @most_flaws) { @layouts.count_of(layout) == 1 }
    }
}

// Makes this the record's shortlist. It's refilled so that a record needs no allocation.
pub fn Shortlist.refill(edit self, schema: Schema, record: [u8], max_flaws: MaxFlaws) {
  claim every layout in @layouts { may_take(schema, layout, record, max_flaws) }
  claim every layout in 0..schema.layouts.size {
    if may_take(schema, layout, record, max_flaws) { @layouts.has(layout) }
  }

  claim @is_for(schema, record)

  @refill_within(schema, record, 0)
  if @layouts.is_empty() and max_flaws > 0 { @refill_within(schema, record, max_flaws) }
}

fn Shortlist.refill_within(edit self, schema: Schema, record: [u8], limit: Size) {
  claim @most_flaws == limit and @is_for(schema, record)

  @most_flaws = limit
  @layouts.clear()
  in_shared = count_flaws(schema.shared_fields, schema.charset, record, limit) else return
  for index, layout in schema.layouts {
    invariant every other in 0..schema.layouts.size {
      @layouts.count_of(other) == Int(other < index and is_within(schema, other, record, limit))
    }

    if count_flaws(layout.fields, schema.charset, record, limit - in_shared) is not none {
      @layouts.push(index)
    }
  }
}

// Returns the lowest limit, from `at_least` up, that lets the record take some layout.
pub fn flaws_needed(schema: Schema, record: [u8], at_least: Size) -> Size {
  claim result >= at_least and has_layout_within(schema, record, result)
  claim result == at_least or not has_layout_within(schema, record, result - 1)

  in_shared = count_all_flaws(schema.shared_fields, schema.charset, record)

  // The limit seldom rises, and that can be seen without counting every flaw in every layout.
  if in_shared <= at_least {
    for layout in schema.layouts {
      count = count_flaws(layout.fields, schema.charset, record, at_least - in_shared)
      if count is not none { return at_least }
    }
  }

  counts = schema.layouts.map(layout => count_all_flaws(layout.fields, schema.charset, record))
  in_shared + (counts.min() else panic("there's always a layout"))
}

pub inline fn count_all_flaws(run: [Field], charset: Charset, record: [u8]) -> Size {
  claim result == flaws_among(run, charset, record)

  run.count(field => not fields.fits(field, charset, record))
}
