// Finds a record's flaws, and so the layouts that it may take. A flaw is a field that holds what
// its kind doesn't allow.
import ./fields
import ./layout_rules { can_represent, flaws_among, has_layout_within, is_within, may_take }
import ./layouts { Charset, Field, Schema, max_record_size }

// A record has no more fields than bytes.
pub type MaxFlaws = Int where 0 <= it <= max_record_size

// Returns how many of the fields are flawed, or none as soon as that's past `limit`.
inline fn count_flaws(run: [Field], charset: Charset, record: [u8], limit: Size) -> Size? {
  claim if result is some(count) {
    count == flaws_among(run, charset, record) and count <= limit
  } else {
    flaws_among(run, charset, record) > limit
  }

  var count: Size = 0
  for field in run {
    if fields.fits(field, charset, record) { continue }
    if count == limit { return none }
    count += 1
  }

  count
}

fn find_within(schema: Schema, record: [u8], limit: Size, edit found: List<Size>) {
  claim every index in found { is_within(schema, index, record, limit) }
  claim every index in 0..schema.layouts.size {
    if is_within(schema, index, record, limit) { found.count_of(index) == 1 }
  }

  found.clear()
  in_shared = count_flaws(schema.shared_fields, schema.charset, record, limit) else return
  for index, layout in schema.layouts {
    invariant every other in 0..schema.layouts.size {
      found.count_of(other) == Int(other < index and is_within(schema, other, record, limit))
    }

    if count_flaws(layout.fields, schema.charset, record, limit - in_shared) is not none {
      found.push(index)
    }
  }
}

// Lists the layouts that the record may take, and returns the limit on its flaws in those.
pub fn find_fitting(
  schema: Schema,
  record: [u8],
  max_flaws: MaxFlaws,
  edit fitting: List<Size>,
) -> Size {
  claim every index in fitting { may_take(schema, index, record, max_flaws) }
  claim every index in 0..schema.layouts.size {
    if may_take(schema, index, record, max_flaws) { fitting.has(index) }
  }

  claim every index in fitting { is_within(schema, index, record, result) }
  claim every index in 0..schema.layouts.size {
    if is_within(schema, index, record, result) { fitting.count_of(index) == 1 }
  }

  find_within(schema, record, 0, edit fitting)
  if not fitting.is_empty() or max_flaws == 0 { return 0 }
  find_within(schema, record, max_flaws, edit fitting)
  max_flaws
}

// Returns the lowest limit, from `at_least` up, that lets the record take some layout.
pub fn limit_needed(schema: Schema, record: [u8], at_least: Size) -> Size {
  claim result >= at_least and has_layout_within(schema, record, result)
  claim result == at_least or not has_layout_within(schema, record, result - 1)

  in_shared = count_all_flaws(schema.shared_fields, schema.charset, record)

  // The limit seldom rises, and that can be seen without counting every flaw in every layout.
  if in_shared <= at_least {
    for layout in schema.layouts {
      count = count_flaws(layout.fields, schema.charset, record, at_least - in_shared)
      if count is not none { return at_least }
    }
  }

  counts = schema.layouts.map(layout => count_all_flaws(layout.fields, schema.charset, record))
  in_shared + (counts.min() else panic("there's always a layout"))
}

pub inline fn count_all_flaws(run: [Field], charset: Charset, record: [u8]) -> Size {
  claim result == flaws_among(run, charset, record)

  run.count(field => not fields.fits(field, charset, record))
}
