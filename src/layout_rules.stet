// Which layouts a record may take, and which others it could be. Like src/kinds.stet, this is only
// for claims, and it calls nothing that the code does.
import ./kinds { field_holds }
import ./layouts { Charset, Field, Schema }

pub spec fn flaws_among(run: [Field], charset: Charset, record: [u8]) -> Int {
  run.count(field => not field_holds(field, charset, record))
}

// Whether there's such a layout, and the record has at most `limit` flaws in it.
pub spec fn is_within(schema: Schema, layout: Int, record: [u8], limit: Int) -> Bool {
  0 <= layout < schema.layouts.size
    and flaws_among(schema.shared_fields, schema.charset, record)
        + flaws_among(schema.layouts[layout].fields, schema.charset, record)
      <= limit
}

pub spec fn has_layout_within(schema: Schema, record: [u8], limit: Int) -> Bool {
  any layout in 0..schema.layouts.size { is_within(schema, layout, record, limit) }
}

// A record may take a layout in which it has no flaws. Only if there's none may it have
// `max_flaws`.
pub spec fn may_take(schema: Schema, layout: Int, record: [u8], max_flaws: Int) -> Bool {
  if any other in 0..schema.layouts.size { can_represent(schema, other, record) } {
    can_represent(schema, layout, record)
  } else {
    is_within(schema, layout, record, max_flaws)
  }
}

// Whether a record that took the layout `taken` could be `other`.
pub spec fn could_be(schema: Schema, other: Int, taken: Int, record: [u8]) -> Bool {
  0 <= taken < schema.layouts.size
    and other != taken
    and is_within(
      schema,
      other,
      record,
      flaws_among(schema.shared_fields, schema.charset, record)
        + flaws_among(schema.layouts[taken].fields, schema.charset, record),
    )
}

pub spec fn can_represent(schema: Schema, layout: Int, record: [u8]) -> Bool {
  0 <= layout < schema.layouts.size
    and (every field in schema.shared_fields { field_holds(field, schema.charset, record) })
    and every field in schema.layouts[layout].fields { field_holds(field, schema.charset, record) }
}
