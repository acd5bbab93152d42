// What the claims say of a schema's fields.
part of layouts

spec fn run_end(fields: [Field], start: Int) -> Int {
  if fields.last() is some(last) { last.start + last.size } else { start }
}

// Whether the fields follow one another from `start`, with no gap or overlap, and end by `limit`.
spec fn is_run(fields: [Field], start: Int, limit: Int) -> Bool {
  every at, field in fields {
    field.start == (if at == 0 { start } else { fields[at - 1].start + fields[at - 1].size })
      and field.start + field.size <= limit
  }
}

spec fn Schema.is_in_order(self) -> Bool {
  is_run(@shared_fields, 0, @record_size) and every layout in @layouts {
    is_run(layout.fields, run_end(@shared_fields, 0), @record_size)
  }
}

spec fn Schema.is_full(self) -> Bool {
  every layout in @layouts {
    run_end(layout.fields, run_end(@shared_fields, 0)) == @record_size
  }
}
