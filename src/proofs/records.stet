// The terms that the claims on writing a record use.
part of records

// Whether the record has been counted for just those fields of the run that are flawed in it.
spec fn has_counted_flaws(
  after: SectionCounts,
  before: SectionCounts,
  run: [FieldCoder],
  record: [u8],
) -> Bool {
  after.flawed.size == run.size and before.flawed.size == run.size and every at, field in run {
    after.flawed[at].records == before.flawed[at].records + Int(field.finds_flaw_in(record))
  }
}

// The rest say what a layout costs, for the claims that the cheapest is taken. They price every
// field, on a copy of the writer, so they rely on no stopping early and no undoing.
spec fn Compressor.should_take(self, layout: Size, record: [u8]) -> Bool {
  may_take(@schema, layout, record, @max_flaws)
    and (every other in @shortlist.layouts { may_take(@schema, other, record, @max_flaws) })
    and (every other in 0..@schema.layouts.size {
      if may_take(@schema, other, record, @max_flaws) { @shortlist.layouts.has(other) }
    })
    and @state.is_cheapest(layout, @shortlist.layouts, @writer, record)
}

spec fn RecordModel.is_cheapest(
  self,
  layout: Size,
  among: [Size],
  writer: Writer,
  record: [u8],
) -> Bool {
  if @can_quote(among, writer, record) {
    @full_quote(writer, layout, record) is some(chosen)
      and every other in among { is_no_worse(chosen, @full_quote(writer, other, record)) }
  } else {
    true
  }
}

spec fn is_no_worse(chosen: Quote, other: Quote?) -> Bool {
  other is some(rival)
    and chosen.bits <= rival.bits
    and (chosen.bits < rival.bits or chosen.choice_bits <= rival.choice_bits)
}

spec fn RecordModel.can_quote(self, among: [Size], writer: Writer, record: [u8]) -> Bool {
  every layout in among { @full_quote(writer, layout, record) is not none }
}

// These are none if the writing would panic.
spec fn RecordModel.full_quote(self, writer: Writer, layout: Size, record: [u8]) -> Quote? {
  if layout >= @layouts.size { return none }
  trial = try with_choice(@choice, writer, record, layout)
  bits = try bits_after(@layouts[layout], trial, record, @above, Coding {})
  Quote { layout, bits, choice_bits: trial.trial_bits }
}

spec fn bits_after(
  run: [FieldCoder],
  trial: Writer,
  record: [u8],
  above: [u8],
  neighbor: Coding,
) -> F64? {
  decreases run.size
  claim if trial.is_trying() and result is some(bits) { bits >= trial.trial_bits }

  field = run.first() else return trial.trial_bits
  (next, coding) = try with_field(field, trial, record, above, neighbor)
  bits_after(run[1..], next, record, above, coding)
}

fn with_choice(choice: ChoiceModel, writer: Writer, record: [u8], layout: Size) -> Writer? {
  var trial = copy writer
  trial.start_trial()
  choice.write(edit trial, record, layout)
  trial
}

fn with_field(
  field: FieldCoder,
  trial: Writer,
  record: [u8],
  above: [u8],
  neighbor: Coding,
) -> (Writer, Coding)? {
  claim if result is some((next, _)) { next.carries_on_from(trial) }

  var next = copy trial
  coding = field.write(edit next, record, above, neighbor)
  (next, coding)
}

// A trial that stops early has already shown that the layout costs more than `max_bits`.
spec fn is_bits_or_past(found: F64, bits: F64, max_bits: F64) -> Bool {
  found == bits or max_bits < found <= bits
}
