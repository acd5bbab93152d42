// Proves that a Reader mirrors a Writer, and defines what claims say of a Writer's trials.
part of model

// One symbol, coded in any of the three ways.
pub type CodedSymbol = listed(Table, Int, Symbol) | keyed(Key, Table, Int, Symbol) | plain(u8)

// If a reader has learned what a writer has, and is given the block that the writer makes of some
// steps, then it gets each symbol back, and has again learned what the writer has.
pub fn reads_what_was_written(
  edit writer: Writer,
  edit reader: Reader,
  steps: [CodedSymbol],
  coded: [u8],
) -> Bool {
  proved require writer.is_at_rest() and writer.encoder.interval() == range_coder.interval_of([])
  proved require every step in steps { is_apart(step) }
  proved require identical(reader.model, writer.model)
  claim if (any Writer.finish_block(_) returned block { block == coded }) {
    result and identical(reader.model, writer.model)
  }

  var is_right = true
  reader.start_block(copy coded) catch _ { is_right = false }
  for step in steps {
    invariant if writer.encoder.interval().contains(coded) {
      is_right and in_step(writer, reader) and reader.decoder.input == coded
    }

    if not take_step(edit writer, edit reader, step) { is_right = false }
  }

  _ = writer.finish_block()
  reader.finish_block() catch _ { is_right = false }
  is_right
}

// A key's odds are in a pool, so they're never its table's.
spec fn is_apart(step: CodedSymbol) -> Bool {
  if step is :keyed(key, table, context, _) { key.at != table.first + context } else { true }
}

fn Model.learned(self, cell: Int, symbol: Symbol) -> Model {
  var model = copy self
  model.cells[cell].odds.learn(symbol)
  model
}

fn Model.share(self, cell: Int, symbol: Symbol) -> Share { @cells[cell].odds.share(symbol) }

spec fn in_step(writer: Writer, reader: Reader) -> Bool {
  identical(reader.model, writer.model) and reader.decoder.follows(writer.encoder.interval())
}

// The writer and the reader go side by side, though the reader needs the finished block. That works
// because a block that the writer can still end as was one that it could end as before.
fn take_step(edit writer: Writer, edit reader: Reader, step: CodedSymbol) -> Bool {
  proved require writer.is_at_rest() and is_apart(step)
  claim writer.is_at_rest() and reader.decoder.input == old reader.decoder.input
  claim every coded: List<u8> {
    if writer.encoder.interval().contains(coded) { (old writer).encoder.interval().contains(coded) }
  }

  claim if in_step(old writer, old reader)
      and writer.encoder.interval().contains(reader.decoder.input) {
    result and in_step(writer, reader)
  }

  proof range_coder.only_narrows(writer.encoder.interval())
  match step {
    :listed(table, context, symbol) => {
      writer.put(table, context, symbol)
      reader.get(table, context) == symbol
    }
    :keyed(key, table, context, symbol) => {
      writer.put_keyed(key, table, context, symbol)
      reader.get_keyed(key, table, context) == symbol
    }
    :plain(byte) => {
      writer.put_byte(byte)
      reader.get_byte() == byte
    }
  } catch _ {
    false
  }
}

// All that a writer has, apart from a trial.
spec data Untried { cells: List<Cell>, tables: Int, encoder: Encoder, spent: List<F64> }

// The writer as it would be if its trial were undone.
spec fn Writer.untried(self) -> Untried {
  Untried {
    cells: undone(@model.cells, @undo),
    tables: @model.tables,
    encoder: @encoder,
    spent: @spent,
  }
}

spec fn undone(cells: [Cell], undo: [(Int, Cell)]) -> [Cell] {
  decreases undo.size

  (at, saved) = undo.last() else return cells
  undone(
    if 0 <= at < cells.size { cells.with_item_at(at, saved) } else { cells },
    undo[..undo.size - 1],
  )
}

pub spec fn Writer.is_at_rest(self) -> Bool {
  not @is_trial and @undo.is_empty() and identical(@trial_bits, 0.0)
}

pub spec fn Writer.is_trying(self) -> Bool { @is_trial and @trial_bits >= 0.0 }

// In a trial, nothing is written or charged, all that's learned can be undone, and the price only
// goes up. Outside one, none is started.
pub spec fn Writer.carries_on_from(self, before: Writer) -> Bool {
  if before.is_trying() {
    @is_trying() and identical(@untried(), before.untried()) and @trial_bits >= before.trial_bits
  } else {
    @is_at_rest() or not before.is_at_rest()
  }
}

spec fn Writer.can_undo(self, cell: Int) -> Bool {
  not @is_trial or any entry in @undo { entry.0 == cell }
}

proof fn change_is_undone(cells: [Cell], undo: [(Int, Cell)], at: Int, changed: Cell) {
  require 0 <= at < cells.size
  decreases undo.size

  claim if any entry in undo { entry.0 == at } {
    identical(undone(cells.with_item_at(at, changed), undo), undone(cells, undo))
  }

  if undo.last() is some((cell, saved)) {
    restored = if 0 <= cell < cells.size { cells.with_item_at(cell, saved) } else { cells }
    change_is_undone(restored, undo[..undo.size - 1], at, changed)
  }
}
