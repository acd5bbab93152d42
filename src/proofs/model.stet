// What claims say of a Writer's trials.
part of model

// All that a writer has, apart from a trial.
spec data Untried { cells: List<Cell>, tables: Int, encoder: Encoder, spent: List<F64> }

// The writer as it would be if its trial were undone.
spec fn Writer.untried(self) -> Untried {
  Untried {
    cells: undone(@model.cells, @undo),
    tables: @model.tables,
    encoder: @encoder,
    spent: @spent,
  }
}

spec fn undone(cells: [Cell], undo: [(Int, Cell)]) -> [Cell] {
  decreases undo.size

  (at, saved) = undo.last() else return cells
  undone(
    if 0 <= at < cells.size { cells.with_item_at(at, saved) } else { cells },
    undo[..undo.size - 1],
  )
}

pub spec fn Writer.is_at_rest(self) -> Bool {
  not @is_trial and @undo.is_empty() and identical(@trial_bits, 0.0)
}

pub spec fn Writer.is_trying(self) -> Bool { @is_trial and @trial_bits >= 0.0 }

// In a trial, nothing is written or charged, all that's learned can be undone, and the price only
// goes up. Outside one, none is started.
pub spec fn Writer.carries_on_from(self, before: Writer) -> Bool {
  if before.is_trying() {
    @is_trying() and identical(@untried(), before.untried()) and @trial_bits >= before.trial_bits
  } else {
    @is_at_rest() or not before.is_at_rest()
  }
}

spec fn Writer.can_undo(self, cell: Int) -> Bool {
  not @is_trial or any entry in @undo { entry.0 == cell }
}

proof fn change_is_undone(cells: [Cell], undo: [(Int, Cell)], at: Int, changed: Cell) {
  require 0 <= at < cells.size
  decreases undo.size

  claim if any entry in undo { entry.0 == at } {
    identical(undone(cells.with_item_at(at, changed), undo), undone(cells, undo))
  }

  if undo.last() is some((cell, saved)) {
    restored = if 0 <= cell < cells.size { cells.with_item_at(cell, saved) } else { cells }
    change_is_undone(restored, undo[..undo.size - 1], at, changed)
  }
}
