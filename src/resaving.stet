// Proves that a read and a save agree on what a row holds, though they bring it up to date by
// different steps. Nothing calls this code.
import ./cells
import ./changes { are_in_order, Change }
import ./columns { ColumnId }
import ./design { Design }
import ./rows { Entry, Row }

// A read goes only as far as the layout that it's for. By the time of a save, the revision may have
// been stored again after `midway` changes, and the save takes it through the rest. Whatever the
// later changes were, it has the same values in that layout, and sending them back does nothing.
pub fn resaving_changes_nothing(
  design: Design,
  layout_number: Int,
  stored: Row,
  midway: Size,
  edit current: Row,
) -> ProofOnly<Bool> fails nothing {
  require stored.changes_applied <= design.changes.size and midway <= design.changes.size
  require current.changes_applied == design.changes.size
  claim result

  layout = design.layout(layout_number) catch _ { return proof_only(true) }
  var shown = copy stored
  shown.catch_up(design.changes_before(layout))

  var seen = copy stored
  seen.catch_up(design.changes[..midway])
  spec kept = seen
  seen.catch_up(design.changes)

  proof order_of_prefix(design.changes, layout.number - 1)
  proof order_of_prefix(design.changes, midway)
  prove is_caught_up(shown, stored, design.changes, layout.number - 1)
  prove is_caught_up(kept, stored, design.changes, midway)
  prove is_caught_up(seen, stored, design.changes, design.changes.size)
  proof same_values(design.changes, stored, shown, seen, layout.number - 1, layout.number - 1)
  prove every column in layout.columns { shown.cell(column.id) == seen.cell(column.id) }

  before = copy current
  entries = layout.columns.map(column => Entry {
    column,
    text: cells.displayed(column, shown.cell(column.id)) else "",
  })

  _ = current.save(design, seen, entries) catch _ { return proof_only(false) }
  proof_only(
    identical(current, before)
      and every column in layout.columns { shown.cell(column.id) == seen.cell(column.id) },
  )
}

proof fn order_of_prefix(changes: [Change], done: Int) {
  require are_in_order(changes), 0 <= done <= changes.size
  claim are_in_order(changes[..done])
}

spec fn is_caught_up(row: Row, stored: Row, changes: [Change], done: Int) -> Bool {
  row.only_gained(stored, changes, done) and row.follows(changes, stored.changes_applied, done)
}

proof fn same_values(changes: [Change], stored: Row, a: Row, b: Row, done: Int, upto: Int) {
  require are_in_order(changes), 0 <= upto <= done <= changes.size
  require is_caught_up(a, stored, changes, done), is_caught_up(b, stored, changes, changes.size)
  claim every id: ColumnId {
    a.cell(id) == b.cell(id) or any at, change in changes { at >= upto and change.makes(id) }
  }

  decreases upto

  if upto > 0 { same_values(changes, stored, a, b, done, upto - 1) }
}
