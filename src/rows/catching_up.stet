// Brings a stored row up to a later layout.
part of rows

// Fills in the columns that were made since the row was last saved. `changes` may stop short of
// the current layout.
pub fn Row.catch_up(edit self, changes: [Change]) {
  claim @changes_applied == max(old @changes_applied, changes.size)
  claim @stranded == old @stranded

  // It alters no value that the row had, and each new column gets what its change makes of them.
  claim @only_gained(old self, changes, changes.size)
  claim if are_in_order(changes) { @follows(changes, old @changes_applied, changes.size) }

  if changes.size <= @changes_applied { return }
  for done in @changes_applied..changes.size {
    invariant @only_gained(old self, changes, done)
    invariant if are_in_order(changes) { @follows(changes, old @changes_applied, done) }

    @fill_in(changes[done])
  }

  @changes_applied = changes.size
}

fn Row.fill_in(edit self, change: Change) {
  claim every id: ColumnId { change.makes(id) or @cells.get(id) == (old @cells).get(id) }
  claim @stranded == old @stranded and @changes_applied == old @changes_applied

  match change {
    :add(column) => @set(column.id, none)
    :delete(_) | :rename(_, _) | :set_places(_, _) => {}
    :convert(conversion) => @convert_forward(conversion)
    :split(parts) => {
      halves = parts.split(@cell(parts.whole.id), Halves {})
      @set(parts.left.id, halves.left)
      @set(parts.right.id, halves.right)
    }
    :combine(parts) => @join_parts(parts)
  }
}
