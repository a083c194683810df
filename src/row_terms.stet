// The terms that the claims in rows.stet use. None of this is built into the server.
part of rows

// Whether it differs from `earlier` only in columns that `changes[..done]` made since that was
// saved.
pub spec fn Row.only_gained(self, earlier: Row, changes: [Change], done: Int) -> Bool {
  every id: ColumnId {
    @cells.get(id) == earlier.cells.get(id)
      or any at, change in changes { earlier.changes_applied <= at < done and change.makes(id) }
  }
}

// Whether the columns that `changes[from..to]` made hold just what they converted.
pub spec fn Row.follows(self, changes: [Change], from: Int, to: Int) -> Bool {
  every at, change in changes { not from <= at < to or @follows_from(change) }
}

pub spec fn Row.follows_from(self, change: Change) -> Bool {
  match change {
    :add(column) => @cell(column.id) is none
    :delete(_) | :rename(_, _) => true
    :convert(conversion) => match @cell(conversion.from.id) {
      none => @cell(conversion.to.id) is none
      some(cell) => @cell(conversion.to.id) == some(conversion.forward(cell))
    }
    :split(parts) => @halves(parts) == parts.split(@cell(parts.whole.id), Halves {})
    :combine(parts) => @cell(parts.whole.id) == parts.join(@halves(parts))
  }
}

spec fn names(entries: [Entry], id: ColumnId) -> Bool {
  any entry in entries { entry.column.id == id }
}

spec fn are_distinct(entries: [Entry]) -> Bool {
  every i in 0..entries.size {
    every j in 0..i { entries[i].column.id != entries[j].column.id }
  }
}

// Whether they're for different columns of the layout that the first `done` changes lead to.
spec fn are_of_layout(entries: [Entry], changes: [Change], done: Int) -> Bool {
  are_in_order(changes)
    and are_distinct(entries)
    and every entry in entries { is_live(changes, done, entry.column.id) }
}

// Whether the value is neither the one that its sender saw nor the one that the row has.
spec fn Row.is_changed_by(self, entry: Entry, seen: Row) -> Bool {
  cell = cells.typed(entry.column, entry.text)
  entry.text != seen.shown(entry.column.id)
    and not cells.are_alike(cell, seen.cell(entry.column.id))
    and not cells.are_alike(cell, @cell(entry.column.id))
}

spec fn Row.took(self, entry: Entry, seen: Row, earlier: Row) -> Bool {
  if earlier.is_changed_by(entry, seen) {
    @cell(entry.column.id) == cells.typed(entry.column, entry.text)
  } else {
    @cell(entry.column.id) == earlier.cell(entry.column.id)
  }
}

spec fn Row.is_reported(self, entry: Entry, seen: Row, conflicts: [Conflict]) -> Bool {
  id = entry.column.id
  if @is_changed_by(entry, seen) and @shown(id) != seen.shown(id) {
    any each in conflicts {
      each.column == entry.column.name and each.their_value == @cell(id)?.text
    }
  }
}

spec fn Row.is_as_seen(self, entries: [Entry], seen: Row) -> Bool {
  every entry in entries {
    id = entry.column.id
    entry.text == seen.shown(id) or @cell(id) == seen.cell(id)
  }
}

spec fn are_live(ids: Set<ColumnId>, changes: [Change], done: Int) -> Bool {
  are_in_order(changes) and every id: ColumnId { not ids.has(id) or is_live(changes, done, id) }
}

spec fn Row.has_layout_of(self, earlier: Row, changes: [Change], done: Int) -> Bool {
  every id: ColumnId {
    not is_live(changes, done, id) or @cell(id) == earlier.cell(id)
  }
}

spec fn none_retired_before(ids: Set<ColumnId>, changes: [Change], done: Int) -> Bool {
  every id: ColumnId {
    every at, change in changes { not (ids.has(id) and at < done and change.retires(id)) }
  }
}

spec fn none_made_after(ids: Set<ColumnId>, changes: [Change], done: Int) -> Bool {
  every id: ColumnId {
    every at, change in changes { not (ids.has(id) and at >= done and change.makes(id)) }
  }
}

spec fn edits_only(entries: [Entry], seen: Row, group: Set<ColumnId>) -> Bool {
  every entry in entries {
    entry.text == seen.shown(entry.column.id) or group.has(entry.column.id)
  }
}

spec fn is_closed(changes: [Change], group: Set<ColumnId>) -> Bool {
  every change in changes { change.stays_within(group) }
}

spec fn covers(group: Set<ColumnId>, ids: Set<ColumnId>) -> Bool {
  every id: ColumnId { not ids.has(id) or group.has(id) }
}

spec fn Row.differs_only_in(self, earlier: Row, group: Set<ColumnId>) -> Bool {
  every id: ColumnId { group.has(id) or @cells.get(id) == earlier.cells.get(id) }
}
