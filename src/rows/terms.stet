// The terms that this module's claims use. None of this is built into the server.
part of rows

// Whether it differs from `earlier` only in columns that `changes[..done]` made since that was
// saved.
pub spec fn Row.only_gained(self, earlier: Row, changes: [Change], done: Int) -> Bool {
  every id: ColumnId {
    @cells.get(id) == earlier.cells.get(id)
      or any at, change in changes { earlier.changes_applied <= at < done and change.makes(id) }
  }
}

// Whether the columns that `changes[from..to]` made hold just what they converted.
pub spec fn Row.follows(self, changes: [Change], from: Int, to: Int) -> Bool {
  every at, change in changes { not from <= at < to or @follows_from(change) }
}

pub spec fn Row.follows_from(self, change: Change) -> Bool {
  match change {
    :add(column) => @cell(column.id) is none
    :delete(_) | :rename(_, _) | :set_places(_, _) => true
    :convert(conversion) => match @cell(conversion.from.id) {
      none => @cell(conversion.to.id) is none
      some(cell) => @cell(conversion.to.id) == some(conversion.forward(cell))
    }
    :split(parts) => @halves(parts) == parts.split(@cell(parts.whole.id), Halves {})
    :combine(parts) => @cell(parts.whole.id) == parts.join(@halves(parts))
  }
}

// Whether each of `changes[from..to]` has passed on the values that differ from `earlier`.
spec fn Row.passes_on(self, earlier: Row, changes: [Change], from: Int, to: Int) -> Bool {
  every at, change in changes { not from <= at < to or @passes_through(earlier, change) }
}

spec fn Row.passes_through(self, earlier: Row, change: Change) -> Bool {
  match change {
    :add(_) | :rename(_, _) | :set_places(_, _) => true
    :delete(column) => @cell(column.id) == earlier.cell(column.id)
      or @stranded.has(column.id) == (@cell(column.id) is not none)
    :convert(conversion) =>
      @cell(conversion.from.id) == earlier.cell(conversion.from.id) or @follows_from(change)
    :combine(parts) => @halves(parts) == earlier.halves(parts) or @follows_from(change)
    :split(parts) => if @cell(parts.whole.id) != earlier.cell(parts.whole.id) {
      held = earlier.halves(parts)
      cut = parts.split(@cell(parts.whole.id), held)
      takes_part(parts, @cell(parts.left.id), held.left, cut.left)
        and takes_part(parts, @cell(parts.right.id), held.right, cut.right)
    }
  }
}

spec fn takes_part(parts: Parts, cell: read Cell?, held: read Cell?, cut: read Cell?) -> Bool {
  if parts.is_untouched(held, cut) { cell == held } else { cell == cut }
}

// Whether an edit has been passed on from its own layout to the one that `changes[..to]` lead to.
// `start` is the row with just the `edited` columns set.
spec fn Row.has_carried(
  self,
  start: Row,
  edited: Set<ColumnId>,
  changes: [Change],
  to: Int,
) -> Bool {
  every done: Int {
    every earlier: Row {
      if are_live(edited, changes, done) and start.differs_only_in(earlier, edited) {
        @passes_on(earlier, changes, done, to)
      }
    }
  }
}

// Whether an edit has reached no column that `changes[at..]` make after its own layout.
spec fn has_come_to(
  reached: Set<ColumnId>,
  edited: Set<ColumnId>,
  changes: [Change],
  at: Int,
) -> Bool {
  every done: Int {
    if are_live(edited, changes, done) { none_made_after(reached, changes, max(at, done)) }
  }
}

// Whether it differs from `earlier` only in columns that `changes[..done]` retired.
spec fn Row.differs_only_before(self, earlier: Row, changes: [Change], done: Int) -> Bool {
  every id: ColumnId {
    @cell(id) == earlier.cell(id) or any at, change in changes { at < done and change.retires(id) }
  }
}

// Whether a change has passed on whatever `before` had in the `reached` columns.
spec fn Row.has_stepped(self, before: Row, reached: Set<ColumnId>, change: Change) -> Bool {
  every earlier: Row {
    if before.differs_only_in(earlier, reached) and is_fresh(change, reached) {
      @passes_through(earlier, change)
    }
  }
}

// Whether the columns that a change makes differ from each other, its inputs and those in `ids`.
spec fn is_fresh(change: Change, ids: Set<ColumnId>) -> Bool {
  (if change is :split(parts) { parts.left.id != parts.right.id }) and every id: ColumnId {
    not change.makes(id) or not (change.retires(id) or ids.has(id))
  }
}

spec fn names(entries: [Entry], id: ColumnId) -> Bool {
  any entry in entries { entry.column.id == id }
}

spec fn are_distinct(entries: [Entry]) -> Bool {
  every i in 0..entries.size {
    every j in 0..i { entries[i].column.id != entries[j].column.id }
  }
}

// Whether they're for different columns of the layout that the first `done` changes lead to.
pub spec fn are_of_layout(entries: [Entry], changes: [Change], done: Int) -> Bool {
  are_in_order(changes)
    and are_distinct(entries)
    and every entry in entries { is_live(changes, done, entry.column.id) }
}

// Whether the entry is just what a read of the row gave, or that value in full.
spec fn Row.is_sent_back(self, entry: Entry) -> Bool {
  entry.text == @shown(entry.column.id)
    or entry.text == (cells.displayed(entry.column, @cell(entry.column.id)) else "")
}

// Whether the value is neither the one that its sender saw nor the one that the row has.
spec fn Row.is_changed_by(self, entry: Entry, seen: Row) -> Bool {
  cell = cells.typed(entry.column, entry.text)
  entry.text != seen.shown(entry.column.id)
    and not cells.is_rounded_copy(entry.column, seen.cell(entry.column.id), entry.text)
    and not cells.are_alike(cell, seen.cell(entry.column.id))
    and not cells.are_alike(cell, @cell(entry.column.id))
}

spec fn Row.took(self, entry: Entry, seen: Row, earlier: Row) -> Bool {
  if earlier.is_changed_by(entry, seen) {
    @cell(entry.column.id) == cells.typed(entry.column, entry.text)
  } else {
    @cell(entry.column.id) == earlier.cell(entry.column.id)
  }
}

spec fn Row.is_reported(self, entry: Entry, seen: Row, conflicts: [Conflict]) -> Bool {
  id = entry.column.id
  differs =
    @shown(id) != seen.shown(id) or (@cell(id)?.flag is none) != (seen.cell(id)?.flag is none)
  if @is_changed_by(entry, seen) and differs {
    any each in conflicts {
      each.column == entry.column.name and each.their_value == @cell(id)?.text
    }
  }
}

spec fn Row.is_as_seen(self, entries: [Entry], seen: Row) -> Bool {
  every entry in entries {
    id = entry.column.id
    seen.is_sent_back(entry) or @cell(id) == seen.cell(id)
  }
}

spec fn are_live(ids: Set<ColumnId>, changes: [Change], done: Int) -> Bool {
  are_in_order(changes) and every id: ColumnId { not ids.has(id) or is_live(changes, done, id) }
}

spec fn Row.has_layout_of(self, earlier: Row, changes: [Change], done: Int) -> Bool {
  every id: ColumnId {
    not is_live(changes, done, id) or @cell(id) == earlier.cell(id)
  }
}

spec fn none_retired_before(ids: Set<ColumnId>, changes: [Change], done: Int) -> Bool {
  every id: ColumnId {
    every at, change in changes { not (ids.has(id) and at < done and change.retires(id)) }
  }
}

spec fn none_made_after(ids: Set<ColumnId>, changes: [Change], done: Int) -> Bool {
  every id: ColumnId {
    every at, change in changes { not (ids.has(id) and at >= done and change.makes(id)) }
  }
}

spec fn edits_only(entries: [Entry], seen: Row, group: Set<ColumnId>) -> Bool {
  every entry in entries { seen.is_sent_back(entry) or group.has(entry.column.id) }
}

spec fn is_closed(changes: [Change], group: Set<ColumnId>) -> Bool {
  every change in changes { change.stays_within(group) }
}

spec fn covers(group: Set<ColumnId>, ids: Set<ColumnId>) -> Bool {
  every id: ColumnId { not ids.has(id) or group.has(id) }
}

spec fn Row.differs_only_in(self, earlier: Row, group: Set<ColumnId>) -> Bool {
  every id: ColumnId {
    group.has(id)
      or (@cells.get(id) == earlier.cells.get(id) and @stranded.has(id) == earlier.stranded.has(id))
  }
}

// Whether `group` has the entries' columns, and whatever a conversion makes of one that it has.
spec fn has_direct_columns(group: Set<ColumnId>, changes: [Change], entries: [Entry]) -> Bool {
  (every entry in entries { group.has(entry.column.id) })
    and versions.has_next_versions(group, changes)
}

spec fn Row.has_newer(self, seen: Row, id: ColumnId) -> Bool {
  @cell(id) is not none and @shown(id) != seen.shown(id)
}

spec fn Row.has_replaced_newer(self, earlier: Row, seen: Row, id: ColumnId) -> Bool {
  earlier.has_newer(seen, id) and @shown(id) != earlier.shown(id)
}

// Whether `group` has every column that was made from one that it has.
spec fn has_its_heirs(group: Set<ColumnId>, changes: [Change]) -> Bool {
  every change in changes {
    every id: ColumnId {
      not (change.retires_any(group) and change.makes(id)) or group.has(id)
    }
  }
}

pub spec fn Row.differs_today_only_in(
  self,
  earlier: Row,
  changes: [Change],
  column: ColumnId,
) -> Bool {
  every id: ColumnId {
    id == column or not is_live(changes, changes.size, id) or @cell(id) == earlier.cell(id)
  }
}
