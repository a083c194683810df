// Takes an edit, however late it is, and reports its conflicts.
part of rows

pub data Conflict { column: Text, their_value: Text? }
pub Conflict is Json { writes_null = true }

// Takes the values from someone who was looking at `seen`, an earlier or equal copy of this row.
// Only those that they changed count, so sending back a stale value doesn't undo anyone's edit.
// Returns the columns in which they edited a value that someone else had changed since.
pub fn Row.save(edit self, design: Design, seen: Row, entries: [Entry]) -> List<Conflict> {
  require @changes_applied == design.changes.size and seen.changes_applied == design.changes.size
  claim if entries.all(entry => seen.is_sent_back(entry)) { succeeds and identical(self, old self) }

  // An edit stays among the columns that are linked to its own. Deleting a column and adding one
  // makes no link, whatever their names. It strands no other column, and dismisses none.
  claim every group: Set<ColumnId> {
    if is_closed(design.changes, group) and edits_only(entries, seen, group) {
      @differs_only_in(old self, group)
    }
  }

  // However late it is, only a value that's too long gets it refused.
  claim succeeds == entries.all(entry => {
    entry.text.size <= max(max_value_bytes, seen.shown(entry.column.id).size)
  })

  // Unless there's a conflict, the editor's layout has just what they typed, beside what it had.
  claim every done: Int {
    if succeeds and result.is_empty() and are_of_layout(entries, design.changes, done) {
      (every entry in entries { @took(entry, seen, old self) }) and every id: ColumnId {
        if is_live(design.changes, done, id) and not names(entries, id) {
          @cell(id) == (old self).cell(id)
        }
      }
    }
  }

  // And each later change converts it in turn, up to today's columns or the repair list.
  claim every done: Int {
    if succeeds and result.is_empty() and are_of_layout(entries, design.changes, done) {
      @passes_on(old self, design.changes, done, design.changes.size)
    }
  }

  // Nobody finds a flag on anything but the very text that they sent.
  claim every done: Int {
    if succeeds and identical(seen, old self) and are_of_layout(entries, design.changes, done) {
      every entry in entries {
        @cell(entry.column.id)?.flag is none or @shown(entry.column.id) == entry.text
      }
    }
  }

  // If it replaces a value that someone else has changed, it says what theirs was.
  claim if succeeds and are_distinct(entries) {
    every entry in entries { (old self).is_reported(entry, seen, result) }
  }

  claim if succeeds and are_distinct(entries) and (old self).is_as_seen(entries, seen) {
    result.is_empty()
  }

  // A newer value that it replaces in today's layout is listed as it was shown, unless the column
  // is one of the entries' own or a mere conversion of one.
  claim every group: Set<ColumnId> {
    if succeeds and has_direct_columns(group, design.changes, entries) {
      every column in design.layout(none).columns {
        if not group.has(column.id) and @has_replaced_newer(old self, seen, column.id) {
          is_waiting(@merge_checks, column.id, (old self).shown(column.id))
        }
      }
    }
  }

  // It lists only newer values that it replaced, and drops one only from a column that has ten.
  claim every each in @merge_checks {
    (old @merge_checks).has(each)
      or (@has_replaced_newer(old self, seen, each.column)
        and (old self).cell(each.column) == some(each.cell))
  }

  claim every each in old @merge_checks {
    @merge_checks.has(each)
      or (@has_replaced_newer(old self, seen, each.column) and is_full(@merge_checks, each.column))
  }

  newer = @newer_values(design, seen, entries)
  var conflicts = List<Conflict>(), edited = Set<ColumnId>()
  for at, entry in entries {
    invariant every group: Set<ColumnId> {
      if edits_only(entries, seen, group) { covers(group, edited) }
    }

    invariant if entries.all(each => seen.is_sent_back(each)) {
      edited.is_empty() and identical(self, old self)
    }

    invariant @differs_only_in(old self, edited)
    invariant every i in 0..at {
      entries[i].text.size <= max(max_value_bytes, seen.shown(entries[i].column.id).size)
    }

    invariant every id: ColumnId {
      names(entries[..at], id) or (not edited.has(id) and @cell(id) == (old self).cell(id))
    }

    invariant if are_distinct(entries) {
      every i in 0..at { @took(entries[i], seen, old self) }
    }

    invariant if are_distinct(entries) {
      every i in 0..at { (old self).is_reported(entries[i], seen, conflicts) }
    }

    invariant if are_distinct(entries) and (old self).is_as_seen(entries, seen) {
      conflicts.is_empty()
    }

    id = entry.column.id
    if entry.text == seen.shown(id) { continue }
    check_size(entry.text, seen.shown(id))
    if cells.is_rounded_copy(entry.column, seen.cell(id), entry.text) { continue }
    cell = cells.typed(entry.column, entry.text)
    if cells.are_alike(cell, seen.cell(id)) or cells.are_alike(cell, @cell(id)) { continue }

    if @has_changed_since(seen, design.changes, entry) {
      conflicts.push(Conflict { column: entry.column.name, their_value: @cell(id)?.text })
    }

    @set(id, cell)
    edited.add(id)
  }

  // The edited columns are in the entries' layout, which is what the claims of `spread` ask for.
  prove every done: Int {
    if are_of_layout(entries, design.changes, done) { are_live(edited, design.changes, done) }
  }

  prove if identical(seen, old self) and are_distinct(entries) {
    conflicts.is_empty() and every entry in entries {
      @cell(entry.column.id)?.flag is none or @shown(entry.column.id) == entry.text
    }
  }

  baseline = if conflicts.is_empty() { none } else { Baseline(seen) }
  spec start = self
  if not edited.is_empty() { @spread(design.changes, baseline, edited) }

  // Without this, only the longer search finds the proof.
  proof edit_is_passed_on(old self, start, self, edited, design.changes)
  prove every done: Int {
    if conflicts.is_empty() and are_of_layout(entries, design.changes, done) {
      @passes_on(old self, design.changes, done, design.changes.size)
    }
  }

  spec carried = self
  @list_replaced(newer)
  proof listing_spares_the_edit(old self, carried, self, design.changes)
  conflicts
}

// Whether someone has changed the entry's value. Its own column may not show that, if their edit
// was made in a later type or unit.
fn Row.has_changed_since(self, seen: Row, changes: [Change], entry: Entry) -> Bool {
  (held, was) = (@cell(entry.column.id), seen.cell(entry.column.id))
  if held == was { return false }
  if not cells.are_alike(held, was) or held?.original.text != was?.original.text { return true }
  direct_columns(changes, [entry]).any(id => not cells.are_alike(@cell(id), seen.cell(id)))
}

// The entries' columns and their later versions.
fn direct_columns(changes: [Change], entries: [Entry]) -> Set<ColumnId> {
  claim every group: Set<ColumnId> {
    if has_direct_columns(group, changes, entries) { covers(group, result) }
  }

  own = entries.map(entry => entry.column.id)
  Set.of(own + versions.conversions_from(changes, own).map(conversion => conversion.to.id))
}
