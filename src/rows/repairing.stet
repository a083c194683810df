// Fixes flagged values, and dismisses the other entries of the repair list.
part of rows

// Replaces a flagged value. Unlike `save`, this can accept the very text that was flagged.
pub fn Row.fix(edit self, changes: [Change], fix: Fix) {
  require @changes_applied == changes.size
  claim succeeds
    == ((old self).cell(fix.column)?.flag is not none
      and (old self).shown(fix.column) == fix.was
      and fix.entry.text.size <= max(max_value_bytes, fix.was.size))
  claim if fails { identical(self, old self) }

  // Each layout that has the entry's column has just what was typed, beside what it had.
  claim every done: Int {
    if succeeds and are_in_order(changes) and is_live(changes, done, fix.entry.column.id) {
      @cell(fix.entry.column.id) == cells.typed(fix.entry.column, fix.entry.text)
        and every other: ColumnId {
          if other != fix.entry.column.id and is_live(changes, done, other) {
            @cell(other) == (old self).cell(other)
          }
        }
    }
  }

  // Whichever column it was typed in, it changes none of today's other values.
  claim if fix.is_for(changes) { @differs_today_only_in(old self, changes, fix.column) }

  Fix { column, was, entry, .. } = fix
  proof versions_lead_to_one_column(fix, changes)
  if @cell(column)?.flag is none or @shown(column) != was { fail stale_repair() }
  check_size(entry.text, was)
  @set(entry.column.id, cells.typed(entry.column, entry.text))
  @spread(changes, none, Set.of([entry.column.id]))
}

// Takes a merge check or a late edit to a deleted column off the repair list, or both if they have
// the same column and value. Older layouts still show the late edit.
pub fn Row.dismiss(edit self, column: ColumnId, was: Str) {
  claim succeeds
    == (((old @stranded).has(column) and (old self).shown(column) == was)
      or (old @merge_checks).any(each => each.column == column and each.cell.text == was))
  claim identical(self, Row { ..old self, stranded: @stranded, merge_checks: @merge_checks })
  claim every id: ColumnId {
    @stranded.has(id) == ((old @stranded).has(id) and (id != column or @shown(id) != was))
  }

  claim @merge_checks
    == (old @merge_checks).filter(each => each.column != column or each.cell.text != was)

  is_stranded = @stranded.has(column) and @shown(column) == was
  if not is_stranded and not @merge_checks.any(each => each.is_for(column, was)) {
    fail stale_repair()
  }

  if is_stranded { @stranded.retain(id => id != column) }
  @merge_checks.retain(each => not each.is_for(column, was))
}

// The same for every such entry in `selection`. Returns how many there were.
pub fn Row.dismiss_all(edit self, selection: Selection) -> Int {
  claim identical(self, Row { ..old self, stranded: @stranded, merge_checks: @merge_checks })
  claim @stranded == (old @stranded).filter(id => {
    not (@cell(id) is some(cell) and selection.names(id, :column_deleted, cell))
  })

  claim @merge_checks
    == (old @merge_checks).filter(each => not selection.names(each.column, :check_merge, each.cell))

  waiting = @stranded.size + @merge_checks.size
  @stranded.retain(id => not selection.has_cell(id, :column_deleted, @cells[id]))
  @merge_checks.retain(each => not selection.has_cell(each.column, :check_merge, each.cell))
  waiting - @stranded.size - @merge_checks.size
}

pub fn Row.has_flag_in(self, selection: Selection, column: ColumnId) -> Bool {
  @cell(column) is some(cell)
    and cell.flag is some(flag)
    and selection.has_cell(column, flag.problem, cell)
}

pub fn stale_repair() -> error.Error {
  error.conflict("that isn't on the repair list any more", code: "stale_repair")
}
