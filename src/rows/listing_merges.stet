// Finds the newer values that a late edit replaces across a split or a combination, and puts them
// on the repair list (rule 9).
part of rows

// Today's values that have changed since `seen`, in column order. It leaves out the entries' own
// columns and their conversions, so an edit only reaches these by a split or a combination.
fn Row.newer_values(self, design: Design, seen: Row, entries: [Entry]) -> List<MergeCheck> {
  claim succeeds and every each in result {
    @cell(each.column) == some(each.cell) and each.cell.text != seen.shown(each.column)
  }

  claim every group: Set<ColumnId> {
    if succeeds and has_direct_columns(group, design.changes, entries) {
      every column in design.layout(none).columns {
        if not group.has(column.id) and @has_newer(seen, column.id) {
          is_waiting(result, column.id, @shown(column.id))
        }
      }
    }
  }

  // Most edits aren't late, and needn't work out today's layout.
  if @cells == seen.cells { return [] }
  direct = direct_columns(design.changes, entries)
  design.layout(none).columns.filter_map(column => {
    cell = try @cell(column.id)
    if direct.has(column.id) or cell.text == seen.shown(column.id) { return none }
    MergeCheck { column: column.id, cell }
  })
}

// Adds a merge check for each of these values that the row no longer shows.
fn Row.list_replaced(edit self, newer: [MergeCheck]) {
  proved require every a in newer {
    every b in newer { a.column != b.column or a.cell == b.cell }
  }

  claim identical(self, Row { ..old self, merge_checks: @merge_checks })
  claim if (every each in newer { @shown(each.column) == each.cell.text }) {
    identical(self, old self)
  }

  claim every each in newer {
    @shown(each.column) == each.cell.text or is_waiting(@merge_checks, each.column, each.cell.text)
  }

  claim every each in @merge_checks {
    (old @merge_checks).has(each) or (newer.has(each) and @shown(each.column) != each.cell.text)
  }

  claim every each in old @merge_checks {
    @merge_checks.has(each)
      or (is_full(@merge_checks, each.column) and any new in newer {
        new.column == each.column and @shown(new.column) != new.cell.text
      })
  }

  for each in newer {
    if @shown(each.column) != each.cell.text { merge_checks.add(edit @merge_checks, each) }
  }
}
