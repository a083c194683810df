// The newer values that late edits replaced across a split or a combination. Such a merge is a
// guess, so each waits on the repair list until someone dismisses it.
import ./cells { Cell }
import ./columns { ColumnId }

const kept_per_column = 10

// `cell` is what the column held. Later column changes don't convert it.
pub data MergeCheck { column: ColumnId, cell: Cell }

pub fn MergeCheck.is_for(self, column: ColumnId, value: Str) -> Bool {
  @column == column and @cell.text == value
}

pub spec fn is_waiting(waiting: [MergeCheck], column: ColumnId, value: Str) -> Bool {
  any each in waiting { each.column == column and each.cell.text == value }
}

pub spec fn is_full(waiting: [MergeCheck], column: ColumnId) -> Bool {
  waiting.count(each => each.column == column) >= 10
}

// `waiting` is oldest first.
pub fn add(edit waiting: List<MergeCheck>, new: MergeCheck) {
  claim is_waiting(waiting, new.column, new.cell.text)
  claim every each in waiting { (old waiting).has(each) or each == new }
  claim every each in old waiting {
    waiting.has(each) or (each.column == new.column and is_full(waiting, new.column))
  }

  claim every column: ColumnId {
    if is_full(old waiting, column) { is_full(waiting, column) }
  }

  if waiting.any(each => each.is_for(new.column, new.cell.text)) { return }
  if waiting.find_where(each => each.column == new.column) is some(oldest)
      and waiting.count(each => each.column == new.column) >= kept_per_column {
    waiting.remove(oldest)
  }

  waiting.push(new)
}
