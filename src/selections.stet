// Which entries of the repair list a request is about.
import ./cells { Cell, Problem }
import ./columns { ColumnId }

// A field that's none matches any entry. With all four, it names one group.
pub data Selection {
  column: ColumnId? = none,
  problem: Problem? = none,
  value: Text? = none,
  typed_in: ColumnId? = none,
}

pub fn Selection.has(
  self,
  column: ColumnId,
  problem: Problem,
  value: Str,
  typed_in: ColumnId,
) -> Bool {
  (@column is none or @column == column)
    and (@problem is none or @problem == problem)
    and (@value is none or @value == value)
    and (@typed_in is none or @typed_in == typed_in)
}

// Whether each field that it gives is exactly the entry's.
pub spec fn Selection.names(self, column: ColumnId, problem: Problem, cell: Cell) -> Bool {
  (if @column is some(id) { id == column })
    and (if @problem is some(wanted) { wanted == problem })
    and (if @value is some(text) { text == cell.text })
    and (if @typed_in is some(id) { id == cell.original.column })
}

pub fn Selection.has_cell(self, column: ColumnId, problem: Problem, cell: Cell) -> Bool {
  claim result == @names(column, problem, cell)

  @has(column, problem, cell.text, cell.original.column)
}
