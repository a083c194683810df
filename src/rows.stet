// A row's values.
import error
import server/store
import ./cells { Cell }
import ./columns { Column, ColumnId }

const max_value_bytes = 4_000

pub type Row { cells: Map<ColumnId, Cell> = Map() }
pub Row is store.Row

// A value that a client sent for a column. An empty text clears it.
pub data Entry { column: Column, text: Text }

pub fn Row.new(entries: [Entry]) -> Row {
  var row = Row {}
  for entry in entries {
    error.check(entry.text.size <= max_value_bytes, "a value may have {max_value_bytes} bytes")
    if cells.typed(entry.column, entry.text) is some(cell) { row.cells[entry.column.id] = cell }
  }

  row
}

pub fn Row.cell(self, column: ColumnId) -> read Cell? { @cells.get(column) }
