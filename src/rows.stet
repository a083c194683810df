// A row's values, and how an edit changes them.
import error
import json { Json }
import server/store
import ./cells { Cell }
import ./columns { Column, ColumnId }

const max_value_bytes = 4_000

pub type Row { cells: Map<ColumnId, Cell> = Map() }
pub Row is store.Row
pub Row is Equal

pub fn Row.new() -> Row { Row {} }

// A value that a client sent for a column. An empty text clears it.
pub data Entry { column: Column, text: Text }

pub data Conflict { column: Text, their_value: Text? }
pub Conflict is Json { writes_null = true }

pub fn Row.cell(self, column: ColumnId) -> read Cell? { @cells.get(column) }

pub fn Row.shown(self, column: ColumnId) -> Str { cells.shown(@cells.get(column)) }

fn Row.set(edit self, column: ColumnId, take cell: Cell?) {
  if take cell is some(value) { @cells[column] = value } else { @cells.swap_remove(column) }
}

// Takes the values from someone who was looking at `seen`, an earlier or equal copy of this row.
// Only those that they changed count, so sending back a stale value doesn't undo anyone's edit.
// Returns the columns in which they replaced a value that they hadn't seen.
pub fn Row.save(edit self, seen: Row, entries: [Entry]) -> List<Conflict> {
  claim if entries.all(entry => entry.text == seen.shown(entry.column.id)) {
    succeeds and identical(self, old self)
  }

  var conflicts = List<Conflict>()
  for entry in entries {
    id = entry.column.id
    if entry.text == seen.shown(id) { continue }
    check_size(entry.text)
    cell = cells.typed(entry.column, entry.text)
    if cells.are_alike(cell, seen.cell(id)) or cells.are_alike(cell, @cell(id)) { continue }
    if @shown(id) != seen.shown(id) {
      conflicts.push(Conflict { column: entry.column.name, their_value: @cell(id)?.text })
    }

    @set(id, cell)
  }

  conflicts
}

fn check_size(text: Str) {
  error.check(text.size <= max_value_bytes, "a value may have {max_value_bytes} bytes")
}
