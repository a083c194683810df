// What a repair list shows.
import json { Json }
import ./cells { Cell, Problem }
import ./columns { Column, ColumnId }
import ./design { Design }
import ./rows { Row }
import ./selections { Selection }

pub data ColumnLabel { id: ColumnId, name: Text, unit: Text? }

// `value` is what didn't convert, or what a merge replaced. It differs from `original` if an
// earlier change did convert it.
pub data Repair is Json {
  row: Text,
  column: ColumnLabel,
  problem: Problem,
  value: Text,
  original: Text,
  typed_in: ColumnLabel,
}

pub fn Repair.is_in(self, selection: Selection) -> Bool {
  selection.has(@column.id, @problem, @value, @typed_in.id)
}

// Finds the repairs in one table's rows. `labels` has every column that the table has had.
pub type Finder { current: List<ColumnId>, labels: Map<ColumnId, ColumnLabel> }
  claim every id, each in @labels { each.id == id }

pub fn Finder.new(design: Design) -> Finder {
  claim succeeds and result.current == design.layout(none).columns.map(column => column.id)

  ever = design.first_columns + design.changes.flat_map(change => change.outputs())
  Finder {
    current: design.layout(none).columns.map(column => column.id),
    labels: Map.of(ever, column => (column.id, label(column))),
  }
}

fn label(column: Column) -> ColumnLabel {
  ColumnLabel { id: column.id, name: column.name, unit: column.unit() }
}

const bytes_per_cell = 32

// How much work a row is, in cells. A long text takes longer, so it counts as several.
pub fn Finder.cells_in(self, row: Row) -> Int { @labels.size + row.text_size() / bytes_per_cell }

// A row's flagged values in today's columns, its late edits to deleted ones, and its merge checks.
pub fn Finder.repairs(self, row_id: Str, row: Row) -> List<Repair> {
  // Nothing that needs a repair is left out.
  claim every id in @current {
    if row.cell(id) is some(cell) and cell.flag is some(flag) {
      any each in result { each.is_for(row_id, id, flag.problem, cell) }
    }
  }

  claim every id in row.stranded {
    row.cell(id) is some(cell)
      and any each in result { each.is_for(row_id, id, :column_deleted, cell) }
  }

  // The merge checks come last, in their own order.
  claim every at, each in row.merge_checks {
    result[result.size - row.merge_checks.size + at].is_for(
      row_id, each.column, :check_merge, each.cell,
    )
  }

  // And there are no more than those.
  claim result.size
    == @current.count(id => row.cell(id)?.flag is not none)
      + row.stranded.size
      + row.merge_checks.size

  flagged = @current.filter_map(id => {
    cell = try row.cell(id)
    @repair(row_id, id, try cell.flag?.problem, cell)
  })

  stranded = row.stranded.map(id => {
    cell = row.cell(id) else panic("only a value can be stranded")
    @repair(row_id, id, :column_deleted, cell)
  })

  merges = row.merge_checks.map(each => @repair(row_id, each.column, :check_merge, each.cell))
  flagged + stranded + merges
}

fn Finder.repair(self, row_id: Str, id: ColumnId, problem: Problem, cell: Cell) -> Repair {
  Repair {
    row: row_id,
    column: @labels[id],
    problem,
    value: cell.text,
    original: cell.original.text,
    typed_in: @labels[cell.original.column],
  }
}

spec fn Repair.is_for(self, row_id: Str, column: ColumnId, problem: Problem, cell: Cell) -> Bool {
  @row == row_id
    and @column.id == column
    and @problem == problem
    and @value == cell.text
    and @original == cell.original.text
}
