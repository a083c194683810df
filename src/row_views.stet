// How a row is shown to clients.
import json { Json }
import ./cells { Problem }
import ./design { Design, Layout }
import ./repairs { Finder, Repair }
import ./rows { Conflict }
import ./state { Record }

// Numbers are sent as text too, so that no client rounds one as it reads and resaves a row.
pub data RowView {
  id: Text,
  layout: Int,
  revision: Int,
  values: Map<Text, Text?>,
  flags: Map<Text, Problem>,
}

RowView is Json { writes_null = true }

pub fn row_view(id: Str, record: Record, layout: Layout) -> RowView {
  var view = RowView {
    id,
    layout: layout.number,
    revision: record.revision,
    values: Map(),
    flags: Map(),
  }

  for column in layout.columns {
    cell = record.row.cell(column.id)
    view.values[column.name] = cells.displayed(column, cell)
    if cell?.flag is some(flag) { view.flags[column.name] = flag.problem }
  }

  view
}

pub data Saved is Json { row: RowView, conflicts: List<Conflict>, repairs: List<Repair> }

// The row is shown in the editor's layout. Its repairs tell them what didn't reach today's.
pub fn saved_view(
  design: Design,
  layout: Layout,
  id: Str,
  record: Record,
  conflicts: [Conflict] = [],
) -> Saved {
  Saved {
    row: row_view(id, record, layout),
    conflicts,
    repairs: Finder(design).repairs(id, record.row),
  }
}
