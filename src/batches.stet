// Repairs many rows in one change.
import json { Json }
import ./access { Viewer }
import ./changes { Change }
import ./fixes { Fix }
import ./repairs { Finder }
import ./rows { Row }
import ./selections { Selection }
import ./state { State }

pub const max_rows = 1_000

// Other writers wait for a batch, and a change can only take so much time and write so many bytes.
// So a batch ends at about this many cells, counting each row before and after its repair. It also
// goes by the clock, since long mappings make even a small row slow.
const max_cells = 100_000
const max_time = 200ms

// What to do with the entries in `selection`.
pub data BulkRepair { selection: Selection, action: Action }
pub type Action = fix(Fix) | dismiss

// Returns how many of the row's entries it repaired.
fn BulkRepair.apply(self, changes: [Change], edit row: Row) -> Int {
  // A fix touches a row only if that has the very flag now, and then spares today's other values.
  claim if succeeds and @action is :fix(fix) {
    if (old row).cell(fix.column) is some(cell)
        and cell.flag is some(flag)
        and @selection.names(fix.column, flag.problem, cell) {
      result == 1
        and if fix.is_for(changes) { row.differs_today_only_in(old row, changes, fix.column) }
    } else {
      result == 0 and identical(row, old row)
    }
  }

  :fix(fix) = @action else return row.dismiss_all(@selection)
  if not row.has_flag_in(@selection, fix.column) { return 0 }
  row.fix(changes, fix)
  1
}

// The rows that had matching entries a moment ago, in the list's order, and where that search
// ended.
pub data Candidates { row_ids: Set<Text>, next: Text? }

pub data Batch { done: Int, next: Text? }
pub Batch is Json { writes_null = true }

// The first row is repaired whatever its size, so one that's too large to share a batch gets its
// own.
pub fn run(edit state: State, viewer: Viewer, repair: BulkRepair, found: Candidates) -> Batch {
  proved require viewer.role is :designer
  claim state.has_revised_once(old state, viewer.table_id())

  (table_id, sheet) = (viewer.table_id(), viewer.sheet(state))
  (finder, deadline) = (Finder(sheet.design), Clock.monotonic() + max_time)
  var done = 0, cells_used = 0, has_expired = false, last_id: Text? = none

  // Rows are read as they were before the batch, which shows a proof that none is revised twice.
  before = copy state
  for row_id in found.row_ids {
    // So the claim holds wherever the batch ends.
    invariant state.has_revised_once(before, table_id)

    if not before.records.has((table_id, row_id)) { continue }
    if last_id is not none
        and (has_expired or cells_used > max_cells or Clock.monotonic() > deadline) {
      return Batch { done, next: last_id }
    }

    current = viewer.record(before, row_id, sheet.design.changes)
    var row = current.row
    count = repair.apply(sheet.design.changes, edit row)
    cells_used += finder.cells_in(current.row) + finder.cells_in(row)
    if last_id is not none and cells_used > max_cells { return Batch { done, next: last_id } }

    // A change removes at most one revision.
    has_expired = current.has_full_history()
    _ = state.revise(table_id, row_id, current, row)
    done += count
    last_id = row_id
  }

  Batch { done, next: found.next }
}
