// The routes for the repair list.
import error
import json { Json }
import server/http { Request, Response, SignedIn }
import server/verbs { Verbs }
import ./access { Viewer }
import ./batches { BulkRepair, Candidates }
import ./cells { Problem }
import ./columns { ColumnId }
import ./design { Design }
import ./fixes { Fix }
import ./repairs { Finder, Repair }
import ./requests { Wanted }
import ./row_views { saved_view }
import ./rows { Row }
import ./selections { Selection }
import ./state { database, State }
import ./summaries { Summary, Tally }

// Rows are converted as they're read, so the list is found by going through them. A page ends after
// about this many cells, even if it's still empty.
const cells_per_page = 500_000

const groups_per_summary = 200

pub fn add_routes(edit router: http.Router<Text>) {
  router.read("GET /tables/:table_id/repairs", list)

  // It goes through the whole table, which may have ten million groups.
  router.with(http.Options { slow: :finish, memory: 2 << 30 }, group => {
    group.read("GET /tables/:table_id/repairs/summary", summarize)
  })

  router.with(requests.large_body, group => {
    group.write("POST /tables/:table_id/rows/:row_id/fix", fix)
    group.write("POST /tables/:table_id/rows/:row_id/dismiss", dismiss)
  })

  // A batch has to get past rows that are too large to repair, if they don't match.
  router.with(http.Options { ..requests.large_body, memory: 2 << 30 }, group => {
    group.write("POST /tables/:table_id/repairs/fix", fix_group)
    group.write("POST /tables/:table_id/repairs/dismiss", dismiss_group)
  })
}

data Filter is http.Query { column: ColumnId? = none, problem: Problem? = none }

fn Filter.selection(self) -> Selection { Selection { column: @column, problem: @problem } }

data RepairList { repairs: List<Repair> = [], next: Text? = none }
RepairList is Json { writes_null = true }

fn list(
  caller: SignedIn<Text>,
  request: Request,
  table_id: Str,
  wanted: Wanted,
  filter: Filter,
) -> RepairList {
  database.read(request, state => {
    viewer = access.viewer_for(state, caller, table_id)
    page(state, viewer, filter.selection(), wanted.from, wanted.limit, cells_per_page)
  })
}

// A row's repairs are all on one page, so a page may go a little over its limit.
fn page(
  state: State,
  viewer: Viewer,
  selection: Selection,
  from: Str,
  limit: Int,
  max_cells: Int,
) -> RepairList {
  (table_id, sheet) = (viewer.table_id(), viewer.sheet(state))
  finder = Finder(sheet.design)
  var found = List<Repair>(), cells_read = 0, last_id = ""
  for stored in state.records.all().under(table_id).after((table_id, from)) {
    if found.size >= limit or cells_read >= max_cells {
      return RepairList { repairs: found, next: last_id }
    }

    last_id = stored.key().1
    row = viewer.read(stored.value(), sheet.design.changes).row
    var listed = finder.repairs(last_id, row)
    listed.retain(repair => repair.is_in(selection))
    found.append(listed)
    cells_read += finder.cells_in(row)
  }

  RepairList { repairs: found }
}

fn summarize(caller: SignedIn<Text>, request: Request, table_id: Str, filter: Filter) -> Summary {
  database.read(request, state => {
    viewer = access.viewer_for(state, caller, table_id)
    sheet = viewer.sheet(state)
    (finder, selection) = (Finder(sheet.design), filter.selection())
    var tally = Tally(groups_per_summary)
    for stored in state.records.all().under(table_id) {
      row = viewer.read(stored.value(), sheet.design.changes).row
      for repair in take finder.repairs(stored.key().1, row) {
        if repair.is_in(selection) { tally.add(repair) }
      }
    }

    tally.summary
  })
}

// Repairs a row's current revision, saves it, and replies with it in today's layout.
fn repair_row(
  caller: SignedIn<Text>,
  request: Request,
  table_id: Str,
  row_id: Str,
  repair: fn(Design, edit Row) fails error.Error,
) -> Response {
  database.write(request, caller, (state, tx) => {
    viewer = access.editor_for(state, tx, table_id)
    sheet = viewer.sheet(state)
    current = viewer.record(state, row_id, sheet.design.changes)
    var row = current.row
    repair(sheet.design, edit row)
    saved = state.revise(table_id, row_id, current, row)
    http.json_of(200, saved_view(sheet.design, sheet.design.layout(none), row_id, saved))
  })
}

// `column` and `was` come from the list. They show if the column or the value has changed since.
data SingleFix is Json { column: ColumnId, was: Text, value: json.Tree, value_in: ColumnId? = none }

fn fix(
  caller: SignedIn<Text>,
  request: Request,
  table_id: Str,
  row_id: Str,
  sent: SingleFix,
) -> Response {
  text = requests.text_of("value", sent.value)
  repair_row(caller, request, table_id, row_id, (design, row) => {
    row.fix(design.changes, Fix(design, sent.column, sent.was, text, sent.value_in))
  })
}

data Dismissal is Json { column: ColumnId, was: Text }

fn dismiss(
  caller: SignedIn<Text>,
  request: Request,
  table_id: Str,
  row_id: Str,
  sent: Dismissal,
) -> Response {
  repair_row(caller, request, table_id, row_id, (_, row) => row.dismiss(sent.column, sent.was))
}

// `from` is the previous batch's `next`.
data Cursor is http.Query { from: Text = "" }

// The search may be long, so it's done before the change, where it holds up no writer. It refuses
// only outsiders, so that a retry gets the first reply whatever has happened since.
fn find_candidates(
  caller: SignedIn<Text>,
  request: Request,
  table_id: Str,
  selection: Selection,
  cursor: Cursor,
) -> Candidates {
  database.read(request, state => {
    viewer = access.viewer_for(state, caller, table_id)
    found = page(state, viewer, selection, cursor.from, batches.max_rows, cells_per_page)
    Candidates { row_ids: Set.of(found.repairs.map(repair => copy repair.row)), next: found.next }
  })
}

data GroupFix is Json {
  column: ColumnId,
  problem: Problem,
  was: Text,
  typed_in: ColumnId,
  value: json.Tree,
  value_in: ColumnId? = none,
}

fn fix_group(
  caller: SignedIn<Text>,
  request: Request,
  table_id: Str,
  cursor: Cursor,
  sent: GroupFix,
) -> Response {
  GroupFix { column, problem, was, typed_in, value, value_in } = sent
  text = requests.text_of("value", value)
  selection = Selection { column, problem, value: was, typed_in }
  found = find_candidates(caller, request, table_id, selection, cursor)
  database.write(request, caller, (state, tx) => {
    viewer = access.designer_for(state, tx, table_id)
    error.check(problem.is_flag(), "an entry with that problem can only be dismissed")
    sheet = viewer.sheet(state)
    wanted = Fix(sheet.design, column, was, text, value_in)
    wanted.check_fits(sheet.design.changes)
    repair = BulkRepair { selection, action: :fix(wanted) }
    http.json_of(200, batches.run(edit state, viewer, repair, found))
  })
}

// A null isn't taken for "any", since a client's slip would then dismiss a whole column's entries.
data GroupDismissal {
  column: ColumnId,
  problem: Problem,
  was: Text? = none,
  typed_in: ColumnId? = none,
}

GroupDismissal is Json { null_is_none = false }

fn dismiss_group(
  caller: SignedIn<Text>,
  request: Request,
  table_id: Str,
  cursor: Cursor,
  sent: GroupDismissal,
) -> Response {
  GroupDismissal { column, problem, was, typed_in } = sent
  selection = Selection { column, problem, value: was, typed_in }
  found = find_candidates(caller, request, table_id, selection, cursor)
  database.write(request, caller, (state, tx) => {
    viewer = access.designer_for(state, tx, table_id)
    error.check(not problem.is_flag(), "an entry with that problem can only be fixed")
    repair = BulkRepair { selection, action: :dismiss }
    http.json_of(200, batches.run(edit state, viewer, repair, found))
  })
}
