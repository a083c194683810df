// The routes for rows.
import error
import json { Json }
import server/http { Created, Reply, Request, Response, SignedIn }
import server/jobs
import server/private_rows { Private }
import server/verbs { Verbs }
import ./access
import ./cells { Problem }
import ./columns
import ./design { Layout }
import ./requests { InLayout, Wanted }
import ./row_views { row_view, RowView, saved_view }
import ./rows { Entry, Row }
import ./state { database, Record }

pub fn add_routes(edit router: http.Router<Text>) {
  router.read("GET /tables/:table_id/rows", list)
  router.read("GET /tables/:table_id/rows/:row_id", show)
  router.write("DELETE /tables/:table_id/rows/:row_id", delete)
  router.background(() => erase_deleted_rows())

  router.with(requests.large_body, group => {
    group.write("POST /tables/:table_id/rows", create)
    group.write("PATCH /tables/:table_id/rows/:row_id", update)
  })
}

type Values = Map<Text, json.Tree>

// This is the only place where a row's values are matched to columns by name.
fn entries_in(layout: Layout, values: Values) -> List<Entry> {
  claim if succeeds {
    result.map(entry => entry.column.name) == values.keys() and every entry in result {
      layout.columns.has(entry.column)
        and if values.get(entry.column.name) is some(:text(text)) { entry.text == text }
    }
  }

  var entries = List<Entry>()
  for name, value in values {
    field = "values.{name}"
    column = columns.named(layout.columns, name)
      else fail error.with_field(error.bad_request("isn't a column of that layout"), field)
    entries.push(Entry { column, text: requests.text_of(field, value) })
  }

  entries
}

data NewRow is Json { layout: Int, values: Values }

fn create(caller: SignedIn<Text>, request: Request, table_id: Str, new: NewRow) -> Response {
  claim before Row.save(_, design, _, entries) {
    rows.are_of_layout(entries, design.changes, new.layout - 1)
  }

  database.write(request, caller, (state, tx) => {
    sheet = access.editor_for(state, tx, table_id).sheet(state)
    layout = sheet.design.layout(new.layout)
    var row = Row(sheet.design.changes)
    _ = row.save(sheet.design, Row(sheet.design.changes), entries_in(layout, new.values))
    record = Record { revision: 1, row }
    id = tx.new_id()
    state.records.insert((table_id, id), Private(table_id, record))
    Created(saved_view(sheet.design, layout, id, record)).respond()
  })
}

// `id` and `flags` are only here so that a row can be sent back just as it was read.
data Edit is Json {
  layout: Int,
  revision: Int,
  values: Values,
  id: Text? = none,
  flags: Map<Text, Problem> = Map(),
}

fn update(
  caller: SignedIn<Text>,
  request: Request,
  table_id: Str,
  row_id: Str,
  sent: Edit,
) -> Response {
  // The claims of `Row.save` are about values for one layout, and it's the one that the client
  // gave.
  claim before Row.save(_, design, _, entries) {
    rows.are_of_layout(entries, design.changes, sent.layout - 1)
  }

  error.check(sent.id is none or sent.id == row_id, "the body is for another row")
  database.write(request, caller, (state, tx) => {
    viewer = access.editor_for(state, tx, table_id)
    sheet = viewer.sheet(state)
    layout = sheet.design.layout(sent.layout)
    current = viewer.record(state, row_id, sheet.design.changes)
    seen = viewer.record(state, row_id, sheet.design.changes, sent.revision)
    var row = current.row
    conflicts = row.save(sheet.design, seen.row, entries_in(layout, sent.values))
    saved = state.revise(table_id, row_id, current, row)
    http.json_of(200, saved_view(sheet.design, layout, row_id, saved, conflicts))
  })
}

// A page ends once its rows take this much in all their layouts, since it has to convert them all.
const page_bytes = 16 << 20

data RowList { rows: List<RowView>, next: Text? }
RowList is Json { writes_null = true }

fn list(
  caller: SignedIn<Text>,
  request: Request,
  table_id: Str,
  wanted: Wanted,
  shown: InLayout,
) -> RowList {
  database.read(request, state => {
    viewer = access.viewer_for(state, caller, table_id)
    sheet = viewer.sheet(state)
    layout = sheet.design.layout(shown.layout)
    page = state.records.all()
      .under(table_id)
      .page(
        wanted.from,
        wanted.limit,
        ((_, id), stored) => (copy id, viewer.read(stored, sheet.design.changes_before(layout))),
        max_bytes: page_bytes,
      )

    RowList {
      rows: page.items.map(((id, record)) => row_view(id, record, layout)),
      next: page.next,
    }
  })
}

data AsOf is http.Query { layout: Int? = none, revision: Int? = none }

fn show(
  caller: SignedIn<Text>,
  request: Request,
  table_id: Str,
  row_id: Str,
  as_of: AsOf,
) -> RowView {
  database.read(request, state => {
    viewer = access.viewer_for(state, caller, table_id)
    sheet = viewer.sheet(state)
    layout = sheet.design.layout(as_of.layout)
    record = viewer.record(state, row_id, sheet.design.changes_before(layout), as_of.revision)
    row_view(row_id, record, layout)
  })
}

fn delete(caller: SignedIn<Text>, request: Request, table_id: Str, row_id: Str) -> Response {
  database.write(request, caller, (state, tx) => {
    _ = access.editor_for(state, tx, table_id).record(state, row_id, changes: [])
    state.delete_row(table_id, row_id, tx.now)
    http.empty(204)
  })
}

fn erase_deleted_rows() {
  jobs.when_due(
    database,
    state => state.deletions.times(it => it.due),
    (state, tx, key) => { state.erase_revision(key.0, key.1, tx.now) },
  )
}
