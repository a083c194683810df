// The routes for tables.
import json { Json }
import server/http { Created, Reply, Request, Response, SignedIn }
import server/private_rows { Private }
import server/verbs { Verbs }
import ./access { Viewer }
import ./columns { ColumnView, Name, NewColumn }
import ./design { Design }
import ./paging { Wanted }
import ./state { database, Role, Sheet, State }

pub fn add_routes(edit router: http.Router<Text>) {
  router.write("POST /tables", create)
  router.read("GET /tables", list)
  router.read("GET /tables/:table_id", show)
}

data TableView is Json { id: Text, name: Text, role: Role, columns: List<ColumnView> }

fn table_view(state: State, viewer: Viewer) -> TableView {
  sheet = viewer.sheet(state)
  shown = sheet.design.first_columns.map(column => column.view())
  TableView { id: viewer.table_id(), name: sheet.name, role: viewer.role, columns: shown }
}

data NewTable is Json { name: Name, columns: List<NewColumn> }

fn create(caller: SignedIn<Text>, request: Request, new: NewTable) -> Response {
  sheet = Frozen.of(Sheet { name: new.name, design: Design(new.columns) })
  database.write(request, caller, (state, tx) => {
    id = tx.new_id()
    state.sheets.insert(id, Private(id, sheet))
    state.seats.insert((id, tx.user_id), :designer)
    Created(table_view(state, access.viewer_for(state, caller, id))).respond()
  })
}

data TableSummary { id: Text, name: Text, role: Role }
data TableList { tables: List<TableSummary>, next: Text? }
TableList is Json { writes_null = true }

fn list(caller: SignedIn<Text>, request: Request, wanted: Wanted) -> TableList {
  database.read(request, state => {
    seats = state.seats.all_with_key(it => it.member, caller.id)
    page = seats.page(wanted.from, wanted.limit, ((id, _), role) => {
      TableSummary { id, name: access.viewer_for(state, caller, id).sheet(state).name, role }
    })

    TableList { tables: page.items, next: page.next }
  })
}

fn show(caller: SignedIn<Text>, request: Request, table_id: Str) -> TableView {
  database.read(request, state => table_view(state, access.viewer_for(state, caller, table_id)))
}
