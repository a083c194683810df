// The routes for tables and their columns.
import json { Json }
import server/http { Created, Reply, Request, Response, SignedIn }
import server/private_rows { Private }
import server/verbs { Verbs }
import ./access { Viewer }
import ./changes { Change }
import ./columns { ColumnView, Name, NewColumn }
import ./design { Design }
import ./proposals { Proposal }
import ./requests { InLayout, Wanted }
import ./state { database, Role, Sheet, State }

pub fn add_routes(edit router: http.Router<Text>) {
  router.with(requests.large_body, group => { group.write("POST /tables", create) })
  router.read("GET /tables", list)
  router.read("GET /tables/:table_id", show)
  router.write("POST /tables/:table_id/changes", change_columns)
  router.read("GET /tables/:table_id/changes", list_changes)
}

data TableView is Json {
  id: Text,
  name: Text,
  role: Role,
  layout: Int,
  current_layout: Int,
  columns: List<ColumnView>,
}

fn table_view(state: State, viewer: Viewer, layout_number: Int? = none) -> TableView {
  sheet = viewer.sheet(state)
  layout = sheet.design.layout(layout_number)
  TableView {
    id: viewer.table_id(),
    name: sheet.name,
    role: viewer.role,
    layout: layout.number,
    current_layout: sheet.design.current_number(),
    columns: columns.views(layout.columns),
  }
}

data NewTable is Json { name: Name, columns: List<NewColumn> }

fn create(caller: SignedIn<Text>, request: Request, new: NewTable) -> Response {
  sheet = Frozen.of(Sheet { name: new.name, design: Design(new.columns) })
  database.write(request, caller, (state, tx) => {
    id = tx.new_id()
    state.sheets.insert(id, Private(id, sheet))
    state.seats.insert((id, tx.user_id), :designer)
    Created(table_view(state, access.editor_for(state, tx, id))).respond()
  })
}

data TableSummary { id: Text, name: Text, role: Role }
data TableList { tables: List<TableSummary>, next: Text? }
TableList is Json { writes_null = true }

fn list(caller: SignedIn<Text>, request: Request, wanted: Wanted) -> TableList {
  database.read(request, state => {
    seats = state.seats.all_with_key(it => it.member, caller.id)
    page = seats.page(wanted.from, wanted.limit, ((id, _), role) => {
      TableSummary { id, name: access.viewer_for(state, caller, id).sheet(state).name, role }
    })

    TableList { tables: page.items, next: page.next }
  })
}

fn show(caller: SignedIn<Text>, request: Request, table_id: Str, wanted: InLayout) -> TableView {
  database.read(request, state => {
    table_view(state, access.viewer_for(state, caller, table_id), wanted.layout)
  })
}

data NewChange is Json { layout: Int, change: Proposal }

// No row is touched, so this takes no longer for a large table.
fn change_columns(
  caller: SignedIn<Text>,
  request: Request,
  table_id: Str,
  new: NewChange,
) -> Response {
  database.write(request, caller, (state, tx) => {
    viewer = access.designer_for(state, tx, table_id)
    var sheet = viewer.sheet(state)
    sheet.edit_value(value => value.design.change(new.layout, new.change))
    state.sheets.put(table_id, Private(table_id, sheet))
    Created(table_view(state, viewer)).respond()
  })
}

// `layout` is the one that the change made.
data ChangeView is Json { layout: Int, op: Text, from: List<ColumnView>, to: List<ColumnView> }

fn change_view(change: Change, layout: Int) -> ChangeView {
  op = match change {
    :add(_) => "add"
    :delete(_) => "delete"
    :rename(_, _) => "rename"
    :convert(conversion) => match conversion.method {
      :retype(_) => "retype"
      :rescale(_) => "change_unit"
    }
    :split(_) => "split"
    :combine(_) => "combine"
    :set_places(_, _) => "set_places"
  }

  ChangeView {
    layout,
    op,
    from: columns.views(change.inputs()),
    to: columns.views(change.outputs()),
  }
}

data ChangeList is Json { changes: List<ChangeView> }

fn list_changes(caller: SignedIn<Text>, request: Request, table_id: Str) -> ChangeList {
  database.read(request, state => {
    sheet = access.viewer_for(state, caller, table_id).sheet(state)
    made = sheet.design.changes[..]
    ChangeList { changes: List.filled_by(made.size, index => change_view(made[index], index + 2)) }
  })
}
