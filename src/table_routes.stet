// The routes for tables.
import json { Json }
import server/http { Created, Reply, Request, Response, SignedIn }
import server/private_rows { Private }
import server/verbs { Verbs }
import ./columns { ColumnView, Name, NewColumn }
import ./design { Design }
import ./state { database, Sheet }

pub fn add_routes(edit router: http.Router<Text>) { router.write("POST /tables", create) }

data TableView is Json { id: Text, name: Text, columns: List<ColumnView> }
data NewTable is Json { name: Name, columns: List<NewColumn> }

fn create(caller: SignedIn<Text>, request: Request, new: NewTable) -> Response {
  sheet = Sheet { name: new.name, design: Design(new.columns) }
  database.write(request, caller, (state, tx) => {
    id = tx.new_id()
    state.sheets.insert(id, Private(id, Frozen.of(sheet)))
    shown = sheet.design.first_columns.map(column => column.view())
    Created(TableView { id, name: sheet.name, columns: shown }).respond()
  })
}
