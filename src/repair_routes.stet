// The routes for the repair list.
import json { Json }
import server/http { Request, SignedIn }
import server/verbs { Verbs }
import ./access
import ./queries { Wanted }
import ./repairs { Finder, Repair }
import ./state { database }

// Rows are converted as they're read, so the list is found by going through them. A page ends after
// about this many cells, even if it's still empty.
const cells_per_page = 500_000

pub fn add_routes(edit router: http.Router<Text>) {
  router.read("GET /tables/:table_id/repairs", list)
}

data RepairList { repairs: List<Repair> = [], next: Text? = none }
RepairList is Json { writes_null = true }

// A row's repairs are all on one page, so a page may go a little over its limit.
fn list(caller: SignedIn<Text>, request: Request, table_id: Str, wanted: Wanted) -> RepairList {
  database.read(request, state => {
    viewer = access.viewer_for(state, caller, table_id)
    sheet = viewer.sheet(state)
    finder = Finder(sheet.design)
    var found = List<Repair>(), cells_read = 0, last_id = ""
    for stored in state.records.all().under(table_id).after((table_id, wanted.from)) {
      if found.size >= wanted.limit or cells_read >= cells_per_page {
        return RepairList { repairs: found, next: last_id }
      }

      last_id = stored.key().1
      found.append(finder.repairs(last_id, viewer.read(sheet.design, stored.value()).row))
      cells_read += finder.row_width()
    }

    RepairList { repairs: found }
  })
}
