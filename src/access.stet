// Who may do what. Handlers look inside rows only through these functions.
import error
import server/http
import server/private_rows { Private, Reader }
import server/saved_state { Tx }
import ./changes { Change }
import ./state { Record, Role, Sheet, State }

// One of a table's people. The reader is private, so that it can't be used for anything else.
pub check Viewer { reader: Reader, pub readonly role: Role }

// Anyone else gets 404, as if the table didn't exist.
fn admit(state: State, member_id: Str, table_id: Str) -> Viewer {
  claim succeeds == (state.seats.row((table_id, member_id)) is not none)
  claim if succeeds {
    result.reader.owner == table_id and state.seats.row((table_id, member_id)) == some(result.role)
  }

  role = error.found(state.seats.get((table_id, member_id)))
  Viewer { reader: private_rows.read_as(table_id), role }
}

pub fn viewer_for(state: State, caller: http.SignedIn<Text>, table_id: Str) -> Viewer {
  claim if succeeds {
    result.reader.owner == table_id and state.seats.row((table_id, caller.id)) == some(result.role)
  }

  admit(state, caller.id, table_id)
}

// The same inside a change. The proofs of the store's rules need it to be about `tx.user_id`.
pub fn editor_for(state: State, tx: Tx, table_id: Str) -> Viewer {
  claim if succeeds {
    result.reader.owner == table_id and state.seats.row((table_id, tx.user_id)) == some(result.role)
  }

  admit(state, tx.user_id, table_id)
}

pub fn designer_for(state: State, tx: Tx, table_id: Str) -> Viewer {
  claim succeeds == (state.seats.row((table_id, tx.user_id)) is some(:designer))

  viewer = editor_for(state, tx, table_id)
  if viewer.role is not :designer {
    fail error.forbidden("only the table's designer may do that")
  }

  viewer
}

pub fn Viewer.table_id(self) -> Str { @reader.owner }

fn Viewer.open<T: Copy>(self, stored: Private<T>) -> read T {
  stored.read(@reader) else panic("a row is only looked up under its own table")
}

pub fn Viewer.sheet(self, state: State) -> Frozen<Sheet> {
  @open(state.sheets.get(@table_id()) else panic("every seat is at a table that exists"))
}

// Returns the row with its values for the columns that `changes` made.
pub fn Viewer.read(self, stored: Private<Record>, changes: [Change]) -> Record {
  var record: Record = copy @open(stored)
  record.row.catch_up(changes)
  record
}

// The same for a row's current revision, or for an earlier one.
pub fn Viewer.record(
  self,
  state: State,
  row_id: Str,
  changes: [Change],
  revision: Int? = none,
) -> Record {
  current = error.found(state.records.get((@table_id(), row_id)))
  wanted = revision else return @read(current, changes)
  latest = @open(current).revision
  error.check(1 <= wanted <= latest, "the row has no such revision")
  if wanted == latest { return @read(current, changes) }
  earlier = state.history.get((@table_id(), row_id, wanted))
    else fail error.conflict("that revision is too old to be kept", code: "revision_expired")
  @read(earlier, changes)
}
