// Who may do what. Handlers look inside rows only through these functions.
import error
import settings
import sha256
import server/http
import server/private_rows { Private, Reader }
import server/saved_state { Tx }
import ./changes { Change }
import ./state { Record, Role, Sheet, State }

const min_code_bytes = 16

// Who may sign up. Anyone may if there's no code.
pub type Invitation { code: settings.Secret? }

pub fn read_invitation() -> Invitation {
  code = settings.secret("JOIN_CODE")
  if code is some(it) and it.expose().exact_bytes().size < min_code_bytes {
    fail settings.invalid(
      "JOIN_CODE",
      "needs at least {min_code_bytes} bytes, or it could be guessed",
    )
  }

  Invitation { code }
}

fn Invitation.admits(self, sent: [u8]) -> Bool {
  claim result == match @code {
    none => true
    some(code) => sent == code.expose().exact_bytes()[..]
  }

  code = @code else return true
  sha256.constant_time_eq(code.expose().exact_bytes(), sent)
}

pub fn check_invited(request: http.Request) {
  claim if succeeds { Invitation.admits returned true }

  // Reading a header fails if it's sent twice, which is no better than leaving it out.
  sent = request.header_bytes("join-code") catch error.Error { status: 400, .. } { none }
  if not settings.Given<Invitation>.get().admits(sent else []) {
    fail error.forbidden("signing up needs the right join-code header")
  }
}

// One of a table's people. The reader is private, so that it can't be used for anything else.
pub check Viewer { reader: Reader, pub readonly role: Role }

// Anyone else gets 404, as if the table didn't exist.
fn admit(state: State, member_id: Str, table_id: Str) -> Viewer {
  claim succeeds == (state.seats.row((table_id, member_id)) is not none)
  claim if succeeds {
    result.reader.owner == table_id and state.seats.row((table_id, member_id)) == some(result.role)
  }

  role = error.found(state.seats.get((table_id, member_id)))
  Viewer { reader: private_rows.read_as(table_id), role }
}

pub fn viewer_for(state: State, caller: http.SignedIn<Text>, table_id: Str) -> Viewer {
  claim if succeeds {
    result.reader.owner == table_id and state.seats.row((table_id, caller.id)) == some(result.role)
  }

  admit(state, caller.id, table_id)
}

// The same inside a change. The proofs of the store's rules need it to be about `tx.user_id`.
pub fn editor_for(state: State, tx: Tx, table_id: Str) -> Viewer {
  claim if succeeds {
    result.reader.owner == table_id and state.seats.row((table_id, tx.user_id)) == some(result.role)
  }

  admit(state, tx.user_id, table_id)
}

pub fn designer_for(state: State, tx: Tx, table_id: Str) -> Viewer {
  claim succeeds == (state.seats.row((table_id, tx.user_id)) is some(:designer))

  viewer = editor_for(state, tx, table_id)
  if viewer.role is not :designer {
    fail error.forbidden("only the table's designer may do that")
  }

  viewer
}

pub fn Viewer.table_id(self) -> Str { @reader.owner }

fn Viewer.open<T: Copy>(self, stored: Private<T>) -> read T {
  stored.read(@reader) else panic("a row is only looked up under its own table")
}

pub fn Viewer.sheet(self, state: State) -> Frozen<Sheet> {
  @open(state.sheets.get(@table_id()) else panic("every seat is at a table that exists"))
}

// Returns the row with its values for the columns that `changes` made.
pub fn Viewer.read(self, stored: Private<Record>, changes: [Change]) -> Record {
  var record: Record = copy @open(stored)
  record.row.catch_up(changes)
  record
}

// The same for a row's current revision, or for an earlier one.
pub fn Viewer.record(
  self,
  state: State,
  row_id: Str,
  changes: [Change],
  revision: Int? = none,
) -> Record {
  current = error.found(state.records.get((@table_id(), row_id)))
  wanted = revision else return @read(current, changes)
  latest = @open(current).revision
  error.check(1 <= wanted <= latest, "the row has no such revision")
  if wanted == latest { return @read(current, changes) }
  earlier = state.history.get((@table_id(), row_id, wanted))
    else fail error.conflict("that revision is too old to be kept", code: "revision_expired")
  @read(earlier, changes)
}
