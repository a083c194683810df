// The stored data, and the rules that every change to it has to pass.
import server/private_rows { Private }
import server/saved_state { Tx }
import server/store
import ./columns { Name }
import ./design { Design }
import ./rows { Row }

const max_tables_per_designer = 100
const max_people_per_table = 1_000
const max_rows_per_table = 100_000
const kept_revisions = 1_000

// One of the users' tables. It has another name here so as not to be taken for a table of the
// store.
pub data Sheet { name: Name, design: Design }

// Each edit that changes a row makes a new revision of it.
pub data Record { revision: Int, row: Row }

// Whether the next edit makes its oldest revision expire.
pub fn Record.has_full_history(self) -> Bool { @revision > kept_revisions }

pub type Role = designer | contributor

pub data SeatIndexes { member: store.Index<Text>, designer: store.Index<Text> }

SeatIndexes is store.Indexes<(Text, Text), Role> {
  fn add_keys(edit self, key: (Text, Text), role: Role) {
    @member.add(key.1)
    if role is :designer { @designer.add(key.1) }
  }
}

pub data DeletionIndexes { due: store.Due }

DeletionIndexes is store.Indexes<(Text, Text), Moment> {
  fn add_keys(edit self, _key: (Text, Text), due: Moment) { @due.add(due) }
}

// The owner of each `Private` row is its sheet's id, so it can only be read through access.stet.
pub type State {
  pub sheets: store.Table<Text, Private<Frozen<Sheet>>> = store.Table(),

  // By sheet and member.
  pub seats: store.Table<(Text, Text), Role, store.InMemory, SeatIndexes> = store.Table(),

  // By sheet and row id.
  pub records: store.Table<(Text, Text), Private<Record>> = store.Table(),

  // Each row's earlier revisions, which tell what the author of a late edit was looking at. They're
  // by sheet, row id and revision.
  pub history: store.Table<(Text, Text, Int), Private<Record>, store.OnDisk> = store.Table(),

  // The deleted rows that may still have revisions, and when to erase the next. By sheet and row
  // id.
  pub deletions: store.Table<(Text, Text), Moment, store.InMemory, DeletionIndexes> = store.Table(),
}

pub State is store.Tables

pub const database = saved_state.Database<State>.new()

// Saves `row` as the revision after `current`, unless it's no different.
pub fn State.revise(
  edit self,
  sheet_id: Str,
  row_id: Str,
  current: Record,
  take row: Row,
) -> Record {
  claim result.row == old row
  claim if old row == current.row {
    result.revision == current.revision and identical(self, old self)
  }

  claim if old row != current.row {
    @records.row((sheet_id, row_id)) == some(Private(sheet_id, result))
  }

  claim every before: State {
    if (old self).has_revised_once(before, sheet_id)
        and before.revision_at(sheet_id, row_id) == current.revision {
      @has_revised_once(before, sheet_id)
    }
  }

  if row == current.row { return current }
  revised = Record { revision: current.revision + 1, row }
  @records.put((sheet_id, row_id), Private(sheet_id, revised))
  @history.insert((sheet_id, row_id, current.revision), Private(sheet_id, current))
  if current.has_full_history() {
    @history.remove((sheet_id, row_id, current.revision - kept_revisions))
  }

  revised
}

// Whether all that has happened since `before` is that some of a sheet's rows were revised, each
// once. The store's rules follow from this, for a change that revises many.
pub spec fn State.has_revised_once(self, before: State, sheet_id: Str) -> Bool {
  identical(self, State { ..before, records: @records, history: @history })
    and (every id: Text {
      every row_id: Text { @has_kept_or_revised(before, sheet_id, id, row_id) }
    })
    and every id: Text {
      every row_id: Text {
        every revision: Int { @has_kept_or_shifted(before, sheet_id, id, row_id, revision) }
      }
    }
}

pub spec fn State.revision_at(self, id: Str, row_id: Str) -> Int? {
  revision_of(@records.row((id, row_id)))
}

spec fn State.has_kept_or_revised(
  self,
  before: State,
  sheet_id: Str,
  id: Str,
  row_id: Str,
) -> Bool {
  now = @records.row((id, row_id))
  identical(now, before.records.row((id, row_id)))
    or (id == sheet_id
      and now?.owner == id
      and before.revision_at(id, row_id) is some(earlier)
      and @revision_at(id, row_id) is some(later)
      and later == earlier + 1
      and revision_of(@history.row((id, row_id, earlier))) == earlier)
}

// A revised row's history gains its last revision, and loses the one that expires.
spec fn State.has_kept_or_shifted(
  self,
  before: State,
  sheet_id: Str,
  id: Str,
  row_id: Str,
  revision: Int,
) -> Bool {
  (was, now) = (before.history.row((id, row_id, revision)), @history.row((id, row_id, revision)))
  identical(now, was)
    or (id == sheet_id
      and before.revision_at(id, row_id) is some(earlier)
      and @revision_at(id, row_id) is some(later)
      and later == earlier + 1
      and if revision == earlier {
        was is none and now?.owner == id
      } else {
        now is none and revision == earlier - kept_revisions
      })
}

// Its revisions may be too large for one change, so they're left for `erase_revision`.
pub fn State.delete_row(edit self, sheet_id: Str, row_id: Str, now: Moment) {
  @records.remove((sheet_id, row_id))
  @deletions.put((sheet_id, row_id), now)
}

// Erases one revision of a deleted row, and schedules the next.
pub fn State.erase_revision(edit self, sheet_id: Str, row_id: Str, now: Moment) {
  if @records.has((sheet_id, row_id)) { panic("a deleted row never comes back") }
  if @history.remove_range(:under((sheet_id, row_id)), limit: 1).is_empty() {
    @deletions.remove((sheet_id, row_id))
  } else {
    @deletions.put((sheet_id, row_id), now + 1ms)
  }
}

pub State is saved_state.Stored {
  keeps_members = true

  fn rules(before: State, after: State, edit tx: Tx) {
    // A new table won't compile until it's listed here. Give it a rule, or write `name: _`.
    State { sheets, seats, records, history, deletions: _ } = after

    true_owner = sheets.all_changes(before.sheets, (id, _, sheet) => sheet?.owner == id)
    kept_true_owner = tx.keeps_rule("a sheet is kept under its own id, for good", true_owner)
    proved require kept_true_owner

    by_designer = sheets.all_changes(before.sheets, (id, _, _) => after.designs(tx.user_id, id))
      and seats.all_changes(before.seats, ((id, _), _, _) => after.designs(tx.user_id, id))
    kept_by_designer =
      tx.keeps_rule("only its designer changes a table's columns or people", by_designer)
    proved require kept_by_designer

    layouts_stay = sheets.all_changes(before.sheets, (id, was, now) => {
      reader = private_rows.read_as(id)
      earlier = was?.read(reader) else return true
      now?.read(reader) is some(later) and later.design.continues(earlier.design)
    })

    kept_layouts_stay = tx.keeps_rule("a layout never changes once it's made", layouts_stay)
    proved require kept_layouts_stay

    same_designer = seats.all_changes(before.seats, ((id, _), was, now) => {
      was is not some(:designer) and (now is not some(:designer) or not before.sheets.has(id))
    })

    kept_same_designer = tx.keeps_rule("a table keeps its first designer", same_designer)
    proved require kept_same_designer

    by_its_people = records.all_changes(before.records, ((id, _), _, record) => {
      seats.has((id, tx.user_id)) and (record is none or record?.owner == id)
    })

    kept_by_its_people = tx.keeps_rule("only a table's people change its rows", by_its_people)
    proved require kept_by_its_people

    // A deleted row's revisions are erased in the background, where there's no caller.
    history_is_fixed = history.all_changes(before.history, ((id, row_id, _), was, now) => {
      if now is none and not records.has((id, row_id)) { return true }
      seats.has((id, tx.user_id)) and (now is none or (was is none and now?.owner == id))
    })

    kept_history_is_fixed =
      tx.keeps_rule("an earlier revision is never rewritten", history_is_fixed)
    proved require kept_history_is_fixed

    // Otherwise a late edit would be compared with something other than what its author saw.
    revisions_follow = records.all_changes(before.records, ((id, row_id), was, now) => {
      later = revision_of(now) else return true
      earlier = revision_of(was) else return later == 1
      later - 1 == earlier and revision_of(history.get((id, row_id, earlier))) == earlier
    })

    kept_revisions_follow =
      tx.keeps_rule("an edit makes the next revision, and keeps the last", revisions_follow)
    proved require kept_revisions_follow

    history_lasts = history.all_changes(before.history, ((id, row_id, revision), _, now) => {
      latest = revision_of(records.get((id, row_id))) else return now is none
      now is not none or i128(latest) - revision > kept_revisions
    })

    kept_history_lasts =
      tx.keeps_rule("a revision is kept until it expires or its row is deleted", history_lasts)
    proved require kept_history_lasts

    // A revision may take 64 MB, and other writers wait while it's read.
    tx.guard_rule(
      "a change removes at most one revision",
      history.total_change(before.history, _ => 1) >= -1,
    )

    tx.guard_rule(
      "rows are within their quota",
      records.all_changes(
        before.records,
        ((id, _), _, _) => records.count_under(id) <= max_rows_per_table,
      ),
      message: "A table may have 100,000 rows.",
    )

    within_quotas = seats.count_by(it => it.designer, tx.user_id) <= max_tables_per_designer
      and seats.all_changes(
        before.seats,
        ((id, _), _, _) => seats.count_under(id) <= max_people_per_table,
      )
    tx.guard_rule(
      "tables and people are within their quotas",
      within_quotas,
      message: "A member may design 100 tables, and a table may have 1,000 people.",
    )
  }
}

fn State.designs(self, member_id: Str, sheet_id: Str) -> Bool {
  @seats.get((sheet_id, member_id)) is some(:designer)
}

fn revision_of(stored: read Private<Record>?) -> Int? {
  record = try stored
  record.read(private_rows.read_as(record.owner))?.revision
}
