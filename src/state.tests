// These tests break each rule in `State.rules` on purpose. The routes never do, so nothing else
// would notice if a rule were weakened or removed.
import ./columns { NewColumn }
import ./proposals

fn sheet_for(owner: Str, name: Name) -> Private<Frozen<Sheet>> {
  Private(owner, Frozen.of(Sheet { name, design: Design([NewColumn { name: "who" }]) }))
}

fn add_sheet(edit state: State, id: Str, designer: Str) {
  state.sheets.put(id, sheet_for(id, "jobs"))
  state.seats.put((id, designer), :designer)
}

// Returns whether the rules let `user_id` make this edit, where Ann designs the table "t" and Bo
// contributes to it.
fn is_allowed(user_id: Str, make_edit: fn(edit State)) -> Bool {
  var before = State {}
  add_sheet(edit before, "t", "ann")
  before.seats.put(("t", "bo"), :contributor)
  add_record(edit before, "r", revision: 2)
  add_revision(edit before, 1, 1)
  var after = copy before, tx = saved_state.fake_tx(user_id, Moment.epoch())
  make_edit(edit after)
  saved_state.run_rules(before, after, edit tx)
  tx.broken_rule is none
}

test "a sheet is kept under its own id, for good" {
  expect not is_allowed("ann", state => state.sheets.put("t", sheet_for("u", "jobs")))
  expect not is_allowed("ann", state => state.sheets.remove("t"))
}

test "only its designer changes a table's columns or people" {
  user = each("ann", "bo", "cy")
  expect is_allowed(user, state => state.sheets.put("t", sheet_for("t", "new"))) == (user == "ann")
  expect is_allowed(user, state => state.seats.put(("t", "cy"), :contributor)) == (user == "ann")
  expect is_allowed(user, state => state.seats.remove(("t", "bo"))) == (user == "ann")
}

test "a table keeps its first designer" {
  expect not is_allowed(each("ann", "bo"), state => state.seats.put(("t", "bo"), :designer))
  expect not is_allowed("ann", state => state.seats.remove(("t", "ann")))
}

test "tables and people are within their quotas" {
  extra = each(0, 1)
  expect is_allowed("bo", state => for i in 0..100 + extra { add_sheet(edit state, "{i}", "bo") })
    == (extra == 0)
  expect is_allowed(
    "ann",
    state => for i in 0..998 + extra { state.seats.put(("t", "{i}"), :contributor) },
  ) == (extra == 0)
}

fn add_record(edit state: State, id: Str, owner: Str = "t", revision: Int = 1) {
  state.records.put(("t", id), Private(owner, Record { revision, row: Row([]) }))
}

test "only a table's people change its rows" {
  user = each("ann", "bo", "cy")
  expect is_allowed(user, state => add_record(edit state, "s")) == (user != "cy")
  expect not is_allowed(user, state => add_record(edit state, "s", owner: "u"))
}

test "rows are within their quota" {
  set_time_limit(120s)
  extra = each(0, 1)
  expect is_allowed("bo", state => for i in 0..99_999 + extra { add_record(edit state, "{i}") })
    == (extra == 0)
}

fn add_revision(edit state: State, key: Int, revision: Int) {
  state.history.put(("t", "r", key), Private("t", Record { revision, row: Row([]) }))
}

test "an earlier revision is never rewritten" {
  expect is_allowed("bo", state => add_revision(edit state, 2, 2))
  expect not is_allowed("bo", state => add_revision(edit state, 1, 2))
  expect not is_allowed("cy", state => add_revision(edit state, 2, 2))
}

test "an edit makes the next revision, and keeps the last" {
  (revision, kept) = (each(1, 3, 4), each(1, 2))
  is_next = revision == 3 and kept == 2
  expect is_next == is_allowed("bo", state => {
    add_record(edit state, "r", revision: revision)
    add_revision(edit state, 2, kept)
  })

  expect not is_allowed("bo", state => add_record(edit state, "r", revision: 3))
  expect not is_allowed("bo", state => add_record(edit state, "s", revision: 2))
}

// A scene in main.tests goes through enough revisions for one to expire.
test "a revision is kept until it expires or its row is deleted" {
  expect not is_allowed(each("bo", "cy"), state => state.history.remove(("t", "r", 1)))
  expect is_allowed("bo", state => {
    state.records.remove(("t", "r"))
    state.history.remove(("t", "r", 1))
  })
}

test "a change removes at most one revision" {
  var before = State {}
  add_sheet(edit before, "t", "ann")
  for revision in 1..3 { add_revision(edit before, revision, revision) }
  var after = copy before, tx = saved_state.fake_tx("ann", Moment.epoch())
  count = each(1, 2)
  for revision in 1..=count { after.history.remove(("t", "r", revision)) }
  saved_state.run_rules(before, after, edit tx)
  expect (tx.broken_rule is none) == (count == 1)
}

// No reply would show that they had been left behind.
test "a deleted row takes its earlier revisions with it, and no others" {
  var state = State {}
  add_record(edit state, "r", revision: 3)
  for revision in 1..3 { add_revision(edit state, revision, revision) }
  state.history.put(("t", "rr", 1), Private("t", Record { revision: 1, row: Row([]) }))
  state.delete_row("t", "r", Moment.epoch())
  while state.deletions.has(("t", "r")) { state.erase_revision("t", "r", Moment.epoch()) }
  expect state.history.count_under("t") == 1 and state.history.has(("t", "rr", 1))
}

test "a layout never changes once it's made" {
  var grown = Design([NewColumn { name: "who" }])
  grown.change(1, :add(proposals.Add { column: NewColumn { name: "what" } }))
  other = Design([NewColumn { name: "what" }])
  with_design = Private("t", Frozen.of(Sheet { name: "jobs", design: each(grown, other) }))
  is_grown = with_design == Private("t", Frozen.of(Sheet { name: "jobs", design: grown }))
  expect is_allowed("ann", state => state.sheets.put("t", with_design)) == is_grown
  expect not Design([NewColumn { name: "who" }]).continues(grown)
}
