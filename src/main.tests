// These tests run the real server on a simulated network, disk and clock.
import json { Json }
import random { Rng }
import tasks
import server/access_test { Customer }
import server/request_search
import server/scenarios { Reply, TestClient, anonymous, kill, start }
import server/two_worlds
import ./cells
import ./columns { NewColumn }
import ./design { Design }
import ./repairs { Repair }
import ./row_routes { RowView, Saved }
import ./samples { any_proposal, pick, texts }
import ./scenes/helpers {
  add_column, add_person, al_and_roe, asap_is_high, bulk_dismiss, bulk_fix, change_unit,
  choice_column, combine, delete_column, Deliveries, deliveries, fix_loads, last_batch,
  load_in_pounds, loads, low_or_high, merge_across_split, new_row, new_table, number_column,
  patch_row, post_change, post_row, redesign, rename, repair_lines, RepairPage, RepairRequest,
  retype, revisions, set_places, sign_up, split, split_who, text_column, to_kilograms, who_and_load,
  with_server, with_value,
}

with scenarios

const fix_rushes = RepairRequest {
  column: 5,
  problem: :not_a_choice,
  was: "asap",
  typed_in: 3,
  value: `"high"`,
}

test "a group is fixed at once, in the unit that it was typed in" {
  with_server(() => {
    Deliveries { ann, path, a, b, c, d, .. } = deliveries()
    expect bulk_fix(ann, path, fix_loads).body == last_batch(2)
    for row in [a, b] {
      expect ann.get(row).text_at("values.load") == "544.310844"
      expect ann.get("{row}?layout=1").text_at("values.load") == "1200"
    }

    expect ann.get(d).text_at("flags.load") == "not_a_number"
    expect bulk_fix(ann, path, fix_loads).body == last_batch(0)
    expect revisions(ann, [a, b, c, d]) == [2, 2, 1, 1]
    expect ann.post("{d}/fix", `{"column":4,"was":"1,200","value":1200}`).text_at("row.values.load")
      == "1200"

    expect bulk_fix(ann, path, RepairRequest { ..fix_rushes, value: "null" }).body == last_batch(2)
    expect ann.get("{a}?layout=1").json_at("values.rush") == "null"
  })
}

test "a bulk fix spares a corrected value, outlasts a stale copy and isn't remembered" {
  with_server(() => {
    Deliveries { ann, bo, path, a, b, c, d } = deliveries()
    stale = bo.get("{a}?layout=1").body
    _ = patch_row(bo, b, 1, `{"rush":"Low"}`, layout: 3)
    expect bulk_fix(ann, path, fix_rushes).body == last_batch(1)
    expect [a, b, c, d].map(row => ann.get(row).text_at("values.rush"))
      == ["High", "Low", "ASAP", "asap"]
    expect [c, d].all(row => ann.get(row).text_at("flags.rush") == "not_a_choice")

    late = bo.patch(a, with_value(stale, "driver", "Bo"))
    expect late.text_at("row.values.driver") == "Bo" and late.json_at("conflicts") == "[]"
    expect ann.get(a).text_at("values.rush") == "High"
    expect post_row(bo, path, `{"rush":"asap"}`).text_at("repairs.0.problem") == "not_a_choice"
  })
}

test "a bulk fix that's refused changes nothing, and is refused even if nothing matches" {
  with_server(() => {
    Deliveries { ann, bo, path, .. } = deliveries()
    before = ann.get("{path}/rows").body
    for wrong in [
      RepairRequest { ..fix_rushes, value: `"Hgh"` },
      RepairRequest { ..fix_rushes, was: "nowhere", value: `"Hgh"` },
      RepairRequest { ..fix_rushes, was: "nowhere", value: json.quote("high".pad_end(4_001)) },
      RepairRequest { ..fix_rushes, value_in: 2 },
      RepairRequest { ..fix_rushes, problem: :check_merge },
      RepairRequest { ..fix_rushes, problem: :column_deleted },
      RepairRequest { ..fix_rushes, typed_in: none },
      RepairRequest { ..fix_rushes, value: none },
      RepairRequest { ..fix_loads, value: `"0.000001"` },
    ] {
      expect bulk_fix(ann, path, wrong).status() == 400
    }

    expect bulk_dismiss(ann, path, RepairRequest { column: 5, problem: :not_a_choice }).status()
      == 400
    expect [bo, sign_up("cy"), anonymous()].map(other => bulk_fix(other, path, fix_rushes).status())
      == [403, 404, 401]
    retired = bulk_fix(ann, path, RepairRequest { ..fix_rushes, column: 3 })
    expect retired.status() == 409 and retired.text_at("error") == "stale_repair"
    expect ann.get("{path}/rows").body == before
  })
}

test "a bulk fix's retry gets the first reply, even once its column is gone" {
  with_server(() => {
    Deliveries { ann, path, .. } = deliveries()
    keyed = ann.with_header("idempotency-key", "key")
    expect bulk_fix(keyed, path, fix_loads).body == last_batch(2)
    redesign(ann, path, [delete_column("load")])
    expect bulk_fix(keyed, path, fix_loads).body == last_batch(2)
  })
}

test "bulk fixes that race with a correction and a deletion undo neither" {
  with_server(() => {
    Deliveries { ann, bo, path, a, b, .. } = deliveries()
    gone = new_row(ann, path, `{"rush":"asap"}`)
    replies = simulate(only: [], () => tasks.map_index(4, i => match i {
      0 | 1 => bulk_fix(ann, path, fix_rushes)
      2 => patch_row(bo, b, 1, `{"rush":"Low"}`, layout: 3)
      else => bo.delete(gone)
    }))

    expect replies.map(reply => reply.status()) == [200, 200, 200, 204]
    expect [a, b].map(row => ann.get(row).text_at("values.rush")) == ["High", "Low"]
    expect revisions(ann, [a, b]) == [2, 2 + replies[2].int_at("conflicts.size")]
    expect ann.get(gone).status() == 404
  })
}

// This runs many times, with a crash, a power loss or a failing disk at each write in turn.
test "whatever fails, a batch is saved whole or not at all" {
  set_time_limit(5m)
  with_server(() => {
    Deliveries { ann, path, a, b, .. } = deliveries()
    keyed = ann.with_header("idempotency-key", "key")
    reply = simulate(() => bulk_fix(keyed, path, fix_loads))
    saved = revisions(ann, [a, b])
    expect saved == [2, 2] or (saved == [1, 1] and reply.end is not :status(200))
    expect bulk_fix(keyed, path, fix_loads).body == last_batch(2)
    expect revisions(ann, [a, b]) == [2, 2]
  })
}

test "a bulk dismissal takes off only the problem that it names" {
  with_server(() => {
    ann = sign_up("ann")
    jobs = new_table(ann, [text_column("who")])
    row = new_row(ann, jobs, `{"who":"Al Roe"}`)
    redesign(ann, jobs, [split_who])
    _ = patch_row(ann, row, 1, `{"first":"Alan"}`, layout: 2)
    _ = patch_row(ann, row, 1, `{"who":"Bo Roe"}`)
    redesign(ann, jobs, [delete_column("first")])
    _ = patch_row(ann, row, 3, `{"first":"Alan"}`, layout: 2)
    expect repair_lines(ann, jobs) == ["first column_deleted Alan", "first check_merge Alan"]

    merges = RepairRequest { column: 2, problem: :check_merge }
    expect bulk_dismiss(ann, jobs, merges).body == last_batch(1)
    expect repair_lines(ann, jobs) == ["first column_deleted Alan"]
    expect revisions(ann, [row]) == [5]
    expect ann.get("{row}?layout=2").json_at("values") == `{"first":"Alan","last":"Roe"}`

    exact = RepairRequest { column: 2, problem: :column_deleted, was: "Alan", typed_in: 2 }
    for other in [
      RepairRequest { ..exact, was: "alan" },
      RepairRequest { ..exact, typed_in: 1 },
      RepairRequest { ..exact, column: 99 },
    ] {
      expect bulk_dismiss(ann, jobs, other).body == last_batch(0)
    }

    expect bulk_dismiss(ann, jobs, exact).body == last_batch(1)
      and repair_lines(ann, jobs).is_empty()
  })
}

test "a bulk dismissal counts entries, gives their row one revision, and is the designer's" {
  with_server(() => {
    (ann, bo) = (sign_up("ann"), sign_up("bo"))
    (jobs, row, _) = merge_across_split(ann, "A B", al_and_roe, `{"who":"Bo Doe"}`)
    _ = patch_row(ann, row, 1, `{"who":"Cy Doe"}`)
    _ = add_person(ann, jobs, "bo")
    (route, merges) = ("{jobs}/repairs/dismiss", `{"column":3,"problem":"check_merge"}`)
    expect [bo, sign_up("cy"), anonymous()].map(other => other.post(route, merges).status())
      == [403, 404, 401]
    for wrong in [
      `{"column":3,"problem":"not_a_choice"}`,
      `{"column":3,"problem":"check_merge","was":null}`,
      `{"column":3,"problem":"check_merge","typed_in":null}`,
      `{"column":3}`,
      `{"problem":"check_merge"}`,
    ] {
      expect ann.post(route, wrong).status() == 400
    }

    keyed = ann.with_header("idempotency-key", "key")
    for _ in 0..2 { expect keyed.post(route, merges).body == last_batch(2) }
    expect repair_lines(ann, jobs) == ["last check_merge Roe"] and revisions(ann, [row]) == [5]
  })
}

// Ann's table and the paths of its four rows. Its load is in pounds (column 2) in layout 1, and in
// kilograms (3) in layout 2. Layout 3 shows it to one place.
data Weighings { ann: TestClient, path: Text, a: Text, b: Text, c: Text, d: Text }

fn weighings() -> Weighings {
  ann = sign_up("ann")
  path = new_table(ann, [text_column("driver"), load_in_pounds])
  (a, b) = (new_row(ann, path, `{"driver":"Al","load":1200}`), new_row(ann, path, `{"load":10}`))
  (c, d) = (new_row(ann, path, `{"load":"n/a"}`), new_row(ann, path, "\{}"))
  redesign(ann, path, [to_kilograms("load"), set_places("load", "1")])
  Weighings { ann, path, a, b, c, d }
}

test "setting places makes a layout in which the same column has them, and revises no row" {
  with_server(() => {
    Weighings { ann, path, a, b, c, d } = weighings()
    plain = `{"id":3,"name":"load","type":"number","unit":"kg"}`
    to_tenths = `{"id":3,"name":"load","type":"number","unit":"kg","places":1}`
    expect ann.get(path).json_at("columns.1") == to_tenths
    expect ann.get("{path}?layout=2").json_at("columns.1") == plain
    expect ann.get("{path}/changes").json_at("changes.1")
      == "\{\"layout\":3,\"op\":\"set_places\",\"from\":[{plain}],\"to\":[{to_tenths}]}"

    expect post_change(ann, path, 3, set_places("load", "1")).int_at("layout") == 4
    expect post_change(ann, path, 4, set_places("load", "0")).int_at("columns.1.places") == 0
    expect post_change(ann, path, 5, set_places("load", "null")).json_at("columns.1") == plain
    expect revisions(ann, [a, b, c, d]) == [1, 1, 1, 1]
  })
}

test "places are refused unless they're 0 to 6 or null, for a number column, from the designer" {
  with_server(() => {
    Weighings { ann, path, .. } = weighings()
    for places in ["7", "-1", "1.5", `"two"`, `"2"`, "true"] {
      expect post_change(ann, path, 3, set_places("load", places)).status() == 400
    }

    for wrong in [
      `{"op":"set_places","column":"load"}`,
      set_places("driver", "1"),
      set_places("driver", "null"),
      set_places("what", "1"),
    ] {
      expect post_change(ann, path, 3, wrong).status() == 400
    }

    bo = sign_up("bo")
    _ = add_person(ann, path, "bo")
    expect post_change(bo, path, 3, set_places("load", "2")).status() == 403
    expect ann.get(path).int_at("layout") == 3
  })
}

test "rows are rounded in a layout that has places, singly and in the list" {
  with_server(() => {
    Weighings { ann, path, a, b, c, d } = weighings()
    expect loads(ann, [a, b, c], 3) == ["544.3", "4.5", "n/a"]
    expect ann.get(c).json_at("flags") == `{"load":"not_a_number"}`
    expect ann.get(d).json_at("values.load") == "null"
    expect ann.get("{path}/rows").json_at("rows")
      == "[{[a, b, c, d].map(row => ann.get(row).body).join(",")}]"
    expect loads(ann, [a], 2) == ["544.310844"] and loads(ann, [a], 1) == ["1200"]
  })
}

test "a new row keeps its full number, which each setting of places rounds afresh" {
  with_server(() => {
    Weighings { ann, path, .. } = weighings()
    full: List<Text> = ["7", "0.25", "0.35", "9.96", "-0.04", "-1.26", "1.46", largest_number]
    replies = full.map(load => {
      post_row(ann, path, "\{\"load\":{if load == "7" { load } else { json.quote(load) }}}", 3)
    })

    expect replies.map(reply => reply.text_at("row.values.load"))
      == ["7.0", "0.2", "0.4", "10.0", "0.0", "-1.3", "1.5", "9223372036854.8"]
    expect replies.all(reply => reply.json_at("row.flags") == "\{}")
    added = replies.map(reply => Text("{path}/rows/{reply.text_at("row.id")}"))
    expect loads(ann, added, 2) == full

    redesign(ann, path, [set_places("load", "0")])
    expect loads(ann, added, 4) == ["7", "0", "0", "10", "0", "-1", "1", "9223372036855"]
  })
}

const largest_number = "9223372036854.775807"

test "sending back a rounded figure, however it's spelled, leaves the full number alone" {
  with_server(() => {
    Weighings { ann, path, a, .. } = weighings()
    for full in ["9.96", "-0.04", largest_number] {
      row = new_row(ann, path, "\{\"load\":\"{full}\"}", layout: 3)
      expect ann.patch(row, ann.get(row).body).int_at("row.revision") == 1
      expect loads(ann, [row], 2) == [full]
    }

    for figure in ["544.3", `" 544.30"`] {
      expect patch_row(ann, a, 1, "\{\"load\":{figure}}", layout: 3).int_at("row.revision") == 1
    }

    // Nor does a stale one undo a newer number.
    stale = ann.get(a).body
    _ = patch_row(ann, a, 1, `{"load":"600.04"}`, layout: 3)
    late = ann.patch(a, with_value(stale, "driver", "Bea"))
    expect late.json_at("row.values") == `{"driver":"Bea","load":"600.0"}`
    expect late.json_at("conflicts") == "[]"
    expect patch_row(ann, a, 3, `{"load":600}`, layout: 3).int_at("row.revision") == 3
    expect loads(ann, [a], 2) == ["600.04"]
  })
}

test "any other number is an edit, even if it rounds to the same figure" {
  with_server(() => {
    Weighings { ann, a, .. } = weighings()
    expect patch_row(ann, a, 1, `{"load":"544.31"}`, layout: 3).int_at("row.revision") == 2
    expect loads(ann, [a], 2) == ["544.31"]

    // This author saw no rounded figure.
    _ = patch_row(ann, a, 2, `{"load":"544.3"}`, layout: 2)
    expect loads(ann, [a], 2) == ["544.3"]
  })
}

test "a conflict gives the full number, even if the rounded figure hadn't changed" {
  with_server(() => {
    Weighings { ann, b, .. } = weighings()
    (theirs, figure) = each(("12.345", "12.3"), ("4.54", "4.5"))
    expect patch_row(ann, b, 1, "\{\"load\":\"{theirs}\"}", layout: 3).text_at("row.values.load")
      == figure
    expect loads(ann, [b], 2) == [theirs]
    late = patch_row(ann, b, 1, `{"load":20}`, layout: 3)
    expect late.text_at("row.values.load") == "20.0"
    expect late.text_at("conflicts.0.their_value") == theirs
    expect ann.get("{b}?revision=2").text_at("values.load") == figure
  })
}

test "a late edit and a fix in an earlier unit are rounded only where there are places" {
  with_server(() => {
    Weighings { ann, a, c, .. } = weighings()
    expect patch_row(ann, a, 1, `{"load":100}`).text_at("row.values.load") == "100"
    expect loads(ann, [a], 3) == ["45.4"]
    fixed = ann.post("{c}/fix", `{"column":3,"was":"n/a","value":1200,"value_in":2}`)
    expect fixed.text_at("row.values.load") == "544.3" and loads(ann, [c], 2) == ["544.310844"]
  })
}

test "a rename keeps a column's places, and a change of unit works from the full number" {
  with_server(() => {
    Weighings { ann, path, a, .. } = weighings()
    redesign(ann, path, [rename("load", "weight")])
    expect ann.get(a).text_at("values.weight") == "544.3"
    redesign(ann, path, [change_unit("weight", "g", multiply: "1000")])
    expect ann.get(a).text_at("values.weight") == "544310.844"
    expect ann.get(path).json_at("columns.1")
      == `{"id":4,"name":"weight","type":"number","unit":"g"}`
  })
}

test "a combination or a retype works from the full number, and leaves no places" {
  with_server(() => {
    Weighings { ann, path, a, .. } = weighings()
    (change, text) = each(
      (combine("driver", "load", "load"), "Al 544.310844"),
      (retype("load", text_column("load")), "544.310844"),
    )

    redesign(ann, path, [change])
    expect loads(ann, [a], 4) == [text] and not ann.get(path).contains("places")
  })
}

test "each layout keeps its own places, through a restart" {
  with_server(() => {
    Weighings { ann, path, b, .. } = weighings()
    redesign(ann, path, [set_places("load", "6"), set_places("load", "null")])
    row = new_row(ann, path, `{"load":7}`, layout: 5)
    for _ in 0..2 {
      expect loads(ann, [b, row], 3) == ["4.5", "7.0"]
      expect loads(ann, [b, row], 4) == ["4.535924", "7.000000"]
      expect loads(ann, [b, row], 5) == ["4.535924", "7"]
      kill()
      start([])
    }
  })
}

test "a flagged number isn't rounded, and an edit of it counts" {
  with_server(() => {
    Weighings { ann, path, .. } = weighings()
    row = new_row(ann, path, `{"load":"0.000001"}`)
    expect loads(ann, [row], 3) == ["0.000001"]
    expect ann.get(row).text_at("flags.load") == "out_of_range"
    expect patch_row(ann, row, 1, `{"load":"0.0"}`, layout: 3).json_at("row.flags") == "\{}"
  })
}

test "the repair list gives the full number of a column that has places" {
  with_server(() => {
    ann = sign_up("ann")
    jobs = new_table(ann, [text_column("cargo")])
    row = new_row(ann, jobs, `{"cargo":"1.21 salt"}`)
    redesign(ann, jobs, [
      split("cargo", number_column("load"), text_column("what")),
      set_places("load", "1"),
    ])

    // Each of these loads reads "1.2".
    _ = patch_row(ann, row, 1, `{"load":"1.22"}`, layout: 3)
    expect ann.get("{row}?layout=1").text_at("values.cargo") == "1.22 salt"
    _ = patch_row(ann, row, 1, `{"cargo":"1.23 salt"}`)
    redesign(ann, jobs, [delete_column("load")])
    _ = patch_row(ann, row, 3, `{"load":"1.24"}`, layout: 3)
    expect repair_lines(ann, jobs) == ["load column_deleted 1.24", "load check_merge 1.22"]
    expect ann.post("{row}/dismiss", `{"column":2,"was":"1.22"}`).status() == 200
  })
}

// A table that goes through a generated history. `design` is only for making up requests. `copies`
// has the rows as they were read or saved, and `waiting` each one's repairs that aren't flags.
type Life {
  ann: TestClient,
  path: Text,
  design: Design,
  copies: List<RowView> = [],
  waiting: Map<Text, List<Repair>> = Map(),
}

data RowPage is Json { rows: List<RowView> }

fn Life.rows(self, layout: Int) -> List<RowView> {
  json.decode<RowPage>(@ann.get("{@path}/rows?layout={layout}").body).rows
}

fn Life.repairs(self, limit: Int) -> List<Repair> {
  var listed = List<Repair>(), from = ""
  loop {
    page = json.decode<RepairPage>(@ann.get("{@path}/repairs?limit={limit}&from={from}").body)
    listed.extend(page.repairs)
    from = page.next else return listed
  }
}

fn Life.note(edit self, reply: Reply) {
  saved = json.decode<Saved>(reply.body)
  @waiting[saved.row.id] =
    saved.repairs.filter(repair => repair.problem is :column_deleted | :check_merge)
  @copies.push(saved.row)
}

fn Life.change_columns(edit self, edit rng: Rng) {
  layout = @design.layout(none)
  proposal = any_proposal(edit rng, layout.columns)
  status = post_change(@ann, @path, layout.number, json.encode(proposal)).status()
  @design.change(layout.number, proposal) catch _ {}
  expect status == if @design.current_number() > layout.number { 201 } else { 400 }
}

fn Life.add_row(edit self, edit rng: Rng) {
  layout = @design.layout(1 + rng.below(@design.current_number()))
  values = Map.of(layout.columns, column => (column.name, pick(edit rng, texts)))
  @note(post_row(@ann, @path, json.encode(values), layout.number))
}

fn Life.edit_late(edit self, edit rng: Rng) {
  var sent = pick(edit rng, @copies)
  sent.values[pick(edit rng, sent.values.keys())] = pick(edit rng, texts)
  @note(@ann.patch("{@path}/rows/{sent.id}", json.encode(sent)))
}

fn Life.repair(edit self, edit rng: Rng) {
  listed = @repairs(limit: 200)
  if listed.is_empty() { return }
  repair = pick(edit rng, listed)
  row = "{@path}/rows/{repair.row}"
  body = json.object().put("column", repair.column.id).put("was", repair.value)
  if repair.problem is :column_deleted | :check_merge {
    @note(@ann.post("{row}/dismiss", body.finish()))
    expect not @waiting[repair.row].has(repair)
  } else {
    @note(@ann.post("{row}/fix", body.put("value", pick(edit rng, texts)).finish()))
  }
}

// Rule 1. The list has the flags that the rows show, and what each row's last save left waiting.
fn Life.check_repairs(self, limit: Int) {
  // A column may have been renamed since that save.
  ever = @design.first_columns + @design.changes.flat_map(change => change.outputs())
  names = Map.of(ever, column => (column.id, column.name))
  var wanted = List<(Text, Text, cells.Problem, Text?)>()
  for row in @rows(@design.current_number()) {
    for name, problem in row.flags { wanted.push((row.id, name, problem, row.values[name])) }
    for late in @waiting[row.id] {
      wanted.push((row.id, names[late.column.id], late.problem, late.value))
    }
  }

  expect @repairs(limit).map(each => (each.row, each.column.name, each.problem, some(each.value)))
    == wanted
}

// Rules 3 and 5.
fn Life.check_copy(self, old_copy: RowView) {
  row = "{@path}/rows/{old_copy.id}"
  read_again = @ann.get("{row}?layout={old_copy.layout}&revision={old_copy.revision}")
  expect json.decode<RowView>(read_again.body) == old_copy

  before = @ann.get("{row}?layout={old_copy.layout}").body
  resaved = @ann.patch(row, read_again.body)
  expect resaved.json_at("row") == before and resaved.json_at("conflicts") == "[]"
}

test "through any history, copies resave harmlessly and the repair list is whole" (seed: u64) {
  set_time_limit(120s)
  with_server(() => {
    ann = sign_up("ann")
    first_columns = [NewColumn { name: "a" }, NewColumn { name: "b", kind: :number }]
    path = new_table(ann, first_columns.map(column => json.encode(column)))
    var rng = random.new(seed), life = Life { ann, path, design: Design(first_columns) }
    life.add_row(edit rng)
    for _ in 0..40 {
      match rng.below(10) {
        0..=4 => life.change_columns(edit rng)
        5 => life.add_row(edit rng)
        6 | 7 => life.edit_late(edit rng)
        8 => life.repair(edit rng)
        else => life.copies.extend(life.rows(1 + rng.below(life.design.current_number())))
      }

      life.check_repairs(limit: 1 + rng.below(3))
      life.check_copy(pick(edit rng, life.copies))
    }
  })
}

// Three people act at once: one splits a column, one edits late and one adds a row late.
fn act(client: TestClient, jobs: Str, row: Str, part: Int) -> Reply {
  keyed = client.with_header("idempotency-key", "key-{part}")
  match part {
    0 => post_change(keyed, jobs, 1, split_who)
    1 => patch_row(keyed, row, 1, `{"who":"Bea Doe"}`)
    else => post_row(keyed, jobs, `{"who":"Cher"}`)
  }
}

// This runs many times, with a crash, a power loss or a failing disk at each write in turn.
test "whatever fails, what's acknowledged is kept and a retry doesn't repeat it" {
  set_time_limit(5m)
  with_server(() => {
    ann = sign_up("ann")
    jobs = new_table(ann, who_and_load)
    row = new_row(ann, jobs, `{"who":"Al Roe"}`)
    replies = simulate(() => tasks.map_index(3, part => act(ann, jobs, row, part)))
    if replies[0].end is :status(201) { expect ann.get(jobs).int_at("layout") == 2 }
    if replies[1].end is :status(200) { expect ann.get(row).contains("Doe") }
    if replies[2].end is :status(201) { expect ann.get("{jobs}/rows").contains("Cher") }

    expect tasks.map_index(3, part => act(ann, jobs, row, part).status()) == [201, 200, 201]
    listed = ann.get("{jobs}/rows")
    expect listed.int_at("rows.size") == 2 and listed.int_at("rows.0.revision") == 2
    expect listed.json_at("rows.0.values") == `{"first":"Bea","last":"Doe","load":null}`
    expect ann.get("{row}?revision=1").text_at("values.last") == "Roe"
    expect ann.get("{jobs}/repairs").text_at("repairs.0.original") == "Cher"
  })
}

test "a retry after days offline doesn't add a row twice" {
  with_server(() => {
    ann = sign_up("ann")
    jobs = new_table(ann, who_and_load)
    keyed = ann.with_header("idempotency-key", "key")
    first = new_row(keyed, jobs, `{"who":"Al"}`)
    scenarios.wait(24h * 13)
    expect new_row(keyed, jobs, `{"who":"Al"}`) == first
  })
}

test "a retry doesn't show a row to someone who has been removed since" {
  with_server(() => {
    (ann, bo) = (sign_up("ann"), sign_up("bo").with_header("idempotency-key", "key"))
    jobs = new_table(ann, who_and_load)
    bo_id = add_person(ann, jobs, "bo").text_at("id")
    row = new_row(ann, jobs, `{"who":"Al Roe"}`)
    expect patch_row(bo, row, 1, `{"load":1}`).contains("Al Roe")
    _ = ann.delete("{jobs}/people/{bo_id}")
    expect not patch_row(bo, row, 1, `{"load":1}`).contains("Al Roe")
  })
}

const heavy_to_five = RepairRequest {
  column: 7,
  problem: :not_a_number,
  was: "heavy",
  typed_in: 2,
  value: `"5"`,
  value_in: 2,
}

const late_notes = RepairRequest { column: 3, problem: :column_deleted, was: "late", typed_in: 3 }

// Bo designs a table that Ann contributes to, and Cy used to contribute to hers.
test "nothing that an outsider is sent depends on what a table holds" {
  set_time_limit(5m)
  two_worlds.run(with_server, worlds => {
    (ann, bo, cy) = (sign_up("ann"), sign_up("bo"), sign_up("cy"))
    (jobs, bos_jobs) = (new_table(ann, who_and_load), new_table(bo, who_and_load))
    _ = add_person(bo, bos_jobs, "ann")
    cy_id = add_person(ann, jobs, "cy").text_at("id")
    row = new_row(cy, jobs, `{"who":"Al Roe"}`)
    _ = ann.delete("{jobs}/people/{cy_id}")
    _ = worlds.secretly(owner: ann, outsiders: [bo, cy, anonymous()], () => {
      redesign(ann, jobs, [split_who])
      _ = patch_row(ann, row, 1, `{"who":"Cher"}`)
      _ = new_table(ann, [text_column("plan")])
      post_row(ann, jobs, `{"load":"heavy"}`)
    })

    for outsider in [bo, cy, anonymous()] {
      _ = post_change(outsider, jobs, 1, split_who)
      _ = patch_row(outsider, row, 2, `{"who":"Cher"}`)
      _ = outsider.post("{row}/fix", `{"column":3,"was":"Cher","value":"Cher"}`)
      _ = outsider.post("{row}/dismiss", `{"column":3,"was":"Cher"}`)
      _ = bulk_fix(outsider, jobs, RepairRequest { ..heavy_to_five, column: 2 })
      _ = bulk_dismiss(outsider, jobs, late_notes)
    }

    _ = post_row(bo, bos_jobs, `{"load":"light"}`)
  })
}

// One team, with a table that has been through each route. The next two tests find the routes by
// themselves. For them to repeat a change, the columns that it names have to be there at the end,
// and it has to come after the contributor's last request.
fn set_up_team(name: Str) -> Customer {
  (designer, contributor, leaver) = (sign_up(name), sign_up("{name}2"), sign_up("{name}3"))
  jobs = new_table(designer, who_and_load + [text_column("note"), choice_column("rush", ["asap"])])
  _ = add_person(designer, jobs, contributor.name)
  leaver_id = add_person(designer, jobs, leaver.name).text_at("id")
  values =
    json.object().put("who", "{name}-alone").put("load", "heavy").put("note", "late").finish()
  row = new_row(contributor, jobs, values)
  _ = patch_row(contributor, row, 1, `{"rush":"asap"}`)
  redesign(designer, jobs, [
    split("who", text_column("who"), text_column("last")),
    to_kilograms("load"),
    delete_column("note"),
    add_column(text_column("note")),
    retype("rush", low_or_high, asap_is_high),
    add_column(number_column("fee", "EUR")),
    combine("fee", "last", "terms", "/"),
    combine("note", "terms", "note", "/"),
    add_column(text_column("terms")),
    rename("who", "who"),
  ])

  _ = new_row(designer, jobs, values)
  _ = patch_row(designer, row, 1, `{"who":"Al Roe","note":"later"}`)
  expect designer.post("{row}/fix", `{"column":7,"was":"heavy","value":"5","value_in":2}`).status()
    == 200
  expect bulk_fix(designer, jobs, heavy_to_five).body == last_batch(1)
  expect designer.post("{row}/dismiss", `{"column":3,"was":"later"}`).status() == 200
  expect bulk_dismiss(designer, jobs, late_notes).body == last_batch(1)
  Customer {
    people: [designer, contributor],
    refused: [
      (contributor, "POST DELETE /tables/:table_id/changes"),
      (contributor, "POST DELETE /tables/:table_id/people/*"),
      (contributor, "POST /tables/:table_id/repairs/*"),
    ],
    leavers: [(leaver, designer.new_request("DELETE", "{jobs}/people/{leaver_id}", ""))],
  }
}

test "each route keeps teams apart" {
  set_time_limit(5m)

  // A designer may add any member by name, including one who is in another team too. And she may
  // give a column any name, including one that another team uses.
  access_test.run(with_server, set_up_team, [
    :shared_input("POST /tables/:table_id/people", "name"),
    :shared_input("POST /tables/:table_id/changes", "name"),
  ])
}

test "no sequence of requests breaks a rule or gets a 500" (seed: request_search.Seed) {
  set_time_limit(5m)
  request_search.run(with_server, seed, set_up_team)
}
