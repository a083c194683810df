// These tests run the real server on a simulated network, disk and clock.
import json { Json }
import random { Rng }
import tasks
import server/access_test { Customer }
import server/request_search
import server/scenarios { Reply, TestClient, anonymous }
import server/two_worlds
import ./cells
import ./columns { NewColumn }
import ./design { Design }
import ./repairs { Repair }
import ./row_routes { RowView, Saved }
import ./samples { any_proposal, pick, texts }
import ./scenes/helpers {
  add_column, add_person, asap_is_high, bulk_dismiss, bulk_fix, choice_column, combine,
  delete_column, Deliveries, deliveries, fix_loads, last_batch, low_or_high, new_row, new_table,
  number_column, patch_row, post_change, post_row, redesign, rename, RepairPage, RepairRequest,
  retype, revisions, sign_up, split, split_who, text_column, to_kilograms, who_and_load,
  with_server,
}

with scenarios

test "a bulk fix's retry gets the first reply, even once its column is gone" {
  with_server(() => {
    Deliveries { ann, path, .. } = deliveries()
    keyed = ann.with_header("idempotency-key", "key")
    expect bulk_fix(keyed, path, fix_loads).body == last_batch(2)
    redesign(ann, path, [delete_column("load")])
    expect bulk_fix(keyed, path, fix_loads).body == last_batch(2)
  })
}

// This runs many times, with a crash, a power loss or a failing disk at each write in turn.
test "whatever fails, a batch is saved whole or not at all" {
  set_time_limit(5m)
  with_server(() => {
    Deliveries { ann, path, a, b, .. } = deliveries()
    keyed = ann.with_header("idempotency-key", "key")
    reply = simulate(() => bulk_fix(keyed, path, fix_loads))
    saved = revisions(ann, [a, b])
    expect saved == [2, 2] or (saved == [1, 1] and reply.end is not :status(200))
    expect bulk_fix(keyed, path, fix_loads).body == last_batch(2)
    expect revisions(ann, [a, b]) == [2, 2]
  })
}

// A table that goes through a generated history. `design` is only for making up requests. `copies`
// has the rows as they were read or saved, and `waiting` each one's repairs that aren't flags.
type Life {
  ann: TestClient,
  path: Text,
  design: Design,
  copies: List<RowView> = [],
  waiting: Map<Text, List<Repair>> = Map(),
}

data RowPage is Json { rows: List<RowView> }

fn Life.rows(self, layout: Int) -> List<RowView> {
  json.decode<RowPage>(@ann.get("{@path}/rows?layout={layout}").body).rows
}

fn Life.repairs(self, limit: Int) -> List<Repair> {
  var listed = List<Repair>(), from = ""
  loop {
    page = json.decode<RepairPage>(@ann.get("{@path}/repairs?limit={limit}&from={from}").body)
    listed.extend(page.repairs)
    from = page.next else return listed
  }
}

fn Life.note(edit self, reply: Reply) {
  saved = json.decode<Saved>(reply.body)
  @waiting[saved.row.id] =
    saved.repairs.filter(repair => repair.problem is :column_deleted | :check_merge)
  @copies.push(saved.row)
}

fn Life.change_columns(edit self, edit rng: Rng) {
  layout = @design.layout(none)
  proposal = any_proposal(edit rng, layout.columns)
  status = post_change(@ann, @path, layout.number, json.encode(proposal)).status()
  @design.change(layout.number, proposal) catch _ {}
  expect status == if @design.current_number() > layout.number { 201 } else { 400 }
}

fn Life.add_row(edit self, edit rng: Rng) {
  layout = @design.layout(1 + rng.below(@design.current_number()))
  values = Map.of(layout.columns, column => (column.name, pick(edit rng, texts)))
  @note(post_row(@ann, @path, json.encode(values), layout.number))
}

fn Life.edit_late(edit self, edit rng: Rng) {
  var sent = pick(edit rng, @copies)
  sent.values[pick(edit rng, sent.values.keys())] = pick(edit rng, texts)
  @note(@ann.patch("{@path}/rows/{sent.id}", json.encode(sent)))
}

fn Life.repair(edit self, edit rng: Rng) {
  listed = @repairs(limit: 200)
  if listed.is_empty() { return }
  repair = pick(edit rng, listed)
  row = "{@path}/rows/{repair.row}"
  body = json.object().put("column", repair.column.id).put("was", repair.value)
  if repair.problem is :column_deleted | :check_merge {
    @note(@ann.post("{row}/dismiss", body.finish()))
    expect not @waiting[repair.row].has(repair)
  } else {
    @note(@ann.post("{row}/fix", body.put("value", pick(edit rng, texts)).finish()))
  }
}

// Rule 1. The list has the flags that the rows show, and what each row's last save left waiting.
fn Life.check_repairs(self, limit: Int) {
  // A column may have been renamed since that save.
  ever = @design.first_columns + @design.changes.flat_map(change => change.outputs())
  names = Map.of(ever, column => (column.id, column.name))
  var wanted = List<(Text, Text, cells.Problem, Text?)>()
  for row in @rows(@design.current_number()) {
    for name, problem in row.flags { wanted.push((row.id, name, problem, row.values[name])) }
    for late in @waiting[row.id] {
      wanted.push((row.id, names[late.column.id], late.problem, late.value))
    }
  }

  expect @repairs(limit).map(each => (each.row, each.column.name, each.problem, some(each.value)))
    == wanted
}

// Rules 3 and 5.
fn Life.check_copy(self, old_copy: RowView) {
  row = "{@path}/rows/{old_copy.id}"
  read_again = @ann.get("{row}?layout={old_copy.layout}&revision={old_copy.revision}")
  expect json.decode<RowView>(read_again.body) == old_copy

  before = @ann.get("{row}?layout={old_copy.layout}").body
  resaved = @ann.patch(row, read_again.body)
  expect resaved.json_at("row") == before and resaved.json_at("conflicts") == "[]"
}

test "through any history, copies resave harmlessly and the repair list is whole" (seed: u64) {
  set_time_limit(120s)
  with_server(() => {
    ann = sign_up("ann")
    first_columns = [NewColumn { name: "a" }, NewColumn { name: "b", kind: :number }]
    path = new_table(ann, first_columns.map(column => json.encode(column)))
    var rng = random.new(seed), life = Life { ann, path, design: Design(first_columns) }
    life.add_row(edit rng)
    for _ in 0..40 {
      match rng.below(10) {
        0..=4 => life.change_columns(edit rng)
        5 => life.add_row(edit rng)
        6 | 7 => life.edit_late(edit rng)
        8 => life.repair(edit rng)
        else => life.copies.extend(life.rows(1 + rng.below(life.design.current_number())))
      }

      life.check_repairs(limit: 1 + rng.below(3))
      life.check_copy(pick(edit rng, life.copies))
    }
  })
}

// Three people act at once: one splits a column, one edits late and one adds a row late.
fn act(client: TestClient, jobs: Str, row: Str, part: Int) -> Reply {
  keyed = client.with_header("idempotency-key", "key-{part}")
  match part {
    0 => post_change(keyed, jobs, 1, split_who)
    1 => patch_row(keyed, row, 1, `{"who":"Bea Doe"}`)
    else => post_row(keyed, jobs, `{"who":"Cher"}`)
  }
}

// This runs many times, with a crash, a power loss or a failing disk at each write in turn.
test "whatever fails, what's acknowledged is kept and a retry doesn't repeat it" {
  set_time_limit(5m)
  with_server(() => {
    ann = sign_up("ann")
    jobs = new_table(ann, who_and_load)
    row = new_row(ann, jobs, `{"who":"Al Roe"}`)
    replies = simulate(() => tasks.map_index(3, part => act(ann, jobs, row, part)))
    if replies[0].end is :status(201) { expect ann.get(jobs).int_at("layout") == 2 }
    if replies[1].end is :status(200) { expect ann.get(row).contains("Doe") }
    if replies[2].end is :status(201) { expect ann.get("{jobs}/rows").contains("Cher") }

    expect tasks.map_index(3, part => act(ann, jobs, row, part).status()) == [201, 200, 201]
    listed = ann.get("{jobs}/rows")
    expect listed.int_at("rows.size") == 2 and listed.int_at("rows.0.revision") == 2
    expect listed.json_at("rows.0.values") == `{"first":"Bea","last":"Doe","load":null}`
    expect ann.get("{row}?revision=1").text_at("values.last") == "Roe"
    expect ann.get("{jobs}/repairs").text_at("repairs.0.original") == "Cher"
  })
}

test "a retry after days offline doesn't add a row twice" {
  with_server(() => {
    ann = sign_up("ann")
    jobs = new_table(ann, who_and_load)
    keyed = ann.with_header("idempotency-key", "key")
    first = new_row(keyed, jobs, `{"who":"Al"}`)
    scenarios.wait(24h * 13)
    expect new_row(keyed, jobs, `{"who":"Al"}`) == first
  })
}

test "a retry doesn't show a row to someone who has been removed since" {
  with_server(() => {
    (ann, bo) = (sign_up("ann"), sign_up("bo").with_header("idempotency-key", "key"))
    jobs = new_table(ann, who_and_load)
    bo_id = add_person(ann, jobs, "bo").text_at("id")
    row = new_row(ann, jobs, `{"who":"Al Roe"}`)
    expect patch_row(bo, row, 1, `{"load":1}`).contains("Al Roe")
    _ = ann.delete("{jobs}/people/{bo_id}")
    expect not patch_row(bo, row, 1, `{"load":1}`).contains("Al Roe")
  })
}

const heavy_to_five = RepairRequest {
  column: 7,
  problem: :not_a_number,
  was: "heavy",
  typed_in: 2,
  value: `"5"`,
  value_in: 2,
}

const late_notes = RepairRequest { column: 3, problem: :column_deleted, was: "late", typed_in: 3 }

// Bo designs a table that Ann contributes to, and Cy used to contribute to hers.
test "nothing that an outsider is sent depends on what a table holds" {
  set_time_limit(5m)
  two_worlds.run(with_server, worlds => {
    (ann, bo, cy) = (sign_up("ann"), sign_up("bo"), sign_up("cy"))
    (jobs, bos_jobs) = (new_table(ann, who_and_load), new_table(bo, who_and_load))
    _ = add_person(bo, bos_jobs, "ann")
    cy_id = add_person(ann, jobs, "cy").text_at("id")
    row = new_row(cy, jobs, `{"who":"Al Roe"}`)
    _ = ann.delete("{jobs}/people/{cy_id}")
    _ = worlds.secretly(owner: ann, outsiders: [bo, cy, anonymous()], () => {
      redesign(ann, jobs, [split_who])
      _ = patch_row(ann, row, 1, `{"who":"Cher"}`)
      _ = new_table(ann, [text_column("plan")])
      post_row(ann, jobs, `{"load":"heavy"}`)
    })

    for outsider in [bo, cy, anonymous()] {
      _ = post_change(outsider, jobs, 1, split_who)
      _ = patch_row(outsider, row, 2, `{"who":"Cher"}`)
      _ = outsider.post("{row}/fix", `{"column":3,"was":"Cher","value":"Cher"}`)
      _ = outsider.post("{row}/dismiss", `{"column":3,"was":"Cher"}`)
      _ = bulk_fix(outsider, jobs, RepairRequest { ..heavy_to_five, column: 2 })
      _ = bulk_dismiss(outsider, jobs, late_notes)
    }

    _ = post_row(bo, bos_jobs, `{"load":"light"}`)
  })
}

// One team, with a table that has been through each route. The next two tests find the routes by
// themselves. For them to repeat a change, the columns that it names have to be there at the end,
// and it has to come after the contributor's last request.
fn set_up_team(name: Str) -> Customer {
  (designer, contributor, leaver) = (sign_up(name), sign_up("{name}2"), sign_up("{name}3"))
  jobs = new_table(designer, who_and_load + [text_column("note"), choice_column("rush", ["asap"])])
  _ = add_person(designer, jobs, contributor.name)
  leaver_id = add_person(designer, jobs, leaver.name).text_at("id")
  values =
    json.object().put("who", "{name}-alone").put("load", "heavy").put("note", "late").finish()
  row = new_row(contributor, jobs, values)
  _ = patch_row(contributor, row, 1, `{"rush":"asap"}`)
  redesign(designer, jobs, [
    split("who", text_column("who"), text_column("last")),
    to_kilograms("load"),
    delete_column("note"),
    add_column(text_column("note")),
    retype("rush", low_or_high, asap_is_high),
    add_column(number_column("fee", "EUR")),
    combine("fee", "last", "terms", "/"),
    combine("note", "terms", "note", "/"),
    add_column(text_column("terms")),
    rename("who", "who"),
  ])

  _ = new_row(designer, jobs, values)
  _ = patch_row(designer, row, 1, `{"who":"Al Roe","note":"later"}`)
  expect designer.post("{row}/fix", `{"column":7,"was":"heavy","value":"5","value_in":2}`).status()
    == 200
  expect bulk_fix(designer, jobs, heavy_to_five).body == last_batch(1)
  expect designer.post("{row}/dismiss", `{"column":3,"was":"later"}`).status() == 200
  expect bulk_dismiss(designer, jobs, late_notes).body == last_batch(1)
  Customer {
    people: [designer, contributor],
    refused: [
      (contributor, "POST DELETE /tables/:table_id/changes"),
      (contributor, "POST DELETE /tables/:table_id/people/*"),
      (contributor, "POST /tables/:table_id/repairs/*"),
    ],
    leavers: [(leaver, designer.new_request("DELETE", "{jobs}/people/{leaver_id}", ""))],
  }
}

test "each route keeps teams apart" {
  set_time_limit(5m)

  // A designer may add any member by name, including one who is in another team too. And she may
  // give a column any name, including one that another team uses.
  access_test.run(with_server, set_up_team, [
    :shared_input("POST /tables/:table_id/people", "name"),
    :shared_input("POST /tables/:table_id/changes", "name"),
  ])
}

test "no sequence of requests breaks a rule or gets a 500" (seed: request_search.Seed) {
  set_time_limit(5m)
  request_search.run(with_server, seed, set_up_team)
}
