// What the scenes in this folder share. Each scene runs the real server on a simulated network,
// disk and clock.
import json { Json }
import server/scenarios { Reply, TestClient, anonymous, as_user }
import ../cells { Problem }
import ../main
import ../parts { CutAt }
import ../repairs { Repair }
import ../row_views { RowView }
import ../summaries { Summary }

pub fn with_server(scene: fn()) { scenarios.run(main.main, scene) }

// People

pub fn post_login(client: TestClient, path: Str, name: Str) -> Reply {
  client.post(path, "name={name}&password={name}+password", :form)
}

pub fn sign_up(name: Str) -> TestClient {
  as_user(name).with_login(post_login(anonymous(), "/join", name))
}

pub fn add_person(designer: TestClient, path: Str, name: Str) -> Reply {
  designer.post("{path}/people", json.object().put("name", name).finish())
}

// Tables. A column, like a change below, is the JSON that a client would send. It's written here,
// and not by the server's own types, so that the scenes notice if its format changes.

pub fn text_column(name: Str) -> Text { json.object().put("name", name).finish() }

pub fn number_column(name: Str, unit: Str? = none) -> Text {
  column = json.object().put("name", name).put("type", "number")
  if unit is some(it) { column.put("unit", it).finish() } else { column.finish() }
}

pub fn choice_column(name: Str, choices: [Text]) -> Text {
  json.object().put("name", name).put("type", "choice").texts("choices", choices).finish()
}

pub const load_in_pounds = number_column("load", "lb")
pub const who_and_load: List<Text> = [text_column("who"), load_in_pounds]
pub const low_or_high = choice_column("rush", ["Low", "High"])

pub fn post_table(designer: TestClient, columns: [Text]) -> Reply {
  body = json.object().put("name", "{designer.name}'s jobs").raw_list("columns", columns)
  designer.post("/tables", body.finish())
}

// Returns the table's path.
pub fn new_table(designer: TestClient, columns: [Text]) -> Text {
  "/tables/{post_table(designer, columns).text_at("id")}"
}

// Column changes

fn change_to(name: Str, op: Str) -> json.Writer { json.object().put("op", op).put("column", name) }

pub fn add_column(column: Str) -> Text {
  json.object().put("op", "add").raw("column", column).finish()
}

pub fn delete_column(name: Str) -> Text { change_to(name, "delete").finish() }
pub fn rename(name: Str, to: Str) -> Text { change_to(name, "rename").put("to", to).finish() }

// `mapping` is JSON, as are `multiply` and `places` below.
pub fn retype(name: Str, to: Str, mapping: Str? = none) -> Text {
  change = change_to(name, "retype").raw("to", to)
  if mapping is some(it) { change.raw("mapping", it).finish() } else { change.finish() }
}

pub fn change_unit(name: Str, unit: Str, multiply: Str) -> Text {
  change_to(name, "change_unit").put("unit", unit).raw("multiply", multiply).finish()
}

pub fn to_kilograms(name: Str) -> Text { change_unit(name, "kg", multiply: "0.45359237") }

pub fn set_places(name: Str, places: Str) -> Text {
  change_to(name, "set_places").raw("places", places).finish()
}

pub fn split(name: Str, left: Str, right: Str, separator: Str = " ", at: CutAt? = none) -> Text {
  change = change_to(name, "split").put("separator", separator).raw_list("into", [left, right])
  if at is some(it) { change.put("at", it.name).finish() } else { change.finish() }
}

pub fn combine(left: Str, right: Str, into: Str, separator: Str = " ") -> Text {
  change = json.object().put("op", "combine").texts("columns", [left, right])
  change.put("into", into).put("separator", separator).finish()
}

pub const asap_is_high = `{"asap":"High"}`
pub const split_who = split("who", text_column("first"), text_column("last"))
pub const split_cargo = split("cargo", load_in_pounds, text_column("goods"))
pub const combine_cargo = combine("load", "goods", "cargo")

pub fn post_change(client: TestClient, path: Str, layout: Int, change: Str) -> Reply {
  client.post("{path}/changes", "\{\"layout\":{layout},\"change\":{change}}")
}

// Makes each change in turn, starting from the current layout.
pub fn redesign(designer: TestClient, path: Str, wanted: [Str]) {
  for change in wanted {
    layout = designer.get(path).int_at("layout")
    expect post_change(designer, path, layout, change).status() == 201
  }
}

// Rows

pub fn post_row(client: TestClient, path: Str, values: Str, layout: Int = 1) -> Reply {
  client.post("{path}/rows", "\{\"layout\":{layout},\"values\":{values}}")
}

// Returns the row's path.
pub fn new_row(client: TestClient, path: Str, values: Str, layout: Int = 1) -> Text {
  "{path}/rows/{post_row(client, path, values, layout).text_at("row.id")}"
}

pub fn patch_row(
  client: TestClient,
  row: Str,
  revision: Int,
  values: Str,
  layout: Int = 1,
) -> Reply {
  client.patch(row, "\{\"layout\":{layout},\"revision\":{revision},\"values\":{values}}")
}

// Edits one value in a row that `GET` returned.
pub fn with_value(row_body: Str, column: Str, text: Str) -> Text {
  var row = json.decode<RowView>(row_body)
  row.values[column] = text
  json.encode(row)
}

pub fn revisions(client: TestClient, rows: [Text]) -> List<Int> {
  rows.map(row => client.get(row).int_at("revision"))
}

pub fn loads(client: TestClient, rows: [Text], layout: Int) -> List<Text> {
  rows.map(row => client.get("{row}?layout={layout}").text_at("values.load"))
}

// Repairs

// A fix or a dismissal, single or bulk. `value` is JSON, and a field that's none is left out.
pub data RepairRequest {
  column: Int,
  problem: Problem? = none,
  was: Text? = none,
  typed_in: Int? = none,
  value: Text? = none,
  value_in: Int? = none,
}

pub fn RepairRequest.body(self) -> Text {
  var body = json.object().put("column", @column)
  if @problem is some(it) { body = body.put("problem", it.name) }
  if @was is some(it) { body = body.put("was", it) }
  if @typed_in is some(it) { body = body.put("typed_in", it) }
  if @value is some(it) { body = body.raw("value", it) }
  if @value_in is some(it) { body = body.put("value_in", it) }
  body.finish()
}

pub fn single_fix(client: TestClient, row: Str, fix: RepairRequest) -> Reply {
  client.post("{row}/fix", fix.body())
}

pub fn bulk_fix(client: TestClient, path: Str, fix: RepairRequest) -> Reply {
  client.post("{path}/repairs/fix", fix.body())
}

pub fn bulk_dismiss(client: TestClient, path: Str, dismissal: RepairRequest) -> Reply {
  client.post("{path}/repairs/dismiss", dismissal.body())
}

pub data RepairPage is Json { repairs: List<Repair>, next: Text? }

// The repair list, as each entry's column, problem and value.
pub fn repair_lines(client: TestClient, path: Str) -> List<Text> {
  json.decode<RepairPage>(client.get("{path}/repairs").body).repairs
    .map(each => "{each.column.name} {each.problem.name} {each.value}")
}

// Each group's column id, value, the id that it was typed in, and its count.
pub fn group_lines(client: TestClient, path: Str) -> List<Text> {
  json.decode<Summary>(client.get("{path}/repairs/summary").body).groups
    .map(each => "{each.column.id} {each.value} {each.typed_in.id} x{each.count}")
}

pub fn last_batch(done: Int) -> Text { "\{\"done\":{done},\"next\":null}" }

// Tables that several subjects start from

// Ann's table, to which Bo contributes, and the paths of its four rows. Its load went from pounds
// (column 2) to kilograms (4), and its rush from text (3) to choices (5).
pub data Deliveries {
  ann: TestClient,
  bo: TestClient,
  path: Text,
  a: Text,
  b: Text,
  c: Text,
  d: Text,
}

pub fn deliveries() -> Deliveries {
  (ann, bo) = (sign_up("ann"), sign_up("bo"))
  path = new_table(ann, [text_column("driver"), load_in_pounds, text_column("rush")])
  _ = add_person(ann, path, "bo")
  misfits = `{"load":"1,200","rush":"asap"}`
  (a, b) = (new_row(ann, path, misfits), new_row(ann, path, misfits))
  c = new_row(ann, path, `{"load":"10","rush":"ASAP"}`)
  redesign(ann, path, [to_kilograms("load"), retype("rush", low_or_high)])
  d = new_row(ann, path, misfits, layout: 3)
  Deliveries { ann, bo, path, a, b, c, d }
}

// Fixes the loads of the deliveries' rows `a` and `b`.
pub const fix_loads = RepairRequest {
  column: 4,
  problem: :not_a_number,
  was: "1,200",
  typed_in: 2,
  value: "1200",
  value_in: 2,
}

pub const al_and_roe = `{"first":"Al","last":"Roe"}`

// Adds a row with this `who` and splits that column. Then it sets `mine` in today's layout, and
// sends `late` from the first layout and revision. Returns the table, the row and the last reply.
pub fn merge_across_split(ann: TestClient, who: Str, mine: Str, late: Str) -> (Text, Text, Reply) {
  jobs = new_table(ann, [text_column("who"), text_column("note")])
  row = new_row(ann, jobs, json.object().put("who", who).put("note", "x").finish())
  redesign(ann, jobs, [split_who])
  expect patch_row(ann, row, 1, mine, layout: 2).status() == 200
  reply = patch_row(ann, row, 1, late)
  (jobs, row, reply)
}
