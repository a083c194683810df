// What the scenes in this folder share. Each scene runs the real server on a simulated network,
// disk and clock.
import json { Json }
import server/scenarios { Reply, TestClient, anonymous, as_user }
import ../main
import ../repairs { Repair }
import ../summaries { Summary }

pub fn with_server(scene: fn()) { scenarios.run(main.main, scene) }

// People

pub fn post_login(client: TestClient, path: Str, name: Str) -> Reply {
  client.post(path, "name={name}&password={name}+password", :form)
}

pub fn sign_up(name: Str) -> TestClient {
  as_user(name).with_login(post_login(anonymous(), "/join", name))
}

pub fn add_person(designer: TestClient, path: Str, name: Str) -> Reply {
  designer.post("{path}/people", json.object().put("name", name).finish())
}

// Tables

pub const who_and_load = `{"name":"who"},{"name":"load","type":"number","unit":"lb"}`

pub fn post_table(designer: TestClient, columns: Str) -> Reply {
  designer.post("/tables", "\{\"name\":\"{designer.name}'s jobs\",\"columns\":[{columns}]}")
}

// Returns the table's path.
pub fn new_table(designer: TestClient, columns: Str) -> Text {
  "/tables/{post_table(designer, columns).text_at("id")}"
}

// Column changes

pub fn post_change(client: TestClient, path: Str, layout: Int, change: Str) -> Reply {
  client.post("{path}/changes", "\{\"layout\":{layout},\"change\":{change}}")
}

// Makes each change in turn, starting from the current layout.
pub fn redesign(designer: TestClient, path: Str, wanted: [Str]) {
  for change in wanted {
    layout = designer.get(path).int_at("layout")
    expect post_change(designer, path, layout, change).status() == 201
  }
}

pub const load_to_kilograms =
  `{"op":"change_unit","column":"load","unit":"kg","multiply":0.45359237}`

pub fn load_to_places(places: Str) -> Text {
  "\{\"op\":\"set_places\",\"column\":\"load\",\"places\":{places}}"
}

pub const load_to_number =
  `{"op":"retype","column":"load","to":{"name":"load","type":"number","unit":"lb"}}`

pub const rush_to_choices = `{"op":"retype","column":"rush","to":{"name":"rush","type":"choice","choices":["Low","High"]},"mapping":{"asap":"High"}}`

pub const rush_to_low_or_high =
  `{"op":"retype","column":"rush","to":{"name":"rush","type":"choice","choices":["Low","High"]}}`

pub const as_text = `"type":"text"`

pub const as_pounds = `"type":"number","unit":"lb"`

pub const as_kilograms = `"type":"number","unit":"kg"`

pub fn retype_to(column: Str, kind: Str) -> Text {
  "\{\"op\":\"retype\",\"column\":\"{column}\",\"to\":\{\"name\":\"{column}\",{kind}}}"
}

pub const split_who =
  `{"op":"split","column":"who","separator":" ","into":[{"name":"first"},{"name":"last"}]}`

pub const split_last =
  `{"op":"split","column":"last","separator":" ","into":[{"name":"middle"},{"name":"last"}]}`

pub const combine_name = `{"op":"combine","columns":["first","last"],"into":"name","separator":" "}`

pub const split_cargo = `{"op":"split","column":"cargo","separator":" ","into":[{"name":"load","type":"number","unit":"lb"},{"name":"goods"}]}`

pub const combine_cargo =
  `{"op":"combine","columns":["load","goods"],"into":"cargo","separator":" "}`

// Rows

pub fn post_row(client: TestClient, path: Str, values: Str, layout: Int = 1) -> Reply {
  client.post("{path}/rows", "\{\"layout\":{layout},\"values\":{values}}")
}

// Returns the row's path.
pub fn new_row(client: TestClient, path: Str, values: Str, layout: Int = 1) -> Text {
  "{path}/rows/{post_row(client, path, values, layout).text_at("row.id")}"
}

pub fn patch_row(
  client: TestClient,
  row: Str,
  revision: Int,
  values: Str,
  layout: Int = 1,
) -> Reply {
  client.patch(row, "\{\"layout\":{layout},\"revision\":{revision},\"values\":{values}}")
}

pub fn revisions(client: TestClient, rows: [Text]) -> List<Int> {
  rows.map(row => client.get(row).int_at("revision"))
}

pub fn loads(client: TestClient, rows: [Text], layout: Int) -> List<Text> {
  rows.map(row => client.get("{row}?layout={layout}").text_at("values.load"))
}

// Repairs

pub data RepairPage is Json { repairs: List<Repair>, next: Text? }

// The repair list, as each entry's column, problem and value.
pub fn repair_lines(client: TestClient, path: Str) -> List<Text> {
  json.decode<RepairPage>(client.get("{path}/repairs").body).repairs
    .map(each => "{each.column.name} {each.problem.name} {each.value}")
}

// Each group's column id, value, the id that it was typed in, and its count.
pub fn group_lines(client: TestClient, path: Str) -> List<Text> {
  json.decode<Summary>(client.get("{path}/repairs/summary").body).groups
    .map(each => "{each.column.id} {each.value} {each.typed_in.id} x{each.count}")
}

pub fn last_batch(done: Int) -> Text { "\{\"done\":{done},\"next\":null}" }

// Tables that several subjects start from

// Ann's table, to which Bo contributes, and the paths of its four rows. Its load went from pounds
// (column 2) to kilograms (4), and its rush from text (3) to choices (5).
pub data Deliveries {
  ann: TestClient,
  bo: TestClient,
  path: Text,
  a: Text,
  b: Text,
  c: Text,
  d: Text,
}

pub fn deliveries() -> Deliveries {
  (ann, bo) = (sign_up("ann"), sign_up("bo"))
  path = new_table(ann, who_and_load.replace("who", "driver") + `,{"name":"rush"}`)
  _ = add_person(ann, path, "bo")
  misfits = `{"load":"1,200","rush":"asap"}`
  (a, b) = (new_row(ann, path, misfits), new_row(ann, path, misfits))
  c = new_row(ann, path, `{"load":"10","rush":"ASAP"}`)
  redesign(ann, path, [load_to_kilograms, rush_to_low_or_high])
  d = new_row(ann, path, misfits, layout: 3)
  Deliveries { ann, bo, path, a, b, c, d }
}

pub const fix_loads =
  `{"column":4,"problem":"not_a_number","was":"1,200","typed_in":2,"value":1200,"value_in":2}`

pub const al_and_roe = `{"first":"Al","last":"Roe"}`

// Adds a row with this `who` and splits that column. Then it sets `mine` in today's layout, and
// sends `late` from the first layout and revision. Returns the table, the row and the last reply.
pub fn merge_across_split(ann: TestClient, who: Str, mine: Str, late: Str) -> (Text, Text, Reply) {
  jobs = new_table(ann, `{"name":"who"},{"name":"note"}`)
  row = new_row(ann, jobs, json.object().put("who", who).put("note", "x").finish())
  redesign(ann, jobs, [split_who])
  expect patch_row(ann, row, 1, mine, layout: 2).status() == 200
  reply = patch_row(ann, row, 1, late)
  (jobs, row, reply)
}
