// What the scripts share. Each is run in an empty folder, with the built program's path in PROGRAM
// and its address in URL.
import exec
import json { Json }
import settings
import web

pub fn start() -> exec.Child {
  program = settings.program("PROGRAM") else panic("PROGRAM isn't set")
  options = exec.Start { output: :pipe, error: :inherit, overrides: exec.any_environment() }
  :started(server) = exec.start(program, options) else panic("the server didn't start")
  if Exec.stream(server, :output)?.next() is none { panic("the server didn't start") }
  server
}

fn text_at(response: web.Response, name: Str) -> Text { json.parse(response.body).at(name).text() }

pub fn post(api: web.Client, path: Url, body: Text) -> web.Response { api.post(path, :json(body)) }

pub fn sign_up() -> web.Client {
  url = settings.url("URL") else panic("URL isn't set")
  var api = web.Client { site: web.site(url) }
  joined = post(api, "/join", `{"name":"ann","password":"a long password"}`)
  api.auth = web.bearer_from_secret(text_at(joined, "token"), url)
  api
}

pub data Column { name: Text, kind: Text = "text", unit: Text? = none, choices: List<Text>? = none }
pub Column is Json { kind as "type" }

// Returns the table's id.
pub fn new_table(api: web.Client, columns: List<Column>) -> Text {
  body = json.object().put("name", "jobs").put("columns", columns)
  text_at(post(api, "/tables", body.finish()), "id")
}

// Makes a new layout from `layout`.
pub fn change(api: web.Client, table_id: Str, layout: Int, take wanted: json.Writer) {
  body = json.object().put("layout", layout).object("change", wanted)
  _ = post(api, "/tables/{table_id}/changes", body.finish())
}

// Starts a change of the named column, which the caller adds its other fields to.
pub fn op(name: Str, column: Str) -> json.Writer {
  json.object().put("op", name).put("column", column)
}

// Retypes the column that has the same name as `to`.
pub fn retype(to: Column, mapping: Map<Text, Text> = Map()) -> json.Writer {
  op("retype", to.name).put("to", to).put("mapping", mapping)
}

pub data Row is Json { id: Text, layout: Int, revision: Int, values: Map<Text, Text> }
pub data RowPage is Json { rows: List<Row>, next: Text? }
data Saved is Json { row: Row }

// Adds a row in the first layout, with a value for every column.
pub fn add_row(api: web.Client, table_id: Str, values: Map<Text, Text>) -> Row {
  body = json.object().put("layout", 1).put("values", values)
  api.post_json<Saved>("/tables/{table_id}/rows", body.finish()).row
}

pub fn save(api: web.Client, table_id: Str, row: Row) -> Row {
  request = web.Request { method: "PATCH", body: :json(json.encode(row)) }
  json.decode<Saved>(api.request("/tables/{table_id}/rows/{row.id}", request).body).row
}

pub data Batch is Json { done: Int, next: Text? }

// Repeats a bulk fix or dismissal to the end, and returns each batch's `done`.
pub fn repair_all(
  api: web.Client,
  table_id: Str,
  action: Str,
  body: Str,
  from: Str = "",
) -> List<Int> {
  var counts = List<Int>(), cursor = Text(from)
  loop {
    batch = api.post_json<Batch>("/tables/{table_id}/repairs/{action}?from={cursor}", Text(body))
    counts.push(batch.done)
    cursor = batch.next else return counts
  }
}
