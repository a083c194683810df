// Runs the built server on the widest table with the longest history, with every value full, and
// kills it along the way.
import exec
import json { Json }
import web
import ./serving {
  add_row, change, Column, new_table, op, post, repair_all, retype, Row, RowPage, save, sign_up,
  start,
}

const column_count = 100
const layout_count = 500
const value_size = 4_000

data Label is Json { id: Int }
data Repair is Json { column: Label, value: Text }

fn filled(columns: [Column], letter: Str) -> Map<Text, Text> {
  Map.of(columns, column => (column.name, letter.repeat(value_size)))
}

fn retype_until_full(api: web.Client, table_id: Str, columns: [Column], current_layout: Int) {
  for layout in current_layout..layout_count {
    change(api, table_id, layout, retype(columns[layout % column_count]))
  }
}

// Each of these rows is small, but is converted 499 times whenever it's read.
fn list_rows_that_are_far_behind(api: web.Client) {
  column = Column { name: "note" }
  id = new_table(api, [column])
  values = Map<Text, Text>.of_pairs([("note", "É".repeat(value_size / 2))])
  for _ in 0..1_000 { _ = add_row(api, id, values) }
  for layout in 1..layout_count {
    change(api, id, layout, retype(column, mapping: Map.of_pairs([("a", "b")])))
  }

  _ = api.get("/tables/{id}/repairs?limit=1")
  _ = api.get("/tables/{id}/rows?limit=200")
}

// A row of the widest table takes 5 MB, and so does each of its revisions.
fn delete_after_many_edits(api: web.Client, table_id: Str, row: Row) {
  for revision in row.revision..150 {
    _ = save(api, table_id, Row {
      id: copy row.id,
      layout: 1,
      revision,
      values: Map.of_pairs([("c0", "{revision}")]),
    })
  }

  _ = api.request("/tables/{table_id}/rows/{row.id}", web.Request { method: "DELETE" })
}

// Every column is half of a split, and late edits replace its full value eleven times.
fn fill_a_row_with_merge_checks(api: web.Client, parts: [Column]) {
  wholes = List.filled_by(column_count / 2, i => Column { name: "w{i}" })
  id = new_table(api, wholes)
  row = add_row(api, id, filled(wholes, "a"))
  for at, whole in wholes {
    into = copy parts[2 * at..2 * at + 2]
    change(api, id, at + 1, op("split", whole.name).put("separator", " ").put("into", into))
  }

  retype_until_full(api, id, parts, wholes.size + 1)
  late = Row { ..row, values: Map.of(wholes, whole => (whole.name, Text("x y"))) }
  for letter in "b c d e f g h i j k l".words() {
    _ = save(api, id, Row { ..row, layout: layout_count, values: filled(parts, letter) })
    _ = save(api, id, late)
  }

  listed = json.parse(api.get("/tables/{id}/repairs").body).at("repairs").decode<List<Repair>>()
  if listed.size != 10 * column_count or listed[0].value != "c".repeat(value_size) {
    panic("the list doesn't have each column's latest ten")
  }

  dismissal = json.object().put("column", listed[0].column.id).put("was", listed[0].value)
  _ = post(api, "/tables/{id}/rows/{row.id}/dismiss", dismissal.finish())
  _ = api.get("/tables/{id}/repairs/summary")
  the_rest = json.object().put("column", listed[0].column.id).put("problem", "check_merge")
  if repair_all(api, id, "dismiss", the_rest.finish()) != [9] {
    panic("the column's other nine weren't dismissed")
  }
}

// Every column holds the largest number, and every change sets places. The last leaves each with
// one.
fn round_a_full_page(api: web.Client, columns: [Column]) {
  id = new_table(api, columns.map(column => Column { ..column, kind: "number" }))
  full = Map.of(columns, column => (column.name, Text("9223372036854.775807")))
  for _ in 0..200 { _ = add_row(api, id, full) }
  for layout in 1..layout_count {
    name = columns[layout % column_count].name
    change(api, id, layout, op("set_places", name).put("places", 5 - layout / column_count))
  }

  rows = api.get_json<RowPage>("/tables/{id}/rows?limit=200").rows
  if rows.size != 200 or rows.any(row => row.values.any((_, text) => text != "9223372036854.8")) {
    panic("a number isn't shown to one place")
  }

  if save(api, id, rows[0]).revision != 1 { panic("resaving rounded figures changed the row") }
}

fn main() {
  var server = start()
  api = sign_up()
  columns = List.filled_by(column_count, i => Column { name: "c{i}" })
  id = new_table(api, columns)
  first = add_row(api, id, filled(columns, "a"))
  retype_until_full(api, id, columns, 1)

  late = filled(columns, "b")
  _ = save(api, id, Row { ..first, values: late })
  _ = exec.stop(server, :kill, 0s)
  server = start()

  if save(api, id, first).revision != 2 { panic("resaving an old copy changed the row") }
  current = api.get_json<Row>("/tables/{id}/rows/{first.id}")
  if current.layout != layout_count or current.values != late { panic("the late edit is lost") }
  for route in ["rows", "repairs", "changes"] { _ = api.get("/tables/{id}/{route}") }
  delete_after_many_edits(api, id, current)
  list_rows_that_are_far_behind(api)
  fill_a_row_with_merge_checks(api, columns)
  round_a_full_page(api, columns)
  if exec.stop(server, :term, 10s) is not :exited(0) { panic("the server didn't stop cleanly") }
}
