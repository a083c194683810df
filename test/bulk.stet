// Runs bulk fixes on the built server, where they take several batches.
import exec
import tasks
import web
import ./serving {
  add_row, Batch, change, Column, new_table, repair_all, retype, RowPage, sign_up, start,
}

const low_or_high = Column { name: "rush", kind: "choice", choices: ["Low", "High"] }

// Returns the id of a table whose rows all have these values, in its first layout's text columns.
fn table_of(api: web.Client, count: Int, values: Map<Text, Text>) -> Text {
  id = new_table(api, values.keys().map(name => Column { name }))
  _ = tasks.map_index(count, 16, _ => add_row(api, id, values).revision)
  id
}

fn asap_to_high(column: Int) -> Text {
  "\{\"column\":{column},\"problem\":\"not_a_choice\",\"was\":\"asap\",\"typed_in\":1,\"value\":\"High\"}"
}

fn check_all_fixed(api: web.Client, id: Str, count: Int) {
  if api.get("/tables/{id}/repairs/summary").body != `{"total":0,"groups":[]}`.bytes {
    panic("some repairs are left")
  }

  var fixed = 0, from = ""
  loop {
    page = api.get_json<RowPage>("/tables/{id}/rows?limit=200&from={from}")
    fixed += page.rows.count(row => row.revision == 2 and row.values["rush"] == "High")
    from = page.next else break
  }

  if fixed != count { panic("a row isn't High at revision 2") }
}

// Each row and its revision take 10 MB, so together they're too much for one change.
fn fix_wide_rows(api: web.Client) {
  var values = Map<Text, Text>.of_pairs([("rush", "asap")])
  for at in 0..99 { values["c{at}"] = "x".repeat(4_000) }
  id = table_of(api, 20, values)
  change(api, id, 1, retype(low_or_high))
  for layout in 2..500 {
    change(api, id, layout, retype(Column { name: "c{layout % 99}" }))
  }

  if repair_all(api, id, "fix", asap_to_high(101)).sum() != 20 { panic("a wide row was missed") }
  check_all_fixed(api, id, 20)
}

fn main() {
  var server = start()
  api = sign_up()
  id = table_of(api, 2_500, Map<Text, Text>.of_pairs([("rush", "asap")]))
  change(api, id, 1, retype(low_or_high))
  first = api.post_json<Batch>("/tables/{id}/repairs/fix", asap_to_high(2))
  _ = exec.stop(server, :kill, 0s)
  server = start()

  next = first.next else panic("one batch did it all")
  counts = [first.done] + repair_all(api, id, "fix", asap_to_high(2), next)
  if counts.sum() != 2_500 or counts.any(done => done > 1_000) { panic("the batches did {counts}") }
  check_all_fixed(api, id, 2_500)

  fix_wide_rows(api)
  if exec.stop(server, :term, 10s) is not :exited(0) { panic("the server didn't stop cleanly") }
}
