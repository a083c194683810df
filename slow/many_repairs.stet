// Times a summary and a bulk fix on a full table of ten short columns, while another table is being
// written to. README.md says how to run it.
import exec
import json
import tasks
import web
import ../test/serving {
  add_row, change, Column, new_table, op, repair_all, retype, sign_up, start,
}

const fix_loads =
  `{"column":11,"problem":"not_a_number","was":"1,200","typed_in":1,"value":1200,"value_in":1}`

const columns: List<Column> = [Column { name: "load", kind: "number", unit: "lb" }]
  + List.filled_by(9, at => Column { name: "c{at}" })

// 17 rows in each hundred need a repair.
fn time_new_row(api: web.Client, id: Str, number: Int) -> Duration {
  var values = Map<Text, Text>()
  values["load"] = if number % 100 < 17 { "1,200" } else { "{number}" }
  for at in 0..9 { values["c{at}"] = "value {number}" }
  time_of(() => { _ = add_row(api, id, values) })
}

fn time_of<E>(work: fn() fails E) -> Duration {
  began = Clock.monotonic()
  work()
  Clock.monotonic() - began
}

fn check_time<E>(api: web.Client, name: Str, limit: Duration, work: fn() fails E) {
  (other, until) = (new_table(api, columns), Clock.monotonic() + limit)
  (taken, longest_wait) = tasks.all(
    () => time_of(work),
    () => {
      var longest = 0ms
      while Clock.monotonic() < until { longest = max(longest, time_new_row(api, other, 0)) }
      longest
    },
  )

  Console.print("{name} took {taken}, and another write took up to {longest_wait}")
  if taken >= limit or longest_wait > 1s { panic("that's too slow") }
}

fn main() {
  server = start()
  api = sign_up()
  id = new_table(api, columns)
  _ = tasks.map_index(100_000, 16, number => time_new_row(api, id, number))
  change(api, id, 1, op("change_unit", "load").put("unit", "kg").raw("multiply", "0.45359237"))
  for at in 0..2 { change(api, id, 2 + at, retype(Column { name: "c{at}" })) }

  check_time(api, "the summary", 2s, () => {
    total = json.parse(api.get("/tables/{id}/repairs/summary").body).at("total").int()
    if total != 17_000 { panic("the total is {total}") }
  })

  check_time(api, "the fix", 10s, () => {
    if repair_all(api, id, "fix", fix_loads).sum() != 17_000 { panic("some rows were missed") }
  })

  if exec.stop(server, :term, 10s) is not :exited(0) { panic("the server didn't stop cleanly") }
}
