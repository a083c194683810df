// What the scripts share. Each is run in an empty folder, with the built program's path in PROGRAM
// and its address in URL.
import exec
import json { Json }
import settings
import web

pub fn start() -> exec.Child {
  program = settings.program("PROGRAM") else panic("PROGRAM isn't set")
  options = exec.Start { output: :pipe, error: :inherit, overrides: exec.any_environment() }
  :started(server) = exec.start(program, options) else panic("the server didn't start")
  if Exec.stream(server, :output)?.next() is none { panic("the server didn't start") }
  server
}

pub fn text_at(response: web.Response, name: Str) -> Text {
  json.parse(response.body).at(name).text()
}

pub fn post(api: web.Client, path: Url, body: Text) -> web.Response { api.post(path, :json(body)) }

pub fn sign_up() -> web.Client {
  url = settings.url("URL") else panic("URL isn't set")
  var api = web.Client { site: web.site(url) }
  joined = post(api, "/join", `{"name":"ann","password":"a long password"}`)
  api.auth = web.bearer_from_secret(text_at(joined, "token"), url)
  api
}

// Makes a new layout from `layout`.
pub fn change(api: web.Client, table_id: Str, layout: Int, wanted: Str) {
  _ = post(api, "/tables/{table_id}/changes", "\{\"layout\":{layout},\"change\":{wanted}}")
}

pub data Batch is Json { done: Int, next: Text? }

// Repeats a bulk fix or dismissal to the end, and returns each batch's `done`.
pub fn repair_all(
  api: web.Client,
  table_id: Str,
  action: Str,
  body: Str,
  from: Str = "",
) -> List<Int> {
  var counts = List<Int>(), cursor = Text(from)
  loop {
    batch = api.post_json<Batch>("/tables/{table_id}/repairs/{action}?from={cursor}", Text(body))
    counts.push(batch.done)
    cursor = batch.next else return counts
  }
}
