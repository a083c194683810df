// These tests run the real server on a simulated network, disk and clock.
import json
import server/scenarios { Reply, TestClient, anonymous, as_user }

with scenarios

fn with_server(scene: fn()) { scenarios.run(main, scene) }

fn sign_up(name: Str) -> TestClient {
  as_user(name).with_login(anonymous().post("/join", "name={name}&password={name}+password", :form))
}

fn post_table(designer: TestClient, columns: Str) -> Reply {
  designer.post("/tables", "\{\"name\":\"{designer.name}'s jobs\",\"columns\":[{columns}]}")
}

test "a table is created with text, number and choice columns" {
  with_server(() => {
    columns = [
      `{"name":"who"}`,
      `{"name":"load","type":"number","unit":"lb"}`,
      `{"name":"rush","type":"choice","choices":["Low","High"]}`,
    ]

    created = post_table(sign_up("ann"), columns.join(","))
    expect created.status() == 201
    expect created.json_at("columns.0") == `{"id":1,"name":"who","type":"text"}`
    expect created.json_at("columns.1") == `{"id":2,"name":"load","type":"number","unit":"lb"}`
    expect created.json_at("columns.2.choices") == `["Low","High"]`
    expect post_table(anonymous(), columns[0]).status() == 401
  })
}

test "columns that make no sense are refused" {
  with_server(() => {
    ann = sign_up("ann")
    for columns in [
      "",
      `{"name":" "}`,
      `{"name":"who"},{"name":"WHO"}`,
      `{"name":"who","unit":"kg"}`,
      `{"name":"who","choices":["a"]}`,
      `{"name":"who","type":"choice"}`,
      `{"name":"who","type":"choice","choices":["a","A"]}`,
      List.filled_by(101, i => "\{\"name\":\"c{i}\"}").join(","),
    ] {
      expect post_table(ann, columns).status() == 400
    }
  })
}

// Returns the table's path.
fn new_table(designer: TestClient, columns: Str) -> Text {
  "/tables/{post_table(designer, columns).text_at("id")}"
}

fn add_person(designer: TestClient, path: Str, name: Str) -> Reply {
  designer.post("{path}/people", json.object().put("name", name).finish())
}

test "a table is only for the people whom its designer adds" {
  with_server(() => {
    (ann, bo) = (sign_up("ann"), sign_up("bo"))
    jobs = new_table(ann, `{"name":"who"}`)
    expect bo.get(jobs).status() == 404 and bo.get("/tables").int_at("tables.size") == 0
    expect add_person(bo, jobs, "bo").status() == 404
    expect add_person(ann, jobs, "nobody").status() == 404

    bo_id = add_person(ann, jobs, "bo").text_at("id")
    expect bo.get(jobs).text_at("role") == "contributor"
    expect bo.get("/tables").text_at("tables.0.name") == "ann's jobs"
    expect bo.get("{jobs}/people").int_at("people.size") == 2
    expect add_person(bo, jobs, "bo").status() == 403
    expect bo.delete("{jobs}/people/{bo_id}").status() == 403

    expect ann.delete("{jobs}/people/{bo_id}").status() == 204
    expect bo.get(jobs).status() == 404
  })
}

test "a designer can't be demoted or removed" {
  with_server(() => {
    ann = sign_up("ann")
    jobs = new_table(ann, `{"name":"who"}`)
    added = add_person(ann, jobs, "ann")
    expect added.text_at("role") == "designer"
    expect ann.delete("{jobs}/people/{added.text_at("id")}").status() == 409
  })
}
