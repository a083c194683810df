// These tests run the real server on a simulated network, disk and clock.
import server/scenarios { Reply, TestClient, anonymous, as_user }

with scenarios

fn with_server(scene: fn()) { scenarios.run(main, scene) }

fn sign_up(name: Str) -> TestClient {
  as_user(name).with_login(anonymous().post("/join", "name={name}&password={name}+password", :form))
}

fn post_table(designer: TestClient, columns: Str) -> Reply {
  designer.post("/tables", "\{\"name\":\"{designer.name}'s jobs\",\"columns\":[{columns}]}")
}

test "a table is created with text, number and choice columns" {
  with_server(() => {
    columns = [
      `{"name":"who"}`,
      `{"name":"load","type":"number","unit":"lb"}`,
      `{"name":"rush","type":"choice","choices":["Low","High"]}`,
    ]

    created = post_table(sign_up("ann"), columns.join(","))
    expect created.status() == 201
    expect created.json_at("columns.0") == `{"id":1,"name":"who","type":"text"}`
    expect created.json_at("columns.1") == `{"id":2,"name":"load","type":"number","unit":"lb"}`
    expect created.json_at("columns.2.choices") == `["Low","High"]`
    expect post_table(anonymous(), columns[0]).status() == 401
  })
}

test "columns that make no sense are refused" {
  with_server(() => {
    ann = sign_up("ann")
    for columns in [
      "",
      `{"name":" "}`,
      `{"name":"who"},{"name":"WHO"}`,
      `{"name":"who","unit":"kg"}`,
      `{"name":"who","choices":["a"]}`,
      `{"name":"who","type":"choice"}`,
      `{"name":"who","type":"choice","choices":["a","A"]}`,
      List.filled_by(101, i => "\{\"name\":\"c{i}\"}").join(","),
    ] {
      expect post_table(ann, columns).status() == 400
    }
  })
}
