// Creating and listing tables.
import json
import server/scenarios { anonymous }
import ../columns { NewColumn }
import ./helpers {
  choice_column, new_table, post_table, sign_up, text_column, who_and_load, with_server,
}

with scenarios

test "a table is created with text, number and choice columns" {
  with_server(() => {
    columns: List<Text> = [
      `{"name":"who"}`,
      `{"name":"load","type":"number","unit":"lb"}`,
      `{"name":"rush","type":"choice","choices":["Low","High"]}`,
    ]

    created = post_table(sign_up("ann"), columns)
    expect created.status() == 201
    expect created.json_at("columns.0") == `{"id":1,"name":"who","type":"text"}`
    expect created.json_at("columns.1") == `{"id":2,"name":"load","type":"number","unit":"lb"}`
    expect created.json_at("columns.2.choices") == `["Low","High"]`
    expect post_table(anonymous(), columns[..1]).status() == 401
  })
}

test "columns that make no sense are refused" {
  with_server(() => {
    ann = sign_up("ann")
    senseless: List<List<Text>> = [
      [],
      [text_column(" ")],
      [text_column("who"), text_column("WHO")],
      [`{"name":"who","unit":"kg"}`],
      [`{"name":"who","choices":["a"]}`],
      [`{"name":"who","type":"choice"}`],
      [choice_column("who", ["a", "A"])],
      List.filled_by(101, i => text_column("c{i}")),
    ]

    for columns in senseless { expect post_table(ann, columns).status() == 400 }
  })
}

test "a table can be created with as many columns and choices as the limits allow" {
  set_time_limit(120s)
  with_server(() => {
    choices = List.filled_by(200, i => columns.Name(i.zero_pad(100)))
    widest = List.filled_by(100, i => NewColumn {
      name: i.zero_pad(100),
      kind: :choice,
      choices: copy choices,
    })

    expect post_table(sign_up("ann"), widest.map(column => json.encode(column))).status() == 201
  })
}

test "tables are listed in pages, and no list takes a limit outside 1 to 200" {
  with_server(() => {
    ann = sign_up("ann")
    paths = List.filled_by(3, _ => new_table(ann, who_and_load))
    first = ann.get("/tables?limit=2")
    second = ann.get("/tables?limit=2&from={first.text_at("next")}")
    expect first.int_at("tables.size") == 2 and second.int_at("tables.size") == 1
    expect second.json_at("next") == "null"
    ids = [
      first.text_at("tables.0.id"),
      first.text_at("tables.1.id"),
      second.text_at("tables.0.id"),
    ]
    expect ids.map(id => Text("/tables/{id}")).sorted() == paths.sorted()

    for list in ["/tables", "{paths[0]}/rows", "{paths[0]}/repairs"] {
      statuses = [0, 1, 200, 201].map(limit => ann.get("{list}?limit={limit}").status())
      expect statuses == [400, 200, 200, 400]
    }
  })
}
