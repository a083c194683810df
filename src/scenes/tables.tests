// Creating and listing tables.
import json
import server/scenarios { anonymous }
import ../columns { NewColumn }
import ./helpers { choice_column, post_table, sign_up, text_column, with_server }

with scenarios

test "a table is created with text, number and choice columns" {
  with_server(() => {
    columns: List<Text> = [
      `{"name":"who"}`,
      `{"name":"load","type":"number","unit":"lb"}`,
      `{"name":"rush","type":"choice","choices":["Low","High"]}`,
    ]

    created = post_table(sign_up("ann"), columns)
    expect created.status() == 201
    expect created.json_at("columns.0") == `{"id":1,"name":"who","type":"text"}`
    expect created.json_at("columns.1") == `{"id":2,"name":"load","type":"number","unit":"lb"}`
    expect created.json_at("columns.2.choices") == `["Low","High"]`
    expect post_table(anonymous(), columns[..1]).status() == 401
  })
}

test "columns that make no sense are refused" {
  with_server(() => {
    ann = sign_up("ann")
    senseless: List<List<Text>> = [
      [],
      [text_column(" ")],
      [text_column("who"), text_column("WHO")],
      [`{"name":"who","unit":"kg"}`],
      [`{"name":"who","choices":["a"]}`],
      [`{"name":"who","type":"choice"}`],
      [choice_column("who", ["a", "A"])],
      List.filled_by(101, i => text_column("c{i}")),
    ]

    for columns in senseless { expect post_table(ann, columns).status() == 400 }
  })
}

test "a table can be created with as many columns and choices as the limits allow" {
  set_time_limit(120s)
  with_server(() => {
    choices = List.filled_by(200, i => columns.Name(i.zero_pad(100)))
    widest = List.filled_by(100, i => NewColumn {
      name: i.zero_pad(100),
      kind: :choice,
      choices: copy choices,
    })

    expect post_table(sign_up("ann"), widest.map(column => json.encode(column))).status() == 201
  })
}
