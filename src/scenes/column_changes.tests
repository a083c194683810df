// Adding, deleting, renaming and retyping columns, and the list of changes.
import json { Json }
import tasks
import server/scenarios
import ./helpers {
  add_column, add_person, asap_is_high, choice_column, combine, delete_column, load_in_pounds,
  low_or_high, new_row, new_table, patch_row, post_change, redesign, rename, repair_lines, retype,
  sign_up, split_who, text_column, to_kilograms, with_server,
}

with scenarios

test "a change is refused if it's stale, makes no sense or isn't the designer's" {
  with_server(() => {
    (ann, bo) = (sign_up("ann"), sign_up("bo"))
    jobs = new_table(ann, [text_column("who")])
    _ = add_person(ann, jobs, "bo")
    renaming = rename("who", "name")
    expect post_change(bo, jobs, 1, renaming).status() == 403
    expect post_change(ann, jobs, 1, delete_column("who")).status() == 400
    expect post_change(ann, jobs, 1, delete_column("what")).status() == 400
    expect post_change(ann, jobs, 1, add_column(text_column("Who"))).status() == 400

    statuses = simulate(
      only: [],
      () => tasks.map_index(2, _ => post_change(ann, jobs, 1, renaming).status()),
    )
    expect statuses.sorted() == [201, 409]
  })
}

test "a late edit follows its column through renames, even when two swap names" {
  with_server(() => {
    ann = sign_up("ann")
    jobs = new_table(ann, [text_column("a"), text_column("b")])
    row = new_row(ann, jobs, `{"a":"1","b":"2"}`)
    redesign(ann, jobs, [rename("a", "spare"), rename("b", "a"), rename("spare", "b")])

    expect patch_row(ann, row, 1, `{"a":"late"}`).json_at("row.values") == `{"a":"late","b":"2"}`
    expect ann.get(row).json_at("values") == `{"b":"late","a":"2"}`
    expect ann.get("{jobs}/rows?layout=2").json_at("rows.0.values") == `{"spare":"late","b":"2"}`
    expect ann.get("{jobs}?layout=2").text_at("columns.0.name") == "spare"
    expect ann.get("{jobs}/changes").text_at("changes.1.from.0.name") == "b"
    expect ann.get("{row}?layout=5").status() == 400 and ann.get("{row}?layout=0").status() == 400
  })
}

test "an edit to a deleted column doesn't land in a newer one with its name" {
  with_server(() => {
    ann = sign_up("ann")
    jobs = new_table(ann, [text_column("who"), text_column("note")])
    row = new_row(ann, jobs, `{"who":"Al","note":"old"}`)
    redesign(ann, jobs, [delete_column("note"), add_column(text_column("note"))])
    expect ann.get(row).json_at("values") == `{"who":"Al","note":null}`

    _ = patch_row(ann, row, 1, `{"note":"new"}`, layout: 3)
    expect patch_row(ann, row, 1, `{"note":"late"}`).text_at("row.values.note") == "late"
    expect ann.get(row).text_at("values.note") == "new"
    expect ann.get(new_row(ann, jobs, `{"note":"late"}`)).json_at("values.note") == "null"
    expect patch_row(ann, row, 1, `{"note":"late"}`, layout: 2).status() == 400
  })
}

test "free text is turned into choices, and the old layout still shows it as typed" {
  with_server(() => {
    ann = sign_up("ann")
    jobs = new_table(ann, [text_column("rush")])
    (row, odd) = (new_row(ann, jobs, `{"rush":"ASAP"}`), new_row(ann, jobs, `{"rush":" soon?"}`))
    redesign(ann, jobs, [retype("rush", low_or_high, asap_is_high)])
    expect ann.get(row).text_at("values.rush") == "High"
    expect ann.get("{row}?layout=1").text_at("values.rush") == "ASAP"
    expect ann.get(odd).text_at("values.rush") == " soon?"
    expect ann.get(odd).text_at("flags.rush") == "not_a_choice"

    _ = patch_row(ann, odd, 1, `{"rush":"low"}`)
    expect ann.get(odd).text_at("values.rush") == "Low" and ann.get(odd).json_at("flags") == "\{}"
    _ = patch_row(ann, row, 1, `{"rush":"low"}`, layout: 2)
    expect ann.get("{row}?layout=1").text_at("values.rush") == "Low"
    expect ann.get("{row}?revision=1").text_at("values.rush") == "High"
  })
}

test "a value that no old choice became is flagged only in the older layout" {
  with_server(() => {
    ann = sign_up("ann")
    jobs = new_table(ann, [choice_column("p", ["Low", "High"])])
    three_choices = choice_column("p", ["Low", "Medium", "High"])
    redesign(ann, jobs, [retype("p", three_choices, `{"Low":"Medium"}`)])
    row = new_row(ann, jobs, `{"p":"Low"}`, layout: 2)
    expect ann.get(row).json_at("flags") == "\{}" and repair_lines(ann, jobs).is_empty()

    older = ann.get("{row}?layout=1")
    expect older.text_at("values.p") == "Low" and older.text_at("flags.p") == "no_equivalent"
    expect ann.patch(row, older.body).int_at("row.revision") == 1
  })
}

data ListedColumn { id: Int }
data ListedChange { layout: Int, op: Text, from: List<ListedColumn>, to: List<ListedColumn> }
data ChangePage is Json { changes: List<ListedChange> }

test "the list of changes has each one's layout, op and columns" {
  with_server(() => {
    ann = sign_up("ann")
    jobs = new_table(ann, [text_column("who")])
    redesign(ann, jobs, [
      add_column(text_column("load")),
      retype("load", load_in_pounds),
      to_kilograms("load"),
      split_who,
      combine("first", "last", "who"),
      delete_column("load"),
    ])

    listed = json.decode<ChangePage>(ann.get("{jobs}/changes").body).changes.map(each => {
      Text("{each.layout} {each.op} {each.from.map(it => it.id)} {each.to.map(it => it.id)}")
    })

    expect listed == [
      "2 add [] [2]",
      "3 retype [2] [3]",
      "4 change_unit [3] [4]",
      "5 split [1] [5, 6]",
      "6 combine [5, 6] [7]",
      "7 delete [4] []",
    ]
  })
}
