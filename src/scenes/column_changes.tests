// Adding, deleting, renaming and retyping columns, and the list of changes.
import tasks
import server/scenarios
import ./helpers {
  add_column, add_person, asap_is_high, delete_column, low_or_high, new_row, new_table, patch_row,
  post_change, redesign, rename, retype, sign_up, text_column, with_server,
}

with scenarios

test "a change is refused if it's stale, makes no sense or isn't the designer's" {
  with_server(() => {
    (ann, bo) = (sign_up("ann"), sign_up("bo"))
    jobs = new_table(ann, [text_column("who")])
    _ = add_person(ann, jobs, "bo")
    renaming = rename("who", "name")
    expect post_change(bo, jobs, 1, renaming).status() == 403
    expect post_change(ann, jobs, 1, delete_column("who")).status() == 400
    expect post_change(ann, jobs, 1, delete_column("what")).status() == 400
    expect post_change(ann, jobs, 1, add_column(text_column("Who"))).status() == 400

    statuses = simulate(
      only: [],
      () => tasks.map_index(2, _ => post_change(ann, jobs, 1, renaming).status()),
    )
    expect statuses.sorted() == [201, 409]
  })
}

test "a late edit follows its column through renames, even when two swap names" {
  with_server(() => {
    ann = sign_up("ann")
    jobs = new_table(ann, [text_column("a"), text_column("b")])
    row = new_row(ann, jobs, `{"a":"1","b":"2"}`)
    redesign(ann, jobs, [rename("a", "spare"), rename("b", "a"), rename("spare", "b")])

    expect patch_row(ann, row, 1, `{"a":"late"}`).json_at("row.values") == `{"a":"late","b":"2"}`
    expect ann.get(row).json_at("values") == `{"b":"late","a":"2"}`
    expect ann.get("{jobs}/rows?layout=2").json_at("rows.0.values") == `{"spare":"late","b":"2"}`
    expect ann.get("{jobs}?layout=2").text_at("columns.0.name") == "spare"
    expect ann.get("{jobs}/changes").text_at("changes.1.from.0.name") == "b"
    expect ann.get("{row}?layout=5").status() == 400 and ann.get("{row}?layout=0").status() == 400
  })
}

test "an edit to a deleted column doesn't land in a newer one with its name" {
  with_server(() => {
    ann = sign_up("ann")
    jobs = new_table(ann, [text_column("who"), text_column("note")])
    row = new_row(ann, jobs, `{"who":"Al","note":"old"}`)
    redesign(ann, jobs, [delete_column("note"), add_column(text_column("note"))])
    expect ann.get(row).json_at("values") == `{"who":"Al","note":null}`

    _ = patch_row(ann, row, 1, `{"note":"new"}`, layout: 3)
    expect patch_row(ann, row, 1, `{"note":"late"}`).text_at("row.values.note") == "late"
    expect ann.get(row).text_at("values.note") == "new"
    expect ann.get(new_row(ann, jobs, `{"note":"late"}`)).json_at("values.note") == "null"
    expect patch_row(ann, row, 1, `{"note":"late"}`, layout: 2).status() == 400
  })
}

test "free text is turned into choices, and the old layout still shows it as typed" {
  with_server(() => {
    ann = sign_up("ann")
    jobs = new_table(ann, [text_column("rush")])
    (row, odd) = (new_row(ann, jobs, `{"rush":"ASAP"}`), new_row(ann, jobs, `{"rush":" soon?"}`))
    redesign(ann, jobs, [retype("rush", low_or_high, asap_is_high)])
    expect ann.get(row).text_at("values.rush") == "High"
    expect ann.get("{row}?layout=1").text_at("values.rush") == "ASAP"
    expect ann.get(odd).text_at("values.rush") == " soon?"
    expect ann.get(odd).text_at("flags.rush") == "not_a_choice"

    _ = patch_row(ann, odd, 1, `{"rush":"low"}`)
    expect ann.get(odd).text_at("values.rush") == "Low" and ann.get(odd).json_at("flags") == "\{}"
    _ = patch_row(ann, row, 1, `{"rush":"low"}`, layout: 2)
    expect ann.get("{row}?layout=1").text_at("values.rush") == "Low"
    expect ann.get("{row}?revision=1").text_at("values.rush") == "High"
  })
}
