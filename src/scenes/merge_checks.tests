// The values that a late edit replaces across a split or a combination (rule 9).
import tasks
import server/scenarios { kill, start }
import ./helpers {
  al_and_roe, change_unit, combine, delete_column, merge_across_split, new_row, new_table,
  number_column, patch_row, redesign, repair_lines, retype, sign_up, text_column, with_server,
}

with scenarios

test "a value that a late edit replaces across a combination is listed until it's dismissed" {
  with_server(() => {
    ann = sign_up("ann")
    jobs = new_table(ann, [text_column("first"), text_column("last")])
    row = new_row(ann, jobs, `{"last":"Smith"}`)
    redesign(ann, jobs, [combine("first", "last", "name")])
    _ = patch_row(ann, row, 1, `{"name":"Smyth"}`, layout: 2)
    late = patch_row(ann, row, 1, `{"first":"Al"}`)
    expect ann.get(row).text_at("values.name") == "Al" and ann.get(row).json_at("flags") == "\{}"
    expect repair_lines(ann, jobs) == ["name check_merge Smyth"]
    expect late.text_at("repairs.0.original") == "Smyth"
    expect late.json_at("repairs.0.column") == `{"id":3,"name":"name"}`
    expect late.json_at("repairs.0.typed_in") == `{"id":3,"name":"name"}`

    _ = patch_row(ann, row, 3, `{"name":"Al Smyth"}`, layout: 2)
    expect ann.patch(row, ann.get(row).body).int_at("row.revision") == 4
    redesign(ann, jobs, [retype("name", text_column("name"))])
    kill()
    start([])
    expect ann.get("{jobs}/repairs").json_at("repairs") == late.json_at("repairs")

    dismissal = `{"column":3,"was":"Smyth"}`
    expect ann.post("{row}/dismiss", dismissal).json_at("row.values") == `{"name":"Al Smyth"}`
    expect repair_lines(ann, jobs).is_empty()
    again = ann.post("{row}/dismiss", dismissal)
    expect again.status() == 409 and again.text_at("error") == "stale_repair"
  })
}

test "a part that a late edit replaces is listed, and gives a fix nothing to act on" {
  with_server(() => {
    ann = sign_up("ann")
    (jobs, row, _) = merge_across_split(ann, "Roe Al", al_and_roe, `{"who":"Rowe Al"}`)
    expect ann.get(row).json_at("values") == `{"first":"Rowe","last":"Roe","note":"x"}`
    fixed = ann.post("{row}/fix", `{"column":3,"was":"Al","value":"Al"}`)
    expect fixed.status() == 409 and fixed.text_at("error") == "stale_repair"
    expect repair_lines(ann, jobs) == ["first check_merge Al"]

    expect ann.delete(row).status() == 204
    expect repair_lines(ann, jobs).is_empty()
  })
}

test "both parts are listed if a late edit undoes a boundary, though there's no conflict" {
  with_server(() => {
    ann = sign_up("ann")
    moved = `{"first":"Mary Ann","last":"Smith"}`
    (jobs, row, late) =
      merge_across_split(ann, "Mary Ann Smith", moved, `{"who":"Marie Anne Smyth"}`)
    expect ann.get(row).json_at("values") == `{"first":"Marie","last":"Anne Smyth","note":"x"}`
    expect late.json_at("conflicts") == "[]"
    expect repair_lines(ann, jobs) == ["first check_merge Mary Ann", "last check_merge Smith"]
  })
}

test "a replaced value is listed after the row's flags, and outlasts their fix" {
  with_server(() => {
    ann = sign_up("ann")
    (jobs, row, _) = merge_across_split(ann, "", al_and_roe, `{"who":"Cher"}`)
    expect repair_lines(ann, jobs) == ["first no_separator Cher", "first check_merge Al"]
    expect ann.post("{row}/fix", `{"column":3,"was":"Cher","value":"Cher"}`).status() == 200
    expect repair_lines(ann, jobs) == ["first check_merge Al"]
  })
}

test "a replaced value is listed even if its change was rounded away after a combination" {
  with_server(() => {
    ann = sign_up("ann")
    jobs = new_table(ann, [text_column("a"), text_column("b")])
    row = new_row(ann, jobs, `{"a":"1","b":"5"}`)
    redesign(ann, jobs, [
      combine("a", "b", "w", "."),
      retype("w", number_column("w", "t")),
      change_unit("w", "g", multiply: "1000000"),
    ])

    _ = patch_row(ann, row, 1, `{"w":1500000.4}`, layout: 4)
    _ = patch_row(ann, row, 1, `{"a":"2"}`)
    expect ann.get(row).text_at("values.w") == "2500000"
    expect repair_lines(ann, jobs) == ["w check_merge 1500000.4"]
  })
}

test "a value isn't listed if it stays, or came through no split or combination" {
  with_server(() => {
    ann = sign_up("ann")
    (mine, late) = (`{"last":"Rowe","note":"y"}`, `{"who":"Alan Roe","note":"z"}`)
    (jobs, row, _) = merge_across_split(ann, "Al Roe", mine, late)
    expect ann.get(row).json_at("values") == `{"first":"Alan","last":"Rowe","note":"z"}`
    expect repair_lines(ann, jobs).is_empty()
  })
}

test "a row keeps each column's latest ten replaced values, each listed once" {
  with_server(() => {
    ann = sign_up("ann")
    (jobs, row, _) = merge_across_split(ann, "A B", al_and_roe, `{"who":"v0 Doe"}`)
    for first in ["v1", "v0", "v1"] { _ = patch_row(ann, row, 1, "\{\"who\":\"{first} Doe\"}") }
    expect repair_lines(ann, jobs) == [
      "first check_merge Al",
      "last check_merge Roe",
      "first check_merge v0",
      "first check_merge v1",
    ]

    for n in 2..=11 { _ = patch_row(ann, row, 1, "\{\"who\":\"v{n} Doe\"}") }
    latest = List.filled_by(10, n => "first check_merge v{n + 1}")
    expect repair_lines(ann, jobs) == ["last check_merge Roe"] + latest
    expect ann.post("{row}/dismiss", `{"column":3,"was":"Roe"}`).status() == 409
    expect ann.post("{row}/dismiss", `{"column":4,"was":"Roe"}`).status() == 200
    expect repair_lines(ann, jobs) == latest
  })
}

test "of late edits that arrive together, each one that loses is listed" {
  with_server(() => {
    ann = sign_up("ann")
    (jobs, row, _) = merge_across_split(ann, "A Roe", al_and_roe, `{"who":"Bo Roe"}`)
    statuses = simulate(only: [], () => tasks.map_index(3, i => match i {
      0 => patch_row(ann, row, 1, `{"who":"Cy Roe"}`).status()
      1 => patch_row(ann, row, 1, `{"who":"Di Roe"}`).status()
      else => ann.post("{row}/dismiss", `{"column":3,"was":"Al"}`).status()
    }))

    expect statuses == [200, 200, 200]
    loser = if ann.get(row).text_at("values.first") == "Cy" { "Di" } else { "Cy" }
    expect repair_lines(ann, jobs) == ["first check_merge Bo", "first check_merge {loser}"]
  })
}

test "in a deleted column, a dismissal takes off just what's listed with its value" {
  with_server(() => {
    ann = sign_up("ann")
    (jobs, row, _) = merge_across_split(ann, "A Roe", al_and_roe, `{"who":"Bo Roe"}`)
    _ = patch_row(ann, row, 1, `{"who":"Cy Roe"}`)
    redesign(ann, jobs, [delete_column("first")])
    _ = patch_row(ann, row, 1, `{"who":"Al Roe"}`)
    _ = ann.post("{row}/dismiss", `{"column":3,"was":"Bo"}`)
    expect repair_lines(ann, jobs) == ["first column_deleted Al", "first check_merge Al"]
    expect ann.post("{row}/dismiss", `{"column":3,"was":"Al"}`).json_at("repairs") == "[]"
  })
}
