// Showing a number column to a set number of decimal places (rule 13).
import json
import server/scenarios { TestClient, kill, start }
import ./helpers {
  add_person, change_unit, combine, delete_column, load_in_pounds, loads, new_row, new_table,
  number_column, patch_row, post_change, post_row, redesign, rename, repair_lines, retype,
  revisions, set_places, sign_up, split, text_column, to_kilograms, with_server, with_value,
}

with scenarios

const largest_number = "9223372036854.775807"

// Ann's table and the paths of its four rows. Its load is in pounds (column 2) in layout 1, and in
// kilograms (3) in layout 2. Layout 3 shows it to one place.
data Weighings { ann: TestClient, path: Text, a: Text, b: Text, c: Text, d: Text }

fn weighings() -> Weighings {
  ann = sign_up("ann")
  path = new_table(ann, [text_column("driver"), load_in_pounds])
  (a, b) = (new_row(ann, path, `{"driver":"Al","load":1200}`), new_row(ann, path, `{"load":10}`))
  (c, d) = (new_row(ann, path, `{"load":"n/a"}`), new_row(ann, path, "\{}"))
  redesign(ann, path, [to_kilograms("load"), set_places("load", "1")])
  Weighings { ann, path, a, b, c, d }
}

test "setting places makes a layout in which the same column has them, and revises no row" {
  with_server(() => {
    Weighings { ann, path, a, b, c, d } = weighings()
    plain = `{"id":3,"name":"load","type":"number","unit":"kg"}`
    to_tenths = `{"id":3,"name":"load","type":"number","unit":"kg","places":1}`
    expect ann.get(path).json_at("columns.1") == to_tenths
    expect ann.get("{path}?layout=2").json_at("columns.1") == plain
    expect ann.get("{path}/changes").json_at("changes.1")
      == "\{\"layout\":3,\"op\":\"set_places\",\"from\":[{plain}],\"to\":[{to_tenths}]}"

    expect post_change(ann, path, 3, set_places("load", "1")).int_at("layout") == 4
    expect post_change(ann, path, 4, set_places("load", "0")).int_at("columns.1.places") == 0
    expect post_change(ann, path, 5, set_places("load", "null")).json_at("columns.1") == plain
    expect revisions(ann, [a, b, c, d]) == [1, 1, 1, 1]
  })
}

test "places are refused unless they're 0 to 6 or null, for a number column, from the designer" {
  with_server(() => {
    Weighings { ann, path, .. } = weighings()
    for places in ["7", "-1", "1.5", `"two"`, `"2"`, "true"] {
      expect post_change(ann, path, 3, set_places("load", places)).status() == 400
    }

    for wrong in [
      `{"op":"set_places","column":"load"}`,
      set_places("driver", "1"),
      set_places("driver", "null"),
      set_places("what", "1"),
    ] {
      expect post_change(ann, path, 3, wrong).status() == 400
    }

    bo = sign_up("bo")
    _ = add_person(ann, path, "bo")
    expect post_change(bo, path, 3, set_places("load", "2")).status() == 403
    expect ann.get(path).int_at("layout") == 3
  })
}

test "rows are rounded in a layout that has places, singly and in the list" {
  with_server(() => {
    Weighings { ann, path, a, b, c, d } = weighings()
    expect loads(ann, [a, b, c], 3) == ["544.3", "4.5", "n/a"]
    expect ann.get(c).json_at("flags") == `{"load":"not_a_number"}`
    expect ann.get(d).json_at("values.load") == "null"
    expect ann.get("{path}/rows").json_at("rows")
      == "[{[a, b, c, d].map(row => ann.get(row).body).join(",")}]"
    expect loads(ann, [a], 2) == ["544.310844"] and loads(ann, [a], 1) == ["1200"]
  })
}

test "a new row keeps its full number, which each setting of places rounds afresh" {
  with_server(() => {
    Weighings { ann, path, .. } = weighings()
    full: List<Text> = ["7", "0.25", "0.35", "9.96", "-0.04", "-1.26", "1.46", largest_number]
    replies = full.map(load => {
      post_row(ann, path, "\{\"load\":{if load == "7" { load } else { json.quote(load) }}}", 3)
    })

    expect replies.map(reply => reply.text_at("row.values.load"))
      == ["7.0", "0.2", "0.4", "10.0", "0.0", "-1.3", "1.5", "9223372036854.8"]
    expect replies.all(reply => reply.json_at("row.flags") == "\{}")
    added = replies.map(reply => Text("{path}/rows/{reply.text_at("row.id")}"))
    expect loads(ann, added, 2) == full

    redesign(ann, path, [set_places("load", "0")])
    expect loads(ann, added, 4) == ["7", "0", "0", "10", "0", "-1", "1", "9223372036855"]
  })
}

test "sending back a rounded figure, however it's spelled, leaves the full number alone" {
  with_server(() => {
    Weighings { ann, path, a, .. } = weighings()
    for full in ["9.96", "-0.04", largest_number] {
      row = new_row(ann, path, "\{\"load\":\"{full}\"}", layout: 3)
      expect ann.patch(row, ann.get(row).body).int_at("row.revision") == 1
      expect loads(ann, [row], 2) == [full]
    }

    for figure in ["544.3", `" 544.30"`] {
      expect patch_row(ann, a, 1, "\{\"load\":{figure}}", layout: 3).int_at("row.revision") == 1
    }

    // Nor does a stale one undo a newer number.
    stale = ann.get(a).body
    _ = patch_row(ann, a, 1, `{"load":"600.04"}`, layout: 3)
    late = ann.patch(a, with_value(stale, "driver", "Bea"))
    expect late.json_at("row.values") == `{"driver":"Bea","load":"600.0"}`
    expect late.json_at("conflicts") == "[]"
    expect patch_row(ann, a, 3, `{"load":600}`, layout: 3).int_at("row.revision") == 3
    expect loads(ann, [a], 2) == ["600.04"]
  })
}

test "any other number is an edit, even if it rounds to the same figure" {
  with_server(() => {
    Weighings { ann, a, .. } = weighings()
    expect patch_row(ann, a, 1, `{"load":"544.31"}`, layout: 3).int_at("row.revision") == 2
    expect loads(ann, [a], 2) == ["544.31"]

    // This author saw no rounded figure.
    _ = patch_row(ann, a, 2, `{"load":"544.3"}`, layout: 2)
    expect loads(ann, [a], 2) == ["544.3"]
  })
}

test "a conflict gives the full number, even if the rounded figure hadn't changed" {
  with_server(() => {
    Weighings { ann, b, .. } = weighings()
    (theirs, figure) = each(("12.345", "12.3"), ("4.54", "4.5"))
    expect patch_row(ann, b, 1, "\{\"load\":\"{theirs}\"}", layout: 3).text_at("row.values.load")
      == figure
    expect loads(ann, [b], 2) == [theirs]
    late = patch_row(ann, b, 1, `{"load":20}`, layout: 3)
    expect late.text_at("row.values.load") == "20.0"
    expect late.text_at("conflicts.0.their_value") == theirs
    expect ann.get("{b}?revision=2").text_at("values.load") == figure
  })
}

test "a late edit and a fix in an earlier unit are rounded only where there are places" {
  with_server(() => {
    Weighings { ann, a, c, .. } = weighings()
    expect patch_row(ann, a, 1, `{"load":100}`).text_at("row.values.load") == "100"
    expect loads(ann, [a], 3) == ["45.4"]
    fixed = ann.post("{c}/fix", `{"column":3,"was":"n/a","value":1200,"value_in":2}`)
    expect fixed.text_at("row.values.load") == "544.3" and loads(ann, [c], 2) == ["544.310844"]
  })
}

test "a rename keeps a column's places, and a change of unit works from the full number" {
  with_server(() => {
    Weighings { ann, path, a, .. } = weighings()
    redesign(ann, path, [rename("load", "weight")])
    expect ann.get(a).text_at("values.weight") == "544.3"
    redesign(ann, path, [change_unit("weight", "g", multiply: "1000")])
    expect ann.get(a).text_at("values.weight") == "544310.844"
    expect ann.get(path).json_at("columns.1")
      == `{"id":4,"name":"weight","type":"number","unit":"g"}`
  })
}

test "a combination or a retype works from the full number, and leaves no places" {
  with_server(() => {
    Weighings { ann, path, a, .. } = weighings()
    (change, text) = each(
      (combine("driver", "load", "load"), "Al 544.310844"),
      (retype("load", text_column("load")), "544.310844"),
    )

    redesign(ann, path, [change])
    expect loads(ann, [a], 4) == [text] and not ann.get(path).contains("places")
  })
}

test "each layout keeps its own places, through a restart" {
  with_server(() => {
    Weighings { ann, path, b, .. } = weighings()
    redesign(ann, path, [set_places("load", "6"), set_places("load", "null")])
    row = new_row(ann, path, `{"load":7}`, layout: 5)
    for _ in 0..2 {
      expect loads(ann, [b, row], 3) == ["4.5", "7.0"]
      expect loads(ann, [b, row], 4) == ["4.535924", "7.000000"]
      expect loads(ann, [b, row], 5) == ["4.535924", "7"]
      kill()
      start([])
    }
  })
}

test "a flagged number isn't rounded, and an edit of it counts" {
  with_server(() => {
    Weighings { ann, path, .. } = weighings()
    row = new_row(ann, path, `{"load":"0.000001"}`)
    expect loads(ann, [row], 3) == ["0.000001"]
    expect ann.get(row).text_at("flags.load") == "out_of_range"
    expect patch_row(ann, row, 1, `{"load":"0.0"}`, layout: 3).json_at("row.flags") == "\{}"
  })
}

test "the repair list gives the full number of a column that has places" {
  with_server(() => {
    ann = sign_up("ann")
    jobs = new_table(ann, [text_column("cargo")])
    row = new_row(ann, jobs, `{"cargo":"1.21 salt"}`)
    redesign(ann, jobs, [
      split("cargo", number_column("load"), text_column("what")),
      set_places("load", "1"),
    ])

    // Each of these loads reads "1.2".
    _ = patch_row(ann, row, 1, `{"load":"1.22"}`, layout: 3)
    expect ann.get("{row}?layout=1").text_at("values.cargo") == "1.22 salt"
    _ = patch_row(ann, row, 1, `{"cargo":"1.23 salt"}`)
    redesign(ann, jobs, [delete_column("load")])
    _ = patch_row(ann, row, 3, `{"load":"1.24"}`, layout: 3)
    expect repair_lines(ann, jobs) == ["load column_deleted 1.24", "load check_merge 1.22"]
    expect ann.post("{row}/dismiss", `{"column":2,"was":"1.22"}`).status() == 200
  })
}
