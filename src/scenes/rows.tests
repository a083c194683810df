// Adding, editing and deleting rows, and their revisions.
import tasks
import server/scenarios { kill, start }
import ./helpers {
  new_row, new_table, patch_row, post_row, redesign, sign_up, split_who, to_kilograms, who_and_load,
  with_server,
}

with scenarios

test "rows are added, listed in pages, kept through a crash and deleted" {
  with_server(() => {
    ann = sign_up("ann")
    jobs = new_table(ann, who_and_load)
    first = new_row(ann, jobs, `{"who":"Al","load":12.50}`)
    second = new_row(ann, jobs, `{"load":" heavy"}`)
    kill()
    start([])
    expect ann.get(first).json_at("values") == `{"who":"Al","load":"12.5"}`
    expect ann.get(second).json_at("values") == `{"who":null,"load":" heavy"}`
    expect ann.get(second).json_at("flags") == `{"load":"not_a_number"}`

    page = ann.get("{jobs}/rows?limit=1")
    expect page.json_at("rows") == "[{ann.get(first).body}]"
    expect ann.get("{jobs}/rows?from={page.text_at("next")}").json_at("rows")
      == "[{ann.get(second).body}]"

    expect ann.delete(first).status() == 204
    expect ann.get(first).status() == 404 and ann.delete(first).status() == 404
  })
}

test "a row with an unknown column, or a value that isn't one, is refused whole" {
  with_server(() => {
    ann = sign_up("ann")
    jobs = new_table(ann, who_and_load)
    expect post_row(ann, jobs, `{"who":"Al","what":"x"}`).text_at("field") == "values.what"
    expect post_row(ann, jobs, `{"who":["Al"]}`).status() == 400
    expect post_row(ann, jobs, "\{\"who\":\"{"a".repeat(4_001)}\"}").status() == 400
    expect ann.get("{jobs}/rows").int_at("rows.size") == 0
  })
}

test "a deleted row's revisions stay hidden after a crash, and no others are erased" {
  with_server(() => {
    ann = sign_up("ann")
    jobs = new_table(ann, who_and_load)
    (gone, kept) = (new_row(ann, jobs, `{"who":"Al"}`), new_row(ann, jobs, `{"who":"Bea"}`))
    for revision in 1..=5 {
      for row in [gone, kept] { _ = patch_row(ann, row, revision, "\{\"load\":{revision}}") }
    }

    expect ann.delete(gone).status() == 204
    kill()
    start([])
    expect ann.get("{gone}?revision=5").status() == 404
    scenarios.wait(1m)
    for revision in 1..=5 { expect ann.get("{kept}?revision={revision}").contains("Bea") }
  })
}

test "resaving a stale copy changes nothing, and editing one changes only what was edited" {
  with_server(() => {
    ann = sign_up("ann")
    row = new_row(ann, new_table(ann, who_and_load), `{"who":"Al","load":"1"}`)
    stale = ann.get(row).body
    expect patch_row(ann, row, 1, `{"load":"2"}`).int_at("row.revision") == 2
    fresh = ann.get(row).body
    expect ann.patch(row, stale).json_at("row") == fresh
    expect patch_row(ann, row, 1, `{"load":1.0}`).json_at("row") == fresh

    merged = patch_row(ann, row, 1, `{"who":null,"load":"1"}`)
    expect merged.json_at("row.values") == `{"who":null,"load":"2"}`
    expect merged.json_at("conflicts") == "[]"
  })
}

test "every revision resaves harmlessly through every layout" {
  with_server(() => {
    ann = sign_up("ann")
    jobs = new_table(ann, who_and_load)
    row = new_row(ann, jobs, `{"who":"Al Roe"}`)
    for step in 1..6 {
      redesign(ann, jobs, [if step == 3 { split_who } else { to_kilograms("load") }])
      _ = patch_row(ann, row, step, "\{\"load\":{step}}", layout: step)
    }

    for layout in 1..=6 {
      for revision in 1..=6 {
        old_copy = ann.get("{row}?layout={layout}&revision={revision}").body
        expect ann.patch(row, old_copy).int_at("row.revision") == 6
      }
    }
  })
}

test "edits to different values at the same time are all kept" {
  with_server(() => {
    ann = sign_up("ann")
    row = new_row(ann, new_table(ann, who_and_load), `{"who":"Al","load":"1"}`)
    edits = [`{"who":"Bea","load":"1"}`, `{"who":"Al","load":"2"}`, `{"who":"Al","load":"1"}`]
    _ = simulate(only: [], () => tasks.map_index(3, i => patch_row(ann, row, 1, edits[i]).status()))
    expect ann.get(row).json_at("values") == `{"who":"Bea","load":"2"}`
    expect ann.get(row).int_at("revision") == 3
  })
}

test "an edit may be 1,000 revisions late, and no more" {
  set_time_limit(120s)
  with_server(() => {
    ann = sign_up("ann")
    row = new_row(ann, new_table(ann, who_and_load), `{"load":1}`)
    for revision in 1..=1_001 {
      _ = patch_row(ann, row, revision, "\{\"load\":{revision + 1}}")
    }

    expect patch_row(ann, row, 1, `{"who":"Al"}`).text_at("error") == "revision_expired"
    expect patch_row(ann, row, 2, `{"who":"Al","load":2}`).json_at("row.values")
      == `{"who":"Al","load":"1002"}`
  })
}
