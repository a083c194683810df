// When a late edit is told that it replaced someone else's value.
import server/scenarios
import ./helpers {
  bulk_fix, change_unit, choice_column, last_batch, load_in_pounds, loads, low_or_high, new_row,
  new_table, patch_row, redesign, RepairRequest, retype, sign_up, split_cargo, text_column,
  to_kilograms, who_and_load, with_server,
}

with scenarios

test "the later of two edits to a value wins, and the other can still be read" {
  with_server(() => {
    ann = sign_up("ann")
    row = new_row(ann, new_table(ann, who_and_load), `{"who":"Al"}`)
    _ = patch_row(ann, row, 1, `{"who":"Bea"}`)
    late = patch_row(ann, row, 1, `{"who":"Cy"}`)
    expect late.text_at("row.values.who") == "Cy"
    expect late.json_at("conflicts") == `[{"column":"who","their_value":"Bea"}]`
    expect ann.get("{row}?revision=2").text_at("values.who") == "Bea"
    expect patch_row(ann, row, 0, "\{}").status() == 400
    expect patch_row(ann, row, 4, "\{}").status() == 400
    expect ann.patch(row, `{"id":"other","layout":1,"revision":3,"values":{}}`).status() == 400

    expect ann.delete(row).status() == 204
    expect patch_row(ann, row, 1, `{"who":"Di"}`).status() == 404
  })
}

test "an overwritten value is reported even if rounding hides that it had changed" {
  with_server(() => {
    ann = sign_up("ann")
    jobs = new_table(ann, who_and_load)
    row = new_row(ann, jobs, `{"load":1}`)
    redesign(ann, jobs, [change_unit("load", "oz", multiply: "16")])
    _ = patch_row(ann, row, 1, `{"load":"16.000001"}`, layout: 2)
    expect patch_row(ann, row, 1, `{"load":2}`).json_at("conflicts")
      == `[{"column":"load","their_value":"1"}]`
  })
}

test "a late edit has a conflict if someone undid a mapping, and none for the mapping alone" {
  with_server(() => {
    ann = sign_up("ann")
    jobs = new_table(ann, [choice_column("p", ["Low", "High"])])
    (a, b) = (new_row(ann, jobs, `{"p":"Low"}`), new_row(ann, jobs, `{"p":"Low"}`))
    redesign(ann, jobs, [
      retype("p", choice_column("p", ["Low", "Medium", "High"]), `{"Low":"Medium"}`),
    ])

    _ = patch_row(ann, a, 1, each(`{"p":"Low"}`, `{"p":"low"}`), layout: 2)
    expect patch_row(ann, a, 1, `{"p":"High"}`).json_at("conflicts")
      == `[{"column":"p","their_value":"Low"}]`
    expect patch_row(ann, b, 1, `{"p":"High"}`).json_at("conflicts") == "[]"
    for row in [a, b] {
      for layout in 1..=2 {
        expect ann.get("{row}?layout={layout}").text_at("values.p") == "High"
      }
    }
  })
}

test "a late edit has a conflict if someone put back zeros that its layout doesn't show" {
  with_server(() => {
    ann = sign_up("ann")
    jobs = new_table(ann, who_and_load)
    row = new_row(ann, jobs, `{"load":"007"}`)
    redesign(ann, jobs, [retype("load", text_column("load"))])
    _ = patch_row(ann, row, 1, `{"load":"007"}`, layout: 2)
    expect patch_row(ann, row, 1, `{"load":8}`).json_at("conflicts")
      == `[{"column":"load","their_value":"7"}]`
  })
}

test "a late edit has no conflict if others changed its value and then changed it back" {
  with_server(() => {
    ann = sign_up("ann")
    jobs = new_table(ann, [text_column("rush")])
    row = new_row(ann, jobs, `{"rush":"Low"}`)
    redesign(ann, jobs, [retype("rush", low_or_high)])
    _ = patch_row(ann, row, 1, `{"rush":"High"}`, layout: 2)
    _ = patch_row(ann, row, 2, `{"rush":"Low"}`, layout: 2)
    expect patch_row(ann, row, 1, `{"rush":"High"}`).json_at("conflicts") == "[]"
  })
}

test "the same misfit in another unit is an edit, and in the same unit it isn't" {
  with_server(() => {
    ann = sign_up("ann")
    jobs = new_table(ann, [load_in_pounds])
    (a, b) = (new_row(ann, jobs, `{"load":10}`), new_row(ann, jobs, `{"load":10}`))
    redesign(ann, jobs, [to_kilograms("load")])
    misfit = `{"load":"1,200"}`
    for (row, first, second) in [(a, 2, 1), (b, 1, 2)] {
      _ = patch_row(ann, row, 1, misfit, layout: first)
      late = patch_row(ann, row, 1, misfit, layout: second)
      expect late.json_at("conflicts") == `[{"column":"load","their_value":"1,200"}]`
      expect late.int_at("row.revision") == 3 and late.int_at("repairs.0.typed_in.id") == second

      again = patch_row(ann, row, 1, misfit, layout: second)
      expect again.json_at("row") == late.json_at("row") and again.json_at("conflicts") == "[]"
      for layout in 1..=2 {
        expect ann.patch(row, ann.get("{row}?layout={layout}").body).int_at("row.revision") == 3
      }
    }

    fix = RepairRequest {
      column: 2,
      problem: :not_a_number,
      was: "1,200",
      typed_in: 1,
      value: "1200",
      value_in: 1,
    }

    expect bulk_fix(ann, jobs, fix).body == last_batch(1)
    expect loads(ann, [a, b], 2) == ["544.310844", "1,200"]
  })
}

test "a misfit in a whole text replaces the same one in another unit, if its author typed it" {
  with_server(() => {
    ann = sign_up("ann")
    jobs = new_table(ann, [text_column("cargo")])
    row = new_row(ann, jobs, `{"cargo":"10 salt"}`)
    redesign(ann, jobs, [split_cargo, to_kilograms("load")])
    _ = patch_row(ann, row, 1, `{"load":"1,200"}`, layout: 3)
    _ = patch_row(ann, row, 2, `{"goods":"rice"}`, layout: 3)

    // Only the author of revision 1 hadn't seen it there.
    (revision, typed_in) = each((1, 1), (2, 4), (3, 4))
    late = patch_row(ann, row, revision, `{"cargo":"1,200 sugar"}`)
    expect late.int_at("repairs.0.typed_in.id") == typed_in
    expect ann.get(row).json_at("values") == `{"load":"1,200","goods":"sugar"}`
  })
}
