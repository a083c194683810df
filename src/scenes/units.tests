// Changes of unit, and the retypes that would skip one.
import server/scenarios { TestClient }
import ./helpers {
  change_unit, choice_column, combine_cargo, new_row, new_table, number_column, patch_row,
  post_change, redesign, rename, retype, sign_up, split_cargo, text_column, to_kilograms,
  who_and_load, with_server,
}

with scenarios

test "a late edit is converted to the new unit, and resaving doesn't round anything" {
  with_server(() => {
    ann = sign_up("ann")
    jobs = new_table(ann, who_and_load)
    row = new_row(ann, jobs, `{"load":1}`)
    expect post_change(ann, jobs, 1, to_kilograms("who")).status() == 400
    expect post_change(ann, jobs, 1, change_unit("load", "kg", multiply: "0")).status() == 400
    redesign(ann, jobs, [change_unit("load", "oz", multiply: "16")])
    _ = patch_row(ann, row, 1, `{"load":2.5}`)
    expect ann.get(row).text_at("values.load") == "40"

    // 0.000025 oz shows as 0.000002 lb, which would convert to 0.000032 oz.
    _ = patch_row(ann, row, 2, `{"load":"0.000025"}`, layout: 2)
    in_pounds = ann.get("{row}?layout=1")
    expect in_pounds.text_at("values.load") == "0.000002"
    expect ann.patch(row, in_pounds.body).int_at("row.revision") == 3
    _ = patch_row(ann, row, 3, `{"who":"Al","load":"0.000002"}`)
    expect ann.get(row).json_at("values") == `{"who":"Al","load":"0.000025"}`
  })
}

test "a number that went through text can only be retyped to the unit that it had" {
  with_server(() => {
    ann = sign_up("ann")
    jobs = new_table(ann, who_and_load)
    row = new_row(ann, jobs, `{"load":10}`)
    redesign(ann, jobs, [
      retype("load", text_column("load")),
      rename("load", "weight"),
      retype("weight", text_column("weight")),
    ])

    other_units: List<Text?> = ["kg", none, "LB"]
    for unit in other_units {
      refused = post_change(ann, jobs, 4, retype("weight", number_column("weight", unit)))
      expect refused.status() == 400
      expect refused.text_at("message")
        == "its numbers are in lb, so retype it to that unit, and then change the unit"
    }

    expect ann.get(jobs).int_at("layout") == 4
    redesign(ann, jobs, [
      retype("weight", number_column("weight", "lb")),
      to_kilograms("weight"),
      retype("who", number_column("who", "kg")),
    ])

    expect ann.get(row).text_at("values.weight") == "4.535924"
  })
}

test "the latest unit counts, and it's named just as it was given, but isn't logged" {
  with_server(() => {
    ann = sign_up("ann")
    jobs = new_table(ann, who_and_load)
    since = scenarios.checkpoint()
    redesign(ann, jobs, [
      change_unit("load", `µg "dry"`, multiply: "0.45359237"),
      retype("load", choice_column("load", ["1"])),
    ])

    refused = post_change(ann, jobs, 3, retype("load", number_column("load", "lb")))
    expect refused.status() == 400 and refused.text_at("error") == "bad_request"
    expect refused.text_at("message").contains(`µg "dry"`)
    expect not since.was_logged("dry")
  })
}

test "a split, and a retype of what a split or a combination made, take any unit" {
  with_server(() => {
    ann = sign_up("ann")
    jobs = new_table(ann, [number_column("cargo", "t")])
    redesign(ann, jobs, [
      retype("cargo", text_column("cargo")),
      split_cargo,
      retype("goods", number_column("goods", "kg")),
      combine_cargo,
      retype("cargo", number_column("cargo", "kg")),
    ])
  })
}

fn heats_by_layout(client: TestClient, row: Str) -> List<Text> {
  [1, 2, 3].map(layout => client.get("{row}?layout={layout}").text_at("values.heat"))
}

test "a change of unit may subtract, divide and add, and an edit goes back through each" {
  with_server(() => {
    ann = sign_up("ann")
    ovens = new_table(ann, [number_column("heat", "F")])
    row = new_row(ann, ovens, `{"heat":212}`)
    redesign(ann, ovens, [
      `{"op":"change_unit","column":"heat","unit":"C","subtract":32,"multiply":5,"divide":9}`,
      `{"op":"change_unit","column":"heat","unit":"K","add":273.15}`,
    ])

    expect heats_by_layout(ann, row) == ["212", "100", "373.15"]
    _ = patch_row(ann, row, 1, `{"heat":253.15}`, layout: 3)
    expect heats_by_layout(ann, row) == ["-4", "-20", "253.15"]

    stale = post_change(ann, ovens, 2, rename("heat", "temperature"))
    expect stale.status() == 409 and stale.text_at("error") == "stale_layout"
  })
}
