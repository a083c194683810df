// Which combinations clear the flag of a text that couldn't be cut, and which keep it.
import json
import server/scenarios { TestClient, kill, start }
import ./helpers {
  asap_is_high, combine, combine_cargo, delete_column, group_lines, low_or_high, new_row, new_table,
  number_column, patch_row, redesign, rename, repair_lines, RepairRequest, retype, set_places,
  sign_up, single_fix, split, split_cargo, split_who, text_column, to_kilograms, with_server,
}

with scenarios

// Ann's table and its rows, of which `b` couldn't be split. Layout 2 has a load in pounds and its
// goods, layout 3 has the load in kilograms, and layout 4 has them combined again in column 5.
data Cargoes { ann: TestClient, path: Text, a: Text, b: Text }

fn cargoes() -> Cargoes {
  ann = sign_up("ann")
  path = new_table(ann, [text_column("cargo")])
  (a, b) = (new_row(ann, path, `{"cargo":"1200 salt"}`), new_row(ann, path, `{"cargo":"1200"}`))
  redesign(ann, path, [split_cargo, to_kilograms("load"), combine_cargo])
  Cargoes { ann, path, a, b }
}

test "a text that wasn't split, and so missed a change of unit, stays flagged when it's combined" {
  with_server(() => {
    Cargoes { ann, path, a, b } = cargoes()
    kill()
    start([])
    expect ann.get(a).text_at("values.cargo") == "544.310844 salt"
    expect ann.get(a).json_at("flags") == "\{}" and ann.get(b).text_at("values.cargo") == "1200"
    expect ann.get(b).json_at("flags") == `{"cargo":"no_separator"}`
    expect group_lines(ann, path) == ["5 1200 1 x1"]
    expect ann.get("{path}/repairs").text_at("repairs.0.original") == "1200"
    for layout in 1..=4 {
      expect ann.patch(b, ann.get("{b}?layout={layout}").body).int_at("row.revision") == 1
    }

    _ = patch_row(ann, b, 1, `{"goods":"salt"}`, layout: 3)
    redesign(ann, path, [split("cargo", number_column("load", "kg"), text_column("goods"))])
    expect ann.get(b).json_at("flags") == `{"load":"no_separator"}`
    expect repair_lines(ann, path) == ["load no_separator 1200 salt"]
  })
}

test "once such a text is fixed, a late edit of its other part doesn't flag it again" {
  with_server(() => {
    Cargoes { ann, path, b, .. } = cargoes()
    value = each("1200", "1200 sugar")
    fix = RepairRequest { column: 5, was: "1200", value: json.quote(value) }
    expect single_fix(ann, b, fix).json_at("repairs") == "[]"
    _ = patch_row(ann, b, 2, `{"goods":"salt"}`, layout: 3)
    expect ann.get(b).text_at("values.cargo") == "1200 salt" and repair_lines(ann, path).is_empty()
  })
}

test "a combined text that can't be cut doesn't pass for pounds in the layout before the split" {
  with_server(() => {
    Cargoes { ann, a, .. } = cargoes()
    expect patch_row(ann, a, 1, `{"cargo":"500"}`, layout: 4).json_at("row.flags") == "\{}"
    expect ann.get("{a}?layout=1").json_at("flags") == `{"cargo":"no_separator"}`
  })
}

test "combining a split's parts clears its flag only if neither has been converted" {
  with_server(() => {
    ann = sign_up("ann")
    (between, is_flagged) = each(
      (retype("rush", low_or_high, asap_is_high), true),
      (retype("rest", text_column("rest")), true),
      (rename("rush", "rush"), false),
      (rename("rest", "rest"), false),
    )

    jobs = new_table(ann, [text_column("note")])
    row = new_row(ann, jobs, `{"note":"asap"}`)
    redesign(ann, jobs, [
      split("note", text_column("rush"), text_column("rest")),
      between,
      combine("rush", "rest", "note"),
    ])

    expect ann.get(row).text_at("values.note") == "asap"
    expect ann.get(row).json_at("flags")
      == if is_flagged { `{"note":"no_separator"}` } else { "\{}" }
    expect repair_lines(ann, jobs).size == if is_flagged { 1 } else { 0 }
  })
}

test "renaming a split's part and setting its places don't keep a combination from clearing it" {
  with_server(() => {
    ann = sign_up("ann")
    jobs = new_table(ann, [text_column("cargo")])
    row = new_row(ann, jobs, `{"cargo":"1200"}`)
    redesign(ann, jobs, [
      split_cargo,
      set_places("load", "1"),
      rename("load", "weight"),
      combine("weight", "goods", "cargo"),
    ])

    expect ann.get(row).text_at("values.cargo") == "1200" and repair_lines(ann, jobs).is_empty()
  })
}

// Today's text has no separator, so older layouts show all of it in `a`, flagged. That flag is only
// theirs, until a late edit of `b` joins it to something that then misses a change.
test "a value that's joined to a text that older layouts can't cut keeps a flag that it needs" {
  with_server(() => {
    ann = sign_up("ann")
    join_both = combine("a", "b", "cargo")
    b_to_kilograms = to_kilograms("b")
    cut_again = split("cargo", text_column("cargo"), number_column("b", "lb"))
    (between, late, is_flagged) = each<(List<Str>, Str, Bool)>(
      ([join_both], "12", false),
      ([b_to_kilograms, join_both], "12", false),
      ([b_to_kilograms, join_both], "1,200", true),
      ([join_both, cut_again, b_to_kilograms], "12", true),
      ([join_both, retype("cargo", text_column("cargo"))], "12", true),
    )

    jobs = new_table(ann, [text_column("a"), number_column("b", "lb"), text_column("c")])
    redesign(ann, jobs, between)
    redesign(ann, jobs, [combine("cargo", "c", "all", "/")])
    row = new_row(ann, jobs, `{"all":"salt"}`, layout: between.size + 2)
    _ = patch_row(ann, row, 1, json.object().put("b", late).finish())
    expect repair_lines(ann, jobs).size == if is_flagged { 1 } else { 0 }
  })
}

test "combining a split's parts the other way round doesn't clear its flag" {
  with_server(() => {
    ann = sign_up("ann")
    jobs = new_table(ann, [text_column("who")])
    (a, b) = (new_row(ann, jobs, `{"who":"Al Roe"}`), new_row(ann, jobs, `{"who":"Cher"}`))
    redesign(ann, jobs, [split_who, combine("last", "first", "who", ", ")])
    expect ann.get(a).text_at("values.who") == "Roe, Al" and ann.get(a).json_at("flags") == "\{}"
    expect ann.get(b).text_at("values.who") == "Cher"
    expect ann.get(b).json_at("flags") == `{"who":"no_separator"}`
    expect group_lines(ann, jobs) == ["4 Cher 1 x1"]

    _ = patch_row(ann, a, 1, `{"who":"Doe, Al"}`, layout: 3)
    expect ann.get("{a}?layout=1").text_at("values.who") == "Al Doe"
  })
}

// README.md gives this as a limit.
test "deleting a split's first column takes the texts that weren't split off the repair list" {
  with_server(() => {
    ann = sign_up("ann")
    jobs = new_table(ann, [text_column("who")])
    _ = new_row(ann, jobs, `{"who":"Cher"}`)
    redesign(ann, jobs, [split_who])
    expect repair_lines(ann, jobs) == ["first no_separator Cher"]
    redesign(ann, jobs, [delete_column("first")])
    expect repair_lines(ann, jobs).is_empty()
  })
}
