// Splitting and combining columns, and editing across those changes.
import json
import server/scenarios
import ./helpers {
  al_and_roe, change_unit, combine, new_row, new_table, number_column, patch_row, post_change,
  redesign, repair_lines, sign_up, split, split_who, text_column, who_and_load, with_server,
}

with scenarios

test "a split column can be edited whole or in parts" {
  with_server(() => {
    ann = sign_up("ann")
    jobs = new_table(ann, who_and_load)
    row = new_row(ann, jobs, `{"who":"Al  Roe"}`)
    expect post_change(ann, jobs, 1, split("load", text_column("first"), text_column("last")))
        .status()
      == 400
    redesign(ann, jobs, [split_who])
    expect ann.get(row).json_at("values") == `{"first":"Al","last":"Roe","load":null}`
    expect ann.get("{row}?layout=1").text_at("values.who") == "Al  Roe"

    _ = patch_row(ann, row, 1, `{"who":"Cher"}`)
    expect ann.get(row).json_at("values") == `{"first":"Cher","last":null,"load":null}`
    expect ann.get(row).json_at("flags") == `{"first":"no_separator"}`
    _ = patch_row(ann, row, 2, `{"who":"Cher Bono"}`)
    expect ann.get(row).json_at("flags") == "\{}"
    _ = patch_row(ann, row, 3, `{"first":"Sonny"}`, layout: 2)
    expect ann.get("{row}?layout=1").text_at("values.who") == "Sonny Bono"
  })
}

test "combined columns can be edited whole or in parts" {
  with_server(() => {
    ann = sign_up("ann")
    jobs = new_table(ann, who_and_load)
    row = new_row(ann, jobs, `{"who":"Al","load":5}`)
    expect post_change(ann, jobs, 1, combine("load", "load", "job", " for ")).status() == 400
    redesign(ann, jobs, [combine("load", "who", "job", " for ")])
    expect ann.get(row).json_at("values") == `{"job":"5 for Al"}`

    _ = patch_row(ann, row, 1, `{"job":"6 for Bea"}`, layout: 2)
    expect patch_row(ann, row, 1, `{"who":"Al","load":7}`).text_at("row.values.who") == "Bea"
    expect ann.get(row).json_at("values") == `{"job":"7 for Bea"}`

    // The old layout can't show this properly, and resaving what it does show is harmless.
    _ = patch_row(ann, row, 3, `{"job":"unassigned"}`, layout: 2)
    old_view = ann.get("{row}?layout=1")
    expect old_view.json_at("flags") == `{"load":"no_separator"}`
    expect ann.patch(row, old_view.body).json_at("row") == old_view.body
  })
}

test "a combined value that's over the size limit can be resaved and edited" {
  with_server(() => {
    ann = sign_up("ann")
    jobs = new_table(ann, [text_column("a"), text_column("b")])
    long = "x".repeat(4_000)
    row = new_row(ann, jobs, json.object().put("a", long).put("b", long).finish())
    redesign(ann, jobs, [combine("a", "b", "c", "-")])
    expect ann.patch(row, ann.get(row).body).int_at("row.revision") == 1
    edited = json.object().put("c", "{long}-short").finish()
    expect patch_row(ann, row, 1, edited, layout: 2).int_at("row.revision") == 2
  })
}

test "an edited text is cut at the separator that the designer chose" {
  with_server(() => {
    ann = sign_up("ann")
    (first, edited, cut, parts) = each(
      (
        "12 Main St, Springfield",
        "12 Main St, Apt 4, Shelbyville",
        split("whole", text_column("a"), text_column("b"), ", ", at: :last),
        `{"a":"12 Main St, Apt 4","b":"Shelbyville"}`,
      ),
      (
        "Al Roe",
        "Bo Van Roe",
        split("whole", text_column("a"), text_column("b"), at: :first),
        `{"a":"Bo","b":"Van Roe"}`,
      ),
      (
        "Bolt 5",
        "Bolt M8 6",
        split("whole", text_column("a"), number_column("b"), at: :last),
        `{"a":"Bolt M8","b":"6"}`,
      ),
    )

    jobs = new_table(ann, [text_column("whole")])
    row = new_row(ann, jobs, json.object().put("whole", first).finish())
    redesign(ann, jobs, [cut])
    late = patch_row(ann, row, 1, json.object().put("whole", edited).finish())
    expect ann.get(row).json_at("values") == parts and ann.get(row).json_at("flags") == "\{}"
    expect late.json_at("conflicts") == "[]" and repair_lines(ann, jobs).is_empty()
  })
}

test "a combination's older layouts keep a boundary only if it isn't at the chosen separator" {
  with_server(() => {
    ann = sign_up("ann")
    jobs = new_table(ann, [text_column("first"), text_column("last")])
    (a, b) =
      (new_row(ann, jobs, al_and_roe), new_row(ann, jobs, `{"first":"Mary Ann","last":"Smith"}`))
    redesign(ann, jobs, [combine("first", "last", "name")])
    _ = patch_row(ann, a, 1, `{"name":"Bo Van Roe"}`, layout: 2)
    _ = patch_row(ann, b, 1, `{"name":"Mary Ann Jones"}`, layout: 2)
    expect ann.get("{a}?layout=1").json_at("values") == `{"first":"Bo","last":"Van Roe"}`
    expect ann.get("{b}?layout=1").json_at("values") == `{"first":"Mary Ann","last":"Jones"}`
  })
}

test "an edit of one combined column doesn't respell the rest of today's text" {
  with_server(() => {
    ann = sign_up("ann")
    jobs = new_table(ann, [number_column("hour"), number_column("minute")])
    redesign(ann, jobs, [combine("hour", "minute", "due", ":")])
    row = new_row(ann, jobs, `{"due":"9:05"}`, layout: 2)
    _ = patch_row(ann, row, 1, `{"hour":10}`)
    expect ann.get(row).text_at("values.due") == "10:05"
  })
}

test "editing one part of a whole leaves the other's exact value alone" {
  with_server(() => {
    ann = sign_up("ann")
    jobs = new_table(ann, [text_column("cargo")])
    redesign(ann, jobs, [
      split("cargo", number_column("mass"), text_column("what")),
      change_unit("mass", "g", multiply: "1000"),
    ])

    // In kilograms, the first is rounded and the second is too small to show.
    (grams, shown) = each(("1.2344", "0.001234"), ("0.0001", "0.0001"))
    row = new_row(ann, jobs, "\{\"mass\":{grams},\"what\":\"salt\"}", layout: 3)
    expect ann.get("{row}?layout=1").text_at("values.cargo") == "{shown} salt"
    _ = patch_row(ann, row, 1, "\{\"cargo\":\"{shown} sugar\"}")
    expect ann.get(row).text_at("values.mass") == grams
      and ann.get(row).text_at("values.what") == "sugar"
  })
}

test "a late edit of a whole name keeps someone else's edit of its other part" {
  with_server(() => {
    ann = sign_up("ann")
    jobs = new_table(ann, who_and_load)
    row = new_row(ann, jobs, `{"who":"Al Roe"}`)
    redesign(ann, jobs, [split_who])
    _ = patch_row(ann, row, 1, `{"last":"Doe"}`, layout: 2)
    expect patch_row(ann, row, 1, `{"who":"Alf Roe"}`).text_at("row.values.who") == "Alf Doe"
    expect ann.get(row).json_at("values") == `{"first":"Alf","last":"Doe","load":null}`
  })
}

test "a late edit of a whole name leaves alone a part that was typed with a stray space" {
  with_server(() => {
    ann = sign_up("ann")
    jobs = new_table(ann, [text_column("who")])
    redesign(ann, jobs, [split_who])
    row = new_row(ann, jobs, `{"first":"Al ","last":"Roe"}`, layout: 2)
    _ = patch_row(ann, row, 1, `{"first":"Bob"}`, layout: 2)
    _ = patch_row(ann, row, 1, `{"who":"Al  Rowe"}`)
    expect ann.get(row).json_at("values") == `{"first":"Bob","last":"Rowe"}`
  })
}

test "a last name that's added to the whole takes no word from the first" {
  with_server(() => {
    ann = sign_up("ann")
    jobs = new_table(ann, [text_column("who")])
    redesign(ann, jobs, [split_who])
    row = new_row(ann, jobs, `{"first":"Mary Ann"}`, layout: 2)
    _ = patch_row(ann, row, 1, `{"first":"Marianne"}`, layout: 2)
    _ = patch_row(ann, row, 1, `{"who":"Mary Ann Smith"}`)
    expect ann.get(row).json_at("values") == `{"first":"Marianne","last":"Smith"}`
  })
}

const split_last = split("last", text_column("middle"), text_column("last"))

test "a late edit of a middle name keeps others' edits on both sides of it" {
  with_server(() => {
    ann = sign_up("ann")
    jobs = new_table(ann, [text_column("who")])
    row = new_row(ann, jobs, `{"who":"Al Jo Roe"}`)
    redesign(ann, jobs, [split_who, split_last])
    _ = patch_row(ann, row, 1, `{"first":"Alf","last":"Doe"}`, layout: 3)
    late = patch_row(ann, row, 1, `{"who":"Al Joe Roe"}`)
    expect late.text_at("row.values.who") == "Alf Joe Doe"
    expect late.json_at("conflicts") == `[{"column":"who","their_value":"Alf Jo Doe"}]`
    expect ann.get(row).json_at("values") == `{"first":"Alf","middle":"Joe","last":"Doe"}`
  })
}

test "a late edit of a name that others have cut anew loses none of its words" {
  with_server(() => {
    ann = sign_up("ann")
    jobs = new_table(ann, [text_column("who")])
    row = new_row(ann, jobs, `{"who":"Mary Ann van Dam"}`)
    redesign(ann, jobs, [split_who, split_last])
    _ = patch_row(ann, row, 1, `{"first":"Mary Ann","middle":"de","last":"Dam"}`, layout: 3)
    late = patch_row(ann, row, 1, `{"who":"May Ann van Dam"}`)
    expect late.text_at("conflicts.0.their_value") == "Mary Ann de Dam"
    expect ann.get(row).json_at("values") == `{"first":"May","middle":"Ann","last":"van Dam"}`
  })
}

test "a late edit isn't lost when others' edits make its whole look unchanged" {
  with_server(() => {
    ann = sign_up("ann")
    jobs = new_table(ann, [text_column("a"), text_column("b")])
    row = new_row(ann, jobs, `{"b":"Cher"}`)
    redesign(ann, jobs, [combine("a", "b", "who"), split_who])
    _ = patch_row(ann, row, 1, `{"a":"Al","b":null}`)
    expect patch_row(ann, row, 1, `{"a":"Cher"}`).json_at("row.values") == `{"a":"Cher","b":null}`
    expect ann.get(row).text_at("values.first") == "Cher"
  })
}

// README.md gives this and the next as limits.
test "correcting a lone second part in the whole moves it, or its start, to the first column" {
  with_server(() => {
    ann = sign_up("ann")
    jobs = new_table(ann, [text_column("who")])
    redesign(ann, jobs, [split_who])
    a = new_row(ann, jobs, `{"last":"Van Dyke"}`, layout: 2)
    b = new_row(ann, jobs, `{"last":"Smyth"}`, layout: 2)
    _ = patch_row(ann, a, 1, `{"who":"Van Dijk"}`)
    _ = patch_row(ann, b, 1, `{"who":"Smith"}`)
    expect ann.get(a).json_at("values") == `{"first":"Van","last":"Dijk"}`
    expect ann.get(b).json_at("values") == `{"first":"Smith","last":null}`
    expect repair_lines(ann, jobs) == ["first no_separator Smith"]
  })
}

test "a spelling that's corrected after a split doesn't survive an edit of the other part" {
  with_server(() => {
    ann = sign_up("ann")
    jobs = new_table(ann, [text_column("time")])
    row = new_row(ann, jobs, `{"time":"9:5"}`)
    redesign(ann, jobs, [split("time", number_column("hour"), number_column("minute"), ":")])
    expect patch_row(ann, row, 1, `{"time":"9:05"}`).text_at("row.values.time") == "9:05"
    _ = patch_row(ann, row, 2, `{"hour":10}`, layout: 2)
    expect ann.get("{row}?layout=1").text_at("values.time") == "10:5"
  })
}
