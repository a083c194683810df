// The repair list and its summary, and repairing one value.
import json
import server/scenarios
import ./helpers {
  choice_column, delete_column, Deliveries, deliveries, group_lines, load_in_pounds, new_row,
  new_table, patch_row, redesign, RepairPage, RepairRequest, retype, sign_up, single_fix, split_who,
  text_column, to_kilograms, who_and_load, with_server,
}

with scenarios

const empty_summary = `{"total":0,"groups":[]}`

test "the repair list shows each value that won't convert beside what was typed" {
  with_server(() => {
    ann = sign_up("ann")
    jobs = new_table(ann, [text_column("load")])
    for load in [`"10"`, `" about 5 "`, `" 100.0"`] { _ = new_row(ann, jobs, "\{\"load\":{load}}") }
    expect ann.get("{jobs}/repairs").body == `{"repairs":[],"next":null}`
    redesign(ann, jobs, [retype("load", load_in_pounds), to_kilograms("load")])
    listed = ann.get("{jobs}/repairs")
    expect listed.int_at("repairs.size") == 1
      and listed.text_at("repairs.0.original") == " about 5 "
    expect listed.json_at("repairs.0.column") == `{"id":3,"name":"load","unit":"kg"}`

    redesign(ann, jobs, [retype("load", choice_column("size", ["S"]), `{"4.535924":"S"}`)])

    first = ann.get("{jobs}/repairs?limit=1")
    expect first.int_at("repairs.size") == 1
      and first.text_at("repairs.0.problem") == "not_a_number"
    second = ann.get("{jobs}/repairs?limit=1&from={first.text_at("next")}")
    expect second.text_at("repairs.0.value") == "45.359237"
    expect second.text_at("repairs.0.original") == " 100.0" and second.json_at("next") == "null"
    expect second.json_at("repairs.0.typed_in") == `{"id":1,"name":"load"}`
  })
}

test "a late edit to a deleted column is on the repair list, and the values before it aren't" {
  with_server(() => {
    ann = sign_up("ann")
    jobs = new_table(ann, who_and_load)
    row = new_row(ann, jobs, `{"who":"Al","load":"heavy"}`)
    redesign(ann, jobs, [to_kilograms("load"), delete_column("load")])
    expect patch_row(ann, row, 1, `{"who":"Bea","load":"heavy"}`).json_at("repairs") == "[]"

    late = patch_row(ann, row, 2, `{"load":"100"}`)
    expect late.text_at("repairs.0.problem") == "column_deleted"
    expect late.text_at("repairs.0.original") == "100"
    expect ann.get("{jobs}/repairs").json_at("repairs") == late.json_at("repairs")
    expect patch_row(ann, row, 3, `{"load":null}`).json_at("repairs") == "[]"
  })
}

test "the repair list can be narrowed to a column, a problem or both" {
  with_server(() => {
    Deliveries { ann, path, a, b, d, .. } = deliveries()
    loads = json.decode<RepairPage>(ann.get("{path}/repairs?problem=not_a_number").body).repairs
    expect loads.map(each => Text("{path}/rows/{each.row}")) == [a, b, d]
    expect loads.all(each => each.column.id == 4)
    for query in ["column=5&problem=not_a_number", "column=2", "column=99"] {
      expect ann.get("{path}/repairs?{query}").body == `{"repairs":[],"next":null}`
    }

    expect ann.get("{path}/repairs?problem=typo").status() == 400

    // Only the entries that match count toward a page's limit.
    first = ann.get("{path}/repairs?column=5&limit=3")
    second = ann.get("{path}/repairs?column=5&from={first.text_at("next")}")
    expect first.int_at("repairs.size") == 3 and second.int_at("repairs.size") == 1
  })
}

test "the summary counts each group of repairs, largest first" {
  with_server(() => {
    Deliveries { bo, path, .. } = deliveries()
    expect group_lines(bo, path)
      == ["4 1,200 2 x2", "5 asap 3 x2", "4 1,200 4 x1", "5 ASAP 3 x1", "5 asap 5 x1"]
    summary = "{path}/repairs/summary"
    all = bo.get(summary)
    expect all.int_at("total") == 7 and all.text_at("groups.0.problem") == "not_a_number"
    expect all.json_at("groups.0.column") == `{"id":4,"name":"load","unit":"kg"}`
    expect all.json_at("groups.0.typed_in") == `{"id":2,"name":"load","unit":"lb"}`

    expect bo.get("{summary}?column=5").int_at("total") == 4
    expect bo.get("{summary}?column=5&problem=not_a_number").body == empty_summary
    expect bo.get("{summary}?column=99").body == empty_summary
    expect bo.get("{summary}?problem=typo").status() == 400
    expect sign_up("cy").get(summary).status() == 404
  })
}

test "the summary shows 200 groups, and its total counts the others too" {
  with_server(() => {
    ann = sign_up("ann")
    jobs = new_table(ann, who_and_load)
    for n in 0..202 {
      _ = new_row(ann, jobs, "\{\"load\":\"x{min(n, 200).zero_pad(3)}\"}")
    }

    groups = group_lines(ann, jobs)
    expect groups.size == 200 and groups[0] == "2 x200 2 x2" and groups[199] == "2 x198 2 x1"
    expect ann.get("{jobs}/repairs/summary").int_at("total") == 202
  })
}

test "a flagged value can be fixed or accepted, unless it or its column has changed" {
  with_server(() => {
    ann = sign_up("ann")
    jobs = new_table(ann, who_and_load)
    row = new_row(ann, jobs, `{"who":"Cher","load":"ten"}`)
    redesign(ann, jobs, [split_who, to_kilograms("load")])
    for stale in [`{"column":2,"was":"ten","value":10}`, `{"column":5,"was":"two","value":2}`] {
      expect ann.post("{row}/fix", stale).text_at("error") == "stale_repair"
    }

    expect ann.post("{row}/fix", `{"column":5,"was":"ten","value":4.5359237}`)
        .int_at("repairs.size")
      == 2
    expect ann.post("{row}/fix", `{"column":5,"was":"4.5359237","value":4.535924}`)
        .int_at("repairs.size")
      == 1
    accept = `{"column":3,"was":"Cher","value":"Cher"}`
    expect ann.post("{row}/fix", accept).json_at("repairs") == "[]"
    expect ann.post("{row}/fix", accept).status() == 409
    expect ann.get("{row}?layout=1").json_at("values") == `{"who":"Cher","load":"10.000001"}`
  })
}

test "a fix that's typed in an earlier unit is converted, or flagged as it was typed" {
  with_server(() => {
    Deliveries { bo, a, b, d, .. } = deliveries()
    in_pounds = RepairRequest { column: 4, was: "1,200", value: "1200", value_in: 2 }
    for other in [1, 3, 5, 99] {
      expect single_fix(bo, a, RepairRequest { ..in_pounds, value_in: other }).status() == 400
    }

    expect single_fix(bo, a, in_pounds).text_at("row.values.load") == "544.310844"
    expect bo.get("{a}?layout=1").text_at("values.load") == "1200"
    in_kilograms = RepairRequest { ..in_pounds, value_in: 4 }
    expect single_fix(bo, d, in_kilograms).text_at("row.values.load") == "1200"

    lots = single_fix(bo, b, RepairRequest { ..in_pounds, value: `"lots"` })
    expect lots.text_at("repairs.0.problem") == "not_a_number"
    expect lots.text_at("repairs.0.value") == "lots"
      and lots.text_at("repairs.0.original") == "lots"
    expect lots.int_at("repairs.0.typed_in.id") == 2
  })
}

test "a late edit to a deleted column can be dismissed, and is still in its layout" {
  with_server(() => {
    ann = sign_up("ann")
    jobs = new_table(ann, who_and_load)
    redesign(ann, jobs, [delete_column("who")])
    row = new_row(ann, jobs, `{"who":"Al"}`)
    expect ann.post("{row}/fix", `{"column":1,"was":"Al","value":"Bea"}`).status() == 409
    expect ann.post("{row}/dismiss", `{"column":1,"was":"Bea"}`).status() == 409
    expect ann.post("{row}/dismiss", `{"column":1,"was":"Al"}`).json_at("repairs") == "[]"
    expect patch_row(ann, row, 1, `{"who":"Al","load":1}`).json_at("repairs") == "[]"
    expect ann.get("{row}?layout=1").text_at("values.who") == "Al"
  })
}
