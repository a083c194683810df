// Fixing or dismissing a whole group of repairs (rules 10 to 12).
import json
import tasks
import server/scenarios { anonymous }
import ./helpers {
  add_person, al_and_roe, bulk_dismiss, bulk_fix, delete_column, Deliveries, deliveries, fix_loads,
  last_batch, merge_across_split, new_row, new_table, patch_row, post_row, redesign, repair_lines,
  RepairRequest, revisions, sign_up, split_who, text_column, with_server, with_value,
}

with scenarios

const fix_rushes = RepairRequest {
  column: 5,
  problem: :not_a_choice,
  was: "asap",
  typed_in: 3,
  value: `"high"`,
}

test "a group is fixed at once, in the unit that it was typed in" {
  with_server(() => {
    Deliveries { ann, path, a, b, c, d, .. } = deliveries()
    expect bulk_fix(ann, path, fix_loads).body == last_batch(2)
    for row in [a, b] {
      expect ann.get(row).text_at("values.load") == "544.310844"
      expect ann.get("{row}?layout=1").text_at("values.load") == "1200"
    }

    expect ann.get(d).text_at("flags.load") == "not_a_number"
    expect bulk_fix(ann, path, fix_loads).body == last_batch(0)
    expect revisions(ann, [a, b, c, d]) == [2, 2, 1, 1]
    expect ann.post("{d}/fix", `{"column":4,"was":"1,200","value":1200}`).text_at("row.values.load")
      == "1200"

    expect bulk_fix(ann, path, RepairRequest { ..fix_rushes, value: "null" }).body == last_batch(2)
    expect ann.get("{a}?layout=1").json_at("values.rush") == "null"
  })
}

test "a bulk fix spares a corrected value, outlasts a stale copy and isn't remembered" {
  with_server(() => {
    Deliveries { ann, bo, path, a, b, c, d } = deliveries()
    stale = bo.get("{a}?layout=1").body
    _ = patch_row(bo, b, 1, `{"rush":"Low"}`, layout: 3)
    expect bulk_fix(ann, path, fix_rushes).body == last_batch(1)
    expect [a, b, c, d].map(row => ann.get(row).text_at("values.rush"))
      == ["High", "Low", "ASAP", "asap"]
    expect [c, d].all(row => ann.get(row).text_at("flags.rush") == "not_a_choice")

    late = bo.patch(a, with_value(stale, "driver", "Bo"))
    expect late.text_at("row.values.driver") == "Bo" and late.json_at("conflicts") == "[]"
    expect ann.get(a).text_at("values.rush") == "High"
    expect post_row(bo, path, `{"rush":"asap"}`).text_at("repairs.0.problem") == "not_a_choice"
  })
}

test "a bulk fix that's refused changes nothing, and is refused even if nothing matches" {
  with_server(() => {
    Deliveries { ann, bo, path, .. } = deliveries()
    before = ann.get("{path}/rows").body
    for wrong in [
      RepairRequest { ..fix_rushes, value: `"Hgh"` },
      RepairRequest { ..fix_rushes, was: "nowhere", value: `"Hgh"` },
      RepairRequest { ..fix_rushes, was: "nowhere", value: json.quote("high".pad_end(4_001)) },
      RepairRequest { ..fix_rushes, value_in: 2 },
      RepairRequest { ..fix_rushes, problem: :check_merge },
      RepairRequest { ..fix_rushes, problem: :column_deleted },
      RepairRequest { ..fix_rushes, typed_in: none },
      RepairRequest { ..fix_rushes, value: none },
      RepairRequest { ..fix_loads, value: `"0.000001"` },
    ] {
      expect bulk_fix(ann, path, wrong).status() == 400
    }

    expect bulk_dismiss(ann, path, RepairRequest { column: 5, problem: :not_a_choice }).status()
      == 400
    expect [bo, sign_up("cy"), anonymous()].map(other => bulk_fix(other, path, fix_rushes).status())
      == [403, 404, 401]
    retired = bulk_fix(ann, path, RepairRequest { ..fix_rushes, column: 3 })
    expect retired.status() == 409 and retired.text_at("error") == "stale_repair"
    expect ann.get("{path}/rows").body == before
  })
}

test "bulk fixes that race with a correction and a deletion undo neither" {
  with_server(() => {
    Deliveries { ann, bo, path, a, b, .. } = deliveries()
    gone = new_row(ann, path, `{"rush":"asap"}`)
    replies = simulate(only: [], () => tasks.map_index(4, i => match i {
      0 | 1 => bulk_fix(ann, path, fix_rushes)
      2 => patch_row(bo, b, 1, `{"rush":"Low"}`, layout: 3)
      else => bo.delete(gone)
    }))

    expect replies.map(reply => reply.status()) == [200, 200, 200, 204]
    expect [a, b].map(row => ann.get(row).text_at("values.rush")) == ["High", "Low"]
    expect revisions(ann, [a, b]) == [2, 2 + replies[2].int_at("conflicts.size")]
    expect ann.get(gone).status() == 404
  })
}

test "a bulk dismissal takes off only the problem that it names" {
  with_server(() => {
    ann = sign_up("ann")
    jobs = new_table(ann, [text_column("who")])
    row = new_row(ann, jobs, `{"who":"Al Roe"}`)
    redesign(ann, jobs, [split_who])
    _ = patch_row(ann, row, 1, `{"first":"Alan"}`, layout: 2)
    _ = patch_row(ann, row, 1, `{"who":"Bo Roe"}`)
    redesign(ann, jobs, [delete_column("first")])
    _ = patch_row(ann, row, 3, `{"first":"Alan"}`, layout: 2)
    expect repair_lines(ann, jobs) == ["first column_deleted Alan", "first check_merge Alan"]

    merges = RepairRequest { column: 2, problem: :check_merge }
    expect bulk_dismiss(ann, jobs, merges).body == last_batch(1)
    expect repair_lines(ann, jobs) == ["first column_deleted Alan"]
    expect revisions(ann, [row]) == [5]
    expect ann.get("{row}?layout=2").json_at("values") == `{"first":"Alan","last":"Roe"}`

    exact = RepairRequest { column: 2, problem: :column_deleted, was: "Alan", typed_in: 2 }
    for other in [
      RepairRequest { ..exact, was: "alan" },
      RepairRequest { ..exact, typed_in: 1 },
      RepairRequest { ..exact, column: 99 },
    ] {
      expect bulk_dismiss(ann, jobs, other).body == last_batch(0)
    }

    expect bulk_dismiss(ann, jobs, exact).body == last_batch(1)
      and repair_lines(ann, jobs).is_empty()
  })
}

test "a bulk dismissal counts entries, gives their row one revision, and is the designer's" {
  with_server(() => {
    (ann, bo) = (sign_up("ann"), sign_up("bo"))
    (jobs, row, _) = merge_across_split(ann, "A B", al_and_roe, `{"who":"Bo Doe"}`)
    _ = patch_row(ann, row, 1, `{"who":"Cy Doe"}`)
    _ = add_person(ann, jobs, "bo")
    (route, merges) = ("{jobs}/repairs/dismiss", `{"column":3,"problem":"check_merge"}`)
    expect [bo, sign_up("cy"), anonymous()].map(other => other.post(route, merges).status())
      == [403, 404, 401]
    for wrong in [
      `{"column":3,"problem":"not_a_choice"}`,
      `{"column":3,"problem":"check_merge","was":null}`,
      `{"column":3,"problem":"check_merge","typed_in":null}`,
      `{"column":3}`,
      `{"problem":"check_merge"}`,
    ] {
      expect ann.post(route, wrong).status() == 400
    }

    keyed = ann.with_header("idempotency-key", "key")
    for _ in 0..2 { expect keyed.post(route, merges).body == last_batch(2) }
    expect repair_lines(ann, jobs) == ["last check_merge Roe"] and revisions(ann, [row]) == [5]
  })
}
