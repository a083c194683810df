// Crashes, failing disks, and writes that are sent again with their idempotency key.
import tasks
import server/scenarios { Reply, TestClient }
import ./helpers {
  add_person, bulk_fix, delete_column, Deliveries, deliveries, fix_loads, last_batch, new_row,
  new_table, patch_row, post_change, post_row, redesign, revisions, sign_up, split_who,
  who_and_load, with_server,
}

with scenarios

// Three people act at once: one splits a column, one edits late and one adds a row late.
fn act(client: TestClient, jobs: Str, row: Str, part: Int) -> Reply {
  keyed = client.with_header("idempotency-key", "key-{part}")
  match part {
    0 => post_change(keyed, jobs, 1, split_who)
    1 => patch_row(keyed, row, 1, `{"who":"Bea Doe"}`)
    else => post_row(keyed, jobs, `{"who":"Cher"}`)
  }
}

// This runs many times, with a crash, a power loss or a failing disk at each write in turn.
test "whatever fails, what's acknowledged is kept and a retry doesn't repeat it" {
  set_time_limit(5m)
  with_server(() => {
    ann = sign_up("ann")
    jobs = new_table(ann, who_and_load)
    row = new_row(ann, jobs, `{"who":"Al Roe"}`)
    replies = simulate(() => tasks.map_index(3, part => act(ann, jobs, row, part)))
    if replies[0].end is :status(201) { expect ann.get(jobs).int_at("layout") == 2 }
    if replies[1].end is :status(200) { expect ann.get(row).contains("Doe") }
    if replies[2].end is :status(201) { expect ann.get("{jobs}/rows").contains("Cher") }

    expect tasks.map_index(3, part => act(ann, jobs, row, part).status()) == [201, 200, 201]
    listed = ann.get("{jobs}/rows")
    expect listed.int_at("rows.size") == 2 and listed.int_at("rows.0.revision") == 2
    expect listed.json_at("rows.0.values") == `{"first":"Bea","last":"Doe","load":null}`
    expect ann.get("{row}?revision=1").text_at("values.last") == "Roe"
    expect ann.get("{jobs}/repairs").text_at("repairs.0.original") == "Cher"
  })
}

// This runs many times, with a crash, a power loss or a failing disk at each write in turn.
test "whatever fails, a batch is saved whole or not at all" {
  set_time_limit(5m)
  with_server(() => {
    Deliveries { ann, path, a, b, .. } = deliveries()
    keyed = ann.with_header("idempotency-key", "key")
    reply = simulate(() => bulk_fix(keyed, path, fix_loads))
    saved = revisions(ann, [a, b])
    expect saved == [2, 2] or (saved == [1, 1] and reply.end is not :status(200))
    expect bulk_fix(keyed, path, fix_loads).body == last_batch(2)
    expect revisions(ann, [a, b]) == [2, 2]
  })
}

test "a retry after days offline doesn't add a row twice" {
  with_server(() => {
    ann = sign_up("ann")
    jobs = new_table(ann, who_and_load)
    keyed = ann.with_header("idempotency-key", "key")
    first = new_row(keyed, jobs, `{"who":"Al"}`)
    scenarios.wait(24h * 13)
    expect new_row(keyed, jobs, `{"who":"Al"}`) == first
  })
}

test "a bulk fix's retry gets the first reply, even once its column is gone" {
  with_server(() => {
    Deliveries { ann, path, .. } = deliveries()
    keyed = ann.with_header("idempotency-key", "key")
    expect bulk_fix(keyed, path, fix_loads).body == last_batch(2)
    redesign(ann, path, [delete_column("load")])
    expect bulk_fix(keyed, path, fix_loads).body == last_batch(2)
  })
}

test "a retry doesn't show a row to someone who has been removed since" {
  with_server(() => {
    (ann, bo) = (sign_up("ann"), sign_up("bo").with_header("idempotency-key", "key"))
    jobs = new_table(ann, who_and_load)
    bo_id = add_person(ann, jobs, "bo").text_at("id")
    row = new_row(ann, jobs, `{"who":"Al Roe"}`)
    expect patch_row(bo, row, 1, `{"load":1}`).contains("Al Roe")
    _ = ann.delete("{jobs}/people/{bo_id}")
    expect not patch_row(bo, row, 1, `{"load":1}`).contains("Al Roe")
  })
}

// README.md gives this as a limit.
test "once its author has been removed from any table, a retry is only told that it's done" {
  with_server(() => {
    (ann, bo) = (sign_up("ann"), sign_up("bo"))
    (anns_jobs, bos_jobs) = (new_table(ann, who_and_load), new_table(bo, who_and_load))
    bo_id = add_person(ann, anns_jobs, "bo").text_at("id")
    keyed = bo.with_header("idempotency-key", "key")
    expect post_row(keyed, bos_jobs, `{"who":"Al"}`).status() == 201
    expect ann.delete("{anns_jobs}/people/{bo_id}").status() == 204

    retry = post_row(keyed, bos_jobs, `{"who":"Al"}`)
    expect retry.status() == 409 and retry.text_at("error") == "already_done"
    expect bo.get("{bos_jobs}/rows").int_at("rows.size") == 1
  })
}
