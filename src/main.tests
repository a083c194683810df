// These tests try all of the routes together, on a simulated network, disk and clock. The tests of
// each subject are in scenes/.
import json
import server/access_test { Customer }
import server/request_search
import server/scenarios { anonymous }
import server/two_worlds
import ./scenes/helpers {
  add_column, add_person, asap_is_high, bulk_dismiss, bulk_fix, choice_column, combine,
  delete_column, last_batch, low_or_high, new_row, new_table, number_column, patch_row, post_change,
  post_row, redesign, rename, RepairRequest, retype, sign_up, split, split_who, text_column,
  to_kilograms, who_and_load, with_server,
}

with scenarios

const heavy_to_five = RepairRequest {
  column: 7,
  problem: :not_a_number,
  was: "heavy",
  typed_in: 2,
  value: `"5"`,
  value_in: 2,
}

const late_notes = RepairRequest { column: 3, problem: :column_deleted, was: "late", typed_in: 3 }

// Bo designs a table that Ann contributes to, and Cy used to contribute to hers.
test "nothing that an outsider is sent depends on what a table holds" {
  set_time_limit(5m)
  two_worlds.run(with_server, worlds => {
    (ann, bo, cy) = (sign_up("ann"), sign_up("bo"), sign_up("cy"))
    (jobs, bos_jobs) = (new_table(ann, who_and_load), new_table(bo, who_and_load))
    _ = add_person(bo, bos_jobs, "ann")
    cy_id = add_person(ann, jobs, "cy").text_at("id")
    row = new_row(cy, jobs, `{"who":"Al Roe"}`)
    _ = ann.delete("{jobs}/people/{cy_id}")
    _ = worlds.secretly(owner: ann, outsiders: [bo, cy, anonymous()], () => {
      redesign(ann, jobs, [split_who])
      _ = patch_row(ann, row, 1, `{"who":"Cher"}`)
      _ = new_table(ann, [text_column("plan")])
      post_row(ann, jobs, `{"load":"heavy"}`)
    })

    for outsider in [bo, cy, anonymous()] {
      _ = post_change(outsider, jobs, 1, split_who)
      _ = patch_row(outsider, row, 2, `{"who":"Cher"}`)
      _ = outsider.post("{row}/fix", `{"column":3,"was":"Cher","value":"Cher"}`)
      _ = outsider.post("{row}/dismiss", `{"column":3,"was":"Cher"}`)
      _ = bulk_fix(outsider, jobs, RepairRequest { ..heavy_to_five, column: 2 })
      _ = bulk_dismiss(outsider, jobs, late_notes)
    }

    _ = post_row(bo, bos_jobs, `{"load":"light"}`)
  })
}

// One team, with a table that has been through each route. The next two tests find the routes by
// themselves. For them to repeat a change, the columns that it names have to be there at the end,
// and it has to come after the contributor's last request.
fn set_up_team(name: Str) -> Customer {
  (designer, contributor, leaver) = (sign_up(name), sign_up("{name}2"), sign_up("{name}3"))
  jobs = new_table(designer, who_and_load + [text_column("note"), choice_column("rush", ["asap"])])
  _ = add_person(designer, jobs, contributor.name)
  leaver_id = add_person(designer, jobs, leaver.name).text_at("id")
  values =
    json.object().put("who", "{name}-alone").put("load", "heavy").put("note", "late").finish()
  row = new_row(contributor, jobs, values)
  _ = patch_row(contributor, row, 1, `{"rush":"asap"}`)
  redesign(designer, jobs, [
    split("who", text_column("who"), text_column("last")),
    to_kilograms("load"),
    delete_column("note"),
    add_column(text_column("note")),
    retype("rush", low_or_high, asap_is_high),
    add_column(number_column("fee", "EUR")),
    combine("fee", "last", "terms", "/"),
    combine("note", "terms", "note", "/"),
    add_column(text_column("terms")),
    rename("who", "who"),
  ])

  _ = new_row(designer, jobs, values)
  _ = patch_row(designer, row, 1, `{"who":"Al Roe","note":"later"}`)
  expect designer.post("{row}/fix", `{"column":7,"was":"heavy","value":"5","value_in":2}`).status()
    == 200
  expect bulk_fix(designer, jobs, heavy_to_five).body == last_batch(1)
  expect designer.post("{row}/dismiss", `{"column":3,"was":"later"}`).status() == 200
  expect bulk_dismiss(designer, jobs, late_notes).body == last_batch(1)
  Customer {
    people: [designer, contributor],
    refused: [
      (contributor, "POST DELETE /tables/:table_id/changes"),
      (contributor, "POST DELETE /tables/:table_id/people/*"),
      (contributor, "POST /tables/:table_id/repairs/*"),
    ],
    leavers: [(leaver, designer.new_request("DELETE", "{jobs}/people/{leaver_id}", ""))],
  }
}

test "each route keeps teams apart" {
  set_time_limit(5m)

  // A designer may add any member by name, including one who is in another team too. And she may
  // give a column any name, including one that another team uses.
  access_test.run(with_server, set_up_team, [
    :shared_input("POST /tables/:table_id/people", "name"),
    :shared_input("POST /tables/:table_id/changes", "name"),
  ])
}

test "no sequence of requests breaks a rule or gets a 500" (seed: request_search.Seed) {
  set_time_limit(5m)
  request_search.run(with_server, seed, set_up_team)
}
