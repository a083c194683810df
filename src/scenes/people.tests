// Who may see and change a table.
import server/scenarios { anonymous }
import ./helpers {
  add_column, add_person, asap_is_high, combine, delete_column, low_or_high, new_table,
  number_column, post_change, rename, retype, set_places, sign_up, split_who, text_column,
  to_kilograms, who_and_load, with_server,
}

with scenarios

test "a table is only for the people whom its designer adds" {
  with_server(() => {
    (ann, bo) = (sign_up("ann"), sign_up("bo"))
    jobs = new_table(ann, [text_column("who")])
    expect bo.get(jobs).status() == 404 and bo.get("/tables").int_at("tables.size") == 0
    expect add_person(bo, jobs, "bo").status() == 404
    expect add_person(ann, jobs, "nobody").status() == 404

    bo_id = add_person(ann, jobs, "bo").text_at("id")
    expect bo.get(jobs).text_at("role") == "contributor"
    expect bo.get("/tables").text_at("tables.0.name") == "ann's jobs"
    expect bo.get("{jobs}/people").int_at("people.size") == 2
    expect add_person(bo, jobs, "bo").status() == 403
    expect bo.delete("{jobs}/people/{bo_id}").status() == 403

    expect ann.delete("{jobs}/people/{bo_id}").status() == 204
    expect bo.get(jobs).status() == 404
  })
}

test "a designer can't be demoted or removed" {
  with_server(() => {
    ann = sign_up("ann")
    jobs = new_table(ann, [text_column("who")])
    added = add_person(ann, jobs, "ann")
    expect added.text_at("role") == "designer"
    expect ann.delete("{jobs}/people/{added.text_at("id")}").status() == 409
  })
}

test "each kind of change is refused to everyone but the designer" {
  with_server(() => {
    (ann, bo, cy, di) = (sign_up("ann"), sign_up("bo"), sign_up("cy"), sign_up("di"))
    jobs = new_table(ann, who_and_load + [text_column("rush")])
    _ = add_person(ann, jobs, "bo")
    _ = ann.delete("{jobs}/people/{add_person(ann, jobs, "cy").text_at("id")}")
    _ = new_table(di, who_and_load)
    for done, change in [
      add_column(number_column("fee", "EUR")),
      rename("fee", "price"),
      delete_column("price"),
      retype("rush", low_or_high, asap_is_high),
      to_kilograms("load"),
      set_places("load", "1"),
      split_who,
      combine("first", "last", "who"),
    ] {
      callers = [bo, cy, di, anonymous(), ann]
      statuses = callers.map(caller => post_change(caller, jobs, done + 1, change).status())
      expect statuses == [403, 404, 404, 401, 201]
    }
  })
}
