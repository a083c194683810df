// The routes by which a designer chooses a table's contributors.
import error
import json { Json }
import server/http { Request, Response, SignedIn }
import server/verbs { Verbs }
import ./access
import ./state { database, Role }

pub fn add_routes(edit router: http.Router<Text>) {
  router.read("GET /tables/:table_id/people", list)
  router.write("POST /tables/:table_id/people", add)
  router.write("DELETE /tables/:table_id/people/:member_id", remove)
}

data Person is Json { id: Text, name: Text, role: Role }
data People is Json { people: List<Person> }

fn list(caller: SignedIn<Text>, request: Request, table_id: Str) -> People {
  seats = database.read(request, state => {
    state.seats.all().under(access.viewer_for(state, caller, table_id).table_id()).to_list()
  })

  accounts = database.members()
  people = seats.map((((_, id), role)) => {
    Person { id, name: accounts.get(id)?.name else panic("accounts are never removed"), role }
  })

  People { people }
}

data NewPerson is Json { name: Text }

fn add(caller: SignedIn<Text>, request: Request, table_id: Str, new: NewPerson) -> Response {
  database.write(request, caller, (state, tx) => {
    _ = access.designer_for(state, tx, table_id)
    member = tx.members.by_name(new.name) else fail error.not_found("nobody has that name")
    role = state.seats.get((table_id, member.id)) else Role.contributor
    state.seats.put((table_id, member.id), role)
    http.json_of(200, Person { id: member.id, name: member.name, role })
  })
}

fn remove(caller: SignedIn<Text>, request: Request, table_id: Str, member_id: Str) -> Response {
  database.write(request, caller, (state, tx) => {
    _ = access.designer_for(state, tx, table_id)
    role = error.found(state.seats.get((table_id, member_id)))
    if role is :designer { fail error.conflict("a table can't lose its designer") }
    state.seats.remove((table_id, member_id))
    tx.withhold_stored_responses(member_id)
    http.empty(204)
  })
}
