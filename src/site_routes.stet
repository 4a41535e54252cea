// The routes for sites and their people.
import error
import json { Json }
import server/http { Created, Reply, Request, Response, SignedIn }
import server/verbs { Verbs }
import ./pages { Title }
import ./state { database, Role, Seat }

pub fn add_routes(edit router: http.Router<Text>) {
  router.write("POST /sites", create)
  router.read("GET /sites", list)
  router.read("GET /sites/:site/people", list_people)
  router.write("PUT /sites/:site/people/:name", give_role)
  router.write("DELETE /sites/:site/people/:name", remove_person)
}

data NewSite is Json { name: Title }

fn create(caller: SignedIn<Text>, request: Request, new: NewSite) -> Response {
  database.write(request, caller, (state, tx) => {
    id = state.add_site(edit tx, new.name)
    Created(Seat { id, name: new.name, role: :owner }).respond()
  })
}

data Cursor is http.Query { from: Text = "" }
data Sites is Json { sites: List<Seat>, next: Text? }

fn list(caller: SignedIn<Text>, request: Request, cursor: Cursor) -> Sites {
  page = database.read(request, state => state.seats(caller, cursor.from))
  Sites { sites: page.items, next: page.next }
}

data Person is Json { name: Text, role: Role }
data People is Json { people: List<Person> }

fn list_people(caller: SignedIn<Text>, request: Request, site: Str) -> People {
  roles = database.read(request, state => state.people(state.reader(caller, site)))
  accounts = database.members()
  people = roles.map(((id, role)) => {
    Person { name: accounts.get(id)?.name else panic("an account is never removed"), role }
  })

  People { people: people.sorted_by(person => person.name) }
}

data NewRole is Json { role: Role }

fn give_role(
  caller: SignedIn<Text>,
  request: Request,
  site: Str,
  name: Str,
  new: NewRole,
) -> Response {
  set_role(caller, request, site, name, new.role)
}

fn remove_person(caller: SignedIn<Text>, request: Request, site: Str, name: Str) -> Response {
  set_role(caller, request, site, name, none)
}

fn set_role(
  caller: SignedIn<Text>,
  request: Request,
  site: Str,
  name: Str,
  role: Role?,
) -> Response {
  database.write(request, caller, (state, tx) => {
    viewer = state.writer(tx, site, :manage)
    found = tx.members.by_name(name)
    if found is none and role is not none and name.has('@') {
      fail error.not_found("to be added, they need to sign up under a name without an @")
    }

    member = error.found(found)
    state.set_role(viewer, member.id, role)
    if role is none { tx.withhold_stored_responses(member.id) }
    http.empty(204)
  })
}
