// The route that a site's own server calls for each visitor, and the keys that let it.
import error
import json { Json }
import server/api_keys
import server/auth
import server/http { Request, Response, SignedIn }
import server/verbs { Verbs }
import ./audience
import ./edition { Edition }
import ./pages { Name, Title }
import ./state as stored { database, VisitorId }

pub fn add_routes(edit router: http.Router<Text>) {
  router.write("POST /sites/:site/keys", add_key)
  router.read("GET /sites/:site/keys", list_keys)
  router.write("DELETE /sites/:site/keys/:id", revoke_key)
  router.with(http.Options { caller_kinds: ["team_key"] }, group => {
    group.write("POST /editions", fetch)
  })
}

data NewKey is Json { label: Title }

fn add_key(caller: SignedIn<Text>, request: Request, site: Str, new: NewKey) -> Response {
  token = auth.new_token()
  database.write(request, caller, (state, tx) => {
    viewer = state.writer(tx, site, :manage)
    key = api_keys.add(edit tx, caller, new.label, token, rights: :team(viewer.site))
    http.json_of(201, key).with_token("key", token)
  })
}

data Keys is Json { keys: List<api_keys.Key> }

fn list_keys(caller: SignedIn<Text>, site: Str) -> Keys {
  viewer = database.state().reader(caller, site, :manage)
  Keys { keys: api_keys.list(database.members(), :team(viewer.site)) }
}

fn revoke_key(caller: SignedIn<Text>, request: Request, site: Str, id: Str) -> Response {
  database.write(request, caller, (state, tx) => {
    api_keys.revoke(edit tx, :team(state.writer(tx, site, :manage).site), id)
    http.empty(204)
  })
}

// `previous` is the id that the visitor had before, as when they've just signed in.
data Visit is Json { visitor: VisitorId, previous: VisitorId?, attributes: Map<Name, Text?>? }

// Most visits change nothing, and are answered without a write. This ignores idempotency keys: a
// repeat is harmless, and a stored reply could show an experiment that has since been paused.
fn fetch(caller: SignedIn<Text>, request: Request, visit: Visit) -> Edition {
  server = stored.server_for(caller)
  Visit { visitor, previous, .. } = visit
  attributes = audience.attributes_of(visit.attributes else Map())
  ready = database.read(request, state => {
    if state.new_assignments(server, visitor, attributes, previous) is not none { return none }
    some(state.edition(server, visitor))
  })

  if ready is some(found) { return found }

  // If the store has no room, they get the edition of what's already saved for them.
  database.change(caller, (state, _) => {
    state.enroll(server, visitor, attributes, previous)
  }) catch error.Error { status: 507, .. } {}

  database.read(request, state => state.edition(server, visitor))
}
