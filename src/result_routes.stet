// The routes for finding out which variant won.
import json { Json }
import server/http { Request, SignedIn }
import server/verbs { Verbs }
import ./pages { Name }
import ./results { Results }
import ./state as stored { database, VisitorId }

pub fn add_routes(edit router: http.Router<Text>) {
  router.read("GET /sites/:site/experiments/:id/results", show)
  router.with(http.Options { caller_kinds: ["team_key"] }, group => {
    group.write("POST /conversions", convert)
  })
}

fn show(caller: SignedIn<Text>, request: Request, site: Str, id: Str) -> Results {
  database.read(request, state => state.results(state.reader(caller, site), id))
}

data Report is Json { visitor: VisitorId, goal: Text }

// A report that wouldn't count is answered without a write. This ignores idempotency keys: a repeat
// is harmless, and may count where the first didn't.
fn convert(caller: SignedIn<Text>, request: Request, report: Report) {
  server = stored.server_for(caller)
  goal = Name.of(report.goal) else return
  counted = database.read(request, state => state.new_conversions(server, report.visitor, goal))
  if counted.is_empty() { return }

  database.change(caller, (state, _) => state.convert(server, report.visitor, goal))
}
