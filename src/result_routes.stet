// The routes for finding out which variant won.
import server/http { Request, SignedIn }
import server/verbs { Verbs }
import ./results { Results }
import ./state { database }

pub fn add_routes(edit router: http.Router<Text>) {
  router.read("GET /sites/:site/experiments/:id/results", show)
}

fn show(caller: SignedIn<Text>, request: Request, site: Str, id: Str) -> Results {
  database.read(request, state => state.results(state.reader(caller, site), id))
}
