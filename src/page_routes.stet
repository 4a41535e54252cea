// The routes for a site's permanent pages.
import error
import json { Json }
import server/http { Request, Response, SignedIn }
import server/verbs { Verbs }
import ./faults
import ./pages { Pages }
import ./state { database }

// An escaped letter can be three times as long. The rest is room for whitespace.
const max_body = 4 * faults.max_bytes

pub fn add_routes(edit router: http.Router<Text>) {
  router.read("GET /sites/:site/pages", show)
  router.with(http.Options { max_body }, group => {
    group.write("PUT /sites/:site/pages", publish)
  })
}

data Version is Json { revision: Int, pages: Pages }

fn show(caller: SignedIn<Text>, request: Request, site: Str) -> Version {
  content = database.read(request, state => state.content(state.reader(caller, site)))
  Version { revision: content.revision, pages: content.pages }
}

// The caller sends the revision that they began from, so they can't undo a change they haven't
// seen.
fn publish(caller: SignedIn<Text>, request: Request, site: Str, sent: Version) -> Response {
  database.write(request, caller, (state, tx) => {
    viewer = state.writer(tx, site, :market)
    if sent.revision != state.content(viewer).revision {
      fail error.conflict("the pages have changed since that revision", code: "stale_revision")
    }

    http.json_of(200, state.publish(viewer, sent.pages))
  })
}
