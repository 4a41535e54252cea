// The routes for previews, and for a client's approval of one.
import error
import format
import json { Json }
import server/http { Request, Response, SignedIn }
import server/verbs { Verbs }
import ./base { Base }
import ./experiment { Approval, Plan }
import ./pages { Pages }
import ./preview { Preview }
import ./refusals
import ./state { database }

pub fn add_routes(edit router: http.Router<Text>) {
  router.read("GET /sites/:site/experiments/:id/preview", show)
  router.write("POST /sites/:site/experiments/:id/approve", approve)
}

fn preview_of(plan: Plan, take pages: Pages) -> Preview {
  base = Base(pages)
  if plan.problem(base) is some(problem) { fail refusals.does_not_apply(problem) }
  preview.of(plan, base.pages) catch _ { panic("every variant has just been applied") }
}

data Shown is Json { fingerprint: Text, is_approved: Bool, preview: format.Flat<Preview> }

fn show(caller: SignedIn<Text>, request: Request, site: Str, id: Str) -> Shown {
  database.read(request, state => {
    viewer = state.reader(caller, site)
    found = state.experiment(viewer, id)
    shown = preview_of(found.plan, state.content(viewer).pages)
    is_approved = state.has_approval(viewer, found)
    Shown { fingerprint: shown.fingerprint(), is_approved, preview: format.Flat(shown) }
  })
}

data Seen is Json { fingerprint: Text }

fn approve(caller: SignedIn<Text>, request: Request, site: Str, id: Str, seen: Seen) -> Response {
  database.write(request, caller, (state, tx) => {
    viewer = state.writer(tx, site, :approve)
    var found = state.experiment(viewer, id)
    viewer.check_is_not_author(found)
    if not found.status.is_open() { fail refusals.wrong_status("it has ended") }

    if preview_of(found.plan, state.content(viewer).pages).fingerprint() != seen.fingerprint {
      fail error.conflict("the preview has changed, so look at it again", code: "stale_preview")
    }

    found.approval = Approval { client: viewer.id, fingerprint: seen.fingerprint }
    state.put_experiment(viewer, id, found)
    http.empty(204)
  })
}
