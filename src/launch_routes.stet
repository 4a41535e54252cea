// The routes that start and stop an experiment.
import json { Json }
import server/http { Request, Response, SignedIn }
import server/verbs { Verbs }
import ./pages { Name }
import ./refusals
import ./state { database }

pub fn add_routes(edit router: http.Router<Text>) {
  router.write("POST /sites/:site/experiments/:id/launch", launch)
  router.write("POST /sites/:site/experiments/:id/pause", pause)
  router.write("POST /sites/:site/experiments/:id/end", end)
  router.write("POST /sites/:site/experiments/:id/promote", promote)
}

// `exclude` accepts the exclusions that were proposed, and may name other experiments too.
data Launch is Json { exclude: List<Text> = [] }

// This also resumes a paused experiment.
fn launch(caller: SignedIn<Text>, request: Request, site: Str, id: Str, sent: Launch) -> Response {
  database.write(request, caller, (state, tx) => {
    state.launch(state.writer(tx, site, :market), id, sent.exclude)
    http.empty(204)
  })
}

fn pause(caller: SignedIn<Text>, request: Request, site: Str, id: Str) -> Response {
  database.write(request, caller, (state, tx) => {
    viewer = state.writer(tx, site, :market)
    var found = state.experiment(viewer, id)
    if found.status is not :running { fail refusals.wrong_status("it isn't running") }

    found.status = :paused("a marketer paused it")
    state.put_experiment(viewer, id, found)
    tx.allow_when_full()
    http.empty(204)
  })
}

// Ends an experiment with no winner.
fn end(caller: SignedIn<Text>, request: Request, site: Str, id: Str) -> Response {
  database.write(request, caller, (state, tx) => {
    viewer = state.writer(tx, site, :market)
    var found = state.experiment(viewer, id)
    if not found.status.is_live() { fail refusals.wrong_status("it isn't running or paused") }

    found.status = :ended
    state.put_experiment(viewer, id, found)
    state.start_sweep(tx, viewer)
    tx.allow_when_full()
    http.empty(204)
  })
}

data Winner is Json { variant: Name }

fn promote(
  caller: SignedIn<Text>,
  request: Request,
  site: Str,
  id: Str,
  winner: Winner,
) -> Response {
  database.write(request, caller, (state, tx) => {
    viewer = state.writer(tx, site, :market)
    published = state.promote(viewer, id, winner.variant)
    state.start_sweep(tx, viewer)
    http.json_of(200, published)
  })
}
