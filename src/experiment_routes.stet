// The routes for drafting experiments.
import error
import format
import json { Json }
import server/http { Created, Reply, Request, Response, SignedIn }
import server/verbs { Verbs }
import ./base { Base }
import ./experiment { Experiment, Plan }
import ./refusals
import ./state { database, State, Viewer }

pub fn add_routes(edit router: http.Router<Text>) {
  router.write("POST /sites/:site/experiments", create)
  router.read("GET /sites/:site/experiments", list)
  router.read("GET /sites/:site/experiments/:id", show)
  router.write("PUT /sites/:site/experiments/:id", revise)
  router.write("DELETE /sites/:site/experiments/:id", delete)
}

data Summary is Json { id: Text, name: Text, status: Text, paused_because: Text?, winner: Text? }

fn summarize(id: Str, experiment: Experiment) -> Summary {
  Experiment { plan, status, .. } = experiment
  paused_because = if status is :paused(reason) { some(reason) } else { none }
  winner = if status is :promoted(name) { some(name) } else { none }
  Summary { id, name: plan.name, status: status.name, paused_because, winner }
}

fn check_fits(state: State, viewer: Viewer, plan: Plan) {
  base = Base(state.content(viewer).pages)
  if plan.problem(base) is some(problem) { fail refusals.does_not_apply(problem) }
}

fn create(caller: SignedIn<Text>, request: Request, site: Str, plan: Plan) -> Response {
  database.write(request, caller, (state, tx) => {
    viewer = state.writer(tx, site, :market)
    check_fits(state, viewer, plan)
    (id, draft) = (tx.new_id(), Experiment { plan, author: viewer.id })
    state.add_experiment(viewer, id, draft)
    Created(summarize(id, draft)).respond()
  })
}

data Cursor is http.Query { from: Text = "" }
data Summaries is Json { experiments: List<Summary>, next: Text? }

fn list(caller: SignedIn<Text>, request: Request, site: Str, cursor: Cursor) -> Summaries {
  database.read(request, state => {
    page = state.experiment_page(state.reader(caller, site), cursor.from, summarize)
    Summaries { experiments: page.items, next: page.next }
  })
}

data Details is Json { summary: format.Flat<Summary>, plan: Plan, excludes: List<Text> }

fn show(caller: SignedIn<Text>, request: Request, site: Str, id: Str) -> Details {
  database.read(request, state => {
    viewer = state.reader(caller, site)
    (found, board) = (state.experiment(viewer, id), state.board(viewer))
    excludes =
      board.open.keys().filter(other => board.open.has(id) and board.keeps_apart(id, other))
    Details { summary: format.Flat(summarize(id, found)), plan: found.plan, excludes }
  })
}

fn revise(caller: SignedIn<Text>, request: Request, site: Str, id: Str, plan: Plan) -> Response {
  database.write(request, caller, (state, tx) => {
    viewer = state.writer(tx, site, :market)
    if state.experiment(viewer, id).status is not :draft {
      fail refusals.wrong_status("only a draft can be revised")
    }

    check_fits(state, viewer, plan)
    for (_, record) in state.incompatibilities(viewer) {
      for named in [record.first, record.second] {
        if named.experiment == id and plan.variant(named.variant) is none {
          fail error.conflict("an incompatibility names a variant that this drops", code: "in_use")
        }
      }
    }

    draft = Experiment { plan, author: viewer.id }
    state.put_experiment(viewer, id, draft)
    http.json_of(200, summarize(id, draft))
  })
}

fn delete(caller: SignedIn<Text>, request: Request, site: Str, id: Str) -> Response {
  database.write(request, caller, (state, tx) => {
    state.remove_experiment(state.writer(tx, site, :market), id)
    http.empty(204)
  })
}
