// The routes for finding collisions, and for recording those that only a person can see.
import error
import format
import json { Json }
import server/http { Created, Reply, Request, Response, SignedIn }
import server/verbs { Verbs }
import ./board { Collision }
import ./collisions { Incompatibility, VariantId }
import ./pages { Name, Title }
import ./refusals
import ./state { database }

pub fn add_routes(edit router: http.Router<Text>) {
  router.read("GET /sites/:site/experiments/:id/collisions", propose)
  router.write("POST /sites/:site/incompatibilities", record)
  router.read("GET /sites/:site/incompatibilities", list)
  router.write("DELETE /sites/:site/incompatibilities/:id", retract)
}

data Proposal is Json { collisions: List<Collision> }

fn propose(caller: SignedIn<Text>, request: Request, site: Str, id: Str) -> Proposal {
  database.read(request, state => {
    viewer = state.reader(caller, site)
    _ = state.experiment(viewer, id)
    Proposal { collisions: state.board(viewer).collisions(id) }
  })
}

data NewRecord is Json {
  experiment: Text,
  variant: Name,
  other_experiment: Text,
  other_variant: Name,
  reason: Title,
}

data RecordView is Json { id: Text, record: format.Flat<NewRecord> }

fn view(id: Str, stored: Incompatibility) -> RecordView {
  Incompatibility { first, second, reason } = stored
  RecordView {
    id,
    record: format.Flat(NewRecord {
      experiment: first.experiment,
      variant: first.variant,
      other_experiment: second.experiment,
      other_variant: second.variant,
      reason,
    }),
  }
}

fn record(caller: SignedIn<Text>, request: Request, site: Str, new: NewRecord) -> Response {
  first = VariantId { experiment: new.experiment, variant: new.variant }
  second = VariantId { experiment: new.other_experiment, variant: new.other_variant }
  database.write(request, caller, (state, tx) => {
    viewer = state.writer(tx, site, :market)
    error.check(first.experiment != second.experiment, "name two different experiments")
    for named in [first, second] {
      _ = error.found(state.experiment(viewer, named.experiment).plan.variant(named.variant))
    }

    if [first, second].all(it => not state.experiment(viewer, it.experiment).status.is_open()) {
      fail refusals.wrong_status("both experiments have ended")
    }

    (id, stored) = (tx.new_id(), Incompatibility { first, second, reason: new.reason })
    state.add_incompatibility(viewer, id, stored)
    Created(view(id, stored)).respond()
  })
}

data Records is Json { incompatibilities: List<RecordView> }

fn list(caller: SignedIn<Text>, request: Request, site: Str) -> Records {
  rows = database.read(request, state => state.incompatibilities(state.reader(caller, site)))
  Records { incompatibilities: rows.map(((id, stored)) => view(id, stored)) }
}

fn retract(caller: SignedIn<Text>, request: Request, site: Str, id: Str) -> Response {
  database.write(request, caller, (state, tx) => {
    state.remove_incompatibility(state.writer(tx, site, :market), id)
    http.empty(204)
  })
}
