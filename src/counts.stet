// Counts the visitors of experiments that have goals. Each count is kept up as they come, so
// reading results looks at no visitor, and the counts outlast the visitors who are forgotten.
part of state

// `variant` names one of the variants of the experiment `id`.
fn State.tally(self, site: Str, id: Str, variant: Str) -> Tally {
  @tallies.get((site, id, variant)) else Tally {}
}

// For the change that saves `joined` in place of `held`.
fn State.count_joins(edit self, site: Str, held: Assignments, joined: Assignments) {
  for id, variant in joined {
    if held.has(id) or @experiments.read((site, id), it => it.plan.has_goals()) != true { continue }

    var tally = @tally(site, id, variant)
    tally.visitors += 1
    @tallies.put((site, id, variant), tally)
  }
}

pub fn State.results(self, viewer: Viewer, id: Str) -> Results {
  found = @experiment(viewer, id)
  if not found.plan.has_goals() {
    fail error.conflict("its plan has no goals", code: "no_goals")
  }

  results.of(found, found.plan.variants.map(it => @tally(viewer.site, id, it.name)))
}
