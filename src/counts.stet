// Counts the visitors and conversions of experiments that have goals. Each count is kept up as they
// come, so reading results looks at no visitor, and the counts outlast those who are forgotten.
part of state

// `variant` names one of the variants of the experiment `id`.
fn State.tally(self, site: Str, id: Str, variant: Str) -> Tally {
  @tallies.get((site, id, variant)) else Tally {}
}

// For the change that saves `joined` in place of `held`.
fn State.count_joins(edit self, site: Str, held: Assignments, joined: Assignments) {
  for id, variant in joined {
    if held.has(id) or @experiments.read((site, id), it => it.plan.has_goals()) != true { continue }

    var tally = @tally(site, id, variant)
    tally.visitors += 1
    @tallies.put((site, id, variant), tally)
  }
}

// Each experiment and goal that one visitor has been counted as converted for.
type Conversions = Set<(Text, Name)>

fn State.conversions_of(self, server: SiteServer, visitor: Str) -> Conversions {
  @conversions.get((server.site, visitor)) else Set()
}

// The experiments that a report of this goal would count in, each with the visitor's variant.
pub fn State.new_conversions(self, server: SiteServer, visitor: Str, goal: Name) -> Assignments {
  (held, reached) = (@assignments(server, visitor), @conversions_of(server, visitor))
  open = @open_experiments(server.site)
  var counted = Assignments()
  for id, Experiment { plan, .. } in open {
    if plan.goal_list().has(goal) and not reached.has((id, goal)) {
      counted[id] = edition.variant_shown(open, held, id) else continue
    }
  }

  counted
}

pub fn State.convert(edit self, server: SiteServer, visitor: Str, goal: Name) {
  counted = @new_conversions(server, visitor, goal)
  if counted.is_empty() { return }

  var reached = @conversions_of(server, visitor)
  reached.retain(
    ((id, _)) => @experiments.read((server.site, id), it => it.status.is_live()) == true
  )
  for id, variant in counted {
    var tally = @tally(server.site, id, variant)
    tally.converted.increment(goal)
    @tallies.put((server.site, id, variant), tally)
    reached.add((id, goal))
  }

  @conversions.put((server.site, visitor), reached)
}

pub fn State.results(self, viewer: Viewer, id: Str) -> Results {
  found = @experiment(viewer, id)
  if not found.plan.has_goals() {
    fail error.conflict("its plan has no goals", code: "no_goals")
  }

  results.of(found, found.plan.variants.map(it => @tally(viewer.site, id, it.name)))
}
