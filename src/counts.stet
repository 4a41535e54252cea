// Counts the visitors and conversions of experiments that have goals. Each count is kept up as they
// come, so reading results looks at no visitor, and the counts outlast those who are forgotten.
part of state

// Each experiment and goal that one visitor has been counted as converted for.
type Conversions = Set<(Text, Name)>

// For each experiment whose variant was carried over to one visitor, the id that first joined it.
// That id was counted for them, and remembers the conversions of all who share its variant.
type Origins = Map<Text, Text>

fn State.tally(self, site: Str, id: Str, variant: Str) -> Tally {
  @tallies.get((site, id, variant)) else Tally {}
}

// ## Visitors

// For the change that saves `joined`. The visitor has already been counted for what's in `brought`,
// under this id or a previous one.
fn State.count_joins(edit self, site: Str, brought: Assignments, joined: Assignments) {
  claim identical(self, State { ..old self, tallies: @tallies })
  claim every key: TallyKey {
    if key.0 == site
        and joined.get(key.1) == key.2
        and not brought.has(key.1)
        and @is_measured(site, key.1) {
      @has_one_more_visitor(old self, key)
    } else {
      identical(@tallies.row(key), (old @tallies).row(key))
    }
  }

  for id, variant in joined {
    invariant every key: TallyKey {
      if key.0 == site
          and not _rest.has(key.1)
          and joined.get(key.1) == key.2
          and not brought.has(key.1)
          and @is_measured(site, key.1) {
        @has_one_more_visitor(old self, key)
      } else {
        identical(@tallies.row(key), (old @tallies).row(key))
      }
    }

    if brought.has(id) or @experiments.read((site, id), it => it.plan.has_goals()) != true {
      continue
    }

    var tally = @tally(site, id, variant)
    tally.visitors += 1
    @tallies.put((site, id, variant), tally)
  }
}

fn State.origins_of(self, site: Str, visitor: Str) -> Origins {
  @origins.get((site, visitor)) else Map()
}

// For the change that saves `brought` in place of `held`, by carrying variants over from
// `previous`.
fn State.remember_origins(
  edit self,
  site: Str,
  visitor: Str,
  previous: Str,
  held: Assignments,
  brought: Assignments,
) {
  claim identical(self, State { ..old self, origins: @origins })
  claim every id: Id {
    @counted_as(site, visitor, id) == (old self).counted_as(
      site,
      if brought.has(id) and not held.has(id) { previous } else { visitor },
      id,
    )
  }

  if brought.all((id, _) => held.has(id)) { return }

  previous_origins = @origins_of(site, previous)
  var origins = @origins_of(site, visitor)
  for id, _ in brought {
    invariant every it: Id {
      (origins.get(it) else visitor)
        == if brought.has(it) and not _rest.has(it) and not held.has(it) {
          @counted_as(site, previous, it)
        } else {
          @counted_as(site, visitor, it)
        }
    }

    if not held.has(id) { origins[id] = previous_origins.get(id) else previous }
  }

  @origins.put((site, visitor), origins)
}

// ## Conversions

fn State.conversions_of(self, server: SiteServer, visitor: Str) -> Conversions {
  @conversions.get((server.site, visitor)) else Set()
}

// The experiments that a report of this goal would count in, each with the visitor's variant.
pub fn State.new_conversions(self, server: SiteServer, visitor: Str, goal: Name) -> Assignments {
  claim every id: Id {
    result.get(id) == @would_count(server.site, visitor, id, goal)
  }

  (held, reached) = (@assignments(server, visitor), @conversions_of(server, visitor))
  (open, origins) = (@open_experiments(server.site), @origins_of(server.site, visitor))
  var counted = Assignments()
  for id, Experiment { plan, .. } in open {
    invariant every done: Id {
      counted.get(done)
        == if _rest.has(done) { none } else { @would_count(server.site, visitor, done, goal) }
    }

    if not plan.goal_list().has(goal) { continue }

    is_repeat = match origins.get(id) {
      some(origin) => @conversions_of(server, origin).has((id, goal))
      none => reached.has((id, goal))
    }

    if not is_repeat {
      counted[id] = edition.variant_shown(open, held, id) else continue
    }
  }

  counted
}

pub fn State.convert(edit self, server: SiteServer, visitor: Str, goal: Name) {
  // It counts once wherever it should, under the visitor's variant, and a repeat wouldn't.
  claim every key: TallyKey {
    if key.0 == server.site and (old self).would_count(key.0, visitor, key.1, goal) == key.2 {
      @has_one_more_conversion(old self, key, goal)
    } else {
      identical(@tallies.row(key), (old @tallies).row(key))
    }
  }

  claim every id: Id { @would_count(server.site, visitor, id, goal) is none }

  // Nor would one from another id that shares the variant.
  claim every id: Id {
    every other: Id {
      if (old self).would_count(server.site, visitor, id, goal) is not none
          and @counted_as(server.site, other, id) == @counted_as(server.site, visitor, id) {
        @would_count(server.site, other, id, goal) is none
      }
    }
  }

  // It changes nothing that an edition is made from, and nothing at all unless it counts.
  claim identical(self, State { ..old self, tallies: @tallies, conversions: @conversions })
  claim identical(self, old self) or any id: Id {
    (old self).would_count(server.site, visitor, id, goal) is not none
  }

  counted = @new_conversions(server, visitor, goal)
  if counted.is_empty() { return }
  prove any id, _ in counted {
    (old self).would_count(server.site, visitor, id, goal) is not none
  }

  @remember_conversions(server, visitor, counted, goal)
  @count_conversions(server.site, counted, goal)
}

// Saves each under the id that was counted in its experiment.
fn State.remember_conversions(
  edit self,
  server: SiteServer,
  visitor: Str,
  counted: Assignments,
  goal: Name,
) {
  claim identical(self, State { ..old self, conversions: @conversions })
  claim every id: Id {
    if @experiments.row((server.site, id))?.status.is_live() == true {
      origin = @counted_as(server.site, visitor, id)
      @has_converted(server.site, origin, id, goal)
        == (counted.has(id) or (old self).has_converted(server.site, origin, id, goal))
    }
  }

  origins = @origins_of(server.site, visitor)
  var by_origin = Map<Text, Assignments>()
  for id, variant in counted {
    invariant every origin: Id {
      every it: Id {
        (by_origin.get(origin)?.has(it) == true)
          == (counted.has(it) and not _rest.has(it) and origin == (origins.get(it) else visitor))
      }
    }

    by_origin.get_or_insert(origins.get(id) else visitor, Map())[id] = variant
  }

  for origin, theirs in by_origin {
    invariant identical(self, State { ..old self, conversions: @conversions })
    invariant every id: Id {
      if @experiments.row((server.site, id))?.status.is_live() == true {
        first = origins.get(id) else visitor
        @has_converted(server.site, first, id, goal)
          == ((counted.has(id) and not _rest.has(first))
            or (old self).has_converted(server.site, first, id, goal))
      }
    }

    @add_conversions(server, origin, theirs, goal)
  }
}

// As with a visitor's variants, whatever has ended is dropped when their row is next saved.
fn State.add_conversions(
  edit self,
  server: SiteServer,
  visitor: Str,
  counted: Assignments,
  goal: Name,
) {
  claim identical(self, State { ..old self, conversions: @conversions })
  claim every id: Id {
    if @experiments.row((server.site, id))?.status.is_live() == true {
      @has_converted(server.site, visitor, id, goal)
        == (counted.has(id) or (old self).has_converted(server.site, visitor, id, goal))
    }
  }

  claim every other: Id {
    other == visitor
      or identical(
        @conversions.row((server.site, other)),
        (old @conversions).row((server.site, other)),
      )
  }

  var reached = @conversions_of(server, visitor)
  reached.retain(((id, _)) => @is_live(server.site, id))
  spec kept = reached
  for id, _ in counted {
    invariant every it: Id {
      reached.has((it, goal)) == (kept.has((it, goal)) or (counted.has(it) and not _rest.has(it)))
    }

    reached.add((id, goal))
  }

  @conversions.put((server.site, visitor), reached)
}

fn State.count_conversions(edit self, site: Str, counted: Assignments, goal: Name) {
  claim identical(self, State { ..old self, tallies: @tallies })
  claim every key: TallyKey {
    if key.0 == site and counted.get(key.1) == key.2 {
      @has_one_more_conversion(old self, key, goal)
    } else {
      identical(@tallies.row(key), (old @tallies).row(key))
    }
  }

  for id, variant in counted {
    invariant every key: TallyKey {
      if key.0 == site and not _rest.has(key.1) and counted.get(key.1) == key.2 {
        @has_one_more_conversion(old self, key, goal)
      } else {
        identical(@tallies.row(key), (old @tallies).row(key))
      }
    }

    var tally = @tally(site, id, variant)
    tally.converted[goal] = tally.converted_for(goal) + 1
    @tallies.put((site, id, variant), tally)
  }
}

// ## Results

pub fn State.results(self, viewer: Viewer, id: Str) -> Results {
  found = @experiment(viewer, id)
  if not found.plan.has_goals() {
    fail error.conflict("its plan has no goals", code: "no_goals")
  }

  results.of(found, found.plan.variants.map(it => @tally(viewer.site, id, it.name)))
}

// ## Terms

// A site, one of its experiments and one of that experiment's variants.
type TallyKey = (Text, Text, Text)

spec fn State.visitors_in(self, key: TallyKey) -> Int { @tallies.row(key)?.visitors else 0 }

spec fn State.converted_in(self, key: TallyKey, goal: Id) -> Int {
  @tallies.row(key)?.converted.get(goal) else 0
}

spec fn State.has_one_more_visitor(self, earlier: State, key: TallyKey) -> Bool {
  @visitors_in(key) == earlier.visitors_in(key) + 1
    and every goal: Id { @converted_in(key, goal) == earlier.converted_in(key, goal) }
}

spec fn State.has_one_more_conversion(self, earlier: State, key: TallyKey, goal: Id) -> Bool {
  @visitors_in(key) == earlier.visitors_in(key) and every other: Id {
    @converted_in(key, other) == earlier.converted_in(key, other) + Int(other == goal)
  }
}

spec fn State.variant_of(self, site: Id, visitor: Id, id: Id) -> Name? {
  @visitors.row((site, visitor))?.get(id)
}

// The id that stands for this visitor in one experiment's results.
spec fn State.counted_as(self, site: Id, visitor: Id, id: Id) -> Id {
  @origins.row((site, visitor))?.get(id) else visitor
}

spec fn State.has_converted(self, site: Id, visitor: Id, id: Id, goal: Name) -> Bool {
  @conversions.row((site, visitor)) is some(reached) and reached.has((id, goal))
}

spec fn State.is_measured(self, site: Id, id: Id) -> Bool {
  @experiments.row((site, id)) is some(it) and it.plan.goals is some(goals) and goals.size > 0
}

// It's running, and isn't withheld from this visitor.
spec fn State.would_show(self, site: Id, visitor: Id, id: Id) -> Bool {
  @experiments.row((site, id)) is some(it)
    and it.status is :running
    and every other in it.excludes {
      @variant_of(site, visitor, other) is none
        or @experiments.row((site, other))?.status.is_open() != true
    }
}

// The variant that a report of this goal would count under, if any.
spec fn State.would_count(self, site: Id, visitor: Id, id: Id, goal: Name) -> Name? {
  if @experiments.row((site, id)) is some(it)
      and it.plan.goals is some(goals)
      and goals.has(goal)
      and @would_show(site, visitor, id)
      and not @has_converted(site, @counted_as(site, visitor, id), id, goal) {
    @variant_of(site, visitor, id)
  } else {
    none
  }
}
