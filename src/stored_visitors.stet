// The variants that are saved for each visitor, and the edition that's made from them.
part of state

const max_visitors_per_site = 10_000_000

fn State.assignments(self, server: SiteServer, visitor: Str) -> Assignments {
  @visitors.get((server.site, visitor)) else Map()
}

// A visitor's assignments once they've taken over those of their previous id, and then once they've
// joined what they can.
pub data Enrollment { brought: Assignments, joined: Assignments }

// Returns none if there's nothing new for the visitor to take over or join.
pub fn State.new_assignments(
  self,
  server: SiteServer,
  visitor: Str,
  attributes: Attributes,
  previous: Text? = none,
) -> Enrollment? {
  // A visit only depends on a write if the visitor gains a variant.
  claim if result is some(found) {
    any id, _ in found.joined { @visitors.row((server.site, visitor))?.get(id) is none }
  }

  // They keep what's live, and only join what's running.
  claim if result is some(found) {
    every id: Id {
      status = @experiments.row((server.site, id))?.status
      if found.brought.has(id) {
        status?.is_live() != true or found.joined.get(id) == found.brought.get(id)
      } else {
        status == :running or not found.joined.has(id)
      }
    }
  }

  // They bring just what they had, and whichever of the previous id's variants they gain.
  claim if result is some(found) {
    every id: Id {
      match (@variant_of(server.site, visitor, id), found.joined.get(id)) {
        (some(own), _) => found.brought.get(id) == own
        (none, none) => not found.brought.has(id)
        (none, some(variant)) => if previous is some(it)
            and @variant_of(server.site, it, id) is some(theirs) {
          found.brought.has(id) and variant == theirs
        } else {
          not found.brought.has(id)
        }
      }
    }
  }

  // They join no rival of an experiment that the previous id is in.
  claim if result is some(found) and previous is some(it) {
    every id: Id {
      every other: Id {
        if @variant_of(server.site, it, other) is not none
            and @are_live_and_apart(server.site, id, other) {
          found.brought.has(id) or not found.joined.has(id)
        }
      }
    }
  }

  held = @assignments(server, visitor)
  previous_held = if previous is some(it) { @assignments(server, it) } else { Map() }
  lineup = edition.lineup_of(@open_experiments(server.site))
  brought = lineup.carry_over(held, previous_held)
  joined = lineup.enroll(visitor, attributes, brought, previous_held)
  proof assignment.nothing_left_behind_is_joined(lineup, visitor, attributes, held, previous_held)
  prove every id: Id { held.get(id) == @variant_of(server.site, visitor, id) }
  prove every id: Id {
    previous_held.get(id)
      == if previous is some(it) { @variant_of(server.site, it, id) } else { none }
  }

  prove every id, _ in brought { held.has(id) or joined.get(id) == previous_held.get(id) }
  if joined.all((id, _) => held.has(id)) { none } else { Enrollment { brought, joined } }
}

// At the site's limit, a new visitor gains nothing. Only a test passes `max_visitors`.
pub fn State.enroll(
  edit self,
  server: SiteServer,
  visitor: Str,
  attributes: Attributes,
  previous: Text? = none,
  max_visitors: Int = max_visitors_per_site,
) {
  // Nobody is refused, however many visitors the site has.
  claim succeeds

  // The visitor is counted once under each variant that this saves for them, if its plan has goals
  // and their previous id didn't have it.
  claim every key: TallyKey {
    if key.0 == server.site
        and (old self).variant_of(key.0, visitor, key.1) is none
        and not (previous is some(it) and (old self).variant_of(key.0, it, key.1) is not none)
        and @variant_of(key.0, visitor, key.1) == key.2
        and @is_measured(key.0, key.1) {
      @has_one_more_visitor(old self, key)
    } else {
      identical(@tallies.row(key), (old @tallies).row(key))
    }
  }

  // Each that the previous id had is that id's variant, and converts along with it.
  claim every id: Id {
    if (old self).variant_of(server.site, visitor, id) is none
        and previous is some(it)
        and (old self).variant_of(server.site, it, id) is some(variant)
        and @variant_of(server.site, visitor, id) is not none {
      @variant_of(server.site, visitor, id) == variant
        and @counted_as(server.site, visitor, id) == (old self).counted_as(server.site, it, id)
    } else {
      @counted_as(server.site, visitor, id) == (old self).counted_as(server.site, visitor, id)
    }
  }

  // Apart from what's carried over, they never gain a rival of an experiment that the previous id
  // is in.
  claim every id: Id {
    every other: Id {
      if previous is some(it)
          and (old self).variant_of(server.site, it, other) is not none
          and (old self).variant_of(server.site, it, id) is none
          and (old self).variant_of(server.site, visitor, id) is none
          and @are_live_and_apart(server.site, id, other) {
        @variant_of(server.site, visitor, id) is none
      }
    }
  }

  // They keep their own variants, and only the counts of what's running change.
  claim every id: Id {
    if (old self).variant_of(server.site, visitor, id) is some(own)
        and @experiments.row((server.site, id))?.status.is_live() == true {
      @variant_of(server.site, visitor, id) == own
    }
  }

  claim every key: TallyKey {
    identical(@tallies.row(key), (old @tallies).row(key))
      or (@tallies.row(key) is not none and @experiments.row((key.0, key.1))?.status == :running)
  }

  // It changes nothing that another id's edition is made from.
  claim identical(self, State {
    ..old self,
    visitors: @visitors,
    origins: @origins,
    tallies: @tallies,
  })

  claim every key: (Text, Text) {
    (key.0 == server.site and key.1 == visitor)
      or identical(@visitors.row(key), (old @visitors).row(key))
  }

  // It changes nothing at all unless the visitor gains a variant.
  claim identical(self, old self) or any id: Id {
    (old self).variant_of(server.site, visitor, id) is none
      and @variant_of(server.site, visitor, id) is not none
  }

  Enrollment { brought, joined } =
    @new_assignments(server, visitor, attributes, previous) else return
  held = @visitors.get((server.site, visitor))
  if held is not none or @visitors.count_under(server.site) < max_visitors {
    @visitors.put((server.site, visitor), joined)
    @count_joins(server.site, brought, joined)
    if previous is some(it) {
      @remember_origins(server.site, visitor, it, held else Map(), brought)
    }
  }
}

pub fn State.edition(self, server: SiteServer, visitor: Str) -> Edition {
  // No visitor receives two variants that were recorded or detected as incompatible, or one that
  // was recorded as incompatible with a winner.
  claim if @is_valid() { @are_compatible(server.site, result.variants) }

  // The variants are those that were saved for this visitor, of experiments that are running and
  // that no winner has barred.
  claim every id, name in result.variants {
    @visitors.row((server.site, visitor))?.get(id) == name
      and @experiments.row((server.site, id)) is some(it)
      and it.status is :running
      and it.barred_because is none
  }

  // It has just the variants that a conversion can count under.
  claim every id: Id {
    result.variants.get(id)
      == if @would_show(server.site, visitor, id) {
        @variant_of(server.site, visitor, id)
      } else {
        none
      }
  }

  pages = @content_of(server.site).pages
  edition.of(pages, @open_experiments(server.site), @assignments(server, visitor))
}
