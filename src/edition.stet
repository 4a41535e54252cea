// One visitor's version of the whole site.
import json { Json }
import ./assignment { Assignments, Entry, Lineup, Share }
import ./edits
import ./experiment { Experiment, Plan }
import ./audience { Attributes }
import ./pages { Name, Pages }

// A site's experiments that haven't ended, by their ids.
type Open = Map<Text, Experiment>

pub spec fn is_running(open: Open, id: Text) -> Bool {
  open.get(id) is some(it) and it.status is :running
}

// Neither has ended, though either may be a draft, and one excludes the other.
pub spec fn are_open_and_apart(open: Open, id: Text, other: Text) -> Bool {
  open.get(id) is some(a)
    and open.get(other) is some(b)
    and (a.excludes.has(other) or b.excludes.has(id))
}

// It has each running experiment, and each live one's exclusions.
spec fn is_lineup_of(lineup: Lineup, open: Open) -> Bool {
  (every id: Text {
    lineup.live.get(id)
      == if open.get(id) is some(it) and it.status.is_live() { some(it.excludes) } else { none }
  })
    and (every entry in lineup.running { is_running(open, entry.id) })
    and every id, _ in open {
      if is_running(open, id) {
        any entry in lineup.running { entry.id == id }
      }
    }
}

pub fn lineup_of(open: Open) -> Lineup {
  claim is_lineup_of(result, open)
  claim every entry in result.running {
    open.get(entry.id) is some(it) and identical(entry, entry_of(entry.id, it.plan))
  }

  var lineup = Lineup {}
  for id, Experiment { plan, status, excludes, .. } in open {
    invariant every entry in lineup.running {
      open.get(entry.id) is some(it)
        and it.status is :running
        and identical(entry, entry_of(entry.id, it.plan))
    }

    invariant every done, _ in open {
      if not _rest.has(done) and is_running(open, done) {
        any entry in lineup.running { entry.id == done }
      }
    }

    if status.is_live() { lineup.live[id] = excludes }
    if status is :running { lineup.running.push(entry_of(id, plan)) }
  }

  lineup
}

fn entry_of(id: Str, plan: Plan) -> Entry {
  shares = plan.variants.map(it => Share { variant: it.name, weight: it.weight })
  Entry { id, audience: plan.audience, shares }
}

// `variants` has the variant of each experiment that's in `pages`, by the experiment's id.
pub data Edition is Json { variants: Map<Text, Name>, pages: Pages }

// The pages once each of these variants' edits have been made, in order.
spec fn with_variants(pages: Pages, open: Open, variants: [MapEntry<Text, Name>]) -> Pages? {
  last = variants.last() else return pages
  earlier = try with_variants(pages, open, variants[..variants.size - 1])
  variant = try (try open.get(last.key)).plan.variant(last.value)
  edits.applied(variant.edits, earlier)
}

// A visitor can be in two experiments that only came to exclude each other later. The one that
// gives way is then withheld from them, even while the other is paused.
spec fn is_withheld(open: Open, held: Assignments, id: Text) -> Bool {
  open.get(id) is some(it) and any other in it.excludes { held.has(other) and open.has(other) }
}

// The visitor's variant of this experiment, if their edition would have it.
pub fn variant_shown(open: Open, held: Assignments, id: Text) -> Name? {
  claim result
    == if is_running(open, id) and not is_withheld(open, held, id) { held.get(id) } else { none }

  Experiment { status, excludes, .. } = try open.get(id)
  if status is not :running or excludes.any(other => held.has(other) and open.has(other)) {
    return none
  }

  held.get(id)
}

pub fn of(take pages: Pages, open: Open, held: Assignments) -> Edition {
  // It has only the visitor's own variants of running experiments, and no two that are kept apart.
  claim every id, name in result.variants { is_running(open, id) and held.get(id) == name }
  claim every id, _ in result.variants {
    every other, _ in result.variants { id == other or not are_open_and_apart(open, id, other) }
  }

  claim every id, _ in held {
    if is_running(open, id) { result.variants.has(id) == not is_withheld(open, held, id) }
  }

  // Its pages have the edits of just those variants.
  claim identical(some(result.pages), with_variants(old pages, open, result.variants.entry_list()))

  var variants = Map<Text, Name>()
  for id, Experiment { plan, .. } in open {
    invariant every done: Text {
      variants.get(done)
        == if not _rest.has(done) and is_running(open, done) and not is_withheld(open, held, done) {
          held.get(done)
        } else {
          none
        }
    }

    invariant identical(some(pages), with_variants(old pages, open, variants.entry_list()))

    name = variant_shown(open, held, id) else continue
    variant = plan.variant(name) else panic("a launched plan keeps its variants")
    pages = edits.applied(variant.edits, pages)
      else panic("running variants apply, and those that clash are kept apart")
    variants[id] = name
  }

  Edition { variants, pages }
}

// ## A visitor never goes from an experiment to one that it excludes

// Once a visitor has been shown `id`, no later edition has `other` until `id` ends, whatever is
// paused, resumed or launched meanwhile.
pub proof fn a_visitor_stays_on_one_side(
  id: Text,
  other: Text,
  pages: Pages,
  open: Open,
  held: Assignments,
  later_pages: Pages,
  later_open: Open,
  later_held: Assignments,
) {
  require id != other and are_open_and_apart(open, id, other)

  // `State.rules` says that exclusions last.
  require open.get(id) is some(a)
    and later_open.get(id) is some(later_a)
    and (later_a.excludes.has(other) or not a.excludes.has(other))
  require open.get(other) is some(b)
    and later_open.get(other) is some(later_b)
    and (later_b.excludes.has(id) or not b.excludes.has(id))

  // `Lineup.enroll` says that the visitor keeps the one, and doesn't join the other.
  // `Lineup.carry_over` says that they don't take the other over if the one gives way to it.
  require later_held.has(id)
    and (held.has(other) or not later_held.has(other) or open.get(id)?.excludes.has(other) == false)

  claim if of(pages, open, held) returns was
      and of(later_pages, later_open, later_held) returns now {
    not (was.variants.has(id) and now.variants.has(other))
  }
}

// ## A launch changes no edition's variants

// Whether `after` is `before` with one more of its experiments running.
pub spec fn has_launched(before: Open, after: Open, id: Text) -> Bool {
  before.has(id) and not is_running(before, id) and is_running(after, id) and every other: Text {
    other == id or identical(after.get(other), before.get(other))
  }
}

// A visitor who comes back after a launch gets every variant that their last edition had.
pub proof fn a_launch_keeps_every_variant(
  pages: Pages,
  before: Open,
  after: Open,
  id: Text,
  visitor: Str,
  attributes: Attributes,
  held: Assignments,
  previous_held: Assignments,
) {
  require has_launched(before, after, id)
  claim if of(pages, before, held) returns was
      and lineup_of(after) returns lineup
      and lineup.enroll(visitor, attributes, held, previous_held) returns joined
      and of(pages, after, joined) returns now {
    every kept, name in was.variants { now.variants.get(kept) == name }
  }
}

// ## Signing in takes no variant away

// An edition made from `later` would have every variant that one made from `held` does.
spec fn shows_as_much(open: Open, later: Assignments, held: Assignments) -> Bool {
  every id, name in held {
    if is_running(open, id) and not is_withheld(open, held, id) {
      later.get(id) == name and not is_withheld(open, later, id)
    }
  }
}

proof fn joining_withholds_nothing(
  open: Open,
  lineup: Lineup,
  visitor: Str,
  attributes: Attributes,
  brought: Assignments,
  previous_held: Assignments,
) {
  require is_lineup_of(lineup, open)
  claim if lineup.enroll(visitor, attributes, brought, previous_held) returns joined {
    shows_as_much(open, joined, brought)
  }
}

// A visitor who names a previous id gets every variant that their own last edition had.
pub proof fn carrying_over_keeps_every_variant(
  pages: Pages,
  open: Open,
  visitor: Str,
  attributes: Attributes,
  held: Assignments,
  previous_held: Assignments,
) {
  claim if of(pages, open, held) returns was
      and lineup_of(open) returns lineup
      and lineup.carry_over(held, previous_held) returns brought
      and lineup.enroll(visitor, attributes, brought, previous_held) returns joined
      and of(pages, open, joined) returns now {
    every kept, name in was.variants { now.variants.get(kept) == name }
  }

  if lineup_of(open) returns lineup and lineup.carry_over(held, previous_held) returns brought {
    prove shows_as_much(open, brought, held)
    joining_withholds_nothing(open, lineup, visitor, attributes, brought, previous_held)
  }
}

// A new id gets every variant that the previous id's edition has, whatever its attributes.
pub proof fn a_new_id_gets_every_variant(
  pages: Pages,
  open: Open,
  visitor: Str,
  attributes: Attributes,
  previous_held: Assignments,
) {
  claim if of(pages, open, previous_held) returns was
      and lineup_of(open) returns lineup
      and lineup.carry_over(Map(), previous_held) returns brought
      and lineup.enroll(visitor, attributes, brought, previous_held) returns joined
      and of(pages, open, joined) returns now {
    every kept, name in was.variants { now.variants.get(kept) == name }
  }

  if lineup_of(open) returns lineup and lineup.carry_over(Map(), previous_held) returns brought {
    prove shows_as_much(open, brought, previous_held)
    joining_withholds_nothing(open, lineup, visitor, attributes, brought, previous_held)
  }
}
