// One visitor's version of the whole site.
import json { Json }
import ./assignment { Assignments, Entry, Lineup, Share }
import ./edits
import ./experiment { Experiment, Plan }
import ./audience { Attributes }
import ./pages { Name, Pages }

// A site's experiments that haven't ended, by their ids.
type Open = Map<Text, Experiment>

pub spec fn is_running(open: Open, id: Text) -> Bool {
  open.get(id) is some(it) and it.status is :running
}

spec fn launch_number_of(open: Open, id: Text) -> Int { open.get(id)?.launch_number else 0 }

pub spec fn are_kept_apart(open: Open, id: Text, other: Text) -> Bool {
  open.get(id) is some(a)
    and open.get(other) is some(b)
    and (a.excludes.has(other) or b.excludes.has(id))
}

// It has each running experiment once, in the order of launch, and each live one's exclusions.
spec fn is_lineup_of(lineup: Lineup, open: Open) -> Bool {
  (every id: Text {
    lineup.live.get(id)
      == if open.get(id) is some(it) and it.status.is_live() { some(it.excludes) } else { none }
  })
    and (every entry in lineup.running { is_running(open, entry.id) })
    and (every id, _ in open {
      if is_running(open, id) {
        any entry in lineup.running { entry.id == id }
      }
    })
    and every j in 0..lineup.running.size {
      every i in 0..j {
        (earlier, later) = (lineup.running[i].id, lineup.running[j].id)
        earlier != later and launch_number_of(open, earlier) <= launch_number_of(open, later)
      }
    }
}

pub fn lineup_of(open: Open) -> Lineup {
  claim is_lineup_of(result, open)
  claim every entry in result.running {
    open.get(entry.id) is some(it) and identical(entry, entry_of(entry.id, it.plan))
  }

  var lineup = Lineup {}, running = List<(Int, Entry)>()
  for id, experiment in open {
    invariant every (number, entry) in running {
      not _rest.has(entry.id)
        and open.get(entry.id) is some(it)
        and it.status is :running
        and it.launch_number == number
        and identical(entry, entry_of(entry.id, it.plan))
    }

    invariant every done, _ in open {
      if not _rest.has(done) and is_running(open, done) {
        any it in running { it.1.id == done }
      }
    }

    invariant every j in 0..running.size {
      every i in 0..j { running[i].1.id != running[j].1.id }
    }

    Experiment { plan, status, launch_number, excludes, .. } = experiment
    if status.is_live() { lineup.live[id] = excludes }
    if status is :running { running.push((launch_number, entry_of(id, plan))) }
  }

  running.sort_by_int(((launch_number, _)) => launch_number)
  lineup.running = running.map(((_, entry)) => entry)
  lineup
}

fn entry_of(id: Str, plan: Plan) -> Entry {
  shares = plan.variants.map(it => Share { variant: it.name, weight: it.weight })
  Entry { id, audience: plan.audience, shares }
}

// `variants` has the variant of each experiment that's in `pages`, by the experiment's id.
pub data Edition is Json { variants: Map<Text, Name>, pages: Pages }

// The pages once each of these variants' edits have been made, in order.
spec fn with_variants(pages: Pages, open: Open, variants: [MapEntry<Text, Name>]) -> Pages? {
  last = variants.last() else return pages
  earlier = try with_variants(pages, open, variants[..variants.size - 1])
  variant = try (try open.get(last.key)).plan.variant(last.value)
  edits.applied(variant.edits, earlier)
}

pub fn of(take pages: Pages, open: Open, held: Assignments) -> Edition {
  // It has only the visitor's own variants of running experiments, and no two that are kept apart.
  claim every id, name in result.variants { is_running(open, id) and held.get(id) == name }
  claim every id, _ in result.variants {
    every other, _ in result.variants { id == other or not are_kept_apart(open, id, other) }
  }

  // One is only withheld for the sake of another that has run as long.
  claim every id, _ in held {
    if is_running(open, id) and not result.variants.has(id) {
      any other, _ in result.variants {
        are_kept_apart(open, id, other)
          and launch_number_of(open, other) <= launch_number_of(open, id)
      }
    }
  }

  claim if lineup_of(open) returns lineup and lineup.shown(held) returns shown {
    every at, entry in lineup.running { result.variants.has(entry.id) == shown[at] }
  }

  // Its pages have the edits of just those variants.
  claim identical(some(result.pages), with_variants(old pages, open, result.variants.entry_list()))

  lineup = lineup_of(open)
  shown = lineup.shown(held)
  var variants = Map<Text, Name>()
  for at, is_shown in shown {
    invariant every id, name in variants {
      held.get(id) == name and any i in 0..at { shown[i] and lineup.running[i].id == id }
    }

    invariant every i in 0..at {
      if shown[i] { variants.has(lineup.running[i].id) }
    }

    invariant identical(some(pages), with_variants(old pages, open, variants.entry_list()))

    if not is_shown { continue }

    id = lineup.running[at].id
    name = held.get(id) else panic("a visitor is only shown what they hold")
    variant = open.get(id)?.plan.variant(name) else panic("a launched plan keeps its variants")
    pages = edits.applied(variant.edits, pages)
      else panic("running variants apply, and those that clash are kept apart")
    variants[id] = name
  }

  Edition { variants, pages }
}

// ## A visitor never goes from an experiment to one that it excludes

// Once a visitor has been shown `id`, no later edition has `other` until `id` ends, whatever is
// paused, resumed or launched meanwhile.
pub proof fn a_visitor_stays_on_one_side(
  id: Text,
  other: Text,
  pages: Pages,
  open: Open,
  held: Assignments,
  later_pages: Pages,
  later_open: Open,
  later_held: Assignments,
) {
  require id != other and are_kept_apart(open, id, other)

  // `State.rules` says that exclusions last.
  require open.get(id) is some(a)
    and later_open.get(id) is some(later_a)
    and (later_a.excludes.has(other) or not a.excludes.has(other))
  require open.get(other) is some(b)
    and later_open.get(other) is some(later_b)
    and (later_b.excludes.has(id) or not b.excludes.has(id))

  // `Lineup.enroll` says that the visitor keeps the one, and doesn't join the other.
  require later_held.has(id) and (held.has(other) or not later_held.has(other))

  claim if of(pages, open, held) returns was
      and of(later_pages, later_open, later_held) returns now {
    not (was.variants.has(id) and now.variants.has(other))
  }
}

// ## A launch changes no edition's variants

pub spec fn have_distinct_launch_numbers(open: Open) -> Bool {
  every id, a in open {
    every other, b in open {
      if id != other and a.status is :running and b.status is :running {
        a.launch_number != b.launch_number
      }
    }
  }
}

// Whether `after` is `before` with one more experiment running, as the last to be launched.
pub spec fn has_launched(before: Open, after: Open, id: Text) -> Bool {
  not is_running(before, id)
    and is_running(after, id)
    and (every other: Text {
      other == id or identical(after.get(other), before.get(other))
    })
    and every _, it in before { it.launch_number < launch_number_of(after, id) }
}

// A visitor who comes back after a launch gets every variant that their last edition had.
pub proof fn a_launch_keeps_every_variant(
  pages: Pages,
  before: Open,
  after: Open,
  id: Text,
  visitor: Str,
  attributes: Attributes,
  held: Assignments,
) {
  require have_distinct_launch_numbers(before), has_launched(before, after, id)
  claim if of(pages, before, held) returns was
      and lineup_of(after) returns lineup
      and lineup.enroll(visitor, attributes, held) returns joined
      and of(pages, after, joined) returns now {
    every kept, name in was.variants { now.variants.get(kept) == name }
  }

  if lineup_of(before) returns earlier and lineup_of(after) returns later {
    a_launch_goes_last(before, after, id, earlier, later)
    assignment.a_launch_changes_no_assignment(earlier, later, id, visitor, attributes, held)
  }
}

proof fn a_launch_goes_last(before: Open, after: Open, id: Text, earlier: Lineup, later: Lineup) {
  require have_distinct_launch_numbers(before), has_launched(before, after, id)
  require is_lineup_of(earlier, before), is_lineup_of(later, after)
  claim assignment.is_launch(earlier, later, id)

  expected = earlier.running.map(it => it.id) + [id]
  found = later.running.map(it => it.id)
  prove every j in 0..expected.size {
    every i in 0..j {
      launch_number_of(after, expected[i]) < launch_number_of(after, expected[j])
    }
  }

  prove every j in 0..found.size {
    every i in 0..j {
      launch_number_of(after, found[i]) < launch_number_of(after, found[j])
    }
  }

  same_members_sorted(
    expected,
    found,
    (a, b) => launch_number_of(after, a) < launch_number_of(after, b),
  )
}
