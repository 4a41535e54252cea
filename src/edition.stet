// One visitor's version of the whole site.
import json { Json }
import ./assignment { Assignments, Entry, Lineup, Share }
import ./edits
import ./experiment { Experiment }
import ./pages { Name, Pages }

pub fn lineup_of(open: Map<Text, Experiment>) -> Lineup {
  var lineup = Lineup {}, running = List<(Int, Entry)>()
  for id, experiment in open {
    Experiment { plan, status, launch_number, excludes, .. } = experiment
    if status.is_live() { lineup.live[id] = excludes }
    if status is :running {
      shares = plan.variants.map(it => Share { variant: it.name, weight: it.weight })
      running.push((launch_number, Entry { id, audience: plan.audience, shares }))
    }
  }

  running.sort_by_int(((launch_number, _)) => launch_number)
  lineup.running = running.map(((_, entry)) => entry)
  lineup
}

// `variants` has the variant of each experiment that's in `pages`, by the experiment's id.
pub data Edition is Json { variants: Map<Text, Name>, pages: Pages }

pub fn of(take pages: Pages, open: Map<Text, Experiment>, held: Assignments) -> Edition {
  lineup = lineup_of(open)
  var edition = Edition { variants: Map(), pages }
  for at, is_shown in lineup.shown(held) {
    if not is_shown { continue }

    id = lineup.running[at].id
    name = held.get(id) else panic("a visitor is only shown what they hold")
    variant = open.get(id)?.plan.variant(name) else panic("a launched plan keeps its variants")
    edits.apply(variant.edits, edit edition.pages) catch _ {
      panic("running variants apply, and those that clash are kept apart")
    }

    edition.variants[id] = name
  }

  edition
}
