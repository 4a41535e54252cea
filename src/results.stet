// What a site's people are told about how an experiment's variants did.
import json { Json }
import ./experiment { Experiment }
import ./pages { Name }
import ./score { Ratio, Score, Verdict }

// How many visitors have joined one variant, and how many of those have reached each goal.
pub data Tally { visitors: Int = 0, converted: Map<Name, Int> = Map() }

pub fn Tally.converted_for(self, goal: Str) -> Int { @converted.get(goal) else 0 }

fn Tally.score(self, goal: Str) -> Score {
  Score { converted: @converted_for(goal), visitors: @visitors }
}

// The baseline has no lift or verdict.
pub data GoalResult { converted: Int, rate: Ratio?, lift: Ratio?, verdict: Verdict? }
pub data VariantResult { name: Name, visitors: Int, goals: Map<Name, GoalResult> }
pub data Results is Json { final: Bool, variants: List<VariantResult> }

// `tallies` has one for each variant, in the plan's order.
pub fn of(experiment: Experiment, tallies: [Tally]) -> Results {
  require tallies.size == experiment.plan.variants.size
  claim result.final == (experiment.status is :ended | :promoted(_))

  Experiment { plan, status, .. } = experiment
  var variants = List<VariantResult>()
  for at, tally in tallies {
    baseline = if at == 0 { none } else { some(tallies[0]) }
    goals = Map.of(plan.goal_list(), goal => (goal, tally.result_for(goal, baseline)))
    variants.push(VariantResult { name: plan.variants[at].name, visitors: tally.visitors, goals })
  }

  Results { final: not status.is_open(), variants }
}

fn Tally.result_for(self, goal: Str, baseline: Tally?) -> GoalResult {
  (mine, theirs) = (@score(goal), baseline?.score(goal))
  GoalResult {
    converted: mine.converted,
    rate: mine.rate(),
    lift: if theirs is some(other) { mine.lift(other) } else { none },
    verdict: theirs.map(other => mine.verdict(other)),
  }
}
