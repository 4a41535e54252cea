// Finds the experiments that collide, because a variant of one is incompatible with a variant of
// the other.
import json { Json }
import ./base { Base }
import ./clashes { Clash, Footprint, Kind }
import ./experiment { Experiment, Plan, Variant }
import ./pages { Name, Title }

pub data VariantId { experiment: Text, variant: Name }

// Two variants that a person says don't go together, for a reason that their edits don't show.
pub data Incompatibility { first: VariantId, second: VariantId, reason: Title }

pub fn Incompatibility.names(self, experiment: Str) -> Bool {
  @first.experiment == experiment or @second.experiment == experiment
}

// ## What it means to collide

// A variant that doesn't apply has no footprint. It can't run, and is compared when it's launched.
pub fn footprint_of(variant: Variant, base: Base) -> Footprint? {
  clashes.footprint(variant.edits, base) catch _ { return none }
}

pub spec fn variants_clash(a: Variant, b: Variant, base: Base) -> Bool {
  not if footprint_of(a, base) returns first and footprint_of(b, base) returns second {
    not (first is some(mine) and second is some(theirs) and mine.clashes_with(theirs))
  }
}

pub spec fn plans_clash(a: Plan, b: Plan, base: Base) -> Bool {
  opaque

  any mine in a.variants {
    any theirs in b.variants { variants_clash(mine, theirs, base) }
  }
}

// Whether the variant of `a` that has this name clashes with one of `b`'s.
pub spec fn clashes_with_plan(a: Plan, name: Text, b: Plan, base: Base) -> Bool {
  opaque

  any mine in a.variants {
    mine.name == name and any theirs in b.variants { variants_clash(mine, theirs, base) }
  }
}

// Whether a variant of `rival` contradicts the winner. One that doesn't fit the pages as they were
// is compared if it fits those that the winner has made.
pub spec fn contradicts_plan(winner: Variant, rival: Plan, was: Base, now: Base) -> Bool {
  opaque

  footprint_of(winner, was) is some(mine) and any variant in rival.variants {
    (footprint_of(variant, was) else footprint_of(variant, now)) is some(theirs)
      and mine.contradicts(theirs)
  }
}

pub proof fn plans_clash_both_ways(a: Plan, b: Plan, base: Base) {
  about plans_clash(a, b, base)
  claim plans_clash(a, b, base) == plans_clash(b, a, base)

  prove every mine in a.variants {
    every theirs in b.variants {
      variants_clash(mine, theirs, base) == variants_clash(theirs, mine, base)
    }
  } by {
    if footprint_of(mine, base) is some(first) and footprint_of(theirs, base) is some(second) {
      clashes.clashes_are_mutual(first, second)
    }
  }
}

// A record counts whichever way round it was written.
pub spec fn Incompatibility.pairs(self, id: Text, other: Text) -> Bool {
  (@first.experiment == id and @second.experiment == other)
    or (@first.experiment == other and @second.experiment == id)
}

pub spec fn is_recorded(recorded: [Incompatibility], id: Text, other: Text) -> Bool {
  any record in recorded { record.pairs(id, other) }
}

// Whether it says that this variant of `id` doesn't go with one of `other`'s.
pub spec fn Incompatibility.rules_out(self, id: Text, name: Text, other: Text) -> Bool {
  (@first.experiment == id and @first.variant == name and @second.experiment == other)
    or (@second.experiment == id and @second.variant == name and @first.experiment == other)
}

// ## Finding collisions

data Surveyed { name: Name, footprint: Footprint? }

spec fn are_of(found: [Surveyed], plan: Plan, base: Base) -> Bool {
  found.size == plan.variants.size and every at, variant in plan.variants {
    found[at].name == variant.name and identical(found[at].footprint, footprint_of(variant, base))
  }
}

// What a site's experiments would do to its pages as they are now.
pub type Survey {
  variants: Map<Text, List<Surveyed>>,  // by experiment
  pub readonly recorded: List<Incompatibility>,
  pub readonly base: ProofOnly<Base>,
  pub readonly experiments: ProofOnly<Map<Text, Experiment>>,
}
  claim every id, experiment in @experiments {
    @variants.get(id) is some(found) and are_of(found, experiment.plan, @base)
  }

pub fn Survey.new(
  base: Base,
  experiments: Map<Text, Experiment>,
  recorded: [Incompatibility],
) -> Survey {
  claim identical(result.base, base) and identical(result.experiments, experiments)
  claim result.recorded == recorded

  var variants = Map<Text, List<Surveyed>>()
  for id, experiment in experiments {
    variants[id] = experiment.plan.variants.map(it => Surveyed {
      name: it.name,
      footprint: footprint_of(it, base),
    })
  }

  Survey {
    variants,
    recorded: copy recorded,
    base: proof_only(base),
    experiments: proof_only(experiments),
  }
}

pub data VariantClash is Json { variant: Text, other_variant: Text, kind: Kind, reason: Text }

// The pairs of variants that were recorded or detected as incompatible.
pub fn Survey.clashes(self, id: Str, other: Str) -> List<VariantClash> {
  claim if @experiments.get(id) is some(a) and @experiments.get(other) is some(b) {
    (not result.is_empty())
      == (is_recorded(@recorded, id, other) or plans_clash(a.plan, b.plan, @base))
  }

  claim if @experiments.get(id) is some(a) and @experiments.get(other) is some(b) {
    every name: Text {
      (any clash in result { clash.variant == name })
        == ((any record in @recorded { record.rules_out(id, name, other) })
          or clashes_with_plan(a.plan, name, b.plan, @base))
    }
  }

  (variants, others) = (@variants_of(id), @variants_of(other))
  proof if @experiments.get(id) is some(a) and @experiments.get(other) is some(b) {
    survey_finds_what_clashes(variants, others, a.plan, b.plan, @base)
  }

  recorded_clashes(@recorded, id, other) + detected_clashes(variants, others)
}

// Says how `other`, whose plan is `rival`, contradicts this winner. `next` has the winner's pages.
pub fn Survey.contradiction(self, winner: Footprint, other: Str, rival: Plan, next: Base) -> Text? {
  claim if @experiments.get(other) is some(it) and identical(it.plan, rival) {
    every variant: Variant {
      if identical(footprint_of(variant, @base), some(winner)) {
        (result is not none) == contradicts_plan(variant, rival, @base, next)
      }
    }
  }

  found = @variants_of(other)
  for at, variant in rival.variants {
    theirs = found[at].footprint else footprint_of(variant, next) else continue
    if clashes.contradiction(winner, theirs) is some(reason) { return reason }
  }

  none
}

fn Survey.variants_of(self, id: Str) -> read List<Surveyed> {
  @variants.get(id) else panic("only surveyed experiments are compared")
}

fn recorded_clashes(recorded: [Incompatibility], id: Str, other: Str) -> List<VariantClash> {
  claim (not result.is_empty()) == is_recorded(recorded, id, other)
  claim every name: Text {
    (any clash in result { clash.variant == name })
      == any record in recorded { record.rules_out(id, name, other) }
  }

  var found = List<VariantClash>()
  for Incompatibility { first, second, reason } in recorded {
    if first.experiment == id and second.experiment == other {
      found.push(VariantClash {
        variant: first.variant,
        other_variant: second.variant,
        kind: :recorded,
        reason,
      })
    }

    if second.experiment == id and first.experiment == other {
      found.push(VariantClash {
        variant: second.variant,
        other_variant: first.variant,
        kind: :recorded,
        reason,
      })
    }
  }

  found
}

spec fn Surveyed.clashes_with_any(self, others: [Surveyed]) -> Bool {
  opaque

  @footprint is some(mine) and any other in others {
    other.footprint is some(theirs) and mine.clashes_with(theirs)
  }
}

proof fn survey_finds_what_clashes(
  variants: [Surveyed],
  others: [Surveyed],
  a: Plan,
  b: Plan,
  base: Base,
) {
  require are_of(variants, a, base), are_of(others, b, base)
  claim plans_clash(a, b, base) == any mine in variants { mine.clashes_with_any(others) }
  claim every name: Text {
    clashes_with_plan(a, name, b, base)
      == any mine in variants { mine.name == name and mine.clashes_with_any(others) }
  }
}

fn detected_clashes(variants: [Surveyed], others: [Surveyed]) -> List<VariantClash> {
  claim every clash in result {
    any mine in variants { mine.name == clash.variant and mine.clashes_with_any(others) }
  }

  claim every mine in variants {
    if mine.clashes_with_any(others) {
      any clash in result { clash.variant == mine.name }
    }
  }

  variants.flat_map(mine => mine.clashes(others))
}

fn Surveyed.clashes(self, others: [Surveyed]) -> List<VariantClash> {
  claim (not result.is_empty()) == @clashes_with_any(others)
  claim every clash in result { clash.variant == @name }

  others.filter_map(other => {
    Clash { kind, reason } = try clashes.between(try @footprint, try other.footprint)
    VariantClash { variant: @name, other_variant: other.name, kind, reason }
  })
}
