// Finds the experiments that collide, because a variant of one is incompatible with a variant of
// the other.
import json { Json }
import ./base { Base }
import ./clashes { Footprint, Kind }
import ./experiment { Experiment }
import ./pages { Name, Title }

pub data VariantId { experiment: Text, variant: Name }

// Two variants that a person says don't go together, for a reason that their edits don't show.
pub data Incompatibility { first: VariantId, second: VariantId, reason: Title }

pub fn Incompatibility.names(self, experiment: Str) -> Bool {
  @first.experiment == experiment or @second.experiment == experiment
}

// What a site's experiments would do to its pages as they are now.
pub type Survey {
  footprints: Map<Text, Map<Name, Footprint>>,  // by experiment and variant
  recorded: List<Incompatibility>,
}

// A variant that doesn't apply has no footprint. It can't run, and is compared when it's launched.
pub fn Survey.new(
  base: Base,
  experiments: Map<Text, Experiment>,
  recorded: [Incompatibility],
) -> Survey {
  var survey = Survey { footprints: Map(), recorded: copy recorded }
  for id, experiment in experiments {
    var by_variant = Map<Name, Footprint>()
    for variant in experiment.plan.variants {
      by_variant[variant.name] = clashes.footprint(variant.edits, base) catch _ { continue }
    }

    survey.footprints[id] = by_variant
  }

  survey
}

pub data VariantClash is Json { variant: Text, other_variant: Text, kind: Kind, reason: Text }

// The pairs of variants that were recorded or detected as incompatible.
pub fn Survey.clashes(self, id: Str, other: Str) -> List<VariantClash> {
  // A record always counts, whichever way round it was written.
  claim every record in @recorded {
    if (record.first.experiment == id and record.second.experiment == other)
        or (record.first.experiment == other and record.second.experiment == id) {
      not result.is_empty()
    }
  }

  var found = List<VariantClash>()
  for Incompatibility { first, second, reason } in @recorded {
    for (mine, theirs) in [(first, second), (second, first)] {
      if mine.experiment == id and theirs.experiment == other {
        found.push(VariantClash {
          variant: mine.variant,
          other_variant: theirs.variant,
          kind: :recorded,
          reason,
        })
      }
    }
  }

  for variant, mine in @footprints_of(id) {
    for other_variant, theirs in @footprints_of(other) {
      clash = clashes.between(mine, theirs) else continue
      found.push(VariantClash { variant, other_variant, kind: clash.kind, reason: clash.reason })
    }
  }

  found
}

fn Survey.footprints_of(self, id: Str) -> read Map<Name, Footprint> {
  @footprints.get(id) else panic("only surveyed experiments are compared")
}
