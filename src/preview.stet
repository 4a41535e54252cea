// What a client is shown, and approves.
import codec
import json { Json }
import sha256
import ./edits
import ./experiment { Plan }
import ./faults { Fault }
import ./pages { Name, Pages }

// `variants` has each variant's look at every page that any of them edits.
pub data Preview is Json { plan: Plan, variants: Map<Name, Pages> }

pub fn of(plan: Plan, base: Pages) -> Preview fails Fault {
  var edited = Set<Text>(), shown = Pages(), variants = Map<Name, Pages>()
  for variant in plan.variants {
    edited.extend(variant.edits.map(change => change.place().page))
  }

  for name, page in base {
    if edited.has(name) { shown[name] = page }
  }

  for variant in plan.variants {
    var look = copy shown
    edits.apply(variant.edits, edit look)
    variants[variant.name] = look
  }

  Preview { plan, variants }
}

// An approval names this, so it lapses if anything in the preview changes.
pub fn Preview.fingerprint(self) -> Text { codec.hex(sha256.sha256(json.encode(self))) }
