// An experiment: what its marketer planned, and how far it has got.
import json { Json }
import ./audience { Audience }
import ./base { Base }
import ./edits { Edit, Target }
import ./pages { Name, Pages, Title }

pub type Weight = Int where 1 <= it <= 10_000

// A control is a variant with no edits. Visitors are shared out in proportion to `weight`.
pub data Variant { name: Name, weight: Weight = 1, edits: List<Edit> = [] }

pub type Variants = List<Variant>
  where 2 <= it.size <= 8 and has_distinct_names(it) and it.sum(each => each.edits.size) <= 100,
    "must be 2 to 8 variants with different names, and at most 100 edits in all"

fn has_distinct_names(variants: [Variant]) -> Bool {
  variants.all(one => variants.count(other => other.name == one.name) == 1)
}

pub type Goals = List<Name>
  where it.size <= 5 and it.all(goal => it.count(other => other == goal) == 1),
    "must be at most 5 different names"

// `goals` is optional so that a plan without any has the JSON that it always had. Saved approvals
// have a fingerprint of that.
pub data Plan { name: Title, audience: Audience = Map(), variants: Variants, goals: Goals? = none }
  where audience.size <= 20, "an audience can have 20 conditions"

pub Variant is Json
pub Plan is Json { null_is_none = false }

// `paused` has the reason, and `promoted` has the variant that was made permanent.
pub type Status = draft | running | paused(Text) | ended | promoted(Name)

// A live experiment has visitors.
pub fn Status.is_live(self) -> Bool { self is :running | :paused(_) }

pub fn Status.is_open(self) -> Bool { self is :draft or @is_live() }

// `fingerprint` is that of the preview which the client saw.
pub data Approval { client: Text, fingerprint: Text }

pub data Experiment {
  plan: Plan,
  author: Text,  // the member who last wrote the plan
  status: Status = :draft,
  approval: Approval? = none,

  // Each launch or resumption takes a higher number than the site's other open experiments have.
  launch_number: Int = 0,

  // No visitor joins two experiments if either one lists the other here. For a visitor who was
  // already in both, this one gives way to those that it lists.
  excludes: List<Text> = [],

  // How this plan contradicts a winner. It lasts as long as the plan does.
  barred_because: Text? = none,
} where barred_because is none or status is not :running

// Whether it has the better claim to a visitor who is in both: it's running and the other isn't, or
// else it was launched first.
pub fn Experiment.outranks(self, other: Experiment) -> Bool {
  (@status is not :running, @launch_number) < (other.status is not :running, other.launch_number)
}

pub spec fn Experiment.stands_as(self, was: Experiment) -> Bool {
  @status == was.status and @approval == was.approval and @launch_number == was.launch_number
}

// It's paused if it was live, and it needs a new approval.
pub spec fn Experiment.is_halted_from(self, was: Experiment) -> Bool {
  @approval is none
    and @launch_number == was.launch_number
    and if was.status.is_live() { @status is :paused(_) } else { @status == was.status }
}

// For an experiment that no longer does what its client approved. Returns true if it was running.
pub fn Experiment.halt(edit self, reason: Str) -> Bool {
  was_running = @status is :running
  if @status.is_live() { @status = :paused(reason) }
  @approval = none
  was_running
}

pub fn Plan.variant(self, name: Str) -> read Variant? {
  @variants.first_where(it => it.name == name)
}

pub fn Plan.goal_list(self) -> [Name] { @goals else [] }
pub fn Plan.has_goals(self) -> Bool { not @goal_list().is_empty() }

// Says which variant would overwrite something that's different in `now`.
pub fn Plan.overtaken(self, was: Pages, now: Pages) -> Text? {
  claim (result is none) == every variant in @variants {
    every target in variant.edits.flat_map(change => change.targets()) {
      not target.has_changed(was, now)
    }
  }

  // Each is compared only once, since one block may hold most of the site.
  var unchanged = Set<Target>()
  for at, variant in @variants {
    invariant every known in unchanged { not known.has_changed(was, now) }
    invariant every done in @variants[..at] {
      every target in done.edits.flat_map(change => change.targets()) {
        not target.has_changed(was, now)
      }
    }

    targets = variant.edits.flat_map(change => change.targets())
    for count, target in targets {
      invariant every done in targets[..count] { not done.has_changed(was, now) }

      if unchanged.add(target) and target.has_changed(was, now) {
        return "variant {variant.name} edits {target.text()}, which has changed"
      }
    }
  }

  none
}

// Says why the first variant that doesn't fit these pages doesn't.
pub fn Plan.problem(self, base: Base) -> Text? {
  claim (result is none) == every variant in @variants { base.try_edits(variant.edits) succeeds }

  for variant in @variants {
    _ = base.try_edits(variant.edits) catch fault {
      return "in variant {variant.name}, {fault.text()}"
    }
  }

  none
}
