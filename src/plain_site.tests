// A slow, plain version of one site, written from README.md and NOTES.md. Each step returns the
// code of its refusal, or "" if it's accepted.
import json
import ./edits
import ./experiment { Plan, Variant }
import ./pages { Pages }
import ./plain_rules {
  clash_kinds, contradicted_offers, fits, is_overtaken, is_sound, loses_an_offer,
}

pub type Stage = draft | running | paused | ended | promoted

pub data Trial {
  plan: Plan,
  stage: Stage = :draft,
  winner: Text = "",
  approved: Text? = none,                // the preview that the client saw
  contradicts: List<(Text, Text)> = [],  // each winner's experiment, with the offer
  people: List<Person> = [],             // everyone who has ever joined
}

// `ids` has the one that joined and those that it was carried over to. `goals` has those that
// counted.
pub data Person { ids: List<Int>, variant: Text, goals: Set<Text> = Set() }

pub fn Trial.is_live(self) -> Bool { @stage is :running | :paused }
pub fn Trial.is_open(self) -> Bool { @stage is :draft or @is_live() }

// An experiment's id, and the name of one of its variants.
pub type Named = (Text, Text)

pub data PlainSite {
  pages: Pages,
  has_client: Bool = true,
  trials: Map<Text, Trial> = Map(),
  launched: List<Text> = [],              // the latest last
  exclusions: Set<(Text, Text)> = Set(),  // The first of each pair gives way to the second.
  records: Map<Text, (Named, Named)> = Map(),
}

// ## Questions

pub fn PlainSite.trial(self, id: Str) -> read Trial { @trials.get(id) else panic("it was drafted") }

pub fn PlainSite.open(self) -> List<Text> { @trials.keys().filter(id => @trial(id).is_open()) }

// Those at this stage, in the order of their last launch.
pub fn PlainSite.launched_and(self, stage: Stage) -> List<Text> {
  @launched.filter(id => @trials.get(id)?.stage == stage)
}

pub fn PlainSite.are_open_and_apart(self, a: Text, b: Text) -> Bool {
  @trial(a).is_open()
    and @trial(b).is_open()
    and (@exclusions.has((a, b)) or @exclusions.has((b, a)))
}

fn PlainSite.applies(self, plan: Plan) -> Bool { plan.variants.all(it => fits(it.edits, @pages)) }

// Each record, both ways round.
fn PlainSite.recorded(self) -> List<(Named, Named)> {
  @records.values() + @records.values().map(((first, second)) => (second, first))
}

pub fn PlainSite.are_incompatible(
  self,
  id: Text,
  mine: Variant,
  other: Text,
  theirs: Variant,
) -> Bool {
  @recorded().has(((id, mine.name), (other, theirs.name)))
    or (fits(mine.edits, @pages)
      and fits(theirs.edits, @pages)
      and not clash_kinds(mine.edits, theirs.edits, @pages).is_empty())
}

fn PlainSite.rules_out(self, id: Text, mine: Variant, other: Text) -> Bool {
  id != other
    and @trial(other).plan.variants.any(theirs => @are_incompatible(id, mine, other, theirs))
}

pub fn PlainSite.collide(self, id: Text, other: Text) -> Bool {
  @trial(id).plan.variants.any(mine => @rules_out(id, mine, other))
}

fn PlainSite.is_barred(self, id: Text) -> Bool { not @trial(id).contradicts.is_empty() }

fn PlainSite.is_recorded_against_winner(self, id: Text) -> Bool {
  @recorded().any(((mine, theirs)) => mine.0 == id and @trial(theirs.0).winner == theirs.1)
}

pub fn PlainSite.is_incompatible_with_a_winner(self, id: Text) -> Bool {
  @is_barred(id) or @is_recorded_against_winner(id)
}

// A random plan's audience is everyone, or one country.
pub fn PlainSite.is_for(self, id: Text, country: Str) -> Bool {
  audience = json.encode(@trial(id).plan.audience)
  audience == `{}` or audience.contains(country)
}

// The live experiments that a launch has to accept.
pub fn PlainSite.proposal(self, id: Text) -> List<Text> {
  @open().filter(other => {
    @trial(other).is_live()
      and @collide(id, other)
      and ["US", "DE"].any(country => @is_for(id, country) and @is_for(other, country))
  })
}

fn PlainSite.preview(self, plan: Plan) -> Text? {
  edited = plan.variants.flat_map(it => it.edits.map(change => change.place().page))
  var looks = ""
  for variant in plan.variants {
    var look = try edits.applied(variant.edits, @pages)
    look.retain((name, _) => edited.has(name))
    looks.add(json.encode(look))
  }

  looks
}

fn PlainSite.is_approved(self, id: Text) -> Bool {
  @has_client and @trial(id).approved is some(seen) and @preview(@trial(id).plan) == seen
}

// ## Steps

fn PlainSite.change(edit self, id: Text, make: fn(edit Trial)) {
  edit trial = @trials.get(id) else panic("it was drafted")
  make(edit trial)
}

fn PlainSite.halt(edit self, id: Text) {
  @change(id, trial => {
    trial.approved = none
    if trial.stage is :running { trial.stage = :paused }
  })
}

fn PlainSite.separate(edit self) {
  live = @launched_and(:running) + @launched_and(:paused)
  for at, id in live {
    for other in live[..at] {
      if not @are_open_and_apart(id, other) and @collide(id, other) { @exclusions.add((id, other)) }
    }
  }
}

pub fn PlainSite.revise(edit self, id: Text, plan: Plan) -> Text {
  if @trial(id).stage is not :draft { return "wrong_status" }
  if @recorded().any(((mine, _)) => mine.0 == id and plan.variant(mine.1) is none) {
    return "in_use"
  }

  @trials[id] = Trial { plan }
  ""
}

pub fn PlainSite.delete(edit self, id: Text) -> Text {
  if @trial(id).is_live() { return "wrong_status" }
  if @recorded().any(((mine, _)) => mine.0 == id) { return "in_use" }
  @trials.retain((other, _) => other != id)
  ""
}

pub fn PlainSite.approve(edit self, id: Text) -> Text {
  if not @has_client { return "wrong_role" }
  if not @trial(id).is_open() { return "wrong_status" }
  if not @applies(@trial(id).plan) { return "does_not_apply" }
  seen = @preview(@trial(id).plan)
  @change(id, trial => trial.approved = seen)
  ""
}

pub fn PlainSite.launch(edit self, id: Text, accepted: [Text]) -> Text {
  if @trial(id).stage is not :draft | :paused { return "wrong_status" }
  if not @applies(@trial(id).plan) { return "does_not_apply" }
  if @is_incompatible_with_a_winner(id) { return "incompatible" }
  if @proposal(id).any(it => not accepted.has(it) and not @are_open_and_apart(id, it)) {
    return "must_exclude"
  }

  if not @is_approved(id) { return "not_approved" }

  @change(id, trial => trial.stage = :running)
  @launched = @launched.filter(other => other != id) + [id]

  // It gives way to each that it comes to exclude, even one that's paused.
  rivals = @open().filter(other => @trial(other).is_live() and @collide(id, other))
  for other in accepted + rivals {
    if not @are_open_and_apart(id, other) { @exclusions.add((id, other)) }
  }

  @separate()
  ""
}

pub fn PlainSite.pause(edit self, id: Text) -> Text {
  if @trial(id).stage is not :running { return "wrong_status" }
  @change(id, trial => trial.stage = :paused)
  ""
}

pub fn PlainSite.end(edit self, id: Text) -> Text {
  if not @trial(id).is_live() { return "wrong_status" }
  @change(id, trial => trial.stage = :ended)
  ""
}

pub fn PlainSite.publish(edit self, take pages: Pages) -> Text {
  if not is_sound(pages) { return "unsound_pages" }
  for id in @open() {
    if @trial(id).plan.variants.any(it => loses_an_offer(it.edits, @pages, pages)) { @halt(id) }
  }

  @replace_pages(pages)
  ""
}

fn PlainSite.replace_pages(edit self, take pages: Pages) {
  was = replace(edit @pages, pages)
  for id in @open().filter(id => @trial(id).is_live()) {
    plan = @trial(id).plan
    if not @applies(plan) or plan.variants.any(it => is_overtaken(it.edits, was, @pages)) {
      @halt(id)
    }
  }

  @separate()
}

pub fn PlainSite.promote(edit self, id: Text, winner: Variant) -> Text {
  is_barred_draft = @trial(id).stage is :draft and @is_barred(id)
  if not @trial(id).is_live() and not is_barred_draft { return "wrong_status" }
  if not @applies(@trial(id).plan) { return "does_not_apply" }
  if @is_incompatible_with_a_winner(id) { return "incompatible" }
  if @trial(id).stage is :paused and not @is_approved(id) { return "not_approved" }

  for other in @open().filter(other => @rules_out(id, winner, other)) { @halt(other) }
  @change(id, trial => (trial.stage, trial.winner) = (:promoted, winner.name))
  (was, now) = (copy @pages, edits.applied(winner.edits, @pages) else panic("it applies"))
  for other in @open() {
    for rival in copy @trial(other).plan.variants {
      fitted = [was, now].first_where(pages => fits(rival.edits, pages)) else continue
      for offer in contradicted_offers(winner.edits, was, rival.edits, fitted) {
        @change(other, trial => trial.contradicts.push((id, offer)))
      }
    }
  }

  @replace_pages(now)
  ""
}

pub fn PlainSite.record(edit self, key: Text, first: Named, second: Named) -> Text {
  if not @trial(first.0).is_open() and not @trial(second.0).is_open() { return "wrong_status" }
  @records[key] = (first, second)
  if @trial(first.0).winner == first.1 { @halt(second.0) }
  if @trial(second.0).winner == second.1 { @halt(first.0) }
  @separate()
  ""
}

// ## Counting

pub fn Trial.goals(self) -> List<Text> { (@plan.goals else []).map(goal => "{goal}") }

pub fn Trial.person(self, visitor: Int) -> read Person? {
  @people.first_where(it => it.ids.has(visitor))
}

fn PlainSite.change_person(edit self, id: Text, visitor: Int, make: fn(edit Person)) {
  @change(id, trial => {
    for edit person in trial.people {
      if person.ids.has(visitor) { make(edit person) }
    }
  })
}

pub fn PlainSite.join(edit self, id: Text, visitor: Int, variant: Text) {
  expect @trial(id).person(visitor) is none
  @change(id, trial => trial.people.push(Person { ids: [visitor], variant }))
}

// Whether this experiment gives way to another that the visitor is in.
fn PlainSite.is_withheld(self, id: Text, visitor: Int) -> Bool {
  @trials.any((other, it) => {
    it.is_live() and it.person(visitor) is not none and @exclusions.has((id, other))
  })
}

// Whether the visitor is in a running or paused experiment that's kept apart from this one.
pub fn PlainSite.is_in_a_rival(self, id: Text, visitor: Int) -> Bool {
  @trials.any(
    (other, it) => it.is_live()
      and it.person(visitor) is not none
      and @are_open_and_apart(id, other)
  )
}

// Why this experiment isn't carried over, or else its stage.
pub fn PlainSite.judge_carrying(self, id: Text, visitor: Int, previous: Int) -> Text {
  trial = @trial(id)
  if not trial.is_live() or trial.person(previous) is none { return "nothing" }
  if trial.person(visitor) is not none { return "already in" }

  displaces = @trials.any((own, it) => {
    it.is_live() and it.person(visitor) is not none and @exclusions.has((own, id))
  })

  if displaces { "left behind" } else { trial.stage.name }
}

// Returns the variants that were carried over.
pub fn PlainSite.carry_over(edit self, visitor: Int, previous: Int) -> Map<Text, Text> {
  var carried = Map<Text, Text>()
  ids = @trials.keys().filter(id => @judge_carrying(id, visitor, previous) is "running" | "paused")
  for id in ids {
    @change_person(id, previous, person => {
      person.ids.push(visitor)
      carried[id] = person.variant
    })
  }

  carried
}

// Why a report doesn't count in this experiment, or "counts".
pub fn PlainSite.judge_report(self, id: Text, visitor: Int, goal: Text) -> Text {
  trial = @trial(id)
  if not trial.goals().has(goal) { return "not a goal" }
  person = trial.person(visitor) else return "not joined"
  if person.goals.has(goal) { return "repeated" }
  if trial.stage is not :running { return trial.stage.name }
  if @is_withheld(id, visitor) { "withheld" } else { "counts" }
}

// Returns the reply's status.
pub fn PlainSite.report(edit self, visitor: Int, goal: Text, has_room: Bool) -> Int {
  counted = @trials.keys().filter(id => @judge_report(id, visitor, goal) == "counts")
  if not has_room and not counted.is_empty() { return 507 }

  for id in counted {
    @change_person(id, visitor, person => _ = person.goals.add(goal))
  }

  204
}
