// A site's pages and its open experiments, which are those that haven't ended.
part board_terms

import error
import json { Json }
import ./assignment { Assignments }
import ./audience
import ./base { Base }
import ./collisions { Incompatibility, is_recorded, plans_clash, Survey, VariantClash }
import ./edition
import ./edits
import ./experiment { Experiment, Plan, Variant }
import ./faults
import ./pages { Name, Pages }
import ./refusals
import ./lost_offers { Save }

pub data Board {
  base: Base,
  open: Map<Text, Experiment>,
  recorded: List<Incompatibility>,

  // The experiments that are recorded as incompatible with a winner, which every visitor sees.
  // Unlike a bar, which is for contradicting a winner, this ends when the record is retracted.
  recorded_against_winner: Set<Text>,
}

// `must_exclude` is true if the audiences overlap, so that one visitor could match both.
pub data Collision is Json {
  experiment: Text,
  name: Text,
  status: Text,
  must_exclude: Bool,
  clashes: List<VariantClash>,
}

// The other open experiments that this one collides with.
pub fn Board.collisions(self, id: Str) -> List<Collision> {
  claim every other: Text {
    (any it in result { it.experiment == other }) == @collide(id, other)
  }

  claim every it in result { it.must_exclude == @audiences_overlap(id, it.experiment) }

  mine = @open.get(id) else return []
  survey = Survey(@base, @open, @recorded)
  @open.filter_map((other_id, other) => {
    if other_id == id { return none }
    clashes = survey.clashes(id, other_id)
    if clashes.is_empty() { return none }

    Collision {
      experiment: other_id,
      name: other.plan.name,
      status: other.status.name,
      must_exclude: audience.overlap(mine.plan.audience, other.plan.audience),
      clashes,
    }
  })
}

pub fn Board.is_live(self, id: Str) -> Bool { @open.get(id) is some(it) and it.status.is_live() }

pub fn Board.keeps_apart(self, a: Str, b: Str) -> Bool {
  @gives_way_to(a, b) or @gives_way_to(b, a)
}

// Whether `id` is withheld from a visitor who is in both.
fn Board.gives_way_to(self, id: Str, other: Str) -> Bool {
  @open.get(id) is some(experiment) and experiment.excludes.has(other)
}

fn Board.check_can_show(self, id: Str, experiment: Experiment) {
  if experiment.plan.problem(@base) is some(problem) { fail refusals.does_not_apply(problem) }
  if experiment.barred_because is some(reason) { fail refusals.explained("incompatible", reason) }

  if @recorded_against_winner.has(id) {
    fail error.conflict("it's recorded as incompatible with a winner", code: "incompatible")
  }
}

// Starts a draft or resumes a paused experiment, and changes no other. `accepted` has to name each
// live experiment that it must exclude, so that nobody loses traffic to one they didn't know of.
pub fn Board.launch(edit self, id: Str, accepted: [Text]) {
  claim if (old self).can_launch(id, accepted) {
    succeeds
  } else {
    fails and identical(self, old self)
  }

  claim @has_same_plans(old self) and identical(@base, old @base)
  claim if (old self).is_safe() and (old self).has_no_winner() { @is_safe() }

  // No other changes, so every edition keeps its variants.
  claim if succeeds { edition.has_launched(old @open, @open, id) }
  claim if succeeds {
    @open.get(id) is some(now) and every _, it in old @open { it.launch_number < now.launch_number }
  }

  claim @open.get(id)?.approval == (old @open).get(id)?.approval

  // It gives way to those that it did before a pause, and to no others but those that were accepted
  // or that it collides with. Of those, it leaves out any that already gives way to it.
  claim if succeeds {
    every other: Text {
      @gives_way_to(id, other)
        == (((old self).gives_way_to(id, other) and @open.has(other))
          or (not (old self).gives_way_to(other, id)
            and (accepted.has(other)
              or ((old self).is_live(other) and (old self).collide(id, other)))))
    }
  }

  if @open.get(id) is not some(Experiment { status: :draft | :paused(_), .. }) {
    fail refusals.wrong_status("only a draft or a paused experiment can be launched")
  }

  var launched = copy @open.get(id) else panic("it has just been found")
  @check_can_show(id, launched)
  launched.excludes.retain(other => @open.has(other))
  spec kept = launched.excludes
  for at, other in accepted {
    invariant every done in accepted[..at] { done != id and @open.has(done) }
    invariant every it: Text {
      launched.excludes.has(it)
        == (kept.has(it) or (accepted[..at].has(it) and not @gives_way_to(it, id)))
    }

    error.check(other != id and @open.has(other), "exclude can only name other open experiments")
    if not @gives_way_to(other, id) { launched.excludes.push_unique(other) }
  }

  var unaccepted = List<Text>()
  found = @collisions(id)
  for at, Collision { experiment: other, must_exclude, .. } in found {
    invariant every it: Text {
      launched.excludes.has(it)
        == (kept.has(it)
          or (not @gives_way_to(it, id)
            and (accepted.has(it)
              or (@is_live(it) and any done in found[..at] { done.experiment == it }))))
    }

    invariant unaccepted.is_empty() == every done in found[..at] {
      if @is_live(done.experiment) and done.must_exclude {
        accepted.has(done.experiment) or @keeps_apart(id, done.experiment)
      }
    }

    if not @is_live(other) { continue }
    if must_exclude and not accepted.has(other) and not @keeps_apart(id, other) {
      unaccepted.push(other)
    }

    // Even audiences that don't overlap are kept apart, since a visitor's attributes can change.
    if not @gives_way_to(other, id) { launched.excludes.push_unique(other) }
  }

  if not unaccepted.is_empty() {
    fail refusals.explained("must_exclude", "it has to exclude {unaccepted.join(", ")}")
  }

  launched.status = :running
  launched.launch_number = (@open.map((_, other) => other.launch_number).max() else 0) + 1
  @open[id] = launched

  prove every a: Text {
    every b: Text {
      if (old self).keeps_apart(a, b) and @open.has(a) and @open.has(b) { @keeps_apart(a, b) }
    }
  }

  prove every other: Text {
    if (old self).is_live(other) and (old self).collide(id, other) { @keeps_apart(id, other) }
  }

  prove if (old self).is_safe_on_its_pages() { @is_safe_on_its_pages() }
  prove if (old self).has_no_winner() { @has_no_winner() }
  prove if (old self).obeys_its_records() and (old self).has_no_winner() { @obeys_its_records() }
}

// Makes these the permanent pages. Returns the experiments that it paused, because their edits no
// longer apply or they've lost an offer.
pub fn Board.replace_pages(edit self, take pages: Pages) -> List<Text> {
  claim succeeds == (faults.check_site(pages) succeeds)
  claim if succeeds {
    identical(@base.pages, old pages) and @has_same_plans(old self) and @has_same_bars(old self)
  }

  claim if succeeds { identical(base.of(@base.pages), some(@base)) }

  // An experiment is left alone exactly if it keeps its offers and, if it's live, still applies.
  claim if succeeds {
    every id, was in old @open {
      @open.get(id) is some(now)
        and if lost_offers.loses_an_offer(was.plan, old @base, @base)
            or (was.status.is_live() and not still_applies(was.plan, old @base, @base)) {
              now.is_halted_from(was)
            } else {
              now.stands_as(was)
            }
    }
  }

  claim if succeeds {
    every id: Text { result.has(id) == @has_paused(old self, id) }
  }

  claim if succeeds { @has_separated(old self) and @has_favored_seniors(old self) }
  claim if succeeds and (old self).is_safe() { @is_safe() }

  faults.check_site(pages) catch fault { fail refusals.of_fault(fault) }

  next = Base(pages)
  @move_to(next, either(@no_longer_applying(next), otherwise: @losing_an_offer(next)))
}

// Makes `next` the base, and halts the experiments in `reasons`. Those have to include each live
// one whose edits no longer apply. Returns those that were running.
fn Board.move_to(edit self, take next: Base, reasons: Reasons) -> List<Text> {
  proved require every id, it in @open {
    if it.status.is_live() and not still_applies(it.plan, @base, next) { reasons.has(id) }
  }

  claim identical(@base, old next) and @has_same_plans(old self) and @has_same_bars(old self)
  claim every id, was in old @open {
    @open.get(id) is some(now)
      and if reasons.has(id) { now.is_halted_from(was) } else { now.stands_as(was) }
  }

  claim every id: Text { result.has(id) == @has_paused(old self, id) }
  claim @has_separated(old self) and @has_favored_seniors(old self)
  claim if (old self).is_safe() { @is_safe() }

  paused = @halt(reasons)
  @base = next
  @separate()
  paused
}

// Makes a variant permanent, which ends its experiment. Returns the experiments that it paused.
pub fn Board.promote(edit self, id: Str, name: Name) -> List<Text> {
  claim if (old self).can_promote(id, name) { succeeds }
  claim if succeeds {
    (old self).is_live(id)
      and not (old @recorded_against_winner).has(id)
      and (old @open).get(id)?.barred_because is none
      and @has_same_plans(old self)
      and @open.get(id) is some(won)
      and won.status is :promoted(winner)
      and winner == name
  }

  // The pages become the winner's.
  claim if succeeds {
    (old @open).get(id) is some(won)
      and won.plan.variant(name) is some(winner)
      and identical(some(@base.pages), edits.applied(winner.edits, old @base.pages))
  }

  claim if succeeds { identical(base.of(@base.pages), some(@base)) }

  // Another experiment is left alone exactly if it's compatible with the winner and still applies.
  claim if succeeds {
    every other, was in old @open {
      other == id
        or (@open.get(other) is some(now)
          and if (old self).rules_out(id, name, other)
              or (was.status.is_live() and not still_applies(was.plan, old @base, @base)) {
                now.is_halted_from(was)
              } else {
                now.stands_as(was)
              })
    }
  }

  // Another is barred exactly if it contradicts the winner, or was barred already.
  claim if succeeds {
    (old @open).get(id) is some(won)
      and won.plan.variant(name) is some(winner)
      and @has_barred(old self, id, winner, @base)
  }

  claim if succeeds {
    every other: Text { result.has(other) == @has_paused(old self, other) }
  }

  claim if succeeds { @has_separated(old self) and @has_favored_seniors(old self) }
  claim if succeeds and (old self).is_safe() { @is_safe() }

  // A barred draft is told that it's barred, since launching it first wouldn't help.
  if not @is_live(id) and @open.get(id)?.barred_because is none {
    fail refusals.wrong_status("it isn't running or paused")
  }

  var won = copy @open.get(id) else panic("it has just been found")
  @check_can_show(id, won)
  winner = error.found(won.plan.variant(name))
  pages = edits.applied(winner.edits, @base.pages) else panic("every variant has just been applied")

  next = Base(pages)
  prove identical(base.of(pages), some(next))
  paused = @stop_rivals(id, winner, next)
  won.status = :promoted(name)
  @open[id] = won
  prove every a: Text {
    every b: Text { @keeps_apart(a, b) == (old self).keeps_apart(a, b) }
  }

  // The board is safe before its pages change. These steps keep that proof quick.
  prove if (old self).is_safe_on_its_pages() { @is_safe_on_its_pages() }
  prove every other, it in @open {
    if it.status is :running {
      every record in @recorded { not record.rules_out(id, name, other) }
    }
  }

  prove if (old self).obeys_its_records() { @obeys_its_records() }
  faults.check_site(pages) catch fault { fail refusals.of_fault(fault) }

  // Unlike a save, this needn't look for lost offers. A winner changes no link, and one that
  // withdraws an offer clashes with each fitting variant that states it on that route. A rival that
  // has just been halted, and no longer applies either, is given that as its reason instead.
  paused + @move_to(next, @no_longer_applying(next))
}

// Everyone will see the winner, so there's nobody left for an experiment that clashes with it,
// whatever its audience. `next` has the winner's pages. Returns those that were running.
fn Board.stop_rivals(edit self, id: Str, winner: Variant, next: Base) -> List<Text> {
  require @open.has(id)
  claim @has_same_plans(old self) and identical(@base, old @base)
  claim every other, was in old @open {
    @open.get(other) is some(now)
      and now.excludes == was.excludes
      and if other != id and (old self).rules_out(id, winner.name, other) {
        now.is_halted_from(was)
      } else {
        now.stands_as(was)
      }
  }

  claim every other: Text { result.has(other) == @has_paused(old self, other) }
  claim @has_barred(old self, id, winner, next)

  survey = Survey(@base, @open, @recorded)
  bars = @contradicted_by(survey, id, winner, next)
  paused = @halt(@ruled_out_by(survey, id, winner.name))
  @bar(bars)
  paused
}

// ## Reasons to halt or bar an experiment

// Why each of some experiments has to be halted or barred, by its id.
type Reasons = Map<Text, Text>

// An experiment keeps only one reason, so one that's in both gets that from `preferred`.
fn either(preferred: Reasons, take otherwise: Reasons) -> Reasons {
  claim every id: Text {
    result.get(id) == (preferred.get(id) else (old otherwise).get(id))
  }

  for id, reason in preferred { otherwise[id] = reason }
  otherwise
}

// The live experiments that wouldn't fit these pages, or whose edits they overtake.
fn Board.no_longer_applying(self, next: Base) -> Reasons {
  claim every id, it in @open {
    result.has(id) == (it.status.is_live() and not still_applies(it.plan, @base, next))
  }

  var reasons = Reasons()
  for id, Experiment { status, plan, .. } in @open {
    if not status.is_live() { continue }

    reasons[id] = plan.problem(next) else plan.overtaken(@base.pages, next.pages) else continue
  }

  reasons
}

// The experiments that state an offer which a save of these pages would take off their route.
fn Board.losing_an_offer(self, next: Base) -> Reasons {
  claim every id, it in @open {
    result.has(id) == lost_offers.loses_an_offer(it.plan, @base, next)
  }

  save = Save(@base, next)
  var reasons = Reasons()
  for id, Experiment { plan, .. } in @open { reasons[id] = save.lost_offer(plan) else continue }

  reasons
}

// The other experiments that are incompatible with this variant.
fn Board.ruled_out_by(self, survey: Survey, id: Str, name: Name) -> Reasons {
  require @open.has(id)
  proved require @is_surveyed_by(survey)
  claim every other, _ in @open {
    result.has(other) == (other != id and @rules_out(id, name, other))
  }

  var reasons = Reasons()
  for other, _ in @open {
    if other == id { continue }

    clashes = survey.clashes(id, other)
    clash = clashes.first_where(it => it.variant == name) else continue
    reasons[other] = "it clashes with the winner of {id}: {clash.reason}"
  }

  reasons
}

// The other experiments that contradict this winner, and aren't barred yet. `next` has its pages.
fn Board.contradicted_by(self, survey: Survey, id: Str, winner: Variant, next: Base) -> Reasons {
  proved require @is_surveyed_by(survey)
  claim every other, it in @open {
    result.has(other)
      == (other != id
        and it.barred_because is none
        and collisions.contradicts_plan(winner, it.plan, @base, next))
  }

  won = @open.get(id) else panic("only an open experiment wins")
  footprint = collisions.footprint_of(winner, @base) else panic("a winner applies")
  var reasons = Reasons()
  for other, Experiment { plan, barred_because, .. } in @open {
    if other == id or barred_because is not none { continue }

    reason = survey.contradiction(footprint, other, plan, next) else continue
    reasons[other] = "it contradicts the winner of {id} ({won.plan.name}): {reason}"
  }

  reasons
}

// ## Halting, barring and excluding

// None of them can be running.
fn Board.bar(edit self, reasons: Reasons) {
  claim @has_same_plans(old self) and identical(@base, old @base)
  claim every id, was in old @open {
    @open.get(id) is some(now)
      and now.stands_as(was)
      and now.excludes == was.excludes
      and now.barred_because == (reasons.get(id) else was.barred_because)
  }

  for id, edit experiment in @open {
    if reasons.get(id) is some(reason) { experiment.barred_because = reason }
  }
}

// Returns those that were running.
fn Board.halt(edit self, reasons: Reasons) -> List<Text> {
  claim @has_same_plans(old self) and @has_same_bars(old self) and identical(@base, old @base)
  claim every id, was in old @open {
    @open.get(id) is some(now)
      and now.excludes == was.excludes
      and if reasons.has(id) { now.is_halted_from(was) } else { now.stands_as(was) }
  }

  claim every id: Text { result.has(id) == @has_paused(old self, id) }

  var paused = List<Text>()
  for id, edit experiment in @open {
    if reasons.get(id) is some(reason) and experiment.halt(reason) { paused.push(id) }
  }

  paused
}

// Brings the experiments into line with a new record. `newly_against_winner` has any that it
// records as incompatible with a winner.
pub fn Board.obey(edit self, record: Incompatibility, newly_against_winner: Set<Text>) {
  claim @has_same_plans(old self) and identical(@base, old @base)
  claim if (old self).is_safe_but_for(record, newly_against_winner) and (old self).has_no_winner() {
    @is_safe()
  }

  // It pauses just those.
  claim every id, was in old @open {
    @open.get(id) is some(now)
      and if newly_against_winner.has(id) { now.is_halted_from(was) } else { now.stands_as(was) }
  }

  // It separates just the two that it names, if they're live.
  claim every id: Text {
    every other: Text {
      @keeps_apart(id, other)
        == ((old self).keeps_apart(id, other)
          or (@is_live(id) and @is_live(other) and record.pairs(id, other)))
    }
  }

  claim @has_favored_seniors(old self)

  var reasons = Reasons()
  for id in newly_against_winner { reasons[id] = "it's recorded as incompatible with a winner" }
  prove every id: Text { reasons.has(id) == newly_against_winner.has(id) }
  _ = @halt(reasons)

  Incompatibility { first, second, .. } = record
  if @is_live(first.experiment) and @is_live(second.experiment) {
    @exclude(first.experiment, second.experiment)
  }

  prove if (old self).is_safe_on_its_pages() { @is_safe_on_its_pages() }
  prove if (old self).has_no_winner() { @has_no_winner() }
  prove if (old self).is_safe_but_for(record, newly_against_winner) and (old self).has_no_winner() {
    @obeys_its_records()
  }
}

// Keeps apart the live experiments that have come to collide, as a new link can make them.
fn Board.separate(edit self) {
  claim @differs_only_in_exclusions(old self)
  claim @has_separated(old self) and @has_favored_seniors(old self)

  survey = Survey(@base, @open, @recorded)
  live = @open.keys().filter(id => @is_live(id))
  for at, id in live {
    invariant @differs_only_in_exclusions(old self) and @has_favored_seniors(old self)
    invariant every a: Text {
      every b: Text {
        @keeps_apart(a, b)
          == ((old self).keeps_apart(a, b)
            or (live[..at].has(a) and live[..at].has(b) and (old self).collide(a, b)))
      }
    }

    spec earlier = self
    for done, other in live[..at] {
      invariant @differs_only_in_exclusions(old self) and @has_favored_seniors(old self)
      invariant every a: Text {
        every b: Text {
          @keeps_apart(a, b)
            == (earlier.keeps_apart(a, b)
              or (((a == id and live[..done].has(b)) or (b == id and live[..done].has(a)))
                and (old self).collide(a, b)))
        }
      }

      if not @keeps_apart(id, other) and not survey.clashes(id, other).is_empty() {
        @exclude(id, other)
      }
    }
  }
}

// This settles which of the two gives way. An exclusion is never lifted or turned round, since that
// would mix their visitors.
fn Board.exclude(edit self, id: Str, other: Str) {
  claim @differs_only_in_exclusions(old self) and @has_favored_seniors(old self)
  claim every a: Text {
    every b: Text {
      @keeps_apart(a, b)
        == ((old self).keeps_apart(a, b) or (a == id and b == other) or (a == other and b == id))
    }
  }

  if @keeps_apart(id, other) { return }

  first = @open.get(id) else panic("only open experiments are kept apart")
  second = @open.get(other) else panic("only open experiments are kept apart")
  (senior, junior) = if first.outranks(second) { (id, other) } else { (other, id) }
  edit giving_way = @open.get(junior) else panic("it has just been found")
  giving_way.excludes.push(senior)
}
