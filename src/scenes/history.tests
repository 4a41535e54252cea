// Compares the server with the plain version in src/plain_site.tests. A site's people take random
// steps, and its visitors come back after each one, and may convert. One id also fetches an edition
// with another as `previous`.
import json
import random
import server/scenarios { Reply, TestClient, power_loss, set_disk_fault, start }
import ../edits
import ../experiment { Plan, Variant }
import ../main { with_server }
import ../pages { Pages }
import ../plain_site { PlainSite, Stage, Trial }
import ../plain_rules { is_sound }
import ../random_sites { pick, random_change, random_plan, random_site }
import ../samples { parse, with_goals }
import ./shop { Shop, free_the_disk, open_shop, try_report, variants_in, visit }

// The first ids come back after every step. The others only come with a `previous`, so they have
// more to take over.
const regulars = 3
const all_ids = 5

// `held` has each visitor's variants, and `outcomes` has the ways that steps have ended. `choices`
// has each visitor with an experiment that they were shown, and one that it excluded at the time.
data History {
  shop: Shop,
  server: TestClient,
  rng: random.Rng,

  // Goals, reports and sign-ins are drawn on the side, so that they don't steer the steps.
  side_rng: random.Rng,
  site: PlainSite,
  held: List<Map<Text, Text>>,
  choices: Set<(Int, Text, Text)> = Set(),
  outcomes: Set<Text> = Set(),
}

fn refusal_of(reply: Reply) -> Text {
  if reply.status() < 300 { "" } else { reply.text_at("error") }
}

// ## The steps of a site's people

fn History.any_plan(edit self) -> Plan {
  plan = random_plan(edit @rng, @site.pages)
  if @side_rng.below(5) == 0 { return plan }
  with_goals(plan, pick(edit @side_rng, [`[]`, `["a"]`, `["b","a"]`, `["a","b","c"]`, `["c","b"]`]))
}

fn History.any_variant(edit self, id: Str) -> Variant {
  variants = @site.trial(id).plan.variants
  variants[@rng.below(variants.size)]
}

// Most steps are about an experiment at a stage that suits them.
fn History.any_id(edit self, stages: [Stage]) -> Text {
  suited = @site.open().filter(id => stages.has(@site.trial(id).stage))
  ids = if suited.is_empty() or @rng.below(6) == 0 { @site.trials.keys() } else { suited }
  ids[@rng.below(ids.size)]
}

fn History.compare(edit self, step: Str, reply: Reply, expected: Str) {
  expect (step, refusal_of(reply)) == (step, expected)
  @outcomes.add("{step} {expected}".trim())
}

fn History.approve(edit self, id: Text) {
  shown = @shop.preview(id)
  seen = if shown.status() == 200 { shown.text_at("fingerprint") } else { "" }
  reply =
    @shop.client.post("{@shop.at(id)}/approve", json.object().put("fingerprint", seen).finish())
  @compare("approve", reply, @site.approve(id))
}

fn History.launch(edit self, id: Text) {
  if @rng.below(4) > 0 { @approve(id) }
  accepted = match @rng.below(6) {
    0 => []
    1 => @site.open().filter(other => other != id)
    else => @site.proposal(id)
  }

  step = if @site.trial(id).stage is :paused { "resume" } else { "launch" }
  reply = @shop.launch(id, accepted)
  @compare(step, reply, @site.launch(id, accepted))
  @check_bar(step, id, reply)
}

// An experiment that a winner has barred is told which, and over what offer.
fn History.check_bar(edit self, step: Str, id: Str, reply: Reply) {
  contradicts = @site.trial(id).contradicts
  if contradicts.is_empty() or refusal_of(reply) != "incompatible" { return }

  message = reply.text_at("message")
  expect contradicts.any(((winner, offer)) => {
    message.contains(winner) and message.contains("no longer offers {offer}")
  })

  @outcomes.add("{step} barred by a winner")
}

fn History.record(edit self, id: Text, other: Text) {
  (mine, theirs) = (@any_variant(id).name, @any_variant(other).name)
  reply = @shop.record(id, other, mine, theirs)
  key = if reply.status() == 201 { reply.text_at("id") } else { "" }
  @compare("record", reply, @site.record(key, (id, mine), (other, theirs)))
}

// Publishes new pages, or promotes a variant of `id`.
fn History.change_pages(edit self, id: Text, is_promotion: Bool) {
  running = @site.open().filter(it => @site.trial(it).stage is :running)
  reply = if is_promotion {
    winner = @any_variant(id)
    reply = @shop.promote(id, winner.name)
    @compare("promote", reply, @site.promote(id, winner))
    @check_bar("promote", id, reply)
    reply
  } else {
    pages = random_change(edit @rng, @site.pages)
    reply = @shop.publish(json.encode(pages))
    @compare("publish", reply, @site.publish(pages))
    reply
  }

  if reply.status() == 200 {
    paused = running.filter(it => @site.trial(it).stage is :paused)
    expect parse<List<Text>>(reply.json_at("paused")).sorted() == paused.sorted()
    if not paused.is_empty() { @outcomes.add("paused by pages") }
  }
}

fn History.step(edit self) {
  while @site.open().size < 4 or (@site.open().size < 10 and @rng.below(3) == 0) {
    plan = @any_plan()
    @site.trials[@shop.draft(plan)] = Trial { plan }
  }

  (waiting, live) = (@any_id([:draft, :paused]), @any_id([:running, :paused]))
  match @rng.below(24) {
    0..=8 => @launch(waiting)
    9 => @approve(waiting)
    10 => @compare("pause", @shop.act(live, "pause"), @site.pause(live))
    11 => @compare("end", @shop.act(live, "end"), @site.end(live))
    12 => @compare("delete", @shop.marketer.delete(@shop.at(waiting)), @site.delete(waiting))
    13 => {
      plan = @any_plan()
      @compare("revise", @shop.revise(waiting, plan), @site.revise(waiting, plan))
    }
    14..=16 => {
      other = @any_id(if @rng.below(2) == 0 { [:running] } else { [:draft] })
      if live != other { @record(live, other) }
    }
    17 => if @site.records.keys().first() is some(key) {
      _ = @site.records.swap_remove(key)
      @compare("retract", @shop.retract(key), "")
    }
    18 | 19 => @change_pages(live, is_promotion: false)
    20..=22 => @change_pages(live, is_promotion: true)
    else => {
      power_loss()
      start([])
    }
  }

  // The client is seldom away, and soon comes back.
  if not @site.has_client or @rng.below(20) == 0 {
    @site.has_client = not @site.has_client
    _ = @shop.give_role(@shop.client.name, if @site.has_client { "client" } else { "marketer" })
  }
}

// ## What's checked after a step

fn History.check_experiments(edit self) {
  open = @site.open()
  for id in open {
    shown = @shop.show(id)
    expect shown.text_at("status") == @site.trial(id).stage.name
    expect parse<List<Text>>(shown.json_at("excludes")).sorted()
      == open.filter(other => @site.are_open_and_apart(id, other)).sorted()
  }

  id = open[@rng.below(open.size)]
  found = @shop.collisions(id)
  reported = List.filled_by(
    found.int_at("collisions.size"),
    at => found.text_at("collisions.{at}.experiment"),
  )
  expect reported.sorted() == open.filter(other => @site.collide(id, other)).sorted()
}

fn History.check_visit(edit self, visitor: Int, has_room: Bool) {
  country = pick(edit @rng, ["US", "DE"])
  @check_edition(visit(@server, visitor, country), visitor, country, has_room)
}

// `previous` may be the visitor's own id, or one that has never been seen. Both then report a goal.
fn History.check_sign_in(edit self, has_room: Bool) {
  (visitor, previous) = (@side_rng.below(all_ids), @side_rng.below(all_ids + 1))
  (country, goal) = (pick(edit @side_rng, ["US", "DE"]), pick(edit @side_rng, ["a", "b", "c"]))
  if has_room {
    for id in @site.trials.keys() {
      @outcomes.add("carry {@site.judge_carrying(id, visitor, previous)}")
    }

    for id, name in @site.carry_over(visitor, previous) { @held[visitor][id] = name }
  }

  reply = visit(@server, visitor, country, previous)
  @check_edition(reply, visitor, country, has_room, previous)
  for either in [visitor, previous] { @send_report(either, goal, has_room) }
}

fn History.check_edition(
  edit self,
  reply: Reply,
  visitor: Int,
  country: Str,
  has_room: Bool,
  previous: Int? = none,
) {
  expect reply.status() == 200
  (site, variants) = (@site, variants_in(reply))
  running = site.launched_and(:running)

  // They keep what they had. If there's room to save it, they join all that's meant for them and
  // not excluded, by their own experiments or by the previous id's.
  shut_out = running.filter(id => previous is some(it) and site.is_in_a_rival(id, it))
  edit held = @held[visitor]
  held.retain((id, _) => site.trials.get(id)?.is_live() == true)
  for id, name in variants {
    if held.has(id) { continue }

    expect has_room
      and site.is_for(id, country)
      and not shut_out.has(id)
      and not held.any((other, _) => site.are_open_and_apart(id, other))
    held[id] = name
    @site.join(id, visitor, name)
  }

  for id in running.filter(id => site.is_for(id, country)) {
    if held.has(id) or held.any((other, _) => site.are_open_and_apart(id, other)) { continue }
    if shut_out.has(id) {
      if has_room { @outcomes.add("kept from a rival of the previous id") }
      continue
    }

    expect not has_room
    @outcomes.add("no room to join")
  }

  var expected = Map<Text, Text>(), shown = List<(Text, Variant)>(), pages = copy site.pages
  for id in running {
    name = held.get(id) else continue
    if held.any((other, _) => site.exclusions.has((id, other))) {
      @outcomes.add("withheld")
      continue
    }

    // This is the spec's first rule, whatever the exclusions are.
    variant = site.trial(id).plan.variant(name) else panic("it's one of the plan's")
    expect not site.is_incompatible_with_a_winner(id)
      and not shown.any(((other, it)) => site.are_incompatible(id, variant, other, it))
    edits.apply(variant.edits, edit pages)
    expected[id] = name
    shown.push((id, variant))
  }

  expect variants == expected
  expect parse<Pages>(reply.json_at("pages")) == pages and is_sound(pages)
  if variants.size > 1 { @outcomes.add("several variants") }
  @check_against_earlier_visits(visitor, variants)
}

fn History.check_visits_on_a_full_disk(edit self) {
  set_disk_fault(:full, optional: true)
  @check_report(has_room: false)
  @check_sign_in(has_room: false)
  for visitor in 0..regulars { @check_visit(visitor, has_room: false) }
  free_the_disk()
}

// The last visitor has never fetched an edition.
fn History.check_report(edit self, has_room: Bool) {
  (visitor, goal) = (@side_rng.below(all_ids + 1), pick(edit @side_rng, ["a", "b", "c"]))
  @send_report(visitor, goal, has_room)
}

fn History.send_report(edit self, visitor: Int, goal: Text, has_room: Bool) {
  for id in @site.trials.keys() {
    @outcomes.add("report {@site.judge_report(id, visitor, goal)}")
  }

  status = try_report(@server, visitor, goal).status()
  expect status == @site.report(visitor, goal, has_room)
  @outcomes.add("report {status}")
}

fn History.check_results(self, id: Text) {
  (trial, shown) = (@site.trial(id), @shop.results(id))
  if trial.goals().is_empty() {
    expect refusal_of(shown) == "no_goals"
    return
  }

  expect shown.json_at("final") == "{not trial.is_open()}"
  for at, Variant { name, .. } in trial.plan.variants {
    visitors = trial.people.filter(person => person.variant == name)
    expect shown.text_at("variants.{at}.name") == name
    expect shown.int_at("variants.{at}.visitors") == visitors.size
    for goal in trial.goals() {
      expect shown.int_at("variants.{at}.goals.{goal}.converted")
        == visitors.count(person => person.goals.has(goal))
    }
  }
}

// The first rule spans a visitor's editions, for as long as both experiments are under way.
fn History.check_against_earlier_visits(edit self, visitor: Int, variants: Map<Text, Text>) {
  open = @site.open()
  for id, _ in variants {
    expect not open.any(earlier => @choices.has((visitor, earlier, id)))
    for other in open.filter(other => @site.are_open_and_apart(id, other)) {
      @choices.add((visitor, id, other))
    }
  }
}

// ## Whole histories

fn run_history(seed: u64) -> Set<Text> {
  var rng = random.new(seed)
  (shop, pages) = (open_shop("site{seed % 100}"), random_site(edit rng))
  expect shop.publish(json.encode(pages)).status() == 200
  var history = History {
    shop,
    server: shop.server(),
    rng,
    side_rng: random.new(~seed),
    site: PlainSite { pages },
    held: List.filled(all_ids, Map()),
  }

  for step in 0..60 {
    history.step()
    history.check_experiments()
    if step % 4 == 0 { history.check_visits_on_a_full_disk() }
    history.check_report(has_room: true)
    history.check_sign_in(has_room: true)
    for visitor in 0..regulars { history.check_visit(visitor, has_room: true) }
    if step % 10 == 9 {
      for id in history.site.trials.keys() { history.check_results(id) }
    }
  }

  history.outcomes
}

test "the server agrees with a plain version, whatever its people do" (seed: u64) with scenarios {
  set_time_limit(2m)
  with_server(() => _ = run_history(seed))
}

test "the plain version agrees on a sign-in between a paused experiment and its newer rival"
    with scenarios {
  set_time_limit(2m)
  with_server(() => _ = run_history(13_464_537_240_951_532_230))
}

test "the random histories reach each kind of step and refusal" with scenarios {
  set_time_limit(2m)
  with_server(() => {
    var outcomes = Set<Text>()
    for seed in 0..12 { outcomes.add_all(run_history(u64(seed))) }

    // Few histories have a report from a visitor whose experiment is withheld.
    for seed in [40, 41, 43] { outcomes.add_all(run_history(u64(seed))) }
    expect [
      "launch",
      "launch must_exclude",
      "launch not_approved",
      "launch does_not_apply",
      "launch incompatible",
      "launch barred by a winner",
      "resume",
      "resume not_approved",
      "resume incompatible",
      "resume barred by a winner",
      "promote",
      "promote not_approved",
      "promote incompatible",
      "promote barred by a winner",
      "publish",
      "publish unsound_pages",
      "paused by pages",
      "record",
      "retract",
      "revise",
      "delete",
      "delete in_use",
      "pause",
      "end",
      "several variants",
      "withheld",
      "no room to join",
      "report counts",
      "report repeated",
      "report not joined",
      "report paused",
      "report withheld",
      "report ended",
      "report promoted",
      "report 507",
      "carry running",
      "carry paused",
      "carry already in",
      "carry left behind",
      "kept from a rival of the previous id",
    ]
      .filter(it => not outcomes.has(it))
      .is_empty()
  })
}
