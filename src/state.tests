// These tests break each rule in `State.rules` on purpose. The routes never do, so nothing else
// would notice if a rule were weakened or removed.
import ./experiment { Approval, Status }
import ./samples {
  free_headline, new_photo, parse, red_headline, shop_pages, trial_headline, with_goals,
}
import ./score { Score }

fn approved(client: Str = "cy", fingerprint: Str = "old") -> Experiment {
  Experiment { plan: red_headline(), author: "max", approval: Approval { client, fingerprint } }
}

fn reached(goal: Name) -> Conversions { Set.of([("red", goal)]) }

fn tally(visitors: Int, signups: Int) -> Tally {
  Tally { visitors, converted: Map.of_pairs([("signup", signups)]) }
}

// Returns whether the rules let `user_id` make this edit, starting from Ann's site "shop", where
// Max is a marketer and Cy is a client, who has approved the draft "red".
fn is_allowed(user_id: Str, red: Experiment = approved(), make_edit: fn(edit State)) -> Bool {
  var before = State {}
  before.sites.put("shop", Site { name: "Shop", owner: "ann" })
  before.roles.put(("shop", "ann"), :owner)
  before.roles.put(("shop", "max"), :marketer)
  before.roles.put(("shop", "cy"), :client)
  before.experiments.put(("shop", "red"), red)
  before.contents.put("shop", Content { revision: 1, pages: shop_pages() })
  before.visitors.put(("shop", "v"), parse(`{"red":"test"}`))
  before.conversions.put(("shop", "v"), reached("signup"))
  before.carry("u", "test", origin: "v")
  before.tallies.put(("shop", "red", "test"), tally(1, signups: 1))
  var after = copy before, tx = saved_state.fake_tx(user_id, Moment.epoch())
  make_edit(edit after)
  saved_state.run_rules(before, after, edit tx)
  tx.broken_rule is none
}

test "a site belongs for good to the member who made it" {
  site = Site { name: "Blog", owner: "bo" }
  expect is_allowed("bo", state => state.sites.put("blog", site))
  expect not is_allowed("ann", state => state.sites.put("blog", site))
  expect not is_allowed("bo", state => state.sites.put("shop", site))
}

test "only a site's one owner gives and takes roles" {
  expect is_allowed("ann", state => state.roles.put(("shop", "bo"), :client))
  expect not is_allowed("max", state => state.roles.put(("shop", "bo"), :client))
  expect not is_allowed("max", state => state.roles.remove(("shop", "cy")))
  expect not is_allowed("ann", state => state.roles.put(("shop", "bo"), :owner))
  expect not is_allowed("ann", state => state.roles.remove(("shop", "ann")))
}

test "only a site's marketers change its pages and incompatibilities" {
  content = Content { revision: 1, pages: Map() }
  expect is_allowed(each("ann", "max"), state => state.contents.put("shop", content))
  expect not is_allowed(each("cy", "bo", ""), state => state.contents.put("shop", content))

  red = VariantId { experiment: "red", variant: "test" }
  record = Incompatibility { first: red, second: red, reason: "They look odd" }
  expect is_allowed("max", state => state.recorded.put(("shop", "r"), record))
  expect not is_allowed(each("cy", "bo"), state => state.recorded.put(("shop", "r"), record))
}

test "only a site's marketers change its experiments" {
  draft = Experiment { plan: red_headline(), author: "max" }
  expect is_allowed("max", state => state.experiments.put(("shop", "new"), draft))
  expect not is_allowed(each("cy", "bo"), state => state.experiments.put(("shop", "new"), draft))
}

fn may_save(user_id: Str, changed: Experiment, was: Experiment = approved()) -> Bool {
  is_allowed(user_id, was, state => state.experiments.put(("shop", "red"), changed))
}

test "an approval is a client's own, and is of that plan" {
  expect may_save("cy", approved("cy", "new"))
  expect not may_save("cy", approved("max", "new"))
  expect not may_save("max", approved(each("max", "cy"), "new"))
  expect not may_save(each("max", "cy"), Experiment { ..approved(), plan: trial_headline() })
}

fn Experiment.with_status(self, status: Status) -> Experiment { Experiment { ..self, status } }

test "nothing launches unless its preview is approved" {
  fingerprint = preview.of(red_headline(), shop_pages()).fingerprint()
  good = approved("cy", fingerprint)
  expect may_save("max", good.with_status(:running), was: good)
  for bad in [
    approved("cy", "old"),
    approved("bo", fingerprint),
    Experiment { ..good, approval: none },
  ] {
    expect not may_save("max", bad.with_status(:running), was: bad)
  }
}

test "once launched, a plan is fixed, and an ending is final" {
  running = Experiment { plan: red_headline(), author: "max", status: :running }
  expect may_end(running, :ended, Sweep { due: Moment.epoch() })
  expect not may_save("max", Experiment { ..running, plan: trial_headline() }, was: running)
  expect not may_save("max", running.with_status(:draft), was: running)
  expect not may_save("max", running.with_status(:paused("")), was: running.with_status(:ended))
  expect not is_allowed("max", running, state => {
    state.experiments.remove(("shop", "red"))
    state.tallies.remove(("shop", "red", "test"))
    state.sweeps.put("shop", Sweep { due: Moment.epoch() })
  })
}

fn may_end(was: Experiment, status: Status, sweep: Sweep?) -> Bool {
  is_allowed("max", was, state => {
    state.experiments.put(("shop", "red"), was.with_status(status))
    if sweep is some(started) { state.sweeps.put("shop", started) }
  })
}

test "an ending starts a sweep of its site's visitors" {
  live = approved().with_status(each(Status.running, :paused("")))
  ending = each(Status.ended, :promoted("test"))
  expect may_end(live, ending, Sweep { due: Moment.epoch() })
  expect not may_end(live, ending, Sweep { due: Moment.epoch(), last: "v" })
  expect not may_end(live, ending, none)
}

test "an exclusion lasts until one of its experiments ends" {
  red = Experiment { ..approved(), status: each(Status.running, :paused("")), excludes: ["blue"] }
  blue = Experiment { plan: trial_headline(), author: "max" }
  lifted = Experiment { ..red, excludes: [] }
  expect may_save("max", lifted, was: red)
  expect not is_allowed("max", red, state => {
    state.experiments.put(("shop", "blue"), blue)
    state.experiments.put(("shop", "red"), lifted)
  })

  expect is_allowed("max", red, state => {
    state.experiments.put(("shop", "blue"), blue)
    state.experiments.put(("shop", "red"), Experiment { ..red, excludes: ["green", "blue"] })
  })
}

test "a winner's bar lasts, unless a draft is revised" {
  draft = Experiment { ..approved(), barred_because: "it contradicts a winner" }
  revised = Experiment { plan: each(red_headline(), trial_headline()), author: "max" }
  expect may_save("max", revised, was: draft)
  expect not may_save("max", approved(), was: draft)

  paused = draft.with_status(:paused(""))
  expect may_end(paused, :ended, Sweep { due: Moment.epoch() })
  expect not may_save(
    "max",
    Experiment { ..paused, approval: none, barred_because: none },
    was: paused,
  )
}

test "a visitor keeps their variant until its experiment ends" {
  live = approved().with_status(each(Status.running, :paused("")))
  expect is_allowed(
    "",
    live,
    state => state.visitors.put(("shop", "v"), parse(`{"red":"test","blue":"test"}`)),
  )
  expect not is_allowed(
    "",
    live,
    state => state.visitors.put(("shop", "v"), parse(`{"red":"control"}`)),
  )
  expect not is_allowed("", live, state => state.visitors.remove(("shop", "v")))
  expect is_allowed("", live.with_status(:ended), state => state.visitors.remove(("shop", "v")))
}

test "a conversion is remembered until its experiment ends" {
  live = approved().with_status(each(Status.running, :paused("")))
  both = reached("signup").union(reached("purchase"))
  expect is_allowed("", live, state => state.conversions.put(("shop", "v"), both))
  expect not is_allowed(
    "",
    live,
    state => state.conversions.put(("shop", "v"), reached("purchase")),
  )
  expect not is_allowed("", live, state => state.conversions.remove(("shop", "v")))
  expect is_allowed("", live.with_status(:ended), state => state.conversions.remove(("shop", "v")))
}

fn State.carry(edit self, visitor: Str, variant: Name, origin: Text) {
  @join(visitor, variant)
  @origins.put(("shop", visitor), Map.of_pairs([("red", origin)]))
}

test "a carried variant keeps its origin until its experiment ends" {
  status = each(Status.running, :paused(""), :ended)
  expect (status is :ended)
    == is_allowed("", approved().with_status(status), state => state.origins.remove(("shop", "u")))
}

test "a variant is carried over from the id that first joined it" {
  running = approved().with_status(:running)
  expect is_allowed("", running, state => state.carry("w", "test", origin: "v"))
  expect not is_allowed("", running, state => state.carry("w", "control", origin: "v"))
  expect not is_allowed("", running, state => state.carry("w", "test", each("u", "w", "nobody")))
  expect not is_allowed("", running, state => state.carry("v", "test", origin: "v"))
}

// Whether the tally of the variant "test" may become `changed`, in the change that makes this edit.
fn may_count(changed: Tally, make_edit: fn(edit State)) -> Bool {
  is_allowed("", approved().with_status(:running), state => {
    state.tallies.put(("shop", "red", "test"), changed)
    make_edit(edit state)
  })
}

fn State.join(edit self, visitor: Str, variant: Name) {
  @visitors.put(("shop", visitor), Map.of_pairs([("red", variant)]))
}

test "a count only rises, and only for a visitor who joins or converts" {
  expect may_count(tally(2, signups: 1), state => state.join("w", "test"))
  expect not may_count(tally(each(0, 3), signups: 1), state => state.join("w", "test"))
  expect not may_count(tally(2, signups: 1), state => state.join("w", "control"))
  expect not may_count(tally(2, signups: 1), state => state.join("v", "test"))
  expect not may_count(tally(2, signups: 1), state => state.carry("w", "test", origin: "v"))
  expect not may_count(Tally { visitors: 2 }, state => state.join("w", "test"))

  for (signups, visitor, goals, is_right) in [
    (2, "w", reached("signup"), true),
    (3, "w", reached("signup"), false),
    (0, "w", reached("signup"), false),
    (2, "w", reached("purchase"), false),
    (2, "v", reached("signup"), false),
  ] {
    expect is_right == may_count(tally(2, signups), state => {
      state.join("w", "test")
      state.conversions.put(("shop", visitor), goals)
    })
  }
}

test "results only change while their experiment runs, or go with it" {
  status = each(Status.draft, :running, :paused(""), :ended, :promoted("test"))
  red = approved().with_status(status)
  expect (status is :running) == is_allowed("", red, state => {
    state.visitors.put(("shop", "w"), parse(`{"red":"test"}`))
    state.tallies.put(("shop", "red", "test"), tally(2, signups: 1))
  })

  expect not is_allowed("max", red, state => state.tallies.remove(("shop", "red", "test")))
}

test "a deleted experiment leaves no results" {
  ended = approved().with_status(:ended)
  expect not is_allowed("max", ended, state => state.experiments.remove(("shop", "red")))
  expect is_allowed("max", ended, state => {
    state.experiments.remove(("shop", "red"))
    state.tallies.remove(("shop", "red", "test"))
  })
}

// ## The limit on visitors

expect max_visitors_per_site == 10_000_000

// Whether they're in every running experiment after a visit. If not, nothing was saved for them.
fn State.has_room_for(edit self, site: Str, visitor: Str) -> Bool {
  (server, was) = (SiteServer { site }, @visitors.get((site, visitor)))
  @enroll(server, visitor, Map(), max_visitors: 2)
  has_joined = @new_assignments(server, visitor, Map()) is none
  expect has_joined or @visitors.get((site, visitor)) == was
  has_joined
}

test "at a full site, a new visitor gets the permanent pages and the others join what's new" {
  var state = State {}
  server = SiteServer { site: "shop" }
  state.contents.put("shop", Content { revision: 1, pages: shop_pages() })
  state.experiments.put(("shop", "headline"), Experiment {
    plan: free_headline(),
    author: "max",
    status: :running,
  })

  state.enroll(server, "v1", Map(), max_visitors: 1)
  state.experiments.put(("shop", "photo"), Experiment {
    plan: new_photo(),
    author: "max",
    status: :running,
  })

  for visitor in ["v2", "v1"] { state.enroll(server, visitor, Map(), max_visitors: 1) }
  expect state.edition(server, "v2") == Edition { variants: Map(), pages: shop_pages() }
  expect state.edition(server, "v1").variants.keys() == ["headline", "photo"]
}

test "a full site keeps only new visitors out of its experiments" {
  var state = State {}
  running = approved().with_status(:running)
  for site in ["shop", "blog"] { state.experiments.put((site, "red"), running) }
  expect state.has_room_for("shop", "a") and state.has_room_for("shop", "b")
  expect not state.has_room_for("shop", "c")
  expect state.has_room_for("blog", "c")

  // One who is already counted can join another experiment.
  state.experiments.put(("shop", "blue"), running)
  expect state.has_room_for("shop", "a") and state.visitors.get(("shop", "a"))?.size == 2

  // Once the experiments have ended, a sweep frees their visitors' places.
  for id in ["red", "blue"] {
    state.experiments.put(("shop", id), running.with_status(:ended))
  }

  expect state.has_room_for("shop", "c") and state.has_room_for("shop", "a")
  state.experiments.put(("shop", "green"), running)
  expect state.has_room_for("shop", "a") and not state.has_room_for("shop", "c")

  var tx = saved_state.fake_tx("", Moment.epoch())
  state.start_sweep(tx, Viewer { site: "shop", id: "max" })
  while state.sweeps.has("shop") { sweep_on(edit state, edit tx, "shop") }
  expect state.has_room_for("shop", "c") and not state.has_room_for("shop", "d")
}

test "a visitor who is kept out of a full site isn't counted, and a plan without goals counts nobody" {
  var state = State {}
  running = approved().with_status(:running)
  state.experiments.put(("shop", "plain"), running)
  state.experiments.put(("shop", "red"), Experiment {
    ..running,
    plan: with_goals(running.plan, `["signup"]`),
  })

  for visitor in ["a", "b", "c", "a"] { _ = state.has_room_for("shop", visitor) }
  expect state.tallies.all().values().sum(it => it.visitors) == 2
  expect state.tallies.count_under(("shop", "plain")) == 0
}

test "a new id takes a place at the site, and at a full one nothing is carried over" {
  var state = State {}
  server = SiteServer { site: "shop" }
  state.experiments.put(("shop", "red"), approved().with_status(:running))
  expect state.has_room_for("shop", "a")
  state.enroll(server, "u", Map(), previous: "a", max_visitors: 2)
  expect state.visitors.get(("shop", "u")) == state.visitors.get(("shop", "a"))
  expect not state.has_room_for("shop", "b")

  state.enroll(server, "w", Map(), previous: "a", max_visitors: 2)
  expect not state.visitors.has(("shop", "w"))
}

test "a variant's score can be worked out with as many visitors as a site can have" {
  most = max_visitors_per_site
  (all, nobody) =
    (Score { converted: most, visitors: most }, Score { converted: 0, visitors: most })
  expect all.verdict(nobody) == :better and nobody.verdict(all) == :worse
  expect all.lift(Score { converted: 1, visitors: most }) == 9_999_999
}
