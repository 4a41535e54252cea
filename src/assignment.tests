import ./samples { parse }

fn Lineup.launch(edit self, id: Str, excludes: List<Text> = [], audience: Str = `{}`) {
  shares: List<Share> = [Share { variant: "a", weight: 1 }, Share { variant: "b", weight: 3 }]
  @running.push(Entry { id, audience: parse(audience), shares })
  @live[id] = excludes
}

fn Lineup.pause(edit self, id: Str) { @running.retain(entry => entry.id != id) }

// How many of 4,000 new visitors get assignments that pass the test.
fn Lineup.count(self, passes: fn(Assignments) -> Bool) -> Int {
  var count = 0
  for i in 0..4_000 {
    if passes(@enroll("visitor {i}", Map(), Map())) { count += 1 }
  }

  count
}

test "variants are shared out by weight, and independently in each experiment" {
  var lineup = Lineup {}
  lineup.launch("x")
  lineup.launch("y")
  expect lineup.count(held => held.size == 2) == 4_000
  expect 900 < lineup.count(held => held.get("x") == "a") < 1_100
  expect 200 < lineup.count(held => held.get("x") == "a" and held.get("y") == "a") < 300
}

test "experiments that exclude each other split new visitors evenly" {
  var lineup = Lineup {}
  lineup.launch("x")
  lineup.launch("y", ["x"])
  expect lineup.count(held => held.size == 1) == 4_000
  expect 1_900 < lineup.count(held => held.has("x")) < 2_100
  expect 425 < lineup.count(held => held.get("x") == "a") < 575
}

test "a visitor whose attributes change keeps their variant, and stays out of its rival" {
  var lineup = Lineup {}
  lineup.launch("us", [], `{"country":{"one_of":["US"]}}`)
  lineup.launch("de", ["us"], `{"country":{"one_of":["DE"]}}`)
  held = lineup.enroll("v", parse(`{"country":"US"}`), Map())
  expect held.keys() == ["us"]
  expect lineup.enroll("v", parse(`{"country":"DE"}`), held) == held
}

test "a paused experiment keeps its visitors, and one that has ended lets them go" {
  var lineup = Lineup {}
  lineup.launch("x")
  held = lineup.enroll("v", Map(), Map())
  lineup.pause("x")
  lineup.launch("y", ["x"])
  expect lineup.enroll("v", Map(), held) == held

  _ = lineup.live.swap_remove("x")
  expect lineup.enroll("v", Map(), held).keys() == ["y"]
}

fn Lineup.expect_carried(self, held: Str, previous_held: Str, brought: Str) {
  expect @carry_over(parse(held), parse(previous_held)) == parse<Assignments>(brought)
}

test "a visitor takes over what's running or paused, and keeps what they have" {
  var lineup = Lineup {}
  for id in ["x", "y", "paused"] { lineup.launch(id) }
  lineup.pause("paused")
  lineup.expect_carried(
    held: `{"x":"a"}`,
    previous_held: `{"x":"b","y":"b","paused":"a","ended":"a"}`,
    brought: `{"x":"a","y":"b","paused":"a"}`,
  )
}

test "a variant is left behind only if it would take the place of one of the visitor's own" {
  var lineup = Lineup {}
  lineup.launch("senior")
  lineup.launch("junior", ["senior"])
  if each(true, false) { lineup.pause(each("senior", "junior")) }
  (senior, junior, both) = (`{"senior":"a"}`, `{"junior":"b"}`, `{"senior":"a","junior":"b"}`)
  lineup.expect_carried(held: junior, previous_held: senior, brought: junior)
  lineup.expect_carried(held: senior, previous_held: junior, brought: both)
  lineup.expect_carried(held: `{}`, previous_held: both, brought: both)

  _ = lineup.live.swap_remove("junior")
  lineup.expect_carried(held: junior, previous_held: senior, brought: both)
}
