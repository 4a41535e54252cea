import ./samples { parse }

fn tally(visitors: Int, converted: Str) -> Tally { Tally { visitors, converted: parse(converted) } }

fn running(plan: Str) -> Experiment {
  Experiment { plan: parse(plan), author: "max", status: :running }
}

test "results have the ticket's shape" {
  plan = `{"name":"A","variants":[{"name":"control"},{"name":"free"}],"goals":["signup"]}`
  expect json.encode(of(running(plan), [
    tally(1_000, `{"signup":50}`),
    tally(1_000, `{"signup":90}`),
  ]))
    == `{"final":false,"variants":[`
      + `{"name":"control","visitors":1000,"goals":{"signup":{"converted":50,"rate":0.0500}}},`
      + `{"name":"free","visitors":1000,"goals":{"signup":`
      + `{"converted":90,"rate":0.0900,"lift":0.8000,"verdict":"better"}}}]}`
}

test "each variant is compared with the plan's first, on each goal" {
  plan = `{"name":"A","variants":[{"name":"z"},{"name":"b"},{"name":"a"}],"goals":["x","y"]}`
  shown = of(running(plan), [
    tally(1_000, `{"x":50,"y":90}`),
    tally(1_000, `{"y":50,"x":90}`),
    tally(2_000, `{"x":180}`),
  ])

  expect shown.variants.map(it => it.name) == ["z", "b", "a"]
  expect shown.variants.map(it => it.goals.get("x")?.verdict) == [none, :better, :better]
  expect shown.variants.map(it => it.goals.get("y")?.lift) == [none, -0.4444, -1]
}
