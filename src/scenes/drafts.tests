// What comes before a launch: drafts, their goals, approvals and collisions.
import json
import server/scenarios
import ../main { with_server }
import ../samples {
  for_country, free_headline, headline_with_goals, no_trial_button, plan_of, red_headline, remove,
  set_offers, shop_json, trial_headline, with_goals,
}
import ./shop { expect_over_quota, ids_by_page, open_shop }

// ## Drafts

test "a marketer drafts, revises and deletes an experiment" with scenarios {
  with_server(() => {
    shop = open_shop()
    id = shop.draft(trial_headline())
    expect shop.status(id) == "draft"
    expect shop.client.get("{shop.path}/experiments").text_at("experiments.0.id") == id

    expect shop.revise(id, red_headline()).status() == 200
    expect shop.show(id).json_at("plan") == json.encode(red_headline())

    expect shop.client.delete(shop.at(id)).status() == 403
    expect shop.marketer.delete(shop.at(id)).status() == 204
    expect shop.show(id).status() == 404
  })
}

test "each variant of a draft has to apply, and leave the offers sound" with scenarios {
  with_server(() => {
    shop = open_shop()
    refused = shop.try_draft(json.encode(plan_of([remove("home/gone")])))
    expect refused.text_at("error") == "does_not_apply"
    expect refused.text_at("message") == "in variant test, there is no block home/gone"

    month = plan_of([set_offers("home/headline", `{"states":{"trial":"30 days"}}`)])
    expect shop.revise(shop.draft(red_headline()), month).contains("different terms for trial")
  })
}

test "a plan needs two variants with different names, and weights above zero" with scenarios {
  with_server(() => {
    shop = open_shop()
    for variants in [
      `{"name":"a"}`,
      `{"name":"a"},{"name":"a"}`,
      `{"name":"a"},{"name":"b","weight":0}`,
    ] {
      expect shop.try_draft(`{"name":"A test","variants":[` + variants + "]}").status() == 400
    }
  })
}

test "a site has room for 40 open experiments, and ending one makes room" with scenarios {
  with_server(() => {
    shop = open_shop()
    running = shop.run(red_headline())
    for _ in 1..40 { _ = shop.draft(red_headline()) }
    expect_over_quota(
      shop.try_draft(json.encode(red_headline())),
      "a site can have 40 experiments that haven't ended",
    )
    _ = shop.act(running, "end")
    expect shop.try_draft(json.encode(red_headline())).status() == 201
  })
}

test "a site has room for 1,000 experiments, which are listed 100 at a time" with scenarios {
  set_time_limit(2m)
  with_server(() => {
    (shop, other) = (open_shop(), open_shop("bo"))
    _ = other.draft(red_headline())
    ids = List.filled_by(1_000, _ => {
      id = shop.run(red_headline())
      expect shop.act(id, "end").status() == 204
      id
    })

    expect_over_quota(
      shop.try_draft(json.encode(red_headline())),
      "a site can have 1,000 experiments",
    )
    expect other.try_draft(json.encode(red_headline())).status() == 201

    listed = ids_by_page(shop.client, "{shop.path}/experiments", "experiments")
    expect listed.map(page => page.size) == List.filled(10, 100)
    expect listed.flat_map(page => page).sorted() == ids.sorted()

    expect shop.marketer.delete(shop.at(ids[0])).status() == 204
    expect shop.try_draft(json.encode(red_headline())).status() == 201
  })
}

// ## Goals

test "a plan can have up to five different goals, which are names" with scenarios {
  with_server(() => {
    shop = open_shop()
    for (goals, status) in [
      (`[]`, 201),
      (`["a","b","c","d","e"]`, 201),
      (`["a","b","c","d","e","f"]`, 400),
      (`["signup","purchase","signup"]`, 400),
      (`["Sign Up"]`, 400),
      (`[""]`, 400),
      (`"signup"`, 400),
      (`null`, 400),
    ] {
      plan = `{"name":"A test","variants":[{"name":"a"},{"name":"b"}],"goals":` + goals + "}"
      expect (goals, shop.try_draft(plan).status()) == (goals, status)
    }
  })
}

test "a client approves the goals along with the rest of the preview" with scenarios {
  with_server(() => {
    shop = open_shop()
    id = shop.draft(headline_with_goals())
    seen = shop.preview(id)
    expect seen.json_at("plan.goals") == `["signup","purchase"]`

    expect shop.revise(id, with_goals(free_headline(), `["signup"]`)).status() == 200
    expect shop.send_approval(shop.client, id, seen).text_at("error") == "stale_preview"
  })
}

test "a plan without goals has the fingerprint that was approved before there were goals"
    with scenarios {
  with_server(() => {
    shop = open_shop()
    id = shop.draft(red_headline())
    seen = `{"fingerprint":"b073f8b8b998f6c57fd754a9f97fded26ad6c2c377920645263d3d87da64ee18"}`
    expect shop.client.post("{shop.at(id)}/approve", seen).status() == 204
    expect shop.launch(id).status() == 204
  })
}

// ## Previews and approvals

test "a preview shows each variant of the pages that are edited" with scenarios {
  with_server(() => {
    shop = open_shop()
    shown = shop.client.get("{shop.at(shop.draft(trial_headline()))}/preview")
    expect shown.text_at("variants.control.home.blocks.0.fields.text") == "Welcome"
    expect shown.text_at("variants.test.home.blocks.0.fields.text") == "Try it free"
    expect not shown.contains("checkout")
  })
}

test "only a client approves, and not their own work" with scenarios {
  with_server(() => {
    shop = open_shop()
    id = shop.draft(trial_headline())
    seen = shop.preview(id)
    expect shop.send_approval(shop.owner, id, seen).text_at("error") == "wrong_role"
    expect shop.send_approval(shop.marketer, id, seen).text_at("error") == "wrong_role"
    _ = shop.give_role("ann-marketer", "client")
    expect shop.send_approval(shop.marketer, id, seen).text_at("error") == "own_work"
    expect not shop.is_approved(id)
  })
}

test "an approval lapses when the plan, a previewed page or the client changes" with scenarios {
  with_server(() => {
    shop = open_shop()
    id = shop.draft(trial_headline())
    seen = shop.preview(id)
    shop.approve(id)

    // The preview doesn't show the blog.
    _ = shop.publish(shop_json.replace(`"post"`, `"article"`))
    expect shop.is_approved(id)

    change = each("plan", "page", "client")
    _ = match change {
      "plan" => shop.revise(id, red_headline())
      "page" => shop.publish(shop_json.replace("black", "blue"))
      else => shop.owner.delete("{shop.path}/people/ann-client")
    }

    expect not shop.is_approved(id)
    expected = if change == "client" { "not_found" } else { "stale_preview" }
    expect shop.send_approval(shop.client, id, seen).text_at("error") == expected
  })
}

// ## Collisions

test "colliding experiments must exclude each other if their audiences overlap" with scenarios {
  with_server(() => {
    shop = open_shop()
    headline = shop.draft(for_country(trial_headline(), "US"))
    button = shop.draft(no_trial_button())
    _ = shop.draft(plan_of([remove("checkout/pay")]))

    found = shop.collisions(headline)
    expect found.int_at("collisions.size") == 1
      and found.text_at("collisions.0.experiment") == button
    expect found.json_at("collisions.0.must_exclude") == "true"
    expect found.int_at("collisions.0.clashes.size") == 1
    expect found.text_at("collisions.0.clashes.0.kind") == "withdrawn_offer"

    _ = shop.revise(button, for_country(no_trial_button(), "DE"))
    expect shop.collisions(headline).json_at("collisions.0.must_exclude") == "false"
  })
}

test "a recorded incompatibility is a collision, until it's retracted" with scenarios {
  with_server(() => {
    shop = open_shop()
    (red, button) = (shop.draft(red_headline()), shop.draft(no_trial_button()))
    expect shop.record(red, red).status() == 400 and shop.record(red, "unknown").status() == 404
    record = shop.record(red, button).text_at("id")
    expect shop.client.get("{shop.path}/incompatibilities").text_at("incompatibilities.0.id")
      == record
    expect shop.collisions(each(red, button)).text_at("collisions.0.clashes.0.kind") == "recorded"

    // It can't be dodged by renaming or deleting what it names.
    renamed = json.encode(red_headline()).replace(`"test"`, `"other"`)
    expect shop.marketer.put(shop.at(red), renamed).text_at("error") == "in_use"
    expect shop.marketer.delete(shop.at(button)).text_at("error") == "in_use"

    expect shop.retract(record).status() == 204
    expect shop.collisions(red).int_at("collisions.size") == 0
  })
}

test "a site has room for 500 incompatibilities, and retracting one makes room" with scenarios {
  set_time_limit(2m)
  with_server(() => {
    shop = open_shop()
    (red, button) = (shop.draft(red_headline()), shop.draft(no_trial_button()))
    ids = List.filled_by(500, _ => shop.record(red, button).text_at("id"))
    expect_over_quota(shop.record(red, button), "a site can record 500 incompatibilities")
    expect shop.retract(ids[0]).status() == 204
    expect shop.record(red, button).status() == 201
  })
}
