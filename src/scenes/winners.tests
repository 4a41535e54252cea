// Making a variant permanent, and what that does to the other experiments.
import json
import tasks
import server/scenarios { power_loss, start }
import ../experiment { Plan }
import ../main { with_server }
import ../samples {
  add, for_country, free_headline, new_photo, no_trial_button, plan_of, red_headline, remove,
  set_field, shop_json, shop_that_needs_trial, trial_headline,
}
import ./shop { open_shop, variants_in, visit }

test "a winner reaches everyone, and pauses just what no longer applies" with scenarios {
  with_server(() => {
    shop = open_shop()
    (server, headline) = (shop.server(), shop.run(for_country(trial_headline(), "US")))
    button = shop.run(for_country(no_trial_button(), "DE"))
    wording = shop.run(plan_of([set_field("home/headline", "text", "Hello")]), [headline])
    blog = shop.run(plan_of([remove("blog/post")]))
    first = List.filled_by(10, visitor => variants_in(visit(server, visitor, "DE")))

    expect shop.promote(headline, "unknown").status() == 404
    expect shop.promote(headline).json_at("paused") == json.encode([button, wording])
    expect shop.show(headline).text_at("winner") == "test"
    for visitor in 0..10 {
      edition = visit(server, visitor, "DE")
      expect edition.contains("Try it free") and edition.int_at("pages.pricing.blocks.size") == 2
      expect variants_in(edition).keys() == [blog]
      expect variants_in(edition).get(blog) == first[visitor].get(blog)
    }

    expect shop.promote(headline).text_at("error") == "wrong_status"
    expect shop.launch(button).text_at("error") == "does_not_apply"
    expect shop.promote(button).text_at("error") == "does_not_apply"
    expect shop.promote(wording).text_at("error") == "not_approved"
    shop.approve(wording)
    expect shop.launch(wording).status() == 204
  })
}

test "a winning control changes no page, and frees its visitors" with scenarios {
  with_server(() => {
    shop = open_shop()
    (server, headline) = (shop.server(), shop.run(trial_headline()))
    before = shop.pages().json_at("pages")
    _ = visit(server, 0)
    button = shop.run(no_trial_button(), [headline])
    expect shop.promote(headline, "control").int_at("paused.size") == 0
    expect shop.pages().json_at("pages") == before
    expect variants_in(visit(server, 0)).keys() == [button]
  })
}

test "a draft that clashes with a winner has to be approved again" with scenarios {
  with_server(() => {
    shop = open_shop()
    banner = shop.run(plan_of([add("home/banner", "", `{"states":{"trial":"14 days"}}`)]))
    button = shop.approved_draft(no_trial_button())
    expect shop.promote(banner).int_at("paused.size") == 0
    expect shop.status(button) == "draft" and not shop.is_approved(button)
    shop.expect_barred(button, winner: banner)
  })
}

test "what's recorded as incompatible with a winner can't run" with scenarios {
  with_server(() => {
    shop = open_shop()
    (red, button) = (shop.run(red_headline()), shop.run(no_trial_button()))
    is_recorded_first = each(true, false)
    if not is_recorded_first { _ = shop.promote(red) }
    record = shop.record(red, button).text_at("id")
    if is_recorded_first { _ = shop.promote(red) }

    expect shop.status(button) == "paused"
    shop.approve(button)
    expect shop.launch(button).text_at("error") == "incompatible"
    expect shop.promote(button).text_at("error") == "incompatible"
    _ = shop.retract(record)
    expect shop.promote(button).status() == 200
    expect shop.record(red, button).text_at("error") == "wrong_status"
  })
}

test "an approval outlasts a record about other experiments" with scenarios {
  with_server(() => {
    shop = open_shop()
    (red, button) = (shop.run(red_headline()), shop.approved_draft(no_trial_button()))
    _ = shop.promote(red)
    record = shop.record(red, button).text_at("id")
    expect not shop.is_approved(button)

    shop.approve(button)
    expect shop.record(shop.draft(red_headline()), shop.draft(trial_headline())).status() == 201
    _ = shop.retract(record)
    expect shop.launch(button).status() == 204
  })
}

test "whatever fails, a winner and the pauses that it causes are saved together" with scenarios {
  with_server(() => {
    shop = open_shop()
    headline = shop.run(trial_headline())
    button = shop.run(no_trial_button(), [headline])
    _ = simulate(() => tasks.map_index(2, i => shop.promote([headline, button][i])))

    (pages, statuses) = (shop.pages(), [shop.status(headline), shop.status(button)])
    expect statuses == ["running", "running"] or statuses.sorted() == ["paused", "promoted"]
    expect pages.contains("Try it free") == (statuses[0] == "promoted")
    expect (pages.int_at("pages.pricing.blocks.size") == 1) == (statuses[1] == "promoted")
  })
}

// ## What a winner bars

test "once a trial headline has won, the test that removes its button can only be ended"
    with scenarios {
  with_server(() => {
    shop = open_shop()
    headline = shop.run(free_headline())
    button = shop.run(no_trial_button(), [headline])
    expect shop.promote(headline).json_at("paused") == json.encode([button])
    shop.approve(button)
    shop.expect_barred(button, winner: headline)

    power_loss()
    start([])
    shop.expect_barred(button, winner: headline)
    expect shop.status(button) == "paused" and shop.act(button, "end").status() == 204
  })
}

test "once the button's removal has won, no visitor gets the trial headline" with scenarios {
  with_server(() => {
    shop = open_shop()
    (server, headline) = (shop.server(), shop.run(free_headline()))
    button = shop.run(no_trial_button(), [headline])
    expect List.filled_by(20, visitor => visit(server, visitor)).any(it => it.contains("Try it"))

    expect shop.promote(button).json_at("paused") == json.encode([headline])
    shop.approve(headline)
    shop.expect_barred(headline, winner: button)
    for visitor in 0..40 { expect not visit(server, visitor).contains("Try it") }
  })
}

test "a draft that also overwrites the winner is barred, until it's revised" with scenarios {
  with_server(() => {
    shop = open_shop()
    headline = shop.run(free_headline())
    button =
      shop.draft(plan_of([set_field("home/headline", "text", "Hi"), remove("pricing/trial")]))
    expect shop.promote(headline).status() == 200
    shop.approve(button)
    shop.expect_barred(button, winner: headline)

    expect shop.revise(button, new_photo()).status() == 200
    shop.approve(button)
    expect shop.launch(button).status() == 204
  })
}

test "a bar outlasts new pages, records and the winner's experiment" with scenarios {
  with_server(() => {
    shop = open_shop()
    headline = shop.run(Plan { ..free_headline(), name: "Free headline" })
    button = shop.run(no_trial_button(), [headline])
    record = shop.record(headline, button).text_at("id")
    expect shop.promote(headline).status() == 200
    shop.expect_barred(button, winner: headline)

    // Edits that don't apply are refused first.
    expect shop.publish(shop_json.replace(`"id": "trial"`, `"id": "start"`)).status() == 200
    expect shop.launch(button).text_at("error") == "does_not_apply"
    expect shop.promote(button).text_at("error") == "does_not_apply"

    expect shop.publish(shop_json).status() == 200
    expect shop.retract(record).status() == 204
    expect shop.marketer.delete(shop.at(headline)).status() == 204
    shop.approve(button)
    shop.expect_barred(button, winner: "{headline} (Free headline)")
  })
}

test "a variant that doesn't fit the pages is barred if the winner makes it fit" with scenarios {
  with_server(() => {
    shop = open_shop()
    headline = shop.run(free_headline())
    button = shop.run(no_trial_button(), [headline])
    needy = shop_that_needs_trial()
    expect shop.publish(needy).json_at("paused") == json.encode([button])
    expect shop.launch(button).text_at("error") == "does_not_apply"

    expect shop.promote(headline).status() == 200
    shop.approve(button)
    shop.expect_barred(button, winner: headline)
  })
}

test "a plan that's written after a win is judged only against the pages" with scenarios {
  with_server(() => {
    shop = open_shop()
    expect shop.promote(shop.run(free_headline())).status() == 200
    expect shop.status(shop.run(no_trial_button())) == "running"
  })
}

test "a winning control bars nothing" with scenarios {
  with_server(() => {
    shop = open_shop()
    headline = shop.run(free_headline())
    button = shop.run(no_trial_button(), [headline])
    expect shop.promote(headline, "control").status() == 200 and shop.status(button) == "running"
    expect shop.act(button, "pause").status() == 204 and shop.launch(button).status() == 204
  })
}

test "a rival for the winner's own block can be tried against it" with scenarios {
  with_server(() => {
    shop = open_shop()
    (first, second) = each(
      (plan_of([set_field("pricing/trial", "text", "Start now")]), no_trial_button()),
      (free_headline(), plan_of([set_field("home/headline", "text", "Hello")])),
    )
    winner = shop.run(first)
    rival = shop.run(second, [winner])
    expect shop.promote(winner).json_at("paused") == json.encode([rival])
    expect shop.launch(rival).text_at("error") == "not_approved"
    shop.approve(rival)
    expect shop.launch(rival).status() == 204
  })
}
