// Launching experiments, and what a save of pages or a record does to those that run.
import json
import tasks
import server/scenarios { power_loss, start }
import ../edits { Edit }
import ../main { with_server }
import ../pages { Pages }
import ../samples {
  add, free_headline, new_photo, no_trial_button, parse, plan_of, red_headline, remove, set_field,
  set_offers, shop_json, shop_pages, trial_headline,
}
import ./shop { open_shop, variants_in, visit }

// ## Launching

test "only an approved preview launches" with scenarios {
  with_server(() => {
    shop = open_shop()
    id = shop.draft(trial_headline())
    expect shop.launch(id).text_at("error") == "not_approved"
    shop.approve(id)
    _ = shop.publish(shop_json.replace("black", "blue"))
    expect shop.launch(id).text_at("error") == "not_approved"
    shop.approve(id)
    expect shop.client.post("{shop.at(id)}/launch", `{}`).status() == 403
    expect shop.launch(id).status() == 204 and shop.status(id) == "running"
  })
}

test "an approved draft doesn't launch once the offer that it requires has gone" with scenarios {
  with_server(() => {
    shop = open_shop()
    id = shop.approved_draft(trial_headline())
    _ = shop.publish(shop_json.replace(`{"trial": "14 days"}`, `{}`))
    expect shop.launch(id).text_at("error") == "does_not_apply"
  })
}

test "a launch has to accept the proposed exclusions" with scenarios {
  with_server(() => {
    shop = open_shop()
    (headline, button) = (shop.run(trial_headline()), shop.approved_draft(no_trial_button()))
    expect shop.launch(button).text_at("message") == "it has to exclude {headline}"
    expect shop.launch(button, [headline, button]).status() == 400
    expect shop.launch(button, [headline]).status() == 204
    expect shop.show(headline).text_at("excludes.0") == button
    expect shop.show(button).text_at("excludes.0") == headline
  })
}

test "when two colliding experiments launch at once, the second is refused" with scenarios {
  with_server(() => {
    shop = open_shop()
    ids = [shop.approved_draft(trial_headline()), shop.approved_draft(no_trial_button())]
    statuses = simulate(only: [], () => tasks.map_index(2, i => shop.launch(ids[i]).status()))
    expect statuses.sorted() == [204, 409]
  })
}

test "an experiment is paused, resumed and ended, and its plan stays fixed" with scenarios {
  with_server(() => {
    shop = open_shop()
    id = shop.run(red_headline())
    expect shop.launch(id).text_at("error") == "wrong_status"
    expect shop.act(id, "pause").status() == 204 and shop.status(id) == "paused"
    expect shop.revise(id, trial_headline()).text_at("error") == "wrong_status"
    expect shop.marketer.delete(shop.at(id)).text_at("error") == "wrong_status"
    expect shop.launch(id).status() == 204
    expect shop.act(id, "end").status() == 204 and shop.status(id) == "ended"
    expect shop.launch(id).text_at("error") == "wrong_status"
    expect shop.act(id, each("pause", "end")).text_at("error") == "wrong_status"
  })
}

// ## Changes under running experiments

test "new pages pause just the experiments whose edits no longer apply" with scenarios {
  with_server(() => {
    shop = open_shop()
    (headline, blog) = (shop.run(trial_headline()), shop.run(plan_of([remove("blog/post")])))
    expect shop.publish(shop_json.replace("black", "blue")).int_at("paused.size") == 0

    (was, now, reason) = each(
      (`"headline"`, `"title"`, "there is no block home/headline"),
      ("Welcome", "Hello", "the text of home/headline, which has changed"),
      ("14 days", "30 days", "different terms for trial"),
      (`["pricing"]`, `[]`, "home/headline requires trial"),
    )
    expect shop.publish(shop_json.replace(was, now)).json_at("paused") == json.encode([headline])
    expect shop.show(headline).text_at("paused_because").contains(reason)
    expect shop.status(blog) == "running"

    // It applies again once the pages are put back, but its client has to look again.
    _ = shop.publish(shop_json)
    expect shop.launch(headline).text_at("error") == "not_approved"
    shop.approve(headline)
    expect shop.launch(headline).status() == 204
  })
}

test "running experiments are separated when a new link or a record makes them collide"
    with scenarios {
  with_server(() => {
    shop = open_shop()
    ten = shop.run(plan_of([add("home/sale", "", `{"states":{"sale":"10%"}}`)]))
    twenty = shop.run(plan_of([add("blog/sale", "", `{"states":{"sale":"20%"}}`)]))
    expect shop.show(ten).int_at("excludes.size") == 0

    linked = shop_json.replace(`["pricing"]`, `["pricing", "blog"]`)
    _ = if each(true, false) { shop.publish(linked) } else { shop.record(ten, twenty) }
    expect shop.show(ten).text_at("excludes.0") == twenty
    expect shop.status(ten) == "running" and shop.status(twenty) == "running"
  })
}

// ## Saves that take an offer away

fn shop_with(changes: [Edit]) -> Text {
  json.encode(edits.applied(changes, shop_pages()) else panic("the tests' edits apply"))
}

fn shop_without_button() -> Text { shop_with([remove("pricing/trial")]) }
fn shop_without_link() -> Text { shop_json.replace(`["pricing"]`, `[]`) }

test "saving pages without the trial button pauses the trial headline, until it's approved again"
    with scenarios {
  with_server(() => {
    shop = open_shop()
    (server, headline, photo) = (shop.server(), shop.run(free_headline()), shop.run(new_photo()))
    first = variants_in(visit(server, 1))
    expect first.size == 2

    expect shop.publish(shop_without_button()).json_at("paused") == json.encode([headline])
    expect shop.show(headline).text_at("paused_because")
      == "in variant test, home/headline states trial, but pricing/trial no longer offers it on that route"
    expect variants_in(visit(server, 1)).keys() == [photo]
    expect shop.launch(headline).text_at("error") == "not_approved"

    power_loss()
    start([])
    refused = shop.launch(headline)
    expect refused.status() == 409 and refused.text_at("error") == "not_approved"
    shop.approve(headline)
    expect shop.launch(headline).status() == 204 and variants_in(visit(server, 1)) == first
    expect shop.publish(shop_without_button()).int_at("paused.size") == 0
  })
}

test "a save pauses the trial headline just if the button's offer leaves its route" with scenarios {
  with_server(() => {
    shop = open_shop()
    headline = shop.run(free_headline())
    (pages, pauses) = each(
      (shop_with([set_offers("pricing/trial", `{}`)]), true),
      (shop_without_link(), true),
      (shop_with([set_field("pricing/trial", "text", "Start now")]), false),
      (shop_with([remove("pricing/plans")]), false),
    )
    expect shop.publish(pages).json_at("paused")
      == if pauses { json.encode([headline]) } else { "[]" }
  })
}

test "a draft or a paused headline loses its approval when the button goes" with scenarios {
  with_server(() => {
    shop = open_shop()
    headline = shop.approved_draft(free_headline())
    if each(true, false) {
      expect shop.launch(headline).status() == 204 and shop.act(headline, "pause").status() == 204
    }

    // It makes no difference if the headline doesn't fit the pages at the time.
    renamed = each(`"headline"`, `"title"`)
    misfit = shop_json.replace(`"headline"`, renamed).replace("14 days", each("14 days", "1 day"))
    expect shop.publish(misfit).status() == 200
    for pages in [shop_without_button().replace(`"headline"`, renamed), shop_without_button()] {
      expect shop.publish(pages).int_at("paused.size") == 0
    }

    expect shop.launch(headline).text_at("error") == "not_approved"
    shop.approve(headline)
    expect shop.launch(headline).status() == 204
  })
}

test "a block that states the trial only matters on the headline's route, even if another still does"
    with scenarios {
  with_server(() => {
    shop = open_shop()
    trial = `{"states":{"trial":"14 days"}}`
    expect shop.publish(shop_with([set_offers("blog/post", trial), add("checkout/try", "", trial)]))
        .status()
      == 200
    headline = shop.run(free_headline())

    var pages = parse<Pages>(shop.pages().json_at("pages"))
    _ = pages.swap_remove("blog")
    expect shop.publish(json.encode(pages)).int_at("paused.size") == 0
    expect shop.publish(shop_json).json_at("paused") == json.encode([headline])
  })
}

test "a save pauses a variant whose headline no longer leads to its own button" with scenarios {
  with_server(() => {
    shop = open_shop()
    sale = `{"states":{"sale":"10%"}}`
    id = shop.run(plan_of([set_offers("home/headline", sale), add("pricing/sale", "", sale)]))
    expect shop.publish(shop_without_link()).json_at("paused") == json.encode([id])
  })
}
