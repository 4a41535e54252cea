// The exact answers where two rules meet, on a site of just four blocks.
import json
import server/scenarios
import ../edits { Edit }
import ../experiment { Plan }
import ../main { with_server }
import ../samples { add, needs_trial, plan_of, set_field, set_offers, two_weeks, with_goals }
import ./shop { Shop, open_shop, report, variants_in, visit }

const trial_block = `,{"id":"trial","kind":"button","offers":{"states":{"trial":"14 days"}}}`
const headline_block = `{"id":"headline","kind":"heading","fields":{"text":"Welcome"}}`

// `more_pages` begins with a comma.
fn small_site(hero_fields: Str = `{}`, more_pages: Str = "") -> Text {
  hero = `{"id":"hero","kind":"image","fields":` + hero_fields + "}"
  home = `{"links":["pricing"],"blocks":[` + "{headline_block},{hero}]}"
  pricing = `{"blocks":[{"id":"plans","kind":"table"}` + "{trial_block}]}"
  "\{\"home\":{home},\"pricing\":{pricing}{more_pages}}"
}

fn open_small_shop(pages: Str = small_site()) -> Shop {
  shop = open_shop()
  expect shop.publish(pages).status() == 200
  shop
}

fn measured(edits: [Edit]) -> Plan { with_goals(plan_of(edits), `["signup"]`) }
fn new_text(place: Str) -> Plan { measured([set_field(place, "text", "New")]) }

fn headline_with(offers: Str) -> Plan {
  measured([set_field("home/headline", "text", "Try it free"), set_offers("home/headline", offers)])
}

test "a record against a winner holds an experiment back only until it's retracted" with scenarios {
  with_server(() => {
    shop = open_small_shop()
    (hero, plans) = (shop.run(new_text("home/hero")), shop.run(new_text("pricing/plans")))
    expect shop.promote(hero).status() == 200
    record = shop.record(hero, plans).text_at("id")
    reason = "it's recorded as incompatible with a winner"
    expect shop.show(plans).text_at("paused_because") == reason

    shop.approve(plans)
    refused = shop.launch(plans)
    expect refused.status() == 409 and refused.text_at("error") == "incompatible"
    expect refused.text_at("message") == reason
    expect shop.retract(record).status() == 204 and shop.launch(plans).status() == 204
  })
}

test "a save that both takes an offer and overwrites an edit gives the edit as its reason"
    with scenarios {
  with_server(() => {
    shop = open_small_shop()
    id = shop.run(headline_with(two_weeks))
    pages = small_site().replace(trial_block, "").replace("Welcome", "Hello")
    expect shop.publish(pages).json_at("paused") == json.encode([id])
    expect shop.show(id).text_at("paused_because")
      == "variant test edits the text of home/headline, which has changed"
  })
}

test "a winner that both clashes with an edit and overwrites it gives the edit as its reason"
    with scenarios {
  with_server(() => {
    shop = open_small_shop()
    winner = shop.run(headline_with(two_weeks))
    rival = shop.run(new_text("home/headline"), [winner])
    expect shop.promote(winner).json_at("paused") == json.encode([rival])
    expect shop.show(rival).text_at("paused_because")
      == "variant test edits the text of home/headline, which has changed"
  })
}

test "putting an offer back doesn't restore a draft's approval" with scenarios {
  with_server(() => {
    shop = open_small_shop()
    id = shop.approved_draft(headline_with(two_weeks))
    for pages in [small_site().replace(trial_block, ""), small_site()] {
      expect shop.publish(pages).status() == 200
    }

    refused = shop.launch(id)
    expect refused.status() == 409 and refused.text_at("error") == "not_approved"
    shop.approve(id)
    expect shop.launch(id).status() == 204
  })
}

test "new terms pause a headline that states the offer, but not one that only requires it"
    with scenarios {
  with_server(() => {
    shop = open_small_shop()
    (offers, pauses) = each((needs_trial, false), (two_weeks, true))
    id = shop.run(headline_with(offers))
    expect shop.publish(small_site().replace("14 days", "1 day")).json_at("paused")
      == if pauses { json.encode([id]) } else { "[]" }
  })
}

test "a visitor can lose an experiment to one that's itself withheld from them" with scenarios {
  with_server(() => {
    shop = open_small_shop()
    server = shop.server()
    ids = ["home/headline", "home/hero", "pricing/plans"].map(place => shop.run(new_text(place)))
    (headline, hero, plans) = (ids[0], ids[1], ids[2])
    expect variants_in(visit(server, 1)).keys() == ids

    expect shop.record(headline, hero).status() == 201
    expect variants_in(visit(server, 1)).keys() == [headline, plans]
    expect shop.record(hero, plans).status() == 201
    expect variants_in(visit(server, 1)).keys() == [headline]

    report(server, 1, "signup")
    expect ids.map(id => shop.totals(id)) == [(1, 1), (1, 0), (1, 0)]
    expect shop.act(hero, "end").status() == 204
    expect variants_in(visit(server, 1)).keys() == [headline, plans]
  })
}

test "an approval lapses while a previewed block's fields are in another order" with scenarios {
  with_server(() => {
    first = small_site(`{"text":"Hi","color":"red"}`)
    shop = open_small_shop(first)
    id = shop.approved_draft(new_text("home/headline"))
    expect shop.publish(small_site(`{"color":"red","text":"Hi"}`)).status() == 200
    refused = shop.launch(id)
    expect refused.status() == 409 and refused.text_at("error") == "not_approved"
    expect shop.publish(first).status() == 200 and shop.launch(id).status() == 204
  })
}

fn small_site_with_filler(count: Int) -> Text {
  blocks = List.filled_by(count, at => "\{\"id\":\"b{at}\",\"kind\":\"text\"}")
  small_site(more_pages: `,"filler":{"blocks":[` + blocks.join(",") + "]}")
}

test "a variant can run with too many blocks, but can't be promoted until they fit" with scenarios {
  with_server(() => {
    shop = open_small_shop(small_site_with_filler(1_996))
    (server, id) = (shop.server(), shop.run(measured([add("home/banner", "")])))
    editions = List.filled_by(20, visitor => visit(server, visitor))
    expect editions.any(it => it.contains("banner"))
    expect editions.all(it => it.contains("banner") == (variants_in(it).get(id) == "test"))

    revision = shop.pages().int_at("revision")
    refused = shop.promote(id)
    expect refused.status() == 409 and refused.text_at("error") == "unsound_pages"
    expect refused.text_at("message") == "the pages can have at most 2000 blocks"
    expect shop.status(id) == "running" and shop.pages().int_at("revision") == revision

    expect shop.publish(small_site_with_filler(1_995)).status() == 200
    expect shop.promote(id).status() == 200
  })
}

test "a plan's size is counted as it's sent" with scenarios {
  with_server(() => {
    shop = open_small_shop()
    plan = json.encode(measured([set_field("home/headline", "text", "я".repeat(11_000))]))
    expect shop.try_draft(plan).status() == 201
    expect shop.try_draft(plan.replace("я", `\u044f`)).status() == 413
  })
}
