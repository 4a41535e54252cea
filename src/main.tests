// `with_server` runs the real server on a simulated network, disk and clock. The tests here are
// about the server as a whole, and src/scenes/ has those of each feature.
import json
import server/access_test { Customer }
import server/request_search
import server/scenarios { anonymous, as_user, start }
import server/two_worlds
import server/verbs { Verbs }
import ./experiment { Plan }
import ./samples {
  no_trial_button, parse, plan_of, red_headline, remove, shop_that_needs_trial, trial_headline,
  with_goals,
}
import ./scenes/shop { credentials, log_in, open_shop, report, sign_up, visit }

pub fn with_server(scene: fn()) { scenarios.run(main, scene) }

// ## Data that an earlier server saved

// This only signs people up, as the server did when a name could have an @.
fn serve_open_join() {
  with saved_state.Store = saved_state_disk.open(database) {
    http.serve("127.0.0.1", 8090, http.Config {}, sign_in, refusals.respond, router => {
      router.with(members.slow, group => {
        group.write("POST /join", (_: http.Anyone<http.NoLimit>, request: http.Request) => {
          members.sign_up_by_name(request, database)
        })
      })
    }, store: database.upkeep())
  }
}

fn either_server() -> u8 {
  if Env.get("ANY_NAME") != "yes" { return main() }
  serve_open_join() catch _ { return 1 }
  0
}

test "a member whose name has an @ keeps what they have, and an owner is told why they aren't found"
    with scenarios {
  scenarios.run(either_server, settings: ["ANY_NAME=yes"], () => {
    for name in ["eve@shop.com", "@eve"] {
      expect anonymous().post("/join", credentials(name)).status() == 200
    }

    start(["ANY_NAME=no"])
    eve = as_user("eve").with_login(anonymous().post("/login", credentials("eve@shop.com")))
    site = eve.post("/sites", `{"name":"Mine"}`).text_at("id")
    expect eve.get("/sites").text_at("sites.0.id") == site

    // The reply doesn't show whether anyone has that address.
    shop = open_shop()
    for name in ["eve@shop.com", "nobody@shop.com"] {
      refused = shop.give_role(name, "client")
      expect refused.status() == 404 and refused.text_at("error") == "not_found"
      expect refused.text_at("message").contains("sign up under a name without an @")
    }

    expect not shop.give_role("nobody", "client").contains("@")
    expect shop.give_role("@eve", "client").status() == 204
    expect shop.owner.delete("{shop.path}/people/@eve").status() == 204
  })
}

// ## Privacy

test "another site's people and server can't tell what a site is running" with scenarios {
  set_time_limit(5m)
  two_worlds.run(with_server, worlds => {
    (shop, other) = (open_shop(), open_shop("bo"))
    (server, other_server) = (shop.server(), other.server())
    (red, theirs) = (shop.approved_draft(red_headline()), other.run(no_trial_button()))
    _ = worlds.secretly(owner: shop.owner, outsiders: [other.owner, other_server], () => {
      expect shop.record(shop.run(trial_headline()), red).status() == 201
      expect visit(server, 0).status() == 200
      shop.try_draft(json.encode(red_headline()))
    })

    // These name the other site's experiment and visitor from inside their own.
    expect other.record(theirs, red).status() == 404
    expect other.launch(other.approved_draft(red_headline()), [red]).status() == 400
    expect visit(other_server, 1, previous: 0).status() == 200
    expect visit(other_server, 0).status() == 200
  })
}

test "a site's own server can't tell what's only been drafted" with scenarios {
  set_time_limit(5m)
  two_worlds.run(with_server, worlds => {
    shop = open_shop()
    server = shop.server()
    _ = shop.run(trial_headline())
    _ = worlds.secretly(
      owner: shop.owner,
      outsiders: [server],
      () => shop.show(shop.approved_draft(no_trial_button())),
    )
    for visitor in 0..5 { expect visit(server, visitor).status() == 200 }
  })
}

// ## Every route

// The next two tests find each route by themselves, and copy the requests that are sent here.
fn set_up_customer(name: Str) -> Customer {
  shop = open_shop(name)
  (spare, logged_in) = (sign_up("{name}-spare"), log_in(name))
  _ = shop.give_role("{name}-spare", "marketer")
  expect shop.publish(shop_that_needs_trial()).status() == 200

  // This comes first, so that the tests promote an experiment that they needn't launch.
  red = shop.run(Plan { ..with_goals(red_headline(), `["` + name + `-goal"]`), name: "{name} red" })
  audience = `{"country":{"one_of":["US","CA"]},"plan":{"none_of":["pro","team"]}}`
  measured = with_goals(trial_headline(), `["signup","` + name + `-goal"]`)
  plan = Plan { ..measured, name: "{name} trial", audience: parse(audience) }
  draft = shop.draft(plan)
  expect shop.revise(draft, plan).status() == 200
  shop.approve(draft)
  rival = shop.draft(Plan { ..plan_of([remove("home/headline")]), name: "{name} bare" })
  expect shop.record(draft, rival).status() == 201
  expect shop.act(red, "pause").status() == 204
  expect shop.launch(red, [rival, draft]).status() == 204
  _ = shop.draft(Plan { ..red_headline(), name: "{name} spare" })
  expect shop.promote(shop.run(Plan { ..plan_of([remove("blog/post")]), name: "{name} blog" }))
      .status()
    == 200
  server = shop.server()
  expect visit(server, 0).status() == 200 and visit(server, 1, previous: 0).status() == 200
  report(server, 0, "{name}-goal")
  Customer {
    people: [shop.owner, shop.marketer, shop.client, server],
    leavers: [
      (spare, shop.owner.new_request("DELETE", "{shop.path}/people/{name}-spare", "")),
      (logged_in, logged_in.new_request("POST", "/logout", "")),
    ],
  }
}

test "each route keeps customers apart" with scenarios {
  set_time_limit(5m)

  // An owner may name any member, since one client can work with many sites.
  access_test.run(with_server, set_up_customer, [
    :shared_input("/sites/:site/people/:name", "name"),
  ])
}

test "no sequence of requests breaks a rule" (seed: request_search.Seed) with scenarios {
  set_time_limit(5m)
  request_search.run(with_server, seed, set_up_customer)
}
