// Signing up, and a site's people.
import random
import server/scenarios { anonymous, as_user, kill, start, wait }
import ../main { with_server }
import ../random_sites { pick }
import ./shop { credentials, expect_over_quota, ids_by_page, open_shop, sign_up }

test "people see the sites where they have a role, until it's taken away" with scenarios {
  with_server(() => {
    shop = open_shop()
    expect shop.client.get("/sites").text_at("sites.0.role") == "client"
    expect shop.client.get("{shop.path}/people").int_at("people.size") == 3

    expect shop.owner.delete("{shop.path}/people/ann-client").status() == 204
    expect shop.client.get("/sites").int_at("sites.size") == 0
    expect shop.client.get("{shop.path}/people").status() == 404
  })
}

test "only the owner gives roles, and the site keeps that one owner" with scenarios {
  with_server(() => {
    shop = open_shop()
    expect shop.marketer.put("{shop.path}/people/ann-marketer", `{"role":"client"}`).status() == 403
    expect shop.give_role("ann-marketer", "owner").text_at("error") == "one_owner"
    expect shop.give_role("ann", "client").text_at("error") == "one_owner"
    expect shop.owner.delete("{shop.path}/people/ann").text_at("error") == "one_owner"
    expect shop.give_role("nobody", "client").status() == 404
  })
}

test "a name with an @ can't sign up, and is told what to choose" with scenarios {
  with_server(() => {
    shop = open_shop()
    for name in ["dee@shop.com", "dee@", "@dee"] {
      for refused in [
        anonymous().post("/join", credentials(name)),
        anonymous().post("/join", "name={name.percent_encode()}&password=a+long+password", :form),
      ] {
        expect refused.status() == 400 and refused.text_at("error") == "bad_name"
        expect refused.text_at("message").contains("choose a name that isn't an email address")
      }

      expect anonymous().post("/login", credentials(name)).status() == 401
    }

    _ = sign_up("dee")
    expect shop.give_role("dee", "client").status() == 204
  })
}

test "every name that can sign up can be added to a site" (seed: u64, any_text: Text)
    with scenarios {
  with_server(() => {
    var rng = random.new(seed)
    shop = open_shop()

    // These mean something in an address, a path or a form, or have more than one spelling.
    var parts = `dee,Dee,@,＠,.,/,\,%,%40,?,#,;,+, ,é,İ`.split(',').list()
    parts.push(any_text)
    for _ in 0..30 {
      name = List.filled_by(1 + rng.below(4), _ => pick(edit rng, parts)).join("")
      joined = anonymous().post("/join", credentials(name))
      if joined.status() != 200 {
        expect joined.text_at("error") is "bad_name" | "taken"
        continue
      }

      expect (name, shop.give_role(name.percent_encode(), "client").status()) == (name, 204)
      expect as_user("new").with_login(joined).get("/sites").text_at("sites.0.role") == "client"
    }
  })
}

test "a member can own 100 sites, and a crash doesn't lose count" with scenarios {
  with_server(() => {
    ann = sign_up("ann")
    for _ in 0..100 { expect ann.post("/sites", `{"name":"Shop"}`).status() == 201 }

    kill()
    start([])
    expect_over_quota(ann.post("/sites", `{"name":"Shop"}`), "a member can own 100 sites")
  })
}

test "a member's sites come 100 at a time, with none lost or repeated" with scenarios {
  with_server(() => {
    shop = open_shop()
    var ids = List.filled_by(100, _ => shop.client.post("/sites", `{"name":"Mine"}`).text_at("id"))
    ids.push(shop.path.trim_prefix("/sites/"))
    listed = ids_by_page(shop.client, "/sites", "sites")
    expect listed.map(page => page.size) == [100, 1]
    expect listed.flat_map(page => page).sorted() == ids.sorted()
  })
}

test "a site has room for 200 people, and removing one makes room" with scenarios {
  set_time_limit(2m)
  with_server(() => {
    shop = open_shop()
    for i in 3..=200 {
      wait(5m)  // The rate of sign-ups is limited.
      _ = sign_up("person{i}")
    }

    for i in 3..200 { expect shop.give_role("person{i}", "client").status() == 204 }

    expect_over_quota(shop.give_role("person200", "client"), "a site can have 200 people")
    expect shop.owner.get("{shop.path}/people").int_at("people.size") == 200
    expect shop.give_role("person3", "marketer").status() == 204

    expect shop.owner.delete("{shop.path}/people/person3").status() == 204
    expect shop.give_role("person200", "client").status() == 204
  })
}
