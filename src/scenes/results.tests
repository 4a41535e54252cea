// Counting an experiment's visitors and their conversions.
import json
import tasks
import server/scenarios {
  count_files_containing, count_writes_containing, main_host, power_loss, start, wait,
}
import ../main { with_server }
import ../samples { headline_with_goals, new_photo, photo_with_goal, with_goals }
import ./shop { open_shop, report, shares, sign_up, try_report, variants_in, visit }

// ## Results

test "a draft with goals has zeros, and a plan without any has no results" with scenarios {
  with_server(() => {
    shop = open_shop()
    expect shop.results(shop.draft(photo_with_goal())).body
      == `{"final":false,"variants":[`
        + `{"name":"control","visitors":0,"goals":{"signup":{"converted":0}}},`
        + `{"name":"test","visitors":0,"goals":{"signup":{"converted":0,"verdict":"too_early"}}}]}`

    plan = each(new_photo(), with_goals(new_photo(), `[]`))
    for id in [shop.draft(plan), shop.run(plan)] {
      expect shop.results(id).status() == 409 and shop.results(id).text_at("error") == "no_goals"
    }
  })
}

test "only a site's people read its results" with scenarios {
  with_server(() => {
    shop = open_shop()
    path = "{shop.at(shop.run(headline_with_goals()))}/results"
    for person in [shop.owner, shop.marketer, shop.client] {
      expect person.get(path).status() == 200
    }

    expect shop.server().get(path).status() == 401 and sign_up("bo").get(path).status() == 404
  })
}

test "a visitor is counted once, under their variant, though they go on to join more"
    with scenarios {
  with_server(() => {
    shop = open_shop()
    (server, headline) = (shop.server(), shop.run(headline_with_goals()))
    first = List.filled_by(20, visitor => visit(server, visitor))
    photo = shop.run(photo_with_goal())
    second = List.filled_by(10, visitor => visit(server, visitor))

    expect shop.counts(headline, "visitors") == shares(first, headline)
    expect shop.counts(photo, "visitors") == shares(second, photo)
    expect shop.visitors(headline) == 20 and shop.visitors(photo) == 10
  })
}

// ## Conversions

test "a visitor converts once for each goal, under their own variant" with scenarios {
  with_server(() => {
    shop = open_shop()
    (server, id) = (shop.server(), shop.run(headline_with_goals()))
    editions = List.filled_by(50, at => visit(server, at + 1))
    for at in 0..50 { expect visit(server, at + 1).body == editions[at].body }
    for _ in 0..3 { report(server, 1, "signup") }
    for goal in ["signup", "purchase"] { report(server, 2, goal) }

    expect shop.counts(id, "visitors") == shares(editions, id) and shop.totals(id) == (50, 2)
    expect shop.counts(id, "goals.signup.converted") == shares(editions[..2], id)
    expect shop.counts(id, "goals.purchase.converted") == shares(editions[1..2], id)
    shown = shop.results(id).body
    expect not shop.is_final(id) and shop.client.get("{shop.at(id)}/results").body == shown

    power_loss()
    start([])
    report(server, 1, "signup")
    expect visit(server, 1).body == editions[0].body
    for person in [shop.owner, shop.marketer, shop.client] {
      expect person.get("{shop.at(id)}/results").body == shown
    }
  })
}

test "a report that doesn't count joins nothing, and isn't remembered" with scenarios {
  with_server(() => {
    shop = open_shop()
    (server, headline) = (shop.server(), shop.run(headline_with_goals()))
    report(server, 1, "signup")
    shown = shop.results(headline)
    expect shop.totals(headline) == (0, 0) and not shown.body.contains("rate")
    expect shown.text_at("variants.1.goals.signup.verdict") == "too_early"

    _ = visit(server, 1)
    joined = shop.results(headline).body
    expect shop.totals(headline) == (1, 0)
    for goal in ["newsletter", "Sign Up", ""] { report(server, 1, goal) }
    expect shop.results(headline).body == joined
    report(server, 1, "signup")
    expect shop.totals(headline) == (1, 1)

    photo = shop.run(photo_with_goal())
    report(server, 1, "signup")
    expect shop.totals(photo) == (0, 0)
    _ = visit(server, 1)
    report(server, 1, "signup")
    expect shop.totals(headline) == (1, 1) and shop.totals(photo) == (1, 1)
  })
}

test "a report doesn't count in an experiment that's paused or withheld" with scenarios {
  with_server(() => {
    shop = open_shop()
    server = shop.server()
    (headline, photo) = (shop.run(headline_with_goals()), shop.run(photo_with_goal()))
    for visitor in [1, 2] { expect variants_in(visit(server, visitor)).size == 2 }

    expect shop.act(headline, "pause").status() == 204
    report(server, 1, "signup")
    expect shop.totals(headline) == (2, 0) and shop.totals(photo) == (2, 1)
    expect not shop.is_final(headline)

    expect shop.launch(headline).status() == 204 and shop.record(headline, photo).status() == 201
    report(server, 2, "signup")
    expect shop.totals(headline) == (2, 0) and shop.totals(photo) == (2, 2)

    expect shop.act(photo, "end").status() == 204
    expect variants_in(visit(server, 2)).keys() == [headline]
    report(server, 2, "signup")
    expect shop.totals(headline) == (2, 1) and shop.totals(photo) == (2, 2)
  })
}

test "final results outlast their visitors, and go when the experiment is deleted" with scenarios {
  with_server(() => {
    shop = open_shop()
    (server, id) = (shop.server(), shop.run(headline_with_goals()))
    (first, second) = (1_000_001, 1_000_002)  // No other text on the disk looks like these.
    for visitor in [first, second] { _ = visit(server, visitor) }
    report(server, first, "signup")
    wait(48h)
    expect count_files_containing("v{first}") > 0

    expect shop.promote(id, each("control", "test")).status() == 200
    shown = shop.results(id).body
    expect shop.is_final(id) and shop.totals(id) == (2, 1)
    report(server, second, "signup")
    _ = visit(server, 3)
    expect shop.results(id).body == shown

    wait(48h)
    expect [first, second].all(visitor => count_files_containing("v{visitor}") == 0)
    expect shop.results(id).body == shown
    power_loss()
    start([])
    expect shop.results(id).body == shown

    expect shop.marketer.delete(shop.at(id)).status() == 204 and shop.results(id).status() == 404
  })
}

test "twenty calls at once count a visitor once, and twenty reports convert them once"
    with scenarios {
  with_server(() => {
    shop = open_shop()
    (server, id) = (shop.server(), shop.run(headline_with_goals()))
    editions = simulate(only: [], () => {
      replies = tasks.map_index(20, _ => visit(server, 1))
      expect tasks.map_index(20, _ => try_report(server, 1, "signup").status()).all(it => it == 204)
      replies
    })

    expect editions.all(it => it.body == editions[0].body)
    expect shop.counts(id, "visitors") == shares(editions[..1], id) and shop.totals(id) == (1, 1)
  })
}

test "whatever fails, a visit or a report counts in all of its experiments or none, and can be sent again"
    with scenarios {
  with_server(() => {
    shop = open_shop()
    server = shop.server()
    (headline, photo) = (shop.run(headline_with_goals()), shop.run(photo_with_goal()))
    _ = visit(server, 1)
    replies = simulate(() => tasks.map_index(3, i => {
      if i == 0 { visit(server, 2) } else { try_report(server, 1, "signup") }
    }))

    (visitors, converted) = shop.totals(headline)
    expect shop.totals(photo) == (visitors, converted)
    if replies[0].end is :status(200) and not variants_in(replies[0]).is_empty() {
      expect visitors == 2
    }

    if replies.any(it => it.end is :status(204)) { expect converted == 1 }
    if replies[1..].all(it => it.end is :status(507)) { expect converted == 0 }

    _ = visit(server, 2)
    report(server, 1, "signup")
    power_loss()
    start([])
    expect shop.totals(headline) == (2, 1) and shop.totals(photo) == (2, 1)
  })
}

test "results that are final don't change for a visit or a report that raced the ending"
    with scenarios {
  with_server(() => {
    shop = open_shop()
    (server, id) = (shop.server(), shop.run(headline_with_goals()))
    _ = visit(server, 1)
    replies = simulate(only: [], () => tasks.map_index(3, i => match i {
      0 => try_report(server, 1, "signup")
      1 => visit(server, 2)
      else => {
        expect shop.act(id, "end").status() == 204
        shop.results(id)
      }
    }))

    expect replies.map(it => it.status()) == [204, 200, 200]
    expect shop.is_final(id) and shop.results(id).body == replies[2].body
  })
}

test "on a full disk nobody is counted, and a report that would count can be sent again"
    with scenarios {
  with_server(() => {
    shop = open_shop()
    server = shop.server()
    (headline, photo) = (shop.run(headline_with_goals()), shop.run(photo_with_goal()))
    first = visit(server, 1)
    wait(48h)

    main_host().edit_disk(disk => disk.free_bytes = 0)
    expect shop.try_draft(json.encode(new_photo())).status() == 507
    wait(5s)
    expect variants_in(visit(server, 2)).is_empty()
    report(server, 2, "signup")
    expect try_report(server, 1, "signup").status() == 507 and visit(server, 1).body == first.body
    expect shop.totals(headline) == (1, 0) and shop.totals(photo) == (1, 0)
    expect shop.act(photo, "end").status() == 204
    expect shop.is_final(photo) and shop.totals(photo) == (1, 0)

    main_host().edit_disk(disk => disk.free_bytes = 1_000_000_000)
    wait(10m)
    report(server, 1, "signup")
    expect shop.totals(headline) == (1, 1) and shop.totals(photo) == (1, 0)
  })
}

test "a visit or a report that changes nothing saves nothing, even with an idempotency key"
    with scenarios {
  with_server(() => {
    shop = open_shop()
    (server, id) =
      (shop.server().with_header("idempotency-key", "again"), shop.run(headline_with_goals()))
    report(server, 1, "signup")
    _ = visit(server, 1)
    writes = count_writes_containing("")
    report(server, 1, "signup")
    expect shop.totals(id) == (1, 1) and count_writes_containing("") > writes

    settled = count_writes_containing("")
    _ = visit(server, 1)
    for (visitor, goal) in [(1, "signup"), (1, "newsletter"), (2, "signup")] {
      report(server, visitor, goal)
    }

    expect count_writes_containing("") == settled
  })
}

test "only a site's own key reports its conversions" with scenarios {
  with_server(() => {
    (shop, other) = (open_shop(), open_shop("bo"))
    id = shop.run(headline_with_goals())
    _ = visit(shop.server(), 1)
    expect try_report(shop.marketer, 1, "signup").status() == 401

    (other_server, theirs) = (other.server(), other.run(headline_with_goals()))
    report(other_server, 1, "signup")
    expect other.totals(theirs) == (0, 0)
    _ = visit(other_server, 1)
    report(other_server, 1, "signup")
    expect shop.totals(id) == (1, 0) and other.totals(theirs) == (1, 1)
  })
}
