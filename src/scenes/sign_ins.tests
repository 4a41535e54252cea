// Carrying a visitor's variants over to a new id.
// Ids from 1 are those of cookies, and ids from 101 are those of accounts.
import json
import tasks
import server/scenarios {
  TestClient, count_files_containing, count_writes_containing, main_host, power_loss,
  set_disk_fault, start, wait,
}
import ../main { with_server }
import ../samples {
  for_country, free_headline, headline_with_goals, new_photo, no_trial_button, photo_with_goal,
  plan_of, remove, set_field, trial_headline, with_goals,
}
import ./shop { free_the_disk, open_shop, report, shares, try_report, variants_in, visit }

// The first id from `first` on whose edition passes the test. Each one up to it fetches an edition.
fn first_visitor(server: TestClient, first: Int, passes: fn(Map<Text, Text>) -> Bool) -> Int {
  for visitor in first..first + 50 {
    if passes(variants_in(visit(server, visitor))) { return visitor }
  }

  panic("one of fifty visitors gets each variant")
}

test "visitors who sign in keep their editions and aren't counted again, also after a restart"
    with scenarios {
  with_server(() => {
    shop = open_shop()
    (server, id) = (shop.server(), shop.run(headline_with_goals()))
    editions = List.filled_by(50, at => visit(server, at + 1))
    for at, edition in editions {
      expect visit(server, at + 101, previous: at + 1).body == edition.body
    }

    expect shop.visitors(id) == 50

    power_loss()
    start([])
    for at, edition in editions {
      for visitor in [at + 1, at + 101] { expect visit(server, visitor).body == edition.body }
    }

    expect shop.visitors(id) == 50 and shop.counts(id, "visitors") == shares(editions, id)
  })
}

test "a variant is carried over whatever the attributes are now, and the new id then joins the rest"
    with scenarios {
  with_server(() => {
    shop = open_shop()
    (server, headline) = (shop.server(), shop.run(for_country(headline_with_goals(), "US")))
    first = variants_in(visit(server, 1, "US"))
    photo = shop.run(photo_with_goal())
    second = variants_in(visit(server, 101, "DE", previous: 1))
    expect second.keys() == [headline, photo] and second.get(headline) == first.get(headline)
    expect shop.visitors(headline) == 1 and shop.visitors(photo) == 1
  })
}

test "two ids that each joined by themselves keep their own variants, and stay two visitors"
    with scenarios {
  with_server(() => {
    shop = open_shop()
    (server, id) = (shop.server(), shop.run(headline_with_goals()))
    first = visit(server, 1)
    other = first_visitor(server, 101, it => it != variants_in(first))
    (second, shown) = (visit(server, other), shop.results(id).body)

    expect visit(server, other, previous: 1).body == second.body
    expect visit(server, 1).body == first.body and visit(server, other).body == second.body
    expect shop.results(id).body == shown

    for visitor in [1, other] { report(server, visitor, "signup") }
    expect shop.counts(id, "goals.signup.converted") == [1, 1]
  })
}

test "a paused experiment's variant is carried over, and is shown once it resumes" with scenarios {
  with_server(() => {
    shop = open_shop()
    (server, id) = (shop.server(), shop.run(headline_with_goals()))
    first = visit(server, 1)
    expect shop.act(id, "pause").status() == 204
    paused = visit(server, 101, previous: 1)
    expect variants_in(paused).is_empty()
    expect paused.json_at("pages") == shop.pages().json_at("pages")

    expect shop.launch(id).status() == 204
    expect visit(server, 101).body == first.body and shop.visitors(id) == 1
  })
}

test "a previous id that's unknown, null or the visitor's own is ignored, and a bad one is refused"
    with scenarios {
  with_server(() => {
    (shop, other) = (open_shop(), open_shop("bo"))
    (server, id) = (shop.server(), shop.run(headline_with_goals()))
    _ = other.run(headline_with_goals())
    expect variants_in(visit(other.server(), 9)).size == 1

    for reply in [
      visit(server, 1, previous: 8),
      server.post("/editions", `{"visitor":"v2","previous":null}`),
      visit(server, 3, previous: 3),
      visit(server, 4, previous: 9),
    ] {
      expect variants_in(reply).keys() == [id]
    }

    expect shop.visitors(id) == 4
    for previous in [`""`, json.quote("a".repeat(201)), `7`] {
      expect server.post("/editions", `{"visitor":"v5","previous":` + previous + "}").status()
        == 400
    }

    expect shop.visitors(id) == 4
  })
}

test "on a full disk nothing is carried over, until the same call is made with room"
    with scenarios {
  with_server(() => {
    shop = open_shop()
    (server, id) = (shop.server(), shop.run(headline_with_goals()))
    first = visit(server, 1)
    set_disk_fault(:full)
    unsaved = visit(server, 101, previous: 1)
    expect unsaved.status() == 200 and variants_in(unsaved).is_empty()

    free_the_disk()
    expect visit(server, 101, previous: 1).body == first.body and shop.visitors(id) == 1
  })
}

test "a variant that's carried over keeps the new id out of its rival" with scenarios {
  with_server(() => {
    shop = open_shop()
    (server, headline) = (shop.server(), shop.run(trial_headline()))
    _ = shop.run(no_trial_button(), [headline])
    for visitor in 1..=20 {
      first = visit(server, visitor)
      expect visit(server, visitor + 100, previous: visitor).body == first.body
    }
  })
}

test "an id keeps its own experiment if the previous one is in a rival, until its own has ended"
    with scenarios {
  with_server(() => {
    shop = open_shop()
    (server, senior) = (shop.server(), shop.run(headline_with_goals()))
    junior = shop.run(with_goals(no_trial_button(), `["signup"]`), [senior])
    (own, rival) = each((senior, junior), (junior, senior))
    cookie = first_visitor(server, 1, it => it.has(rival))
    account = first_visitor(server, 101, it => it.has(own))
    (theirs, mine, shown) = (visit(server, cookie), visit(server, account), shop.results(rival))

    expect shop.act(own, "pause").status() == 204
    expect variants_in(visit(server, account, previous: cookie)).is_empty()
    expect shop.launch(own).status() == 204
    expect visit(server, account, previous: cookie).body == mine.body
    expect visit(server, cookie).body == theirs.body

    // The junior was carried over and withheld, but the senior had to be left behind.
    expect shop.act(own, "end").status() == 204
    later = if rival == junior {
      visit(server, account)
    } else {
      visit(server, account, previous: cookie)
    }

    expect later.body == theirs.body and shop.results(rival).body == shown.body
  })
}

test "an id keeps an experiment that launched while its rival was paused, once the rival resumes"
    with scenarios {
  with_server(() => {
    shop = open_shop()
    (server, headline) = (shop.server(), shop.run(for_country(trial_headline(), "US")))
    _ = visit(server, 1, "US")
    expect shop.act(headline, "pause").status() == 204
    button = shop.run(for_country(no_trial_button(), "DE"))
    expect variants_in(visit(server, 101, "DE")).keys() == [button]

    expect variants_in(visit(server, 101, previous: 1)).keys() == [button]
    expect shop.launch(headline).status() == 204
    expect variants_in(visit(server, 101, previous: 1)).keys() == [button]
  })
}

test "a sign-in joins no rival of an experiment that's left behind, until that one ends"
    with scenarios {
  with_server(() => {
    shop = open_shop()
    (server, headline) = (shop.server(), shop.run(for_country(free_headline(), "US")))
    expect variants_in(visit(server, 1, "US")).keys() == [headline]
    other_text = for_country(plan_of([set_field("home/headline", "text", "Hello")]), "DE")
    wording = shop.run(other_text, [headline])
    for account in [101, 102] {
      expect variants_in(visit(server, account, "DE")).keys() == [wording]
    }

    expect shop.act(wording, "pause").status() == 204
    button = shop.run(with_goals(no_trial_button(), `["signup"]`), [headline])
    photo = shop.run(new_photo())
    if each(false, true) { expect shop.act(headline, "pause").status() == 204 }

    first = visit(server, 101, "DE", previous: 1)
    expect variants_in(first).keys() == [photo] and shop.visitors(button) == 0
    settled = count_writes_containing("")
    expect visit(server, 101, "DE", previous: 1).body == first.body
    expect count_writes_containing("") == settled

    // Only a call that names the old id is kept out.
    expect variants_in(visit(server, 102, "DE")).has(button)

    expect shop.act(headline, "end").status() == 204
    expect variants_in(visit(server, 101, "DE", previous: 1)).keys() == [button, photo]
  })
}

test "sending a previous id saves nothing unless there's something to carry over or join"
    with scenarios {
  with_server(() => {
    shop = open_shop()
    (server, senior) = (shop.server(), shop.run(for_country(trial_headline(), "US")))
    _ = shop.run(for_country(no_trial_button(), "DE"), [senior])
    ended = shop.run(for_country(new_photo(), "FR"))
    for (visitor, country) in [(1, "US"), (2, "FR"), (2, "US"), (102, "DE")] {
      _ = visit(server, visitor, country)
    }

    _ = visit(server, 101, previous: 1)
    expect shop.act(ended, "end").status() == 204
    wait(48h)

    // What each previous id has is already carried over, has ended, or has to be left behind.
    settled = count_writes_containing("")
    for (visitor, previous) in [(101, 1), (1, 101), (101, 2), (102, 1), (101, 101), (103, 9)] {
      expect visit(server, visitor, "ES", previous).status() == 200
    }

    expect count_writes_containing("") == settled
  })
}

test "twenty sign-ins at once add no visitor, and the new id converts under the old one's variant"
    with scenarios {
  with_server(() => {
    shop = open_shop()
    (server, id) = (shop.server(), shop.run(headline_with_goals()))
    first = visit(server, 1)
    replies = simulate(only: [], () => tasks.map_index(20, _ => visit(server, 101, previous: 1)))
    expect replies.all(it => it.body == first.body)

    report(server, 101, "signup")
    expect shop.totals(id) == (1, 1)
    expect shop.counts(id, "goals.signup.converted") == shares([first], id)
  })
}

test "a person converts once, whichever of their ids reports first" with scenarios {
  with_server(() => {
    shop = open_shop()
    (server, id) = (shop.server(), shop.run(headline_with_goals()))
    first = each(1, 101, 102, 103)
    _ = visit(server, 1)
    if first == 1 { report(server, 1, "signup") }

    // Two ids take over from the cookie, a third from one of those, and the cookie from the third.
    for (visitor, previous) in [(101, 1), (102, 1), (103, 101), (1, 103)] {
      _ = visit(server, visitor, previous: previous)
    }

    report(server, first, "signup")
    expect shop.totals(id) == (1, 1)
    power_loss()
    start([])
    for visitor in [1, 101, 102, 103] {
      for goal in ["signup", "purchase"] { report(server, visitor, goal) }
    }

    expect shop.totals(id) == (1, 1) and shop.counts(id, "goals.purchase.converted").sum() == 1
  })
}

test "ids share their conversions only in the experiments that were carried over" with scenarios {
  with_server(() => {
    shop = open_shop()
    server = shop.server()
    headline = shop.run(for_country(headline_with_goals(), "US"))
    button =
      shop.run(for_country(with_goals(plan_of([remove("checkout/pay")]), `["signup"]`), "DE"))
    photo = shop.run(photo_with_goal())
    for (visitor, country) in [(1, "US"), (2, "DE"), (101, "FR")] {
      _ = visit(server, visitor, country)
    }

    for previous in [1, 2] { _ = visit(server, 101, "FR", previous) }

    for at, visitor in each([101, 1, 2], [1, 2, 101]) {
      report(server, visitor, "signup")
      expect shop.totals(photo) == (3, at + 1)
    }

    expect shop.totals(headline) == (1, 1) and shop.totals(button) == (1, 1)
  })
}

test "whatever fails, a person who signs in and reports under both ids at once converts once"
    with scenarios {
  with_server(() => {
    shop = open_shop()
    (server, id) = (shop.server(), shop.run(headline_with_goals()))
    first = visit(server, 1)
    replies = simulate(() => tasks.map_index(2, i => {
      if i == 0 { return try_report(server, 1, "signup") }
      signed_in = visit(server, 101, previous: 1)
      _ = try_report(server, 101, "signup")
      signed_in
    }))

    // The experiment is for everyone, so an id that had lost its variant would now be counted.
    if replies[1].end is :status(200) and not variants_in(replies[1]).is_empty() {
      expect replies[1].body == first.body and visit(server, 101).body == first.body
    }

    expect visit(server, 101, previous: 1).body == first.body
    for visitor in [1, 101] { report(server, visitor, "signup") }
    expect shop.totals(id) == (1, 1)
  })
}

test "an old id is forgotten with its experiments, even on a full disk, though the new one is kept"
    with scenarios {
  with_server(() => {
    shop = open_shop()
    server = shop.server()
    headline = shop.run(for_country(headline_with_goals(), "US"))
    photo = shop.run(for_country(photo_with_goal(), "DE"))

    // No other text on the disk looks like these.
    (phone, laptop, account) = (1_000_001, 1_000_002, 1_000_003)
    for (cookie, country) in [(phone, "US"), (laptop, "DE")] {
      _ = visit(server, cookie, country)
      _ = visit(server, account, "FR", previous: cookie)
    }

    report(server, account, "signup")
    wait(48h)
    if each(true, false) { main_host().edit_disk(disk => disk.free_bytes = 0) }
    expect shop.act(headline, "end").status() == 204
    wait(48h)
    expect count_files_containing("v{phone}") == 0 and count_files_containing("v{laptop}") > 0

    main_host().edit_disk(disk => disk.free_bytes = 1_000_000_000)
    wait(10m)
    for visitor in [account, laptop] { report(server, visitor, "signup") }
    expect shop.totals(photo) == (1, 1)

    expect shop.act(photo, "end").status() == 204
    wait(48h)
    expect [laptop, account].all(visitor => count_files_containing("v{visitor}") == 0)
  })
}
