// What a site's own server is sent for each visitor.
import json
import tasks
import server/scenarios {
  as_user, checkpoint, count_files_containing, main_host, power_loss, set_disk_fault, start, wait,
}
import ../experiment { Plan }
import ../main { with_server }
import ../samples {
  for_country, free_headline, new_photo, no_trial_button, parse, red_headline, trial_headline,
}
import ./shop { free_the_disk, open_shop, report, try_report, variants_in, visit, visit_with }

test "each visitor gets one of two colliding experiments, and pages that match it" with scenarios {
  with_server(() => {
    shop = open_shop()
    (server, headline) = (shop.server(), shop.run(trial_headline()))
    button = shop.run(no_trial_button(), [headline])
    var seen = Set<(Bool, Bool)>()
    for visitor in 0..30 {
      edition = visit(server, visitor)
      variants = variants_in(edition)
      (has_headline, has_button) =
        (edition.contains("Try it free"), edition.int_at("pages.pricing.blocks.size") == 2)
      expect variants.size == 1
      expect has_headline == (variants.get(headline) == "test")
      expect has_button == (variants.get(button) != "test")
      seen.add((has_headline, has_button))
    }

    expect seen.keys().sorted() == [(false, false), (false, true), (true, true)]
  })
}

test "a key only fetches editions and reports conversions, and only until it's revoked"
    with scenarios {
  with_server(() => {
    shop = open_shop()
    key = shop.add_key()
    server = as_user("server").with_login(key, "key")
    expect visit(server, 0).json_at("pages") == shop.pages().json_at("pages")
    report(server, 0, "signup")
    expect server.get("{shop.path}/experiments").status() == 401
    expect visit(shop.owner, 0).status() == 401
    expect shop.marketer.post("{shop.path}/keys", `{"label":"mine"}`).status() == 403

    expect shop.owner.delete("{shop.path}/keys/{key.text_at("id")}").status() == 204
    expect visit(server, 0).status() == 401 and try_report(server, 0, "signup").status() == 401
  })
}

// ## Attributes

test "an attribute that's null or too long is one that the visitor lacks" with scenarios {
  with_server(() => {
    shop = open_shop()
    (server, headline) = (shop.server(), shop.run(for_country(free_headline(), "US")))
    photo = shop.run(Plan { ..new_photo(), audience: parse(`{"country":{"none_of":["US"]}}`) })
    (attributes, joined) = each(
      (`{"country":null}`, photo),
      (`{"country":"` + "a".repeat(201) + `"}`, photo),
      (`null`, photo),
      (`{"country":"US","referrer":"` + "a".repeat(5_000) + `"}`, headline),
    )
    edition = visit_with(server, 1, attributes)
    expect edition.status() == 200 and variants_in(edition).keys() == [joined]
  })
}

type Sent = missing | null | text(Text) | padded(u8)

// `padded` begins with the longest value that an audience can list, which the test's audiences do.
test "whatever text or null an attribute has, a visitor gets the edition for those that fit" (
  visitors: List<[Sent; 3]>,
) with scenarios {
  with_server(() => {
    (shop, longest) = (open_shop(), "я".repeat(100))
    (server, listed) = (shop.server(), json.object().put("one_of", [longest, ""]).finish())
    (with_it, without_it) =
      (`{"a0":` + listed + "}", `{"a1":` + listed.replace("one", "none") + "}")
    red = shop.run(Plan { ..red_headline(), audience: parse(with_it) })
    photo = shop.run(Plan { ..new_photo(), audience: parse(without_it) })

    for visitor, attributes in visitors {
      var members = List<Text>(), is_listed = List<Bool>()
      for at, sent in attributes {
        text: Text? = match sent {
          :missing | :null => none
          :text(it) => it
          :padded(count) => longest + "я".repeat(Int(count) / 2) + "a".repeat(Int(count) % 2)
        }

        value = if text is some(it) { json.quote(it) } else { "null" }
        if sent is not :missing { members.push("\"a{at}\":{value}") }
        is_listed.push(text == longest or text == "")
      }

      edition = visit_with(server, visitor, "\{{members.join(",")}}")
      expect edition.status() == 200
      expect variants_in(edition).has(red) == is_listed[0]
      expect variants_in(edition).has(photo) == not is_listed[1]
    }
  })
}

test "an attribute of another type, or with a name that no audience could use, is refused"
    with scenarios {
  with_server(() => {
    server = open_shop().server()
    for attributes in [
      `{"age":7}`,
      `{"is_new":true}`,
      `{"tags":["a"]}`,
      `{"Country":"US"}`,
      `{"Country":null}`,
      `[]`,
    ] {
      expect (attributes, visit_with(server, 1, attributes).status()) == (attributes, 400)
    }
  })
}

// ## Keeping a variant

test "launches, pauses and power cuts leave a visitor's variant as it was" with scenarios {
  with_server(() => {
    shop = open_shop()
    (server, headline) = (shop.server(), shop.run(for_country(trial_headline(), "US")))
    first = List.filled_by(10, visitor => visit(server, visitor).body)
    _ = shop.run(for_country(no_trial_button(), "DE"))
    power_loss()
    start([])
    for visitor in 0..10 { expect visit(server, visitor, "DE").body == first[visitor] }

    _ = shop.act(headline, "pause")
    for visitor in 0..10 { expect variants_in(visit(server, visitor, "DE")).is_empty() }
    _ = shop.launch(headline)
    for visitor in 0..10 { expect visit(server, visitor, "DE").body == first[visitor] }
  })
}

test "a visitor who joined both of a recorded pair stays with one, though it's paused and resumed"
    with scenarios {
  with_server(() => {
    shop = open_shop()
    (server, red, button) = (shop.server(), shop.run(red_headline()), shop.run(no_trial_button()))
    expect variants_in(visit(server, 0)).size == 2

    _ = if each(true, false) { shop.record(red, button) } else { shop.record(button, red) }
    expect variants_in(visit(server, 0)).keys() == [red]
    _ = shop.act(red, "pause")
    expect variants_in(visit(server, 0)).is_empty()
    _ = shop.launch(red)
    expect variants_in(visit(server, 0)).keys() == [red]

    _ = shop.act(red, "end")
    expect variants_in(visit(server, 0)).keys() == [button]
  })
}

test "a visitor keeps the running one of a recorded pair when the older one resumes"
    with scenarios {
  with_server(() => {
    shop = open_shop()
    (server, red, button) = (shop.server(), shop.run(red_headline()), shop.run(no_trial_button()))
    expect variants_in(visit(server, 0)).size == 2

    _ = shop.act(red, "pause")
    if each(true, false) { _ = shop.record(red, button) }
    expect variants_in(visit(server, 0)).keys() == [button]
    expect shop.launch(red, [button]).status() == 204
    expect variants_in(visit(server, 0)).keys() == [button]

    _ = shop.act(button, "pause")
    expect shop.launch(button, [red]).status() == 204
    expect variants_in(visit(server, 0)).keys() == [button]
  })
}

test "a visitor keeps the one that was running at the record, or else the one that ran longer"
    with scenarios {
  with_server(() => {
    shop = open_shop()
    (server, headline, photo) = (shop.server(), shop.run(free_headline()), shop.run(new_photo()))
    expect variants_in(visit(server, 1)).size == 2

    is_paused = each(false, true)
    if is_paused { expect shop.act(headline, "pause").status() == 204 }
    expect shop.record(headline, photo).status() == 201
    if is_paused { expect shop.launch(headline).status() == 204 }
    expect variants_in(visit(server, 1)).keys() == [if is_paused { photo } else { headline }]
  })
}

test "whatever fails, a visitor with two tabs open gets one lasting edition" with scenarios {
  with_server(() => {
    shop = open_shop()
    server = shop.server()
    permanent = visit(server, 0)
    _ = shop.run(for_country(trial_headline(), "US"))
    _ = shop.run(for_country(no_trial_button(), "DE"))
    since = checkpoint()
    replies = simulate(() => tasks.map_index(2, tab => visit(server, 0, ["US", "DE"][tab])))

    (later, had_no_room) = (visit(server, 0), since.was_logged("(full)"))
    expect variants_in(later).size == 1
    for reply in replies {
      if reply.end is :status(200) {
        expect reply.body == later.body or (had_no_room and reply.body == permanent.body)
      }
    }
  })
}

test "whenever the disk fills, each of two tabs gets a lasting edition or the permanent pages"
    with scenarios {
  with_server(() => {
    shop = open_shop()
    server = shop.server()
    permanent = visit(server, 0)
    _ = shop.run(for_country(trial_headline(), "US"))
    _ = shop.run(for_country(no_trial_button(), "DE"))
    replies = simulate(
      only: [:disk_full],
      () => tasks.map_index(2, tab => visit(server, 0, ["US", "DE"][tab])),
    )

    // Neither experiment is meant for France, so this shows just what was saved.
    power_loss()
    start([])
    saved = visit(server, 0, "FR")
    for reply in replies {
      expect reply.status() == 200 and (reply.body == saved.body or reply.body == permanent.body)
    }

    expect variants_in(visit(server, 0)).size == 1
  })
}

// ## Forgetting visitors, and running out of room

test "a visitor who never comes back is forgotten once their experiments have ended"
    with scenarios {
  with_server(() => {
    shop = open_shop()
    (server, red) = (shop.server(), shop.run(red_headline()))
    expect server.post("/editions", `{"visitor":"passer-by"}`).status() == 200
    wait(48h)  // The store takes a day to erase a row from its files.
    expect count_files_containing("passer-by") > 0

    _ = if each(true, false) { shop.act(red, "end") } else { shop.promote(red) }
    wait(48h)
    expect count_files_containing("passer-by") == 0
  })
}

test "on a full disk, a visitor still gets an edition after one of their experiments ends"
    with scenarios {
  with_server(() => {
    shop = open_shop()
    (server, red, button) = (shop.server(), shop.run(red_headline()), shop.run(no_trial_button()))
    _ = visit(server, 0)
    expect shop.act(red, "end").status() == 204
    set_disk_fault(:full)
    expect variants_in(visit(server, 0)).keys() == [button]
  })
}

test "on a full disk, a visitor gets just what's saved for them, and joins the rest later"
    with scenarios {
  with_server(() => {
    shop = open_shop()
    (server, headline) = (shop.server(), shop.run(free_headline()))
    first = visit(server, 1)
    photo = shop.run(new_photo())

    set_disk_fault(:full)
    for _ in 0..2 {
      (again, new) = (visit(server, 1), visit(server, 2))
      expect again.status() == 200 and again.body == first.body
      expect new.status() == 200 and variants_in(new).is_empty()
      expect new.json_at("pages") == shop.pages().json_at("pages")
      wait(48h)
    }

    free_the_disk()
    for visitor in [1, 2] {
      expect variants_in(visit(server, visitor)).keys() == [headline, photo]
    }

    expect variants_in(visit(server, 1)).get(headline) == variants_in(first).get(headline)
  })
}

type Fate = runs | is_paused | ends | wins
type Crowd = Int where 2 <= it <= 250

// There can be more visitors than one change should look at, and the two countries' are mixed up.
test "a site keeps just the visitors of experiments that haven't ended" (
  fates: [Fate; 2],
  crowd: Crowd,
  gap_ms: u8,
  loses_power: Bool,
) with scenarios {
  set_time_limit(2m)
  with_server(() => {
    (shop, countries) = (open_shop(), ["Andorra", "Zimbabwe"])
    server = shop.server()
    ids = [
      shop.run(for_country(red_headline(), countries[0])),
      shop.run(for_country(no_trial_button(), countries[1])),
    ]

    for i in 0..crowd {
      country = countries[i % 2]
      body = json.object()
        .put("visitor", "{i} of {country}")
        .object("attributes", json.object().put("country", country))
      expect variants_in(server.post("/editions", body.finish())).keys() == [ids[i % 2]]
    }

    for at, fate in fates {
      match fate {
        :runs => {}
        :is_paused => expect shop.act(ids[at], "pause").status() == 204
        :ends => expect shop.act(ids[at], "end").status() == 204
        :wins => expect shop.promote(ids[at]).status() == 200
      }

      wait(Duration.from_ms(gap_ms % 32))
    }

    if loses_power {
      power_loss()
      start([])
    }

    wait(48h)
    for at, fate in fates {
      expect (count_files_containing("of {countries[at]}") > 0) == (fate is :runs | :is_paused)
    }
  })
}

// The store keeps a reserve for these, on disk as in memory. A scene can only reach the disk's, so
// test/short_of_memory.py tries the other.
test "with no room left, a marketer can pause and end, and visitors are still forgotten"
    with scenarios {
  with_server(() => {
    shop = open_shop()
    server = shop.server()
    (red, button) = (shop.run(for_country(red_headline(), "US")), shop.run(no_trial_button()))

    // These come first in the sweep and are kept, so its first steps free nothing.
    for visitor in 0..250 { expect variants_in(visit(server, visitor)).size == 2 }
    expect variants_in(server.post("/editions", `{"visitor":"wanderer"}`)).keys() == [button]
    wait(48h)
    expect count_files_containing("wanderer") > 0

    // Unlike `set_disk_fault(:full)`, this lets the store use the room that it had set aside.
    main_host().edit_disk(disk => disk.free_bytes = 0)
    expect shop.try_draft(json.encode(new_photo())).status() == 507
    wait(5s)
    expect variants_in(visit(server, 250)).is_empty()
    expect shop.act(red, "pause").status() == 204 and shop.status(red) == "paused"
    expect shop.act(button, "end").status() == 204 and shop.status(button) == "ended"

    wait(48h)
    expect shop.try_draft(json.encode(new_photo())).status() == 507
    expect count_files_containing("wanderer") == 0

    // The first isn't meant for Germany, so only those who were kept get it there.
    main_host().edit_disk(disk => disk.free_bytes = 1_000_000_000)
    wait(10m)
    expect shop.launch(red).status() == 204
    for visitor in 0..250 {
      expect variants_in(visit(server, visitor, "DE")).keys() == [red]
    }
  })
}
