// Small random sites and variants, and a slow, plain version of the rules to judge them by.
import random
import ./edits { Edit }
import ./experiment { Plan, Variant }
import ./pages { Block, Name, Offers, Pages }
import ./samples { add, parse, remove, set_field, set_offers }

const needs_trial = `{"requires":["trial"]}`
const two_weeks = `{"states":{"trial":"14 days"}}`

pub fn pick(edit rng: random.Rng, choices: [Str]) -> Text { choices[rng.below(choices.size)] }

// There are few pages, blocks and offers, so that edits often meet.
pub fn random_edit(edit rng: random.Rng) -> Edit {
  place = "{pick(edit rng, ["p", "q", "r"])}/{pick(edit rng, ["a", "b", "c"])}"
  offers = pick(edit rng, [
    `{}`,
    needs_trial,
    two_weeks,
    two_weeks,
    `{"states":{"trial":"30 days"}}`,
    `{"states":{"trial":"14 days"},"requires":["trial"]}`,
    `{"states":{"sale":"10%"}}`,
    `{"states":{"sale":"20%","trial":"14 days"}}`,
    `{"states":{"trial":"14 days"},"requires":["sale"]}`,
  ])

  match rng.below(4) {
    0 => set_field(place, pick(edit rng, ["text", "color"]), "{rng.below(1000)}")
    1 => set_offers(place, offers)
    2 => add(place, pick(edit rng, ["", "a", "b", "c"]), offers)
    else => remove(place)
  }
}

// Returns none if the edits that it drew don't fit the pages.
pub fn random_variant(edit rng: random.Rng, site: Pages) -> Variant? {
  var variant = Variant { name: "test" }
  for _ in 0..=rng.below(3) { variant.edits.push(random_edit(edit rng)) }
  if fits(variant.edits, site) { variant } else { none }
}

// Two or three variants, of which the first is often a control.
pub fn random_plan(edit rng: random.Rng, site: Pages) -> Plan {
  var variants = List<Variant>()
  names: List<Name> = ["a", "b", "c"]
  for name in names[..2 + rng.below(2)] {
    var variant = Variant { name }
    if name != "a" or rng.below(3) == 0 {
      for _ in 0..10 {
        variant.edits = random_variant(edit rng, site)?.edits else continue
        break
      }
    }

    variants.push(variant)
  }

  audience =
    pick(edit rng, [`{}`, `{"country":{"one_of":["US"]}}`, `{"country":{"one_of":["DE"]}}`])
  Plan { name: "A test", audience: parse(audience), variants }
}

// The site after a few edits, with other links from one page. It may not be sound.
pub fn random_change(edit rng: random.Rng, take site: Pages) -> Pages {
  if random_variant(edit rng, site) is some(variant) { edits.apply(variant.edits, edit site) }
  edit page = site.get(pick(edit rng, ["p", "q", "r"])) else panic("every random site has these")
  page.links = parse(pick(edit rng, [`[]`, `["p"]`, `["q"]`, `["r"]`]))
  site
}

pub fn random_site(edit rng: random.Rng) -> Pages {
  var site = Pages()
  for name in ["p", "q", "r"] {
    links = pick(edit rng, [`[]`, `["p"]`, `["q"]`, `["r"]`, `["q","r"]`])
    site[name] =
      parse(`{"blocks":[{"id":"a","kind":"text"},{"id":"b","kind":"text"}],"links":` + links + "}")
  }

  for _ in 0..20 {
    variant = random_variant(edit rng, site) else continue
    edits.apply(variant.edits, edit site) catch _ { panic("the variant fits") }
  }

  site
}

// ## The plain rules

fn leads(site: Pages, from: Str, to: Str, steps: Int) -> Bool {
  from == to
    or (steps > 0
      and site.get(from) is some(page)
      and page.links.any(link => leads(site, link, to, steps - 1)))
}

fn share_a_route(site: Pages, a: Str, b: Str) -> Bool {
  leads(site, a, b, site.size) or leads(site, b, a, site.size)
}

pub fn is_sound(site: Pages) -> Bool {
  for name, page in site {
    for block in page.blocks {
      var missing = copy block.offers.requires
      for other_name, other_page in site {
        if not share_a_route(site, name, other_name) { continue }

        for other in other_page.blocks {
          if other_name == name and other.id == block.id { continue }

          missing.retain(offer => not other.offers.states.has(offer))
          for offer, terms in block.offers.states {
            if other.offers.states.get(offer) is some(theirs) and theirs != terms { return false }
          }
        }
      }

      if not missing.is_empty() { return false }
    }
  }

  true
}

// Whether the edits apply to a copy of the whole site, and leave it sound.
pub fn fits(changes: [Edit], site: Pages) -> Bool {
  var edited = copy site
  edits.apply(changes, edit edited) catch _ { return false }
  is_sound(edited)
}

// ## The plain rules for a clash
// These follow README.md and NOTES.md, and work on whole copies of the site.

// `part` is "block" for the whole of one.
data Write { page: Text, block: Text, part: Text }

// The edited block comes first.
fn writes(change: Edit) -> List<Write> {
  match change {
    :set_field(it) => [Write { page: it.page, block: it.block, part: "field {it.field}" }]
    :set_offers(it) => [Write { page: it.page, block: it.block, part: "offers" }]
    :remove_block(it) => [Write { page: it.page, block: it.block, part: "block" }]
    :add_block(it) => [
      Write { page: it.page, block: it.block.id, part: "block" },
      Write { page: it.page, block: it.after else "the top", part: "position" },
    ]
  }
}

fn find_block(site: Pages, page: Str, id: Str) -> Block? {
  (try site.get(page)).blocks.first_where(it => it.id == id)
}

// Whether something that the edits overwrite is different in `now`.
pub fn is_overtaken(changes: [Edit], was: Pages, now: Pages) -> Bool {
  changes.flat_map(change => writes(change)).any(it => {
    (earlier, later) = (find_block(was, it.page, it.block), find_block(now, it.page, it.block))
    if it.part == "position" { return false }
    if it.part == "block" { return earlier != later }
    if earlier?.offers != later?.offers { return true }
    it.part.strip_prefix("field ") is some(name)
      and earlier?.fields.get(name) != later?.fields.get(name)
  })
}

// The offers that the edits leave a block stating, whether or not they fit the site.
fn stated_after(changes: [Edit], site: Pages, page: Text, id: Text) -> List<Text> {
  for change in reverse changes {
    Write { page: edited, block, .. } = writes(change)[0]
    if (edited, block) != (page, id) { continue }

    match change {
      :set_field(_) => {}
      :set_offers(it) => return it.offers.states.map((offer, _) => "{offer}")
      :add_block(it) => return it.block.offers.states.map((offer, _) => "{offer}")
      :remove_block(_) => return []
    }
  }

  (find_block(site, page, id)?.offers else Offers {}).states.map((offer, _) => "{offer}")
}

// Whether a save takes an offer that the edits state from another block on that route. That block
// may be a permanent one, or another that they edit.
pub fn loses_an_offer(changes: [Edit], was: Pages, now: Pages) -> Bool {
  touched = changes.map(change => writes(change)[0])
  for Write { page, block, .. } in touched {
    for offer in stated_after(changes, was, page, block) {
      for name, other_page in was {
        if not share_a_route(was, page, name) { continue }

        is_linked = now.has(page) and now.has(name) and share_a_route(now, page, name)
        for other in other_page.blocks.filter(it => it.offers.states.has(offer)) {
          is_kept = is_linked and stated_after([], now, name, other.id).has(offer)
          if (page, block) != (name, other.id) and not is_kept { return true }
        }

        for other in touched.filter(it => it.page == name and (page, block) != (name, it.block)) {
          if stated_after(changes, was, name, other.block).has(offer) and not is_linked {
            return true
          }
        }
      }
    }
  }

  false
}

// Each offer that a block which these edits touch states, with each other block on its route that
// states it too, as a visitor who gets the edits sees them. The edits have to apply.
pub fn backed_offers(changes: [Edit], site: Pages) -> Set<Text> {
  look = edits.applied(changes, site) else panic("the variant fits")
  var found = Set<Text>()
  for Use { page, block, offer, verb, .. } in uses_of_offers(changes, site) {
    for name, other_page in look {
      for other in other_page.blocks {
        if verb == "states" and other.offers.states.has(offer) and share_a_route(look, page, name) {
          found.add("{offer} in {page}/{block} and {name}/{other.id}")
        }
      }
    }
  }

  found
}

// What a variant does with an offer in one block. `terms` is "" unless it states the offer.
data Use { page: Text, block: Text, offer: Text, verb: Text, terms: Text = "" }

fn uses_of_offers(changes: [Edit], site: Pages) -> List<Use> {
  var edited = copy site, found = List<Use>()
  edits.apply(changes, edit edited) catch _ { panic("the variant fits") }
  touched = changes.map(change => writes(change)[0])
  for Write { page, block, .. } in touched {
    was = find_block(site, page, block)?.offers else Offers {}
    now = find_block(edited, page, block)?.offers else Offers {}
    for offer, terms in now.states {
      found.push(Use { page, block, offer, verb: "states", terms })
    }

    for offer in now.requires { found.push(Use { page, block, offer, verb: "requires" }) }
    for offer in was.states.keys().filter(it => not now.states.has(it)) {
      found.push(Use { page, block, offer, verb: "withdraws" })
      for name, other_page in edited {
        for other in other_page.blocks {
          if share_a_route(site, page, name) and other.offers.requires.has(offer) {
            found.push(Use { page: name, block: other.id, offer, verb: "requires" })
          }
        }
      }
    }
  }

  found
}

// Every kind of clash between two variants that fit the site.
pub fn clash_kinds(a: [Edit], b: [Edit], site: Pages) -> Set<Text> {
  var kinds = Set<Text>()
  for mine in a.flat_map(change => writes(change)) {
    for theirs in b.flat_map(change => writes(change)) {
      if mine.page == theirs.page
          and mine.block == theirs.block
          and (mine.part == theirs.part or mine.part == "block" or theirs.part == "block") {
        kinds.add("overwrite")
      }
    }
  }

  others = uses_of_offers(b, site)
  for mine in uses_of_offers(a, site) {
    for theirs in others {
      if mine.offer != theirs.offer or not share_a_route(site, mine.page, theirs.page) { continue }

      if (mine.verb == "withdraws") != (theirs.verb == "withdraws") { kinds.add("withdrawn_offer") }
      if mine.verb == "states" and theirs.verb == "states" and mine.terms != theirs.terms {
        kinds.add("contradicted_offer")
      }
    }
  }

  kinds
}

// The offers that one of two variants withdraws, and that the other states or requires in a
// different block on that route. Each comes with pages that it fits, and both have the same links.
pub fn contradicted_offers(a: [Edit], site: Pages, b: [Edit], other_site: Pages) -> List<Text> {
  others = uses_of_offers(b, other_site)
  contradicted = uses_of_offers(a, site).filter(mine => others.any(theirs => {
    mine.offer == theirs.offer
      and [mine.verb, theirs.verb].count(verb => verb == "withdraws") == 1
      and (mine.page, mine.block) != (theirs.page, theirs.block)
      and share_a_route(site, mine.page, theirs.page)
  }))

  contradicted.map(it => it.offer)
}
