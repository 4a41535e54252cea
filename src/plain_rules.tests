// A slow, plain version of the rules about pages and variants. It follows README.md and NOTES.md,
// and works on whole copies of the site.
import ./edits { Edit }
import ./pages { Block, Offers, Pages }

// ## Routes and sound offers

fn leads(site: Pages, from: Str, to: Str, steps: Int) -> Bool {
  from == to
    or (steps > 0
      and site.get(from) is some(page)
      and page.links.any(link => leads(site, link, to, steps - 1)))
}

fn share_a_route(site: Pages, a: Str, b: Str) -> Bool {
  leads(site, a, b, site.size) or leads(site, b, a, site.size)
}

pub fn is_sound(site: Pages) -> Bool {
  for name, page in site {
    for block in page.blocks {
      var missing = copy block.offers.requires
      for other_name, other_page in site {
        if not share_a_route(site, name, other_name) { continue }

        for other in other_page.blocks {
          if other_name == name and other.id == block.id { continue }

          missing.retain(offer => not other.offers.states.has(offer))
          for offer, terms in block.offers.states {
            if other.offers.states.get(offer) is some(theirs) and theirs != terms { return false }
          }
        }
      }

      if not missing.is_empty() { return false }
    }
  }

  true
}

// Whether the edits apply to a copy of the whole site, and leave it sound.
pub fn fits(changes: [Edit], site: Pages) -> Bool {
  var edited = copy site
  edits.apply(changes, edit edited) catch _ { return false }
  is_sound(edited)
}

// ## What edits write

// `part` is "block" for the whole of one.
data Write { page: Text, block: Text, part: Text }

// The edited block comes first.
fn writes(change: Edit) -> List<Write> {
  match change {
    :set_field(it) => [Write { page: it.page, block: it.block, part: "field {it.field}" }]
    :set_offers(it) => [Write { page: it.page, block: it.block, part: "offers" }]
    :remove_block(it) => [Write { page: it.page, block: it.block, part: "block" }]
    :add_block(it) => [
      Write { page: it.page, block: it.block.id, part: "block" },
      Write { page: it.page, block: it.after else "the top", part: "position" },
    ]
  }
}

fn find_block(site: Pages, page: Str, id: Str) -> Block? {
  (try site.get(page)).blocks.first_where(it => it.id == id)
}

// Whether something that the edits overwrite is different in `now`.
pub fn is_overtaken(changes: [Edit], was: Pages, now: Pages) -> Bool {
  changes.flat_map(change => writes(change)).any(it => {
    (earlier, later) = (find_block(was, it.page, it.block), find_block(now, it.page, it.block))
    if it.part == "position" { return false }
    if it.part == "block" { return earlier != later }
    if earlier?.offers != later?.offers { return true }
    it.part.strip_prefix("field ") is some(name)
      and earlier?.fields.get(name) != later?.fields.get(name)
  })
}

// ## Lost offers

// The offers that the edits leave a block stating, whether or not they fit the site.
fn stated_after(changes: [Edit], site: Pages, page: Text, id: Text) -> List<Text> {
  for change in reverse changes {
    Write { page: edited, block, .. } = writes(change)[0]
    if (edited, block) != (page, id) { continue }

    match change {
      :set_field(_) => {}
      :set_offers(it) => return it.offers.states.map((offer, _) => "{offer}")
      :add_block(it) => return it.block.offers.states.map((offer, _) => "{offer}")
      :remove_block(_) => return []
    }
  }

  (find_block(site, page, id)?.offers else Offers {}).states.map((offer, _) => "{offer}")
}

// Whether a save takes an offer that the edits state from another block on that route. That block
// may be a permanent one, or another that they edit.
pub fn loses_an_offer(changes: [Edit], was: Pages, now: Pages) -> Bool {
  touched = changes.map(change => writes(change)[0])
  for Write { page, block, .. } in touched {
    for offer in stated_after(changes, was, page, block) {
      for name, other_page in was {
        if not share_a_route(was, page, name) { continue }

        is_linked = now.has(page) and now.has(name) and share_a_route(now, page, name)
        for other in other_page.blocks.filter(it => it.offers.states.has(offer)) {
          is_kept = is_linked and stated_after([], now, name, other.id).has(offer)
          if (page, block) != (name, other.id) and not is_kept { return true }
        }

        for other in touched.filter(it => it.page == name and (page, block) != (name, it.block)) {
          if stated_after(changes, was, name, other.block).has(offer) and not is_linked {
            return true
          }
        }
      }
    }
  }

  false
}

// Each offer that a block which these edits touch states, with each other block on its route that
// states it too, as a visitor who gets the edits sees them. The edits have to apply.
pub fn backed_offers(changes: [Edit], site: Pages) -> Set<Text> {
  look = edits.applied(changes, site) else panic("the variant fits")
  var found = Set<Text>()
  for Use { page, block, offer, verb, .. } in uses_of_offers(changes, site) {
    for name, other_page in look {
      for other in other_page.blocks {
        if verb == "states" and other.offers.states.has(offer) and share_a_route(look, page, name) {
          found.add("{offer} in {page}/{block} and {name}/{other.id}")
        }
      }
    }
  }

  found
}

// ## Clashes

// What a variant does with an offer in one block. `terms` is "" unless it states the offer.
data Use { page: Text, block: Text, offer: Text, verb: Text, terms: Text = "" }

fn uses_of_offers(changes: [Edit], site: Pages) -> List<Use> {
  var edited = copy site, found = List<Use>()
  edits.apply(changes, edit edited) catch _ { panic("the variant fits") }
  touched = changes.map(change => writes(change)[0])
  for Write { page, block, .. } in touched {
    was = find_block(site, page, block)?.offers else Offers {}
    now = find_block(edited, page, block)?.offers else Offers {}
    for offer, terms in now.states {
      found.push(Use { page, block, offer, verb: "states", terms })
    }

    for offer in now.requires { found.push(Use { page, block, offer, verb: "requires" }) }
    for offer in was.states.keys().filter(it => not now.states.has(it)) {
      found.push(Use { page, block, offer, verb: "withdraws" })
      for name, other_page in edited {
        for other in other_page.blocks {
          if share_a_route(site, page, name) and other.offers.requires.has(offer) {
            found.push(Use { page: name, block: other.id, offer, verb: "requires" })
          }
        }
      }
    }
  }

  found
}

// Every kind of clash between two variants that fit the site.
pub fn clash_kinds(a: [Edit], b: [Edit], site: Pages) -> Set<Text> {
  var kinds = Set<Text>()
  for mine in a.flat_map(change => writes(change)) {
    for theirs in b.flat_map(change => writes(change)) {
      if mine.page == theirs.page
          and mine.block == theirs.block
          and (mine.part == theirs.part or mine.part == "block" or theirs.part == "block") {
        kinds.add("overwrite")
      }
    }
  }

  others = uses_of_offers(b, site)
  for mine in uses_of_offers(a, site) {
    for theirs in others {
      if mine.offer != theirs.offer or not share_a_route(site, mine.page, theirs.page) { continue }

      if (mine.verb == "withdraws") != (theirs.verb == "withdraws") { kinds.add("withdrawn_offer") }
      if mine.verb == "states" and theirs.verb == "states" and mine.terms != theirs.terms {
        kinds.add("contradicted_offer")
      }
    }
  }

  kinds
}

// The offers that one of two variants withdraws, and that the other states or requires in a
// different block on that route. Each comes with pages that it fits, and both have the same links.
pub fn contradicted_offers(a: [Edit], site: Pages, b: [Edit], other_site: Pages) -> List<Text> {
  others = uses_of_offers(b, other_site)
  contradicted = uses_of_offers(a, site).filter(mine => others.any(theirs => {
    mine.offer == theirs.offer
      and [mine.verb, theirs.verb].count(verb => verb == "withdraws") == 1
      and (mine.page, mine.block) != (theirs.page, theirs.block)
      and share_a_route(site, mine.page, theirs.page)
  }))

  contradicted.map(it => it.offer)
}
