// Small random sites and variants, and a slow, plain version of the rules to judge them by.
import random
import ./edits { Edit }
import ./experiment { Variant }
import ./pages { Pages }
import ./samples { add, parse, remove, set_field, set_offers }

const needs_trial = `{"requires":["trial"]}`
const two_weeks = `{"states":{"trial":"14 days"}}`

pub fn pick(edit rng: random.Rng, choices: [Str]) -> Text { choices[rng.below(choices.size)] }

// There are few pages, blocks and offers, so that edits often meet.
pub fn random_edit(edit rng: random.Rng) -> Edit {
  place = "{pick(edit rng, ["p", "q", "r"])}/{pick(edit rng, ["a", "b", "c"])}"
  offers = pick(edit rng, [
    `{}`,
    needs_trial,
    two_weeks,
    two_weeks,
    `{"states":{"trial":"30 days"}}`,
    `{"states":{"trial":"14 days"},"requires":["trial"]}`,
  ])

  match rng.below(4) {
    0 => set_field(place, pick(edit rng, ["text", "color"]), "{rng.below(1000)}")
    1 => set_offers(place, offers)
    2 => add(place, pick(edit rng, ["", "a", "b", "c"]), offers)
    else => remove(place)
  }
}

// Returns none if the edits that it drew don't fit the pages.
pub fn random_variant(edit rng: random.Rng, site: Pages) -> Variant? {
  var variant = Variant { name: "test" }
  for _ in 0..=rng.below(3) { variant.edits.push(random_edit(edit rng)) }
  if fits(variant.edits, site) { variant } else { none }
}

pub fn random_site(edit rng: random.Rng) -> Pages {
  var site = Pages()
  for name in ["p", "q", "r"] {
    links = pick(edit rng, [`[]`, `["p"]`, `["q"]`, `["r"]`, `["q","r"]`])
    site[name] =
      parse(`{"blocks":[{"id":"a","kind":"text"},{"id":"b","kind":"text"}],"links":` + links + "}")
  }

  for _ in 0..20 {
    variant = random_variant(edit rng, site) else continue
    edits.apply(variant.edits, edit site) catch _ { panic("the variant fits") }
  }

  site
}

// ## The plain rules

fn leads(site: Pages, from: Str, to: Str, steps: Int) -> Bool {
  from == to
    or (steps > 0
      and site.get(from) is some(page)
      and page.links.any(link => leads(site, link, to, steps - 1)))
}

pub fn is_sound(site: Pages) -> Bool {
  for name, page in site {
    for block in page.blocks {
      var missing = copy block.offers.requires
      for other_name, other_page in site {
        if not leads(site, name, other_name, site.size)
            and not leads(site, other_name, name, site.size) {
          continue
        }

        for other in other_page.blocks {
          if other_name == name and other.id == block.id { continue }

          missing.retain(offer => not other.offers.states.has(offer))
          for offer, terms in block.offers.states {
            if other.offers.states.get(offer) is some(theirs) and theirs != terms { return false }
          }
        }
      }

      if not missing.is_empty() { return false }
    }
  }

  true
}

// Whether the edits apply to a copy of the whole site, and leave it sound.
pub fn fits(changes: [Edit], site: Pages) -> Bool {
  var edited = copy site
  edits.apply(changes, edit edited) catch _ { return false }
  is_sound(edited)
}
