// Small random sites and variants.
import random
import ./edits { Edit }
import ./experiment { Plan, Variant }
import ./pages { Name, Pages }
import ./plain_rules { fits }
import ./samples { add, needs_trial, parse, remove, set_field, set_offers, two_weeks }

pub fn pick(edit rng: random.Rng, choices: [Str]) -> Text { choices[rng.below(choices.size)] }

// There are few pages, blocks and offers, so that edits often meet.
pub fn random_edit(edit rng: random.Rng) -> Edit {
  place = "{pick(edit rng, ["p", "q", "r"])}/{pick(edit rng, ["a", "b", "c"])}"
  offers = pick(edit rng, [
    `{}`,
    needs_trial,
    two_weeks,
    two_weeks,
    `{"states":{"trial":"30 days"}}`,
    `{"states":{"trial":"14 days"},"requires":["trial"]}`,
    `{"states":{"sale":"10%"}}`,
    `{"states":{"sale":"20%","trial":"14 days"}}`,
    `{"states":{"trial":"14 days"},"requires":["sale"]}`,
  ])

  match rng.below(4) {
    0 => set_field(place, pick(edit rng, ["text", "color"]), "{rng.below(1000)}")
    1 => set_offers(place, offers)
    2 => add(place, pick(edit rng, ["", "a", "b", "c"]), offers)
    else => remove(place)
  }
}

// Returns none if the edits that it drew don't fit the pages.
pub fn random_variant(edit rng: random.Rng, site: Pages) -> Variant? {
  var variant = Variant { name: "test" }
  for _ in 0..=rng.below(3) { variant.edits.push(random_edit(edit rng)) }
  if fits(variant.edits, site) { variant } else { none }
}

// Two or three variants, of which the first is often a control.
pub fn random_plan(edit rng: random.Rng, site: Pages) -> Plan {
  var variants = List<Variant>()
  names: List<Name> = ["a", "b", "c"]
  for name in names[..2 + rng.below(2)] {
    var variant = Variant { name }
    if name != "a" or rng.below(3) == 0 {
      for _ in 0..10 {
        variant.edits = random_variant(edit rng, site)?.edits else continue
        break
      }
    }

    variants.push(variant)
  }

  audience =
    pick(edit rng, [`{}`, `{"country":{"one_of":["US"]}}`, `{"country":{"one_of":["DE"]}}`])
  Plan { name: "A test", audience: parse(audience), variants }
}

// The site after a few edits, with other links from one page. It may not be sound.
pub fn random_change(edit rng: random.Rng, take site: Pages) -> Pages {
  if random_variant(edit rng, site) is some(variant) { edits.apply(variant.edits, edit site) }
  edit page = site.get(pick(edit rng, ["p", "q", "r"])) else panic("every random site has these")
  page.links = parse(pick(edit rng, [`[]`, `["p"]`, `["q"]`, `["r"]`]))
  site
}

pub fn random_site(edit rng: random.Rng) -> Pages {
  var site = Pages()
  for name in ["p", "q", "r"] {
    links = pick(edit rng, [`[]`, `["p"]`, `["q"]`, `["r"]`, `["q","r"]`])
    site[name] =
      parse(`{"blocks":[{"id":"a","kind":"text"},{"id":"b","kind":"text"}],"links":` + links + "}")
  }

  for _ in 0..20 {
    variant = random_variant(edit rng, site) else continue
    edits.apply(variant.edits, edit site) catch _ { panic("the variant fits") }
  }

  site
}
